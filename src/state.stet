// The stored data, and the rules that every change to it has to pass.
import error
import server/saved_state { Tx }
import server/store
import ./item { Item }

pub type Title = Text where not it.is_blank() and it.size <= 200, "must have 1 to 200 bytes"

// `revision` counts the changes to its bill, and is 0 until one is uploaded.
pub data Tender { title: Title, created_at: Moment, revision: Int = 0 }

// A bill has its tender's id. It's large, so it's kept apart from the row that lists read.
pub type State {
  pub tenders: store.Table<Text, Tender> = store.Table(),
  pub bills: store.Table<Text, List<Item>> = store.Table(),
}

pub State is store.Tables

pub const database = saved_state.Database<State>.new()

pub fn State.tender(self, id: Str) -> Tender { error.found(@tenders.get(id)) }

pub fn State.items(self, id: Str) -> List<Item> {
  if not @tenders.has(id) { fail error.not_found() }
  @bills.get(id) else fail error.conflict("upload the tender's bill first", code: "no_bill")
}

// Saving the same items again doesn't make a new revision.
pub fn State.save_items(edit self, id: Str, take items: List<Item>) {
  tender = @tender(id)
  if @bills.get(id) == items { return }
  @tenders.put(id, Tender { ..tender, revision: tender.revision + 1 })
  @bills.put(id, items)
}

pub fn State.remove_tender(edit self, id: Str) {
  _ = @tender(id)
  @tenders.remove(id)
  @bills.remove(id)
}

pub State is saved_state.Stored {
  keeps_members = true

  fn rules(_before: State, _after: State, edit _tx: Tx) {}
}
