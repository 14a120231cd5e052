// The stored data, and the rules that every change to it has to pass.
import server/saved_state
import server/store

pub type Title = Text where not it.is_blank() and it.size <= 200, "must have 1 to 200 bytes"

pub data Tender { title: Title, created_at: Moment }

pub type State { pub tenders: store.Table<Text, Tender> = store.Table() }
pub State is store.Tables

pub const database = saved_state.Database<State>.new()

pub State is saved_state.Stored {
  keeps_members = true

  fn rules(_before: State, _after: State, edit _tx: saved_state.Tx) {}
}
