// Deletes a tender. It goes at once with its bill, but may have too many dry runs for one change.
// So it leaves a clearance, and a background job removes those dry runs a few at a time.
import server/http { Request, Response }
import server/jobs
import server/saved_state { Tx }
import server/store
import server/verbs { Verbs }
import ./access { Pricer }
import ./state { database, State }

// A change is stopped after about a second, and removing the largest dry run takes about 10 ms.
pub const max_removed_runs = 10

// A deleted tender that may still have dry runs, and when to remove the next few.
pub data Clearance { due: Moment }
pub data ClearanceIndexes { due: store.Due }

pub ClearanceIndexes is store.Indexes<Text, Clearance> {
  fn add_keys(edit self, _id: Text, clearance: Clearance) { @due.add(clearance.due) }
}

pub fn add_routes(edit router: http.Router<Text>) {
  router.write("DELETE /tenders/:id", delete)
  router.background(() => {
    jobs.when_due(database, state => state.clearances.times(it => it.due), continue_clearing)
  })
}

fn delete(pricer: Pricer, request: Request, id: Str) -> Response {
  database.write(request, pricer.caller, (state, tx) => {
    tx.allow_when_full()  // This adds a clearance, but it's how a full server gets room.
    remove_tender(edit state, id, tx.now)
    http.empty(204)
  })
}

fn remove_tender(edit state: State, id: Str, now: Moment) {
  claim succeeds == ((old state).tenders.row(id) is some(tender) and tender.accepted is none)
  claim if succeeds {
    state.tenders.row(id) is none and state.bills.row(id) is none
  }

  _ = state.open_tender(id)
  state.tenders.remove(id)
  state.bills.remove(id)
  state.clearances.put(id, Clearance { due: now })
}

fn continue_clearing(edit state: State, edit tx: Tx, id: Str) {
  clearance = state.clearances.get(id) else panic("a row that's due is there")
  tx.allow_when_full()
  next_due = clearance.due + 1ms  // A step that keeps the same time isn't saved.
  clear_some_runs(edit state, id, next_due)
}

// Removes a few of a deleted tender's dry runs, and leaves any others for a later change.
fn clear_some_runs(edit state: State, id: Str, next_due: Moment) {
  require not state.tenders.has(id)
  claim state.dry_runs.size() >= (old state).dry_runs.size() - max_removed_runs
  claim every key: (Text, Text) {
    if key.0 != id { state.dry_runs.row(key) == (old state).dry_runs.row(key) }
  }

  keys = state.dry_runs.all().under(id).limit(max_removed_runs).keys()
  for done, key in keys {
    invariant state.dry_runs.size() >= (old state).dry_runs.size() - done

    state.dry_runs.remove(key)
  }

  if state.dry_runs.count_under(id) == 0 {
    state.clearances.remove(id)
  } else {
    state.clearances.put(id, Clearance { due: next_due })
  }
}

// A new tender mustn't have the id of one that's being cleared, or it would take over the old dry
// runs, and `clear_some_runs` couldn't finish. The store never gives an id twice, but the proof of
// `State.is_valid` knows that only from this check.
pub fn check_not_being_cleared(state: State, new_id: Str) {
  claim state.clearances.row(new_id) is none

  if state.clearances.has(new_id) { panic("a deleted tender's id is never used again") }
}
