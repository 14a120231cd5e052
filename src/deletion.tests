import ./state { two_tenders }

test "a deleted tender takes its own bill and dry runs with it" {
  var state = two_tenders()
  remove_tender(edit state, "open", Moment.epoch())
  clear_some_runs(edit state, "open", Moment.epoch())
  expect state.bills.all().keys() == ["agreed"]
  expect state.dry_runs.all().keys() == [("agreed", "run")]
  expect state.clearances.size() == 0
}
