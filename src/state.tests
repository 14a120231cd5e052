// These tests break each rule on purpose. The routes never do, so nothing else would notice if one
// were weakened.
import ./access { Role }
import ./dry_run { DryRun }
import ./item { Label }
import ./money { Rate }
import ./samples { priced }

const signed = Signature { by: "dora", at: Moment.epoch() }

// Two tenders with a dry run each, which is accepted in the one called "agreed".
pub fn two_tenders() -> State {
  var state = State {}
  for id in ["open", "agreed"] {
    state.tenders.insert(id, Tender { title: "Ring road", created_at: Moment.epoch() })
    state.save_items(id, [priced("A", 1, 5)])
    run = DryRun { revision: 1, target: 4, rates: [4], remainder: 0, margin: none, made: signed }
    state.add_dry_run(id, "run", run, state.items(id))
  }

  state.accept("agreed", "run", signed)
  state
}

fn broken_by(role: Role, make_edit: fn(edit State) fails error.Error) -> Text? {
  before = two_tenders()
  var after = copy before, tx = saved_state.fake_tx("someone", Moment.epoch(), role.rank)
  make_edit(edit after)
  saved_state.run_rules(before, after, edit tx)
  tx.broken_rule.map(rule => rule.operator_message())
}

test "only a director changes what's accepted" {
  rule = "only a director changes what's accepted"
  other = each(Role.estimator, Role.admin)
  expect broken_by(:director, state => state.accept("open", "run", signed)) is none
  expect broken_by(other, state => state.accept("open", "run", signed)) == rule
  expect broken_by(other, state => state.reopen("agreed")) == rule
  expect broken_by(other, state => state.tenders.remove("agreed")) == rule
}

test "a changed bill gets a new revision" {
  broken = broken_by(:director, state => state.bills.put("open", Frozen.of([priced("A", 2, 5)])))
  expect broken == "a changed bill gets a new revision"
}

test "an accepted tender's bill doesn't change" {
  broken = broken_by(:director, state => {
    state.tenders.remove("agreed")
    state.bills.remove("agreed")
  })

  expect broken == "an accepted tender's bill doesn't change"
}

test "a dry run stays as it is while its tender exists" {
  rule = "a dry run stays as it is while its tender exists"
  expect broken_by(:director, state => state.dry_runs.remove(("agreed", "run"))) == rule
  expect broken_by(:director, state => {
    _ = state.dry_runs.update(("agreed", "run"), run => { run.target = 3 })
  }) == rule
}

test "one change removes only a few dry runs" {
  var before = two_tenders()
  run = before.dry_run("open", "run")
  for at in 0..10 { before.dry_runs.insert(("open", "{at}"), run) }

  var after = copy before, tx = saved_state.fake_tx("someone", Moment.epoch())
  after.tenders.remove("open")
  _ = after.dry_runs.remove_range(:under("open"))
  saved_state.run_rules(before, after, edit tx)
  expect tx.broken_rule.map(rule => rule.operator_message())
    == "one change removes only a few dry runs"
}

test "an accepted dry run is of the current bill" {
  broken = broken_by(:director, state => {
    state.save_items("open", [priced("A", 2, 5)])
    _ = state.tenders.update("open", tender => {
      tender.accepted = Acceptance { dry_run: "run", signed }
    })
  })

  expect broken == "an accepted dry run is of the current bill"
}

const marked_bill: List<Item> = [
  Item { ..priced("A", 1, 5), is_fixed: true },
  Item { ..priced("B", 1, 5), floor: 4, ceiling: 6, step: 0.5 },
  Item { ..priced("C", 0.5, 5), link: "x" },
  Item { ..priced("D", 0.5, 5), link: "x" },
]

const sound_run = DryRun {
  revision: 2,
  target: 12,
  rates: [5, 4, 3.01, 3.01],
  remainder: -0.02,
  margin: none,
  made: signed,
}

fn broken_by_saving(run: DryRun) -> Text? {
  broken_by(:estimator, state => {
    state.save_items("open", marked_bill)
    state.dry_runs.insert(("open", "new"), run)
  })
}

test "a new dry run keeps the current bill's fixed rates, limits and links" {
  rule = "a new dry run keeps the current bill's fixed rates, limits and links"
  unsound: List<List<Rate>> = [
    [4.5, 4.5, 3.01, 3.01],  // A fixed rate moves.
    [5, 3.5, 3.51, 3.51],    // One is under its floor.
    [5, 6.5, 0.51, 0.51],    // One is over its ceiling.
    [5, 4.2, 2.81, 2.81],    // One isn't a multiple of its step.
    [5, 4, 2.01, 4.01],      // Linked rates differ.
    [5, 4, -1, -1],          // Two have become credits.
    [5, 4, 3.01],            // One is missing.
  ]

  for rates in unsound {
    expect broken_by_saving(DryRun { ..sound_run, rates }) == rule
  }

  expect broken_by_saving(DryRun { ..sound_run, revision: each(1, 3) }) == rule
  expect broken_by_saving(sound_run) is none
}

test "a new dry run's amounts and remainder add up to its target" {
  rule = "a new dry run's amounts and remainder add up to its target"
  expect broken_by_saving(DryRun { ..sound_run, remainder: 0.02 }) == rule
  expect broken_by_saving(DryRun { ..sound_run, remainder: -0.01 }) == rule
  expect broken_by_saving(DryRun { ..sound_run, rates: [5, 5, 5, 5] }) == rule
}

const balanced_run = DryRun {
  ..sound_run,
  rates: [5, 4.2, 2.8, 2.8],
  remainder: 0,
  balancing_item: "B",
}

test "a balancing item is excused from its step, and from nothing else" {
  rule = "a new dry run keeps the current bill's fixed rates, limits and links"
  unsound: List<(Label, List<Rate>)> = [
    ("A", [5, 4.2, 2.8, 2.8]),  // Another item is off its step.
    ("A", [5.2, 4, 2.8, 2.8]),  // It's fixed.
    ("B", [5, 3.9, 3.1, 3.1]),  // It's under its floor.
    ("B", [5, 6.1, 0.9, 0.9]),  // It's over its ceiling.
    ("C", [5, 4, 3.2, 2.8]),    // It leaves its link.
  ]

  for (balancing_item, rates) in unsound {
    expect broken_by_saving(DryRun { ..balanced_run, rates, balancing_item }) == rule
  }

  expect broken_by_saving(balanced_run) is none
}

test "a new dry run with a balancing item has no remainder" {
  expect broken_by_saving(DryRun { ..sound_run, balancing_item: "B" })
    == "a new dry run with a balancing item has no remainder"
}

test "a dry run that was worked out for other items is stale" {
  var state = two_tenders()
  run = state.dry_run("open", "run")
  expect state.add_dry_run("open", "new", run, [priced("A", 2, 5)]) fails error.Error {
    status: 409,
    ..,
  }
}
