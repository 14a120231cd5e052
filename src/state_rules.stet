// The rules that every change to the tables has to pass, and what holds between changes.
part of state

pub State is saved_state.Stored {
  keeps_members = true

  // Each rule is checked at every change. All but the first are proved of every route as well.
  fn rules(before: State, after: State, edit tx: Tx) {
    // A new table won't compile until it's listed here.
    State { tenders: _, bills: _, dry_runs: _, clearances: _ } = after

    tx.guard_rule(
      "only a director changes what's accepted",
      only_director_accepts(before, after, tx.role),
    )

    var kept =
      tx.keeps_rule("a changed bill gets a new revision", changed_bills_are_revised(before, after))
    proved require kept

    kept =
      tx.keeps_rule("an accepted tender's bill doesn't change", accepted_bills_stay(before, after))
    proved require kept

    kept = tx.keeps_rule(
      "a dry run stays as it is while its tender exists",
      saved_runs_stay(before, after),
    )
    proved require kept

    kept =
      tx.keeps_rule("one change removes only a few dry runs", few_runs_are_removed(before, after))
    proved require kept

    kept = tx.keeps_rule(
      "an accepted dry run is of the current bill",
      accepted_runs_are_current(before, after),
    )
    proved require kept

    kept = tx.keeps_rule(
      "a new dry run keeps the current bill's fixed rates, limits and links",
      new_runs_respect_items(before, after),
    )
    proved require kept

    kept = tx.keeps_rule(
      "a new dry run's amounts and remainder add up to its target",
      new_runs_add_up(before, after),
    )
    proved require kept

    kept = tx.keeps_rule(
      "a new dry run with a balancing item has no remainder",
      balanced_runs_leave_nothing(before, after),
    )
    proved require kept

    if not tx.skips_proof {
      proved require if before.is_valid() { after.is_valid() }
      proved require after.new_runs_keep_to_shares(before)
    }
  }
}

fn only_director_accepts(before: State, after: State, rank: Int) -> Bool {
  after.tenders.all_changes(before.tenders, (_, was, now) => {
    was?.accepted == now?.accepted or access.role_of(rank).may_accept
  })
}

fn changed_bills_are_revised(before: State, after: State) -> Bool {
  after.bills.all_changes(before.bills, (id, _, _) => {
    match (before.tenders.get(id), after.tenders.get(id)) {
      (some(was), some(now)) => now.revision > was.revision
      else => true
    }
  })
}

fn accepted_bills_stay(before: State, after: State) -> Bool {
  after.bills.all_changes(before.bills, (id, _, _) => before.tenders.get(id)?.accepted is none)
}

fn saved_runs_stay(before: State, after: State) -> Bool {
  after.dry_runs.all_changes(before.dry_runs, ((id, _), was, _) => {
    was is none or not after.tenders.has(id)
  })
}

fn few_runs_are_removed(before: State, after: State) -> Bool {
  before.dry_runs.size() - after.dry_runs.size() <= deletion.max_removed_runs
}

fn accepted_runs_are_current(before: State, after: State) -> Bool {
  after.tenders.all_changes(before.tenders, (id, _, now) => {
    accepted = now?.accepted else return true
    after.dry_runs.get((id, accepted.dry_run))?.revision == now?.revision
  })
}

fn new_runs_respect_items(before: State, after: State) -> Bool {
  after.dry_runs.all_changes(before.dry_runs, ((id, _), _, now) => {
    run = now else return true
    after.tenders.get(id)?.revision == run.revision
      and after.bills.read(id, items => audit.respects_items(items, run.rates, run.balancing_item))
        == true
  })
}

fn new_runs_add_up(before: State, after: State) -> Bool {
  after.dry_runs.all_changes(before.dry_runs, ((id, _), _, now) => {
    run = now else return true
    after.bills.read(id, items => audit.adds_up(items, run.rates, run.remainder, run.target))
      == true
  })
}

fn balanced_runs_leave_nothing(before: State, after: State) -> Bool {
  after.dry_runs.all_changes(before.dry_runs, (_, _, now) => {
    run = now else return true
    run.balancing_item is none or run.remainder == 0
  })
}

// What holds between changes. It's proved, and never tested as the server runs.
spec fn State.is_valid(self) -> Bool {
  (every id: Text { @tender_is_valid(id) }) and every key: (Text, Text) { @dry_run_is_valid(key) }
}

spec fn State.tender_is_valid(self, id: Text) -> Bool {
  (if @bills.row(id) is some(items) { has_unique_refs(items) and sections.are_whole(items) })
    and (@tenders.row(id) is none or @clearances.row(id) is none)
    and if @tenders.row(id) is some(tender) and tender.accepted is some(accepted) {
      @dry_runs.row((id, accepted.dry_run))?.revision == tender.revision
    }
}

// A dry run is right for its tender's present bill, or of an earlier one, or due to be removed.
spec fn State.dry_run_is_valid(self, key: (Text, Text)) -> Bool {
  run = @dry_runs.row(key) else return true
  tender = @tenders.row(key.0) else return @clearances.row(key.0) is not none
  if run.revision != tender.revision { return run.revision < tender.revision }
  @bills.row(key.0) is some(items) and run.prices(items)
}

// This isn't part of `is_valid`, since dry runs that were saved before there were allowances stay.
spec fn State.new_runs_keep_to_shares(self, before: State) -> Bool {
  every key: (Text, Text) {
    if before.dry_runs.row(key) is none and @dry_runs.row(key) is some(run) {
      @bills.row(key.0) is some(items) and run.keeps_to_shares(items)
    }
  }
}

pub proof fn new_state_is_valid() { claim State {}.is_valid() }
