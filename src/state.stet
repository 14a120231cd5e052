// The stored data, and the rules that every change to it has to pass.
import error
import server/saved_state { Tx }
import server/store
import ./access
import ./audit
import ./balance
import ./deletion { Clearance, ClearanceIndexes }
import ./dry_run { DryRun }
import ./item { has_unique_refs, Item, Label }
import ./money { Money, Rate }
import ./permitted
import ./schedule { Schedule }
import ./sections { SectionTarget }
import ./tender { Acceptance, Signature, Tender }

// A bill or a clearance has its tender's id, and a dry run's key is its tender's id and then its
// own.
pub type State {
  pub tenders: store.Table<Text, Tender> = store.Table(),
  // Frozen, or the rules would copy a bill as it's deleted, and a full server has no room for that.
  pub bills: store.Table<Text, Frozen<List<Item>>> = store.Table(),
  pub dry_runs: store.Table<(Text, Text), DryRun> = store.Table(),
  pub clearances: store.Table<Text, Clearance, store.InMemory, ClearanceIndexes> = store.Table(),
}

pub State is store.Tables

pub const database = saved_state.Database<State>.new()

// What holds between changes. It's proved, and never tested as the server runs.
spec fn State.is_valid(self) -> Bool {
  (every id: Text { @tender_is_valid(id) }) and every key: (Text, Text) { @dry_run_is_valid(key) }
}

spec fn State.tender_is_valid(self, id: Text) -> Bool {
  (if @bills.row(id) is some(items) { has_unique_refs(items) and sections.are_whole(items) })
    and (@tenders.row(id) is none or @clearances.row(id) is none)
    and if @tenders.row(id) is some(tender) and tender.accepted is some(accepted) {
      @dry_runs.row((id, accepted.dry_run))?.revision == tender.revision
    }
}

// A dry run is right for its tender's present bill, or of an earlier one, or due to be removed.
spec fn State.dry_run_is_valid(self, key: (Text, Text)) -> Bool {
  run = @dry_runs.row(key) else return true
  tender = @tenders.row(key.0) else return @clearances.row(key.0) is not none
  if run.revision != tender.revision { return run.revision < tender.revision }
  @bills.row(key.0) is some(items) and run.prices(items)
}

// This isn't part of `is_valid`, since dry runs that were saved before there were allowances stay.
spec fn State.new_runs_keep_to_shares(self, before: State) -> Bool {
  every key: (Text, Text) {
    if before.dry_runs.row(key) is none and @dry_runs.row(key) is some(run) {
      @bills.row(key.0) is some(items) and run.keeps_to_shares(items)
    }
  }
}

pub proof fn new_state_is_valid() { claim State {}.is_valid() }

pub fn State.tender(self, id: Str) -> Tender { error.found(@tenders.get(id)) }

pub fn State.open_tender(self, id: Str) -> Tender {
  tender = @tender(id)
  if tender.accepted is not none {
    fail error.conflict("a director has to reopen the tender first", code: "tender_accepted")
  }

  tender
}

pub fn State.items(self, id: Str) -> List<Item> {
  if not @tenders.has(id) { fail error.not_found() }
  @bills.get(id) else fail error.conflict("upload the tender's bill first", code: "no_bill")
}

// Saving the same items again doesn't make a new revision.
pub fn State.save_items(edit self, id: Str, take items: List<Item>) {
  tender = @open_tender(id)
  if @bills.read(id, saved => saved.value == items) == true { return }
  @tenders.put(id, Tender { ..tender, revision: tender.revision + 1 })
  @bills.put(id, Frozen.of(items))
}

pub fn State.dry_run(self, id: Str, run_id: Str) -> DryRun {
  error.found(@dry_runs.get((id, run_id)))
}

fn stale_dry_run() -> error.Error {
  error.conflict("the bill has changed, so make a new dry run", code: "stale_dry_run")
}

fn check_current(run: DryRun, tender: Tender) {
  if run.is_stale(tender) { fail stale_dry_run() }
}

// `priced` is the bill that the dry run was worked out for. Fails if that has changed since.
pub fn State.add_dry_run(edit self, id: Str, run_id: Str, take run: DryRun, priced: [Item]) {
  proved require run.prices(priced)
  claim if succeeds { @bills.row(id) is some(items) and run.prices(items) }

  check_current(run, @tender(id))
  if @bills.read(id, items => items.value == priced) != true { fail stale_dry_run() }
  @dry_runs.insert((id, run_id), run)
}

// A dry run's priced lines. Earlier revisions of a bill aren't kept, so a stale one has none.
pub fn State.schedule(self, id: Str, run_id: Str) -> Schedule {
  // The remainder that was saved, which a director sees, is the one that's printed.
  claim if succeeds and @is_valid() { @dry_runs.row((id, run_id))?.remainder == result.remainder }

  run = @dry_run(id, run_id)
  check_current(run, @tender(id))
  Schedule(@items(id), run.rates, run.target)
}

// Accepting the same dry run again changes nothing.
pub fn State.accept(edit self, id: Str, run_id: Str, take signed: Signature) {
  claim if succeeds {
    @tenders.row(id)?.accepted is some(accepted) and accepted.dry_run == run_id
  }

  if @tender(id).has_accepted(run_id) { return }
  tender = @open_tender(id)
  check_current(@dry_run(id, run_id), tender)
  @tenders.put(id, Tender { ..tender, accepted: Acceptance { dry_run: run_id, signed } })
}

pub fn State.accepted_schedule(self, id: Str) -> Schedule {
  claim if succeeds {
    @tenders.row(id)?.accepted is some(acceptance)
      and @dry_runs.row((id, acceptance.dry_run)) is some(run)
      and @bills.row(id) is some(items)
      and result.bid == run.target
      and result.lines.size == items.size
      and every i, line in result.lines { line.work == items[i].work and line.rate == run.rates[i] }
  }

  // The client is never sent a rate that the bill forbids, or a bid that the rates don't make up.
  claim if succeeds and @is_valid() {
    rates = result.lines.map(line => line.rate)
    @bills.row(id) is some(items)
      and sections.are_whole(items)
      and @tenders.row(id)?.accepted is some(acceptance)
      and @dry_runs.row((id, acceptance.dry_run)) is some(run)
      and balance.keeps_rules_once_balanced(items, rates, run.balancing_item)
      and run.prices(items)
      and if run.balancing_item is not none { result.lines.sum(line => line.amount) == result.bid }
  }

  claim if @is_valid() and @tenders.row(id)?.accepted is not none { succeeds }

  accepted = @tender(id).accepted
    else fail error.conflict("a director has to accept a dry run first", code: "not_accepted")
  @schedule(id, accepted.dry_run)
}

pub fn State.reopen(edit self, id: Str) {
  claim if succeeds { @tenders.row(id) is some(tender) and tender.accepted is none }

  @tenders.put(id, Tender { ..@tender(id), accepted: none })
}

pub State is saved_state.Stored {
  keeps_members = true

  fn rules(before: State, after: State, edit tx: Tx) {
    // A new table won't compile until it's listed here.
    State { tenders, bills, dry_runs, clearances: _ } = after

    by_director = tenders.all_changes(before.tenders, (_, was, now) => {
      was?.accepted == now?.accepted or access.role_of(tx.role).may_accept
    })

    tx.guard_rule("only a director changes what's accepted", by_director)

    counted = bills.all_changes(
      before.bills,
      (id, _, _) => match (before.tenders.get(id), tenders.get(id)) {
        (some(was), some(now)) => now.revision > was.revision
        else => true
      },
    )
    kept_counted = tx.keeps_rule("a changed bill gets a new revision", counted)
    proved require kept_counted

    locked = bills.all_changes(before.bills, (id, _, _) => before.tenders.get(id)?.accepted is none)
    kept_locked = tx.keeps_rule("an accepted tender's bill doesn't change", locked)
    proved require kept_locked

    final =
      dry_runs.all_changes(before.dry_runs, ((id, _), was, _) => was is none or not tenders.has(id))
    kept_final = tx.keeps_rule("a dry run stays as it is while its tender exists", final)
    proved require kept_final

    brief = before.dry_runs.size() - dry_runs.size() <= deletion.max_removed_runs
    kept_brief = tx.keeps_rule("one change removes only a few dry runs", brief)
    proved require kept_brief

    current = tenders.all_changes(before.tenders, (id, _, now) => {
      accepted = now?.accepted else return true
      dry_runs.get((id, accepted.dry_run))?.revision == now?.revision
    })

    kept_current = tx.keeps_rule("an accepted dry run is of the current bill", current)
    proved require kept_current

    respected = dry_runs.all_changes(before.dry_runs, ((id, _), _, now) => {
      run = now else return true
      tenders.get(id)?.revision == run.revision
        and bills.read(id, items => audit.respects_items(items, run.rates, run.balancing_item))
          == true
    })

    kept_respected = tx.keeps_rule(
      "a new dry run keeps the current bill's fixed rates, limits and links",
      respected,
    )
    proved require kept_respected

    exact = dry_runs.all_changes(before.dry_runs, ((id, _), _, now) => {
      run = now else return true
      bills.read(id, items => audit.adds_up(items, run.rates, run.remainder, run.target)) == true
    })

    kept_exact = tx.keeps_rule("a new dry run's amounts and remainder add up to its target", exact)
    proved require kept_exact

    balanced = dry_runs.all_changes(before.dry_runs, (_, _, now) => {
      run = now else return true
      run.balancing_item is none or run.remainder == 0
    })

    kept_balanced = tx.keeps_rule("a new dry run with a balancing item has no remainder", balanced)
    proved require kept_balanced

    if not tx.skips_proof {
      proved require if before.is_valid() { after.is_valid() }
      proved require after.new_runs_keep_to_shares(before)
    }
  }
}
