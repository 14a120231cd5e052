// The tables, and how the routes read and change them.
part state_rules

import error
import server/saved_state { Tx }
import server/store
import ./access
import ./audit
import ./balance
import ./deletion { Clearance, ClearanceIndexes }
import ./dry_run { DryRun }
import ./item { has_unique_refs, Item }
import ./schedule { Schedule }
import ./sections
import ./tender { Acceptance, Signature, Tender }

// A bill or a clearance has its tender's id, and a dry run's key is its tender's id and then its
// own.
pub type State {
  pub tenders: store.Table<Text, Tender> = store.Table(),
  // Frozen, or the rules would copy a bill as it's deleted, and a full server has no room for that.
  pub bills: store.Table<Text, Frozen<List<Item>>> = store.Table(),
  pub dry_runs: store.Table<(Text, Text), DryRun> = store.Table(),
  pub clearances: store.Table<Text, Clearance, store.InMemory, ClearanceIndexes> = store.Table(),
}

pub State is store.Tables

pub const database = saved_state.Database<State>.new()

pub fn State.tender(self, id: Str) -> Tender { error.found(@tenders.get(id)) }

pub fn State.open_tender(self, id: Str) -> Tender {
  tender = @tender(id)
  if tender.accepted is not none {
    fail error.conflict("a director has to reopen the tender first", code: "tender_accepted")
  }

  tender
}

pub fn State.items(self, id: Str) -> List<Item> {
  if not @tenders.has(id) { fail error.not_found() }
  @bills.get(id) else fail error.conflict("upload the tender's bill first", code: "no_bill")
}

// Saving the same items again doesn't make a new revision.
pub fn State.save_items(edit self, id: Str, take items: List<Item>) {
  tender = @open_tender(id)
  if @bills.read(id, saved => saved.value == items) == true { return }
  @tenders.put(id, Tender { ..tender, revision: tender.revision + 1 })
  @bills.put(id, Frozen.of(items))
}

pub fn State.dry_run(self, id: Str, run_id: Str) -> DryRun {
  error.found(@dry_runs.get((id, run_id)))
}

fn stale_dry_run() -> error.Error {
  error.conflict("the bill has changed, so make a new dry run", code: "stale_dry_run")
}

fn check_current(run: DryRun, tender: Tender) {
  if run.is_stale(tender) { fail stale_dry_run() }
}

// `priced` is the bill that the dry run was worked out for. Fails if that has changed since.
pub fn State.add_dry_run(edit self, id: Str, run_id: Str, take run: DryRun, priced: [Item]) {
  proved require run.prices(priced)
  claim if succeeds { @bills.row(id) is some(items) and run.prices(items) }

  check_current(run, @tender(id))
  if @bills.read(id, items => items.value == priced) != true { fail stale_dry_run() }
  @dry_runs.insert((id, run_id), run)
}

// A dry run's priced lines. Earlier revisions of a bill aren't kept, so a stale one has none.
pub fn State.schedule(self, id: Str, run_id: Str) -> Schedule {
  // The remainder that was saved, which a director sees, is the one that's printed.
  claim if succeeds and @is_valid() { @dry_runs.row((id, run_id))?.remainder == result.remainder }

  run = @dry_run(id, run_id)
  check_current(run, @tender(id))
  Schedule(@items(id), run.rates, run.target)
}

// Accepting the same dry run again changes nothing.
pub fn State.accept(edit self, id: Str, run_id: Str, take signed: Signature) {
  claim if succeeds {
    @tenders.row(id)?.accepted is some(accepted) and accepted.dry_run == run_id
  }

  if @tender(id).has_accepted(run_id) { return }
  tender = @open_tender(id)
  check_current(@dry_run(id, run_id), tender)
  @tenders.put(id, Tender { ..tender, accepted: Acceptance { dry_run: run_id, signed } })
}

pub fn State.accepted_schedule(self, id: Str) -> Schedule {
  claim if succeeds {
    @tenders.row(id)?.accepted is some(acceptance)
      and @dry_runs.row((id, acceptance.dry_run)) is some(run)
      and @bills.row(id) is some(items)
      and result.bid == run.target
      and result.lines.size == items.size
      and every i, line in result.lines { line.work == items[i].work and line.rate == run.rates[i] }
  }

  // The client is never sent a rate that the bill forbids, or a bid that the rates don't make up.
  claim if succeeds and @is_valid() {
    rates = result.lines.map(line => line.rate)
    @bills.row(id) is some(items)
      and sections.are_whole(items)
      and @tenders.row(id)?.accepted is some(acceptance)
      and @dry_runs.row((id, acceptance.dry_run)) is some(run)
      and balance.keeps_rules_once_balanced(items, rates, run.balancing_item)
      and run.prices(items)
      and if run.balancing_item is not none { result.lines.sum(line => line.amount) == result.bid }
  }

  claim if @is_valid() and @tenders.row(id)?.accepted is not none { succeeds }

  accepted = @tender(id).accepted
    else fail error.conflict("a director has to accept a dry run first", code: "not_accepted")
  @schedule(id, accepted.dry_run)
}

pub fn State.reopen(edit self, id: Str) {
  claim if succeeds { @tenders.row(id) is some(tender) and tender.accepted is none }

  @tenders.put(id, Tender { ..@tender(id), accepted: none })
}
