// The routes that try a target on a tender's bill. Their replies are internal, and show margins.
import error
import format { Flat }
import json { Json }
import server/http { Created, Reply, Request, Response }
import server/verbs { Verbs }
import ./access { Pricer }
import ./adjust
import ./balance
import ./bill { Bill, cost_of, PermittedRange, total_of }
import ./bills
import ./item { Item, Label, trimmed, Work }
import ./money { Measure, Money, Rate }
import ./parts
import ./permitted
import ./schedule { Schedule }
import ./sections { SectionTarget }
import ./state { database, DryRun, Signature, Tender }

// Enough to name every section of the largest bill, even if JSON escapes each byte of each name.
const max_request_bytes = 32 << 20

pub fn add_routes(edit router: http.Router<Text>) {
  router.with(http.Options { max_body: max_request_bytes }, group => {
    group.write("POST /tenders/:id/dry-runs", create)
  })

  router.read("GET /tenders/:id/dry-runs", list)
  router.read("GET /tenders/:id/dry-runs/:run_id", show)
}

type Status = current | stale | accepted

data RunSummary {
  id: Text,
  status: Status,
  revision: Int,
  target: Money,
  section_targets: List<SectionTarget>,
  balancing_item: Label?,
  subtotal: Money,
  remainder: Money,
  margin: Money?,
  made: Signature,
}

RunSummary is Json { writes_null = true }

fn RunSummary.of(id: Str, run: DryRun, tender: Tender) -> RunSummary {
  DryRun { revision, target, section_targets, balancing_item, remainder, margin, made, .. } = run
  status: Status = if tender.has_accepted(id) {
    :accepted
  } else if run.is_stale(tender) {
    :stale
  } else {
    :current
  }

  RunSummary {
    id,
    status,
    revision,
    target,
    section_targets,
    balancing_item,
    subtotal: target - remainder,
    remainder,
    margin,
    made,
  }
}

// A search's answer, with the bill that it was for. Its claims carry what's known of the answer
// into the change that saves it.
type Outcome {
  bill: Bill,
  target: Money,
  section_targets: List<SectionTarget>,
  balancing_item: Label?,
  rates: List<Rate>,
  remainder: Money,
  margin: Money?,
}
  claim adjust.keeps_rules_with(@bill.items, @rates, @balancing_item)
  claim any unbalanced: List<Rate> {
    permitted.parts_are_adjusted(@bill.items, unbalanced, @target, @section_targets)
      and permitted.parts_keep_to_shares(@bill.items, unbalanced, @target, @section_targets)
      and permitted.is_balancing(
        @bill.items, unbalanced, @rates, @target, @section_targets, @balancing_item,
      )
  }
  claim permitted.total_at(@bill.items, @rates) + @remainder.units == @target.units

fn try_target(
  take bill: Bill,
  target: Money,
  take section_targets: List<SectionTarget>,
  balancing_ref: Text?,
) -> Outcome {
  claim if succeeds {
    result.target == target
      and result.section_targets == old section_targets
      and result.balancing_item == balancing_ref
  }

  // Every other item's rate is just what it would be without a balancing item, and so is every
  // rate in a named section.
  claim if succeeds {
    without = parts.to_targets(old bill, target, old section_targets)
    every i, item in (old bill).items {
      if balancing_ref != item.work.ref or permitted.is_named(item, old section_targets) {
        result.rates[i] == without[i]
      }
    }
  }

  var rates = parts.to_targets(bill, target, section_targets)
  var remainder = Schedule(bill.items, rates, target).remainder
  var balancing_item: Label? = none
  if balancing_ref is some(ref) {
    balancing_item = balance.add_remainder(bill.items, section_targets, ref, remainder, edit rates)
    remainder = 0
  }

  margin = bill.cost().map(cost => target - cost)
  Outcome { bill, target, section_targets, balancing_item, rates, remainder, margin }
}

fn Outcome.dry_run(self, revision: Int, take made: Signature) -> DryRun {
  claim result.prices(@bill.items) and result.target == @target
  claim result.section_targets == @section_targets and result.balancing_item == @balancing_item
  claim result.rates == @rates and result.keeps_to_shares(@bill.items)

  Outcome { target, section_targets, balancing_item, rates, remainder, margin, .. } = self
  DryRun { revision, target, section_targets, balancing_item, rates, remainder, margin, made }
}

data NewRun is Json {
  target: Money,
  section_targets: List<SectionTarget> = [],
  // Not a Label, since a blank or overlong ref is unknown, not a 400.
  balancing_item: Text? = none,
}

// The search runs before the change, so that it doesn't hold up other people's writes.
fn create(pricer: Pricer, request: Request, id: Str, new: NewRun) -> Response {
  (revision, outcome) = database.read(request, state => {
    named = new.section_targets.map(entry => entry.trimmed())
    ref = new.balancing_item.map(typed => copy trimmed(typed))
    (state.tender(id).revision, try_target(bills.checked(state.items(id)), new.target, named, ref))
  }) catch failure {
    fail match failure {
      parts.FaultyTarget(faulty) => return refuse_section(faulty)
      adjust.OutOfRange(refused) => out_of_range(refused.range)
      parts.NoBidWouldDo(_) => error.new(
        422,
        "no bid of 15 digits would do for these section targets",
        code: "out_of_range",
      )
      balance.UnknownRef(unknown) =>
        return refuse("unknown_ref", "the bill has no item with that ref", unknown.ref)
      balance.CannotBalance(refused) => return refuse(
        "cannot_balance",
        "{refused.ref}: can't take the remainder, since {refused.obstacle.reason}",
        refused.ref,
      )
      error.Error(other) => other
    }
  }

  database.write(request, pricer.caller, (state, tx) => {
    run = outcome.dry_run(revision, Signature.of(tx))
    run_id = tx.new_id()
    state.add_dry_run(id, run_id, run, outcome.bill.items)
    Created(RunSummary.of(run_id, run, state.tender(id))).respond()
  })
}

fn out_of_range(range: PermittedRange) -> error.Error {
  PermittedRange { lowest, highest } = range
  error.new(422, "the target must be from {lowest} to {highest}", code: "out_of_range")
}

fn refuse_section(faulty: parts.FaultyTarget) -> Response {
  (code, message) = match faulty.kind {
    :unknown => ("unknown_section", "the bill has no section of that name")
    :repeated => ("repeated_section", "{faulty.section}: has more than one target")
    :out_of_range(range) =>
      ("out_of_range", "{faulty.section}: {out_of_range(range).public_message()}")
  }

  refuse(code, message, faulty.section)
}

// An error.Error would leave out a `field` that's blank.
fn refuse(code: Str, message: Str, field: Str) -> Response {
  http.json(422, json.encode(bills.Refusal { error: code, message, field }))
}

data RunList is Json { dry_runs: List<RunSummary> }

fn list(_: Pricer, request: Request, id: Str) -> RunList {
  database.read(request, state => {
    tender = state.tender(id)
    var dry_runs = List<RunSummary>()
    for row in state.dry_runs.all().under(id).reversed() {
      dry_runs.push(RunSummary.of(row.key().1, row.value(), tender))
    }

    RunList { dry_runs }
  })
}

data LineView {
  ref: Text,
  description: Text,
  unit: Text,
  quantity: Measure,
  old_rate: Money,
  rate: Money,
  amount: Money,
}

data SectionView { name: Text, old_total: Money, total: Money, margin: Money? }
SectionView is Json { writes_null = true }

fn section_views(items: [Item], schedule: Schedule) -> List<SectionView> {
  sections.places_by_name(items).map((name, places) => {
    (own, total) = (places.map(at => items[at]), places.sum(at => schedule.lines[at].amount))
    SectionView {
      name,
      old_total: total_of(own),
      total,
      margin: cost_of(own).map(cost => total - cost),
    }
  })
}

data RunView is Json {
  summary: Flat<RunSummary>,
  sections: List<SectionView>,
  lines: List<LineView>,
}

fn show(_: Pricer, request: Request, id: Str, run_id: Str) -> Response {
  database.read(request, state => {
    summary = RunSummary.of(run_id, state.dry_run(id, run_id), state.tender(id))
    (schedule, items) = (state.schedule(id, run_id), state.items(id))
    lines = List.filled_by(items.size, at => {
      line = schedule.lines[at]
      Work { ref, description, unit, quantity, section: _ } = line.work
      LineView {
        ref,
        description,
        unit,
        quantity,
        old_rate: items[at].rate,
        rate: line.rate,
        amount: line.amount,
      }
    })

    http.json_of(200, RunView {
      summary: Flat(summary),
      sections: section_views(items, schedule),
      lines,
    })
  })
}
