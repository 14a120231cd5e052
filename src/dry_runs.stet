// The routes that try a target on a tender's bill. Their replies are internal, and show margins.
import error
import format { Flat }
import json { Json }
import server/http { Created, Reply, Request, Response }
import server/verbs { Verbs }
import ./access { Pricer }
import ./adjust
import ./bill { Bill, PermittedRange }
import ./bills
import ./item { Work }
import ./money { Measure, Money, Rate }
import ./permitted
import ./schedule { Schedule }
import ./state { database, DryRun, Signature, Tender }

pub fn add_routes(edit router: http.Router<Text>) {
  router.write("POST /tenders/:id/dry-runs", create)
  router.read("GET /tenders/:id/dry-runs", list)
  router.read("GET /tenders/:id/dry-runs/:run_id", show)
}

type Status = current | stale | accepted

data RunSummary {
  id: Text,
  status: Status,
  revision: Int,
  target: Money,
  subtotal: Money,
  remainder: Money,
  margin: Money?,
  made: Signature,
}

RunSummary is Json { writes_null = true }

fn RunSummary.of(id: Str, run: DryRun, tender: Tender) -> RunSummary {
  DryRun { revision, target, remainder, margin, made, .. } = run
  status: Status = if tender.has_accepted(id) {
    :accepted
  } else if run.is_stale(tender) {
    :stale
  } else {
    :current
  }

  RunSummary { id, status, revision, target, subtotal: target - remainder, remainder, margin, made }
}

// A search's answer, with the bill that it was for. Its claims carry what's known of the answer
// into the change that saves it.
type Outcome { bill: Bill, target: Money, rates: List<Rate>, remainder: Money, margin: Money? }
  claim adjust.keeps_rules(@bill.items, @rates)
  claim permitted.is_adjustment(@bill.items, @rates, @target)
  claim permitted.keep_to_shares(@bill.items, @rates, @target)
  claim permitted.total_at(@bill.items, @rates) + @remainder.units == @target.units

fn try_target(take bill: Bill, target: Money) -> Outcome {
  claim if succeeds { result.target == target }

  rates = adjust.to_target(bill, target) catch refused {
    PermittedRange { lowest, highest } = refused.range
    fail error.new(422, "the target must be from {lowest} to {highest}", code: "out_of_range")
  }

  remainder = Schedule(bill.items, rates, target).remainder
  margin = bill.cost().map(cost => target - cost)
  Outcome { bill, target, rates, remainder, margin }
}

fn Outcome.dry_run(self, revision: Int, take made: Signature) -> DryRun {
  claim result.prices(@bill.items) and result.target == @target
  claim permitted.keep_to_shares(@bill.items, result.rates, result.target)

  Outcome { target, rates, remainder, margin, .. } = self
  DryRun { revision, target, rates, remainder, margin, made }
}

data NewRun is Json { target: Money }

// The search runs before the change, so that it doesn't hold up other people's writes.
fn create(pricer: Pricer, request: Request, id: Str, new: NewRun) -> Response {
  (revision, outcome) = database.read(request, state => {
    (state.tender(id).revision, try_target(bills.checked(state.items(id)), new.target))
  })

  database.write(request, pricer.caller, (state, tx) => {
    run = outcome.dry_run(revision, Signature.of(tx))
    run_id = tx.new_id()
    state.add_dry_run(id, run_id, run, outcome.bill.items)
    Created(RunSummary.of(run_id, run, state.tender(id))).respond()
  })
}

data RunList is Json { dry_runs: List<RunSummary> }

fn list(_: Pricer, request: Request, id: Str) -> RunList {
  database.read(request, state => {
    tender = state.tender(id)
    var dry_runs = List<RunSummary>()
    for row in state.dry_runs.all().under(id).reversed() {
      dry_runs.push(RunSummary.of(row.key().1, row.value(), tender))
    }

    RunList { dry_runs }
  })
}

data LineView {
  ref: Text,
  description: Text,
  unit: Text,
  quantity: Measure,
  old_rate: Money,
  rate: Money,
  amount: Money,
}

data RunView is Json { summary: Flat<RunSummary>, lines: List<LineView> }

fn show(_: Pricer, request: Request, id: Str, run_id: Str) -> Response {
  database.read(request, state => {
    summary = RunSummary.of(run_id, state.dry_run(id, run_id), state.tender(id))
    (schedule, items) = (state.schedule(id, run_id), state.items(id))
    lines = List.filled_by(items.size, at => {
      line = schedule.lines[at]
      Work { ref, description, unit, quantity, section: _ } = line.work
      LineView {
        ref,
        description,
        unit,
        quantity,
        old_rate: items[at].rate,
        rate: line.rate,
        amount: line.amount,
      }
    })

    http.json_of(200, RunView { summary: Flat(summary), lines })
  })
}
