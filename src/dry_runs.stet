// The routes that try a target on a tender's bill. Their replies are internal, and show margins.
import format { Flat }
import json { Json }
import server/http { Created, Reply, Request, Response }
import server/verbs { Verbs }
import ./access { Pricer }
import ./adjust
import ./balance
import ./bill { Bill, cost_of, estimated_total }
import ./bills
import ./dry_run { Draft, DryRun }
import ./item { Item, Label, Work }
import ./money { Measure, Money }
import ./parts
import ./refusals
import ./schedule { Schedule }
import ./sections { SectionTarget }
import ./state { database }
import ./tender { Signature, Tender }
import ./trimming

// Enough to name every section of the largest bill, even if JSON escapes each byte of each name.
const max_request_bytes = 32 << 20

pub fn add_routes(edit router: http.Router<Text>) {
  router.with(http.Options { max_body: max_request_bytes }, group => {
    group.write("POST /tenders/:id/dry-runs", create)
  })

  router.read("GET /tenders/:id/dry-runs", list)
  router.read("GET /tenders/:id/dry-runs/:run_id", show)
}

type Status = current | stale | accepted

data RunSummary {
  id: Text,
  status: Status,
  revision: Int,
  target: Money,
  section_targets: List<SectionTarget>,
  balancing_item: Label?,
  subtotal: Money,
  remainder: Money,
  margin: Money?,
  made: Signature,
}

RunSummary is Json { writes_null = true }

fn RunSummary.of(id: Str, run: DryRun, tender: Tender) -> RunSummary {
  DryRun { revision, target, section_targets, balancing_item, remainder, margin, made, .. } = run

  status: Status = if tender.has_accepted(id) {
    :accepted
  } else if run.is_stale(tender) {
    :stale
  } else {
    :current
  }

  RunSummary {
    id,
    status,
    revision,
    target,
    section_targets,
    balancing_item,
    subtotal: target - remainder,
    remainder,
    margin,
    made,
  }
}

data NewRun is Json {
  target: Money,
  section_targets: List<SectionTarget> = [],
  balancing_item: Text? = none,  // See `trimming.in_dry_run` for why this isn't a Label.
}

fn NewRun.trimmed(self) -> NewRun {
  NewRun {
    target: @target,
    section_targets: @section_targets.map(entry => SectionTarget {
      ..entry,
      section: trimming.in_dry_run(entry.section),
    }),
    balancing_item: @balancing_item.map(ref => trimming.in_dry_run(ref)),
  }
}

// Fails with a 422 if the bill can't be priced as it's asked to be.
fn price(take bill: Bill, revision: Int, take asked: NewRun) -> Draft {
  NewRun { target, section_targets, balancing_item } = take asked
  dry_run.try_target(bill, revision, target, section_targets, balancing_item) catch failure {
    fail match take failure {
      parts.FaultyTarget(faulty) => refusals.faulty_section(faulty)
      adjust.OutOfRange(refused) => refusals.out_of_range(refused.range)
      parts.NoBidWouldDo(_) => refusals.no_bid_would_do()
      balance.UnknownRef(unknown) => refusals.unknown_balancing_item(unknown.ref)
      balance.CannotBalance(refused) => refusals.cannot_balance(refused)
    }
  }
}

// The search runs before the change, so that it doesn't hold up other people's writes.
fn create(pricer: Pricer, request: Request, id: Str, new: NewRun) -> Response {
  draft = database.read(request, state => {
    revision = state.tender(id).revision
    price(bills.checked(state.items(id)), revision, new.trimmed())
  })

  database.write(request, pricer.caller, (state, tx) => {
    run = draft.signed(Signature.of(tx))
    run_id = tx.new_id()
    state.add_dry_run(id, run_id, run, draft.bill.items)
    Created(RunSummary.of(run_id, run, state.tender(id))).respond()
  })
}

data RunList is Json { dry_runs: List<RunSummary> }

fn list(_: Pricer, request: Request, id: Str) -> RunList {
  database.read(request, state => {
    tender = state.tender(id)
    var dry_runs = List<RunSummary>()
    for row in state.dry_runs.all().under(id).reversed() {
      dry_runs.push(RunSummary.of(row.key().1, row.value(), tender))
    }

    RunList { dry_runs }
  })
}

data LineView {
  ref: Text,
  description: Text,
  unit: Text,
  quantity: Measure,
  old_rate: Money,
  rate: Money,
  amount: Money,
}

data SectionView { name: Text, old_total: Money, total: Money, margin: Money? }
SectionView is Json { writes_null = true }

fn section_views(items: [Item], schedule: Schedule) -> List<SectionView> {
  sections.places_by_name(items).map((name, places) => {
    (own, total) = (places.map(at => items[at]), places.sum(at => schedule.lines[at].amount))
    SectionView {
      name,
      old_total: estimated_total(own),
      total,
      margin: cost_of(own).map(cost => total - cost),
    }
  })
}

data RunView is Json {
  summary: Flat<RunSummary>,
  sections: List<SectionView>,
  lines: List<LineView>,
}

fn show(_: Pricer, request: Request, id: Str, run_id: Str) -> Response {
  database.read(request, state => {
    summary = RunSummary.of(run_id, state.dry_run(id, run_id), state.tender(id))
    (schedule, items) = (state.schedule(id, run_id), state.items(id))
    lines = List.filled_by(items.size, at => {
      line = schedule.lines[at]
      Work { ref, description, unit, quantity, section: _ } = line.work
      LineView {
        ref,
        description,
        unit,
        quantity,
        old_rate: items[at].rate,
        rate: line.rate,
        amount: line.amount,
      }
    })

    http.json_of(200, RunView {
      summary: Flat(summary),
      sections: section_views(items, schedule),
      lines,
    })
  })
}
