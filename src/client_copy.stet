// The priced bill that goes to the client. It's made from a Schedule alone, which has no costs,
// margins, section targets, limits or earlier rates.
import csv
import error
import server/http { Request, Response }
import server/sheets
import server/verbs { Verbs }
import ./access { Director }
import ./dry_run { DryRun }
import ./item { Item, Label, Work }
import ./money { Money }
import ./schedule { Line, Schedule }
import ./sections { SectionTarget }
import ./state { database, State }

pub fn add_routes(edit router: http.Router<Text>) {
  router.read("GET /tenders/:id/client-copy", download)
}

fn download(_: Director, request: Request, id: Str) -> Response {
  database.read(request, state => reply(state, id))
}

// Put any new logic here and not in the handler, so that `reveals_nothing_internal` covers it.
fn reply(state: State, id: Str) -> Response {
  sheets.download("priced-bill.csv", sheet_of(state.accepted_schedule(id)))
}

fn sheet_of(schedule: Schedule) -> csv.Writer {
  var sheet = csv.Writer.for_people(',', [:words, :words, :words])
  sheet.write_row(["ref", "description", "unit", "quantity", "rate", "amount"])
  for section in schedule.sections() {
    if section.name is some(name) { sheet.write_row(heading_row(name)) }
    for line in section.lines { sheet.write_row(line_row(line)) }
    if section.name is some(name) { sheet.write_row(total_row("Total of {name}", section.total)) }
  }

  sheet.write_row(total_row("Sum of the items", schedule.subtotal))
  sheet.write_row(total_row("Rounding remainder", schedule.remainder))
  sheet.write_row(total_row("Bid total", schedule.bid))
  sheet
}

fn line_row(line: Line) -> List<Text> {
  Work { ref, description, unit, quantity, section: _ } = line.work
  [ref, description, unit, "{quantity}", "{line.rate}", "{line.amount}"]
}

fn heading_row(name: Str) -> List<Text> { ["", name, "", "", "", ""] }
fn total_row(label: Str, amount: Money) -> List<Text> { ["", label, "", "", "", "{amount}"] }

type Answer = sent(Response) | refused(error.Error)

fn answer(state: State, id: Str) -> Answer {
  :sent(reply(state, id) catch refusal { return :refused(refusal) })
}

// Changing all of a bill but its work, and a dry run's margin, section targets and balancing item,
// makes no difference to any client copy's bytes, headers or refusal. Nothing calls this, since
// it's only here to be proved.
pub fn reveals_nothing_internal(
  edit state: State,
  asked_id: Str,
  id: Str,
  run_id: Str,
  other_items: List<Item>,
  other_margin: Money?,
  other_targets: List<SectionTarget>,
  other_balancing_item: Label?,
) -> ProofOnly<Bool> fails nothing {
  claim result

  before = answer(state, asked_id)
  if state.bills.get(id) is some(items)
      and items.size == other_items.size
      and every i, item in items { item.work == other_items[i].work } {
    state.bills.put(id, Frozen.of(other_items))
  }

  if state.dry_runs.get((id, run_id)) is some(run) {
    state.dry_runs.put((id, run_id), DryRun {
      ..run,
      margin: other_margin,
      section_targets: other_targets,
      balancing_item: other_balancing_item,
    })
  }

  after = answer(state, asked_id)
  proof_only(identical(before, after))
}
