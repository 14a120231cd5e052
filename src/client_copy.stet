// The priced bill that goes to the client. It's made from a Schedule alone, which has no costs,
// margins, limits or earlier rates.
import csv
import server/http { Request, Response }
import server/sheets
import server/verbs { Verbs }
import ./access { Director }
import ./item { Work }
import ./money { Money }
import ./schedule { Line, Schedule }
import ./state { database }

pub fn add_routes(edit router: http.Router<Text>) {
  router.read("GET /tenders/:id/client-copy", download)
}

fn download(_: Director, request: Request, id: Str) -> Response {
  database.read(request, state => {
    sheets.download("priced-bill.csv", sheet_of(state.accepted_schedule(id)))
  })
}

fn sheet_of(schedule: Schedule) -> csv.Writer {
  var sheet = csv.Writer.for_people(',', [:words, :words, :words])
  sheet.write_row(["ref", "description", "unit", "quantity", "rate", "amount"])
  for line in schedule.lines { sheet.write_row(line_row(line)) }
  sheet.write_row(total_row("Sum of the items", schedule.subtotal))
  sheet.write_row(total_row("Rounding remainder", schedule.remainder))
  sheet.write_row(total_row("Bid total", schedule.bid))
  sheet
}

fn line_row(line: Line) -> List<Text> {
  Work { ref, description, unit, quantity } = line.work
  [ref, description, unit, "{quantity}", "{line.rate}", "{line.amount}"]
}

fn total_row(label: Str, amount: Money) -> List<Text> { ["", label, "", "", "", "{amount}"] }
