// Takes the largest allowed bill through the built server, kills it, and then checks the client
// copy's arithmetic from its printed digits, as the client would. It does the same for the largest
// bills with sections, and for one with a balancing item.
import csv
import exec
import json { Json }
import unix
import web
import ./built { item_count, large_reply, Saved, section_name, start }

data Mark { ref: Text, fixed: Bool }
data Marks is Json { items: List<Mark> }

const target = 24_500_000_000  // A cut of about 4%, which takes many rates to their floors.
const header = "ref,description,unit,quantity,rate,floor,ceiling,link\n"

// Items are linked in pairs, and fixing every tenth one holds its partner too.
fn old_cents(index: Int) -> Int { 500 + index / 2 * 7919 % 40_000 }
fn floor_cents(index: Int) -> Int { old_cents(index) * (80 + index % 19) / 100 }
fn is_fixed(index: Int) -> Bool { index % 10 == 0 }

fn money(cents: Int) -> Text { "{cents / 100}.{(cents % 100).zero_pad(2)}" }

fn bill_file() -> Text {
  var file: Text = header
  description = "Dig and cart to tip.".repeat(14)  // This brings the file near its size limit.
  for index in 0..item_count {
    quantity = "{index * 104_729 % 5000}.{index % 8 * 125}"
    rates = [old_cents(index), floor_cents(index), old_cents(index) * 2].map(money).join(",")
    file.add("I{index},{description},m3,{quantity},{rates},{index / 2}\n")
  }

  file
}

// Returns the id of a tender whose dry run has been accepted.
fn prepare_bid(api: web.Client) -> Text {
  tender = built.add_tender_with(api, bill_file())

  marks = List.filled_by(item_count, index => Mark { ref: "I{index}", fixed: is_fixed(index) })
  body = json.encode(Marks { items: marks })
  _ = api.request("/tenders/{tender}/bill", web.Request {
    method: "PATCH",
    body: :bytes("application/json", body),
  })

  run = api.post_json<Saved>(
    "/tenders/{tender}/dry-runs",
    json.object().put("target", target).finish(),
  ).id
  built.show_bill_and_run(api, tender, run)
  built.accept(api, tender, run)
  tender
}

// A printed amount in cents, or a quantity in thousandths.
fn digits(cell: Str) -> Int {
  cell.replace(".", "").to_int() else panic("that isn't a number")
}

fn check_client_copy(sheet: Str) {
  rows = csv.rows(sheet, ',')
  lines = rows[1..item_count + 1]
  for index, line in lines {
    (quantity, rate, amount) = (digits(line[3]), digits(line[4]), digits(line[5]))
    if amount != (quantity * rate + 500) / 1000 { panic("line {index} has the wrong amount") }
    if rate < floor_cents(index) { panic("line {index} is below its floor") }
    if is_fixed(index) and rate != old_cents(index) { panic("line {index} was fixed") }
    if rate != digits(lines[index / 2 * 2][4]) { panic("line {index} differs from its link") }
  }

  sum = lines.sum(line => digits(line[5]))
  totals = rows[item_count + 1..].map(row => digits(row[5]))
  if sum != target * 100 or totals != [sum, 0, sum] { panic("the lines don't add up to the bid") }
}

// Returns the id of an accepted tender, in which every section was named.
fn prepare_sections(api: web.Client, section_size: Int) -> Text {
  tender = built.add_sectioned(api, section_size)
  run = built.cut_every_section(api, tender, section_size)
  built.show_bill_and_run(api, tender, run)
  built.accept(api, tender, run)
  tender
}

fn check_sections(sheet: Str, section_size: Int) {
  rows = csv.rows(sheet, ',')
  if rows.size != 1 + item_count + item_count / section_size * 2 + 3 { panic("rows are missing") }
  for index in 0..item_count / section_size {
    section = rows[1 + index * (section_size + 2)..][..section_size + 2]
    if section[0][1] != section_name(index) { panic("section {index} has the wrong name") }
    if section[1..section_size + 1].any(line => line[4] != "0.90") {
      panic("section {index} has a wrong rate")
    }

    if digits(section[section_size + 1][5]) != 90 * section_size {
      panic("section {index} has the wrong total")
    }
  }

  if rows.last_items(3).map(row => row[5]) != ["45000.00", "0.00", "45000.00"] {
    panic("the sections don't add up to the bid")
  }
}

// Every item is 1 at 100.00 with a step of 1.00, so only balancing can take up the bid's odd cents.
// Returns the id of the accepted tender.
fn prepare_balanced(api: web.Client) -> Text {
  var file = "ref,description,unit,quantity,rate,step\n"
  for index in 0..item_count { file.add("I{index},Work,sum,1,100,1\n") }

  tender = built.add_tender_with(api, file)
  body = `{"target":4500000.37,"balancing_item":"I49999"}`
  run = api.post_json<Saved>("/tenders/{tender}/dry-runs", body).id
  built.accept(api, tender, run)
  tender
}

fn check_balanced(sheet: Str) {
  amounts = csv.rows(sheet, ',')[1..].map(row => row[5])
  if amounts[..item_count - 1].any(amount => amount != "90.00") { panic("another item has moved") }
  if amounts[item_count - 1..] != ["90.37", "4500000.37", "0.00", "4500000.37"] {
    panic("the last item didn't take the remainder")
  }
}

fn main() {
  var server = start()
  api = built.hire_director()
  tender = prepare_bid(api)
  sectioned = [10, 1].map(size => (prepare_sections(api, size), size))
  balanced = prepare_balanced(api)

  _ = exec.stop(server, :kill, 0s)
  server = start()
  check_client_copy(api.get("/tenders/{tender}/client-copy").full_body().utf8_lossy())
  check_balanced(api.get("/tenders/{balanced}/client-copy").full_body().utf8_lossy())
  for (id, size) in sectioned {
    check_sections(
      api.request("/tenders/{id}/client-copy", large_reply).full_body().utf8_lossy(),
      size,
    )
  }

  // On Windows, :term is a kill.
  stopped = exec.stop(server, :term, 10s)
  if stopped is not :exited(0) and Process.system() is not :windows {
    panic("the server didn't stop cleanly")
  }
}
