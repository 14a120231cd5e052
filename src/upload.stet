// Reads a bill of quantities from a CSV file.
import csv
import error
import ./item { Description, Item, Unit, Work }
import ./money { Quantity, Rate, Step }
import ./trimming { looks_blank, NameCell, RefCell, trimmed }

pub const max_items = 50_000
pub const max_bytes = 16 << 20

// Far more than a bill has. It only stops a hostile header from filling memory.
const max_columns = 1_000

// A wrong file may be all one heading, so a refusal quotes just its start.
const max_quoted_bytes = 100

data Row {
  ref: RefCell,
  description: Description,
  unit: Unit,
  quantity: Quantity,
  rate: Rate,
  cost: Rate?,
  floor: Rate?,
  ceiling: Rate?,
  step: Step?,
  fixed: Bool?,
  link: NameCell?,
  section: NameCell?,
}

Row is csv.Csv

const row_options = csv.RecordOptions {
  allow_missing: ["cost", "floor", "ceiling", "step", "fixed", "link", "section"],
  trim_cells: true,
  decimal_mark: :point,
}

fn Row.into_item(take self) -> Item {
  Row { ref, description, unit, quantity, rate, cost, floor, ceiling, step, fixed, link, section } =
    take self
  work = Work {
    ref: trimming.in_ref_cell(ref),
    description,
    unit,
    quantity,
    section: trimming.in_name_cell(section),
  }

  Item {
    work,
    rate,
    cost,
    floor,
    ceiling,
    step: step else 0.01,
    is_fixed: fixed == true,
    link: trimming.in_name_cell(link),
  }
}

// Fails with an error for the caller, which says where the file is wrong.
pub fn read_items(file: [u8]) -> List<Item> {
  text = file.utf8() else fail error.bad_request("save the bill as CSV in UTF-8", code: "not_utf8")
  read_rows(blank_out_empty_rows(text)) catch failure {
    fail match failure {
      csv.ParseError(bad_csv) => bad_csv.error()
      csv.RecordError(bad_cell) => bad_cell.error()
      error.Error(refusal) => refusal
    }
  }
}

// Leaves just the line breaks of each row whose cells all look blank. A reader then skips the row
// however many cells it had, and still counts its lines.
fn blank_out_empty_rows(text: Str) -> Text {
  var reader = csv.reader(text, ',')
  reader.max_cells = max_columns
  var done = "", rest: Str = text, next_line = 1

  // If this stops at bad CSV, `read_rows` will report that or an earlier fault.
  while (reader.next() catch _ { false }) {
    if not reader.row.all(cell => looks_blank(cell)) { continue }
    last_line = reader.line + reader.row.sum(cell => cell.count("\n"))
    for line in next_line..=last_line {
      (content, after) = rest.cut('\n')
      if line < reader.line { done.add(content) }
      done.push('\n')
      rest = after else ""
    }

    next_line = last_line + 1
  }

  done + rest
}

fn read_rows(text: Str) -> List<Item> {
  var reader = csv.named_reader(text, ',', max_columns), items = List<Item>()
  reader.rename_columns(name => trimmed(name).lower_ascii())
  check_columns(reader.names)
  while reader.next() {
    if items.size == max_items {
      fail error.new(413, "a bill may have {max_items} items", code: "too_many_items")
    }

    items.push(reader.decode<Row>(row_options).into_item())
  }

  error.check(not items.is_empty(), "the bill has no items", code: "empty_bill")
  items
}

// If a misspelled "floor" or "fixed" were skipped, rates would move that mustn't.
fn check_columns(names: [Text]) {
  known = csv.column_names<Row>()
  if names.find_where(name => not known.has(name)) is some(at) {
    refusal = error.bad_request("column {at + 1} has an unknown heading", code: "unknown_column")
    fail error.with_field(refusal, names[at].first_bytes(max_quoted_bytes))
  }
}
