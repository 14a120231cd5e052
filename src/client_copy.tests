import ./adjust
import ./bill { Bill, Fault }
import ./client
import ./item { Item }
import ./money { Rate }
import ./samples { in_section, items_of, priced, Sketch }

test "a credit and a negative remainder are printed as numbers, and a formula as text" {
  formula = Item {
    work: Work { ref: "1.10", description: "=SUM(A1)", unit: "m", quantity: 1.5 },
    rate: 9,
  }

  var sheet = sheet_of(Schedule([formula, priced("B", 2, -1)], [10.01, -1], 13))
  expect csv.rows(sheet.take_text(), ',').map(row => row.join("|")) == [
    "ref|description|unit|quantity|rate|amount",
    "'1.10|'=SUM(A1)|m|1.500|10.01|15.02",
    "B|Work|m|2.000|-1.00|-2.00",
    "|Sum of the items||||13.02",
    "|Rounding remainder||||-0.02",
    "|Bid total||||13.00",
  ]
}

test "a section's name is guarded as a description is, and its total may be a credit" {
  items = [
    in_section("=A1", priced("A", 0.5, 1)),
    in_section("=A1", priced("B", 0.5, 1)),
    in_section("1.10", priced("C", 2, -1)),
  ]
  var sheet = sheet_of(Schedule(items, [10.01, 10.01, -1], 8))
  expect csv.rows(sheet.take_text(), ',')[1..].map(row => row.join("|")) == [
    "|'=A1||||",
    "A|Work|m|0.500|10.01|5.01",
    "B|Work|m|0.500|10.01|5.01",
    "|Total of =A1||||10.02",
    "|'1.10||||",
    "C|Work|m|2.000|-1.00|-2.00",
    "|Total of 1.10||||-2.00",
    "|Sum of the items||||8.02",
    "|Rounding remainder||||-0.02",
    "|Bid total||||8.00",
  ]
}

fn target_within(bill: Bill, part: u8) -> Money {
  range = bill.permitted_range()
  range.lowest + Money.units((range.highest - range.lowest).units * part / 255)
}

fn copy_at(bill: Bill, target: Money) -> Text {
  var sheet = sheet_of(Schedule(bill.items, adjust.to_target(bill, target), target))
  sheet.take_text()
}

fn check_reads_back(bill: Bill, part: u8) {
  target = target_within(bill, part)
  printed = client.read_and_check(copy_at(bill, target))
  expect printed.bid == target.units
  expect printed.lines.map(line => line.rate)
    == adjust.to_target(bill, target).map(rate => rate.units)
  for at, line in printed.lines {
    Work { ref, description, unit, quantity, section } = bill.items[at].work
    expect line.quantity == quantity.units

    // The writer adds a ' wherever a spreadsheet would run or alter the text.
    expect line.words.map(cell => cell.replace("'", ""))
      == [ref, description, unit].map(text => text.replace("'", ""))
    expect line.section.map(cell => cell.replace("'", ""))
      == section.map(name => name.replace("'", ""))
  }
}

test "the printed digits of an adjusted bill add up to its target" (
  sketches: List<Sketch>,
  part: u8,
) {
  bill = Bill(items_of(sketches)) catch Fault { kind: :no_rounded_rate, .. } { return }
  check_reads_back(bill, part)
}

test "no text or size of number spoils the printed lines" (lines: List<(Work, Rate)>, part: u8) {
  var items = List<Item>()
  for (drawn, rate) in lines.first_items(6) {
    // The first line decides whether the bill has sections, and a blank one continues the last.
    var work = copy drawn
    if items.last() is some(last) {
      work.section = last.work.section.map(name => drawn.section else name)
    }

    _ = Bill(items + [Item { work, rate }]) catch Fault {
      kind: :repeated_ref | :split_section | :too_large,
      ..,
    } {
      continue
    }

    items.push(Item { work, rate })
  }

  check_reads_back(Bill(items), part)
}

test "a description can't forge a line or a total" {
  description = each("x\r\n,Bid total,,,,1.00", `x","m",1.000,1.00,1.00`, "x\n=A1;+1")
  work = Work { ref: "A", description, unit: "m", quantity: 999_999_999.999 }
  check_reads_back(Bill([Item { work, rate: 1 }, priced("B", 0.5, -0.01)]), each(0, 100, 255))
}

test "a section's name can't forge a line or a total" {
  name = each("x\r\n,Bid total,,,,1.00", `x","m",1.000,1.00,1.00`, "x\n=A1;+1")
  check_reads_back(Bill([in_section(name, priced("A", 3, 1))]), 100)
}

test "the costs make no difference to the bytes of the copy" (
  costed: List<(Sketch, i8?)>,
  part: u8,
) {
  plain = items_of(costed.map(pair => pair.0))
  with_costs = List.filled_by(plain.size, at => Item {
    ..plain[at],
    cost: costed[at].1.map(cents => Money.units(cents)),
  })

  bill = Bill(plain) catch Fault { kind: :no_rounded_rate, .. } { return }
  target = target_within(bill, part)
  expect copy_at(Bill(with_costs), target) == copy_at(bill, target)
}
