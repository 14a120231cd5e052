// Reads a client copy as the client would, from its printed digits, with none of our arithmetic.
import csv

// The quantity is in thousandths, and the rate in cents.
pub data PrintedLine { section: Text?, words: List<Text>, quantity: Int, rate: Int }
pub data Printed { lines: List<PrintedLine>, remainder: Int, bid: Int }

fn digits(cell: Str, places: Int) -> Int {
  expect cell.cut('.').1?.size == places
  cell.replace(".", "").to_int() else panic("that isn't a number")
}

// Fails the test unless each amount follows from its line, each section's total from its lines,
// and they all add up to the bid.
pub fn read_and_check(sheet: Str) -> Printed {
  rows = csv.rows(sheet.trim_prefix("\u{feff}"), ',')
  expect rows[0] == ["ref", "description", "unit", "quantity", "rate", "amount"]
  expect rows.all(row => row.size == 6)

  var lines = List<PrintedLine>(), sum = 0
  var section: Text? = none, sum_of_totals = 0
  for row in rows[1..rows.size - 3] {
    if row[0].is_empty() {
      if section.take() is some(name) {
        expect row[1].replace("'", "") == "Total of {name.replace("'", "")}"
        expect row[2..5] == ["", "", ""]
        sum_of_totals += digits(row[5], 2)
      } else {
        expect row[2..] == ["", "", "", ""]
        section = row[1]
      }

      expect sum_of_totals == sum
      continue
    }

    (quantity, rate, amount) = (digits(row[3], 3), digits(row[4], 2), digits(row[5], 2))
    expect amount == (i128(quantity) * rate.abs() + 500) / 1000 * rate.sign()
    sum += amount
    lines.push(PrintedLine { section, words: row[..3], quantity, rate })
  }

  expect section is none
  totals = rows.last_items(3)
  expect totals.map(row => row[..5].join(""))
    == ["Sum of the items", "Rounding remainder", "Bid total"]
  [subtotal, remainder, bid] =
    totals.map(row => digits(row[5], 2)) else panic("there are three totals")
  expect subtotal == sum and sum + remainder == bid
  Printed { lines, remainder, bid }
}
