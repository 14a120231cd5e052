import ./item { Item }
import ./samples { priced }

test "a credit and a negative remainder are printed as numbers, and a formula as text" {
  formula = Item {
    work: Work { ref: "1.10", description: "=SUM(A1)", unit: "m", quantity: 1.5 },
    rate: 9,
  }

  var sheet = sheet_of(Schedule([formula, priced("B", 2, -1)], [10.01, -1], 13))
  expect csv.rows(sheet.take_text(), ',').map(row => row.join("|")) == [
    "ref|description|unit|quantity|rate|amount",
    "'1.10|'=SUM(A1)|m|1.500|10.01|15.02",
    "B|Work|m|2.000|-1.00|-2.00",
    "|Sum of the items||||13.02",
    "|Rounding remainder||||-0.02",
    "|Bid total||||13.00",
  ]
}
