import ./money { Money }
import ./samples { priced }

fn range_of(take items: List<Item>, places: [Int]) -> (Money, Money) {
  range = of(Bill(items), places).permitted_range()
  (range.lowest, range.highest)
}

test "a link that leaves a part is held there, and isn't rounded to its step" {
  items = List.filled_by(3, n => {
    Item {
      ..priced("A{n}", 10, 5.20),
      floor: 4,
      ceiling: 7,
      step: 0.5,
      link: if n < 2 { "x" } else { none },
    }
  })

  expect range_of(items, [0, 1]) == (80, 140)
  expect range_of(items, [1, 2]) == (92, 122)
  expect range_of(items, []) == (0, 0)
}
