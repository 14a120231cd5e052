import ./samples { priced }
import ./schedule { Schedule }

fn rates_at(take items: List<Item>, target: Money) -> List<Rate> { to_target(Bill(items), target) }

fn remainder_at(items: [Item], target: Money) -> Money {
  Schedule(items, rates_at(items, target), target).remainder
}

test "a change is shared in proportion by the items that aren't fixed" {
  items = [priced("A", 10, 20), priced("B", 2, 400), Item { ..priced("C", 1, 500), is_fixed: true }]
  expect rates_at(items, 1400) == [18, 360, 500]
  expect rates_at(items, 1550) == [21, 420, 500]
}

test "a rate that reaches its limit leaves its share to the others" {
  items = [
    Item { ..priced("A", 1, 100), floor: 98, ceiling: 104 },
    priced("B", 1, 100),
    priced("C", 1, 300),
  ]
  expect rates_at(items, 450) == [98, 88, 264]
  expect rates_at(items, 552) == [104, 112, 336]
}

test "one item's floor holds up the items that it's linked to" {
  items = [
    Item { ..priced("A", 1, 100), link: "x" },
    priced("B", 1, 100),
    Item { ..priced("C", 1, 100), floor: 95, link: "x" },
  ]
  expect rates_at(items, 270) == [95, 80, 95]
}

test "the ends of the range are priced, and a cent beyond them is refused" {
  items = [Item { ..priced("A", 10, 5), floor: 4, ceiling: 7 }]
  expect rates_at(items, 40) == [4] and rates_at(items, 70) == [7]
  expect rates_at(items, 39.99) fails OutOfRange { .. }
  expect rates_at(items, 70.01) fails OutOfRange { .. }
}

test "only as many equal rates move as the target needs" {
  items = List.filled_by(4, n => priced("A{n}", 100, 1))
  expect rates_at(items, 402) == [1.01, 1.01, 1, 1]
}

test "rates are rounded to their steps, to the nearer side of the target" {
  items = [Item { ..priced("A", 10, 5.20), step: 0.5 }]
  expect rates_at(items, 52) == [5] and remainder_at(items, 52) == 2
  expect rates_at(items, 54) == [5.5] and remainder_at(items, 54) == -1
}

test "the largest numbers don't overflow" {
  items = [
    priced("A", 999_999_999.999, 0.01),
    priced("B", 0.001, money.max_rate),
    priced("C", 999, -money.max_rate),
  ]
  range = Bill(items).permitted_range()
  expect remainder_at(items, range.lowest) == 0
  expect remainder_at(items, range.highest).abs() <= 5_000_000  // Half a step of A.
  expect rates_at([priced("A", 1, 0.01)], money.max_rate) == [money.max_rate]
}

test "what a coarse rate leaves is shared in proportion by the finer ones" {
  items = [priced("A", 100_000, 1), priced("B", 1, 10_000), priced("C", 1, 30_000)]
  expect rates_at(items, 141_200) == [1.01, 10_050, 30_150]
  expect rates_at(items, 140_600) == [1, 10_150, 30_450]
}

const dig = priced("Dig", 1_000_000, 1)
const gate = priced("Gate", 1, 500)

test "a cheap rate takes up only its allowance of what a huge quantity leaves" {
  items = [dig, gate]
  expect rates_at(items, 996_500) == [1, 487.55] and remainder_at(items, 996_500) == -3987.55
  expect rates_at(items, 994_500) == [0.99, 507.45] and remainder_at(items, 994_500) == 3992.55
}

test "each rate has its own allowance, and may use it against the change" {
  items = [
    Item { ..priced("Prelims", 1, 50_000), is_fixed: true },
    priced("Dig", 400_000, 4),
    priced("Gate", 2, 450),
    priced("Sign", 6, 150),
  ]
  expect rates_at(items, 1_610_000) == [50_000, 3.90, 429.43, 143.14]
  expect remainder_at(items, 1_610_000) == -1717.70
  expect rates_at(items, 1_654_500) == [50_000, 4.01, 441.55, 147.19]
  expect remainder_at(items, 1_654_500) == -1266.24
}

test "an allowance is whole steps, is at least one, and stops at a floor" {
  cases: List<(Item, Rate, Money)> = [
    (Item { ..gate, step: 25 }, 475, -3975),
    (Item { ..gate, step: 4 }, 488, -3988),
    (Item { ..gate, floor: 495 }, 495, -3995),
  ]

  for (item, rate, remainder) in cases {
    expect rates_at([dig, item], 996_500) == [1, rate]
    expect remainder_at([dig, item], 996_500) == remainder
  }
}

test "linked items have one allowance" {
  items = [dig, Item { ..gate, link: "x" }, Item { ..priced("Side gate", 1, 500), link: "x" }]
  expect rates_at(items, 997_000) == [1, 487.55, 487.55]
}

test "a large change moves the shares as far as it needs to" {
  expect rates_at([dig, gate], 500_250) == [0.50, 250] and remainder_at([dig, gate], 500_250) == 0
}

test "one rate goes up and another down if that's nearer" {
  items = [priced("A", 70, 10), priced("B", 69, 10)]
  expect rates_at(items, 1390.01) == [10.01, 9.99]
  expect rates_at(items, 1390.05) == [10.01, 9.99] and remainder_at(items, 1390.05) == 0.04
}

test "a difference that no rate can take is left as the remainder" {
  items = [priced("A", 1000, 10), Item { ..priced("B", 1, 50), is_fixed: true }]
  expect rates_at(items, 10_053) == [10, 50] and remainder_at(items, 10_053) == 3
}

data Extreme { quantity: money.Quantity, rate: Rate, step: money.Step, has_floor: Bool }

test "numbers of any size are priced or refused" (extremes: List<Extreme>) {
  items = List.filled_by(min(extremes.size, 3), at => {
    Extreme { quantity, rate, step, has_floor } = extremes[at]
    Item { ..priced("A{at}", quantity, rate), step, floor: if has_floor { rate } else { none } }
  })

  bill = Bill(items) catch _ { return }
  PermittedRange { lowest, highest } = bill.permitted_range()
  expect remainder_at(items, lowest) == 0
  expect remainder_at(items, highest).abs() <= highest - lowest
}
