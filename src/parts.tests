import ./samples { in_section, priced }
import ./schedule { Schedule }

fn range_of(take items: List<Item>, places: [Int]) -> (Money, Money) {
  range = of(Bill(items), places).permitted_range()
  (range.lowest, range.highest)
}

test "a link that leaves a part is held there, and isn't rounded to its step" {
  items = List.filled_by(3, n => {
    Item {
      ..priced("A{n}", 10, 5.20),
      floor: 4,
      ceiling: 7,
      step: 0.5,
      link: if n < 2 { "x" } else { none },
    }
  })

  expect range_of(items, [0, 1]) == (80, 140)
  expect range_of(items, [1, 2]) == (92, 122)
  expect range_of(items, []) == (0, 0)
}

// Returns the rates and the remainder.
fn priced_at(items: [Item], bid: Money, named: [(Str, Money)]) -> (List<Rate>, Money) {
  targets = named.map(((section, target)) => SectionTarget { section, target })
  rates = to_targets(Bill(items), bid, targets)
  remainder = Schedule(items, rates, bid).remainder
  (rates, remainder)
}

const dig = in_section("Earthworks", priced("Dig", 1_000_000, 1))
const hall = in_section("Buildings", priced("Hall", 1, 100_000))

test "the rest takes up a named section's rounding, as far as its range allows" {
  expect priced_at([dig, hall], 1_096_500, [("Earthworks", 996_500)]) == ([1, 96_500], 0)
  expect priced_at([dig, Item { ..hall, floor: 98_000 }], 1_096_500, [("Earthworks", 996_500)])
    == ([1, 98_000], -1500)
  expect priced_at([dig, Item { ..hall, ceiling: 101_000 }], 1_103_500, [("Earthworks", 1_003_500)])
    == ([1, 101_000], 2500)
}

test "with every section named, the bid has to be the sum of their targets" {
  both: List<(Str, Money)> = [("Earthworks", 996_500), ("Buildings", 100_000)]
  expect priced_at([dig, hall], 1_096_500, both) == ([1, 100_000], -3500)
  for bid in [Money.units(1_096_499_99), 1_096_500.01, 1_100_000] {
    expect priced_at([dig, hall], bid, both) fails OutOfRange { .. }
  }
}

test "the first faulty target is refused, before the bid is looked at" {
  expect priced_at([dig, hall], -1, [("Earthworks", -1), ("Roads", 1)]) fails FaultyTarget {
    section: "Earthworks",
    kind: :out_of_range(_),
  }

  expect priced_at([dig, hall], -1, [
    ("Roads", 1),
    ("Roads", 1),
    ("Earthworks", -1),
  ]) fails FaultyTarget { section: "Roads", kind: :unknown }
  expect priced_at([dig, hall], -1, [
    ("Buildings", 1),
    ("Earthworks", 1),
    ("Buildings", -1),
  ]) fails FaultyTarget { section: "Buildings", kind: :repeated }
}

test "a bid has 15 digits at most, whatever the section targets add up to" {
  expect priced_at([dig, hall], max_total, [("Earthworks", max_total)]) == ([10_000_000, 0], -0.01)
  for bid in [max_total + 0.01, Money.units(Int.max_value()), Money.units(Int.min_value())] {
    expect priced_at([dig, hall], bid, [("Earthworks", max_total)]) fails OutOfRange { .. }
  }

  items = List.filled_by(each(2, 9300), n => in_section("{n}", priced("A{n}", 1001, 0.01)))
  targets = List.filled_by(items.size, n => SectionTarget { section: "{n}", target: max_total })
  expect to_targets(Bill(items), max_total, targets) fails NoBidWouldDo {}
}

test "a held link can let in a bid that's outside the whole bill's range" {
  items = [dig, hall].map(item => Item { ..item, rate: 5.20, floor: 5.10, step: 0.5, link: "x" })
  expect priced_at(items, 5_200_005.20, []) fails OutOfRange { .. }
  expect priced_at(items, 5_200_005.20, [("Buildings", 5.20)]) == ([5.20, 5.20], 0)
}
