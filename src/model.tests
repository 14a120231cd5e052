// Compares adjustment with a plain model, which tries every rate a cent at a time. The model is
// written from README.md's words, and has to stay independent of the code.
import ./adjust
import ./balance
import ./bill { Bill }
import ./item { Item }
import ./money { Measure, Money }
import ./parts
import ./samples { in_section, items_of, priced, Sketch }
import ./sections { SectionTarget }

// The items that have to share a rate with the one at `at`, including itself.
fn partners(items: [Item], at: Int) -> List<Item> {
  if items[at].link is none {
    [items[at]]
  } else {
    items.filter(item => item.link == items[at].link)
  }
}

// NOTES.md's limits, in cents.
const top_rate = 999_999_999_999
const top_total = 999_999_999_999_999

fn is_held(shared: [Item]) -> Bool {
  shared[0].rate <= 0
    or shared.any(item => item.is_fixed)
    or shared.all(item => item.work.quantity == 0)
}

fn may_have(shared: [Item], cents: Int) -> Bool {
  if is_held(shared) { return cents == shared[0].rate.units }

  0 <= cents <= top_rate and shared.all(item => {
    not (item.floor is some(floor) and cents < floor.units)
      and not (item.ceiling is some(ceiling) and cents > ceiling.units)
      and cents % item.step.units == 0
  })
}

// The lowest and the highest rate that these partners may have. A sketch's step is at most 0.05, so
// both are within that of a limit or of their own rate.
fn ends(shared: [Item]) -> (Int, Int)? {
  var limits: List<Int> = [0, shared[0].rate.units, top_rate]
  limits += shared.filter_map(item => item.floor?.units)
  limits += shared.filter_map(item => item.ceiling?.units)
  tried = limits.flat_map(limit => List.filled_by(11, n => limit + n - 5))
  choices = tried.filter(cents => may_have(shared, cents))
  (try choices.min(), try choices.max())
}

fn amount(item: Item, cents: Int) -> Int {
  cents.sign() * ((item.work.quantity.units * cents.abs() + 500) / 1000)
}

fn left_by(items: [Item], rates: [Int], target: Int) -> Int {
  var remainder = target
  for at, item in items { remainder -= amount(item, rates[at]) }
  remainder
}

const trillion: i128 = 1_000_000_000_000

// Each rate times a factor in trillionths, rounded to its step and held to its ends.
fn scaled(items: [Item], all_ends: [(Int, Int)], factor: i128) -> List<Int> {
  List.filled_by(items.size, at => {
    (step, (low, high)) = (items[at].step.units, all_ends[at])
    steps = (factor * items[at].rate.units + trillion / 2 * step) / (trillion * step)
    Int((steps * step).clamp(low, high))
  })
}

fn shares_of(items: [Item], target: Int) -> List<Int> {
  all_ends =
    List.filled_by(items.size, at => ends(partners(items, at)) else panic("it has no rate"))
  var factor: i128 = 0, stride = i128(1) << 80
  while stride > 0 {
    if left_by(items, scaled(items, all_ends, factor + stride), target) >= 0 { factor += stride }
    stride /= 2
  }

  // Of the rates that are halfway between two steps, each rounds up in turn if that's nearer.
  var shares = scaled(items, all_ends, factor)
  higher = scaled(items, all_ends, factor + 1)
  for at in 0..items.size {
    shared = partners(items, at)
    raised =
      List.filled_by(items.size, i => if shared.has(items[i]) { higher[i] } else { shares[i] })
    if left_by(items, raised, target).abs() < left_by(items, shares, target).abs() {
      shares = raised
    }
  }

  unscaled = scaled(items, all_ends, trillion)
  is_nearer = left_by(items, shares, target).abs() < left_by(items, unscaled, target).abs()
  if is_nearer { shares } else { unscaled }
}

fn is_within_allowance(cents: Int, share: Int, step: Int) -> Bool {
  (cents - share).abs() <= step or (cents - share).abs() * 100 <= share * 2
}

fn check_target(items: [Item], target: Int) {
  rates = adjust.to_target(Bill(items), Money.units(target)).map(rate => rate.units)
  check_rates(items, rates, target)
}

fn check_rates(items: [Item], rates: [Int], target: Int) {
  (shares, remainder) = (shares_of(items, target), left_by(items, rates, target))
  expect remainder.abs() <= left_by(items, shares, target).abs()

  for at, rate in rates {
    shared = partners(items, at)
    expect may_have(shared, rate)
    for other_at, other in items {
      if shared.has(other) { expect rates[other_at] == rate }
    }

    step = items[at].step.units
    expect is_within_allowance(rate, shares[at], step)

    // No single step within the allowance would leave a smaller remainder.
    for next in [rate - step, rate + step] {
      if not may_have(shared, next) or not is_within_allowance(next, shares[at], step) { continue }
      change = shared.sum(item => amount(item, next) - amount(item, rate))
      expect (remainder - change).abs() >= remainder.abs()
    }
  }
}

test "the range, the rates and the remainder agree with the model" (
  sketches: List<Sketch>,
  part: u8,
) {
  items = items_of(sketches.first_items(8))
  var lowest = 0, highest = 0
  for at, item in items {
    (low, high) = ends(partners(items, at)) else {
      expect Bill(items) fails bill.Fault { kind: :no_rounded_rate, .. }
      return
    }

    lowest += amount(item, low)
    highest += amount(item, high)
  }

  highest = min(highest, top_total)
  for target in [lowest - 1, highest + 1] {
    expect adjust.to_target(Bill(items), Money.units(target)) fails adjust.OutOfRange { .. }
  }

  // A blank ceiling makes the span vast, so `near` keeps one target where the other limits matter.
  span = highest - lowest
  near = min(items.sum(item => amount(item, 60)), span) * part / 255
  for target in [lowest, lowest + near, lowest + span / 2, lowest + span * part / 255, highest] {
    check_target(items, target)
  }
}

test "a bill whose rates are round isn't changed by its own total" (sketches: List<Sketch>) {
  items = items_of(sketches.map(sketch => Sketch { ..sketch, is_coarse: false }))
  total = Money.units(items.sum(item => amount(item, item.rate.units)))
  expect adjust.to_target(Bill(items), total) == items.map(item => item.rate)
}

// With rates in multiples of 5.00, any whole percentage of one is a multiple of its step.
fn magnified(item: Item) -> Item {
  Item {
    ..item,
    rate: item.rate * 500,
    floor: item.floor.map(floor => floor * 500),
    ceiling: item.ceiling.map(ceiling => ceiling * 500),
  }
}

test "whatever a coarse rate leaves, the others stay within their allowances" (
  sketches: List<Sketch>,
  bulk: u16,
  part: u16,
) {
  coarse = Item { ..priced("Bulk", Measure.units(Int(bulk) * 10_000), 1), ceiling: 2 }
  items = items_of(sketches.first_items(8)).map(magnified) + [coarse]
  (lowest, doubled) = (amounts_at(items, 0).sum(), amounts_at(items, 200).sum())
  check_target(items, lowest + (doubled - lowest) * part / 65_535)
}

// The line amounts when every rate is scaled by this much, as far as its limits allow.
fn amounts_at(items: [Item], percent: Int) -> List<Int> {
  List.filled_by(items.size, at => {
    (item, shared) = (items[at], partners(items, at))
    var cents = if is_held(shared) { item.rate.units } else { item.rate.units * percent / 100 }
    for partner in shared {
      if partner.floor is some(floor) { cents = max(cents, floor.units) }
      if partner.ceiling is some(ceiling) { cents = min(cents, ceiling.units) }
    }

    amount(item, cents)
  })
}

fn adjusted_amounts(items: [Item], target: Int) -> List<Int> {
  rates = adjust.to_target(Bill(items), Money.units(target))
  List.filled_by(items.size, at => amount(items[at], rates[at].units))
}

test "a target that one percentage meets exactly is shared out by it" (
  sketches: List<Sketch>,
  percent: u8,
) {
  items = items_of(sketches).map(magnified)
  fair = amounts_at(items, percent)
  expect adjusted_amounts(items, fair.sum()) == fair
}

test "a target between two percentages strays from them only by rounding" (
  sketches: List<Sketch>,
  percent: u8,
  part: u8,
) {
  items = items_of(sketches).map(magnified)
  (lower, higher) = (amounts_at(items, percent), amounts_at(items, Int(percent) + 1))
  target = lower.sum() + (higher.sum() - lower.sum()) * part / 255
  var strayed = 0, coarsest_step = 0
  for at, cents in adjusted_amounts(items, target) {
    strayed += (cents - cents.clamp(lower[at], higher[at])).abs()
    step = partners(items, at).sum(item => amount(item, item.step.units) + 1)
    coarsest_step = max(coarsest_step, step)
  }

  // Working down moves about half a step, before and after one trade of a step for a step.
  expect strayed <= 3 * coarsest_step
}

type Zone = north | east | south | west

// Some of a bill's items, with their positions in it, and their range as a bill by themselves.
data Part { places: List<Int> = [], items: List<Item> = [], lowest: Int = 0, highest: Int = 0 }

fn part_with(items: [Item], is_inside: fn(Item) -> Bool) -> Part {
  var found = Part {}
  for at, item in items {
    if not is_inside(item) { continue }
    found.places.push(at)
    found.items.push(Item {
      ..item,
      is_fixed: item.is_fixed or not partners(items, at).all(is_inside),
    })
  }

  for at, item in found.items {
    (low, high) = ends(partners(found.items, at)) else panic("it has no rate")
    found.lowest += amount(item, low)
    found.highest += amount(item, high)
  }

  found.highest = min(found.highest, top_total)
  found
}

// A target in the range, where the limits matter even if a ceiling is blank.
fn Part.target_at(self, position: u8) -> Int {
  @lowest + min(@items.sum(item => amount(item, 60)), @highest - @lowest) * position / 255
}

fn rates_in_parts(items: [Item], bid: Int, targets: [SectionTarget]) -> List<Int> {
  parts.to_targets(Bill(items), Money.units(bid), targets).map(rate => rate.units)
}

fn check_parts(items: [Item], bid: Int, targets: [SectionTarget], rest: Part) {
  rates = rates_in_parts(items, bid, targets)
  var left = bid
  for entry in targets {
    section = part_with(items, item => item.work.section == entry.section)
    own = section.places.map(at => rates[at])
    check_rates(section.items, own, entry.target.units)
    expect own == adjust.to_target(Bill(section.items), entry.target).map(rate => rate.units)
    left = left_by(section.items, own, left)
  }

  check_rates(rest.items, rest.places.map(at => rates[at]), left.clamp(rest.lowest, rest.highest))
}

test "each part's range and rates agree with the model, whichever sections are named" (
  drawn: List<(Zone, Sketch)>,
  named: List<(Zone, u8)>,
  position: u8,
) {
  zoned = drawn.first_items(8).sorted_by(pair => Int(pair.0))
  plain = items_of(zoned.map(pair => pair.1))
  items = List.filled_by(plain.size, at => in_section(zoned[at].0.name, plain[at]))
  _ = Bill(items) catch bill.Fault { kind: :no_rounded_rate, .. } { return }

  var targets = List<SectionTarget>()
  for (zone, own_position) in named {
    section = part_with(items, item => item.work.section == zone.name)
    entry = SectionTarget {
      section: zone.name,
      target: Money.units(section.target_at(own_position)),
    }

    if section.items.is_empty() or targets.any(earlier => earlier.section == zone.name) {
      expect rates_in_parts(items, 0, targets + [entry]) fails parts.FaultyTarget {
        kind: :unknown | :repeated,
        ..,
      }

      continue
    }

    for outside in [section.lowest - 1, section.highest + 1] {
      faulty = SectionTarget { ..entry, target: Money.units(outside) }
      expect rates_in_parts(items, 0, targets + [faulty]) fails parts.FaultyTarget {
        kind: :out_of_range(_),
        ..,
      }
    }

    targets.push(entry)
  }

  rest = part_with(items, item => targets.all(entry => item.work.section != entry.section))
  asked = targets.sum(entry => entry.target.units)
  (lowest, highest) = (asked + rest.lowest, min(asked + rest.highest, top_total))
  for bid in [lowest - 1, highest + 1] {
    expect rates_in_parts(items, bid, targets) fails adjust.OutOfRange { .. }
  }

  for bid in [lowest, asked + rest.target_at(position), highest] {
    check_parts(items, bid, targets, rest)
  }
}

fn may_end_at(items: [Item], targets: [SectionTarget], at: Int, cents: Int) -> Bool {
  item = items[at]
  item.work.quantity == 1
    and partners(items, at).size == 1
    and not is_held([item])
    and targets.all(entry => item.work.section != entry.section)
    and may_have([Item { ..item, step: 0.01 }], cents)
}

// Tries each item as the balancing item.
fn check_balancing(items: [Item], bid: Int, targets: [SectionTarget]) {
  before = parts.to_targets(Bill(items), Money.units(bid), targets)
  left = left_by(items, before.map(rate => rate.units), bid)
  for at, item in items {
    var rates = copy before
    is_allowed = may_end_at(items, targets, at, before[at].units + left)
    _ = balance.add_remainder(
      items,
      targets,
      item.work.ref,
      Money.units(left),
      edit rates,
    ) catch balance.CannotBalance(_) {
      expect not is_allowed
      continue
    }

    expect is_allowed and left_by(items, rates.map(rate => rate.units), bid) == 0
    expect rates[..at] == before[..at] and rates[at + 1..] == before[at + 1..]
  }
}

test "which items can take the remainder, and at what rate, agrees with the model" (
  sketches: List<Sketch>,
  is_named: Bool,
  positions: (u8, u8),
) {
  // Every other item is a lump sum, and the bulk item's coarse rate leaves a remainder.
  var items: List<Item> = [in_section("north", priced("Bulk", 25, 0.30))]
  for at, drawn in items_of(sketches.first_items(8)) {
    var item = in_section(if at < 2 { "north" } else { "south" }, drawn)
    if at % 2 == 0 { item.work.quantity = 1 }
    items.push(item)
  }

  _ = Bill(items) catch bill.Fault { kind: :no_rounded_rate, .. } { return }
  asked = part_with(items, item => is_named and item.work.section == "north").target_at(positions.0)
  rest = part_with(items, item => not is_named or item.work.section != "north")
  north = SectionTarget { section: "north", target: Money.units(asked) }
  check_balancing(items, asked + rest.target_at(positions.1), if is_named { [north] } else { [] })
}
