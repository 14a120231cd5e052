// Compares adjustment with a plain model, which tries every rate a cent at a time. The model is
// written from README.md's words, and has to stay independent of the code.
import ./adjust
import ./bill { Bill }
import ./item { Item }
import ./money { Money }
import ./samples { items_of, Sketch }

// The items that have to share a rate with the one at `at`, including itself.
fn partners(items: [Item], at: Int) -> List<Item> {
  if items[at].link is none {
    [items[at]]
  } else {
    items.filter(item => item.link == items[at].link)
  }
}

// NOTES.md's limits, in cents.
const top_rate = 999_999_999_999
const top_total = 999_999_999_999_999

fn is_held(shared: [Item]) -> Bool {
  shared[0].rate <= 0
    or shared.any(item => item.is_fixed)
    or shared.all(item => item.work.quantity == 0)
}

fn may_have(shared: [Item], cents: Int) -> Bool {
  if is_held(shared) { return cents == shared[0].rate.units }

  0 <= cents <= top_rate and shared.all(item => {
    not (item.floor is some(floor) and cents < floor.units)
      and not (item.ceiling is some(ceiling) and cents > ceiling.units)
      and cents % item.step.units == 0
  })
}

// The lowest and the highest rate that these partners may have. A sketch's limits are all under
// 1.00, so both are within that of nil or of the top rate.
fn ends(shared: [Item]) -> (Int, Int)? {
  tried = List.filled_by(200, n => n - 100) + List.filled_by(200, n => top_rate + n - 100)
  choices = tried.filter(cents => may_have(shared, cents))
  (try choices.first(), try choices.last())
}

fn amount(item: Item, cents: Int) -> Int {
  cents.sign() * ((item.work.quantity.units * cents.abs() + 500) / 1000)
}

fn check_target(items: [Item], target: Int) {
  rates = adjust.to_target(Bill(items), Money.units(target)).map(rate => rate.units)
  var remainder = target
  for at, item in items { remainder -= amount(item, rates[at]) }

  for at, rate in rates {
    shared = partners(items, at)
    expect may_have(shared, rate)
    for other_at, other in items {
      if shared.has(other) { expect rates[other_at] == rate }
    }

    // No single step of a rate would leave a smaller remainder.
    step = items[at].step.units
    for next in [rate - step, rate + step].filter(next => may_have(shared, next)) {
      change = shared.sum(item => amount(item, next) - amount(item, rate))
      expect (remainder - change).abs() >= remainder.abs()
    }
  }
}

test "the range, the rates and the remainder agree with the model" (
  sketches: List<Sketch>,
  part: u8,
) {
  items = items_of(sketches.first_items(8))
  var lowest = 0, highest = 0
  for at, item in items {
    (low, high) = ends(partners(items, at)) else {
      expect Bill(items) fails bill.Fault { kind: :no_rounded_rate, .. }
      return
    }

    lowest += amount(item, low)
    highest += amount(item, high)
  }

  highest = min(highest, top_total)
  for target in [lowest - 1, highest + 1] {
    expect adjust.to_target(Bill(items), Money.units(target)) fails adjust.OutOfRange { .. }
  }

  // A blank ceiling makes the span vast, so `near` keeps one target where the other limits matter.
  span = highest - lowest
  near = min(items.sum(item => amount(item, 60)), span) * part / 255
  for target in [lowest, lowest + near, lowest + span / 2, lowest + span * part / 255, highest] {
    check_target(items, target)
  }
}

test "a bill whose rates are round isn't changed by its own total" (sketches: List<Sketch>) {
  items = items_of(sketches.map(sketch => Sketch { ..sketch, is_coarse: false }))
  total = Money.units(items.sum(item => amount(item, item.rate.units)))
  expect adjust.to_target(Bill(items), total) == items.map(item => item.rate)
}

// With rates in multiples of 5.00, any whole percentage of one is a multiple of its step.
fn magnified(item: Item) -> Item {
  Item {
    ..item,
    rate: item.rate * 500,
    floor: item.floor.map(floor => floor * 500),
    ceiling: item.ceiling.map(ceiling => ceiling * 500),
  }
}

// The line amounts when every rate is scaled by this much, as far as its limits allow.
fn amounts_at(items: [Item], percent: Int) -> List<Int> {
  List.filled_by(items.size, at => {
    (item, shared) = (items[at], partners(items, at))
    var cents = if is_held(shared) { item.rate.units } else { item.rate.units * percent / 100 }
    for partner in shared {
      if partner.floor is some(floor) { cents = max(cents, floor.units) }
      if partner.ceiling is some(ceiling) { cents = min(cents, ceiling.units) }
    }

    amount(item, cents)
  })
}

fn adjusted_amounts(items: [Item], target: Int) -> List<Int> {
  rates = adjust.to_target(Bill(items), Money.units(target))
  List.filled_by(items.size, at => amount(items[at], rates[at].units))
}

test "a target that one percentage meets exactly is shared out by it" (
  sketches: List<Sketch>,
  percent: u8,
) {
  items = items_of(sketches).map(magnified)
  fair = amounts_at(items, percent)
  expect adjusted_amounts(items, fair.sum()) == fair
}

test "a target between two percentages strays from them only by rounding" (
  sketches: List<Sketch>,
  percent: u8,
  part: u8,
) {
  items = items_of(sketches).map(magnified)
  (lower, higher) = (amounts_at(items, percent), amounts_at(items, Int(percent) + 1))
  target = lower.sum() + (higher.sum() - lower.sum()) * part / 255
  var strayed = 0, coarsest_step = 0
  for at, cents in adjusted_amounts(items, target) {
    strayed += (cents - cents.clamp(lower[at], higher[at])).abs()
    step = partners(items, at).sum(item => amount(item, item.step.units) + 1)
    coarsest_step = max(coarsest_step, step)
  }

  // Working down moves about half a step, before and after one trade of a step for a step.
  expect strayed <= 3 * coarsest_step
}
