// Which rates a bill permits, as README.md and NOTES.md word it. The claims judge the code by these
// definitions, so they speak of items alone, and mustn't use groups or any of the code's helpers.
import ./item { are_linked, Item, Label }
import ./money { magnitude, Money, Rate }
import ./sections { SectionTarget }

pub spec fn share_rate(items: [Item], i: Int, j: Int) -> Bool {
  i == j or are_linked(items[i], items[j])
}

pub spec fn is_held(items: [Item], i: Int) -> Bool {
  items[i].rate <= 0
    or (any j, other in items { share_rate(items, i, j) and other.is_fixed })
    or every j, other in items {
      if share_rate(items, i, j) { other.work.quantity == 0 }
    }
}

pub spec fn may_have(items: [Item], i: Int, rate: Rate) -> Bool {
  if is_held(items, i) { return rate == items[i].rate }

  rate >= 0 and rate.units % items[i].step.units == 0 and every j, other in items {
    if share_rate(items, i, j) { (other.floor else rate) <= rate <= (other.ceiling else rate) }
  }
}

// A rate for each item that it may have, with the same one for linked items.
pub spec fn is_pricing(items: [Item], rates: [Rate]) -> Bool {
  rates.size == items.size
    and (every i, rate in rates { may_have(items, i, rate) })
    and every i in 0..items.size {
      every j in 0..items.size {
        if share_rate(items, i, j) { rates[i] == rates[j] }
      }
    }
}

// The sum of the line amounts, in cents.
pub spec fn total_at(items: [Item], rates: [Rate]) -> Int {
  range_list(0, items.size).sum(i => money.amount(items[i].work.quantity, rates[i]))
}

// The size of the remainder, in cents.
pub spec fn distance(items: [Item], rates: [Rate], target: Money) -> Int {
  magnitude(target.units - total_at(items, rates))
}

// Some permitted rates come to no more than the target, and some to no less.
pub spec fn is_in_range(items: [Item], target: Money) -> Bool {
  opaque

  target <= 9_999_999_999_999.99
    and (any rates: List<Rate> {
      is_pricing(items, rates) and total_at(items, rates) <= target.units
    })
    and any rates: List<Rate> {
      is_pricing(items, rates) and total_at(items, rates) >= target.units
    }
}

// What one step of an item's rate is worth on all the lines that share it, in cents.
pub spec fn step_worth(items: [Item], i: Int) -> Int {
  range_list(0, items.size).sum(j => if share_rate(items, i, j) {
    money.step_amount(items[j].work.quantity, items[i].step)
  } else {
    0
  })
}

// Not being held isn't enough, since a floor and a ceiling may leave just one rate.
pub spec fn may_move(items: [Item], i: Int) -> Bool {
  any lower: Rate {
    any higher: Rate {
      lower < higher and may_have(items, i, lower) and may_have(items, i, higher)
    }
  }
}

// The rates take up all of the change, but for half a step of one that may move.
pub spec fn come_near(items: [Item], rates: [Rate], target: Money) -> Bool {
  left = distance(items, rates, target)
  left == 0 or any i in 0..items.size { may_move(items, i) and 2 * left <= step_worth(items, i) }
}

// `other` moves the rate of item `i` by one step, and leaves those that it isn't linked to.
pub spec fn differ_by_a_step(items: [Item], rates: [Rate], other: [Rate], i: Int) -> Bool {
  magnitude(other[i].units - rates[i].units) == items[i].step.units
    and every j in 0..items.size { share_rate(items, i, j) or other[j] == rates[j] }
}

// Of the rates that item `i` may have, this is the nearest to the estimator's times a factor in
// trillionths. A tie goes to the higher.
pub spec fn is_scaled(items: [Item], i: Int, rate: Rate, factor: Int) -> Bool {
  opaque

  exact = factor * items[i].rate.units
  may_have(items, i, rate) and every other: Rate {
    halfway = (rate.units + other.units) * 500_000_000_000
    if may_have(items, i, other) and other != rate { (other < rate) == (halfway <= exact) }
  }
}

pub spec fn are_scaled(items: [Item], rates: [Rate], factor: Int) -> Bool {
  rates.size == items.size and every i, rate in rates { is_scaled(items, i, rate, factor) }
}

// Every rate is scaled by one factor, to within a trillionth, and no factor comes nearer the
// target.
pub spec fn are_shares(items: [Item], shares: [Rate], target: Money) -> Bool {
  opaque

  is_pricing(items, shares)
    and (any factor: i128 {
      every i, share in shares {
        is_scaled(items, i, share, factor) or is_scaled(items, i, share, factor + 1)
      }
    })
    and every factor: i128 {
      every other: List<Rate> {
        if are_scaled(items, other, factor) {
          distance(items, other, target) >= distance(items, shares, target)
        }
      }
    }
}

// Both are multiples of the step, so the 2% needs no rounding here.
pub spec fn is_within_allowance(item: Item, rate: Rate, share: Rate) -> Bool {
  away = magnitude(rate.units - share.units)
  away <= item.step.units or 100 * away <= 2 * share.units
}

pub spec fn no_step_is_nearer(items: [Item], shares: [Rate], rates: [Rate], target: Money) -> Bool {
  every other: List<Rate> {
    every i in 0..items.size {
      if is_pricing(items, other)
          and differ_by_a_step(items, rates, other, i)
          and is_within_allowance(items[i], other[i], shares[i]) {
        distance(items, other, target) >= distance(items, rates, target)
      }
    }
  }
}

// What's asked of the rates of every dry run, even one that was saved before there were allowances.
pub spec fn is_adjustment(items: [Item], rates: [Rate], target: Money) -> Bool {
  opaque

  is_in_range(items, target)
    and is_pricing(items, rates)
    and come_near(items, rates, target)
    and any shares: List<Rate> {
      are_shares(items, shares, target) and no_step_is_nearer(items, shares, rates, target)
    }
}

// What's also asked of a new one.
pub spec fn keep_to_shares(items: [Item], rates: [Rate], target: Money) -> Bool {
  opaque

  rates.size == items.size and any shares: List<Rate> {
    are_shares(items, shares, target)
      and (every i, item in items { is_within_allowance(item, rates[i], shares[i]) })
      and no_step_is_nearer(items, shares, rates, target)
  }
}

// Positions in the bill, in its order.
pub spec fn are_places(items: [Item], places: [Int]) -> Bool {
  every k, at in places {
    0 <= at < items.size and every j in 0..k { places[j] < at }
  }
}

pub spec fn section_places(items: [Item], name: Text) -> [Int] {
  opaque

  claim are_places(items, result)
  claim every i, item in items { result.has(i) == item.is_in(name) }

  range_list(0, items.size).filter(i => items[i].is_in(name))
}

// The items at these places, as a bill by themselves. A link to any other item is as if fixed.
pub spec fn part_items(items: [Item], places: [Int]) -> [Item] {
  opaque

  require are_places(items, places)
  claim result.size == places.size
  claim every k, item in result { item == part_item(items, places, places[k]) }

  places.map(i => part_item(items, places, i))
}

pub spec fn part_item(items: [Item], places: [Int], i: Int) -> Item {
  Item { ..items[i], is_fixed: items[i].is_fixed or is_linked_outside(items, places, i) }
}

pub spec fn is_linked_outside(items: [Item], places: [Int], i: Int) -> Bool {
  any j, other in items { are_linked(items[i], other) and not places.has(j) }
}

pub spec fn is_named(item: Item, targets: [SectionTarget]) -> Bool {
  any entry in targets { item.is_in(entry.section) }
}

pub spec fn rest_places(items: [Item], targets: [SectionTarget]) -> [Int] {
  opaque

  claim are_places(items, result)
  claim every i, item in items { result.has(i) != is_named(item, targets) }

  range_list(0, items.size).filter(i => not is_named(items[i], targets))
}

pub spec fn section_items(items: [Item], name: Text) -> [Item] {
  part_items(items, section_places(items, name))
}

pub spec fn rest_items(items: [Item], targets: [SectionTarget]) -> [Item] {
  part_items(items, rest_places(items, targets))
}

pub spec fn rates_at(rates: [Rate], places: [Int]) -> [Rate] {
  opaque

  require every i in places { 0 <= i < rates.size }
  claim result.size == places.size and every k, rate in result { rate == rates[places[k]] }

  places.map(i => rates[i])
}

// Each target is for a section of the bill, is its only one, and is in its range.
pub spec fn suit_sections(items: [Item], targets: [SectionTarget]) -> Bool {
  every k, entry in targets {
    (any item in items { item.is_in(entry.section) })
      and (every j in 0..k { targets[j].section != entry.section })
      and is_in_range(section_items(items, entry.section), entry.target)
  }
}

pub spec fn may_bid(items: [Item], bid: Money, targets: [SectionTarget]) -> Bool {
  bid <= 9_999_999_999_999.99 and any left: Money {
    left.units == bid.units - targets.sum(entry => entry.target.units)
      and is_in_range(rest_items(items, targets), left)
  }
}

// The sum of the named sections' line amounts, in cents.
pub spec fn named_total(items: [Item], rates: [Rate], targets: [SectionTarget]) -> Int {
  range_list(0, items.size).sum(i => if is_named(items[i], targets) {
    money.amount(items[i].work.quantity, rates[i])
  } else {
    0
  })
}

pub spec fn is_nearest_in_range(items: [Item], target: Money, cents: Int) -> Bool {
  is_in_range(items, target) and every other: Money {
    if is_in_range(items, other) {
      magnitude(target.units - cents) <= magnitude(other.units - cents)
    }
  }
}

// What `is_adjustment` asks of a bill, this asks of each part.
pub spec fn parts_are_adjusted(
  items: [Item],
  rates: [Rate],
  bid: Money,
  targets: [SectionTarget],
) -> Bool {
  opaque

  rates.size == items.size
    and suit_sections(items, targets)
    and may_bid(items, bid, targets)
    and (every entry in targets {
      places = section_places(items, entry.section)
      is_adjustment(part_items(items, places), rates_at(rates, places), entry.target)
    })
    and any target: Money {
      (rest, places) = (rest_items(items, targets), rest_places(items, targets))
      is_nearest_in_range(rest, target, bid.units - named_total(items, rates, targets))
        and is_adjustment(rest, rates_at(rates, places), target)
    }
}

// The same for `keep_to_shares`.
pub spec fn parts_keep_to_shares(
  items: [Item],
  rates: [Rate],
  bid: Money,
  targets: [SectionTarget],
) -> Bool {
  opaque

  rates.size == items.size
    and (every entry in targets {
      places = section_places(items, entry.section)
      keep_to_shares(part_items(items, places), rates_at(rates, places), entry.target)
    })
    and any target: Money {
      (rest, places) = (rest_items(items, targets), rest_places(items, targets))
      is_nearest_in_range(rest, target, bid.units - named_total(items, rates, targets))
        and keep_to_shares(rest, rates_at(rates, places), target)
    }
}

// As the balancing item, item `i` may end at this many cents.
pub spec fn may_balance(items: [Item], targets: [SectionTarget], i: Int, cents: Int) -> Bool {
  items[i].work.quantity == 1
    and not is_held(items, i)
    and (every j in 0..items.size { j == i or not share_rate(items, i, j) })
    and not is_named(items[i], targets)
    and 0 <= cents <= 9_999_999_999_99
    and (if items[i].floor is some(floor) { floor.units <= cents })
    and if items[i].ceiling is some(ceiling) { cents <= ceiling.units }
}

// `after` is `before`, but that a balancing item, if there is one, brings the lines to the bid.
pub spec fn is_balancing(
  items: [Item],
  before: [Rate],
  after: [Rate],
  bid: Money,
  targets: [SectionTarget],
  balancing_item: Label?,
) -> Bool {
  ref = balancing_item else return after == before
  before.size == items.size
    and after.size == items.size
    and total_at(items, after) == bid.units
    and (any item in items { item.work.ref == ref })
    and every i, item in items {
      if item.work.ref == ref {
        may_balance(items, targets, i, after[i].units)
      } else {
        after[i] == before[i]
      }
    }
}

// With no section named, the rules for parts are just those for a whole bill.
pub proof fn whole_bill_is_the_rest(items: [Item], rates: [Rate], bid: Money) {
  require rates.size == items.size
  claim may_bid(items, bid, []) == is_in_range(items, bid)
  claim parts_are_adjusted(items, rates, bid, []) == is_adjustment(items, rates, bid)
  claim if is_in_range(items, bid) {
    parts_keep_to_shares(items, rates, bid, []) == keep_to_shares(items, rates, bid)
  }

  prove rest_places(items, []) == range_list(0, items.size)
  prove rest_items(items, []) == items
  prove rates_at(rates, rest_places(items, [])) == rates
  prove named_total(items, rates, []) == 0
  prove every target: Money {
    if is_in_range(items, bid) {
      is_nearest_in_range(items, target, bid.units) == (target == bid)
    }
  }
}
