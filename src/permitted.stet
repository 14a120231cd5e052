// Which rates a bill permits, as README.md and NOTES.md word it. The claims judge the code by these
// definitions, so they speak of items alone, and mustn't use groups or any of the code's helpers.
import ./item { are_linked, Item }
import ./money { Money, Rate }

pub spec fn share_rate(items: [Item], i: Int, j: Int) -> Bool {
  i == j or are_linked(items[i], items[j])
}

pub spec fn is_held(items: [Item], i: Int) -> Bool {
  items[i].rate <= 0
    or (any j, other in items { share_rate(items, i, j) and other.is_fixed })
    or every j, other in items {
      if share_rate(items, i, j) { other.work.quantity == 0 }
    }
}

pub spec fn may_have(items: [Item], i: Int, rate: Rate) -> Bool {
  if is_held(items, i) { return rate == items[i].rate }

  rate >= 0 and rate.units % items[i].step.units == 0 and every j, other in items {
    if share_rate(items, i, j) { (other.floor else rate) <= rate <= (other.ceiling else rate) }
  }
}

// A rate for each item that it may have, with the same one for linked items.
pub spec fn is_pricing(items: [Item], rates: [Rate]) -> Bool {
  rates.size == items.size
    and (every i, rate in rates { may_have(items, i, rate) })
    and every i in 0..items.size {
      every j in 0..items.size {
        if share_rate(items, i, j) { rates[i] == rates[j] }
      }
    }
}

// The sum of the line amounts, in cents.
pub spec fn total_at(items: [Item], rates: [Rate]) -> Int {
  range_list(0, items.size).sum(i => money.amount(items[i].work.quantity, rates[i]))
}

// Some permitted rates come to no more than the target, and some to no less.
pub spec fn is_in_range(items: [Item], target: Money) -> Bool {
  target <= 9_999_999_999_999.99
    and (any rates: List<Rate> {
      is_pricing(items, rates) and total_at(items, rates) <= target.units
    })
    and any rates: List<Rate> {
      is_pricing(items, rates) and total_at(items, rates) >= target.units
    }
}
