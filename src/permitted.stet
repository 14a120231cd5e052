// Which rates a bill permits, as README.md and NOTES.md word it. The claims judge the code by these
// definitions, so they speak of items alone, and mustn't use groups or any of the code's helpers.
import ./item { are_linked, Item }
import ./money { Rate }

pub spec fn share_rate(items: [Item], i: Int, j: Int) -> Bool {
  i == j or are_linked(items[i], items[j])
}

pub spec fn is_held(items: [Item], i: Int) -> Bool {
  items[i].rate <= 0
    or (any j, other in items { share_rate(items, i, j) and other.is_fixed })
    or every j, other in items {
      if share_rate(items, i, j) { other.work.quantity == 0 }
    }
}

pub spec fn may_have(items: [Item], i: Int, rate: Rate) -> Bool {
  if is_held(items, i) { return rate == items[i].rate }

  rate >= 0 and rate.units % items[i].step.units == 0 and every j, other in items {
    if share_rate(items, i, j) { (other.floor else rate) <= rate <= (other.ceiling else rate) }
  }
}
