// A second look at rates that are about to be saved. It reads the items themselves, and not their
// groups, so that it shares no mistake with the adjustment.
import ./adjust { keeps_rules }
import ./item { are_linked, Item }
import ./money { Money, Rate }
import ./permitted

pub fn respects_items(items: [Item], rates: [Rate]) -> Bool {
  claim result == keeps_rules(items, rates)

  rates.size == items.size
    and (every i, item in items { respects_item(item, rates[i]) })
    and keeps_links(items, rates)
}

fn respects_item(item: Item, rate: Rate) -> Bool {
  if item.floor is some(floor) and rate < floor { return false }
  if item.ceiling is some(ceiling) and rate > ceiling { return false }
  rate == item.rate or (not item.is_fixed and rate >= 0 and rate.units % item.step.units == 0)
}

fn keeps_links(items: [Item], rates: [Rate]) -> Bool {
  require rates.size == items.size
  claim result == every i, a in items {
    every j, b in items {
      if are_linked(a, b) { rates[i] == rates[j] }
    }
  }

  var first_with = Map<Text, Size>()
  for at, item in items {
    invariant every link, first in first_with { first < at and items[first].link == link }
    invariant every i in 0..at {
      if items[i].link is some(link) {
        first_with.get(link) is some(first) and rates[first] == rates[i]
      }
    }

    if item.link is some(link) and rates[first_with.get_or_insert(link, at)] != rates[at] {
      return false
    }
  }

  true
}

pub fn adds_up(items: [Item], rates: [Rate], remainder: Money, bid: Money) -> Bool {
  claim result
    == (rates.size == items.size
      and permitted.total_at(items, rates) + remainder.units == bid.units)

  if rates.size != items.size { return false }
  var total: i128 = 0
  for at, item in items {
    invariant total == range_list(0, at).sum(i => money.amount(items[i].work.quantity, rates[i]))

    total += money.cents(item.work.quantity, rates[at])
  }

  total + remainder.units == bid.units
}
