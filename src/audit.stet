// A second look at rates that are about to be saved. It reads the items themselves, and not their
// groups, so that it shares no mistake with the adjustment.
import ./balance { keeps_rules_once_balanced }
import ./item { Item, Label, links_hold }
import ./money { Money, Rate }
import ./permitted

pub fn respects_items(items: [Item], rates: [Rate], balancing_item: Label?) -> Bool {
  claim result == keeps_rules_once_balanced(items, rates, balancing_item)

  rates.size == items.size
    and (every i, item in items { respects_item(item, rates[i], balancing_item) })
    and keeps_links(items, rates)
}

fn respects_item(item: Item, rate: Rate, balancing_item: Label?) -> Bool {
  if item.floor is some(floor) and rate < floor { return false }
  if item.ceiling is some(ceiling) and rate > ceiling { return false }
  suits_step = rate.units % item.step.units == 0 or balancing_item == item.work.ref
  rate == item.rate or (not item.is_fixed and rate >= 0 and suits_step)
}

fn keeps_links(items: [Item], rates: [Rate]) -> Bool {
  require rates.size == items.size
  claim result == links_hold(items, rates)

  var first_with = Map<Text, Size>()
  for at, item in items {
    invariant every link, first in first_with { first < at and items[first].link == link }
    invariant every i in 0..at {
      if items[i].link is some(link) {
        first_with.get(link) is some(first) and rates[first] == rates[i]
      }
    }

    if item.link is some(link) and rates[first_with.get_or_insert(link, at)] != rates[at] {
      return false
    }
  }

  true
}

pub fn adds_up(items: [Item], rates: [Rate], remainder: Money, bid: Money) -> Bool {
  claim result
    == (rates.size == items.size
      and permitted.total_at(items, rates) + remainder.units == bid.units)

  if rates.size != items.size { return false }
  var total: i128 = 0
  for at, item in items {
    invariant total == range_list(0, at).sum(i => money.amount(items[i].work.quantity, rates[i]))

    total += money.cents(item.work.quantity, rates[at])
  }

  total + remainder.units == bid.units
}
