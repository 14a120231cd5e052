// Adjusts a bill's rates to a new total.
part proofs/adjust

import ./bill {
  Bill, coarsest_step_is_an_items, PermittedRange, prices_items, range_is_reachable,
  steps_are_the_groups,
}
import ./group
import ./item { Item, links_hold }
import ./money { Money, Rate }
import ./permitted
import ./spread

pub data OutOfRange { range: PermittedRange }

// Returns a rate for each item.
pub fn to_target(bill: Bill, target: Money) -> List<Rate> {
  claim succeeds == permitted.is_in_range(bill.items, target)
  claim succeeds == (bill.permitted_range().lowest <= target <= bill.permitted_range().highest)
  claim if succeeds { keeps_rules(bill.items, result) }
  claim if succeeds { permitted.is_pricing(bill.items, result) }
  claim if succeeds { permitted.come_near(bill.items, result, target) }
  claim if succeeds { permitted.keep_to_shares(bill.items, result, target) }
  claim terminates

  range = bill.permitted_range()
  if target < range.lowest or target > range.highest { fail OutOfRange { range } }

  group_rates = spread.rates_for(bill.groups, target)
  rates = bill.group_of.map(at => group_rates[at])
  proof range_is_reachable(bill, target)
  proof prices_items(bill, group_rates, rates)
  proof coarsest_step_is_an_items(bill)
  proof allowances_are_the_groups(bill, group_rates, rates, target)
  rates
}

// Each rate is one that its item allows, and linked items have the same one.
pub spec fn keeps_rules(items: [Item], rates: [Rate]) -> Bool {
  rates.size == items.size
    and (every i, item in items { item.allows(rates[i]) })
    and links_hold(items, rates)
}
