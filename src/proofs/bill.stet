// Why a total over a bill's groups is a total over its items.
part of bill

// The quantities of the group at `at`, among the first `count` items.
spec fn quantities_in(items: [Item], group_of: [Size], at: Int, count: Int) -> [Quantity] {
  decreases count

  if count <= 0 or count > items.size or count > group_of.size { return [] }
  earlier = quantities_in(items, group_of, at, count - 1)
  if group_of[count - 1] == at { earlier + [items[count - 1].work.quantity] } else { earlier }
}

proof fn ignores_later_items(items: [Item], before: [Size], after: [Size], at: Int, count: Int) {
  require before.is_prefix_of(after) and count <= before.size
  decreases count
  claim quantities_in(items, before, at, count) == quantities_in(items, after, at, count)

  if count > 0 { ignores_later_items(items, before, after, at, count - 1) }
}

proof fn unused_group_is_empty(items: [Item], group_of: [Size], at: Int, count: Int) {
  require not group_of.has(at)
  decreases count
  claim quantities_in(items, group_of, at, count) == []

  if count > 0 { unused_group_is_empty(items, group_of, at, count - 1) }
}

// What those quantities come to at this rate, in cents.
spec fn worth_in(items: [Item], group_of: [Size], at: Int, count: Int, rate: Rate) -> Int {
  group.worth(quantities_in(items, group_of, at, count), rate)
}

proof fn adds_up_by_groups(items: [Item], group_of: [Size], rates: [Rate], count: Int) {
  require 0 <= count <= items.size and group_of.size == items.size
  require every at in group_of { at < rates.size }
  decreases count
  claim range_list(0, rates.size).sum(at => worth_in(items, group_of, at, count, rates[at]))
    == range_list(0, count).sum(i => money.amount(items[i].work.quantity, rates[group_of[i]]))

  if count > 0 {
    adds_up_by_groups(items, group_of, rates, count - 1)
    sum_differs_at(
      range_list(0, rates.size),
      group_of[count - 1],
      at => worth_in(items, group_of, at, count, rates[at]),
      at => worth_in(items, group_of, at, count - 1, rates[at]),
    )
  }
}

// Giving each item its group's rate prices the bill, at the same total.
pub proof fn prices_items(bill: Bill, group_rates: [Rate], rates: [Rate]) {
  require group.are_allowed(bill.groups, group_rates)
  require rates.size == bill.items.size
    and every i, rate in rates { rate == group_rates[bill.group_of[i]] }
  claim permitted.is_pricing(bill.items, rates)
  claim permitted.total_at(bill.items, rates) == group.total_at(bill.groups, group_rates)

  adds_up_by_groups(bill.items, bill.group_of, group_rates, bill.items.size)
}

spec fn Bill.lowest_rates(self) -> [Rate] { @group_of.map(at => @groups[at].low) }
spec fn Bill.highest_rates(self) -> [Rate] { @group_of.map(at => @groups[at].high) }

proof fn ends_are_pricings(bill: Bill) {
  claim permitted.is_pricing(bill.items, bill.lowest_rates())
  claim permitted.is_pricing(bill.items, bill.highest_rates())
  claim permitted.total_at(bill.items, bill.lowest_rates())
    == bill.groups.sum(each => group.worth(each.quantities, each.low))
  claim permitted.total_at(bill.items, bill.highest_rates())
    == bill.groups.sum(each => group.worth(each.quantities, each.high))

  prices_items(bill, bill.groups.map(each => each.low), bill.lowest_rates())
  prices_items(bill, bill.groups.map(each => each.high), bill.highest_rates())
}

proof fn total_rises_with_rates(items: [Item], lower: [Rate], higher: [Rate]) {
  require lower.size == items.size and higher.size == items.size
  require every i in 0..items.size { lower[i] <= higher[i] }
  claim permitted.total_at(items, lower) <= permitted.total_at(items, higher)
}

proof fn lies_between_ends(bill: Bill, rates: [Rate]) {
  require permitted.is_pricing(bill.items, rates)
  claim permitted.total_at(bill.items, bill.lowest_rates()) <= permitted.total_at(bill.items, rates)
  claim permitted.total_at(bill.items, rates)
    <= permitted.total_at(bill.items, bill.highest_rates())

  total_rises_with_rates(bill.items, bill.lowest_rates(), rates)
  total_rises_with_rates(bill.items, rates, bill.highest_rates())
}

proof fn ends_bound_the_range(bill: Bill, target: Money) {
  claim permitted.is_in_range(bill.items, target)
    == (target <= max_total
      and permitted.total_at(bill.items, bill.lowest_rates()) <= target.units
      and target.units <= permitted.total_at(bill.items, bill.highest_rates()))

  ends_are_pricings(bill)
  prove every rates: List<Rate> {
    if permitted.is_pricing(bill.items, rates) {
      permitted.total_at(bill.items, bill.lowest_rates())
        <= permitted.total_at(bill.items, rates)
        <= permitted.total_at(bill.items, bill.highest_rates())
    }
  } by {
    lies_between_ends(bill, rates)
  }
}

pub proof fn range_is_reachable(bill: Bill, target: Money) {
  require permitted.is_in_range(bill.items, target)
  claim group.can_reach(bill.groups, target)

  ends_are_pricings(bill)
  ends_bound_the_range(bill, target)
}

proof fn steps_add_up(bill: Bill, i: Int, count: Int) {
  require 0 <= i < bill.items.size and 0 <= count <= bill.items.size
  decreases count
  claim quantities_in(bill.items, bill.group_of, bill.group_of[i], count)
      .sum(quantity => money.step_amount(quantity, bill.items[i].step))
    == range_list(0, count).sum(j => if permitted.share_rate(bill.items, i, j) {
      money.step_amount(bill.items[j].work.quantity, bill.items[i].step)
    } else {
      0
    })

  if count > 0 { steps_add_up(bill, i, count - 1) }
}

proof fn step_is_an_items(bill: Bill, at: Int) {
  require 0 <= at < bill.groups.size and bill.groups[at].step_worth() > 0
  claim any i in 0..bill.items.size {
    permitted.may_move(bill.items, i)
      and permitted.step_worth(bill.items, i) == bill.groups[at].step_worth()
  }

  if bill.group_of.find(at) is some(i) {
    prove permitted.may_have(bill.items, i, bill.groups[at].low)
    steps_add_up(bill, i, bill.items.size)
  } else {
    unused_group_is_empty(bill.items, bill.group_of, at, bill.items.size)
  }
}

pub proof fn coarsest_step_is_an_items(bill: Bill) {
  spec coarsest = group.coarsest_step(bill.groups)
  claim coarsest == 0 or any i in 0..bill.items.size {
    permitted.may_move(bill.items, i) and permitted.step_worth(bill.items, i) == coarsest
  }

  if coarsest > 0 and bill.groups.find_where(each => each.step_worth() == coarsest) is some(at) {
    step_is_an_items(bill, at)
  }
}

pub proof fn steps_are_the_groups(
  bill: Bill,
  group_shares: [Rate],
  group_rates: [Rate],
  rates: [Rate],
  target: Money,
) {
  require group.are_allowed(bill.groups, group_shares)
  require group.are_allowed(bill.groups, group_rates)
  require rates.size == bill.items.size
    and every i, rate in rates { rate == group_rates[bill.group_of[i]] }
  require group.settle_around(
    bill.groups,
    group_shares,
    group_rates,
    target.units - group.total_at(bill.groups, group_rates),
  )

  spec shares = bill.group_of.map(at => group_shares[at])
  claim every i, item in bill.items { permitted.is_within_allowance(item, rates[i], shares[i]) }
  claim permitted.no_step_is_nearer(bill.items, shares, rates, target)

  prices_items(bill, group_rates, rates)
  prove every other: List<Rate> {
    every i, at in bill.group_of {
      if permitted.is_pricing(bill.items, other)
          and permitted.differ_by_a_step(bill.items, rates, other, i)
          and permitted.is_within_allowance(bill.items[i], other[i], shares[i]) {
        permitted.distance(bill.items, other, target)
          >= permitted.distance(bill.items, rates, target)
      }
    }
  } by {
    prices_items(bill, group_rates.with_item_at(at, other[i]), other)
    group.one_rate_changes(bill.groups, group_rates, at, other[i])
  }
}

proof fn counts_members(items: [Item], group_of: [Size], at: Int, places: [Int], count: Int) {
  require 0 <= count <= items.size and group_of.size == items.size
  require permitted.are_places(items, places) and every i in places { i < count }
  decreases count

  spec inside = places.count(i => group_of[i] == at)
  claim inside <= quantities_in(items, group_of, at, count).size
  claim (inside < quantities_in(items, group_of, at, count).size)
    == any j in 0..count { group_of[j] == at and not places.has(j) }

  if count > 0 {
    if places.last() == count - 1 {
      counts_members(items, group_of, at, places[..places.size - 1], count - 1)
    } else {
      counts_members(items, group_of, at, places, count - 1)
    }
  }
}

// A link leaves a part just if the part has fewer of its items than the bill has.
pub proof fn counts_show_outside_links(bill: Bill, places: [Int], i: Int) {
  require permitted.are_places(bill.items, places) and places.has(i)
  claim permitted.is_linked_outside(bill.items, places, i)
    == (places.count(j => bill.group_of[j] == bill.group_of[i])
      < bill.groups[bill.group_of[i]].quantities.size)

  counts_members(bill.items, bill.group_of, bill.group_of[i], places, bill.items.size)
}
