// Why the groups' shares and allowances are those of the items.
part of adjust

proof fn nearest_rate_is_scaled(bill: Bill, i: Int, rate: Rate, factor: Int) {
  require 0 <= i < bill.items.size

  spec own = bill.groups[bill.group_of[i]]
  claim if own.is_nearest(rate, factor * own.rate.units, 1_000_000_000_000) {
    permitted.is_scaled(bill.items, i, rate, factor)
  }
}

proof fn scaled_totals_agree(bill: Bill, rates: [Rate], factor: Int) {
  require permitted.are_scaled(bill.items, rates, factor)
  claim permitted.total_at(bill.items, rates)
    == spread.scaled_total(bill.groups, range_list(0, bill.groups.size), factor)

  group_rates = bill.groups.map(each => spread.scaled(each, factor))
  prove every i, at in bill.group_of { rates[i] == group_rates[at] } by {
    // Scaling an item and scaling its group give the same rate.
    nearest_rate_is_scaled(bill, i, group_rates[at], factor)
  }

  prices_items(bill, group_rates, rates)
}

proof fn shares_are_the_groups(bill: Bill, group_shares: [Rate], target: Money) {
  require permitted.is_in_range(bill.items, target)
  require spread.are_shares(bill.groups, group_shares, target)

  spec shares = bill.group_of.map(at => group_shares[at])
  claim permitted.are_shares(bill.items, shares, target)

  range_is_reachable(bill, target)
  prices_items(bill, group_shares, shares)
  prove every factor: i128 {
    every i, share in shares {
      if spread.are_scaled_by(bill.groups, range_list(0, bill.groups.size), group_shares, factor) {
        permitted.is_scaled(bill.items, i, share, factor)
          or permitted.is_scaled(bill.items, i, share, factor + 1)
      }
    }
  } by {
    prove range_list(0, bill.groups.size)[bill.group_of[i]] == bill.group_of[i]
    nearest_rate_is_scaled(bill, i, share, factor)
  }

  prove every factor: i128 {
    every other: List<Rate> {
      if permitted.are_scaled(bill.items, other, factor) {
        permitted.distance(bill.items, other, target)
          >= permitted.distance(bill.items, shares, target)
      }
    }
  } by {
    scaled_totals_agree(bill, other, factor)
  }
}

proof fn allowances_are_the_groups(bill: Bill, group_rates: [Rate], rates: [Rate], target: Money) {
  require permitted.is_in_range(bill.items, target) and group.are_allowed(bill.groups, group_rates)
  require rates.size == bill.items.size
    and every i, rate in rates { rate == group_rates[bill.group_of[i]] }

  spec gap = target.units - group.total_at(bill.groups, group_rates)

  require any shares: List<Rate> {
    spread.are_shares(bill.groups, shares, target)
      and group.settle_around(bill.groups, shares, group_rates, gap)
  }

  claim permitted.keep_to_shares(bill.items, rates, target)

  prove every shares: List<Rate> {
    if spread.are_shares(bill.groups, shares, target)
        and group.settle_around(bill.groups, shares, group_rates, gap) {
      permitted.keep_to_shares(bill.items, rates, target)
    }
  } by {
    shares_are_the_groups(bill, shares, target)
    steps_are_the_groups(bill, shares, group_rates, rates, target)
  }
}
