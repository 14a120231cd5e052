// Why scaling every rate comes within half a step of any target in the range, and why no
// single step improves on the search's answer.
part of spread

// What `scaled_rate` returns, for claims to add up.
pub spec fn scaled(group: Group, factor: Int) -> Rate {
  opaque

  claim group.is_nearest(result, factor * group.rate.units, unit_factor)

  group.nearest(factor * group.rate.units, unit_factor)
}

spec fn scaled_worth(group: Group, factor: Int) -> Int {
  worth(group.quantities, scaled(group, factor))
}

pub spec fn scaled_total(groups: [Group], members: [Int], factor: Int) -> Int {
  members.sum(at => if groups.get(at) is some(group) { scaled_worth(group, factor) } else { 0 })
}

// What these groups come to at these rates, in cents.
spec fn members_total(groups: [Group], members: [Int], rates: [Rate]) -> Int {
  members.sum(at => if 0 <= at < min(groups.size, rates.size) {
    worth(groups[at].quantities, rates[at])
  } else {
    0
  })
}

spec fn Search.can_close_gap(self, members: [Int]) -> Bool {
  wanted = @gap + members_total(@groups, members, @rates)
  scaled_total(@groups, members, 0) <= wanted <= scaled_total(@groups, members, max_factor)
}

proof fn next_factor_adds_a_step_at_most(group: Group, factor: Int) {
  claim 0 <= scaled_worth(group, factor + 1) - scaled_worth(group, factor) <= group.step_worth()

  if group.low < group.high {
    (lower, higher) = (scaled(group, factor), scaled(group, factor + 1))
    multiples_differ_by_steps(lower.units, higher.units, group.step.units)
  }
}

proof fn multiples_differ_by_steps(lower: Int, higher: Int, step: Int) {
  require step >= 1 and lower % step == 0 and higher % step == 0
  require -step < higher - lower < 2 * step
  claim higher == lower or higher == lower + step
}

// No factor brings the members' total nearer to `wanted` than `gap`.
spec fn no_factor_is_nearer(groups: [Group], members: [Int], wanted: Int, gap: Int) -> Bool {
  every factor: i128 {
    magnitude(wanted - scaled_total(groups, members, factor)) >= magnitude(gap)
  }
}

proof fn worth_rises_with_factor(group: Group, lower: Int, higher: Int) {
  require lower <= higher
  claim scaled_worth(group, lower) <= scaled_worth(group, higher)
}

proof fn total_rises_with_factor(groups: [Group], members: [Int], lower: Int, higher: Int) {
  require lower <= higher
  claim scaled_total(groups, members, lower) <= scaled_total(groups, members, higher)

  prove every group in groups { scaled_worth(group, lower) <= scaled_worth(group, higher) } by {
    worth_rises_with_factor(group, lower, higher)
  }
}

proof fn nearest_factors_straddle(
  groups: [Group],
  members: [Int],
  wanted: Int,
  gap: Int,
  factor: Int,
) {
  require magnitude(gap) <= wanted - scaled_total(groups, members, factor)
  require magnitude(gap) <= scaled_total(groups, members, factor + 1) - wanted
  claim no_factor_is_nearer(groups, members, wanted, gap)

  prove every other: i128 {
    magnitude(wanted - scaled_total(groups, members, other)) >= magnitude(gap)
  } by {
    total_rises_with_factor(groups, members, min(other, factor), factor)
    total_rises_with_factor(groups, members, factor + 1, max(other, factor + 1))
  }
}

proof fn factors_span_the_range(groups: [Group], members: [Int], rates: [Rate]) {
  require members == range_list(0, groups.size) and rates.size == groups.size
  claim scaled_total(groups, members, 0) == groups.sum(group => worth(group.quantities, group.low))
  claim scaled_total(groups, members, max_factor)
    == groups.sum(group => worth(group.quantities, group.high))
  claim members_total(groups, members, rates) == total_at(groups, rates)

  prove every group in groups {
    scaled(group, 0) == group.low and scaled(group, max_factor) == group.high
  }
}

spec fn allows_cents(group: Group, cents: Int) -> Bool {
  group.low.units <= cents <= group.high.units and cents % group.step.units == 0
}

// If the rate at `at` may take a step in this direction, that's one of the moves.
spec fn Search.has_step(self, moves: [Move], at: Int, direction: Int) -> Bool {
  next = @rates[at].units + direction * @groups[at].step.units
  if next != @rates[at].units and allows_cents(@groups[at], next) {
    any move in moves { move.at == at and move.rate.units == next }
  }
}

proof fn allowed_rate_is_nearest(group: Group, cents: Int) {
  claim if allows_cents(group, cents) { group.nearest(cents, 1).units == cents }
}

// A step away from the target never narrows the gap.
proof fn only_these_can_narrow(search: Search, moves: [Move]) {
  require search.gap != 0 and every move in moves { move.suits(search) }
  require every at in 0..search.groups.size {
    search.has_step(moves, at, if search.gap > 0 { 1 } else { -1 })
  }

  claim if every move in moves { magnitude(search.gap - move.cents) >= magnitude(search.gap) } {
    no_step_narrows(search.groups, search.rates, search.gap)
  }

  prove every at, group in search.groups {
    every next: Rate {
      (if next <= search.rates[at] {
        worth(group.quantities, next) <= worth(group.quantities, search.rates[at])
      })
        and if next >= search.rates[at] {
          worth(group.quantities, next) >= worth(group.quantities, search.rates[at])
        }
    }
  }
}

proof fn narrowing_changes_only_limits(
  groups: [Group],
  narrowed: [Group],
  shares: [Rate],
  rates: [Rate],
  gap: Int,
) {
  require narrowed.size == groups.size and shares.size == groups.size
  require every at, group in groups { narrowed[at].is_around(group, shares[at]) }
  require are_allowed(narrowed, rates) and no_step_narrows(narrowed, rates, gap)
  claim total_at(narrowed, shares) == total_at(groups, shares)
  claim total_at(narrowed, rates) == total_at(groups, rates)
  claim are_allowed(groups, rates) and settle_around(groups, shares, rates, gap)
}
