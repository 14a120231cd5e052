// A rate, with all of the items that share it. An item with no link is a group by itself.
import ./item { Item }
import ./money { magnitude, Money, max_rate, Quantity, Rate, Step }

// What a group's items ask of its rate between them, which is the strictest of their limits.
pub data Terms {
  rate: Rate,
  step: Step,
  floor: Rate = -max_rate,
  ceiling: Rate = max_rate,
  is_fixed: Bool = false,
  quantities: List<Quantity> = [],
}

pub fn Terms.add(edit self, item: Item) {
  if item.floor is some(floor) { @floor = max(@floor, floor) }
  if item.ceiling is some(ceiling) { @ceiling = min(@ceiling, ceiling) }
  @is_fixed = @is_fixed or item.is_fixed
  @quantities.push(item.work.quantity)
}

// A credit, a nil rate and a rate with no quantity add nothing to the bid, so they take no share of
// a change in it.
fn Terms.is_held(self) -> Bool {
  @is_fixed or @rate <= 0 or @quantities.all(quantity => quantity == 0)
}

// These terms are at least as strict as the item's own.
pub spec fn Terms.cover(self, item: Item) -> Bool {
  @rate == item.rate
    and @step == item.step
    and (if item.is_fixed { @is_fixed })
    and (if item.floor is some(floor) { floor <= @floor })
    and (if item.ceiling is some(ceiling) { @ceiling <= ceiling })
}

// `rate` is the estimator's. It may become any multiple of `step` from `low` to `high`.
pub type Group {
  pub readonly rate: Rate,
  pub readonly step: Step,
  pub readonly low: Rate,
  pub readonly high: Rate,
  pub readonly quantities: List<Quantity>,
}
  claim @low <= @high and @low.units % @step.units == 0 and @high.units % @step.units == 0
  claim @low == @high or (@rate > 0 and @low >= 0)

pub spec fn Group.allows(self, rate: Rate) -> Bool {
  @low <= rate <= @high and rate.units % @step.units == 0
}

pub spec fn Terms.allow(self, rate: Rate) -> Bool {
  if @is_held() { return rate == @rate }
  @floor <= rate <= @ceiling and rate >= 0 and rate.units % @step.units == 0
}

// The group allows every rate that the terms do, and no other.
pub spec fn Group.meets(self, terms: Terms) -> Bool {
  @rate == terms.rate
    and (@low == @high or @step == terms.step)
    and terms.floor <= @low
    and @high <= terms.ceiling
    and every rate: Rate { @allows(rate) == terms.allow(rate) }
}

// Returns none if no multiple of the step lies between the floor and the ceiling.
pub fn Group.of(terms: Terms) -> Group? {
  require terms.floor <= terms.rate <= terms.ceiling
  claim if result is some(group) { group.meets(terms) and group.quantities == terms.quantities }
  claim if result is none {
    every rate: Rate { not terms.allow(rate) }
  }

  Terms { rate, step, quantities, .. } = terms
  if terms.is_held() {
    return Group { rate, step: 0.01, low: rate, high: rate, quantities }
  }

  low = step * max(terms.floor.units, 0).ceil_div(step.units)
  high = step * (terms.ceiling.units / step.units)
  if low <= high { Group { rate, step, low, high, quantities } } else { none }
}

// How far working down the remainder may take a rate from its share.
const allowance_percent = 2

// The same group, with its limits drawn in to the allowance on each side of `share`.
pub fn Group.around(self, share: Rate) -> Group {
  proved require @allows(share)
  claim result.is_around(self, share)

  allowance = @step * max(share.units * allowance_percent / 100 / @step.units, 1)
  Group { ..self, low: max(@low, share - allowance), high: min(@high, share + allowance) }
}

pub spec fn Group.is_around(self, whole: Group, share: Rate) -> Bool {
  @step == whole.step
    and @quantities == whole.quantities
    and every rate: Rate { @allows(rate) == whole.allows_around(rate, share) }
}

pub spec fn Group.allows_around(self, rate: Rate, share: Rate) -> Bool {
  away = magnitude(rate.units - share.units)
  @allows(rate) and (away <= @step.units or 100 * away <= allowance_percent * share.units)
}

// The sum of the group's line amounts at this rate.
pub fn Group.cents_at(self, rate: Rate) -> i128 {
  claim result == worth(@quantities, rate)

  @quantities.sum(quantity => money.cents(quantity, rate))
}

pub spec fn worth(quantities: [Quantity], rate: Rate) -> Int {
  quantities.sum(quantity => money.amount(quantity, rate))
}

pub spec fn are_allowed(groups: [Group], rates: [Rate]) -> Bool {
  rates.size == groups.size and every at, group in groups { group.allows(rates[at]) }
}

pub spec fn total_at(groups: [Group], rates: [Rate]) -> Int {
  range_list(0, groups.size).sum(at => worth(groups[at].quantities, rates[at]))
}

// The allowed rate that's nearest to `numerator / denominator` cents.
pub fn Group.nearest_rate(self, numerator: i128, denominator: i128 = 1) -> Rate {
  require denominator >= 1
  claim @allows(result)
  claim result == @nearest(numerator, denominator)

  steps = numerator.div_round(denominator * @step.units, :half_up) else never
  money.from_cents((steps * @step.units).clamp(@low.units, @high.units))
}

pub spec fn Group.nearest(self, numerator: Int, denominator: Int) -> Rate {
  opaque

  claim if denominator >= 1 { @is_nearest(result, numerator, denominator) }

  if denominator < 1 { return @low }
  steps = (2 * numerator + denominator * @step.units) / (2 * denominator * @step.units)
  Money.units(min(max(steps * @step.units, @low.units), @high.units))
}

// The rate is within half a step of `numerator / denominator` cents, or else a limit stopped it.
pub spec fn Group.is_nearest(self, rate: Rate, numerator: Int, denominator: Int) -> Bool {
  excess = rate.units * denominator - numerator
  @allows(rate)
    and (rate == @low or 2 * excess <= @step.units * denominator)
    and (rate == @high or 2 * excess > -@step.units * denominator)
}

// The most cents that one step of the rate can be worth, however its lines round.
pub fn Group.largest_step_value(self) -> i128 {
  @quantities.sum(quantity => (i128(quantity.units) * @step.units).div_round(1000, :up) else never)
}

// The same, but nothing if the rate can't move.
pub spec fn Group.step_worth(self) -> Int {
  if @low == @high {
    0
  } else {
    @quantities.sum(quantity => money.step_amount(quantity, @step))
  }
}

pub spec fn coarsest_step(groups: [Group]) -> Int {
  claim result >= 0 and every group in groups { group.step_worth() <= result }
  claim result == 0 or any group in groups { group.step_worth() == result }

  last = groups.last() else return 0
  max(coarsest_step(groups[..groups.size - 1]), last.step_worth())
}

pub spec fn can_reach(groups: [Group], target: Money) -> Bool {
  groups.sum(group => worth(group.quantities, group.low))
    <= target.units
    <= groups.sum(group => worth(group.quantities, group.high))
}

// `gap` is the target less the total at `rates`, in cents.
pub spec fn no_step_narrows(groups: [Group], rates: [Rate], gap: Int) -> Bool {
  every at, group in groups {
    every next: Rate {
      if group.allows(next) and magnitude(next.units - rates[at].units) == group.step.units {
        change = worth(group.quantities, next) - worth(group.quantities, rates[at])
        magnitude(gap - change) >= magnitude(gap)
      }
    }
  }
}

// Each rate is within its allowance, and no single step that stays there would narrow the gap.
pub spec fn settle_around(groups: [Group], shares: [Rate], rates: [Rate], gap: Int) -> Bool {
  every at, group in groups {
    group.allows_around(rates[at], shares[at]) and every next: Rate {
      if group.allows_around(next, shares[at])
          and magnitude(next.units - rates[at].units) == group.step.units {
        change = worth(group.quantities, next) - worth(group.quantities, rates[at])
        magnitude(gap - change) >= magnitude(gap)
      }
    }
  }
}

pub proof fn one_rate_changes(groups: [Group], rates: [Rate], at: Int, rate: Rate) {
  require rates.size == groups.size and 0 <= at < groups.size
  claim total_at(groups, rates.with_item_at(at, rate)) - total_at(groups, rates)
    == worth(groups[at].quantities, rate) - worth(groups[at].quantities, rates[at])
}
