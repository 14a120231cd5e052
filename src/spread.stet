// The search for rates whose amounts add up to a target, or come near it. Finding the nearest
// total is a knapsack problem, so this settles for one that no single step within a rate's
// allowance can improve.
part proofs/spread

import ./group {
  are_allowed, can_reach, coarsest_step, Group, no_step_narrows, one_rate_changes, settle_around,
  total_at, worth,
}
import ./money { magnitude, max_rate, Money, Quantity, Rate, Step }

// Returns a rate for each group.
pub fn rates_for(groups: [Group], target: Money) -> List<Rate> {
  claim are_allowed(groups, result)
  claim if can_reach(groups, target) {
    2 * magnitude(target.units - total_at(groups, result)) <= coarsest_step(groups)
  }

  claim any shares: List<Rate> {
    are_shares(groups, shares, target)
      and settle_around(groups, shares, result, target.units - total_at(groups, result))
  }

  claim if can_reach(groups, target) and coarsest_step(groups) <= 1 {
    are_in_proportion(groups, result)
  }

  shared = first_pass(groups, target)
  later_passes(groups, shared.rates, shared.gap)
}

// Shares the change out, and leaves the later passes half a step at most.
fn first_pass(groups: [Group], target: Money) -> Search {
  claim identical(result.groups, groups)
  claim result.gap == target.units - total_at(groups, result.rates)
  claim are_shares(groups, result.rates, target)
  claim if can_reach(groups, target) { 2 * magnitude(result.gap) <= coarsest_step(groups) }

  var search = Search(groups, target)
  proof factors_span_the_range(groups, range_list(0, groups.size), search.rates)
  search.spread_over(search.positions())
  search
}

// Works down the `gap` that the shares leave.
fn later_passes(groups: [Group], shares: [Rate], gap: i128) -> List<Rate> {
  proved require are_allowed(groups, shares)
  claim are_allowed(groups, result)
  spec left = gap + total_at(groups, shares) - total_at(groups, result)
  claim magnitude(left) < magnitude(gap) or result == shares
  claim settle_around(groups, shares, result, left)

  // The passes see only these limits, so they have one allowance between them.
  narrowed = List.filled_by(groups.size, at => groups[at].around(shares[at]))
  var search = Search { groups: narrowed, rates: shares, gap }
  search.work_down()
  search.trade_steps()
  search.work_down()
  proof narrowing_changes_only_limits(groups, narrowed, shares, search.rates, search.gap)
  search.rates
}

pub spec fn are_shares(groups: [Group], rates: [Rate], target: Money) -> Bool {
  are_allowed(groups, rates)
    and are_in_proportion(groups, rates)
    and if can_reach(groups, target) {
      no_factor_is_nearer(
        groups,
        range_list(0, groups.size),
        target.units,
        target.units - total_at(groups, rates),
      )
    }
}

spec fn are_in_proportion(groups: [Group], rates: [Rate]) -> Bool {
  any factor: i128 {
    are_scaled_by(groups, range_list(0, groups.size), rates, factor)
  }
}

// Each member has the allowed rate that's nearest to the estimator's times the factor. A tie may be
// broken by the next factor, which is greater by a millionth of a millionth.
pub spec fn are_scaled_by(groups: [Group], members: [Int], rates: [Rate], factor: Int) -> Bool {
  every at in members {
    group = groups[at]
    group.is_nearest(rates[at], factor * group.rate.units, unit_factor)
      or group.is_nearest(rates[at], (factor + 1) * group.rate.units, unit_factor)
  }
}

// A factor is a fraction over `unit_factor`. That's more than the cents in any rate, so from one
// factor to the next, no rate moves by more than a step.
const unit_factor: i128 = i128(max_rate.units) + 1

// This takes even a rate of one cent to its ceiling.
const max_factor: i128 = unit_factor * max_rate.units

fn scaled_rate(group: Group, factor: i128) -> Rate {
  claim result == scaled(group, factor)

  group.nearest_rate(factor * group.rate.units, unit_factor)
}

// `gap` is the target less the total at `rates`, in cents.
type Search { groups: [Group], rates: List<Rate>, gap: i128 }
  claim are_allowed(@groups, @rates)
  claim every method { identical(@groups, old @groups) }
  claim every method {
    @gap + total_at(@groups, @rates) == old @gap + total_at(@groups, old @rates)
  }

// No rate has moved, unless that narrowed the gap.
spec fn Search.improves_on(self, earlier: Search) -> Bool {
  magnitude(@gap) < magnitude(earlier.gap) or identical(self, earlier)
}

// Starts from the estimator's rates, rounded to their steps.
fn Search.new(groups: [Group], target: Money) -> Search {
  claim identical(result.groups, groups)
  claim result.gap == target.units - total_at(groups, result.rates)
  claim are_in_proportion(groups, result.rates)

  rates = groups.map(group => group.nearest_rate(group.rate.units))
  prove are_scaled_by(groups, range_list(0, groups.size), rates, unit_factor)
  var gap = i128(target.units)
  for at, group in groups {
    invariant gap
      == target.units - range_list(0, at).sum(k => worth(groups[k].quantities, rates[k]))

    gap -= group.cents_at(rates[at])
  }

  Search { groups, rates, gap }
}

fn Search.positions(self) -> List<Int> {
  claim result == range_list(0, @groups.size)

  List.filled_by(@groups.size, at => at)
}

// A new rate for the group at `at`, and how many cents that adds to the total.
data Move { at: Int, rate: Rate, cents: i128 }

spec fn Move.suits(self, search: Search) -> Bool {
  search.groups.get(@at) is some(group)
    and group.allows(@rate)
    and @cents == worth(group.quantities, @rate) - worth(group.quantities, search.rates[@at])
}

fn Search.move_to(self, at: Int, rate: Rate) -> Move {
  Move { at, rate, cents: @groups[at].cents_at(rate) - @groups[at].cents_at(@rates[at]) }
}

fn Search.make(edit self, move: Move) {
  proved require move.suits(self)
  claim @rates == (old @rates).with_item_at(move.at, move.rate) and @gap == old @gap - move.cents

  proof one_rate_changes(@groups, @rates, move.at, move.rate)
  @rates[move.at] = move.rate
  @gap -= move.cents
}

fn Search.is_narrowed_by(self, cents: i128) -> Bool { (@gap - cents).abs() < @gap.abs() }

// Scales these groups' rates by one factor, so that those at a limit leave the rest to the
// others. It changes nothing unless that narrows the gap.
fn Search.spread_over(edit self, members: [Int]) {
  proved require every j, at in members {
    0 <= at < @groups.size and every i in 0..j { members[i] < at }
  }

  spec is_reachable = (old self).can_close_gap(members)
  spec wanted = old @gap + members_total(old @groups, members, old @rates)
  claim @improves_on(old self)
  claim if is_reachable { 2 * magnitude(@gap) <= coarsest_step(@groups) }
  claim if is_reachable { no_factor_is_nearer(@groups, members, wanted, @gap) }
  claim identical(self, old self)
    or any common: i128 { are_scaled_by(@groups, members, @rates, common) }

  factor = @largest_factor_within_target(members)
  var trial = copy self
  for done, at in members {
    invariant every i, k in members {
      trial.rates[k] == if i < done { scaled(@groups[k], factor) } else { @rates[k] }
    }

    invariant trial.gap
      == @gap
        + members_total(@groups, members[..done], @rates)
        - scaled_total(@groups, members[..done], factor)

    trial.make(trial.move_to(at, scaled_rate(@groups[at], factor)))
  }

  // Equal rates all round up at the next factor, and the target may need only some of them to.
  for done, at in members {
    invariant every i in done..members.size {
      trial.rates[members[i]] == scaled(@groups[members[i]], factor)
    }

    invariant are_scaled_by(@groups, members, trial.rates, factor)

    // Either the gap is within half a step already, or the moves to come would take the total past
    // the target, so one of them will bring it within half a step.
    invariant if is_reachable {
      2 * magnitude(trial.gap) <= coarsest_step(@groups)
        or 0
          < trial.gap
          < scaled_total(@groups, members[done..], factor + 1)
            - scaled_total(@groups, members[done..], factor)
    }

    // The gap ends no wider than either factor would leave it. A move is only passed over if it
    // would overshoot, and the next factor would then overshoot by as much or more.
    invariant magnitude(trial.gap) <= magnitude(wanted - scaled_total(@groups, members, factor))
    invariant magnitude(trial.gap) <= scaled_total(@groups, members, factor + 1) - wanted
      or trial.gap
        == wanted
          - scaled_total(@groups, members[..done], factor + 1)
          - scaled_total(@groups, members[done..], factor)

    proof total_rises_with_factor(@groups, members[done + 1..], factor, factor + 1)
    proof next_factor_adds_a_step_at_most(@groups[at], factor)
    move = trial.move_to(at, scaled_rate(@groups[at], factor + 1))
    if trial.is_narrowed_by(move.cents) { trial.make(move) }
  }

  prove if is_reachable { no_factor_is_nearer(@groups, members, wanted, trial.gap) } by {
    nearest_factors_straddle(@groups, members, wanted, trial.gap, factor)
  }

  if trial.gap.abs() < @gap.abs() { self = trial }
}

// Returns 0 if the total is over the target even at the members' floors. The total never falls as
// the factor rises, so this can bisect.
fn Search.largest_factor_within_target(self, members: [Int]) -> i128 {
  proved require every at in members { 0 <= at < @groups.size }
  spec wanted = @gap + members_total(@groups, members, @rates)
  claim 0 <= result <= max_factor
  claim result == 0 or scaled_total(@groups, members, result) <= wanted
  claim result == max_factor or scaled_total(@groups, members, result + 1) > wanted

  wanted_cents = @gap + members.sum(at => @groups[at].cents_at(@rates[at]))
  prove wanted_cents == wanted
  var low: i128 = 0, high = max_factor
  while low < high {
    invariant 0 <= low <= high <= max_factor
    invariant low == 0 or scaled_total(@groups, members, low) <= wanted
    invariant high == max_factor or scaled_total(@groups, members, high + 1) > wanted

    middle = (low + high + 1) / 2
    total = members.sum(at => @groups[at].cents_at(scaled_rate(@groups[at], middle)))
    prove total == scaled_total(@groups, members, middle)
    if total <= wanted_cents { low = middle } else { high = middle - 1 }
  }

  low
}

// Closes what rounding left of the gap, until no single step of any rate would narrow it.
fn Search.work_down(edit self) {
  claim @improves_on(old self)
  claim no_step_narrows(@groups, @rates, @gap)

  while @gap != 0 {
    decreases magnitude(@gap)

    // No round widens the gap, so the first pass's bound on the remainder still holds.
    invariant @improves_on(old self)

    before = @gap

    // This halves the gap, unless these groups all reach their limits, so there are few rounds.
    @spread_over(@positions().filter(at => @groups[at].largest_step_value() <= @gap.abs()))
    if @gap != before { continue }

    moves = @single_steps(@gap.sign())
    proof only_these_can_narrow(self, moves)
    best = moves.min_by(move => (@gap - move.cents).abs()) else return
    if not @is_narrowed_by(best.cents) { return }
    @make(best)
    @keep_stepping(before.sign())
  }
}

// A rate with many tiny lines looks too coarse to spread over, though most of its steps are small.
// This takes all such steps that help, since a round of `work_down` for each would be too slow.
fn Search.keep_stepping(edit self, direction: i128) {
  claim @improves_on(old self)

  for at in 0..@groups.size {
    invariant @improves_on(old self)

    while @gap.sign() == direction {
      decreases magnitude(@gap)

      move = @single_step(at, direction)
      if not @is_narrowed_by(move.cents) { break }
      @make(move)
    }
  }
}

// Where every step is too coarse, two may differ by just enough. This finds the best rate to raise
// by a step and the best other one to lower. It's done only once, since repeating it could drive
// two rates far apart for the sake of a few cents.
fn Search.trade_steps(edit self) {
  claim @improves_on(old self)

  if @gap == 0 { return }

  cuts = @single_steps(-1).sorted_by(move => move.cents)
  var best: (Move, Move)? = none, best_gap = @gap.abs()
  for rise in @single_steps(1) {
    invariant if best is some((up, down)) {
      up.suits(self)
        and down.suits(self)
        and up.at != down.at
        and best_gap == magnitude(@gap - up.cents - down.cents)
        and best_gap < magnitude(@gap)
    }

    invariant best_gap <= magnitude(@gap)

    wanted = @gap - rise.cents
    middle = cuts.partition_point(cut => cut.cents < wanted)

    // Two on each side, since the nearest may be a cut of the same rate.
    for cut in cuts[max(middle - 2, 0)..min(middle + 2, cuts.size)] {
      gap = (wanted - cut.cents).abs()
      if cut.at != rise.at and gap < best_gap { (best, best_gap) = ((rise, cut), gap) }
    }
  }

  (rise, cut) = best else return
  @make(rise)
  @make(cut)
}

// Every move of one step up, if `direction` is 1, or down, if it's -1.
fn Search.single_steps(self, direction: i128) -> List<Move> {
  claim every move in result { move.suits(self) }
  claim every at in 0..@groups.size { @has_step(result, at, direction) }

  var moves = List<Move>()
  for at, group in @groups {
    proof allowed_rate_is_nearest(group, @rates[at].units + direction * group.step.units)
    move = @single_step(at, direction)
    if move.rate != @rates[at] { moves.push(move) }
  }

  moves
}

// At a limit, the move leaves the rate as it is.
fn Search.single_step(self, at: Int, direction: i128) -> Move {
  group = @groups[at]
  @move_to(at, group.nearest_rate(@rates[at].units + direction * group.step.units))
}
