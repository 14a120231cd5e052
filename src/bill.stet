// A bill of quantities whose items are consistent with each other, gathered into groups.
part proofs/bill

import json { Json }
import ./group { Group, Terms }
import ./item { has_unique_refs, Item, Label }
import ./money { max_total, Money, Quantity, Rate }
import ./permitted
import ./sections

pub table FaultKind | reason: Literal {
  repeated_ref      | "has the same ref as an earlier item"
  below_floor       | "has a rate below its floor"
  above_ceiling     | "has a rate above its ceiling"
  link_differs      | "has another rate or step than the items that it's linked to"
  no_rounded_rate   | "has no multiple of its step between its floor and ceiling, or those of its links"
  too_large         | "takes the bill's total price or cost past 9,999,999,999,999.99"
  missing_section   | "has no section, though another item has one"
  split_section     | "returns to a section after another has begun"
}

pub data Fault { ref: Label, kind: FaultKind }

// Item `i` is in `groups[group_of[i]]`.
pub type Bill {
  pub readonly items: List<Item>,
  pub readonly groups: List<Group>,
  pub readonly group_of: List<Size>,
}
  claim has_unique_refs(@items)
  claim sections.are_whole(@items)
  claim every item in @items { item.allows(item.rate) }
  claim is_grouping(@items, @group_of, @groups.size)
  claim every i, item in @items {
    every rate: Rate {
      if @groups[@group_of[i]].allows(rate) { item.allows(rate) }
    }
  }
  // A group rules out no rate that its items may have.
  claim every i in 0..@items.size {
    every rate: Rate {
      @groups[@group_of[i]].allows(rate) == permitted.may_have(@items, i, rate)
    }
  }
  claim every at, group in @groups {
    group.quantities == quantities_in(@items, @group_of, at, @items.size)
  }
  claim every i, at in @group_of {
    @groups[at].rate == @items[i].rate
      and (@groups[at].low == @groups[at].high or @groups[at].step == @items[i].step)
  }

spec fn is_grouping(items: [Item], group_of: [Size], group_count: Int) -> Bool {
  group_of.size == items.size
    and (every at in group_of { at < group_count })
    and every i in 0..items.size {
      every j in 0..items.size {
        (group_of[i] == group_of[j]) == permitted.share_rate(items, i, j)
      }
    }
}

// Each of these terms comes from an item of the group at `at`, so they're no stricter than needed.
spec fn come_from_items(terms: Terms, items: [Item], group_of: [Size], at: Int) -> Bool {
  (terms.floor == -money.max_rate
      or any i, k in group_of { k == at and items[i].floor == terms.floor })
    and (terms.ceiling == money.max_rate
      or any i, k in group_of { k == at and items[i].ceiling == terms.ceiling })
    and (not terms.is_fixed or any i, k in group_of { k == at and items[i].is_fixed })
    and terms.quantities.any(quantity => quantity != 0)
      == any i, k in group_of { k == at and items[i].work.quantity != 0 }
}

// Fails with a Fault that names an item to correct.
pub fn Bill.new(take items: List<Item>) -> Bill {
  claim if succeeds { result.items == old items }

  check_refs(items)
  check_sections(items)
  (all_terms, group_of) = gather(items)
  var groups = List<Group>()
  for at, terms in all_terms {
    invariant every k in 0..at { groups[k].meets(all_terms[k]) }
    invariant every k in 0..at { groups[k].quantities == all_terms[k].quantities }

    group = Group.of(terms) else {
      first = group_of.find(at) else panic("every group has an item")
      fail Fault { ref: items[first].work.ref, kind: :no_rounded_rate }
    }

    groups.push(group)
  }

  bill = Bill { items, groups, group_of }
  bill.check_size()
  bill
}

fn check_refs(items: [Item]) {
  claim succeeds == has_unique_refs(items)

  var refs = Set<Text>()
  for done, item in items {
    invariant every ref: Text {
      refs.has(ref) == any i in 0..done { items[i].work.ref == ref }
    }

    if refs.has(item.work.ref) { fail Fault { ref: item.work.ref, kind: :repeated_ref } }
    refs.add(item.work.ref)
  }
}

fn check_sections(items: [Item]) {
  claim succeeds == sections.are_whole(items)

  work = items[sections.first_misplaced(items) else return].work
  fail Fault {
    ref: work.ref,
    kind: if work.section is none { :missing_section } else { :split_section },
  }
}

// Credits count as positive here, so that no part of the bill can add up to more than the limit.
fn Bill.check_size(self) {
  var price: i128 = 0, cost: i128 = 0
  for at, item in @items {
    // A floor that's rounded up to a large step can force the rate far above the estimator's.
    rate = max(item.rate, @groups[@group_of[at]].low)
    price += money.cents(item.work.quantity, rate).abs()
    if item.cost is some(unit_cost) { cost += money.cents(item.work.quantity, unit_cost).abs() }
    if max(price, cost) > max_total.units { fail Fault { ref: item.work.ref, kind: :too_large } }
  }
}

// Returns each group's terms, and each item's group.
fn gather(items: [Item]) -> (List<Terms>, List<Size>) {
  claim if succeeds { is_grouping(items, result.1, result.0.size) }
  claim if succeeds {
    every i, item in items { result.0[result.1[i]].cover(item) and item.allows(item.rate) }
  }

  claim if succeeds {
    every at, terms in result.0 { come_from_items(terms, items, result.1, at) }
  }

  claim if succeeds {
    every at, terms in result.0 {
      terms.quantities == quantities_in(items, result.1, at, items.size)
    }
  }

  var all_terms = List<Terms>(), group_of = List<Size>(), group_of_link = Map<Text, Size>()
  for done, item in items {
    invariant group_of.size == done
    invariant every i in 0..done { items[i].allows(items[i].rate) }
    invariant every k in group_of { k < all_terms.size }

    // Each group's terms and quantities are those of its items so far.
    invariant every k, terms in all_terms {
      come_from_items(terms, items, group_of, k)
        and terms.quantities == quantities_in(items, group_of, k, done)
    }

    invariant every link, k in group_of_link {
      k < all_terms.size and every i in 0..done {
        if group_of[i] == k { items[i].link == link }
      }
    }

    invariant every a, k in group_of_link {
      every b, m in group_of_link {
        if k == m { a == b }
      }
    }

    invariant every i in 0..done {
      if items[i].link is some(link) { group_of_link.get(link) == group_of[i] }
    }

    var at = all_terms.size
    proof unused_group_is_empty(items, group_of, at, done)
    if item.link is some(link) { at = group_of_link.get_or_insert(link, at) }
    if at == all_terms.size { all_terms.push(Terms { rate: item.rate, step: item.step }) }
    if misfit(item, all_terms[at]) is some(kind) { fail Fault { ref: item.work.ref, kind } }
    all_terms[at].add(item)
    spec before = group_of
    group_of.push(at)
    prove every k in 0..all_terms.size {
      quantities_in(items, before, k, done) == quantities_in(items, group_of, k, done)
    } by {
      ignores_later_items(items, before, group_of, k, done)
    }
  }

  (all_terms, group_of)
}

// Why the item can't join a group that has these terms.
fn misfit(item: Item, terms: Terms) -> FaultKind? {
  if item.floor is some(floor) and item.rate < floor { return :below_floor }
  if item.ceiling is some(ceiling) and item.rate > ceiling { return :above_ceiling }
  if item.rate != terms.rate or item.step != terms.step { return :link_differs }
  none
}

pub fn Bill.total(self) -> Money { estimated_total(@items) }
pub fn Bill.cost(self) -> Money? { cost_of(@items) }

// The total at the estimator's own rates.
pub fn estimated_total(items: [Item]) -> Money {
  money.from_cents(items.sum(item => money.cents(item.work.quantity, item.rate)))
}

// Returns none unless every item has a cost, since a partial sum would overstate the margin.
pub fn cost_of(items: [Item]) -> Money? {
  var cost: i128 = 0
  for item in items { cost += money.cents(item.work.quantity, try item.cost) }
  money.from_cents(cost)
}

pub data PermittedRange is Json { lowest: Money, highest: Money }

// The totals with every rate as low as it may go, and with every rate as high.
pub fn Bill.permitted_range(self) -> PermittedRange {
  claim every target: Money {
    (result.lowest <= target <= result.highest) == permitted.is_in_range(@items, target)
  } by {
    ends_bound_the_range(self, target)
  }

  proof ends_are_pricings(self)
  lowest = @groups.sum(group => group.cents_at(group.low))
  highest = @groups.sum(group => group.cents_at(group.high))
  PermittedRange {
    lowest: money.from_cents(lowest),
    highest: money.from_cents(min(highest, max_total.units)),
  }
}
