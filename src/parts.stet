// Prices a bill in parts: each section that has a target, and then the rest. A part is adjusted as
// a bill by itself.
part proofs/parts

import ./adjust { keeps_rules, OutOfRange }
import ./bill { Bill, counts_show_outside_links, PermittedRange }
import ./item { Item }
import ./money { max_total, Money, Rate }
import ./permitted { rates_at, rest_places, section_places }
import ./sections { SectionTarget }

// The bill of just the items at `places`.
pub fn of(whole: Bill, places: [Int]) -> Bill {
  proved require permitted.are_places(whole.items, places)
  claim result.items == permitted.part_items(whole.items, places)

  var inside = Map<Int, Int>()
  for done, at in places {
    invariant every group: Int {
      (inside.get(group) else 0) == places[..done].count(i => whole.group_of[i] == group)
    }

    inside.increment(whole.group_of[at])
  }

  var items = List<Item>()
  for done, at in places {
    invariant items.size == done
    invariant every k, item in items { item == permitted.part_item(whole.items, places, places[k]) }

    proof counts_show_outside_links(whole, places, at)
    (item, group) = (whole.items[at], whole.group_of[at])
    is_linked_outside = inside[group] < whole.groups[group].quantities.size
    items.push(Item { ..item, is_fixed: item.is_fixed or is_linked_outside })
  }

  Bill(items) catch _ { panic("a part of a sound bill is sound") }
}

pub type FaultKind = unknown | repeated | out_of_range(PermittedRange)
pub data FaultyTarget { section: Text, kind: FaultKind }

// The section targets and the least that the rest can come to are over 15 digits.
pub data NoBidWouldDo {}

// Returns a rate for each item. An OutOfRange has the bids that would do.
pub fn to_targets(whole: Bill, bid: Money, targets: [SectionTarget]) -> List<Rate> {
  claim succeeds
    == (permitted.suit_sections(whole.items, targets)
      and permitted.may_bid(whole.items, bid, targets))
  claim if succeeds { keeps_rules(whole.items, result) }
  claim if succeeds {
    permitted.parts_are_adjusted(whole.items, result, bid, targets)
  }

  claim if succeeds {
    permitted.parts_keep_to_shares(whole.items, result, bid, targets)
  }

  claim if succeeds and targets.is_empty() { result == adjust.to_target(whole, bid) }

  // A named section's rates depend only on the bill and its own target.
  claim if succeeds {
    every entry in targets {
      places = section_places(whole.items, entry.section)
      rates_at(result, places) == adjust.to_target(of(whole, places), entry.target)
    }
  }

  claim terminates

  proof no_targets_leave_the_whole(whole, bid)

  // The whole bill is then the rest, so it needn't be copied and checked again.
  if targets.is_empty() { return adjust.to_target(whole, bid) }

  var rates = price_sections(whole, targets)
  spec before = rates
  price_rest(whole, bid, targets, edit rates)
  proof other_sections_stay(whole.items, before, rates, rest_places(whole.items, targets), targets)
  rates
}

// The other items keep the estimator's rates.
fn price_sections(whole: Bill, targets: [SectionTarget]) -> List<Rate> {
  claim succeeds == permitted.suit_sections(whole.items, targets)
  claim if succeeds {
    keeps_rules(whole.items, result) and rest_is_unpriced(whole.items, result, targets)
  }

  claim if succeeds {
    every entry in targets {
      places = section_places(whole.items, entry.section)
      is_answer(permitted.part_items(whole.items, places), rates_at(result, places), entry.target)
        and rates_at(result, places) == adjust.to_target(of(whole, places), entry.target)
    }
  }

  places_of = sections.places_by_name(whole.items)
  var rates = whole.items.map(item => item.rate), named = Set<Text>()
  for done, entry in targets {
    invariant every name: Text {
      named.has(name) == any k in 0..done { targets[k].section == name }
    }

    invariant permitted.suit_sections(whole.items, targets[..done])
    invariant keeps_rules(whole.items, rates)
    invariant rest_is_unpriced(whole.items, rates, targets[..done])
    invariant every earlier in targets[..done] {
      its = section_places(whole.items, earlier.section)
      is_answer(permitted.part_items(whole.items, its), rates_at(rates, its), earlier.target)
        and rates_at(rates, its) == adjust.to_target(of(whole, its), earlier.target)
    }

    SectionTarget { section, target } = entry
    places = places_of.get(section) else fail FaultyTarget { section, kind: :unknown }
    if named.has(section) { fail FaultyTarget { section, kind: :repeated } }
    named.add(section)

    own = adjust.to_target(of(whole, places), target) catch refused {
      fail FaultyTarget { section, kind: :out_of_range(refused.range) }
    }

    prove is_answer(permitted.part_items(whole.items, places), own, target)
    spec before = rates
    put_rates(edit rates, places, own)
    proof part_keeps_whole_rules(whole.items, before, rates, places)
    proof other_sections_stay(whole.items, before, rates, places, targets[..done])
  }

  rates
}

fn price_rest(whole: Bill, bid: Money, targets: [SectionTarget], edit rates: List<Rate>) {
  proved require keeps_rules(whole.items, rates) and rest_is_unpriced(whole.items, rates, targets)

  spec its_places = rest_places(whole.items, targets)
  spec its_items = permitted.rest_items(whole.items, targets)
  claim succeeds == permitted.may_bid(whole.items, bid, targets)
  claim keeps_rules(whole.items, rates) and differ_only_at(old rates, rates, its_places)
  claim if succeeds {
    any target: Money {
      permitted.is_nearest_in_range(
        its_items,
        target,
        bid.units - permitted.named_total(whole.items, old rates, targets),
      ) and is_answer(its_items, rates_at(rates, its_places), target)
    }
  }

  (places, named_cents) = find_rest(whole.items, targets, rates)
  rest = of(whole, places)
  range = rest.permitted_range()
  check_bid(bid, targets, range)

  // The rest takes up the named sections' rounding, as far as its range allows.
  left = (bid.units - named_cents).clamp(range.lowest.units, range.highest.units)
  target = money.from_cents(left)
  put_rates(edit rates, places, adjust.to_target(rest, target))
  prove is_answer(its_items, rates_at(rates, its_places), target)
  proof part_keeps_whole_rules(whole.items, old rates, rates, places)
}

// Returns the positions of the items in no named section, and the sum of the others' line amounts.
fn find_rest(items: [Item], targets: [SectionTarget], rates: [Rate]) -> (List<Int>, i128) {
  require rates.size == items.size
  claim result.0 == rest_places(items, targets)
  claim result.1 == permitted.named_total(items, rates, targets)

  named = Set.of(targets.map(entry => entry.section))
  var places = List<Int>(), named_cents: i128 = 0
  for at, item in items {
    invariant places == range_list(0, at).filter(i => not permitted.is_named(items[i], targets))
    invariant named_cents == range_list(0, at).sum(i => if permitted.is_named(items[i], targets) {
      money.amount(items[i].work.quantity, rates[i])
    } else {
      0
    })

    if item.work.section is some(name) and named.has(name) {
      named_cents += money.cents(item.work.quantity, rates[at])
    } else {
      places.push(at)
    }
  }

  (places, named_cents)
}

fn check_bid(bid: Money, targets: [SectionTarget], rest: PermittedRange) {
  claim succeeds
    == (bid <= max_total and any left: Money {
      left.units == bid.units - targets.sum(entry => entry.target.units)
        and rest.lowest <= left <= rest.highest
    })

  // Thousands of targets can add up to more than Money holds.
  asked = targets.sum(entry => i128(entry.target.units))
  (lowest, highest) = (asked + rest.lowest.units, min(asked + rest.highest.units, max_total.units))
  if lowest > highest { fail NoBidWouldDo {} }

  range = PermittedRange { lowest: money.from_cents(lowest), highest: money.from_cents(highest) }
  if bid < range.lowest or bid > range.highest { fail OutOfRange { range } }
}

fn put_rates(edit rates: List<Rate>, places: [Int], own: [Rate]) {
  proved require own.size == places.size
  proved require every k, at in places {
    0 <= at < rates.size and every j in 0..k { places[j] < at }
  }

  claim differ_only_at(old rates, rates, places) and rates_at(rates, places) == own

  for k, at in places { rates[at] = own[k] }
}
