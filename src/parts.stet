// Prices a bill in parts: each section that has a target, and then the rest. A part is adjusted as
// a bill by itself.
import ./adjust { OutOfRange }
import ./bill { Bill, counts_show_outside_links, PermittedRange }
import ./item { Item }
import ./money { max_total, Money, Rate }
import ./permitted
import ./sections { SectionTarget }

// The bill of just the items at `places`.
pub fn of(whole: Bill, places: [Int]) -> Bill {
  proved require permitted.are_places(whole.items, places)
  claim result.items == permitted.part_items(whole.items, places)

  var inside = Map<Int, Int>()
  for done, at in places {
    invariant every group: Int {
      (inside.get(group) else 0) == places[..done].count(i => whole.group_of[i] == group)
    }

    inside.increment(whole.group_of[at])
  }

  var items = List<Item>()
  for done, at in places {
    invariant items.size == done
    invariant every k, item in items { item == permitted.part_item(whole.items, places, places[k]) }

    proof counts_show_outside_links(whole, places, at)
    (item, group) = (whole.items[at], whole.group_of[at])
    is_linked_outside = inside[group] < whole.groups[group].quantities.size
    items.push(Item { ..item, is_fixed: item.is_fixed or is_linked_outside })
  }

  Bill(items) catch _ { panic("a part of a sound bill is sound") }
}

pub type FaultKind = unknown | repeated | out_of_range(PermittedRange)
pub data FaultyTarget { section: Text, kind: FaultKind }

// The section targets and the least that the rest can come to are over 15 digits.
pub data NoBidWouldDo {}

// Returns a rate for each item. An OutOfRange has the bids that would do.
pub fn to_targets(whole: Bill, bid: Money, targets: [SectionTarget]) -> List<Rate> {
  // The whole bill is then the rest, so it needn't be copied and checked again.
  if targets.is_empty() { return adjust.to_target(whole, bid) }

  var rates = price_sections(whole, targets)
  price_rest(whole, bid, targets, edit rates)
  rates
}

// The other items keep the estimator's rates.
fn price_sections(whole: Bill, targets: [SectionTarget]) -> List<Rate> {
  places_of = sections.places_by_name(whole.items)
  var rates = whole.items.map(item => item.rate), named = Set<Text>()
  for entry in targets {
    SectionTarget { section, target } = entry
    places = places_of.get(section) else fail FaultyTarget { section, kind: :unknown }
    if named.has(section) { fail FaultyTarget { section, kind: :repeated } }
    named.add(section)

    own = adjust.to_target(of(whole, places), target) catch refused {
      fail FaultyTarget { section, kind: :out_of_range(refused.range) }
    }

    put_rates(edit rates, places, own)
  }

  rates
}

fn price_rest(whole: Bill, bid: Money, targets: [SectionTarget], edit rates: List<Rate>) {
  (places, named_cents) = find_rest(whole.items, targets, rates)
  rest = of(whole, places)
  range = rest.permitted_range()
  check_bid(bid, targets, range)

  // The rest takes up the named sections' rounding, as far as its range allows.
  left = (bid.units - named_cents).clamp(range.lowest.units, range.highest.units)
  put_rates(edit rates, places, adjust.to_target(rest, money.from_cents(left)))
}

// Returns the positions of the items in no named section, and the sum of the others' line amounts.
fn find_rest(items: [Item], targets: [SectionTarget], rates: [Rate]) -> (List<Int>, i128) {
  named = Set.of(targets.map(entry => entry.section))
  var places = List<Int>(), named_cents: i128 = 0
  for at, item in items {
    if item.work.section is some(name) and named.has(name) {
      named_cents += money.cents(item.work.quantity, rates[at])
    } else {
      places.push(at)
    }
  }

  (places, named_cents)
}

fn check_bid(bid: Money, targets: [SectionTarget], rest: PermittedRange) {
  // Thousands of targets can add up to more than Money holds.
  asked = targets.sum(entry => i128(entry.target.units))
  (lowest, highest) = (asked + rest.lowest.units, min(asked + rest.highest.units, max_total.units))
  if lowest > highest { fail NoBidWouldDo {} }

  range = PermittedRange { lowest: money.from_cents(lowest), highest: money.from_cents(highest) }
  if bid < range.lowest or bid > range.highest { fail OutOfRange { range } }
}

fn put_rates(edit rates: List<Rate>, places: [Int], own: [Rate]) {
  for k, at in places { rates[at] = own[k] }
}
