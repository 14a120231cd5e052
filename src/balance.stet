// Puts a priced bill's remainder on one lump sum, which is its balancing item.
import ./adjust { keeps_rules }
import ./item { has_unique_refs, Item, Label, links_hold }
import ./money { Money, Rate }
import ./permitted { may_balance, total_at }
import ./sections { SectionTarget }

pub table Obstacle | reason: Literal {
  not_lump_sum     | "its quantity isn't exactly 1"
  fixed            | "its rate is fixed"
  credit_or_nil    | "a credit or a nil rate stays as it is"
  linked           | "it shares its rate with a linked item"
  in_named_section | "its section has its own target"
  below_floor      | "its rate would go below its floor"
  above_ceiling    | "its rate would go above its ceiling"
  negative         | "its rate would be negative"
  too_large        | "its rate would go past 9,999,999,999.99"
}

pub data UnknownRef { ref: Text }
pub data CannotBalance { ref: Label, obstacle: Obstacle }

// What `keeps_rules` asks, but that a balancing item is excused from its step.
pub spec fn keeps_rules_once_balanced(
  items: [Item],
  rates: [Rate],
  balancing_item: Label?,
) -> Bool {
  rates.size == items.size
    and (every i, item in items {
      item.allows(rates[i]) or (balancing_item == item.work.ref and item.allows_unrounded(rates[i]))
    })
    and links_hold(items, rates)
}

// Adds the remainder to the rate of the item that has this ref. Returns the ref as the bill has it.
pub fn add_remainder(
  items: [Item],
  targets: [SectionTarget],
  ref: Str,
  remainder: Money,
  edit rates: List<Rate>,
) -> Label {
  require rates.size == items.size
  proved require has_unique_refs(items)
  claim succeeds == any i, item in items {
    item.work.ref == ref and may_balance(items, targets, i, (old rates)[i].units + remainder.units)
  }

  claim (fails UnknownRef) == every item in items { item.work.ref != ref }
  claim rates.size == items.size
  claim if succeeds {
    result == ref and every i, item in items {
      rates[i].units
        == (old rates)[i].units + if item.work.ref == ref { remainder.units } else { 0 }
    }
  }

  claim if succeeds {
    total_at(items, rates) == total_at(items, old rates) + remainder.units
  }

  claim if succeeds and keeps_rules(items, old rates) {
    keeps_rules_once_balanced(items, rates, result)
  }

  at = items.find_where(item => item.work.ref == ref) else fail UnknownRef { ref }
  (item, rate) = (items[at], rates[at] + remainder)
  if (item_obstacle(items, targets, at) else rate_obstacle(item, rate)) is some(obstacle) {
    fail CannotBalance { ref: item.work.ref, obstacle }
  }

  rates[at] = rate
  item.work.ref
}

// Why the item at `at` can't take any remainder, even one of 0.00.
fn item_obstacle(items: [Item], targets: [SectionTarget], at: Int) -> Obstacle? {
  item = items[at]
  if item.work.quantity != 1 { return :not_lump_sum }
  if item.is_fixed { return :fixed }
  if item.rate <= 0 { return :credit_or_nil }
  if item.link is not none and items.count(other => other.link == item.link) > 1 { return :linked }

  // The remainder depends on the bid and on every section target, and a named section mustn't.
  if targets.any(entry => item.work.section == entry.section) { return :in_named_section }
  none
}

// The step doesn't apply, so these are the item's own limits, and not its group's rounded ones.
fn rate_obstacle(item: Item, rate: Money) -> Obstacle? {
  if item.floor is some(floor) and rate < floor { return :below_floor }
  if item.ceiling is some(ceiling) and rate > ceiling { return :above_ceiling }
  if rate < 0 { return :negative }
  if rate > money.max_rate { return :too_large }
  none
}
