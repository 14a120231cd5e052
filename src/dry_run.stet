// A dry run as it's saved, and what makes it right.
import ./balance
import ./item { Item, Label }
import ./money { Money, Rate }
import ./permitted
import ./sections { SectionTarget }
import ./tender { Signature, Tender }

// A bid and any section targets, and the rate that they gave each item in one revision of the bill.
// The rates and the remainder are those after any balancing.
pub data DryRun {
  revision: Int,
  target: Money,
  rates: List<Rate>,
  remainder: Money,
  margin: Money?,
  made: Signature,
  section_targets: List<SectionTarget> = [],
  balancing_item: Label? = none,
}

// The dry run is a right answer for a bill that has these items.
pub spec fn DryRun.prices(self, items: [Item]) -> Bool {
  balance.keeps_rules_once_balanced(items, @rates, @balancing_item)
    and (any unbalanced: List<Rate> { @comes_from(items, unbalanced) })
    and permitted.total_at(items, @rates) + @remainder.units == @target.units
}

// These rates adjust each part to its target, and any balancing then makes them the dry run's.
pub spec fn DryRun.comes_from(self, items: [Item], unbalanced: [Rate]) -> Bool {
  permitted.parts_are_adjusted(items, unbalanced, @target, @section_targets)
    and permitted.is_balancing(
      items, unbalanced, @rates, @target, @section_targets, @balancing_item,
    )
}

pub spec fn DryRun.keeps_to_shares(self, items: [Item]) -> Bool {
  any unbalanced: List<Rate> {
    @comes_from(items, unbalanced)
      and permitted.parts_keep_to_shares(items, unbalanced, @target, @section_targets)
  }
}

pub fn DryRun.is_stale(self, tender: Tender) -> Bool { @revision != tender.revision }
