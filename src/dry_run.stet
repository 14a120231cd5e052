// A dry run as it's saved, what makes it right, and how it's worked out.
import ./balance
import ./bill { Bill }
import ./item { Item, Label }
import ./money { Money, Rate }
import ./parts
import ./permitted
import ./schedule { Schedule }
import ./sections { SectionTarget }
import ./tender { Signature, Tender }

// A bid and any section targets, and the rate that they gave each item in one revision of the bill.
// The rates and the remainder are those after any balancing.
pub data DryRun {
  revision: Int,
  target: Money,
  rates: List<Rate>,
  remainder: Money,
  margin: Money?,
  made: Signature,
  section_targets: List<SectionTarget> = [],
  balancing_item: Label? = none,
}

// The dry run is a right answer for a bill that has these items.
pub spec fn DryRun.prices(self, items: [Item]) -> Bool {
  balance.keeps_rules_once_balanced(items, @rates, @balancing_item)
    and (any unbalanced: List<Rate> { @comes_from(items, unbalanced) })
    and permitted.total_at(items, @rates) + @remainder.units == @target.units
}

// These rates adjust each part to its target, and any balancing then makes them the dry run's.
pub spec fn DryRun.comes_from(self, items: [Item], unbalanced: [Rate]) -> Bool {
  permitted.parts_are_adjusted(items, unbalanced, @target, @section_targets)
    and permitted.is_balancing(
      items, unbalanced, @rates, @target, @section_targets, @balancing_item,
    )
}

pub spec fn DryRun.keeps_to_shares(self, items: [Item]) -> Bool {
  any unbalanced: List<Rate> {
    @comes_from(items, unbalanced)
      and permitted.parts_keep_to_shares(items, unbalanced, @target, @section_targets)
  }
}

pub fn DryRun.is_stale(self, tender: Tender) -> Bool { @revision != tender.revision }

// A dry run that's yet to be saved, with the bill that it's for. The claim carries what's known of
// it into the change that saves it. `run` is private, so that it can only be had by signing it.
pub type Draft { pub readonly bill: Bill, run: DryRun }
  claim @run.prices(@bill.items) and @run.keeps_to_shares(@bill.items)

const unsigned = Signature { by: "", at: Moment.epoch() }

pub fn Draft.signed(self, take made: Signature) -> DryRun {
  claim result == DryRun { ..@run, made: old made }
  claim result.prices(@bill.items) and result.keeps_to_shares(@bill.items)

  DryRun { ..@run, made }
}

pub fn try_target(
  take bill: Bill,
  revision: Int,
  target: Money,
  take section_targets: List<SectionTarget>,
  balancing_ref: Text?,
) -> Draft {
  claim if succeeds {
    result.run.revision == revision
      and result.run.target == target
      and result.run.section_targets == old section_targets
      and result.run.balancing_item == balancing_ref
  }

  // Every other item's rate is just what it would be without a balancing item, and so is every
  // rate in a named section.
  claim if succeeds {
    without = parts.to_targets(old bill, target, old section_targets)
    every i, item in (old bill).items {
      if balancing_ref != item.work.ref or permitted.is_named(item, old section_targets) {
        result.run.rates[i] == without[i]
      }
    }
  }

  var rates = parts.to_targets(bill, target, section_targets)
  var remainder = Schedule(bill.items, rates, target).remainder
  var balancing_item: Label? = none
  if balancing_ref is some(ref) {
    balancing_item = balance.add_remainder(bill.items, section_targets, ref, remainder, edit rates)
    remainder = 0
  }

  margin = bill.cost().map(cost => target - cost)
  run = DryRun {
    revision,
    target,
    section_targets,
    balancing_item,
    rates,
    remainder,
    margin,
    made: unsigned,
  }

  Draft { bill, run }
}
