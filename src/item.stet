// One item of a bill of quantities, and which rates it may be given.
import json { Json }
import ./money { Quantity, Rate, Step }

pub type Label = Text where 1 <= it.size <= 100
pub type Description = Text where it.size <= 10_000
pub type Unit = Text where it.size <= 100

// The part of an item that the client knows already. It's printed in their copy.
pub data Work {
  ref: Label,
  description: Description,
  unit: Unit,
  quantity: Quantity,
  section: Label? = none,
}

pub Work is Json { writes_null = true }

// `cost`, `floor` and `ceiling` are for one unit, as `rate` is. Items that have the same `link`
// share one rate.
pub data Item {
  work: Work,
  rate: Rate,
  cost: Rate? = none,
  floor: Rate? = none,
  ceiling: Rate? = none,
  step: Step = 0.01,
  is_fixed: Bool = false,
  link: Label? = none,
}

pub spec fn Item.allows(self, rate: Rate) -> Bool {
  @allows_unrounded(rate) and (rate == @rate or rate.units % @step.units == 0)
}

pub spec fn Item.allows_unrounded(self, rate: Rate) -> Bool {
  (if @is_fixed { rate == @rate })
    and (if @floor is some(floor) { floor <= rate })
    and (if @ceiling is some(ceiling) { rate <= ceiling })
    and (rate == @rate or rate >= 0)
}

pub spec fn Item.is_in(self, section: Text) -> Bool {
  @work.section is some(own) and own == section
}

pub spec fn are_linked(a: Item, b: Item) -> Bool { a.link is not none and a.link == b.link }

pub spec fn links_hold(items: [Item], rates: [Rate]) -> Bool {
  every i, a in items {
    every j, b in items {
      if are_linked(a, b) { rates[i] == rates[j] }
    }
  }
}

pub spec fn has_unique_refs(items: [Item]) -> Bool {
  every j, item in items {
    every i in 0..j { items[i].work.ref != item.work.ref }
  }
}
