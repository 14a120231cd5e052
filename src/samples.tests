// Items for tests.
import ./item { Item, Label, Work }
import ./money { Measure, Money, Quantity, Rate }

pub fn priced(ref: Label, quantity: Quantity, rate: Rate) -> Item {
  Item { work: Work { ref, description: "Work", unit: "m", quantity }, rate }
}

pub fn in_section(section: Label?, item: Item) -> Item {
  Item { ..item, work: Work { ..item.work, section } }
}

pub type Small = Int where 0 <= it <= 30
pub type Link = alone | first | second

pub table Scale | thousandths: Int {
  whole         | 1000
  tiny          | 7
  uneven        | 375
  large         | 41_500
}

// The makings of an item. Its limits are distances from its rate, so that they always fit it,
// and none leaves a limit blank.
pub data Sketch {
  count: Small,
  scale: Scale,
  rate: Small,
  below: Small?,
  above: Small?,
  is_coarse: Bool,
  is_fixed: Bool,
  link: Link,
}

pub fn items_of(sketches: [Sketch]) -> List<Item> {
  List.filled_by(sketches.size, at => {
    own = sketches[at]
    leader =
      sketches.first_where(other => own.link is not :alone and other.link == own.link) else own
    rate = Money.units(27 - leader.rate)
    Item {
      ..priced("A{at}", Measure.units(own.count * own.scale.thousandths), rate),
      floor: own.below.map(cents => rate - Money.units(cents)),
      ceiling: own.above.map(cents => rate + Money.units(cents)),
      step: if leader.is_coarse { 0.05 } else { 0.01 },
      is_fixed: own.is_fixed,
      link: if own.link is :alone { none } else { own.link.name },
    }
  })
}

fn cell(amount: Money?) -> Text {
  if amount is some(given) { "{given}" } else { "" }
}

// The file that uploads these items, whose texts mustn't need quotes.
pub fn file_of(items: [Item]) -> Text {
  var file = "ref,description,unit,quantity,rate,cost,floor,ceiling,step,fixed,link,section\n"
  for item in items {
    Item { work, rate, cost, floor, ceiling, step, is_fixed, link } = item
    fixed = if is_fixed { "yes" } else { "no" }
    file.add("{work.ref},{work.description},{work.unit},{work.quantity},{rate},")
    file.add("{cell(cost)},{cell(floor)},{cell(ceiling)},{step},{fixed},{link else ""},")
    file.add("{work.section else ""}\n")
  }

  file
}
