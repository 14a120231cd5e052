// Items and bills for tests.
import ./item { Item, Label, Work }
import ./money { Measure, Money, Quantity, Rate }

pub fn priced(ref: Label, quantity: Quantity, rate: Rate) -> Item {
  Item { work: Work { ref, description: "Work", unit: "m", quantity }, rate }
}

pub fn in_section(section: Label?, item: Item) -> Item {
  Item { ..item, work: Work { ..item.work, section } }
}

pub type Small = Int where 0 <= it <= 30
pub type Link = alone | first | second

pub table Scale | thousandths: Int {
  whole         | 1000
  tiny          | 7
  uneven        | 375
  large         | 41_500
}

// The makings of an item. Its limits are distances from its rate, so that they always fit it,
// and none leaves a limit blank.
pub data Sketch {
  count: Small,
  scale: Scale,
  rate: Small,
  below: Small?,
  above: Small?,
  is_coarse: Bool,
  is_fixed: Bool,
  link: Link,
}

pub fn items_of(sketches: [Sketch]) -> List<Item> {
  List.filled_by(sketches.size, at => {
    own = sketches[at]
    leader =
      sketches.first_where(other => own.link is not :alone and other.link == own.link) else own
    rate = Money.units(27 - leader.rate)
    Item {
      ..priced("A{at}", Measure.units(own.count * own.scale.thousandths), rate),
      floor: own.below.map(cents => rate - Money.units(cents)),
      ceiling: own.above.map(cents => rate + Money.units(cents)),
      step: if leader.is_coarse { 0.05 } else { 0.01 },
      is_fixed: own.is_fixed,
      link: if own.link is :alone { none } else { own.link.name },
    }
  })
}

fn cell(amount: Money?) -> Text {
  if amount is some(given) { "{given}" } else { "" }
}

// The file that uploads these items, whose texts mustn't need quotes.
pub fn file_of(items: [Item]) -> Text {
  var file = "ref,description,unit,quantity,rate,cost,floor,ceiling,step,fixed,link,section\n"
  for item in items {
    Item { work, rate, cost, floor, ceiling, step, is_fixed, link } = item
    fixed = if is_fixed { "yes" } else { "no" }
    file.add("{work.ref},{work.description},{work.unit},{work.quantity},{rate},")
    file.add("{cell(cost)},{cell(floor)},{cell(ceiling)},{step},{fixed},{link else ""},")
    file.add("{work.section else ""}\n")
  }

  file
}

// It comes to 27,150.00, costs 23,250.00, and may be bid at 24,175.00 to 31,000.00.
pub const road_bill = """
  ref,description,unit,quantity,rate,cost,floor,ceiling,step,fixed,link
  A1,Site set-up,sum,1,5000,4200,4500,6000,,,
  B1,"Excavate, north",m3,1200,8.50,7,7.25,10,,,dig
  B2,"Excavate, south",m3,300,8.50,7,7.25,10,,,dig
  C1,Concrete,m3,40,110,88.75,95,125,0.50,,
  P1,Provisional sum,sum,1,5000,5000,,,,yes,
  """

// The road bill, but with costs that any permitted bid would fall short of.
pub const costly_road_bill: Text = road_bill.replace("8.50,7,", "8.50,17,")

pub const sectioned_bill = """
  section,ref,description,unit,quantity,rate,cost,floor,ceiling,step,fixed,link
  Prelims,A1,Site set-up,sum,1,5000,4200,4500,6000,,,
  Prelims,A2,Provisional sum,sum,1,5000,5000,,,,yes,
  Earthworks,B1,Excavate,m3,1200,8.50,7,7.25,10,,,dig
  Earthworks,B2,Fill,m3,500,20,16,16,25,,,
  Drainage,C1,Excavate,m3,300,8.50,7,7.25,10,,,dig
  Drainage,C2,Concrete,m3,40,110,88.75,95,125,0.50,,
  """

pub const depot_bill = """
  ref,description,unit,quantity,rate,cost,step
  A1,Site set-up,sum,1,20000,16000,100
  B1,Excavate,m3,1200,8.50,7,0.05
  C1,Concrete,m3,40,110,88.75,0.50
  """

pub const hall_bill = """
  section,ref,description,unit,quantity,rate,cost,step
  Earthworks,Dig,Excavate,m3,1000000,1,0.80,
  Buildings,Hall,Sports hall,sum,1,50000,40000,
  """

pub fn excavation(north_link: Label, south_link: Label) -> List<Item> {
  [
    Item { ..priced("B1", 1200, 8.50), floor: 8.40, link: north_link },
    Item { ..priced("B2", 300, 8.50), link: south_link },
    priced("C1", 40, 110),
  ]
}

// The strip's rate is less than its step.
pub const strip = Item { ..priced("Strip", 100_000, 0.40), step: 1 }
pub const hall = Item { ..priced("Hall", 1, 200_000), step: 1 }
