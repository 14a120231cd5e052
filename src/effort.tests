// The search's work has to grow with the bill, and not with the number of steps that it takes. In a
// test, CPU time is counted in calls and loop passes, so it's the same on every machine.
import tasks
import ./adjust
import ./bill { Bill }
import ./item { Item }
import ./money { Measure, Money, Rate }
import ./parts
import ./samples { in_section, items_of, priced, Sketch, Small }
import ./schedule { Schedule }
import ./sections { SectionTarget }

// A route gets 10 s, and a bill may have 50,000 items.
const time_per_item = 200us

fn remainder_in_good_time(items: [Item], change: Money) -> Money {
  bill = Bill(items)
  target = bill.total() + change
  limits = tasks.Limits { cpu: :total(time_per_item * items.size) }
  rates = tasks.isolated(limits: limits, () => adjust.to_target(bill, target))
  Schedule(items, rates, target).remainder
}

// None of these can take up a small change, since a step of the only movable one is worth too much.
fn unhelpful_items(count: Int) -> List<Item> {
  fixed = List.filled_by(count, n => Item { ..priced("F{n}", 1, 10), is_fixed: true })
  fixed + [priced("A", 100_000_000, 1)]
}

// One rate for a whole unit and many slivers, so most of its steps are worth just a cent.
fn slivers(link: Str, count: Int, thousandths: Int, rate: Rate) -> List<Item> {
  List.filled_by(count + 1, n => {
    quantity = Measure.units(if n == 0 { 1000 } else { thousandths })
    Item { ..priced("{link}-{n}", quantity, rate), link }
  })
}

test "a difference that takes hundreds of steps is worked down in good time" {
  expect remainder_in_good_time(unhelpful_items(500) + slivers("S", 500, 1, 255.01), 4.90) == 0

  // This rate's share is 5.04, so it stops at 5.14.
  expect remainder_in_good_time(unhelpful_items(500) + slivers("S", 500, 1, 5.01), 4.90) == 4.77
}

test "a difference that takes a step of each of many rates is worked down in good time" {
  var items = unhelpful_items(3000)
  for n in 0..60 {
    items += slivers("S{n}", 60, 1, 5.01).map(item => Item { ..item, ceiling: 5.02 })
  }

  expect remainder_in_good_time(items, 0.60) == 0
}

data LinkSketch { count: u8, thousandths: Small, rate: u16 }

test "any bill of linked slivers is adjusted in good time" (
  links: List<LinkSketch>,
  others: List<Sketch>,
  part: i8,
) {
  var items = unhelpful_items(300)
    + items_of(others.first_items(3).map(sketch => Sketch { ..sketch, is_coarse: false }))
  for at, link in links.first_items(3) {
    items += slivers("S{at}", link.count, link.thousandths, Money.units(Int(link.rate) + 1))
  }

  change = Money.units(Int(part) * 2)
  expect remainder_in_good_time(items, change).abs() <= change.abs()
}

test "thousands of sections are priced in good time, though one link runs through them all" {
  items = List.filled_by(6000, n => {
    in_section("S{n / 2}", Item {
      ..priced("A{n}", 1, 1),
      link: if n % 2 == 0 { "x" } else { none },
    })
  })

  targets = List.filled_by(3000, n => SectionTarget { section: "S{n}", target: 1.90 })
  bill = Bill(items)
  limits = tasks.Limits { cpu: :total(time_per_item * items.size) }
  rates = tasks.isolated(limits: limits, () => parts.to_targets(bill, 5700, targets))
  expect rates.chunks(2).all(pair => pair == [1, 0.90])
}
