// A part of a bill is some of its items, which are priced as a bill by themselves.
import ./bill { Bill }
import ./item { Item }
import ./permitted

// The bill of just the items at `places`.
pub fn of(whole: Bill, places: [Int]) -> Bill {
  proved require permitted.are_places(whole.items, places)
  claim result.items == permitted.part_items(whole.items, places)

  var inside = Map<Int, Int>()
  for at in places { inside.increment(whole.group_of[at]) }

  items = places.map(at => {
    (item, group) = (whole.items[at], whole.group_of[at])
    is_linked_outside = inside[group] < whole.groups[group].quantities.size
    Item { ..item, is_fixed: item.is_fixed or is_linked_outside }
  })

  Bill(items) catch _ { panic("a part of a sound bill is sound") }
}
