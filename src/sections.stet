// The sections of a bill, and which items are in each.
import json { Json }
import ./item { Item }
import ./money { Money }
import ./permitted

pub data SectionTarget { section: Text, target: Money }
pub SectionTarget is Json

// The positions of each section's items, with the sections in the bill's order.
pub fn places_by_name(items: [Item]) -> Map<Text, List<Int>> {
  claim every name: Text {
    result.has(name) == any item in items { item.is_in(name) }
  }

  claim every name, places in result { places == permitted.section_places(items, name) }

  var found = Map<Text, List<Int>>()
  for at, item in items {
    invariant every name: Text {
      found.has(name) == any i in 0..at { items[i].is_in(name) }
    }

    invariant every name: Text {
      (found.get(name) else []) == range_list(0, at).filter(i => items[i].is_in(name))
    }

    if item.work.section is some(name) { found.get_or_insert(name, []).push(at) }
  }

  found
}

// Returns the position of the first item that's missing a section, or that splits one.
pub fn first_misplaced(items: [Item]) -> Size? {
  claim if result is some(at) { at < items.size and is_misplaced(items, at) }
  claim every i in 0..(result else items.size) { not is_misplaced(items, i) }

  if items.all(item => item.work.section is none) { return none }

  var begun = Set<Text>()
  for at, item in items {
    invariant every name: Text {
      begun.has(name) == any i in 0..at { items[i].is_in(name) }
    }

    name = item.work.section else return at
    if begun.has(name) and items[at - 1].work.section != name { return at }
    begun.add(name)
  }

  none
}

pub spec fn is_misplaced(items: [Item], i: Int) -> Bool {
  name = items[i].work.section else return any other in items { other.work.section is not none }
  i > 0 and not items[i - 1].is_in(name) and any j in 0..i { items[j].is_in(name) }
}

// Every item has a section, or none has, and each section's items are together.
pub spec fn are_whole(items: [Item]) -> Bool {
  opaque

  every i in 0..items.size { not is_misplaced(items, i) }
}
