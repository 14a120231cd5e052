// An estimator's changes to how far the rates of an uploaded bill may move.
import json { Json }
import ./item { has_unique_refs, Item }
import ./money { Rate }
import ./trimming { MarkRef }

// A field that's left out stays as it is, and a null removes a floor or a ceiling.
pub data Mark { ref: MarkRef, fixed: Bool? = none, floor: Rate?? = none, ceiling: Rate?? = none }
pub Mark is Json

pub fn Mark.trimmed(self) -> Mark { Mark { ..self, ref: trimming.in_mark(@ref) } }

pub data UnknownRef { ref: Text }

pub fn applied(take items: List<Item>, marks: [Mark]) -> List<Item> {
  claim succeeds == every mark in marks {
    any item in old items { item.work.ref == mark.ref }
  }

  claim if succeeds and has_unique_refs(old items) {
    result.size == (old items).size
      and every i, item in result { item == marked((old items)[i], marks) }
  }

  spec unmarked = items
  var position_of = Map<Text, Size>()
  for at, item in items {
    invariant every ref, position in position_of {
      position < at and items[position].work.ref == ref
    }

    invariant every i in 0..at { position_of.has(items[i].work.ref) }

    position_of[item.work.ref] = at
  }

  for done, mark in marks {
    invariant items.size == unmarked.size
    invariant every k in 0..done { position_of.has(marks[k].ref) }
    invariant if has_unique_refs(unmarked) {
      every i, item in items { item == marked(unmarked[i], marks[..done]) }
    }

    at = position_of.get(mark.ref) else fail UnknownRef { ref: mark.ref }
    if mark.fixed is some(is_fixed) { items[at].is_fixed = is_fixed }
    if mark.floor is some(floor) { items[at].floor = floor }
    if mark.ceiling is some(ceiling) { items[at].ceiling = ceiling }
  }

  items
}

// Each field has the value from the last of the item's marks that gives one.
spec fn marked(item: Item, marks: [Mark]) -> Item {
  last = marks.last() else return item
  earlier = marked(item, marks[..marks.size - 1])
  if last.ref != item.work.ref { return earlier }
  Item {
    ..earlier,
    is_fixed: last.fixed else earlier.is_fixed,
    floor: last.floor else earlier.floor,
    ceiling: last.ceiling else earlier.ceiling,
  }
}
