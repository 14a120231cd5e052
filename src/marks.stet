// An estimator's changes to how far the rates of an uploaded bill may move.
import json { Json }
import ./item { Item, Label }
import ./money { Rate }

// A field that's left out stays as it is, and a null removes a floor or a ceiling.
pub data Mark { ref: Label, fixed: Bool? = none, floor: Rate?? = none, ceiling: Rate?? = none }
pub Mark is Json

pub data UnknownRef { ref: Label }

pub fn applied(take items: List<Item>, marks: [Mark]) -> List<Item> {
  var position_of = Map<Text, Size>()
  for at, item in items { position_of[item.work.ref] = at }

  for mark in marks {
    at = position_of.get(mark.ref) else fail UnknownRef { ref: mark.ref }
    if mark.fixed is some(is_fixed) { items[at].is_fixed = is_fixed }
    if mark.floor is some(floor) { items[at].floor = floor }
    if mark.ceiling is some(ceiling) { items[at].ceiling = ceiling }
  }

  items
}
