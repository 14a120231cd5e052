import ./samples { in_section, priced }

fn range_of(take items: List<Item>) -> (Money, Money) {
  range = Bill(items).permitted_range()
  (range.lowest, range.highest)
}

const limited = Item { ..priced("A", 10, 5), floor: 4, ceiling: 7 }

test "the range runs from the floors to the ceilings, and a fixed item adds its own amount" {
  fixed = Item { ..priced("B", 1, 100.25), floor: 1, step: 10, is_fixed: true }
  expect range_of([limited, fixed]) == (140.25, 170.25)
  expect Bill([limited, fixed]).total() == 150.25
}

test "a rate with no limits can go from nil to the largest total" {
  expect range_of([priced("A", 999_999_999, 5)]) == (0, max_total)
}

test "linked items take the strictest of their limits" {
  first = Item { ..limited, link: "x" }
  second = Item { ..priced("B", 1, 5), floor: 3, ceiling: 6, link: "x" }
  expect range_of([first, second]) == (44, 66)
  expect range_of([first, Item { ..second, is_fixed: true }]) == (55, 55)
  expect range_of([first, Item { ..second, link: "y" }]) == (43, 76)
}

test "limits are rounded inward to the step" {
  expect range_of([Item { ..limited, floor: 4.01, ceiling: 6.99, step: 0.5 }]) == (45, 65)
}

test "a credit, a nil rate and a rate with no quantity are held" {
  bill = Bill([priced("A", 2, -5), priced("B", 2, 0), priced("C", 0, 5)])
  expect bill.groups.all(group => group.low == group.rate and group.high == group.rate)
}

test "a fault names its item" {
  second = priced("B", 1, 5)
  cases: List<(Item, FaultKind)> = [
    (priced("A", 1, 5), :repeated_ref),
    (Item { ..second, floor: 5.01, is_fixed: true }, :below_floor),
    (Item { ..second, ceiling: 4.99 }, :above_ceiling),
    (Item { ..second, rate: 5.01, link: "x" }, :link_differs),
    (Item { ..second, step: 1, link: "x" }, :link_differs),
    (Item { ..second, floor: 4.5, ceiling: 5.5, step: 2 }, :no_rounded_rate),
    (priced("B", 999_999_999, 20_000), :too_large),
    (priced("B", 999_999_999, -20_000), :too_large),
    (Item { ..priced("B", 999_999_999, 1), cost: 20_000 }, :too_large),
    (Item { ..priced("B", 999_999_999, 1), floor: 1, step: 9_000_000_000 }, :too_large),
  ]

  for (item, kind) in cases {
    _ = Bill([Item { ..limited, link: "x" }, item]) catch fault {
      expect fault == Fault { ref: item.work.ref, kind }
      continue
    }

    panic("{kind} wasn't found")
  }
}

// The items are A0, A1 and so on, in these sections.
fn section_fault(names: [Str]) -> Fault? {
  items = List.filled_by(names.size, at => in_section(Label.of(names[at]), priced("A{at}", 1, 5)))
  _ = Bill(items) catch fault { return fault }
  none
}

test "the first item that lacks a section or splits one is named" {
  expect section_fault(["", "", "a"]) == Fault { ref: "A0", kind: :missing_section }
  expect section_fault(["a", "", "b", "a"]) == Fault { ref: "A1", kind: :missing_section }
  expect section_fault(["a", "b", "a", ""]) == Fault { ref: "A2", kind: :split_section }
  expect section_fault(["a", "a", "b", "A"]) is none
  expect section_fault(["", ""]) is none
}
