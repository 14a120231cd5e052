import ./samples { in_section, priced }

const hall = in_section("Buildings", Item { ..priced("Hall", 1, 500), step: 100 })
const dig = in_section("Earthworks", priced("Dig", 40, 500))

// Hall takes the remainder, from the estimator's own rates.
fn balanced(items: [Item], remainder: Money, named: [Str] = []) -> List<Rate> {
  var rates = items.map(item => item.rate)
  targets = named.map(section => SectionTarget { section, target: 500 })
  _ = add_remainder(items, targets, "Hall", remainder, edit rates)
  rates
}

fn obstacle_to(items: [Item], remainder: Money, named: [Str] = []) -> Obstacle? {
  _ = balanced(items, remainder, named) catch CannotBalance(refused) { return refused.obstacle }
  none
}

test "a lump sum takes a remainder of either sign, whatever its step and allowance" {
  expect balanced([dig, hall], 7.25) == [500, 507.25]
  expect balanced([dig, hall], -499.99) == [500, 0.01]
  expect balanced([dig, hall], 0) == [500, 500]
  expect balanced([dig], 0) fails UnknownRef { ref: "Hall" }
}

test "only a lump sum that's free to move alone will do, even if nothing is left over" {
  left = Money.units(each(-1, 0, 1))
  for thousandths in [0, 999, 1001, 2000] {
    expect obstacle_to([priced("Hall", money.Measure.units(thousandths), 500)], left)
      == :not_lump_sum
  }

  expect obstacle_to([Item { ..hall, is_fixed: true }], left) == :fixed
  expect obstacle_to([Item { ..hall, rate: 0 }], left) == :credit_or_nil
  expect obstacle_to([Item { ..hall, rate: -0.01 }], left) == :credit_or_nil
  expect obstacle_to([dig, hall], left, ["Earthworks", "Buildings"]) == :in_named_section
  expect obstacle_to([dig, hall], left, ["Earthworks"]) is none

  linked = Item { ..hall, link: "x" }
  expect obstacle_to([linked, Item { ..priced("Spare", 0, 500), link: "x" }], left) == :linked
  expect obstacle_to([linked, Item { ..dig, link: "X" }], left) is none
}

test "the rate may reach its own limits, though they're off its step, but not pass them" {
  limited = [Item { ..hall, floor: 450, ceiling: 520 }]
  expect balanced(limited, -50) == [450] and obstacle_to(limited, -50.01) == :below_floor
  expect balanced(limited, 20) == [520] and obstacle_to(limited, 20.01) == :above_ceiling

  open = [each(hall, Item { ..hall, floor: -100 })]
  expect balanced(open, -500) == [0] and obstacle_to(open, -500.01) == :negative
  expect balanced(open, 9_999_999_499.99) == [money.max_rate]
  expect obstacle_to(open, 9_999_999_500) == :too_large
}
