import ./samples { priced }

test "each line is rounded before the lines are added" {
  items = [priced("A", 0.5, 1), priced("B", 0.5, 1), priced("C", 2, -1)]
  schedule = Schedule(items, [10.01, 10.01, -1], 8)
  expect schedule.lines.map(line => line.amount) == [5.01, 5.01, -2]
  expect schedule.subtotal == 8.02 and schedule.remainder == -0.02
}
