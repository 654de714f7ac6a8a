test "the course line runs through each turnpoint and back home" {
  cells = line()
  expect cells.size == 81
  expect [cells[12], cells[34], cells[46]] == [Leg.mill.end, Leg.abbey.end, Leg.lake.end]
  expect cells[0] == home and cells[80] == home
}

expect Leg.mill.to_go(home) == 80
expect Leg.finish.to_go(home) == 0
expect Leg.abbey.to_go(Cell { q: 20, r: -10 }) == 14 + 46
