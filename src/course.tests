test "the course line runs through each turnpoint and back home" {
  cells = line()
  expect cells.size == 81
  expect [cells[12], cells[34], cells[46]] == [Leg.mill.end, Leg.abbey.end, Leg.lake.end]
  expect cells[0] == home and cells[80] == home
}

expect Leg.mill.to_go(home) == 80
expect Leg.finish.to_go(home) == 0
expect Leg.abbey.to_go(Cell { q: 20, r: -10 }) == 14 + 46

expect Leg.mill.route(home, Cell { q: 7, r: -5 }) == Route { km: 7, detour: 2 }

expect Leg.mill.route(home, Cell { q: 17, r: -12 })
  == Route { km: 17, detour: 0, turns_first: true }

expect Leg.finish.route(Cell { q: 10, r: 0 }, Cell { q: 13, r: 0 }) == Route { km: 3, detour: 6 }
