test "distance is the fewest steps, as found by flooding the grid" {
  start = Cell { q: 2, r: -3 }
  var reached = Set.of([start])
  for steps in 1..=6 {
    for cell in reached.keys() {
      for heading in Heading.all {
        neighbour = cell.step(heading)
        if reached.has(neighbour) { continue }
        expect start.distance(neighbour) == steps
        _ = reached.add(neighbour)
      }
    }
  }

  expect reached.size == 127
}

expect Cell { q: 0, r: 0 }.heading_to(Cell { q: 9, r: -1 }) == :east
expect Cell { q: 0, r: 0 }.heading_to(Cell { q: 9, r: -8 }) == :north_east
