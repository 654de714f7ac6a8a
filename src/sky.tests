test "every day has 26 separate clouds near the course, with no long wait for a good one" (
  seed: Int,
) {
  day = Day.new(seed)
  clouds = day.chart.clouds
  expect clouds.map(cloud => copy cloud.letter).join("") == "abcdefghijklmnopqrstuvwxyz"
  expect day.sky.thermals.size == 26
  expect clouds.all(cloud => course.line().any(cell => cell.distance(cloud.cell) <= 2))

  lifts = clouds.filter_map(cloud => day.sky.thermals.get(cloud.cell))
  expect lifts.count(lift => lift >= 400) == 6
  for first in 0..=21 { expect lifts[first..first + 5].any(lift => lift >= 250) }
}

test "a seed always gives the same day, and the next seed gives another" {
  expect Day.new(7) == Day.new(7)
  expect Day.new(7) != Day.new(8)
}

test "a thermal stops at cloudbase, and pushes aside any sinking air" {
  core = Cell { q: 1, r: 0 }
  edge = Cell { q: 2, r: 0 }
  sky = Sky { thermals: Map.of_pairs([(core, 300)]), sinks: Set.of([core, edge]) }
  expect sky.air(core, 119_999, true) == 300
  expect sky.air(core, 119_999, false) == 60
  expect sky.air(core, 120_000, true) == 0
  expect sky.air(edge, 130_000, false) == -100
  expect sky.air(course.home, 50_000, true) == 0
}

test "the first pair of clouds lies on either side of the first leg" (seed: Int) {
  clouds = Day.new(seed).chart.clouds
  expect clouds[0].cell.q + clouds[0].cell.r < 0 < clouds[1].cell.q + clouds[1].cell.r
}
