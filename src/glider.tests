const next_door = Cell { q: 1, r: 0 }

expect Speed.all.map(speed => speed.loss()) == [3200, 4200, 6000]

test "a thermal is felt on entering it, and circling there climbs to cloudbase and no further" {
  weather = Sky { thermals: Map.of_pairs([(next_door, 400)]) }
  var glider = Glider.new()
  expect glider.felt.is_empty()

  glider.fly(:glide(:east, :cruise), weather)
  expect glider.height == 100_000 - 4200 + 80 * 30
  expect glider.climb_here() == 300 and not glider.is_circling()

  for _ in 0..4 { glider.fly(:circle, weather) }
  expect glider.height == 98_200 + 4 * 6000 and glider.clock == 110 and glider.is_circling()

  glider.fly(:circle, weather)
  expect glider.height == 122_200 - 2000
}

test "circling in still air ends on the ground" {
  var glider = Glider.new()
  while glider.status is :flying { glider.fly(:circle, Sky {}) }
  expect glider.status == :landed and glider.log.size == 50
}

test "in sinking air, slow and cruise cost the same, and fast costs more" {
  (speed, loss) = each((Speed.slow, 7200), (Speed.cruise, 7200), (Speed.fast, 8400))
  var glider = Glider.new()
  glider.fly(:glide(:east, speed), Sky { sinks: Set.of([next_door]) })
  expect glider.height == 100_000 - loss
}

test "a turnpoint doesn't count out of order" {
  lake = Leg.lake.end
  weather = Sky { thermals: Map.of(course.line(), cell => (cell, 400)) }
  var glider = Glider.new()
  while glider.cell != lake { glider.fly(glider.toward(lake, :slow), weather) }
  expect glider.leg == :mill

  while glider.cell != course.home { glider.fly(glider.toward(course.home, :slow), weather) }
  expect glider.status == :flying and glider.to_go() == 80

  while glider.status is :flying { glider.fly(glider.toward(glider.leg.end, :slow), weather) }
  expect glider.status == :finished and glider.log.size == 34 + 34 + 80
}
