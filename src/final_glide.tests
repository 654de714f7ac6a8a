import ./course

// Returns a glider that has followed the course under thermals until `to_go` km are left.
fn glider_with(to_go: Int) -> Glider {
  street = Sky { thermals: Map.of(course.line(), cell => (cell, 400)) }
  var flown = Glider.new()
  while flown.to_go() > to_go { flown.fly(next_move(flown, :slow), street) }
  flown
}

test "the report counts the way around the turnpoints, although home is close" {
  expect report(Glider.new(), :slow) == :short(80 * 3200 - 100_000)
}

test "the report depends on the speed" {
  high = glider_with(20)
  expect high.height == 100_000
  expect report(high, :slow) == :reachable(36_000)
  expect report(high, :cruise) == :reachable(16_000)
  expect report(high, :fast) == :short(20_000)
}

test "a glide that would meet the ground at the finish line isn't reachable" {
  var flown = glider_with(20)
  for _ in 0..8 { flown.fly(:circle, Sky {}) }
  expect report(flown, :cruise) == :short(0)
  expect keeps_its_promise(flown, :cruise, Sky {})
}

test "sinking air can spoil a reachable glide" {
  var flown = glider_with(20)
  sinking = Sky { sinks: Set.of(course.line()) }
  while flown.status is :flying { flown.fly(next_move(flown, :cruise), sinking) }
  expect flown.status == :landed
}
