import ./course
import ./helpers { day_with, spot }
import ./hex { Cell }

// Returns a race in which the player has just reached a strong thermal 25 km from home.
fn last_thermal(sinks: [Cell]) -> Race {
  var day = day_with([])
  for cell in course.line()[1..=55] { day.sky.thermals[cell] = 400 }
  day.sky.sinks.extend(sinks)
  var race = Race.new(day)
  while race.player.to_go() > 25 { race.fly(final_glide.next_move(race.player, :slow)) }
  race
}

test "a visit stops for lift on the way, but not for a dead cloud" {
  var race = Race.new(day_with([(spot(2), 50), (spot(4), 300), (spot(9), 0)]))
  task: Task = :visit(spot(9), :straight)
  expect fly(edit race, task, :cruise)
    == Progress { news: ["You fly into a thermal of +2.0 m/s on the way."], rest: task }
  expect fly(edit race, task, :cruise)
    == Progress { news: ["Ines flies on past c without circling."], rest: task }
  expect fly(edit race, task, :cruise) == Progress { news: [], rest: none }
  expect race.player.cell == spot(9)
  expect fly(edit race, task, :cruise) fails Refusal { reason: "You're already there." }
  expect fly(edit race, :climb(120_000), :cruise) fails Refusal { .. }
  expect race.player.clock == 270
}

test "a visit rounds a turnpoint that's on the way, unless it's direct" {
  cloud = Cell { q: 15, r: -11 }
  var race = Race.new(day_with([(cloud, 300)]))
  (way, leg) =
    each((listed_way(race.player, cloud), course.Leg.abbey), (Way.direct, course.Leg.mill))
  _ = fly(edit race, :visit(cloud, way), :cruise)
  expect race.player.cell == cloud and race.player.leg == leg
}

test "endless circling stops at cloudbase, or else with a warning and then on the ground" {
  var race = Race.new(day_with([(spot(1), 400)]))
  expect fly(edit race, :circle(1000), :cruise)
    == Progress { news: ["You're getting low."], rest: :circle(962) }
  _ = fly(edit race, :visit(spot(1), :straight), :cruise)
  expect fly(edit race, :circle(Int.max_value()), :cruise)
    == Progress { news: ["You're at cloudbase."], rest: none }
  _ = fly(edit race, :course, :cruise)
  while race.player.status is :flying { _ = fly(edit race, :circle(Int.max_value()), :cruise) }
  expect race.player.status == :landed
}

test "a climb pauses as home comes in reach, and the glide that follows gets there" {
  var race = last_thermal([])
  expect fly(edit race, :climb(120_000), :cruise).news
    == ["Home is now reachable at cruise, in still air."]
  _ = fly(edit race, :course, :cruise)
  expect race.player.status == :finished and race.player.height == 1000
}

test "the player is told as soon as sinking air spoils a final glide" {
  var race = last_thermal([Cell { q: 20, r: 0 }])
  _ = fly(edit race, :climb(120_000), :cruise)
  expect fly(edit race, :course, :cruise).news
    == ["Home is no longer reachable at cruise, in still air."]
  expect race.player.to_go() == 20
  _ = fly(edit race, :course, :slow)
  expect race.player.status == :finished
}
