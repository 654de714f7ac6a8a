import ./course
import ./helpers { Stage, day_with, spot }
import ./hex { Cell }
import ./pilots

test "a visit stops for lift on the way, but not for a dead cloud" {
  var race = Race.new(day_with([(spot(2), 50), (spot(4), 300), (spot(9), 0)]))
  task: Task = :visit(spot(9), :straight)
  expect fly(edit race, task, :cruise)
    == Outcome { news: ["You fly into a thermal of +2.0 m/s on the way."], rest: task }
  expect fly(edit race, task, :cruise)
    == Outcome { news: ["Ines flies on past c without circling."], rest: task }
  expect fly(edit race, task, :cruise) == Outcome { news: [], rest: none }
  expect race.player.cell == spot(9)
  expect fly(edit race, task, :cruise) fails Refusal { reason: "You're already there." }
  expect fly(edit race, :climb(120_000), :cruise) fails Refusal { .. }
  expect race.player.clock == 270
}

test "a visit rounds a turnpoint that's on the way, unless it's direct" {
  cloud = Cell { q: 15, r: -11 }
  var race = Race.new(day_with([(cloud, 300)]))
  (way, leg) =
    each((listed_way(race.player, cloud), course.Leg.abbey), (Way.direct, course.Leg.mill))
  _ = fly(edit race, :visit(cloud, way), :cruise)
  expect race.player.cell == cloud and race.player.leg == leg
}

test "endless circling stops at cloudbase, or else with a warning and then on the ground" {
  var race = Race.new(day_with([(spot(1), 400)]))
  expect fly(edit race, :circle(1000), :cruise)
    == Outcome { news: ["You're getting low."], rest: :circle(962) }
  _ = fly(edit race, :visit(spot(1), :straight), :cruise)
  expect fly(edit race, :circle(Int.max_value()), :cruise)
    == Outcome { news: ["You're at cloudbase."], rest: none }
  _ = fly(edit race, :course, :cruise)
  while race.player.status is :flying { _ = fly(edit race, :circle(Int.max_value()), :cruise) }
  expect race.player.status == :landed
}

// Returns a race in which the player has just reached a strong thermal 25 km from home.
fn last_thermal(sinks: [Cell]) -> Race {
  var day = day_with([])
  for cell in course.line()[1..=55] { day.sky.thermals[cell] = 400 }
  day.sky.sinks.extend(sinks)
  var race = Race.new(day)
  while race.player.to_go() > 25 { race.fly(final_glide.next_move(race.player, :slow)) }
  race
}

test "a climb pauses as home comes in reach, and the glide that follows gets there" {
  var race = last_thermal([])
  expect fly(edit race, :climb(120_000), :cruise).news
    == ["Home is now reachable at cruise, in still air."]
  _ = fly(edit race, :course, :cruise)
  expect race.player.status == :finished and race.player.height == 1000
}

test "the player is told as soon as sinking air spoils a final glide" {
  var race = last_thermal([Cell { q: 20, r: 0 }])
  _ = fly(edit race, :climb(120_000), :cruise)
  expect fly(edit race, :course, :cruise).news
    == ["Home is no longer reachable at cruise, in still air."]
  expect race.player.to_go() == 20
  _ = fly(edit race, :course, :slow)
  expect race.player.status == :finished
}

test "a gliding player hears once that a cloud is marked, unless they're going there already" {
  var stage = Stage.new([(spot(5, 1), 50), (spot(7, -1), 400)])
  stage.go(:vera, spot(5, 1))
  stage.circle(:vera, 1)
  after_one = copy stage.lookout
  stage.circle(:vera, 1)
  after_two = copy stage.lookout

  elsewhere: Task = :visit(spot(7, -1), :straight)
  expect rival_news(after_one, stage.view(:player), elsewhere) == ["Vera is circling under a."]
  expect rival_news(after_one, stage.view(:player), :visit(spot(5, 1), :straight)).is_empty()

  stage.circle(:vera, 1)
  expect rival_news(after_two, stage.view(:player), elsewhere).is_empty()
}

test "the player hears when a rival gives up on the cloud that they're heading for" {
  (circles, news) =
    each((0, "Vera flies on past a without circling."), (3, "Vera leaves a after only 3 circles."))
  var stage = Stage.new([(spot(5), 50)])
  stage.go(:vera, spot(5))
  stage.circle(:vera, circles)
  before = copy stage.lookout
  stage.go(:vera, spot(6))
  expect rival_news(before, stage.view(:player), :visit(spot(5), :straight)) == [news]
}

test "it's no news when a rival flies back through a cloud that they marked" {
  var stage = Stage.new([(spot(5, 1), 50)])
  stage.go(:vera, spot(5, 1))
  stage.circle(:vera, 3)
  stage.go(:vera, spot(6, 1))
  stage.go(:vera, spot(5, 1))
  before = copy stage.lookout
  stage.go(:vera, spot(4, 1))
  task: Task = each(Task.course, :visit(spot(5, 1), :straight))
  expect rival_news(before, stage.view(:player), task) == []
}

// Before the player next looks, a rival makes one or two moves, as they can in a kilometre's time.
data Turn { seat: Seat, first: Act, second: Act? }
type Seat = Int where 0 <= it < 2
type Act = circle | cross  // `cross` flies into the cloud, or out of it.

// Shows `observe` the stage before and after each turn. The rivals begin next door to cloud a.
fn watch_cloud(cloud: Cell, turns: [Turn], observe: fn(Stage, Stage, pilots.Pilot)) {
  next_door = cloud.step(cloud.heading_to(course.home))
  var stage = Stage.new([(cloud, 50)])
  for rival in pilots.rivals() { stage.go(rival, next_door) }
  for turn in turns {
    before = copy stage
    rival = pilots.rivals()[turn.seat]
    for act in [some(turn.first), turn.second].filter_map(act => act) {
      own = stage.view(rival).glider
      if own.status is not :flying { break }
      crossing = own.toward(if own.cell == cloud { next_door } else { cloud }, :cruise)
      stage.fly(rival, if act is :circle { :circle } else { crossing })
    }

    observe(before, stage, rival)
  }
}

test "whatever the news says of a rival, their own flight bears out" (
  turns: List<Turn>,
  is_target: Bool,
) {
  cloud = spot(3)
  task: Task = if is_target { :visit(cloud, :straight) } else { :course }
  watch_cloud(cloud, turns, (before, after, rival) => {
    own = after.view(rival).glider
    circles = own.circles_in(cloud)
    since = own.log[before.view(rival).glider.log.size - 1..]
    has_left = any i in 1..since.size { since[i - 1].cell == cloud and since[i].cell != cloud }

    var truths = List<Text>()
    if own.cell == cloud and own.is_circling() and own.status is :flying {
      truths.push("{rival.title} is circling under a.")
    }

    if has_left and circles == 0 {
      truths.push("{rival.title} flies on past a without circling.")
    }

    if has_left {
      truths.push("{rival.title} leaves a after only {circles.with_noun("circle")}.")
    }

    for item in rival_news(before.lookout, after.view(:player), task) { expect truths.has(item) }
  })
}

test "wherever the player's cloud is, they hear of the first to pass it and of every short stay" (
  turns: List<Turn>,
) {
  // These are just ahead, far ahead, off to one side and behind.
  cloud = each(spot(3), Cell { q: 19, r: -12 }, Cell { q: 6, r: 0 }, Cell { q: -6, r: 6 })
  watch_cloud(cloud, turns, (before, after, rival) => {
    (was, own) = (before.view(rival).glider, after.view(rival).glider)
    if was.cell != cloud or own.cell == cloud { return }

    circles = own.circles_in(cloud)
    is_first_to_pass = circles == 0 and before.gliders.all(flown => {
      flown.cell == cloud or not flown.felt.has(cloud) or flown.circles_in(cloud) > 0
    })

    is_short_stay = 1 <= circles <= 3 and (was.is_circling() or circles > was.circles_in(cloud))
    news = rival_news(before.lookout, after.view(:player), :visit(cloud, :direct))
    expect news.size == if is_first_to_pass or is_short_stay { 1 } else { 0 }
  })
}
