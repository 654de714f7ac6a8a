import ./course
import ./game { page_of, race_of }
import ./helpers { Stage, spot }
import ./hex { Cell }
import ./player { game_after, listing }
import ./screens { row_of }

// Before the player next looks, a rival makes one or two moves, as they can in a kilometre's time.
data Turn { seat: Seat, first: Act, second: Act? }
type Seat = Int where 0 <= it < 2
type Act = circle | cross  // `cross` flies into the cloud, or out of it.

// Shows `observe` the stage before and after each turn. The rivals begin next door to cloud a.
fn watch_cloud(cloud: Cell, turns: [Turn], observe: fn(Stage, Stage, Pilot)) {
  next_door = cloud.step(cloud.heading_to(course.home))
  var stage = Stage.new([(cloud, 50)])
  for rival in pilots.rivals() { stage.go(rival, next_door) }
  for turn in turns {
    before = copy stage
    rival = pilots.rivals()[turn.seat]
    for act in [some(turn.first), turn.second].filter_map(act => act) {
      own = stage.view(rival).glider
      if own.status is not :flying { break }
      crossing = own.toward(if own.cell == cloud { next_door } else { cloud }, :cruise)
      stage.fly(rival, if act is :circle { :circle } else { crossing })
    }

    observe(before, stage, rival)
  }
}

test "a gliding player hears once that a cloud is marked, unless they're going there already" {
  var stage = Stage.new([(spot(5, 1), 50), (spot(7, -1), 400)])
  stage.go(:vera, spot(5, 1))
  stage.circle(:vera, 1)
  after_one = copy stage.lookout
  stage.circle(:vera, 1)
  after_two = copy stage.lookout

  elsewhere: Task = :visit(spot(7, -1), :straight)
  expect rival_news(after_one, stage.view(:player), elsewhere) == ["Vera is circling under a."]
  expect rival_news(after_one, stage.view(:player), :visit(spot(5, 1), :straight)).is_empty()

  stage.circle(:vera, 1)
  expect rival_news(after_two, stage.view(:player), elsewhere).is_empty()
}

test "the player hears when a rival gives up on the cloud that they're heading for" {
  (circles, news) =
    each((0, "Vera flies on past a without circling."), (3, "Vera leaves a after only 3 circles."))
  var stage = Stage.new([(spot(5), 50)])
  stage.go(:vera, spot(5))
  stage.circle(:vera, circles)
  before = copy stage.lookout
  stage.go(:vera, spot(6))
  expect rival_news(before, stage.view(:player), :visit(spot(5), :straight)) == [news]
}

test "it's no news when a rival flies back through a cloud that they marked" {
  var stage = Stage.new([(spot(5, 1), 50)])
  stage.go(:vera, spot(5, 1))
  stage.circle(:vera, 3)
  stage.go(:vera, spot(6, 1))
  stage.go(:vera, spot(5, 1))
  before = copy stage.lookout
  stage.go(:vera, spot(4, 1))
  task: Task = each(Task.course, :visit(spot(5, 1), :straight))
  expect rival_news(before, stage.view(:player), task) == []
}

test "whatever the news says of a rival, their own flight bears out" (
  turns: List<Turn>,
  is_target: Bool,
) {
  cloud = spot(3)
  task: Task = if is_target { :visit(cloud, :straight) } else { :course }
  watch_cloud(cloud, turns, (before, after, rival) => {
    own = after.view(rival).glider
    circles = own.circles_in(cloud)
    since = own.log[before.view(rival).glider.log.size - 1..]
    has_left = any i in 1..since.size { since[i - 1].cell == cloud and since[i].cell != cloud }

    var truths = List<Text>()
    if own.cell == cloud and own.is_circling() and own.status is :flying {
      truths.push("{rival.title} is circling under a.")
    }

    if has_left and circles == 0 {
      truths.push("{rival.title} flies on past a without circling.")
    }

    if has_left {
      truths.push("{rival.title} leaves a after only {circles.with_noun("circle")}.")
    }

    for item in rival_news(before.lookout, after.view(:player), task) { expect truths.has(item) }
  })
}

test "wherever the player's cloud is, they hear of the first to pass it and of every short stay" (
  turns: List<Turn>,
) {
  // These are just ahead, far ahead, off to one side and behind.
  cloud = each(spot(3), Cell { q: 19, r: -12 }, Cell { q: 6, r: 0 }, Cell { q: -6, r: 6 })
  watch_cloud(cloud, turns, (before, after, rival) => {
    (was, own) = (before.view(rival).glider, after.view(rival).glider)
    if was.cell != cloud or own.cell == cloud { return }

    circles = own.circles_in(cloud)
    is_first_to_pass = circles == 0 and before.gliders.all(flown => {
      flown.cell == cloud or not flown.felt.has(cloud) or flown.circles_in(cloud) > 0
    })

    is_short_stay = 1 <= circles <= 3 and (was.is_circling() or circles > was.circles_in(cloud))
    news = rival_news(before.lookout, after.view(:player), :visit(cloud, :direct))
    expect news.size == if is_first_to_pass or is_short_stay { 1 } else { 0 }
  })
}

test "the player hears that a rival has turned their cloud down, however far off it is" {
  var game = game_after(12, ["go a", "climb", "circle 12"])
  expect listing(game, "k").km == 31 and not row_of(page_of(game, :clouds), "k").has("Ines")
  reply = game.reply("go k slow")
  expect page_of(game, :clouds).contains("Ines flew on")
  expect reply.contains("* Ines flies on past k without circling.\n") and listing(game, "k").km > 18
}

test "a rival who marks a cloud and leaves within one kilometre isn't said to be circling" {
  var game = game_after(3060, ["go b", "circle 3", "circle 3", "go d slow"])
  reply = game.reply("")
  expect reply.contains("\n  Ines  6 km ahead, gliding ") and reply.contains("Ines circled x2")
  expect reply.starts_with("* Ines leaves e after only 2 circles.\n==")
}

test "a rival who lands under a cloud isn't said to have flown on" {
  var game = game_after(3974, ["go a", "circle 3", "circle 3", "go c", "go c", "", "go e", "go b"])
  reply = game.reply("go h")
  view = race_of(game).player_view()
  bruno = view.lookout.last_seen(:bruno)
  expect bruno.status == :landed and view.chart.cloud_at(bruno.cell)?.letter == "h"
  expect not reply.contains("Bruno flies on past h")
  expect not row_of(page_of(game, :clouds), "h").has("Bruno")
}
