// The conversation itself: refusals, interruptions and the empty line.
import ./player { Typed, game_after, high_under_m }

// The tests in other files reach a Game's private parts through these.
pub fn game_of(take race: Race, speed: Speed = :cruise) -> Game { Game { race, speed } }
pub fn with_race(game: Game, take race: Race) -> Game { Game { ..game, race } }
pub fn race_of(game: Game) -> read Race { game.race }
pub fn speed_of(game: Game) -> Speed { game.speed }
pub fn page_of(game: Game, page: Page) -> Text { game.page(page) }
pub fn is_interrupted(game: Game) -> Bool { game.interrupted is not none }
pub fn fly_task(edit game: Game, task: Task) -> Text { game.fly(task, game.speed) }

const plain_prompt = "Your order? (go LETTER, climb, circle, course, map, help)"

test "whatever is typed, the game asks for an order until it's over" (
  seed: Int,
  lines: List<Typed>,
) {
  var game = Game.new(seed)
  for typed in lines {
    if game.is_over { return }
    reply = game.reply(typed.line())
    expect reply.contains("Your order?") == not game.is_over
  }
}

test "a page or a refused order changes nothing" {
  var game = Game.new(1)
  before = copy game
  _ = game.reply(
    each("look", "map", "clouds", "marks", "log", "rules", "help", "", "climb", "go", "go a warp")
  )
  expect game == before
}

test "an order that's mistyped, or can't be flown from the start, is told why" {
  (line, reason) = each(
    ("climb", "You can't climb here, though you can circle."),
    ("go 7", "Name a cloud by its letter, as in: go c"),
    ("go a warp", "The speeds are slow, cruise and fast."),
    ("go", "That isn't an order. Type help to list them."),
  )
  var game = Game.new(3)
  expect game.reply(line).lines() == [reason, plain_prompt]
}

test "a figure that's out of range is told why, and a good guess is noted" {
  (line, answer) = each(
    ("climb 500", "You're already that high."),
    ("climb 1201", "Give a height in metres, up to the cloudbase of 1200."),
    ("circle 0", "Give a number of circles, as in: circle 3"),
    ("guess b 5.1", "Give a climb from -1 to 5 m/s, as in: guess c 2.5"),
    ("guess b 2.5", "Noted for the debrief."),
  )
  var game = Game.new(3)
  panel = game.reply("go a")
  expect panel.contains("== 3:00 | 776 m |") and panel.contains("\n  Vera  level, gliding")
  expect game.reply(line).lines() == [answer, plain_prompt]
}

test "an empty line carries on, at the speed that's set" {
  var game = Game.new(1)
  expect game.reply("course").contains("an empty line carries on along the course")
  flown = game.race.player.log.size
  _ = game.reply("fast")
  _ = game.reply("")
  expect game.race.player.log[flown].move is :glide(_, :fast)
}

test "getting low interrupts circling, and an empty line makes the other circles" {
  var game = Game.new(3)
  warning = game.reply("circle 45")
  expect warning.starts_with("* You're getting low.\n== 12:40 | 240 m |")
  expect warning.ends_with("(an empty line carries on circling)")

  rest = game.reply("")
  expect rest.starts_with("== 15:00 | 100 m |") and rest.ends_with(plain_prompt)
  expect game.race.player.circles_in(game.race.player.cell) == 45
}

test "home coming into reach interrupts a climb, and an empty line ends it at cloudbase" {
  var game = high_under_m()
  for line in ["go p", "slow"] { _ = game.reply(line) }
  pause = game.reply("climb")
  expect pause.starts_with("* Home is now reachable at slow, in still air.\n== 37:10 | 1,084 m |")
  expect pause.ends_with("(an empty line carries on climbing)")

  rest = game.reply("")
  expect rest.contains("== 37:50 | 1,252 m |") and rest.ends_with(plain_prompt)
}

test "a climb to a height ends with the circle that passes it, and with no news" {
  var game = high_under_m()
  expect game.reply("go p").contains("== 36:10 | 832 m |")
  reply = game.reply("climb 900")
  expect reply.starts_with("== 36:30 | 916 m |") and reply.ends_with(plain_prompt)
  expect game.reply("").starts_with("There's no order to carry on with.")
}

test "circle 10 is over on reaching cloudbase" {
  var game = game_after(3, ["go a"])
  expect game.reply("circle 10").contains("== 5:00 | 1,232 m |")
  expect game.race.player.log.count(entry => entry.move is :circle) == 6
  expect game.reply("").starts_with("There's no order to carry on with.")
}
