// The conversation itself: refusals, interruptions and the empty line.
import ./player { Typed, game_after }

// The tests in other files reach a Game's private parts through these.
pub fn game_of(take race: Race, speed: Speed = :cruise) -> Game { Game { race, speed } }
pub fn with_race(game: Game, take race: Race) -> Game { Game { ..game, race } }
pub fn race_of(game: Game) -> read Race { game.race }
pub fn speed_of(game: Game) -> Speed { game.speed }
pub fn page_of(game: Game, page: Page) -> Text { game.page(page) }
pub fn is_interrupted(game: Game) -> Bool { game.interrupted is not none }
pub fn fly_task(edit game: Game, task: Task) -> Text { game.fly(task, game.speed) }

test "whatever is typed, the game asks for an order until it's over" (
  seed: Int,
  lines: List<Typed>,
) {
  var game = Game.new(seed)
  for typed in lines {
    if game.is_over { return }
    reply = game.reply(typed.line())
    expect reply.contains("Your order?") == not game.is_over
  }
}

test "a page or a refused order changes nothing" {
  var game = Game.new(1)
  before = copy game
  _ = game.reply(
    each("look", "map", "clouds", "marks", "log", "rules", "help", "", "climb", "go", "go a warp")
  )
  expect game == before
}

test "an empty line carries on, at the speed that's set" {
  var game = Game.new(1)
  expect game.reply("course").contains("an empty line carries on along the course")
  flown = game.race.player.log.size
  _ = game.reply("fast")
  _ = game.reply("")
  expect game.race.player.log[flown].move is :glide(_, :fast)
}

test "circle 10 is over on reaching cloudbase" {
  var game = game_after(3, ["go a"])
  expect game.reply("circle 10").contains("== 5:00 | 1,232 m |")
  expect game.race.player.log.count(entry => entry.move is :circle) == 6
  expect game.reply("").starts_with("There's no order to carry on with.")
}
