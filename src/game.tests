import ./course
import ./helpers

test "the rules publish the sink rates" {
  var game = Game.new(1)
  expect game.reply("rules").lines()[..5] == [
    "          km/h  sink, m/s  each km takes  and costs",
    "slow        90        0.8           40 s       32 m",
    "cruise     120        1.4           30 s       42 m",
    "fast       150        2.5           24 s       60 m",
    "circling              1.0",
  ]
}

test "a page or a refused order changes nothing" {
  var game = Game.new(1)
  before = copy game
  _ = game.reply(
    each("look", "map", "clouds", "log", "rules", "help", "", "climb", "go", "go a warp")
  )
  expect game == before
}

test "an empty line carries on, at the speed that's set" {
  var game = Game.new(1)
  expect game.reply("course").contains("an empty line carries on along the course")
  flown = game.race.player.log.size
  _ = game.reply("fast")
  _ = game.reply("")
  expect game.race.player.log[flown].move is :glide(_, :fast)
}

test "the player's own guess is the belief in the debrief, unless it comes too late" {
  var game = Game.new(3)
  _ = game.reply("guess a 4.9")
  _ = game.reply("go a")
  expect game.reply("guess a 3.8").starts_with("You've felt that one already.")
  expect game.reply("quit").contains("\na        +3.8   4.9 * ")
}

// The game has 26 clouds, and Letter picks among them.
type Letter = Int where 0 <= it < 26

type Typed =
  | go(Letter, Speed)
  | direct(Letter)
  | course
  | climb
  | circle(u8)
  | nothing
  | other(Text)

fn line_for(typed: Typed) -> Text {
  match typed {
    :go(letter, speed) => "go {Char(u8(97 + letter))} {speed.name}"
    :direct(letter) => "direct {Char(u8(97 + letter))}"
    :course => "course"
    :climb => "climb"
    :circle(count) => "circle {count}"
    :nothing => ""
    :other(text) => text
  }
}

test "whatever is typed, the game asks for an order until it's over" (
  seed: Int,
  lines: List<Typed>,
) {
  var game = Game.new(seed)
  for typed in lines {
    if game.is_over { return }
    reply = game.reply(line_for(typed))
    expect reply.contains("Your order?") == not game.is_over
  }
}

test "in still air, the player gets home exactly when the screen says that it's reachable" {
  speed = each(Speed.all)
  wasted_circles = each(0, 6, 7, 16, 17)

  // The air is still from 20 km out, which the player reaches at 968 m.
  var day = helpers.day_with([])
  for cell in course.line()[1..60] { day.sky.thermals[cell] = 400 }
  var race = Race.new(day)
  while race.player.to_go() > 20 { race.fly(race.player.toward(race.player.leg.end, :slow)) }
  for _ in 0..wasted_circles { race.fly(:circle) }

  var game = Game { race }
  is_promised = game.reply("look").contains("{speed.name} reachable")
  var reply = game.reply("home {speed.name}")
  while not game.is_over { reply = game.reply("") }
  expect reply.starts_with("You cross the line") == is_promised
  expect is_promised == (96_800 - 2000 * wasted_circles > 20 * speed.loss())
}
