// A player for tests, who types orders into a real game.
import ./course
import ./game { Game, is_interrupted, page_of, race_of }
import ./glider { Speed }
import ./race { Race }
import ./screens { row_of }
import ./sky { Day }
import ./tactics
import ./units

// Picks one of a day's 26 clouds.
pub type CloudNumber = Int where 0 <= it < 26

// A climb that can be guessed, in cm/s.
pub type Climb = Int where -100 <= it <= 500

// A line that the player may type, in a form that tests can draw.
pub type Typed =
  | go(CloudNumber, Speed)
  | direct(CloudNumber, Speed?)
  | course
  | home(Speed)
  | climb
  | three_circles
  | circle(u8)
  | guess(CloudNumber, Climb)
  | empty_line
  | other(Text)

pub fn Typed.line(self) -> Text {
  match self {
    :go(cloud, speed) => "go {letter_of(cloud)} {speed.name}"
    :direct(cloud, some(speed)) => "direct {letter_of(cloud)} {speed.name}"
    :direct(cloud, none) => "direct {letter_of(cloud)}"
    :course => "course"
    :home(speed) => "home {speed.name}"
    :climb => "climb"
    :three_circles => "circle 3"
    :circle(count) => "circle {count}"
    :guess(cloud, climb) => "guess {letter_of(cloud)} {units.exact(climb)}"
    :empty_line => ""
    :other(text) => text
  }
}

fn letter_of(cloud: CloudNumber) -> Char { Char(u8(97 + cloud)) }

// Returns what one of the computer pilots would type here.
pub fn sensible_order(game: Game) -> Typed {
  view = race_of(game).player_view()
  decision = tactics.decide(view, :glide_on)
  :glide(_, speed) = decision.move else return :three_circles
  cell = decision.plan.cloud() else return :home(speed)
  number = view.chart.clouds.find_where(cloud => cloud.cell == cell) else panic("it's a cloud")
  :go(number, speed)
}

pub fn game_after(day: Int, lines: [Str]) -> Game {
  var game = Game.new(day)
  for line in lines { _ = game.reply(line) }
  game
}

// Returns day 12 at 30:40, with the player at cloudbase under m, 42 km from home.
pub fn high_under_m() -> Game {
  game_after(12, ["go d", "climb", "go g", "climb", "go m", "go m", "climb"])
}

// Gives these orders and then gives up.
pub fn debrief_after(day: Int, lines: [Str]) -> Text {
  var game = game_after(day, lines)
  game.reply("quit")
}

// Gives an order, carries it on to its end, and returns the last reply.
pub fn see_through(edit game: Game, line: Str) -> Text {
  var reply = game.reply(line)
  while is_interrupted(game) { reply = game.reply("") }
  reply
}

// Returns a race on a real day, with the player `km` along the course and still at launch height.
pub fn race_at(seed: Int, km: Int) -> Race {
  var day = Day.new(seed)
  for cell in course.line()[1..km + 1] { day.sky.thermals[cell] = 400 }
  var race = Race.new(day)
  for _ in 0..km { race.fly(race.player.toward(race.player.leg.end, :slow)) }
  race
}

// A test that starts here and then from every tenth kilometre comes near each turnpoint, even in a
// few runs.
pub type FirstStart = Int where 0 <= it < 10

// A cloud's row in the list, as the player reads it. `arrive` is none if it's "too far".
pub data Listing { via: Int?, km: Int, arrive: Int? }

pub fn listing(game: Game, letter: Str) -> Listing {
  page = page_of(game, :clouds).replace(",", "")
  words = row_of(page, letter)
  (via, at) = if words[1] == "via" { (words[2].to_int(), 3) } else { (none, 1) }
  Listing {
    via,
    km: words[at].to_int() else panic("it has a distance"),
    arrive: words[at + 2].to_int(),
  }
}
