// A player for tests, who types orders into a real game.
import ./game { Game, race_of }
import ./glider { Speed }
import ./tactics
import ./units

// Picks one of a day's 26 clouds.
pub type CloudNumber = Int where 0 <= it < 26

// A climb that can be guessed, in cm/s.
pub type Climb = Int where -100 <= it <= 500

// A line that the player may type, in a form that tests can draw.
pub type Typed =
  | go(CloudNumber, Speed)
  | direct(CloudNumber, Speed?)
  | course
  | home(Speed)
  | climb
  | three_circles
  | circle(u8)
  | guess(CloudNumber, Climb)
  | empty_line
  | other(Text)

pub fn Typed.line(self) -> Text {
  match self {
    :go(cloud, speed) => "go {letter_of(cloud)} {speed.name}"
    :direct(cloud, some(speed)) => "direct {letter_of(cloud)} {speed.name}"
    :direct(cloud, none) => "direct {letter_of(cloud)}"
    :course => "course"
    :home(speed) => "home {speed.name}"
    :climb => "climb"
    :three_circles => "circle 3"
    :circle(count) => "circle {count}"
    :guess(cloud, climb) => "guess {letter_of(cloud)} {units.exact(climb)}"
    :empty_line => ""
    :other(text) => text
  }
}

fn letter_of(cloud: CloudNumber) -> Char { Char(u8(97 + cloud)) }

// Returns what one of the computer pilots would type here.
pub fn sensible_order(game: Game) -> Typed {
  view = race_of(game).player_view()
  decision = tactics.decide(view, :glide_on)
  :glide(_, speed) = decision.move else return :three_circles
  cell = decision.plan.cloud() else return :home(speed)
  number = view.chart.clouds.find_where(cloud => cloud.cell == cell) else panic("it's a cloud")
  :go(number, speed)
}
