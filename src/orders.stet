// Reads the lines that the player types.
import ./course { Leg }
import ./glider { Speed }
import ./hex { Cell }
import ./sky { Chart }

// The way to a cloud, which is settled when the order is given.
pub type Way =
  | via(Leg)  // around the turnpoint at the end of this leg, and then straight
  | straight  // the list named no turnpoint
  | direct    // straight, whatever the list says

// Something to fly, which takes several moves and may be interrupted.
pub type Task =
  | visit(cloud: Cell, way: Way)
  | course
  | climb(height: Int)  // in centimetres
  | circle(circles: Int)

pub fn Task.cloud(self) -> Cell? {
  match self {
    :visit(cloud, _) => cloud
    :course | :climb(_) | :circle(_) => none
  }
}

pub type Page = look | map | clouds | marks | log | rules | help

pub type Order =
  | go(cloud: Cell, Speed?)  // becomes a visit, by the way that the list shows
  | fly(Task, Speed?)
  | carry_on
  | set_speed(Speed)
  | guess(cloud: Cell, climb: Int)
  | show(Page)
  | quit

// The reason is for the player to read. A refused order takes no time.
pub data Refusal { reason: Text }

const not_understood = "That isn't an order. Type help to list them."

pub fn parse(line: Str, chart: Chart) -> Order {
  lowered = line.lower_ascii()
  words = lowered.words().list()
  match words {
    [] => :carry_on
    ["quit"] => :quit
    ["go", letter, ..] => :go(cloud_named(letter, chart), speed_in(words[2..]))
    ["direct", letter, ..] =>
      :fly(:visit(cloud_named(letter, chart), :direct), speed_in(words[2..]))
    ["course" | "home", ..] => :fly(:course, speed_in(words[1..]))
    ["climb"] => :fly(:climb(sky.cloudbase), none)
    ["climb", metres] => :fly(:climb(height_in(metres)), none)
    ["circle"] => :fly(:circle(1), none)
    ["circle", count] => :fly(:circle(count_in(count)), none)
    ["guess", letter, climb] => :guess(cloud_named(letter, chart), climb_in(climb))
    [word] => single_word(word)
    else => fail Refusal { reason: not_understood }
  }
}

// The orders that a contest looks at before the day's game does.
pub type ContestOrder = next | standings | help | rules | quit

pub fn parse_in_contest(line: Str) -> ContestOrder? {
  lowered = line.lower_ascii()
  [word] = lowered.words().list() else return none
  ContestOrder.from_name(word)
}

fn single_word(word: Str) -> Order {
  if Speed.from_name(word) is some(speed) { return :set_speed(speed) }
  :show(Page.from_name(word) else fail Refusal { reason: not_understood })
}

fn cloud_named(letter: Str, chart: Chart) -> Cell {
  cloud = chart.clouds.first_where(cloud => cloud.letter == letter)
    else fail Refusal { reason: "Name a cloud by its letter, as in: go c" }
  cloud.cell
}

fn speed_in(words: [Str]) -> Speed? {
  if words.is_empty() { return none }
  if words is [word] and Speed.from_name(word) is some(speed) { return speed }
  fail Refusal { reason: "The speeds are slow, cruise and fast." }
}

fn height_in(word: Str) -> Int {
  if word.to_int() is some(metres) and 1 <= metres <= sky.cloudbase / 100 { return metres * 100 }
  fail Refusal { reason: "Give a height in metres, up to the cloudbase of {sky.cloudbase / 100}." }
}

// No thermal gives a climb outside this range.
fn climb_in(word: Str) -> Int {
  if word.to_float() is some(climb) and (climb * 100.0).round().to_int(-100, 500) is some(rate) {
    return rate
  }

  fail Refusal { reason: "Give a climb from -1 to 5 m/s, as in: guess c 2.5" }
}

fn count_in(word: Str) -> Int {
  if word.to_int() is some(count) and count >= 1 { return count }
  fail Refusal { reason: "Give a number of circles, as in: circle 3" }
}
