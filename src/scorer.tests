// Checks whole contests against a plain scorer, who only reads each day's printed debrief.
import ./contest { Contest }
import ./game { Game }
import ./helpers { Find, marks_of }
import ./pilots { Pilot, StartOrder }
import ./player { sensible_order }
import ./screens { below }

// The player gives `lead_in` sensible orders, then the drawn ones, and then quits.
data Flying { lead_in: LeadIn, orders: List<StockOrder> }
type LeadIn = Int where 0 <= it <= 80

// These few orders give the scorer every kind of result.
table StockOrder | line: Str {
  near_cloud     | "go a"
  far_cloud      | "direct w"
  fake           | "circle 3"
  empty_line     | ""
  faster         | "fast"
  guess          | "guess d 4"
  home           | "home"
}

data Scorer {
  points: Map<Pilot, List<Int>> = Map.of(Pilot.all, pilot => (pilot, List<Int>())),
  order: List<Pilot> = [:ines, :vera, :player, :bruno, :otto],
  finds: List<Find> = [],
}

fn Scorer.points_of(self, pilot: Pilot) -> [Int] { @points.get(pilot) else panic("it's a pilot") }
fn Scorer.total(self, pilot: Pilot) -> Int { @points_of(pilot).sum() }

fn number(word: Str) -> Int { word.to_int() else panic("it's a number") }

fn seconds_in(word: Str) -> Int? {
  (minutes, seconds) = word.cut(':')
  60 * (try minutes.to_int()) + number(try seconds)
}

fn Scorer.read(edit self, report: Str) {
  lines = below("RESULTS", report)
  results = lines[1..6].map(line => line.words().list())
  for row in results {
    pilot = Pilot.all.first_where(pilot => pilot.title == row[1]) else panic("it's a pilot")
    earned = match (seconds_in(row[2]), seconds_in(results[0][2])) {
      (some(own), some(best)) => if own - best >= 1500 { 500 } else { 1000 - (own - best) / 3 }
      else => {
        km = number(if row[2] == "landed" { row[3] } else { row[4] })
        if km >= 80 { 0 } else { 400 - 5 * km }
      }
    }

    @points.get_or_insert(pilot, []).push(earned)
  }

  var waiting = replace(edit @order, [])
  while waiting.map(pilot => @total(pilot)).max() is some(top) {
    at = waiting.find_where(pilot => @total(pilot) == top) else panic("somebody has it")
    @order.push(waiting.remove(at))
  }

  beliefs = below("cloud truth", report)
  @finds = finds_in(beliefs[..26].map(line => line.words().list()))
}

// Returns each pilot's circles in one row of the belief table, or none if they weren't inside.
fn circles_in(row: [Str]) -> List<Int?> {
  var circles = List<Int?>()
  for word in row[2..] {
    if word == "*" {
      circles[circles.size - 1] = 0
    } else if word.strip_prefix("x") is some(count) {
      circles[circles.size - 1] = number(count)
    } else {
      circles.push(none)
    }
  }

  circles
}

fn finds_in(clouds: [List<Str>]) -> List<Find> {
  var finds = List<Find>()
  for finder in Pilot.all {
    for marker in Pilot.all.filter(marker => marker != finder) {
      marked = clouds.filter(row => {
        circles = circles_in(row)
        circles[Int(finder)] is not none and circles[Int(marker)] is some(2..)
      })

      poor = marked.count(row => row[1].starts_with("-") or row[1].starts_with("+0."))
      finds.push(Find { finder, marker, good: marked.size - poor, poor })
    }
  }

  finds
}

// Returns the lines that should follow the heading of the standings, with single spaces.
fn Scorer.page(self, length: Int) -> List<Text> {
  flown = @points_of(:player).size
  var lines: List<Text> = [List.filled_by(flown, day => "day {day + 1} ").join("") + "total"]
  for pilot in @order {
    ahead = @order.find_where(other => @total(other) == @total(pilot)) else panic("they're in it")
    figures = (@points_of(pilot) + [@total(pilot)]).map(figure => figure.with_commas())
    lines.push("{ahead + 1} {pilot.title} {figures.join(" ")}")
  }

  lines.push("")
  if flown == length { return lines }

  lines.push(@start_line())
  lines.push("Your marks that each rival carries into day {flown + 1} of {length}:")
  for rival in @order {
    for find in @finds.filter(find => find.finder == rival and find.marker == :player) {
      lines.push("{rival.title} {find.good} good, {find.poor} poor")
    }
  }

  lines
}

fn Scorer.start_line(self) -> Text {
  "Start order: {@order.map(pilot => pilot.title).join(", ")}."
}

// Returns a fresh single race, in the scorer's start order and with the scorer's marks.
fn Scorer.race(self, seed: Int) -> Game {
  order = StartOrder.usual().ranked_by(pilot => -(@order.find(pilot) else panic("they're in it")))
  Game.new(seed, order, marks_of(@finds))
}

fn expect_true_contest(first_day: Int, days: [Flying]) {
  var contest = Contest.new(first_day, days.size), scorer = Scorer {}
  for index, flying in days {
    var game = scorer.race(first_day + index), reply = "", turn = 0
    opening = if index == 0 { contest.opening() } else { contest.reply("next") }
    expect opening.starts_with("CIRCLING IN WEAK AIR, day {first_day + index}\n")
    expect opening.ends_with(
      " day {index + 1} of {days.size}.\n{scorer.start_line()}\n\n{game.opening()}"
    )

    while not game.is_over {
      line = if turn < flying.lead_in {
        sensible_order(game).line()
      } else {
        flying.orders.get(turn - flying.lead_in)?.line else "quit"
      }

      reply = contest.reply(line)
      expect reply.cut_text("\n\nSTANDINGS").0 == game.reply(line)
      turn += 1
    }

    scorer.read(reply)
    expect reply.contains("\nSTANDINGS after {index + 1} of {days.size} days\n")
    shown = below("STANDINGS", reply)
    expect shown[..shown.size - 1] == scorer.page(days.size)
    expect contest.is_over == (index + 1 == days.size)
    if contest.is_over {
      top = scorer.total(scorer.order[0])
      for pilot in Pilot.all {
        expect shown[shown.size - 1].words().any(word => word.starts_with(pilot.title))
          == (scorer.total(pilot) == top)
      }
    }
  }
}

test "each day is a fresh race, in the order and with the marks and points that the debriefs give" (
  first_day: i32,
  days: [Flying; 3],
) {
  set_time_limit(120s)
  expect_true_contest(first_day, days)
}

test "the longest contest agrees with the scorer" {
  expect_true_contest(1, List.filled_by(10, day => Flying { lead_in: 8 * day, orders: [:fake] }))
}
