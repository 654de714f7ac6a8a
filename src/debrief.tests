import ./helpers { day_with, spot }
import ./player { debrief_after }
import ./screens { squeezed, story_under }

// The player glides to a dead cloud that the leaders didn't try, and circles there for show.
fn lure_race(circles: Int) -> Race {
  lure = spot(9, 2)
  var race = Race.new(day_with([(lure, 50), (spot(11, -1), 500)]))
  while race.player.cell != lure { race.fly(race.player.toward(lure, :fast)) }
  for _ in 0..circles { race.fly(:circle) }
  race.fly_out()
  race
}

test "the debrief has its four parts in order, and a key above the beliefs" {
  lines = report(lure_race(0)).lines()
  headings = ["THE REAL SKY", "BELIEF AND TRUTH", "TACTICS", "RESULTS"]
  expect lines.filter(line => headings.has(line)) == headings
  expect lines.has("* flew into it   x3 circled there three times   - never gave it a thought")
}

test "the player's fake raises the rivals' hopes, and the debrief says who fell for it" {
  text = report(lure_race(5))
  expect text.contains("\na        -0.5   1.0 x5   2.2 *    1.5 *    2.0 *    1.3 *\n")
  expect text.contains("Under a, where the climb was -0.5:\n  You made 5 circles from 342 m.\n")
  expect text.contains("  Bruno came after you, expecting 2.0.\n")

  without_fake = report(lure_race(0))
  expect without_fake.contains("\na        -0.5   1.0 *   1.4 *    0.4 *    0.4 *    0.2 *\n")
  expect not without_fake.contains("Under a")
}

test "a rival's fake is owned up to, with what they weighed" {
  var race = Race.new(day_with([(spot(5, 1), 50), (spot(10, -1), 500), (spot(12, 6), 500)]))
  race.fly_out()
  text = report(race)
  expect text.contains(
    "Ines FAKED a climb, and made 3 circles from 751 m.\n    Seconds to gain: faking "
  )
}

test "equal results share a place, and the height is accounted for" {
  expect report(lure_race(5)).lines().last_items(5) == [
    "1  Ines   landed 37 km out   48        8     833 m    1,836 m",
    "1  Vera   landed 37 km out   48        8     833 m    1,836 m",
    "1  Bruno  landed 37 km out   48        9     933 m    1,944 m",
    "1  Otto   landed 37 km out   48        8     833 m    1,836 m",
    "5  You    gave up 71 km out  11        5      52 m      760 m",
  ]
}

test "sinking air counts against what the air gave" {
  expect squeezed(debrief_after(5, []))
    .any(line => line.contains(" Ines 72:28 ") and line.ends_with(" 4,687 m 5,520 m"))
}

test "on any day, the debrief has every cloud's true climb, and the quickest finisher wins" (
  seed: Int,
) {
  var race = Race.new(Day.new(seed))
  race.fly_out()
  lines = report(race).lines()
  for cloud in race.secrets().day.chart.clouds {
    row = lines.first_where(line => line.starts_with("{cloud.letter} ")) else panic("no row")
    shown = row.words().get(1)?.to_float() else panic("no truth")
    lift = race.secrets().day.sky.thermals.get(cloud.cell) else panic("no thermal")
    expect (shown * 100.0).round() == F64(lift - 100)
  }

  home = race.secrets().rivals.filter(rival => rival.glider.status is :finished)
  winner = home.min_by(rival => rival.glider.clock) else return
  expect lines[lines.size - 5].starts_with("1  {winner.pilot.title} ")
}

test "a rival who only crosses a cloud isn't said to have come after anybody" {
  var race = Race.new(Day.new(14))
  race.fly_out()
  z = race.secrets().day.chart.clouds[25].cell
  otto = race.secrets().rivals[3]
  expect otto.glider.felt.has(z) and not otto.diary.visits.has(z)
  expect not report(race).contains("Otto came after Bruno, expecting 2.8.")
}

test "the player is only said to have come after a faker if they were heading for that cloud" {
  (lure, beyond) = (spot(5, 1), spot(10, -1))
  aim = each(lure, beyond)
  var race = Race.new(day_with([(lure, 50), (beyond, 500), (spot(12, 6), 500)]))
  while race.player.cell != lure { race.fly(race.player.toward(lure, :cruise), aim) }
  race.fly_out()
  expect report(race).contains("You came after Ines") == (aim == lure)
}

// The pilot waits until 4:00 on the common clock, glides to the first cloud and fakes there.
fn flight_from(start: Int, pilot: Pilot, day: Day) -> Flight {
  cloud = day.chart.clouds[0].cell
  var flown = Glider.new(), diary = Diary.new()
  while start + flown.clock < 240 { flown.fly(:circle, day.sky) }
  while flown.cell != cloud { flown.fly(flown.toward(cloud, :cruise), day.sky) }
  flown.fly(:circle, day.sky)
  weighed: List<tactics.Choice> = [tactics.Choice { plan: :fake, value: 1 }]
  diary.note_move(tactics.Decision { plan: :fake, move: :circle, weighed }, cloud)
  Flight { pilot, start, glider: flown, diary }
}

test "a tie in a story goes to the player, and then by that day's start order" {
  day = day_with([(spot(4), 50)])
  flights = [
    flight_from(240, :player, day),
    flight_from(120, :ines, day),
    flight_from(0, :otto, day),
  ]
  story = story_under("a", lure_story(day, flights, day.chart.clouds[0]) else panic("it has one"))
  expect story.mentions.map(mention => mention.pilot) == [:player, :otto, :ines]
  expect story.mentions.all(mention => mention.text.contains(" made "))
}

type Purpose = fake | climb

// Ines glides to each of the day's clouds in turn, and makes one circle there for each purpose.
fn flight_with(stays: [List<Purpose>], day: Day) -> Flight {
  var flown = Glider.new(), diary = Diary.new()
  weighed: List<tactics.Choice> = [tactics.Choice { plan: :fake, value: 1 }]
  for at, cloud in day.chart.clouds {
    while flown.cell != cloud.cell { flown.fly(flown.toward(cloud.cell, :cruise), day.sky) }
    for purpose in stays[at] {
      flown.fly(:circle, day.sky)
      plan: tactics.Plan = if purpose is :fake { :fake } else { :climb }
      diary.note_move(tactics.Decision { plan, move: :circle, weighed }, cloud.cell)
    }
  }

  Flight { pilot: :ines, start: 0, glider: flown, diary }
}

test "a faker is said to have then meant it just where a real circle followed a fake one" (
  first: List<Purpose>,
  second: List<Purpose>,
) {
  day = day_with([(spot(2), 150), (spot(4), 150)])
  stays = [first, second]
  flight = flight_with(stays, day)
  for at, cloud in day.chart.clouds {
    story = lure_story(day, [flight], cloud)
    began = stays[at].find(:fake) else {
      expect story is none
      continue
    }

    sequel = if stays[at][began..].has(:climb) { ", then meant it" } else { "" }
    told = story_under(cloud.letter, story else panic("a fake has a story"))
    [mention] = told.mentions else panic("only Ines was there")
    expect mention.text.starts_with("Ines FAKED a climb{sequel}, and made {stays[at].size} circle")
    expect mention.figures is some(figures) and figures.starts_with("Seconds to gain: ")
  }

  expect habits(flight).ends_with(" faked at {stays.count(stay => stay.has(:fake))}.")
}
