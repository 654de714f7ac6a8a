import ./course
import ./player {
  CloudNumber, FirstStart, Typed, game_after, listing, race_at, see_through, sensible_order,
}
import ./screens { marks_in, row_of, squeezed, stories_in, story_under }

// The tests in other files reach a Game's private parts through these.
pub fn game_of(take race: Race, speed: Speed = :cruise) -> Game { Game { race, speed } }
pub fn with_race(game: Game, take race: Race) -> Game { Game { ..game, race } }
pub fn race_of(game: Game) -> read Race { game.race }
pub fn speed_of(game: Game) -> Speed { game.speed }
pub fn page_of(game: Game, page: Page) -> Text { game.page(page) }
pub fn is_interrupted(game: Game) -> Bool { game.interrupted is not none }
pub fn fly_task(edit game: Game, task: Task) -> Text { game.fly(task, game.speed) }

test "the rules publish the sink rates" {
  var game = Game.new(1)
  expect game.reply("rules").lines()[..5] == [
    "          km/h  sink, m/s  each km takes  and costs",
    "slow        90        0.8           40 s       32 m",
    "cruise     120        1.4           30 s       42 m",
    "fast       150        2.5           24 s       60 m",
    "circling              1.0",
  ]
}

test "the rules publish how the air behaves, in the figures that are proved of it" {
  var game = Game.new(1)
  figure = each(
    "You start at 1,000 m",
    "A circle takes 20 s",
    "gets 1/5 of it",
    "cloudbase of 1,200 m",
    "sinks at 1.0 m/s",
  )
  expect game.reply("rules").contains(figure)
}

test "the rules say what a single circle counts for" {
  var game = Game.new(1)
  expect game.reply("rules").contains("takes it as a visit without circling")
}

test "a page or a refused order changes nothing" {
  var game = Game.new(1)
  before = copy game
  _ = game.reply(
    each("look", "map", "clouds", "marks", "log", "rules", "help", "", "climb", "go", "go a warp")
  )
  expect game == before
}

test "an empty line carries on, at the speed that's set" {
  var game = Game.new(1)
  expect game.reply("course").contains("an empty line carries on along the course")
  flown = game.race.player.log.size
  _ = game.reply("fast")
  _ = game.reply("")
  expect game.race.player.log[flown].move is :glide(_, :fast)
}

test "the player's own guess is the belief in the debrief, unless it comes too late" {
  var game = Game.new(3)
  _ = game.reply("guess a 4.9")
  _ = game.reply("go a")
  expect game.reply("guess a 3.8").starts_with("You've felt that one already.")
  expect game.reply("quit").contains("\na        +3.8   4.9 * ")
}

test "whatever is typed, the game asks for an order until it's over" (
  seed: Int,
  lines: List<Typed>,
) {
  var game = Game.new(seed)
  for typed in lines {
    if game.is_over { return }
    reply = game.reply(typed.line())
    expect reply.contains("Your order?") == not game.is_over
  }
}

test "on giving up, the debrief has the estimates that the panel last showed for the clouds ahead" {
  var game = game_after(5, each(List<Str>(), ["go b", "go e", "climb"]))
  (panel, rows) = (game.reply("look"), game.reply("quit"))
  own = game.race.player
  ahead = game.race.player_view().chart.clouds
    .filter(cloud => own.leg.route(own.cell, cloud.cell).is_just_ahead())
  expect ahead.size >= 5
  for cloud in ahead {
    shown =
      row_of(panel, cloud.letter).first_where(word => word.ends_with("?")) else panic("it's unfelt")
    expect "{row_of(rows, cloud.letter)[2]}?" == shown
  }
}

// Reads a figure such as "-1.40" or "1,000" in hundredths.
fn hundredths(figure: Str) -> Int {
  number = figure.replace(",", "").to_float() else panic("it's a number")
  (number * 100.0).round().to_int() else panic("it's finite")
}

// The figures here are those on the rules page.
fn expect_true_log(game: Game) {
  own = game.race.player
  var height = own.height
  for line in reverse game.page(:log).lines()[1..] {
    words = line.words().list()
    [name, from, _, seconds, air, sink, change, _] = words.last_items(8) else panic("it's a row")
    expect (seconds, sink) == match name {
      "slow" => ("40", "-0.80")
      "cruise" => ("30", "-1.40")
      "fast" => ("24", "-2.50")
      else => ("20", "-1.00")
    }

    expect hundredths(change) * 100 == (hundredths(air) + hundredths(sink)) * hundredths(seconds)
    height -= hundredths(change)
    expect hundredths(from) == height / 100 * 100
  }
}

fn expect_true_climbs(game: Game) {
  view = game.race.player_view()
  page = game.page(:clouds)
  for cloud in view.chart.clouds {
    lift = game.race.secrets().day.sky.thermals.get(cloud.cell) else panic("it has a thermal")
    has_been_inside = view.glider.log.any(entry => entry.cell == cloud.cell)
    expect row_of(page, cloud.letter).has(
      if has_been_inside {
        units.signed_rate(lift - 100)
      } else {
        "{units.rate(view.belief(cloud.cell).climb)}?"
      }
    )
  }
}

test "all through a game, the panel, the log and the list show the true heights and climbs" (
  seed: Int,
) {
  var game = Game.new(seed)
  while not game.is_over {
    expect game.page(:look).contains(" | {(game.race.player.height / 100).with_commas()} m | ")
    expect_true_log(game)
    expect_true_climbs(game)
    _ = game.reply(sensible_order(game).line())
  }
}

test "a rival who lands under a cloud isn't said to have flown on" {
  var game = game_after(3974, ["go a", "circle 3", "circle 3", "go c", "go c", "", "go e", "go b"])
  reply = game.reply("go h")
  view = game.race.player_view()
  bruno = view.lookout.last_seen(:bruno)
  expect bruno.status == :landed and view.chart.cloud_at(bruno.cell)?.letter == "h"
  expect not reply.contains("Bruno flies on past h")
  expect not row_of(game.page(:clouds), "h").has("Bruno")
}

test "the list keeps a rival's circles while they fly back through the cloud" {
  var game = game_after(8489, ["go b fast", "circle 3", "circle 3", "circle 3"])
  expect game.page(:clouds).contains("Ines circled")
  expect game.reply("go d cruise").contains("\n  Ines  4 km behind, gliding under b")
  expect row_of(game.page(:clouds), "b").has("Ines")
}

test "a rival who marks a cloud and leaves within one kilometre isn't said to be circling" {
  var game = game_after(3060, ["go b", "circle 3", "circle 3", "go d slow"])
  reply = game.reply("")
  expect reply.contains("\n  Ines  6 km ahead, gliding ") and reply.contains("Ines circled x2")
  expect reply.starts_with("* Ines leaves e after only 2 circles.\n==")
}

test "the player hears that a rival has turned their cloud down, however far off it is" {
  var game = game_after(12, ["go a", "climb", "circle 12"])
  expect listing(game, "k").km == 31 and not row_of(game.page(:clouds), "k").has("Ines")
  reply = game.reply("go k slow")
  expect game.page(:clouds).contains("Ines flew on")
  expect reply.contains("* Ines flies on past k without circling.\n") and listing(game, "k").km > 18
}

test "the debrief has what the player expected of a far cloud that they set out for" {
  var game = game_after(5, [each("go k", "direct k")])
  expect game.prompt().ends_with("carries on to k)") and row_of(game.page(:clouds), "k").has("1.0?")
  expect row_of(game.reply("quit"), "k")[2] == "1.0"
}

test "a cloud that the player only comes near as they land has no belief" {
  var game = game_after(27_180, ["direct s", "", ""])
  report = game.reply("")
  u = game.race.player_view().chart.clouds[20]
  expect report.starts_with("You land in a field, 88 km from the finish.")
  expect game.race.player.cell.distance(u.cell) == 1 and believed_of(report, u.letter) == "-"
}

test "the debrief has what a rival expected of a cloud that they set out for and never reached" {
  (day, letter, believed) = each((1046, "y", "0.9"), (157, "n", "1.9"))
  var game = Game.new(day)
  expect row_of(game.reply("quit"), letter)[3] == believed
}

test "whichever cloud the player sets out for, the debrief has their last estimate of it" (
  seed: Int,
  first: FirstStart,
  number: CloudNumber,
) {
  order = each("go", "direct")
  for km in first..course.length by 20 {
    var game = game_of(race_at(seed, km))
    cloud = copy game.race.player_view().chart.clouds[number]
    if game.race.player.felt.has(cloud.cell) { continue }

    var reply = game.reply("{order} {cloud.letter}")
    if game.interrupted is not none {
      listed = game.page(:clouds)
      reply = game.reply("quit")
      expect row_of(listed, cloud.letter).has("{believed_of(reply, cloud.letter)}?")
    }

    if game.is_over { expect believed_of(reply, cloud.letter) != "-" }
  }
}

// Returns the player's belief in the debrief's table.
fn believed_of(report: Str, letter: Str) -> Str {
  row_of(report.cut_text("BELIEF AND TRUTH").1 else panic("it's a debrief"), letter)[2]
}

// Gives these orders and then gives up.
fn debrief_after(day: Int, lines: [Str]) -> Text {
  var game = game_after(day, lines)
  game.reply("quit")
}

test "the circles of a player who gives up count as a stay that has ended" {
  (order, row) = each(
    ("circle 2", "a +3.8 1.0 x2 1.2 1.4 1.6 1.5"),
    ("circle 3", "a +3.8 1.0 x3 1.8 1.4 2.7 2.4"),
  )
  expect squeezed(debrief_after(3, ["go a", order])).first_where(line => line.starts_with("a +"))
    == row
}

test "giving up under a cloud without circling says nothing about its climb" {
  expect squeezed(debrief_after(3, ["go a"])).has("a +3.8 1.0 * 0.9 1.4 1.2 0.9")
}

test "giving up after a single circle says nothing about the climb either" {
  expect squeezed(debrief_after(3, ["go a", "circle 1"])).has("a +3.8 1.0 x1 0.9 1.4 1.2 0.9")
}

test "one circle fools nobody once the player has flown on" {
  report = debrief_after(23, ["go a", "circle 1", "course"])
  expect story_under("a", report).lines() == ["You made 1 circle from 799 m."]
  for debrief in [report, debrief_after(23, ["go a", "course"])] {
    expect squeezed(debrief).any(line => line.starts_with("a ") and line.ends_with(" 0.4 0.6 *"))
  }
}

test "two circles still fool those behind" {
  expect story_under("a", debrief_after(23, ["go a", "circle 2", "course"])).lines() == [
    "You made 2 circles from 799 m.",
    "Bruno came after you, expecting 1.6.",
    "Otto came after you, expecting 1.2.",
  ]
}

test "the player is only credited with a lure if their circling raised the followers' hopes most" {
  (order, leader, brunos, ottos) = each(
    ("circle 1", "Ines", "2.6", "2.0"),
    ("circle 2", "Ines", "2.5", "2.1"),
    ("circle 3", "you", "3.0", "2.5"),
  )
  story = story_under("a", debrief_after(7, ["go a", "", "", order, "course"]))
  expect story.lines().last_items(2) == [
    "Bruno came after {leader}, expecting {brunos}.",
    "Otto came after {leader}, expecting {ottos}.",
  ]
}

test "the player's guess is what they expected, but the cockpit's estimate says whom they came after" {
  story = story_under("b", debrief_after(5, ["guess b 4.9", "go b", ""]))
  expect story.lines().last() == "You came after Ines, expecting 4.9."
}

test "each follower came after whoever raised their own hopes most, who is then said to have meant it" {
  story = story_under("e", debrief_after(5, ["go b", ""]))
  expect story.lines().map(line => copy line.cut_text(", and made ").0) == [
    "Ines meant it",
    "Vera came after Ines, expecting 1.7.",
    "Vera meant it",
    "Bruno came after Vera, expecting 3.1.",
    "Bruno meant it",
    "Otto came after Bruno, expecting 3.0.",
  ]
}

test "a player who is seen to be down is still listed as having given up, with their own totals" {
  expect squeezed(debrief_after(3, ["go a", "circle 1"])).last()
    == "5 You gave up 75 km out 6 1 124 m 272 m"
}

test "nobody fakes for a player who gave up at the start, but earlier fakes stand" {
  report = debrief_after(1, [])
  expect squeezed(report).any(line => line.starts_with("a -0.3 1.0 0.9 * 0.7 * "))
  expect not stories_in(report).any(story => story.letter == "a")

  story = story_under("b", report)
  expect story.climb == "-0.8"
  expect story.lines()[0].starts_with("Ines FAKED") and story.lines()[3].starts_with("Vera FAKED")
}

test "a rival who comes back low into a strong thermal stops again, and gets home" {
  lines = squeezed(debrief_after(19_492, []))
  expect lines.any(line => line.starts_with("p +3.3 - 2.0 x26 "))
  results = lines.last_items(5)[..4].map(row => row.words().list()[1..3].join(" "))
  expect results == ["Bruno 63:50", "Vera 69:32", "Otto 71:52", "Ines 88:38"]
}

test "a fake that turns into a real climb is told as both, and still counts as a fake" {
  report = debrief_after(8248, [])
  story = story_under("o", report).lines()
  expect story[0] == "Bruno FAKED a climb, then meant it, and made 13 circles from 471 m."
  expect story[1].starts_with("Seconds to gain: faking 29, and then ")
  expect story.has("Vera FAKED a climb, and made 3 circles from 797 m.")
  expect report.lines()
    .any(line => line.starts_with("Bruno scouted ") and line.ends_with(" faked at 1."))
}

test "sinking air counts against what the air gave" {
  expect squeezed(debrief_after(5, []))
    .any(line => line.contains(" Ines 72:28 ") and line.ends_with(" 4,687 m 5,520 m"))
}

test "stories follow the common clock, and fakes show what was weighed" {
  report = debrief_after(5, ["go b", ""])
  (b, h) = (story_under("b", report), story_under("h", report))
  expect b.climb == "+0.6"
    and b.lines()[..6] == [
      "Ines FAKED a climb, and made 3 circles from 799 m.",
      "Seconds to gain: faking 67, and then scouting -54.",
      "Vera came after Ines, expecting 2.0.",
      "Vera FAKED a climb, and made 3 circles from 799 m.",
      "Seconds to gain: faking 139, and then scouting -11.",
      "You came after Ines, expecting 2.6.",
    ]

  expect h.climb == "+0.3" and h.mentions.all(mention => mention.figures is none)
  expect h.mentions.map(mention => mention.pilot) == [:ines, :bruno, :vera, :vera, :otto]
}

test "circle 10 is over on reaching cloudbase" {
  var game = game_after(3, ["go a"])
  expect game.reply("circle 10").contains("== 5:00 | 1,232 m |")
  expect game.race.player.log.count(entry => entry.move is :circle) == 6
  expect game.reply("").starts_with("There's no order to carry on with.")
}

// Returns the rows of a `marks` page that has this entry everywhere off the diagonal.
fn marks_all(entry: Str) -> List<Text> {
  List.filled_by(5, row => {
    List.filled_by(5, column => if row == column { "-" } else { entry }).join(" ")
  })
}

test "help lists marks, which has nothing to count while only the marker has been there" {
  var game = Game.new(5)
  expect game.reply("help").contains("\nmarks ")
  expect game.reply("look").contains("Ines circled x3")
  expect marks_in(game.reply("marks")) == marks_all("0/0")
}

test "the player's second circle is found out by those who have been and gone" {
  var game = game_after(5, ["go b", ""])
  page = """
    MARKS found so far, as good/poor
    found by  You  Ines  Vera  Bruno  Otto
    You         -   0/1   0/1    0/0   0/0
    Ines      0/0     -   0/1    0/0   0/0
    Vera      0/0   0/1     -    0/0   0/0
    Bruno     0/0   0/0   0/0      -   0/0
    Otto      0/0   0/0   0/0    0/0     -
    {game.prompt()}
    """
  expect game.reply("look").starts_with("== 2:30 |") and game.reply("marks") == page

  _ = game.reply("circle 1")
  expect game.reply("marks") == page

  expect game.reply("circle 1").starts_with("== 3:10 |")
  expect game.reply("marks")
    == page.replace("Ines      0/0", "Ines      0/1").replace("Vera      0/0", "Vera      0/1")
}

test "marks counts a good climb for all who have reached it, and keeps an interrupted order" {
  var game = game_after(6, ["go d"])
  expect game.reply("climb").contains("== 8:50 |")
  expect marks_in(game.reply("marks")) == [
    "- 1/0 1/0 1/0 0/0",
    "1/0 - 1/0 1/0 0/0",
    "1/0 1/0 - 1/0 0/0",
    "1/0 1/0 1/0 - 0/0",
    "0/0 0/0 0/0 0/0 -",
  ]

  expect game.reply("go e").contains("== 11:20 |")
  page = game.reply("marks")
  expect marks_in(page) == marks_all("1/0") and page.ends_with("(an empty line carries on to e)")
  arrival = game.reply("")
  expect arrival.contains("== 11:50 | 921 m |") and arrival.contains("\nUnder e:")
}

test "a pilot who has landed keeps their row and their column of marks" {
  var game = game_after(1312, ["go d", "climb"])
  panel = game.reply("go e")
  expect panel.contains("== 20:50 |") and panel.contains("\n  Ines  landed out")
  expect marks_in(game.reply("marks")) == [
    "- 0/1 1/1 1/1 1/1",
    "0/1 - 0/1 0/1 0/1",
    "0/1 0/1 - 1/1 1/1",
    "0/1 0/1 1/1 - 1/1",
    "0/1 0/1 1/1 1/1 -",
  ]
}

test "marks doesn't give away that a cloud is poor until the player has felt it" {
  var game = game_after(5, ["circle 3"])
  expect game.reply("look").contains("2.4?  Ines circled x3, Vera CIRCLING x1\n")
  expect marks_in(game.reply("marks"))
    == marks_all("0/0")
      + ["Marks found under b are left out, since you haven't felt the climb there."]

  _ = see_through(edit game, "go b")
  expect marks_in(game.reply("marks"))[..3]
    == ["- 0/1 0/1 0/0 0/0", "0/0 - 0/1 0/0 0/0", "0/0 0/1 - 0/0 0/0"]
}
