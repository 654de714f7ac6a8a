import ./player { Typed, game_after, listing, see_through, sensible_order }
import ./screens { marks_in, row_of }

// The tests in other files reach a Game's private parts through these.
pub fn game_of(take race: Race, speed: Speed = :cruise) -> Game { Game { race, speed } }
pub fn with_race(game: Game, take race: Race) -> Game { Game { ..game, race } }
pub fn race_of(game: Game) -> read Race { game.race }
pub fn speed_of(game: Game) -> Speed { game.speed }
pub fn page_of(game: Game, page: Page) -> Text { game.page(page) }
pub fn is_interrupted(game: Game) -> Bool { game.interrupted is not none }
pub fn fly_task(edit game: Game, task: Task) -> Text { game.fly(task, game.speed) }

test "the rules publish the sink rates" {
  var game = Game.new(1)
  expect game.reply("rules").lines()[..5] == [
    "          km/h  sink, m/s  each km takes  and costs",
    "slow        90        0.8           40 s       32 m",
    "cruise     120        1.4           30 s       42 m",
    "fast       150        2.5           24 s       60 m",
    "circling              1.0",
  ]
}

test "the rules publish how the air behaves, in the figures that are proved of it" {
  var game = Game.new(1)
  figure = each(
    "You start at 1,000 m",
    "A circle takes 20 s",
    "gets 1/5 of it",
    "cloudbase of 1,200 m",
    "sinks at 1.0 m/s",
  )
  expect game.reply("rules").contains(figure)
}

test "the rules say what a single circle counts for" {
  var game = Game.new(1)
  expect game.reply("rules").contains("takes it as a visit without circling")
}

test "a page or a refused order changes nothing" {
  var game = Game.new(1)
  before = copy game
  _ = game.reply(
    each("look", "map", "clouds", "marks", "log", "rules", "help", "", "climb", "go", "go a warp")
  )
  expect game == before
}

test "an empty line carries on, at the speed that's set" {
  var game = Game.new(1)
  expect game.reply("course").contains("an empty line carries on along the course")
  flown = game.race.player.log.size
  _ = game.reply("fast")
  _ = game.reply("")
  expect game.race.player.log[flown].move is :glide(_, :fast)
}

test "whatever is typed, the game asks for an order until it's over" (
  seed: Int,
  lines: List<Typed>,
) {
  var game = Game.new(seed)
  for typed in lines {
    if game.is_over { return }
    reply = game.reply(typed.line())
    expect reply.contains("Your order?") == not game.is_over
  }
}

// Reads a figure such as "-1.40" or "1,000" in hundredths.
fn hundredths(figure: Str) -> Int {
  number = figure.replace(",", "").to_float() else panic("it's a number")
  (number * 100.0).round().to_int() else panic("it's finite")
}

// The figures here are those on the rules page.
fn expect_true_log(game: Game) {
  own = game.race.player
  var height = own.height
  for line in reverse game.page(:log).lines()[1..] {
    words = line.words().list()
    [name, from, _, seconds, air, sink, change, _] = words.last_items(8) else panic("it's a row")
    expect (seconds, sink) == match name {
      "slow" => ("40", "-0.80")
      "cruise" => ("30", "-1.40")
      "fast" => ("24", "-2.50")
      else => ("20", "-1.00")
    }

    expect hundredths(change) * 100 == (hundredths(air) + hundredths(sink)) * hundredths(seconds)
    height -= hundredths(change)
    expect hundredths(from) == height / 100 * 100
  }
}

fn expect_true_climbs(game: Game) {
  view = game.race.player_view()
  page = game.page(:clouds)
  for cloud in view.chart.clouds {
    lift = game.race.secrets().day.sky.thermals.get(cloud.cell) else panic("it has a thermal")
    has_been_inside = view.glider.log.any(entry => entry.cell == cloud.cell)
    expect row_of(page, cloud.letter).has(
      if has_been_inside {
        units.signed_rate(lift - 100)
      } else {
        "{units.rate(view.belief(cloud.cell).climb)}?"
      }
    )
  }
}

test "all through a game, the panel, the log and the list show the true heights and climbs" (
  seed: Int,
) {
  var game = Game.new(seed)
  while not game.is_over {
    expect game.page(:look).contains(" | {(game.race.player.height / 100).with_commas()} m | ")
    expect_true_log(game)
    expect_true_climbs(game)
    _ = game.reply(sensible_order(game).line())
  }
}

test "a rival who lands under a cloud isn't said to have flown on" {
  var game = game_after(3974, ["go a", "circle 3", "circle 3", "go c", "go c", "", "go e", "go b"])
  reply = game.reply("go h")
  view = game.race.player_view()
  bruno = view.lookout.last_seen(:bruno)
  expect bruno.status == :landed and view.chart.cloud_at(bruno.cell)?.letter == "h"
  expect not reply.contains("Bruno flies on past h")
  expect not row_of(game.page(:clouds), "h").has("Bruno")
}

test "the list keeps a rival's circles while they fly back through the cloud" {
  var game = game_after(8489, ["go b fast", "circle 3", "circle 3", "circle 3"])
  expect game.page(:clouds).contains("Ines circled")
  expect game.reply("go d cruise").contains("\n  Ines  4 km behind, gliding under b")
  expect row_of(game.page(:clouds), "b").has("Ines")
}

test "a rival who marks a cloud and leaves within one kilometre isn't said to be circling" {
  var game = game_after(3060, ["go b", "circle 3", "circle 3", "go d slow"])
  reply = game.reply("")
  expect reply.contains("\n  Ines  6 km ahead, gliding ") and reply.contains("Ines circled x2")
  expect reply.starts_with("* Ines leaves e after only 2 circles.\n==")
}

test "the player hears that a rival has turned their cloud down, however far off it is" {
  var game = game_after(12, ["go a", "climb", "circle 12"])
  expect listing(game, "k").km == 31 and not row_of(game.page(:clouds), "k").has("Ines")
  reply = game.reply("go k slow")
  expect game.page(:clouds).contains("Ines flew on")
  expect reply.contains("* Ines flies on past k without circling.\n") and listing(game, "k").km > 18
}

test "circle 10 is over on reaching cloudbase" {
  var game = game_after(3, ["go a"])
  expect game.reply("circle 10").contains("== 5:00 | 1,232 m |")
  expect game.race.player.log.count(entry => entry.move is :circle) == 6
  expect game.reply("").starts_with("There's no order to carry on with.")
}

// Returns the rows of a `marks` page that has this entry everywhere off the diagonal.
fn marks_all(entry: Str) -> List<Text> {
  List.filled_by(5, row => {
    List.filled_by(5, column => if row == column { "-" } else { entry }).join(" ")
  })
}

test "help lists marks, which has nothing to count while only the marker has been there" {
  var game = Game.new(5)
  expect game.reply("help").contains("\nmarks ")
  expect game.reply("look").contains("Ines circled x3")
  expect marks_in(game.reply("marks")) == marks_all("0/0")
}

test "the player's second circle is found out by those who have been and gone" {
  var game = game_after(5, ["go b", ""])
  page = """
    MARKS found so far, as good/poor
    found by  You  Ines  Vera  Bruno  Otto
    You         -   0/1   0/1    0/0   0/0
    Ines      0/0     -   0/1    0/0   0/0
    Vera      0/0   0/1     -    0/0   0/0
    Bruno     0/0   0/0   0/0      -   0/0
    Otto      0/0   0/0   0/0    0/0     -
    {game.prompt()}
    """
  expect game.reply("look").starts_with("== 2:30 |") and game.reply("marks") == page

  _ = game.reply("circle 1")
  expect game.reply("marks") == page

  expect game.reply("circle 1").starts_with("== 3:10 |")
  expect game.reply("marks")
    == page.replace("Ines      0/0", "Ines      0/1").replace("Vera      0/0", "Vera      0/1")
}

test "marks counts a good climb for all who have reached it, and keeps an interrupted order" {
  var game = game_after(6, ["go d"])
  expect game.reply("climb").contains("== 8:50 |")
  expect marks_in(game.reply("marks")) == [
    "- 1/0 1/0 1/0 0/0",
    "1/0 - 1/0 1/0 0/0",
    "1/0 1/0 - 1/0 0/0",
    "1/0 1/0 1/0 - 0/0",
    "0/0 0/0 0/0 0/0 -",
  ]

  expect game.reply("go e").contains("== 11:20 |")
  page = game.reply("marks")
  expect marks_in(page) == marks_all("1/0") and page.ends_with("(an empty line carries on to e)")
  arrival = game.reply("")
  expect arrival.contains("== 11:50 | 921 m |") and arrival.contains("\nUnder e:")
}

test "a pilot who has landed keeps their row and their column of marks" {
  var game = game_after(1312, ["go d", "climb"])
  panel = game.reply("go e")
  expect panel.contains("== 20:50 |") and panel.contains("\n  Ines  landed out")
  expect marks_in(game.reply("marks")) == [
    "- 0/1 1/1 1/1 1/1",
    "0/1 - 0/1 0/1 0/1",
    "0/1 0/1 - 1/1 1/1",
    "0/1 0/1 1/1 - 1/1",
    "0/1 0/1 1/1 1/1 -",
  ]
}

test "marks doesn't give away that a cloud is poor until the player has felt it" {
  var game = game_after(5, ["circle 3"])
  expect game.reply("look").contains("2.4?  Ines circled x3, Vera CIRCLING x1\n")
  expect marks_in(game.reply("marks"))
    == marks_all("0/0")
      + ["Marks found under b are left out, since you haven't felt the climb there."]

  _ = see_through(edit game, "go b")
  expect marks_in(game.reply("marks"))[..3]
    == ["- 0/1 0/1 0/0 0/0", "0/0 - 0/1 0/0 0/0", "0/0 0/1 - 0/0 0/0"]
}
