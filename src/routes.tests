// The way that `go` and `direct` fly to a cloud, and how an empty line carries on along it.
import ./course
import ./game { Game, game_of, is_interrupted, race_of, speed_of }
import ./glider { Speed }
import ./player { FirstStart, game_after, listing, race_at, see_through }
import ./sky

// At 31:30 the player is 3 km short of the Abbey, and p is between the Abbey and the Lake.
fn before_the_abbey() -> Game { game_after(52, ["go e", "climb", "go k", "climb"]) }

// The player chose r via the Abbey, 15 km away, and is interrupted after 9 km with it rounded.
fn past_the_abbey() -> Game { game_after(96, ["go e", "climb", "go l", "climb", "go r"]) }

// What a player may type during an interruption, without giving up the order.
table Aside | line: Str {
  panel     | "look"
  list      | "clouds"
  marks     | "marks"
  guess     | "guess z 2"
  mistyped  | "go a warp"
  refused   | "climb 1"
  slower    | "slow"
  faster    | "fast"
}

// Types `go`, carries it on to its end, and compares the glide with the row that was listed.
fn expect_listed_glide(take game: Game, cloud: sky.Cloud, asides: [Aside]) {
  row = listing(game, cloud.letter)
  start = copy race_of(game).player
  listed_speed = speed_of(game)
  _ = game.reply("go {cloud.letter}")
  for aside in asides {
    if not is_interrupted(game) { break }
    is_via_later_turn = listing(game, cloud.letter).via is some(now) and now > (row.via else 0)
    doing = if is_via_later_turn { "straight to" } else { "to" }
    expect game.reply(aside.line).ends_with("carries on {doing} {cloud.letter})")
    _ = game.reply("")
  }

  if is_interrupted(game) { _ = see_through(edit game, "") }
  own = race_of(game).player
  moves = own.log[start.log.size..]
  expect moves.size <= row.km
  if own.status is not :flying { return }

  expect own.cell == cloud.cell and moves.size == row.km
  if row.via is some(turnpoint) { expect Int(own.leg) >= turnpoint }
  if moves.all(entry => entry.move is :glide(_, speed) and speed == listed_speed) {
    in_still_air = own.height - moves.sum(entry => entry.air * entry.move.seconds())
    expect row.arrive == if in_still_air > 0 { in_still_air / 100 } else { none }
  }
}

test "go rounds the turnpoint that was listed, and not the next one too" {
  var game = before_the_abbey()
  expect game.reply("look").contains("\np via 2  14      +2    626 m   1.0?")
  expect game.reply("go p").lines()[..3] == [
    "* Sinking air cost you an extra 180 m.",
    "== 38:30 | 476 m | cruise | 3 km to the Lake, 37 km to home",
    "Under p: circling gives +4.0 m/s.",
  ]
}

test "go flies the listed way at another speed too" {
  var game = before_the_abbey()
  reply = see_through(edit game, "go p fast")
  expect reply.contains("== 37:06 |")
  expect reply.contains("| fast | 3 km to the Lake, 37 km to home\nUnder p:")
}

test "go leaves the next turnpoint unrounded, even for a cloud that's just beyond it" {
  var game = game_after(59, ["go f", "climb", "go k", "climb"])
  listed = game.reply("look")
  expect listed.starts_with("== 28:20 |") and listed.contains("\nq via 2  16 ")
  reply = see_through(edit game, "go q")
  expect reply.contains("== 36:20 |")
  expect reply.contains(" km to the Lake, ") and reply.contains("\nUnder q:")
}

test "go flies what the list shows now, once a turnpoint has changed it" {
  var game = before_the_abbey()
  listed = game.reply("course")
  expect listed.contains("* You round the Abbey.\n== 33:00 |") and listed.contains("\np via 3  15 ")
  expect game.reply("go p").contains("== 40:30 | 308 m | cruise | 32 km to home\nUnder p:")
}

test "an interrupted go carries on along the listed way, and so stays out of a field" {
  var game = game_after(100, ["go e", "", "climb", "go j", "", "climb"])
  listed = game.reply("look")
  expect listed.starts_with("== 25:50 |") and listed.contains("\nr via 2  18 ")
  interruption = game.reply("go r")
  expect interruption.contains("== 28:20 |") and interruption.contains("\nUnder l:")
  expect interruption.ends_with("(an empty line carries on to r)")
  expect see_through(edit game, "")
    .contains("== 34:50 | 226 m | cruise | 5 km to the Lake, 39 km to home\nUnder r:")
}

test "the prompt says that it carries on straight, once the list shows a later turnpoint" {
  var game = past_the_abbey()
  expect game.reply("look").contains("\nr via 3  11 ")
  expect game.reply(each(Aside.all).line).ends_with("(an empty line carries on straight to r)")

  flown = race_of(game).player.log.size
  expect see_through(edit game, "").contains("4 km to the Lake, 38 km to home\nUnder r:")
  expect race_of(game).player.log.size == flown + 6
}

test "typing go again is a new order, by the way that's listed then" {
  var game = past_the_abbey()
  flown = race_of(game).player.log.size
  expect see_through(edit game, "go r").contains("\nUnder r:")
  expect race_of(game).player.log.size == flown + 11 and race_of(game).player.leg == :finish
}

test "direct ignores the turnpoint that's listed" {
  var game = before_the_abbey()
  expect game.reply("direct p")
    .contains("== 37:30 | 741 m | cruise | 11 km to the Abbey, 57 km to home\nUnder p:")
}

test "the prompt for direct is the same whatever the list shows" {
  var game = game_after(100, ["go e", "", "climb", "go j", "", "climb"])
  reply = game.reply("direct r")
  expect reply.contains("\nr via 2 ") and reply.ends_with("(an empty line carries on to r)")
}

test "from anywhere, go flies the listed kilometres, and only the air changes the listed height" (
  seed: Int,
  first: FirstStart,
  speed: Speed,
  asides: List<Aside>,
) {
  for km in first..course.length by 10 {
    game = game_of(race_at(seed, km), speed)
    for cloud in race_of(game).player_view().chart.clouds {
      expect_listed_glide(game, cloud, asides)
    }
  }
}
