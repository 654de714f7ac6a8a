// What the screen says of a final glide, and whether `home` bears it out.
import ./course
import ./final_glide
import ./game { Game, fly_task, game_of, page_of, race_of }
import ./glider { Speed }
import ./helpers
import ./hex
import ./player { race_at, see_through }
import ./race { Race }

type Circles = Int where 0 <= it <= 8
type KmAside = Int where 0 <= it <= 3

// Returns the spare metres that the panel reports for a final glide, or none if it's short.
fn reported_spare(game: Game, speed: Speed) -> Int? {
  (_, rest) = page_of(game, :look).cut_text("{speed.name} reachable (+")
  (try rest).cut(' ').0.replace(",", "").to_int() else panic("it has a figure")
}

// Types `home`, and compares the whole glide with what the panel reported.
fn expect_reported_glide(take game: Game, speed: Speed, is_named: Bool) {
  reported = reported_spare(game, speed)
  start = copy race_of(game).player
  if not is_named { _ = game.reply(speed.name) }
  _ = game.reply(if is_named { "home {speed.name}" } else { "home" })
  was_interrupted = not game.is_over
  if was_interrupted { _ = see_through(edit game, "") }

  own = race_of(game).player
  moves = own.log[start.log.size..]
  if reported is some(spare) and moves.all(entry => entry.air >= 0) {
    expect own.status == :finished and not was_interrupted
    expect (own.height - moves.sum(entry => entry.air * entry.move.seconds())) / 100 == spare
  }

  if reported is none and moves.all(entry => entry.air <= 0) { expect own.status == :landed }
}

test "in still air, the player gets home exactly when the screen says that it's reachable" {
  speed = each(Speed.all)
  wasted_circles = each(0, 6, 7, 16, 17)

  // The air is still from 20 km out, which the player reaches at 968 m.
  var day = helpers.day_with([])
  for cell in course.line()[1..60] { day.sky.thermals[cell] = 400 }
  var race = Race.new(day)
  while race.player.to_go() > 20 { race.fly(race.player.toward(race.player.leg.end, :slow)) }
  for _ in 0..wasted_circles { race.fly(:circle) }

  var game = game_of(race)
  is_promised = game.reply("look").contains("{speed.name} reachable")
  var reply = game.reply("home {speed.name}")
  while not game.is_over { reply = game.reply("") }
  expect reply.starts_with("You cross the line") == is_promised
  expect is_promised == (96_800 - 2000 * wasted_circles > 20 * speed.loss())
}

test "home rounds the Lake on a final glide, and gets there exactly when the screen says so" {
  to_go = each(35..=39)
  (circles, metres) = each((1, 1060), (2, 1120), (3, 1180), (4, 1240))
  var day = helpers.day_with([])
  for cell in course.line()[1..=80 - to_go] { day.sky.thermals[cell] = 400 }
  var race = Race.new(day)
  while race.player.to_go() > to_go { race.fly(final_glide.next_move(race.player, :slow)) }
  for _ in 0..circles { race.fly(:circle) }
  expect race.player.leg == :lake

  var game = game_of(race)
  spare = metres - 32 * to_go
  expect reported_spare(game, :slow) == if spare > 0 { spare } else { none }
  if spare > 0 {
    expect game.reply("home slow").lines()[0].ends_with(", at {spare} m.")
    expect race_of(game).player.status == :finished
  } else {
    expect see_through(edit game, "home slow").starts_with("You land in a field")
  }
}

test "from on or off the course, home bears out the panel unless it meets other air" (
  seed: Int,
  circles: Circles,
  heading: hex.Heading,
  aside: KmAside,
  is_named: Bool,
) {
  for km in [40, 43, 44, 45, 46, 52, 60, 70] {
    var race = race_at(seed, km)
    for _ in 0..circles { race.fly(:circle) }
    for _ in 0..aside { race.fly(:glide(heading, :slow)) }
    game = game_of(race)
    for speed in Speed.all { expect_reported_glide(game, speed, is_named) }
  }
}

test "news of the final glide names the speed that's flown, and agrees with the panel" {
  (speed, to_go) = each((Speed.slow, 36), (Speed.cruise, 27), (Speed.fast, 19))
  var game = game_of(race_at(1, 80 - to_go), speed)
  expect reported_spare(game, speed) is none
  expect game.reply("climb").starts_with("* Home is now reachable at {speed.name}, in still air.\n")
  expect reported_spare(game, speed) is not none

  // Flying back along the course uses up what was spare.
  behind = course.line()[80 - to_go - 5]
  expect fly_task(edit game, :visit(behind, :direct))
    .contains("* Home is no longer reachable at {speed.name}, in still air.\n")
  expect reported_spare(game, speed) is none
}
