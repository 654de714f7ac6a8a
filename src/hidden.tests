// No reply gives away unfelt air or the rivals' instruments. Each test compares a game with a twin
// in which those differ.
import ./game { Game, race_of, with_race }
import ./glider
import ./helpers { opposite_day }
import ./orders { Page }
import ./player { sensible_order }
import ./race { moved_to }
import ./sky { Day }

fn Game.on(self, take day: Day) -> Game { with_race(self, moved_to(race_of(self), day)) }

fn Game.rival_gliders(self) -> List<glider.Glider> {
  race_of(self).secrets().rivals.map(rival => copy rival.glider)
}

fn Game.rival_moves(self) -> List<(List<glider.Move>, glider.Status)> {
  @rival_gliders().map(flown => (flown.log.map(entry => entry.move), flown.status))
}

fn expect_same_unless_flown(take game: Game, take twin: Game, line: Str) {
  clock = race_of(game).player.clock
  (reply, twins_reply) = (game.reply(line), twin.reply(line))
  expect (race_of(game).player.clock == clock) == (race_of(twin).player.clock == clock)
  if race_of(game).player.clock == clock { expect reply == twins_reply }
}

// Returns the day on which the rivals had far better air before this order than they really did.
// Where the player has been, and where the rivals are during the order, it's as it was.
fn kinder_day(before: Game, after: Game) -> Day {
  var day = copy race_of(before).secrets().day
  var kept = Set.of(race_of(after).player.log.map(entry => entry.cell))
  earlier = before.rival_gliders()
  for seat, flown in after.rival_gliders() {
    kept.extend(flown.log[max(earlier[seat].log.size - 1, 0)..].map(entry => entry.cell))
  }

  day.sky.sinks.retain(cell => kept.has(cell))
  for cell in day.sky.thermals.keys() {
    if not kept.has(cell) { day.sky.thermals[cell] = 600 }
  }

  day
}

// Plays a whole game, and returns the replies that could be compared with higher rivals.
fn compare_with_higher_rivals(seed: Int) -> List<Text> {
  var game = Game.new(seed), compared = List<Text>()
  loop {
    before = copy game
    line = sensible_order(game).line()
    reply = game.reply(line)
    if game.is_over { return compared }

    var twin = before.on(kinder_day(before, game))
    twins_reply = twin.reply(line)

    // A higher rival may choose another move or stay out of a field, and that's there for all to
    // see.
    if twin.rival_moves() != game.rival_moves() { continue }
    expect twins_reply == reply
    heights = game.rival_gliders().map(flown => flown.height)
    if twin.rival_gliders().map(flown => flown.height) != heights { compared.push(reply) }
  }
}

test "no page, guess or refusal changes if all unfelt air is the opposite, and the rivals' heights with it" (
  seed: Int,
) {
  var game = Game.new(seed)
  day = copy race_of(game).secrets().day
  lines = Page.all.map(page => copy page.name)
    + ["fast", "climb", "climb 1", ""]
    + day.chart.clouds.map(cloud => "guess {cloud.letter} 2")

  while not game.is_over {
    twin = game.on(opposite_day(day, [race_of(game).player]))
    expect twin.opening() == game.opening()
    for line in lines { expect_same_unless_flown(game, twin, line) }
    _ = game.reply(sensible_order(game).line())
  }
}

test "no news changes if the air that nobody has met is the opposite" (seed: Int) {
  var game = Game.new(seed)
  day = copy race_of(game).secrets().day
  loop {
    before = copy game
    line = sensible_order(game).line()
    reply = game.reply(line)
    if game.is_over { return }

    var twin = before.on(opposite_day(day, [race_of(game).player] + game.rival_gliders()))
    expect twin.reply(line) == reply
  }
}

test "no news changes with the rivals' heights or what they've felt, while they fly the same" (
  seed: Int,
) {
  _ = compare_with_higher_rivals(seed)
}

test "the games with higher rivals compare every kind of news about them" {
  var replies = List<Text>()
  for seed in 0..12 { replies.append(compare_with_higher_rivals(seed)) }
  for news in [" is circling under ", " flies on past ", " after only "] {
    expect replies.any(reply => reply.contains(news))
  }
}
