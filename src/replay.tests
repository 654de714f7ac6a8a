// Checks whole races against a plain model, which has no diaries and none of the race's clock. It
// flies everybody's logged moves again in order of time, and asks each pilot what they think.
import ./belief { View }
import ./debrief
import ./game { Game, race_of }
import ./glider { Entry, Glider, Move }
import ./helpers { Morning, Stage, marks_of, true_leader }
import ./hex { Cell }
import ./lookout { Lookout, sight_landed }
import ./pilots { Pilot }
import ./player { Climb, CloudNumber, Typed, sensible_order }
import ./race { Race }
import ./screens { Story, below, marks_in, stories_in }
import ./sky { Day }
import ./tactics { Choice, Decision, Plan }
import ./units
import ./final_glide

// Before their move number `at`, the player guesses a cloud's climb or circles for show.
data Whim { at: u8, act: Act }
type Act = guess(cloud: CloudNumber, climb: Climb) | fake

// `aims` has the cloud that the player was heading for on each move.
data Played { race: Race, guesses: Map<Cell, Int>, aims: List<Cell?> }

// The player flies as a computer pilot would, apart from their whims.
fn play(morning: Morning, whims: [Whim], gives_up_at: u8?) -> Played {
  var race = Race.new(Day.new(morning.seed), morning.order(), marks_of(morning.finds))
  var guesses = Map<Cell, Int>(), plan: Plan = :glide_on
  var aims = List<Cell?>()
  while race.player.status is :flying {
    moves = race.player.log.size
    if gives_up_at is some(last) and last == moves { break }

    var decision = tactics.decide(race.player_view(), plan)
    for whim in whims.filter(whim => whim.at == moves) {
      match whim.act {
        :fake => decision.move = :circle
        :guess(number, climb) => {
          cell = race.player_view().chart.clouds[number].cell
          if race.player.felt.has(cell) { continue }
          race.note_guess(cell, climb)
          guesses[cell] = climb
        }
      }
    }

    plan = decision.plan
    aims.push(plan.cloud())
    race.fly(decision.move, plan.cloud())
  }

  race.fly_out()
  Played { race, guesses, aims }
}

// The model can't tell where any text would lead, and a long stay would only end the flight.
type KnownOrder = Typed where it is not :other(_) | :circle(_)

// The player begins with this many sensible orders, so that the drawn ones are given on every leg.
type LeadIn = Int where 0 <= it <= 50

// The player types each order into a real game, and then quits. The aims come from what was typed.
fn play_typed(morning: Morning, lead_in: LeadIn, orders: [KnownOrder]) -> Played {
  var game = Game.new(morning.seed, morning.order(), marks_of(morning.finds))
  var guesses = Map<Cell, Int>()
  var aims = List<Cell?>()
  clouds = Day.new(morning.seed).chart.clouds
  for at in 0..lead_in + orders.size {
    if game.is_over { break }
    order: Typed = if at < lead_in { sensible_order(game) } else { orders[at - lead_in] }
    aim: Cell? = match order {
      :go(n, _) | :direct(n, _) => clouds[n].cell
      :empty_line => aims.last() else none
      else => none
    }

    if order is :guess(n, climb) and not race_of(game).player.felt.has(clouds[n].cell) {
      guesses[clouds[n].cell] = climb
    }

    _ = game.reply(order.line())
    aims.grow_to(race_of(game).player.log.size, aim)
  }

  if not game.is_over { _ = game.reply("quit") }
  Played { race: race_of(game), guesses, aims }
}

// Returns the gliders in the order of `Pilot.all`.
fn gliders_of(race: Race) -> List<Glider> {
  [copy race.player] + race.secrets().rivals.map(rival => copy rival.glider)
}

fn starters_before(pilot: Pilot, race: Race) -> Int {
  race.order.pilots.find(pilot) else panic("everybody starts")
}

type Happening = ends(Move) | begins(Move) | gives_up
data Event { second: Int, pilot: Pilot, what: Happening }

// In any one second, the moves that end and a player who gives up are seen before the next moves
// are chosen.
fn timeline(race: Race) -> List<Event> {
  var events = List<Event>()
  for seat, flown in gliders_of(race) {
    pilot = Pilot.all[seat]
    var second = 120 * starters_before(pilot, race)
    for entry in flown.log {
      events.push(Event { second, pilot, what: :begins(entry.move) })
      second += entry.move.seconds()
      events.push(Event { second, pilot, what: :ends(entry.move) })
    }

    if flown.status is :flying { events.push(Event { second, pilot, what: :gives_up }) }
  }

  events.sorted_by(event => (event.second, event.what is :begins(_), event.what is :gives_up))
}

// Shows `observe` each moment at which a pilot looks around, with what they know then. For a rival
// it also has what they decide from that, given their earlier plans.
fn replay(race: Race, observe: fn(View, Event, Decision?)) {
  var stage = Stage {
    day: race.secrets().day,
    gliders: Pilot.all.map(_ => Glider.new()),
    lookout: Lookout.new(race.player_view().lookout.carried),
  }

  var plans = Pilot.all.map(_ => Plan.glide_on)
  for event in timeline(race) {
    if event.what is :ends(move) {
      stage.fly(event.pilot, move)
    } else if event.pilot is :player {
      observe(stage.view(:player), event, none)
    } else {
      view = stage.view(event.pilot)
      decision = tactics.decide(view, plans[Int(event.pilot)])
      plans[Int(event.pilot)] = decision.plan
      observe(view, event, decision)
    }

    if event.what is :gives_up {
      stage.lookout.record(:player, sight_landed(stage.view(:player).glider))
    }
  }

  expect stage.gliders == gliders_of(race)
}

test "every rival's every move follows from their own glider and the moves that had ended" (
  morning: Morning,
  whims: List<Whim>,
  gives_up_at: u8?,
) {
  replay(play(morning, whims, gives_up_at).race, (_, event, decided) => {
    if decided is some(decision) { expect event.what == :begins(decision.move) }
  })
}

// Is like `replay`, but gives the cloud that the pilot is heading for.
fn replay_with_aims(played: Played, observe: fn(View, Event, Cell?)) {
  replay(played.race, (view, event, decided) => {
    aim = match decided {
      some(decision) => decision.plan.cloud()
      // A player who gives up was still heading where their last move was.
      none => played.aims.first_items(view.glider.log.size + 1).last() else none
    }

    observe(view, event, aim)
  })
}

// Returns the last thing that each pilot thought of each unfelt cloud that was ahead, next door or
// their aim.
fn beliefs_in(played: Played) -> Map<(Pilot, Cell), Int> {
  var beliefs = Map<(Pilot, Cell), Int>()
  replay_with_aims(played, (view, event, aim) => {
    own = view.glider
    for cloud in view.chart.clouds {
      is_in_mind =
        own.leg.route(own.cell, cloud.cell).is_just_ahead() or own.cell.distance(cloud.cell) == 1
      if (is_in_mind or aim == cloud.cell) and own.log.all(entry => entry.cell != cloud.cell) {
        beliefs[(event.pilot, cloud.cell)] = view.belief(cloud.cell).climb
      }
    }
  })

  for cell, climb in played.guesses { beliefs[(Pilot.player, cell)] = climb }
  beliefs
}

test "the debrief has what each pilot believed before finding out, and how far off that was" (
  morning: Morning,
  whims: List<Whim>,
  gives_up_at: u8?,
) {
  expect_true_beliefs(play(morning, whims, gives_up_at))
}

test "whichever orders are typed, the debrief has the beliefs and lures of where they led" (
  morning: Morning,
  lead_in: LeadIn,
  orders: List<KnownOrder>,
) {
  played = play_typed(morning, lead_in, orders)
  expect_true_beliefs(played)
  expect_true_lures(played)
}

fn expect_true_beliefs(played: Played) {
  day = played.race.secrets().day
  beliefs = beliefs_in(played)
  gliders = gliders_of(played.race)

  var expected: List<Text> = ["cloud truth You Ines Vera Bruno Otto"]
  var errors = Pilot.all.map(_ => List<Int>())
  for cloud in day.chart.clouds {
    truth = (day.sky.thermals.get(cloud.cell) else panic("it has a thermal")) - 100
    var row = "{cloud.letter} {units.signed_rate(truth)}"
    for seat, pilot in Pilot.all {
      moves = gliders[seat].log.filter(entry => entry.cell == cloud.cell)
      believed = beliefs.get((pilot, cloud.cell)) else {
        expect moves.is_empty()
        row.add(" -")
        continue
      }

      errors[seat].push((believed - truth).abs())
      circles = moves.count(entry => entry.move is :circle)
      row.add(" {units.rate(believed)}")
      if circles > 0 { row.add(" x{circles}") } else if moves.size > 0 { row.add(" *") }
    }

    expected.push(row)
  }

  expected.push("off by {errors.map(own => units.rate(own.sum() / own.size)).join(" ")}")
  expect below("* flew into it", debrief.report(played.race))[..28] == expected
}

test "the debrief's map has the real air in every cell" (morning: Morning) {
  race = play(morning, [], 0).race
  day = race.secrets().day
  lines = debrief.report(race).lines()

  // The map begins at its first row that has anything on it, so home shows where it lies.
  home_row = lines.find_where(line => line.contains("#")) else panic("home is on the map")
  home_column = lines[home_row].find('#') else panic("home is in its row")
  rows = lines[1..lines.find_where(line => line.starts_with("^ strong")) else panic("it has a key")]
  expect day.sky.sinks.all(cell => helpers.country.has(cell))
  for cell in helpers.country {
    drawn = rows.get(home_row - 1 + cell.r)?.get(home_column + 2 * cell.q + cell.r + 1) else ' '
    expect drawn == match day.sky.thermals.get(cell) {
      some(400..) => '^'
      some(200..400) => '+'
      some(_) => ' '
      none => if day.sky.sinks.has(cell) { '~' } else { ' ' }
    }
  }
}

fn beats(a: Glider, b: Glider) -> Bool {
  match (a.status, b.status) {
    (:finished, :finished) => a.clock < b.clock
    (:finished, _) => true
    (_, :finished) => false
    else => a.to_go() < b.to_go()
  }
}

test "the results have everybody's place and result, best first" (
  morning: Morning,
  whims: List<Whim>,
  gives_up_at: u8?,
) {
  race = play(morning, whims, gives_up_at).race
  gliders = gliders_of(race)
  rows = below("RESULTS", debrief.report(race))[1..]
  expect rows.size == 5 and rows.map(row => row[0]).is_sorted()
  for seat, flown in gliders {
    place = 1 + gliders.count(other => beats(other, flown))
    outcome = match flown.status {
      :finished => units.clock(flown.log.sum(entry => entry.move.seconds()))
      :landed => "landed {flown.to_go()} km out"
      :flying => "gave up {flown.to_go()} km out"
    }

    expect rows.any(row => row.starts_with("{place} {Pilot.all[seat].title} {outcome} "))
  }
}

// The metres of sink in each move, from the rules page.
fn published_cost(move: Move) -> Int {
  match move {
    :glide(_, :slow) => 32
    :glide(_, :cruise) => 42
    :glide(_, :fast) => 60
    :circle => 20
  }
}

fn expect_true_totals(race: Race) {
  rows = below("RESULTS", debrief.report(race).replace(",", ""))
  for seat, flown in gliders_of(race) {
    row = rows.first_where(row => row.contains(" {Pilot.all[seat].title} ")) else panic("no row")
    [some(km), some(circles), some(air_gave), _, some(sink_took), _] =
      row.words().map(word => word.to_int()).last_items(6) else panic("it ends with four totals")

    expect km == flown.log.count(entry => entry.move is :glide(..))
    expect circles == flown.log.count(entry => entry.move is :circle)
    expect sink_took == flown.log.sum(entry => published_cost(entry.move))
    expect 1000 + air_gave - sink_took == flown.height.floor_div(100)
  }
}

test "every pilot's totals count their moves and account for their height" (
  morning: Morning,
  lead_in: LeadIn,
  orders: List<KnownOrder>,
) {
  expect_true_totals(play_typed(morning, lead_in, orders).race)
}

test "the totals account for a pilot who met only sinking air, and ended below the ground" {
  var day = helpers.day_with([])
  day.sky.sinks.extend(helpers.country)
  var race = Race.new(day)
  while race.player.status is :flying { race.fly(final_glide.next_move(race.player, :fast)) }
  race.fly_out()
  expect_true_totals(race)
  expect below("RESULTS", debrief.report(race)).last() == "5 You landed 68 km out 12 0 -288 m 720 m"
}

fn Story.cell(self, race: Race) -> Cell {
  clouds = race.secrets().day.chart.clouds
  clouds.first_where(cloud => cloud.letter == @letter)?.cell else panic("it names a cloud")
}

// Returns each line of the debrief's stories that has this phrase, after its cloud's letter.
fn lines_with(phrase: Str, race: Race) -> List<Text> {
  stories = stories_in(debrief.report(race))
  lines = stories.flat_map(story => story.lines().map(line => "{story.letter}: {line}"))
  lines.filter(line => line.contains(phrase)).sorted()
}

test "whoever is said to have come after somebody expected what they really believed" (
  morning: Morning,
  whims: List<Whim>,
) {
  played = play(morning, whims, none)
  beliefs = beliefs_in(played)
  for story in stories_in(debrief.report(played.race)) {
    for mention in story.mentions {
      [_, "came", "after", _, "expecting", climb] = mention.text.words().list() else continue
      believed = beliefs.get((mention.pilot, story.cell(played.race)))
      expect believed.map(rate => "{units.rate(rate)}.") == climb
    }
  }
}

test "those who came after somebody are just those who headed into a poor cloud on their word" (
  morning: Morning,
  whims: List<Whim>,
) {
  expect_true_lures(play(morning, whims, none))
}

fn expect_true_lures(played: Played) {
  thermals = played.race.secrets().day.sky.thermals
  var expected = List<Text>()
  replay_with_aims(played, (view, event, aim) => {
    (some(cell), :begins(:glide(heading, _))) = (aim, event.what) else return
    is_poor = thermals.get(cell) is some(0..200)
    if view.glider.cell.step(heading) != cell or not is_poor { return }

    guess = if event.pilot is :player { played.guesses.get(cell) } else { none }
    hope = guess else view.belief(cell).climb
    if true_leader(view, cell) is some(leader) and hope > 100 {
      letter = view.chart.cloud_at(cell)?.letter else panic("an aim is a cloud")
      name = if leader is :player { "you" } else { leader.title }
      expected.push(
        "{letter}: {event.pilot.title} came after {name}, expecting {units.rate(hope)}."
      )
    }
  })

  expect lines_with(" came after ", played.race) == expected.sorted()
}

test "a rival only follows, or weighs following, whoever raised their hopes most, and else scouts" (
  morning: Morning,
  whims: List<Whim>,
) {
  replay(play(morning, whims, none).race, (view, _, decided) => {
    decision = decided else return
    for plan in [decision.plan] + decision.weighed.map(choice => choice.plan) {
      if plan is :scout(cloud) { expect true_leader(view, cloud) is none }
      if plan is :follow(cloud, leader) { expect true_leader(view, cloud) == leader }
    }
  })
}

// Returns the plan for each of a rival's moves.
fn plans_in(race: Race) -> Map<Pilot, List<Plan>> {
  var plans = Map<Pilot, List<Plan>>()
  replay(race, (_, event, decided) => {
    if decided is some(decision) { plans.get_or_insert(event.pilot, []).push(decision.plan) }
  })

  plans
}

test "the debrief owns up to every fake and no other, and counts each rival's habits" (
  morning: Morning,
  whims: List<Whim>,
) {
  expect_true_fakes(play(morning, whims, none).race)
}

test "the debrief owns up to a fake that turned into a real climb" {
  expect_true_fakes(play(Morning { seed: 8248 }, [], 0).race)
}

fn expect_true_fakes(race: Race) {
  chart = race.secrets().day.chart
  var fakes = List<Text>(), habits = List<Text>()
  for pilot, plans in plans_in(race) {
    log = copy gliders_of(race)[Int(pilot)].log
    var faked = Set<Cell>(), meant = Set<Cell>(), scouted = 0, followed = 0
    for move, plan in plans {
      cell = log[move].cell
      match plan {
        :fake => _ = faked.add(cell)
        :climb if faked.has(cell) => _ = meant.add(cell)
        :scout(aim) if aim == cell => scouted += 1
        :follow(aim, _) if aim == cell => followed += 1
        else => {}
      }
    }

    for cell in faked {
      circles = log.filter(entry => entry.cell == cell and entry.move is :circle)
      stay = "{circles.size.with_noun("circle")} from {units.metres(circles[0].height)}"
      letter = chart.cloud_at(cell)?.letter else panic("a fake is under a cloud")
      sequel = if meant.has(cell) { ", then meant it" } else { "" }
      fakes.push("{letter}: {pilot.title} FAKED a climb{sequel}, and made {stay}.")
    }

    visits = "scouted {scouted.with_noun("cloud")}, followed somebody to {followed}"
    habits.push("{pilot.title} {visits} and faked at {faked.size}.")
  }

  expect lines_with(" FAKED ", race) == fakes.sorted()
  section = below("TACTICS", debrief.report(race))
  expect section[..4].sorted() == habits.sorted()
  expect not section[4..].any(line => line.contains(" scouted "))
}

test "a rival is said to have meant it just where somebody came after them, and they didn't fake" (
  morning: Morning,
  whims: List<Whim>,
) {
  race = play(morning, whims, none).race
  (lures, fakes) = (lines_with(" came after ", race), lines_with(" FAKED ", race))
  var expected = List<Text>()
  for cloud in race.secrets().day.chart.clouds {
    for rival in pilots.rivals() {
      subject = "{cloud.letter}: {rival.title}"
      has_lured = lures.any(line => {
        line.starts_with("{cloud.letter}:") and line.contains(" after {rival.title},")
      })

      if has_lured and not fakes.any(line => line.starts_with(subject)) { expected.push(subject) }
    }
  }

  honest = lines_with(" meant it", race)
    .filter(line => not fakes.has(line))
    .map(line => copy line.cut_text(" meant it").0)
  expect honest == expected.sorted()
}

test "each story tells of pilots as they first reached the cloud, on the common clock" (
  morning: Morning,
  whims: List<Whim>,
  gives_up_at: u8?,
) {
  race = play(morning, whims, gives_up_at).race
  var arrivals = Map<(Pilot, Cell), Int>()
  replay(race, (view, event, _) => {
    :begins(:glide(heading, speed)) = event.what else return
    cell = view.glider.cell.step(heading)
    _ = arrivals.get_or_insert((event.pilot, cell), event.second + speed.seconds)
  })

  // Ties go to the player and then by start order. Why a pilot came is told before what they did.
  order = stories_in(debrief.report(race)).flat_map(story => story.mentions.map(mention => {
    second = arrivals.get((mention.pilot, story.cell(race))) else panic("they were there")
    tie = if mention.pilot is :player { -1 } else { starters_before(mention.pilot, race) }
    (copy story.letter, second, tie, mention.text.contains(" made "))
  }))

  expect order.is_sorted()
}

fn reckoning_of(weighed: [Choice]) -> Text {
  var faking = "", others = List<Text>()
  for choice in weighed {
    match choice.plan {
      :fake => faking = "faking {choice.value}"
      :follow(_, :player) => others.insert(0, "following you {choice.value}")
      :follow(_, leader) => others.insert(0, "following {leader.title} {choice.value}")
      :scout(_) => others.push("scouting {choice.value}")
      :climb | :glide_on => panic("those aren't weighed")
    }
  }

  "Seconds to gain: {faking}, and then {others.join(" or ")}."
}

test "each fake shows what was weighed as it began, and each stay its circles and height" (
  morning: Morning,
  whims: List<Whim>,
  gives_up_at: u8?,
) {
  race = play(morning, whims, gives_up_at).race
  var expected = Map<(Pilot, Cell), Text>()
  replay(race, (view, event, decided) => {
    if decided is some(decision) and decision.plan is :fake {
      _ = expected.get_or_insert((event.pilot, view.glider.cell), reckoning_of(decision.weighed))
    }
  })

  gliders = gliders_of(race)
  var shown = Map<(Pilot, Cell), Text>()
  for story in stories_in(debrief.report(race)) {
    cell = story.cell(race)
    for mention in story.mentions {
      expect (mention.figures is not none) == mention.text.contains(" FAKED ")
      if mention.figures is some(figures) { shown[(mention.pilot, cell)] = figures }
      stay = mention.text.cut_text(" made ").1 else continue
      circles = gliders[Int(mention.pilot)].log.filter(
        entry => entry.cell == cell and entry.move is :circle
      )
      expect stay == "{circles.size.with_noun("circle")} from {units.metres(circles[0].height)}."
    }
  }

  expect shown == expected
}

// Returns the first circle of each of a glider's stops.
fn stops_of(flown: Glider) -> List<Entry> {
  runs = flown.log.chunks_by(entry => entry.move is :circle)
  runs.filter_map(run => if run[0].move is :circle { run[0] } else { none })
}

fn expect_few_stops(race: Race) {
  for rival in race.secrets().rivals {
    for cell, stops in stops_of(rival.glider).group_by(stop => stop.cell) {
      expect stops.size <= 2
      if stops.get(1) is some(second) {
        expect second.height < 25_000 and race.secrets().day.sky.thermals.get(cell) is some(200..)
      }
    }
  }
}

test "no rival stops in a thermal more than twice, or again unless it's good and they're low" (
  morning: Morning,
  whims: List<Whim>,
) {
  expect_few_stops(play(morning, whims, none).race)
}

test "a rival who does stop in a thermal again keeps to the same limits" {
  race = play(Morning { seed: 19_492 }, [], 0).race
  cells = stops_of(race.secrets().rivals[0].glider).map(stop => stop.cell)
  expect Set.of(cells).size < cells.size
  expect_few_stops(race)
}

// These were the only days below 100,000 on which a search found it.
test "a rival who comes back through a thermal doesn't stop again to fake" {
  seed = each(16_443, 18_377, 46_549, 83_921, 90_237)
  expect_few_stops(play(Morning { seed }, [], 0).race)
}

// Returns each pilot's moves that have ended by the time that the player's latest has.
fn ended_moves(race: Race) -> List<List<Entry>> {
  now = 120 * starters_before(:player, race) + race.player.clock
  ends = timeline(race).filter(event => event.what is :ends(_) and event.second <= now)
  gliders = gliders_of(race)
  Pilot.all.map(pilot => copy gliders[Int(pilot)].log[..ends.count(event => event.pilot == pilot)])
}

// Works out the `marks` page from the logs and the real sky, in the form that `marks_in` gives.
fn true_marks(race: Race, carried: lookout.Marks) -> List<Text> {
  (day, logs) = (race.secrets().day, ended_moves(race))
  var lines = List<Text>(), left_out = Set<Text>()
  for finder in Pilot.all {
    var entries = List<Text>()
    for marker in Pilot.all {
      var record = carried.found_by(finder, marker)
      for cloud in day.chart.clouds {
        circles =
          logs[Int(marker)].count(entry => entry.cell == cloud.cell and entry.move is :circle)
        was_inside = logs[Int(finder)].any(entry => entry.cell == cloud.cell)
        if marker == finder or circles < 2 or not was_inside { continue }
        if race.player.log.all(entry => entry.cell != cloud.cell) {
          _ = left_out.add(cloud.letter)
        } else if day.sky.thermals.get(cloud.cell) is some(0..200) {
          record.poor += 1
        } else {
          record.good += 1
        }
      }

      entries.push(if marker == finder { "-" } else { "{record.good}/{record.poor}" })
    }

    lines.push(entries.join(" "))
  }

  letters = left_out.keys().sorted().join(", ")
  if letters == "" { return lines }
  lines + ["Marks found under {letters} are left out, since you haven't felt the climb there."]
}

fn expect_row_on_panel(row: Str, panel: Str) {
  entries = row.words().list()
  for rival in pilots.rivals() {
    line = panel.lines().first_where(line => line.starts_with("  {rival.title} "))
      else panic("every rival is on the panel")
    if line.contains("landed out") or line.contains("finished") { continue }
    shown = line.cut_text(" (has marked ").1 else "0 good, 0 poor)"
    expect shown == "{entries[Int(rival)].replace("/", " good, ")} poor)"
  }
}

// The player gives sensible orders, except for a fake on each of the turns in `fakes`.
test "all through a game, marks counts the moves that have ended, and agrees with the panel" (
  morning: Morning,
  fakes: List<LeadIn>,
) {
  carried = marks_of(morning.finds)
  var game = Game.new(morning.seed, morning.order(), carried), turn = 0
  while not game.is_over {
    before = copy game
    shown = marks_in(game.reply("marks"))
    expect game == before
    expect shown == true_marks(race_of(game), carried)
    expect_row_on_panel(shown[0], game.reply("look"))

    is_fake = fakes.any(fake => fake == turn)
    _ = game.reply(if is_fake { "circle 2" } else { sensible_order(game).line() })
    turn += 1
  }
}
