// After the race, everybody's instruments and diaries are laid beside the real sky.
import unicode
import ./belief { View }
import ./diary { Diary, Fake }
import ./glider { Glider }
import ./hex { Cell }
import ./lookout { Marks }
import ./maps
import ./marks
import ./pilots { Pilot }
import ./points { Outcome }
import ./race { Race }
import ./sky { Cloud, Day }
import ./standings { DayResult }
import ./units
import ./tactics

data Flight { pilot: Pilot, start: Int, glider: Glider, diary: Diary }

fn Flight.outcome(self) -> Outcome { Outcome.of(@glider) }

// Returns the flights in the order of `Pilot.all`.
fn flights_in(race: Race) -> List<Flight> {
  player = Flight {
    pilot: :player,
    start: race.order.start_of(:player),
    glider: race.player,
    diary: race.player_diary,
  }

  rivals = race.secrets().rivals.map(rival => Flight {
    pilot: rival.pilot,
    start: rival.start,
    glider: rival.glider,
    diary: rival.diary,
  })

  [player] + rivals
}

pub fn report(race: Race) -> Text {
  day = race.secrets().day
  flights = flights_in(race)
  stories = day.chart.clouds.filter_map(cloud => lure_story(day, flights, cloud))
  """
    THE REAL SKY
    {maps.revealed(day, race.player)}

    BELIEF AND TRUTH
    The climb that each pilot expected, in m/s, before reaching or passing a cloud.
    * flew into it   x3 circled there three times   - never gave it a thought
    {belief_table(day, flights)}

    TACTICS
    {(flights[1..].map(rival => habits(rival)) + stories).join("\n")}

    RESULTS
    {results_table(flights)}
    """
}

// Returns what a contest keeps of a race, once everybody is down. It prints nothing, but it's here
// because it reads the rivals' instruments, and package.stet lets only the debrief do that.
pub fn day_result(race: Race) -> DayResult {
  flights = flights_in(race)
  var found = Marks {}
  for flight in flights {
    view = View { ..race.player_view(), pilot: flight.pilot, glider: flight.glider }
    for other in view.others() {
      found.records[(flight.pilot, other)] = marks.found_today(view, flight.pilot, other)
    }
  }

  DayResult { outcomes: flights.map(flight => flight.outcome()), marks: found }
}

fn true_climb(day: Day, cloud: Cell) -> Int {
  glider.climb_in(day.sky.thermals.get(cloud) else panic("every cloud has a thermal"))
}

fn belief_table(day: Day, flights: [Flight]) -> Text {
  var rows: List<List<Text>> = [["cloud", "truth"] + flights.map(flight => " {flight.pilot.title}")]
  for cloud in day.chart.clouds {
    truth = units.signed_rate(true_climb(day, cloud.cell))
    rows.push([cloud.letter, truth] + flights.map(flight => belief_text(flight, cloud.cell)))
  }

  rows.push(["off by", ""] + flights.map(flight => mean_error(day, flight.diary)))
  unicode.format_table(rows, [:left, :right]).trim_end()
}

fn belief_text(flight: Flight, cloud: Cell) -> Text {
  believed = flight.diary.beliefs.get(cloud) else return "  -"
  circles = flight.glider.circles_in(cloud)
  visit = if circles > 0 {
    " x{circles}"
  } else if flight.glider.felt.has(cloud) {
    " *"
  } else {
    ""
  }

  "{units.rate(believed.climb).pad_start(4)}{visit}"
}

fn mean_error(day: Day, diary: Diary) -> Text {
  errors = diary.beliefs.map((cloud, believed) => (believed.climb - true_climb(day, cloud)).abs())
  if errors.is_empty() { "  -" } else { units.rate(errors.sum() / errors.size).pad_start(4) }
}

fn habits(rival: Flight) -> Text {
  scouted = rival.diary.visits.count((_, plan) => plan is :scout(_))
  followed = rival.diary.visits.size - scouted
  "{rival.pilot.title} scouted {scouted.with_noun("cloud")}, followed somebody to {followed} and faked at {rival.diary.fakes.size}."
}

// Tells the story of a poor climb: who marked it and why, and who came because of that.
fn lure_story(day: Day, flights: [Flight], cloud: Cloud) -> Text? {
  truth = true_climb(day, cloud.cell)
  if truth >= marks.poor_climb { return none }

  visitors = flights.filter(flight => flight.glider.felt.has(cloud.cell))
  var lines = List<Text>()
  for flight in visitors.sorted_by(flight => arrival_rank(flight, cloud.cell)) {
    if lured_by(flight, cloud.cell) is some((leader, expected)) {
      lines.push(
        "{flight.pilot.title} came after {name_of(leader)}, expecting {units.rate(expected)}."
      )
    }

    has_lured = flights.any(
      other => lured_by(other, cloud.cell) is some((leader, _)) and leader == flight.pilot
    )
    lines.append(motive(flight, cloud.cell, has_lured))
  }

  if lines.is_empty() { return none }
  "Under {cloud.letter}, where the climb was {units.signed_rate(truth)}:\n  {lines.join("\n  ")}"
}

// Visitors are ranked by the common clock. In a tie it's the player, and then whoever started
// first.
fn arrival_rank(flight: Flight, cloud: Cell) -> (Int, Bool, Int) {
  log = flight.glider.log
  arrival = log.find_where(entry => entry.cell == cloud) else panic("a thermal is felt from inside")
  second = flight.start + log[..=arrival].sum(entry => entry.move.seconds())
  (second, flight.pilot is not :player, flight.start)
}

// Returns the rival whose circling raised this pilot's hopes of a cloud that they then flew to.
fn lured_by(flight: Flight, cloud: Cell) -> (Pilot, Int)? {
  some(:follow(_, leader)) = flight.diary.visits.get(cloud) else return none
  believed = flight.diary.beliefs.get(cloud) else panic("a pilot's aim has a belief")
  if believed.climb > belief.average_climb { (leader, believed.climb) } else { none }
}

// Says why a pilot circled. A rival's honest climb is only worth a line if it misled somebody.
fn motive(flight: Flight, cloud: Cell, has_lured: Bool) -> List<Text> {
  first = flight.glider.log.first_where(entry => entry.is_circle_in(cloud)) else return []
  stay = "{flight.glider.circles_in(cloud).with_noun("circle")} from {units.metres(first.height)}"
  if flight.pilot is :player { return ["You made {stay}."] }
  if flight.diary.fakes.first_where(fake => fake.cloud == cloud) is some(fake) {
    sequel = if fake.became_real { ", then meant it" } else { "" }
    return ["{flight.pilot.title} FAKED a climb{sequel}, and made {stay}.", "  {reckoning(fake)}"]
  }

  if has_lured { ["{flight.pilot.title} meant it, and made {stay}."] } else { [] }
}

fn reckoning(fake: Fake) -> Text {
  gains = fake.weighed.reversed().map(choice => "{plan_name(choice.plan)} {choice.value}")
  "Seconds to gain: {gains[0]}, and then {gains[1..].join(" or ")}."
}

fn name_of(pilot: Pilot) -> Text {
  if pilot is :player { "you" } else { pilot.title }
}

fn plan_name(plan: tactics.Plan) -> Text {
  match plan {
    :scout(_) => "scouting"
    :follow(_, leader) => "following {name_of(leader)}"
    :fake => "faking"
    :climb => "climbing"
    :glide_on => "gliding on"
  }
}

fn results_table(flights: [Flight]) -> Text {
  everybody = flights.map(flight => flight.outcome())
  var rows: List<List<Text>> = [["", "", "", "km", "circles", "air gave", "sink took"]]
  for flight in flights.sorted_by(flight => flight.outcome().place(everybody)) {
    flown = flight.glider
    circles = flown.log.count(entry => entry.move is :circle)
    rows.push([
      "{flight.outcome().place(everybody)}",
      flight.pilot.title,
      result_text(flown),
      "{flown.log.size - circles}",
      "{circles}",
      units.metres(flown.log.sum(entry => entry.air * entry.move.seconds())),
      units.metres(flown.log.sum(entry => entry.move.sink() * entry.move.seconds())),
    ])
  }

  unicode.format_table(rows, [:left, :left, :left, :right, :right, :right, :right]).trim_end()
}

fn result_text(flown: Glider) -> Text {
  match flown.status {
    :finished => units.clock(flown.clock)
    :landed => "landed {flown.to_go()} km out"
    :flying => "gave up {flown.to_go()} km out"
  }
}
