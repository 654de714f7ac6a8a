// How a computer pilot chooses a move. Each choice is valued in the seconds that it's expected to
// save. Heights are in centimetres, and climbs in centimetres a second.
import ./belief { View }
import ./course { longest_detour }
import ./final_glide
import ./glider { Glider, Move, Speed, stops_in }
import ./hex { Cell }
import ./marks
import ./pilots { Pilot }
import ./sky

pub type Plan =
  | scout(cloud: Cell)  // try a cloud where nobody's circling has raised the estimate
  | follow(cloud: Cell, leader: Pilot)
  | fake  // circle in a poor climb, to draw others to it
  | climb
  | glide_on  // straight along the course, for the finish or for want of anything better

pub fn Plan.cloud(self) -> Cell? {
  match self {
    :scout(cloud) | :follow(cloud, _) => cloud
    :fake | :climb | :glide_on => none
  }
}

pub data Choice { plan: Plan, value: Int }

// `weighed` has the best choice of each kind that was open.
pub data Decision { plan: Plan, move: Move, weighed: List<Choice> = [] }

// The climb that a pilot hopes to find, and the one that they'd otherwise settle for.
const good_climb = 330
const fallback_climb = 130

// A kilometre takes 30 s to fly, and about as long again to climb back.
const seconds_per_km = 60

const change_of_mind_seconds = 15
const lowest_arrival = 4000

// A fake needs this much height above the reserve, and a rival within this many kilometres.
const faking_margin = 30_000
const luring_range = 15

// What it costs to arrive low at a poor climb, apart from the detour.
const disappointment_seconds = 60

// Below this height a pilot slows down to stretch the glide.
const stretching_height = 40_000

// A pilot who arrives below this height will stop in a thermal that they've been in before.
const desperate_height = 25_000
const most_stops = 2

pub fn decide(view: View, previous: Plan) -> Decision {
  require view.glider.status is :flying

  claim if result.plan.cloud() is some(cloud) { not view.glider.felt.has(cloud) }
  claim if result.plan is :fake {
    any other in view.others() { could_be_lured(view, other) }
  }

  // No circle begins a third stop.
  claim if result.move is :circle {
    view.glider.is_circling() or stops_in(view.glider.log, view.glider.cell) < 2
  }

  own = view.glider
  if final_glide_speed(view) is some(speed) {
    return Decision { plan: :glide_on, move: final_glide.next_move(own, speed) }
  }

  var weighed = best_clouds(view, previous)
  best = weighed.max_by(choice => choice.value)
  if should_climb(view, best?.plan) { return Decision { plan: :climb, move: :circle } }

  // A fake only delays the next glide, so it's worth doing whenever it gains more than it costs.
  if best is not none and weigh_fake(view) is some(fake) {
    weighed.push(fake)
    if fake.value > 0 { return Decision { plan: :fake, move: :circle, weighed } }
  }

  plan = best?.plan else last_resort(view)
  Decision { plan, move: glide_for(view, plan), weighed }
}

// Returns the speed to glide home at, or none if it isn't time yet.
fn final_glide_speed(view: View) -> Speed? {
  own = view.glider
  margin = min(view.pilot.reserve / 2, 2500 * own.to_go())  // in case of sinking air
  fastest = try Speed.all.last_where(speed => {
    final_glide.report(own, speed) is :reachable(spare) and spare >= margin
  })

  // In a good thermal it pays to climb further, and then fly faster.
  if own.climb_here() is some(climb) and own.height < sky.cloudbase {
    if Int(fastest) < Int(speed_for(climb)) { return none }
  }

  fastest
}

// Returns the speed that makes the best time if its height is won back at this climb.
fn speed_for(climb: Int) -> Speed {
  if climb > 300 { :fast } else if climb > 100 { :cruise } else { :slow }
}

fn should_climb(view: View, next: Plan?) -> Bool {
  own = view.glider
  climb = own.climb_here() else return false
  if climb <= 0 or own.height >= sky.cloudbase or not may_stop(own, climb) { return false }
  cloud = next?.cloud() else return true  // There's nowhere else to go.

  is_much_better = view.belief(cloud).climb >= max(climb + 80, 220)

  // The higher a pilot is, the choosier: anything will do at 400 m, but only 2 m/s at 1,000 m.
  not is_much_better and climb >= (own.height - 42_000) / 300
}

// A pilot who comes back into a thermal only stops if they're low and it's good, and never for a
// third time. That limits the height they can gain, so every flight ends.
fn may_stop(own: Glider, climb: Int) -> Bool {
  if earlier_stops(own) >= most_stops { return false }
  not has_come_back(own) or (climb >= marks.poor_climb and arrival_height(own) < desperate_height)
}

fn has_come_back(own: Glider) -> Bool {
  own.log.count(entry => entry.cell == own.cell and entry.move is not :circle) > 1
}

// Returns the height at which the pilot's latest glide ended, before any circles since.
fn arrival_height(own: Glider) -> Int {
  arrival = own.log.find_last_where(entry => entry.move is not :circle)
    else panic("a pilot who has come back has glided")
  own.log.get(arrival + 1)?.height else own.height
}

// Counts the times that the pilot has circled here and then left.
fn earlier_stops(own: Glider) -> Int {
  claim own.is_circling() or result == stops_in(own.log, own.cell)

  var stops = 0
  for at in 1..own.log.size {
    invariant own.log.is_empty()
      or stops_in(own.log[..at], own.cell)
        == stops + if own.log[at - 1].is_circle_in(own.cell) { 1 } else { 0 }

    if own.log[at - 1].is_circle_in(own.cell) and not own.log[at].is_circle_in(own.cell) {
      stops += 1
    }
  }

  stops
}

// Returns the best cloud to scout and the best one to follow somebody to, where there are any.
fn best_clouds(view: View, previous: Plan) -> List<Choice> {
  choices = view.chart.clouds.filter_map(cloud => weigh_cloud(view, cloud.cell, previous))
  var best = List<Choice>()
  for is_scouting in [true, false] {
    of_kind = choices.filter(choice => (choice.plan is :scout(..)) == is_scouting)
    if of_kind.max_by(choice => choice.value) is some(choice) { best.push(choice) }
  }

  best
}

fn weigh_cloud(view: View, cloud: Cell, previous: Plan) -> Choice? {
  own = view.glider
  route = own.leg.route(own.cell, cloud)
  if own.felt.has(cloud) or route.detour > longest_detour { return none }

  // The reserve is there to be spent if a glide that's under way goes badly.
  is_under_way = previous.cloud() == cloud
  floor = if is_under_way { lowest_arrival } else { view.pilot.reserve }
  if own.height - route.km * Speed.slow.loss() < floor { return none }

  arrival = own.height - route.km * Speed.cruise.loss()
  odds = percent_chance(view.belief(cloud).climb)
  room = sky.cloudbase - arrival
  saving = room / fallback_climb - room / good_climb
  value = (odds * saving - (100 - odds) * trouble(view.pilot, arrival)) / 100
    - route.detour * seconds_per_km

  loyalty = if is_under_way { change_of_mind_seconds } else { 0 }
  Choice { plan: plan_for(view, cloud), value: value + loyalty }
}

// Returns the chance of a good climb, given the climb that's expected. Nothing unfelt is certain.
fn percent_chance(expected_climb: Int) -> Int { (100 * expected_climb / good_climb).clamp(0, 90) }

// Returns the seconds lost by finding nothing at this height, and having to take whatever comes
// next.
fn trouble(pilot: Pilot, height: Int) -> Int {
  metres_low = max(pilot.reserve + 50_000 - height, 0) / 100
  metres_low * metres_low / 500
}

pub fn plan_for(view: View, cloud: Cell) -> Plan {
  if view.belief(cloud).leader is some(leader) { :follow(cloud, leader) } else { :scout(cloud) }
}

// Weighs the time that those behind may lose against the circles still needed to convince them.
fn weigh_fake(view: View) -> Choice? {
  own = view.glider
  climb = try own.climb_here()
  circles = belief.convincing_circles - own.circles_in(own.cell)
  if climb >= marks.poor_climb or circles <= 0 or earlier_stops(own) > 0 { return none }

  gain = circles * glider.circle_seconds * climb
  if own.height + gain < view.pilot.reserve + faking_margin { return none }

  cost = circles * glider.circle_seconds - gain / fallback_climb
  harm = view.others().sum(other => harm_to(view, other))
  Choice { plan: :fake, value: harm * view.pilot.guile / 100 - cost }
}

// Returns true if the other pilot is seen in the air, and has yet to find out about this cloud.
spec fn could_be_lured(view: View, other: Pilot) -> Bool {
  view.lookout.last_seen(other).status is :flying
    and not view.lookout.has_visited(other, view.glider.cell)
}

// Returns the seconds that a fake here can be expected to cost one rival.
fn harm_to(view: View, other: Pilot) -> Int {
  claim could_be_lured(view, other) or result == 0

  here = view.glider.cell
  seen = view.lookout.last_seen(other)
  route = seen.leg.route(seen.cell, here)
  is_tempted =
    seen.status is :flying and 2 <= route.km <= luring_range and route.detour <= longest_detour
  if not is_tempted or view.lookout.has_visited(other, here) { return 0 }

  // A lie is hard to sell to somebody who has been fooled before, or has seen the cloud turned
  // down.
  was_turned_down = view.others().any(third => view.lookout.sign(third, here) == :passed)
  odds = if was_turned_down or has_caught_out(view, other) { 10 } else { 30 }
  odds * (route.detour * seconds_per_km + disappointment_seconds) / 100
}

fn has_caught_out(view: View, other: Pilot) -> Bool {
  marks.found_since_yesterday(view, other, view.pilot).poor > 0
}

// With no cloud in safe reach, a pilot spends the reserve on the likeliest one nearby.
fn last_resort(view: View) -> Plan {
  own = view.glider
  if final_glide.report(own, :slow) is :reachable(..) { return :glide_on }

  in_reach = view.chart.clouds.filter(cloud => {
    not own.felt.has(cloud.cell) and own.height_at(cloud.cell, :slow) >= lowest_arrival
  })

  likeliest =
    in_reach.max_by(cloud => view.belief(cloud.cell).climb - 25 * own.cell.distance(cloud.cell))
  if likeliest is some(cloud) { plan_for(view, cloud.cell) } else { :glide_on }
}

fn glide_for(view: View, plan: Plan) -> Move {
  own = view.glider
  cloud = plan.cloud() else return final_glide.next_move(own, :slow)
  route = own.leg.route(own.cell, cloud)
  wanted = speed_for(max(view.belief(cloud).climb, fallback_climb))
  is_stretching = own.height - route.km * wanted.loss() < stretching_height
  can_turn = own.height - route.km * Speed.slow.loss() >= lowest_arrival
  own.toward(
    if route.turns_first and can_turn { own.leg.end } else { cloud },
    if is_stretching { :slow } else { wanted },
  )
}
