// What a pilot makes of a cloud, from their own instruments and what they've seen the others do.
// Climbs are in centimetres a second.
import random
import ./glider { Glider }
import ./hex { Cell }
import ./lookout { Lookout, Sign }
import ./marks { has_seen_mark }
import ./pilots { Pilot }
import ./sky { Chart }

// All that one pilot knows. It mustn't be given the Sky, or anybody else's Glider.
pub data View { pilot: Pilot, glider: read Glider, chart: read Chart, lookout: read Lookout }

pub const average_climb = 100

// A pilot who leaves sooner than this probably didn't like the climb.
pub const convincing_circles = 3

// A strong thermal reaches cloudbase sooner than this, so a longer stay means a slow climb.
const tiresome_circles = 15

const own_weight = 100
const passing_weight = 100

// `leader` is the pilot whose circling raised the estimate most, if anybody's did.
pub data Belief { climb: Int, leader: Pilot? = none }

pub fn View.others(self) -> List<Pilot> { Pilot.all.filter(other => other != @pilot) }

pub fn View.belief(self, cell: Cell) -> Belief {
  claim if @glider.felt.get(cell) is some(lift) { result.climb == lift - 100 }

  if @glider.felt.get(cell) is some(lift) { return Belief { climb: glider.climb_in(lift) } }

  weigh(first_guess(@pilot, cell), @hints(cell))
}

// What one pilot's visit shows, and how much that counts in an estimate.
data Hint { pilot: Pilot, sign: Sign, weight: Int }

fn weigh(guess: Int, hints: [Hint]) -> Belief {
  claim result.climb == estimate(guess, hints)
  claim if result.leader is some(leader) {
    hints.any(hint => hint.pilot == leader and hint.sign is not :passed)
      and estimate(guess, hints.filter(other => other.pilot != leader)) < result.climb
  }

  climb = estimate(guess, hints)

  // In a tie, the earlier pilot in `Pilot.all` stays the leader.
  var leader: Pilot? = none, lowest = climb
  for hint in hints {
    if hint.sign is :passed { continue }
    without = estimate(guess, hints.filter(other => other.pilot != hint.pilot))
    if without < lowest {
      leader = hint.pilot
      lowest = without
    }
  }

  Belief { climb, leader }
}

fn estimate(guess: Int, hints: [Hint]) -> Int {
  var total = own_weight * guess, weights = own_weight
  for hint in hints {
    total += hint.weight * suggested_climb(hint.sign)
    weights += hint.weight
  }

  total / weights
}

fn View.hints(self, cell: Cell) -> List<Hint> {
  @others().filter_map(other => @hint_from(other, cell))
}

fn View.hint_from(self, other: Pilot, cell: Cell) -> Hint? {
  sign = try @heeded_sign(other, cell)
  weight = if sign is :passed { passing_weight } else { @trust_in(other) }
  Hint { pilot: other, sign, weight }
}

// Returns the sign that an estimate goes by. A stay that ended short of a mark can never cost any
// trust, so it counts as a visit without circling.
fn View.heeded_sign(self, other: Pilot, cell: Cell) -> Sign? {
  sign = try @lookout.sign(other, cell)
  is_short_stay = sign is :left_after(_) and not marks.is_mark(sign)
  if not is_short_stay { return sign }
  if @lookout.last_seen(other).cell == cell { none } else { :passed }
}

// Each pilot likes the look of different clouds, for no good reason, and that spreads out the
// field.
fn first_guess(pilot: Pilot, cell: Cell) -> Int {
  var rng = random.stream(cell.q * 1000 + cell.r, Int(pilot))
  average_climb + rng.between(-pilot.whim, pilot.whim)
}

fn suggested_climb(sign: Sign) -> Int {
  if sign.circles() >= tiresome_circles { return 140 }
  match sign {
    :circling(_) => if marks.is_mark(sign) { 340 } else { 260 }
    :left_after(circles) => if circles < convincing_circles { 170 } else { 300 }
    :passed => 0
  }
}

// Trust is lost much faster than it's won.
fn View.trust_in(self, other: Pilot) -> Int {
  record = marks.found_since_yesterday(self, @pilot, other)
  @pilot.trust * (2 + record.good) / (2 + 8 * record.poor)
}

// Trust doesn't change with what was done in thermals that the pilot hasn't been inside, or with
// what anybody else found yesterday.
pub proof fn trust_rests_on_own_finds(a: View, b: View, other: Pilot) {
  require a.pilot == b.pilot, identical(a.glider, b.glider)
  require a.lookout.carried.found_by(a.pilot, other) == b.lookout.carried.found_by(b.pilot, other)
  require every entry in a.glider.log {
    has_seen_mark(a, other, entry.cell) == has_seen_mark(b, other, entry.cell)
  }

  claim a.trust_in(other) == b.trust_in(other)
}

// Returns true if one pilot knows the same in both views, apart from this visit to this cell.
spec fn View.agrees_apart_from(self, other: View, visitor: Pilot, cell: Cell) -> Bool {
  @pilot == other.pilot
    and identical(@glider, other.glider)
    and @lookout.agrees_apart_from(other.lookout, visitor, cell)
}

// Once a pilot isn't seen circling in a cell, one circle there gives the same belief as none.
pub proof fn one_circle_fools_nobody(a: View, b: View, visitor: Pilot, cell: Cell) {
  require a.agrees_apart_from(b, visitor, cell)
  require a.lookout.circles_seen(visitor, cell) == 1, b.lookout.circles_seen(visitor, cell) == 0

  spec seen = a.lookout.last_seen(visitor)

  require seen.cell != cell or not seen.is_circling or seen.status is not :flying

  claim if a.belief(cell) returns with_circle {
    if b.belief(cell) returns without { with_circle == without }
  }

  if a.glider.felt.has(cell) { return }
  if a.hints(cell) returns _ and b.hints(cell) returns _ {
    prove every other in a.others() { a.hint_from(other, cell) == b.hint_from(other, cell) } by {
      trust_rests_on_own_finds(a, b, other)
    }

    filter_map_same(
      a.others(),
      other => a.hint_from(other, cell),
      other => b.hint_from(other, cell),
    )
  }
}

proof fn filter_map_same(others: [Pilot], f: fn(Pilot) -> Hint?, g: fn(Pilot) -> Hint?) {
  require every other in others { f(other) == g(other) }

  claim others.filter_map(f) == others.filter_map(g)

  if others.size > 0 { filter_map_same(others[..others.size - 1], f, g) }
}

// A leader has circled there, and the estimate would have been lower without their visit.
pub proof fn leader_raised_the_estimate(a: View, b: View, visitor: Pilot, cell: Cell) {
  require a.agrees_apart_from(b, visitor, cell), b.lookout.circles_seen(visitor, cell) is none

  claim if a.belief(cell) returns with_visit {
    if b.belief(cell) returns without {
      if with_visit.leader == visitor {
        (a.lookout.circles_seen(visitor, cell) else 0) != 0 and without.climb < with_visit.climb
      }
    }
  }

  if a.glider.felt.has(cell) { return }
  if a.hints(cell) returns _ and b.hints(cell) returns _ {
    prove every other in a.others() {
      b.hint_from(other, cell) == if other == visitor { none } else { a.hint_from(other, cell) }
    } by {
      trust_rests_on_own_finds(a, b, other)
    }

    filter_map_without(
      a.others(),
      other => a.hint_from(other, cell),
      other => b.hint_from(other, cell),
      visitor,
    )
  }
}

proof fn filter_map_without(
  others: [Pilot],
  f: fn(Pilot) -> Hint?,
  g: fn(Pilot) -> Hint?,
  visitor: Pilot,
) {
  require every other in others {
    g(other) == if other == visitor { none } else { f(other) }
  }

  require every other in others {
    if f(other) is some(hint) { hint.pilot == other }
  }

  claim others.filter_map(g) == others.filter_map(f).filter(hint => hint.pilot != visitor)

  if others.size > 0 { filter_map_without(others[..others.size - 1], f, g, visitor) }
}
