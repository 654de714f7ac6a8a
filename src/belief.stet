// What a pilot makes of a cloud, from their own instruments and what they've seen the others do.
// Climbs are in centimetres a second.
import random
import ./glider { Glider }
import ./hex { Cell }
import ./lookout { Lookout, Record, Sign }
import ./pilots { Pilot }
import ./sky { Chart }

// All that one pilot knows. It mustn't be given the Sky, or anybody else's Glider.
pub data View { pilot: Pilot, glider: read Glider, chart: read Chart, lookout: read Lookout }

pub const average_climb = 100

// Circling in less than this is either a lie or desperation, and an onlooker can't tell which.
pub const poor_climb = 100

// One circle could be a look around. This many say that there's lift.
pub const marking_circles = 2

// A pilot who leaves sooner than this probably didn't like the climb.
pub const convincing_circles = 3

// A strong thermal reaches cloudbase sooner than this, so a longer stay means a slow climb.
const tiresome_circles = 15

const own_weight = 100
const passing_weight = 100

// `leader` is the pilot whose circling raised the estimate most, if anybody's did.
pub data Belief { climb: Int, leader: Pilot? = none }

pub fn View.others(self) -> List<Pilot> { Pilot.all.filter(other => other != @pilot) }

pub fn View.belief(self, cell: Cell) -> Belief {
  claim if @glider.felt.get(cell) is some(lift) { result.climb == lift - 100 }

  if @glider.felt.get(cell) is some(lift) { return Belief { climb: glider.climb_in(lift) } }

  guess = first_guess(@pilot, cell)
  hints = @others().filter_map(other => @hint_from(other, cell))
  climb = estimate(guess, hints)

  // In a tie, the earlier pilot in `Pilot.all` stays the leader.
  var leader: Pilot? = none, lowest = climb
  for hint in hints {
    without = estimate(guess, hints, left_out: hint.pilot)
    if hint.sign is not :passed and without < lowest {
      leader = hint.pilot
      lowest = without
    }
  }

  Belief { climb, leader }
}

// What one pilot's visit shows, and how much that counts in an estimate.
data Hint { pilot: Pilot, sign: Sign, weight: Int }

fn estimate(guess: Int, hints: [Hint], left_out: Pilot? = none) -> Int {
  var total = own_weight * guess, weights = own_weight
  for hint in hints {
    if hint.pilot == left_out { continue }
    total += hint.weight * suggested_climb(hint.sign)
    weights += hint.weight
  }

  total / weights
}

fn View.hint_from(self, other: Pilot, cell: Cell) -> Hint? {
  sign = try @heeded_sign(other, cell)
  weight = if sign is :passed { passing_weight } else { @trust_in(other) }
  Hint { pilot: other, sign, weight }
}

// Returns the sign that an estimate goes by. A stay that ended short of a mark can never cost any
// trust, so it counts as a visit without circling.
fn View.heeded_sign(self, other: Pilot, cell: Cell) -> Sign? {
  sign = try @lookout.sign(other, cell)
  is_short_stay = sign is :left_after(circles) and circles < marking_circles
  if not is_short_stay { return sign }
  if @lookout.last_seen(other).cell == cell { none } else { :passed }
}

// Each pilot likes the look of different clouds, for no good reason, and that spreads out the
// field.
fn first_guess(pilot: Pilot, cell: Cell) -> Int {
  var rng = random.stream(cell.q * 1000 + cell.r, Int(pilot))
  average_climb + rng.between(-pilot.whim, pilot.whim)
}

fn suggested_climb(sign: Sign) -> Int {
  if sign.circles() >= tiresome_circles { return 140 }
  match sign {
    :circling(circles) => if circles < marking_circles { 260 } else { 340 }
    :left_after(circles) => if circles < convincing_circles { 170 } else { 300 }
    :passed => 0
  }
}

spec fn View.has_seen_mark(self, other: Pilot, cell: Cell) -> Bool {
  (@lookout.sign(other, cell)?.circles() else 0) >= 2
}

// Counts the marker's marks in the good, or else the poor, thermals that both this pilot and the
// finder have been inside.
spec fn View.shared_marks(self, finder: Pilot, marker: Pilot, is_good: Bool) -> Int {
  @glider.felt.count((cell, lift) => {
    @has_seen_mark(marker, cell)
      and (finder == @pilot or @lookout.has_visited(finder, cell))
      and (lift >= 200) == is_good
  })
}

// Only the thermals that this pilot has been inside count, since they can't check the rest.
pub fn View.found_today(self, other: Pilot) -> Record {
  claim result.good
    == @glider.felt.count((cell, lift) => @has_seen_mark(other, cell) and lift >= 200)
  claim result.poor
    == @glider.felt.count((cell, lift) => @has_seen_mark(other, cell) and lift < 200)

  @found_today_by(@pilot, other)
}

// Returns true if the marker has marked this cell, and the finder has been in it, in either order.
pub fn View.is_found_by(self, finder: Pilot, marker: Pilot, cell: Cell) -> Bool {
  sign = @lookout.sign(marker, cell) else return false
  has_been_inside = if finder == @pilot {
    @glider.felt.has(cell)
  } else {
    @lookout.has_visited(finder, cell)
  }

  sign.circles() >= marking_circles and has_been_inside
}

// This pilot sees where anybody has been, but can only tell good from poor where they've been too.
fn View.found_today_by(self, finder: Pilot, marker: Pilot) -> Record {
  claim result.good == @shared_marks(finder, marker, true)
  claim result.poor == @shared_marks(finder, marker, false)

  var record = Record {}
  for cell, lift in @glider.felt {
    if not @is_found_by(finder, marker, cell) { continue }
    if glider.climb_in(lift) < poor_climb { record.poor += 1 } else { record.good += 1 }
  }

  record
}

// Returns as much as this pilot knows of the finder's record of the marker.
pub fn View.record_kept_by(self, finder: Pilot, marker: Pilot) -> Record {
  spec yesterday = @lookout.carried.found_by(finder, marker)
  claim result.good == yesterday.good + @shared_marks(finder, marker, true)
  claim result.poor == yesterday.poor + @shared_marks(finder, marker, false)

  (carried, today) = (@lookout.carried.found_by(finder, marker), @found_today_by(finder, marker))
  Record { good: carried.good + today.good, poor: carried.poor + today.poor }
}

pub fn View.record_of(self, other: Pilot) -> Record { @record_kept_by(@pilot, other) }

// Trust is lost much faster than it's won.
fn View.trust_in(self, other: Pilot) -> Int {
  record = @record_of(other)
  @pilot.trust * (2 + record.good) / (2 + 8 * record.poor)
}

// Trust doesn't change with what was done in thermals that the pilot hasn't been inside, or with
// what anybody else found yesterday.
pub proof fn trust_rests_on_own_finds(a: View, b: View, other: Pilot) {
  require a.pilot == b.pilot, identical(a.glider, b.glider)
  require a.lookout.carried.found_by(a.pilot, other) == b.lookout.carried.found_by(b.pilot, other)
  require every entry in a.glider.log {
    a.has_seen_mark(other, entry.cell) == b.has_seen_mark(other, entry.cell)
  }

  claim a.trust_in(other) == b.trust_in(other)
}
