// What can be seen from any cockpit. This is all that one pilot ever learns about another.
import ./course { Leg }
import ./glider { Glider, Status }
import ./hex { Cell }
import ./pilots { Pilot }

pub type Sighting {
  pub readonly cell: Cell,
  pub readonly leg: Leg,
  pub readonly status: Status,
  pub readonly is_circling: Bool,
}

pub fn sight(glider: Glider) -> Sighting {
  claim result.cell == glider.cell and result.is_circling == glider.is_circling()

  Sighting {
    cell: glider.cell,
    leg: glider.leg,
    status: glider.status,
    is_circling: glider.is_circling(),
  }
}

pub fn Sighting.to_go(self) -> Int { @leg.to_go(@cell) }

// Two gliders that fly alike look alike, whatever their heights and whatever they've felt.
pub proof fn instruments_are_hidden(a: Glider, b: Glider) {
  require a.cell == b.cell, a.leg == b.leg, a.status == b.status, a.is_circling() == b.is_circling()

  claim sight(a) == sight(b)
}

// How often a pilot's circling has turned out to mean a good climb, and how often a poor one.
pub data Record { good: Int = 0, poor: Int = 0 }

// What each pilot found of each other's marks in one day. A key is the finder and then the marker.
// It's no secret afterwards, since that day's debrief shows who was inside which thermal.
pub data Marks { records: Map<(Pilot, Pilot), Record> = Map() }

pub fn Marks.found_by(self, finder: Pilot, marker: Pilot) -> Record {
  @records.get((finder, marker)) else Record {}
}

pub type Lookout {
  pub readonly carried: Marks,  // from the day before, in a contest
  latest: Map<Pilot, Sighting> = Map(),
  circles: Map<(Pilot, Cell), Int> = Map(),  // 0 means that the pilot only flew through
}

pub fn Lookout.new(take carried: Marks = Marks {}) -> Lookout { Lookout { carried } }

// Call this once as each move ends.
pub fn Lookout.record(edit self, pilot: Pilot, sighting: Sighting) {
  // Each circle is counted once, where it was flown, and none is forgotten.
  claim every key: (Pilot, Cell) {
    (@circles.get(key) else 0) - ((old @circles).get(key) else 0)
      == if sighting.is_circling and key == (pilot, sighting.cell) { 1 } else { 0 }
  }

  @latest[pilot] = sighting
  @circles.get_or_insert((pilot, sighting.cell), 0) += if sighting.is_circling { 1 } else { 0 }
}

// No move ends when a pilot gives up, so there's no circle to count.
pub fn Lookout.record_giving_up(edit self, pilot: Pilot) {
  @latest[pilot] = Sighting { ..@last_seen(pilot), status: :landed, is_circling: false }
}

// A pilot who hasn't ended a move yet is still at the start.
pub fn Lookout.last_seen(self, pilot: Pilot) -> Sighting {
  @latest.get(pilot) else sight(Glider.new())
}

// Returns true if the pilot is seen to be down in this cell, and neither flying nor circling.
pub spec fn Lookout.shows_landed(self, pilot: Pilot, cell: Cell) -> Bool {
  seen = @last_seen(pilot)
  seen.status is :landed and not seen.is_circling and seen.cell == cell
}

// Returns true if both have the pilot in the same cells, and with the same circles in each.
pub spec fn Lookout.has_same_circles(self, other: Lookout, pilot: Pilot) -> Bool {
  every cell: Cell {
    @circles.get((pilot, cell)) == other.circles.get((pilot, cell))
  }
}

// Returns true if both have seen the same, apart from this pilot's visit to this cell.
pub spec fn Lookout.agrees_apart_from(self, other: Lookout, pilot: Pilot, cell: Cell) -> Bool {
  identical(@carried, other.carried)
    and identical(@latest, other.latest)
    and every key: (Pilot, Cell) {
      key == (pilot, cell) or @circles.get(key) == other.circles.get(key)
    }
}

// Returns none if the pilot hasn't been seen in this cell.
pub spec fn Lookout.circles_seen(self, pilot: Pilot, cell: Cell) -> Int? {
  @circles.get((pilot, cell))
}

pub fn Lookout.has_started(self, pilot: Pilot) -> Bool { @latest.has(pilot) }

pub fn Lookout.has_visited(self, pilot: Pilot, cell: Cell) -> Bool { @circles.has((pilot, cell)) }

// What one pilot has been seen to do in one cell.
pub type Sign = circling(circles: Int) | left_after(circles: Int) | passed

pub fn Sign.circles(self) -> Int {
  match self {
    :circling(circles) | :left_after(circles) => circles
    :passed => 0
  }
}

// Returns none if the pilot hasn't been there, or is there now and has never circled in it.
pub fn Lookout.sign(self, pilot: Pilot, cell: Cell) -> Sign? {
  // Those who have flown on are just those who were there, never circled and are now elsewhere.
  claim (result == :passed) == (@circles.get((pilot, cell)) == 0 and @last_seen(pilot).cell != cell)

  // Wherever the pilot is now, the sign has every circle that they've been seen to make there.
  claim (result?.circles() else 0) == (@circles.get((pilot, cell)) else 0)

  circles = try @circles.get((pilot, cell))
  seen = @last_seen(pilot)
  is_there = seen.cell == cell
  if circles == 0 {
    return if is_there { none } else { :passed }
  }

  is_circling = is_there and seen.is_circling and seen.status is :flying
  if is_circling { :circling(circles) } else { :left_after(circles) }
}
