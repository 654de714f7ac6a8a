// Everybody in the race, and their tempers. The player's temper only tunes the cockpit's estimates.
//
// - trust: how much a rival's circling counts, where the pilot's own first guess counts 100
// - whim: how far that first guess strays from an average cloud, in cm/s
// - guile: how much the others' lost time is worth to the pilot, as a percentage of their own
// - reserve: the height, in cm, that the pilot plans to keep in hand

pub table Pilot | title: Str | mark: Str | trust: Int | whim: Int | guile: Int | reserve: Int {
  player        | "You"      | "@"       | 200        | 0         | 0          | 25_000
  ines          | "Ines"     | "I"       | 70         | 60        | 70         | 30_000
  vera          | "Vera"     | "V"       | 150        | 50        | 160        | 25_000
  bruno         | "Bruno"    | "B"       | 500        | 30        | 30         | 22_000
  otto          | "Otto"     | "O"       | 250        | 40        | 0          | 36_000
}

pub fn rivals() -> List<Pilot> { Pilot.all.filter(pilot => pilot is not :player) }

const seconds_between_starts = 120

pub type StartOrder { pub readonly pilots: List<Pilot> }
  // Everybody starts, and only once.
  claim every pilot: Pilot { @pilots.count(each => each == pilot) == 1 }

// The player has two to follow, and two to fool.
pub fn StartOrder.usual() -> StartOrder {
  StartOrder { pilots: [:ines, :vera, :player, :bruno, :otto] }
}

// Returns the order with the highest total first. Equal totals stay as they were.
pub fn StartOrder.ranked_by(take self, total: fn(Pilot) -> Int) -> StartOrder {
  @pilots.sort_by(pilot => -total(pilot))
  self
}

// Returns the second at which the pilot sets off.
pub fn StartOrder.start_of(self, pilot: Pilot) -> Int {
  seconds_between_starts * (@pilots.find(pilot) else panic("everybody starts"))
}
