// Everybody in the race, and their tempers. The player's row only tunes the cockpit's estimates.
//
// - trust: how much a rival's circling counts, where the pilot's own first guess counts 100
// - whim: how far that first guess strays from an average cloud, in cm/s
// - reserve: the height, in cm, that the pilot plans to keep in hand

pub table Pilot | title: Str | mark: Str | trust: Int | whim: Int | reserve: Int {
  player        | "You"      | "@"       | 200        | 0         | 25_000
  ines          | "Ines"     | "I"       | 70         | 60        | 25_000
  bruno         | "Bruno"    | "B"       | 500        | 30        | 22_000
  vera          | "Vera"     | "V"       | 150        | 50        | 25_000
  otto          | "Otto"     | "O"       | 250        | 40        | 36_000
}

pub fn rivals() -> List<Pilot> { Pilot.all.filter(pilot => pilot is not :player) }
