// Everybody in the race, and their tempers. The player's temper only tunes the cockpit's estimates.
//
// - start: the second at which the pilot sets off. The player has two to follow, and two to fool
// - trust: how much a rival's circling counts, where the pilot's own first guess counts 100
// - whim: how far that first guess strays from an average cloud, in cm/s
// - guile: how much the others' lost time is worth to the pilot, as a percentage of their own
// - reserve: the height, in cm, that the pilot plans to keep in hand

pub table Pilot | title: Str | mark: Str | start: Int | trust: Int | whim: Int | guile: Int
    | reserve: Int {
  player | "You"   | "@" | 240 | 200 | 0  | 0   | 25_000
  ines   | "Ines"  | "I" | 0   | 70  | 60 | 70  | 30_000
  vera   | "Vera"  | "V" | 120 | 150 | 50 | 160 | 25_000
  bruno  | "Bruno" | "B" | 360 | 500 | 30 | 30  | 22_000
  otto   | "Otto"  | "O" | 480 | 250 | 40 | 0   | 36_000
}

pub fn rivals() -> List<Pilot> { Pilot.all.filter(pilot => pilot is not :player) }
