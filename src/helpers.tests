// A small stage for tests: gliders fly by hand along the first leg, in full view of each other.
import ./belief { View }
import ./glider { Glider, Move }
import ./hex { Cell }
import ./lookout { Lookout, Marks, Record, without_visit }
import ./pilots { Pilot, StartOrder }
import ./sky { Chart, Cloud, Day, Lift, Sky }

// Returns the cell that's `km` along the first leg, and `aside` km to the east of it.
pub fn spot(km: Int, aside: Int = 0) -> Cell { Cell { q: km + aside, r: -km } }

// The clouds are lettered in the order given.
pub fn day_with(thermals: [(Cell, Lift)]) -> Day {
  var clouds = List<Cloud>()
  for index, (cell, _) in thermals {
    clouds.push(Cloud { letter: "abcdefgh"[index..index + 1], cell })
  }

  Day { chart: Chart { clouds }, sky: Sky { thermals: Map.of_pairs(thermals) } }
}

// Returns a day with the same clouds and the opposite air, except where these gliders have been.
// Good clouds are dead and poor ones are strong, and still air and sinking air have changed places.
pub fn opposite_day(day: Day, gliders: [Glider]) -> Day {
  known = Set.of(gliders.flat_map(flown => flown.log.map(entry => entry.cell)))
  var air = Sky {}
  for cell, lift in day.sky.thermals {
    air.thermals[cell] = if known.has(cell) { lift } else if lift >= 250 { 0 } else { 500 }
  }

  for cell in country {
    if day.sky.sinks.has(cell) == known.has(cell) { _ = air.sinks.add(cell) }
  }

  Day { chart: day.chart, sky: air }
}

// Every cell that a glider or a patch of sinking air can be in.
pub const country: List<Cell> = cells_of_country()

fn cells_of_country() -> List<Cell> {
  var cells = List<Cell>()
  for r in -15..=3 {
    for q in -3..=37 { cells.push(Cell { q, r }) }
  }

  cells
}

// How a day begins. With no totals or finds, it's a single race.
pub data Morning { seed: Int, totals: List<(Pilot, u8)> = [], finds: List<Find> = [] }

// A day has 10 good climbs and 16 poor ones.
pub data Find { finder: Pilot, marker: Pilot, good: GoodMarks = 0, poor: PoorMarks = 0 }
pub type GoodMarks = Int where 0 <= it <= 10
pub type PoorMarks = Int where 0 <= it <= 16

pub fn marks_of(finds: [Find]) -> Marks {
  records = Map.of(finds, find => {
    ((find.finder, find.marker), Record { good: find.good, poor: find.poor })
  })

  Marks { records }
}

pub fn Morning.order(self) -> StartOrder {
  totals = Map.of_pairs(@totals)
  StartOrder.usual().ranked_by(pilot => totals.get(pilot) else 0)
}

pub data Stage { day: Day, gliders: List<Glider>, lookout: Lookout }

pub fn Stage.new(thermals: [(Cell, Lift)], carried: [Find] = []) -> Stage {
  Stage {
    day: day_with(thermals),
    gliders: Pilot.all.map(_ => Glider.new()),
    lookout: Lookout.new(marks_of(carried)),
  }
}

pub fn Stage.fly(edit self, pilot: Pilot, move: Move) {
  edit flown = @gliders[Int(pilot)]
  flown.fly(move, @day.sky)
  @lookout.record(pilot, lookout.sight(flown))
}

pub fn Stage.go(edit self, pilot: Pilot, target: Cell) {
  while @gliders[Int(pilot)].cell != target {
    @fly(pilot, @gliders[Int(pilot)].toward(target, :cruise))
  }
}

pub fn Stage.circle(edit self, pilot: Pilot, circles: Int) {
  for _ in 0..circles { @fly(pilot, :circle) }
}

pub fn Stage.view(self, pilot: Pilot) -> View {
  View { pilot, glider: @gliders[Int(pilot)], chart: @day.chart, lookout: @lookout }
}

// Finds whose circling raised an estimate most, by asking for it again with each visit unseen.
pub fn true_leader(view: View, cloud: Cell) -> Pilot? {
  var leader: Pilot? = none, lowest = view.belief(cloud).climb
  for pilot in [Pilot.player, :ines, :vera, :bruno, :otto] {
    if (view.lookout.sign(pilot, cloud)?.circles() else 0) == 0 { continue }
    unseen = without_visit(view.lookout, pilot, cloud)
    estimate = View { ..view, lookout: unseen }.belief(cloud).climb
    if estimate < lowest {
      leader = pilot
      lowest = estimate
    }
  }

  leader
}
