// A glider and its instruments. `fly` is the only code that moves one or changes its height.
// Heights are in centimetres, and rates in centimetres a second.
import ./course { Leg }
import ./hex { Cell, Heading }
import ./sky { Lift, Sky }

pub const launch_height = 100_000
pub const circle_seconds = 20
pub const circle_sink = 100

// The published sink rates. `seconds` is the time for one kilometre.
pub table Speed | km_per_hour: Int | seconds: Int | sink: Int {
  slow          | 90               | 40           | 80
  cruise        | 120              | 30           | 140
  fast          | 150              | 24           | 250
}

// Returns the height that a kilometre costs in still air.
pub fn Speed.loss(self) -> Int { @sink * @seconds }

claim every speed: Speed { speed.km_per_hour * speed.seconds == 3600 }

// In still air, flying faster always burns more height. `faster_ends_lower` is about any air.
claim every a: Speed {
  every b: Speed {
    if a.km_per_hour > b.km_per_hour { a.loss() > b.loss() }
  }
}

// A move is one kilometre in a straight line, or one circle.
pub type Move = glide(Heading, Speed) | circle

pub fn Move.seconds(self) -> Int {
  match self {
    :glide(_, speed) => speed.seconds
    :circle => circle_seconds
  }
}

pub fn Move.sink(self) -> Int {
  match self {
    :glide(_, speed) => speed.sink
    :circle => circle_sink
  }
}

// The other claims call these two methods, so this pins them to the figures on the `rules` page.
claim every move: Move {
  (move.sink(), move.seconds()) == match move {
    :glide(_, :slow) => (80, 40)
    :glide(_, :cruise) => (140, 30)
    :glide(_, :fast) => (250, 24)
    :circle => (100, 20)
  }
}

// Returns the height gained each second by circling in a thermal.
pub fn climb_in(lift: Lift) -> Int { lift - circle_sink }

// One line of the flight log: a move that began at `height`, ended in `cell` and flew through
// `air`.
pub data Entry { move: Move, height: Int, cell: Cell, air: Int }

pub spec fn Entry.gain(self) -> Int { (@air - @move.sink()) * @move.seconds() }

pub fn Entry.is_circle_in(self, cell: Cell) -> Bool { @move is :circle and @cell == cell }

// Returns true if the move took up at this cell and height.
spec fn Entry.starts_at(self, cell: Cell, height: Int) -> Bool {
  @height == height and cell.steps_to(@cell) == if @move is :circle { 0 } else { 1 }
}

// Returns true if the moves join up, from the launch to this cell and height.
spec fn is_track(log: [Entry], cell: Cell, height: Int) -> Bool {
  opaque

  last = log.last() else return cell == course.home and height == launch_height
  log[0].starts_at(course.home, launch_height)
    and (every i in 1..log.size {
      log[i].starts_at(log[i - 1].cell, log[i - 1].height + log[i - 1].gain())
    })
    and last.cell == cell
    and last.height + last.gain() == height
}

// Counts the runs of circles in this cell, including one that's under way.
pub spec fn stops_in(log: [Entry], cell: Cell) -> Int {
  last = log.last() else return 0
  before = log[..log.size - 1]
  was_circling = before.last() is some(entry) and entry.is_circle_in(cell)
  stops_in(before, cell) + if last.is_circle_in(cell) and not was_circling { 1 } else { 0 }
}

pub type Status = flying | landed | finished

pub type Glider {
  pub readonly cell: Cell = course.home,
  pub readonly leg: Leg = :mill,
  pub readonly status: Status = :flying,
  pub readonly height: Int = launch_height,
  pub readonly clock: Int = 0,  // seconds from its own start to the end of its latest move
  pub readonly log: List<Entry> = [],
  pub readonly felt: Map<Cell, Lift> = Map(),  // the thermals that it has been inside
}
  // The log accounts for every centimetre of height.
  claim @height == launch_height + @log.sum(entry => entry.gain())
  claim (@status is :landed) == (@height <= 0)
  // The log is one unbroken track from the launch to here, so its air was really flown through.
  claim is_track(@log, @cell, @height)
  // A thermal is only felt from inside it.
  claim every cell, _ in @felt { @log.any(entry => entry.cell == cell) }
  // There are no short cuts.
  claim @log.count(entry => entry.move is not :circle) + @steps_to_go() >= course.length
  claim every leg: Leg {
    if Int(leg) < Int(@leg) { @log.any(entry => entry.cell == leg.end) }
  }
  claim if @status is :finished { @leg is :finish and @cell == course.home }
  claim if @status is :flying { @cell != @leg.end }

pub fn Glider.new() -> Glider { Glider {} }

pub spec fn Glider.steps_to_go(self) -> Int { @cell.steps_to(@leg.end) + @leg.beyond }

pub fn Glider.to_go(self) -> Int {
  claim result == @steps_to_go()

  @leg.to_go(@cell)
}

pub fn Glider.is_circling(self) -> Bool { @log.last() is some(entry) and entry.move is :circle }

pub fn Glider.circles_in(self, cell: Cell) -> Int { @log.count(entry => entry.is_circle_in(cell)) }

// Returns the climb that circling here gives, or none if there's no thermal.
pub fn Glider.climb_here(self) -> Int? { @felt.get(@cell).map(lift => climb_in(lift)) }

// Returns the move that takes it one kilometre nearer to another cell.
pub fn Glider.toward(self, target: Cell, speed: Speed) -> Move {
  :glide(@cell.heading_to(target), speed)
}

// Returns the height left after a straight glide to a cell in still air.
pub fn Glider.height_at(self, target: Cell, speed: Speed) -> Int {
  @height - @cell.distance(target) * speed.loss()
}

// Returns true if the log and the instruments agree with this sky.
pub spec fn Glider.flew_through(self, sky: Sky) -> Bool {
  (every entry in @log {
    entry.air == sky.air(entry.cell, entry.height, entry.move is :circle)
  }) and (every cell, lift in @felt { sky.thermals.get(cell) == lift })
}

pub fn Glider.fly(edit self, move: Move, sky: Sky) {
  require @status is :flying

  claim @cell == match move {
    :glide(heading, _) => (old @cell).step(heading)
    :circle => old @cell
  }

  claim @height - old @height
    == (sky.air(@cell, old @height, move is :circle) - move.sink()) * move.seconds()
  claim @clock == old @clock + move.seconds()
  claim @log
    == old @log + [
      Entry {
        move,
        height: old @height,
        cell: @cell,
        air: sky.air(@cell, old @height, move is :circle),
      },
    ]
  claim if (old self).flew_through(sky) { @flew_through(sky) }

  // A turnpoint only counts if it's the next one, and the glider is over it in the air.
  claim if @leg != old @leg {
    @cell == (old @leg).end and @leg == (old @leg).next and @height > 0
  }

  if move is :glide(heading, _) { @cell = @cell.step(heading) }
  air = sky.air(@cell, @height, move is :circle)
  @log.push(Entry { move, height: @height, cell: @cell, air })
  @height += (air - move.sink()) * move.seconds()
  @clock += move.seconds()
  if sky.thermals.get(@cell) is some(lift) { @felt[@cell] = lift }

  if @height <= 0 {
    @status = :landed
  } else if @cell == @leg.end {
    match @leg.next {
      some(next) => @leg = next
      none => @status = :finished
    }
  }
}

// This states the rule about speed for any air, by flying the same kilometre twice. Faster always
// costs more, except that slow and cruise cost the same in sinking air.
pub fn faster_ends_lower(
  start: Glider,
  heading: Heading,
  slower: Speed,
  faster: Speed,
  sky: Sky,
) -> Bool {
  require start.status is :flying, slower.km_per_hour < faster.km_per_hour

  claim result

  var a = copy start, b = copy start
  a.fly(:glide(heading, slower), sky)
  b.fly(:glide(heading, faster), sky)
  is_sinking = sky.air(a.cell, start.height, false) < 0
  if is_sinking and faster is :cruise { b.height == a.height } else { b.height < a.height }
}
