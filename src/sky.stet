// The day's weather. Everybody gets its Chart, which says where the clouds are, but only the Sky
// says what the air is doing. Heights are in centimetres, and rates in centimetres a second.
import random
import ./course
import ./hex { Cell, Heading }

pub const cloudbase = 120_000
pub const sinking_air = -100

// A thermal is this many times narrower than the kilometre that a glide covers.
pub const glide_share = 5

// How fast a thermal's air rises.
pub type Lift = Int where 0 <= it <= 600

pub data Cloud { letter: Text, cell: Cell }

// The clouds are in the order that the course passes them.
pub data Chart { clouds: List<Cloud> }

pub fn Chart.cloud_at(self, cell: Cell) -> read Cloud? { @clouds.first_where(c => c.cell == cell) }

pub data Sky { thermals: Map<Cell, Lift> = Map(), sinks: Set<Cell> = Set() }

// Returns how fast the air rises, on average, during a circle in this cell or a glide into it.
pub fn Sky.air(self, cell: Cell, height: Int, is_circling: Bool) -> Int {
  claim if not @thermals.has(cell) {
    result == if @sinks.has(cell) { -100 } else { 0 }
  }

  claim if @thermals.get(cell) is some(lift) {
    result == if height >= 120_000 { 0 } else if is_circling { lift } else { lift / 5 }
  }

  if @thermals.get(cell) is some(lift) {
    if height >= cloudbase { return 0 }
    return if is_circling { lift } else { lift / glide_share }
  }

  if @sinks.has(cell) { sinking_air } else { 0 }
}

pub data Day { chart: Chart, sky: Sky }

// A day has `count` clouds of each grade, with a lift from `least` to `most` tenths of a m/s.
table Grade | count: Int | least: Int | most: Int | is_good: Bool {
  dead      | 11         | 0          | 8         | false
  weak      | 5          | 13         | 19        | false
  fair      | 4          | 25         | 31        | true
  strong    | 6          | 40         | 52        | true
}

const letters = "abcdefghijklmnopqrstuvwxyz"
const sink_patches = 8

// Every run of this many clouds has a good one, so that any day can be flown.
pub const longest_wait = 5

pub fn Day.new(seed: Int) -> Day {
  var rng = random.stream(seed, 0)
  chart = place_clouds(edit rng)
  var sky = Sky {}
  for index, grade in deal_grades(edit rng) {
    sky.thermals[chart.clouds[index].cell] = 10 * rng.between(grade.least, grade.most)
  }

  line = course.line()
  for _ in 0..sink_patches {
    centres = spokes(line[rng.between(6, course.length - 3)], Heading.all, 0, 2)
    sky.sinks.extend(spokes(centres[rng.below(centres.size)], Heading.all, 0, 1))
  }

  Day { chart, sky }
}

// Returns the cells that are `nearest` to `farthest` km from the centre along each heading.
fn spokes(centre: Cell, headings: [Heading], nearest: Int, farthest: Int) -> List<Cell> {
  var cells = List<Cell>()
  for heading in headings {
    for km in nearest..=farthest {
      cells.push(Cell { q: centre.q + km * heading.q, r: centre.r + km * heading.r })
    }
  }

  cells
}

// The clouds come in pairs, one on each side of the course line, so that a wrong guess costs a
// detour.
fn place_clouds(edit rng: random.Rng) -> Chart {
  line = course.line()
  var clouds = List<Cloud>()
  while clouds.size < letters.size {
    index = clouds.size
    km = 5 + index / 2 * 11 / 2
    along = line[km].heading_to(line[km + 1])
    turns = if index % 2 == 0 { [4, 5] } else { [1, 2] }  // to the left, and then to the right
    aside = spokes(line[km], turns.map(turn => along.turned(turn)), 1, 2)
    free = aside.filter(cell => has_room(clouds, cell))
    match rng.choice(free) {
      some(cell) => clouds.push(Cloud { letter: letters[index..index + 1], cell })
      none => clouds.clear()  // The earlier clouds left no room, so start again.
    }
  }

  Chart { clouds }
}

fn has_room(clouds: [Cloud], cell: Cell) -> Bool {
  clouds.all(cloud => cloud.cell.distance(cell) >= 2) and course.Leg.all.all(leg => leg.end != cell)
}

fn deal_grades(edit rng: random.Rng) -> List<Grade> {
  var grades = Grade.all.flat_map(grade => List.filled(grade.count, grade))
  loop {
    rng.shuffle(edit grades)
    if not has_long_wait(grades) { return grades }
  }
}

fn has_long_wait(grades: [Grade]) -> Bool {
  grades.split_where(grade => grade.is_good).any(run => run.size >= longest_wait)
}
