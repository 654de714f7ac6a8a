// The country is a grid of hexagons, each one kilometre from its six neighbours.

// q counts steps to the east, and r counts steps to the south-east.
pub data Cell { q: Int, r: Int }

pub table Heading | q: Int | r: Int {
  east            | 1      | 0
  south_east      | 0      | 1
  south_west      | -1     | 1
  west            | -1     | 0
  north_west      | 0      | -1
  north_east      | 1      | -1
}

// Returns the heading after this many sixths of a turn to the right.
pub fn Heading.turned(self, sixths: Int) -> Heading {
  Heading.all[(Int(self) + sixths).floor_mod(6)]
}

// The distance for claims to use, since it can't overflow. Each step changes two of the three axes.
pub spec fn Cell.steps_to(self, other: Cell) -> Int {
  ((other.q - @q).abs() + (other.r - @r).abs() + (other.q + other.r - @q - @r).abs()) / 2
}

// Returns the number of kilometres between two cells.
pub fn Cell.distance(self, other: Cell) -> Int {
  claim result == @steps_to(other)
  claim result >= 0
  claim (result == 0) == (self == other)

  q = other.q - @q
  r = other.r - @r
  max(max(q.abs(), r.abs()), (q + r).abs())
}

pub fn Cell.step(self, heading: Heading) -> Cell {
  claim @steps_to(result) == 1

  Cell { q: @q + heading.q, r: @r + heading.r }
}

// Returns the heading that points most nearly at the target.
pub fn Cell.heading_to(self, target: Cell) -> Heading {
  require self != target

  claim @step(result).steps_to(target) == @steps_to(target) - 1

  // The three axes add up to zero, and a step moves one from the largest to the smallest.
  q = target.q - @q
  r = target.r - @r
  s = -q - r
  if q >= r and q >= s {
    if s <= r { :east } else { :north_east }
  } else if r >= s {
    if s <= q { :south_east } else { :south_west }
  } else {
    if q <= r { :west } else { :north_west }
  }
}
