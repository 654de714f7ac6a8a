// The course is the same every day: 80 km clockwise, around three turnpoints and home.
import ./hex { Cell }

pub const home = Cell { q: 0, r: 0 }
pub const length = 80

// Each leg is named for the place where it ends. `beyond` is the kilometres of course after that.
pub table Leg | title: Str  | end: Cell              | beyond: Int | next: Leg? {
  mill        | "the Mill"  | Cell { q: 12, r: -12 } | 68          | :abbey
  abbey       | "the Abbey" | Cell { q: 34, r: -12 } | 46          | :lake
  lake        | "the Lake"  | Cell { q: 34, r: 0 }   | 34          | :finish
  finish      | "home"      | home                   | 0           | none
}

claim length == home.distance(Leg.mill.end) + Leg.mill.beyond

claim every leg: Leg {
  match leg.next {
    some(next) => leg.beyond == leg.end.distance(next.end) + next.beyond
    none => leg.beyond == 0 and leg.end == home
  }
}

// Returns the kilometres from a cell to the finish, by way of the turnpoints that are left.
pub fn Leg.to_go(self, from: Cell) -> Int { from.distance(@end) + @beyond }

// A way to take in a cell: `km` to get there, and `detour` km added to the whole flight.
pub data Route { km: Int, detour: Int, turns_first: Bool = false }

// Nobody considers a cloud that adds more kilometres than this, unless they're desperate.
pub const longest_detour = 6
const horizon = 18

pub fn Route.is_just_ahead(self) -> Bool { @detour < @km <= horizon and @detour <= longest_detour }

// Returns the better of going there now, and going there after the next turnpoint.
pub fn Leg.route(self, from: Cell, target: Cell) -> Route {
  km = from.distance(target)
  direct = Route { km, detour: km + @to_go(target) - @to_go(from) }
  next = @next else return direct
  beyond_turn = @end.distance(target)
  later = Route {
    km: from.distance(@end) + beyond_turn,
    detour: beyond_turn + next.to_go(target) - @beyond,
    turns_first: true,
  }

  if later.detour < direct.detour { later } else { direct }
}

// Returns the cells on the course line, so that item n is n km from the start.
pub fn line() -> List<Cell> {
  var cells: List<Cell> = [home], at = home
  for leg in Leg.all {
    while at != leg.end {
      at = at.step(at.heading_to(leg.end))
      cells.push(at)
    }
  }

  cells
}
