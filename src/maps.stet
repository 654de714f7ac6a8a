// Draws the country. Each cell is two characters wide: one for the place, and one for a glider.
import ./belief { View }
import ./course { Leg }
import ./glider { Glider }
import ./hex { Cell }
import ./marks
import ./pilots { Pilot }
import ./sky { Chart, Day }

// The course and its clouds, with room for any sinking air beside them.
const top_row = -15
const bottom_row = 3
const first_column = -2
const last_column = 75

const strong_climb = 300

pub fn in_flight(view: View) -> Text {
  var gliders = Map<Cell, Text>()
  for other in view.others() {
    cell = view.lookout.last_seen(other).cell
    gliders[cell] = if gliders.has(cell) { "&" } else { other.mark }
  }

  gliders[view.glider.cell] = Pilot.player.mark
  rivals = view.others().map(other => "{other.mark} {other.title}").join("  ")
  """
    {draw(places(view.chart, course.line()), gliders)}
    # home  1 the Mill  2 the Abbey  3 the Lake  a-z clouds  . 1 km of course
    @ you  {rivals}  & several
    """
}

// Shows what was hidden, with the way that the player went.
pub fn revealed(day: Day, player: Glider) -> Text {
  var air = Map<Cell, Text>()
  for cell in day.sky.sinks { air[cell] = "~" }
  for cell, lift in day.sky.thermals {
    climb = glider.climb_in(lift)
    air[cell] = if climb >= strong_climb {
      "^"
    } else if climb >= marks.poor_climb {
      "+"
    } else {
      " "
    }
  }

  """
    {draw(places(day.chart, player.log.map(entry => entry.cell)), air)}
    ^ strong climb  + fair climb  ~ sinking air  . your track
    """
}

// Returns the symbol for each cloud and turnpoint, with dots along the path.
fn places(chart: Chart, path: [Cell]) -> Map<Cell, Text> {
  var symbols = Map<Cell, Text>()
  for cell in path { symbols[cell] = "." }
  for leg in Leg.all {
    symbols[leg.end] = if leg is :finish { "#" } else { "{Int(leg) + 1}" }
  }

  for cloud in chart.clouds { symbols[cloud.cell] = cloud.letter }
  symbols
}

fn draw(places: Map<Cell, Text>, overlay: Map<Cell, Text>) -> Text {
  var rows = List<Text>()
  for r in top_row..=bottom_row {
    var row = ""
    for column in first_column..=last_column {
      // Each row lies half a cell to the right of the one above.
      cell = Cell { q: (column - r).floor_div(2), r }
      symbols = if (column - r).floor_mod(2) == 0 { places } else { overlay }
      row.add(symbols.get(cell) else " ")
    }

    rows.push(row.trim_end())
  }

  rows.join("\n").trim_chars("\n")
}
