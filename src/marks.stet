// What a mark is, and how pilots count each other's. A marker makes one by circling in a thermal.
// A finder who has been inside that thermal too knows whether it was good or poor.
import ./belief { View }
import ./glider
import ./hex { Cell }
import ./lookout { Lookout, Record, Sign }
import ./pilots { Pilot }

// One circle could be a look around. This many say that there's lift.
const marking_circles = 2

// Circling in less than this many cm/s is either a lie or desperation, and an onlooker can't tell
// which.
pub const poor_climb = 100

pub fn is_mark(sign: Sign) -> Bool { sign.circles() >= marking_circles }

pub fn has_marked(seen: Lookout, marker: Pilot, cell: Cell) -> Bool {
  seen.sign(marker, cell) is some(sign) and is_mark(sign)
}

// Returns true if the marker has marked this cell, and the finder has been in it, in either order.
pub fn has_found(view: View, finder: Pilot, marker: Pilot, cell: Cell) -> Bool {
  if not has_marked(view.lookout, marker, cell) { return false }
  if finder == view.pilot {
    view.glider.felt.has(cell)
  } else {
    view.lookout.has_visited(finder, cell)
  }
}

// The claims have their own words for a mark, so that a slip in the code above can't change them.
pub spec fn has_seen_mark(view: View, marker: Pilot, cell: Cell) -> Bool {
  (view.lookout.sign(marker, cell)?.circles() else 0) >= 2
}

// Counts the marker's marks in the good, or else the poor, thermals that both the view's pilot and
// the finder have been inside.
spec fn shared_marks(view: View, finder: Pilot, marker: Pilot, is_good: Bool) -> Int {
  view.glider.felt.count((cell, lift) => {
    has_seen_mark(view, marker, cell)
      and (finder == view.pilot or view.lookout.has_visited(finder, cell))
      and (lift >= 200) == is_good
  })
}

// Counts the marker's marks that the finder has found today. The view's pilot sees where anybody
// has been, but can only tell good from poor where they've been too, so only those thermals count.
pub fn found_today(view: View, finder: Pilot, marker: Pilot) -> Record {
  claim result.good == shared_marks(view, finder, marker, true)
  claim result.poor == shared_marks(view, finder, marker, false)

  // A pilot's own count has the marks in every thermal that they've felt.
  claim if finder == view.pilot {
    result.good
      == view.glider.felt.count((cell, lift) => has_seen_mark(view, marker, cell) and lift >= 200)
  }

  claim if finder == view.pilot {
    result.poor
      == view.glider.felt.count((cell, lift) => has_seen_mark(view, marker, cell) and lift < 200)
  }

  var record = Record {}
  for cell, lift in view.glider.felt {
    if not has_found(view, finder, marker, cell) { continue }
    if glider.climb_in(lift) < poor_climb { record.poor += 1 } else { record.good += 1 }
  }

  record
}

// Adds what the finder carries from yesterday, in a contest, to what they've found today.
pub fn found_since_yesterday(view: View, finder: Pilot, marker: Pilot) -> Record {
  spec yesterday = view.lookout.carried.found_by(finder, marker)
  claim result.good == yesterday.good + shared_marks(view, finder, marker, true)
  claim result.poor == yesterday.poor + shared_marks(view, finder, marker, false)

  carried = view.lookout.carried.found_by(finder, marker)
  today = found_today(view, finder, marker)
  Record { good: carried.good + today.good, poor: carried.poor + today.poor }
}
