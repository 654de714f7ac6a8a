// What a pilot was thinking during the race, kept for the debrief. No choice is made from it.
import ./belief { Belief, View }
import ./hex { Cell }
import ./tactics { Choice, Decision, Plan }

// A fake, with the choices that were weighed as it began. The fake itself is the last.
pub data Fake {
  cloud: Cell,
  weighed: List<Choice>,
  became_real: Bool = false,  // true once the pilot has gone on to circle there in earnest
}

pub type Diary {
  // The last belief about each cloud before the pilot felt it, or put it out of mind.
  pub readonly beliefs: Map<Cell, Belief> = Map(),
  // The plan on which the pilot reached each cloud that they set out for.
  pub readonly visits: Map<Cell, Plan> = Map(),
  pub readonly fakes: List<Fake> = [],
  pub readonly guesses: Map<Cell, Int> = Map(),  // the player's own, which replace the cockpit's
}

pub fn Diary.new() -> Diary { Diary {} }

// Returns true if the climb on record is the pilot's own guess, or else their belief in this view.
pub spec fn Diary.has_noted(self, view: View, cloud: Cell) -> Bool {
  @beliefs.get(cloud) is some(noted)
    and noted.climb == (@guesses.get(cloud) else view.belief(cloud).climb)
}

// Returns true if a move from this view into `cell` has left the record as it should be. A cloud
// that it finds out about has the belief from before, and those that were already felt are as they
// were. So are the guesses.
pub spec fn Diary.has_no_hindsight(self, before: Diary, view: View, cell: Cell) -> Bool {
  is_found_out = cell != view.glider.cell
    and not view.glider.felt.has(cell)
    and any cloud in view.chart.clouds { cloud.cell == cell }
  (if is_found_out { @has_noted(view, cell) })
    and every felt, _ in view.glider.felt { @beliefs.get(felt) == before.beliefs.get(felt) }
    and identical(@guesses, before.guesses)
}

// Call this before each move. `aim` is the cloud that the pilot is heading for, if any.
pub fn Diary.note_beliefs(edit self, view: View, aim: Cell? = none) {
  // There's no hindsight: feeling a thermal doesn't change what the pilot had believed of it.
  claim every cell, _ in view.glider.felt { @beliefs.get(cell) == (old @beliefs).get(cell) }
  claim identical(@guesses, old @guesses)

  // The belief is on record for the aim, and for whichever cloud the move may enter.
  claim every cloud in view.chart.clouds {
    if (aim == cloud.cell or view.glider.cell.steps_to(cloud.cell) == 1)
        and not view.glider.felt.has(cloud.cell) {
      @has_noted(view, cloud.cell)
    }
  }

  own = view.glider
  for cloud in view.chart.clouds {
    if own.felt.has(cloud.cell) { continue }
    route = own.leg.route(own.cell, cloud.cell)
    is_next_door = own.cell.distance(cloud.cell) == 1
    if aim == cloud.cell or is_next_door or route.is_just_ahead() {
      @beliefs[cloud.cell] = @belief_in(view, cloud.cell)
    }
  }
}

pub fn Diary.note_guess(edit self, view: View, cloud: Cell, climb: Int) {
  require not view.glider.felt.has(cloud)
  proved require not view.glider.felt.has(cloud)

  claim @beliefs.get(cloud)?.climb == climb
  claim every other: Cell {
    other == cloud or @beliefs.get(other) == (old @beliefs).get(other)
  }

  @guesses[cloud] = climb
  @beliefs[cloud] = @belief_in(view, cloud)
}

fn Diary.belief_in(self, view: View, cloud: Cell) -> Belief {
  from_signs = view.belief(cloud)
  Belief { ..from_signs, climb: @guesses.get(cloud) else from_signs.climb }
}

// Call this after each move, with the cell where it ended.
pub fn Diary.note_move(edit self, decision: Decision, cell: Cell) {
  if decision.plan.cloud() == cell { @visits[cell] = decision.plan }
  if decision.plan is :fake and not @fakes.any(fake => fake.cloud == cell) {
    @fakes.push(Fake { cloud: cell, weighed: decision.weighed })
  }

  if decision.plan is :climb and edit @fakes.first_where(fake => fake.cloud == cell) is some(fake) {
    fake.became_real = true
  }
}
