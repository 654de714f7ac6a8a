// What a pilot was thinking during the race, kept for the debrief. No choice is made from it.
import ./belief { Belief, View }
import ./hex { Cell }
import ./tactics { Choice, Decision, Plan }

// A fake, with the choices that were weighed as it began. The fake itself is the last.
pub data Fake { cloud: Cell, weighed: List<Choice> }

pub type Diary {
  // The last belief about each cloud before the pilot felt it, or left it behind.
  pub readonly beliefs: Map<Cell, Belief> = Map(),
  // The plan on which the pilot reached each cloud that they set out for.
  pub readonly visits: Map<Cell, Plan> = Map(),
  pub readonly fakes: List<Fake> = [],
  guesses: Map<Cell, Int> = Map(),  // the player's own, which replace the cockpit's
}

pub fn Diary.new() -> Diary { Diary {} }

// Call this before each move.
pub fn Diary.note_beliefs(edit self, view: View) {
  // There's no hindsight: feeling a thermal doesn't change what the pilot had believed of it.
  claim every cell, _ in view.glider.felt { @beliefs.get(cell) == (old @beliefs).get(cell) }

  own = view.glider
  for cloud in view.chart.clouds {
    if own.felt.has(cloud.cell) { continue }
    route = own.leg.route(own.cell, cloud.cell)
    is_next_door = own.cell.distance(cloud.cell) == 1
    if is_next_door or route.is_just_ahead() { @beliefs[cloud.cell] = @belief_in(view, cloud.cell) }
  }
}

pub fn Diary.note_guess(edit self, view: View, cloud: Cell, climb: Int) {
  require not view.glider.felt.has(cloud)

  @guesses[cloud] = climb
  @beliefs[cloud] = @belief_in(view, cloud)
}

fn Diary.belief_in(self, view: View, cloud: Cell) -> Belief {
  from_signs = view.belief(cloud)
  Belief { ..from_signs, climb: @guesses.get(cloud) else from_signs.climb }
}

// Call this after each of a computer pilot's moves, with the cell where it ended.
pub fn Diary.note_move(edit self, decision: Decision, cell: Cell) {
  if decision.plan.cloud() == cell { @visits[cell] = decision.plan }
  if decision.plan is :fake and not @fakes.any(fake => fake.cloud == cell) {
    @fakes.push(Fake { cloud: cell, weighed: decision.weighed })
  }
}
