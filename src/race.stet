// Runs all the gliders against one clock.
//
// A move is flown as soon as it's chosen, but the others only see it when the clock reaches its
// end. So pilots who choose in the same second all choose from the same picture.
import ./belief { View }
import ./diary { Diary }
import ./glider { Glider, Move }
import ./hex { Cell }
import ./lookout { Lookout, Sighting }
import ./pilots { Pilot }
import ./sky { Day, Sky }
import ./tactics { Plan }

pub data Rival {
  pilot: Pilot,
  glider: Glider = Glider.new(),
  plan: Plan = :glide_on,
  diary: Diary = Diary.new(),
}

// Returns the second at which the rival's latest move ends, or at which they start.
pub fn Rival.due(self) -> Int { @pilot.start + @glider.clock }

// The race without the player's glider, which the rivals' code is never given.
pub type Field {
  pub readonly rivals: List<Rival>,
  pub readonly lookout: Lookout = Lookout.new(),
  pub readonly now: Int = 0,
}

spec fn Field.flew_through(self, sky: Sky) -> Bool {
  every rival in @rivals { rival.glider.flew_through(sky) }
}

fn Field.tick(edit self, day: Day) {
  claim if (old self).flew_through(day.sky) { @flew_through(day.sky) }

  for edit rival in @rivals {
    if rival.due() != @now or rival.glider.status is not :flying { continue }
    view = View { pilot: rival.pilot, glider: rival.glider, chart: day.chart, lookout: @lookout }
    decision = tactics.decide(view, rival.plan)
    rival.diary.note_beliefs(view)
    rival.plan = decision.plan
    rival.glider.fly(decision.move, day.sky)
    rival.diary.note_move(decision, rival.glider.cell)
  }

  @now += 1
  for rival in @rivals {
    if rival.due() == @now { @lookout.record(rival.pilot, lookout.sight(rival.glider)) }
  }
}

// Flies the rivals for as long as the player's move takes, and then shows it to them.
fn Field.watch_player(edit self, day: Day, seconds: Int, sighting: Sighting) {
  for _ in 0..seconds { @tick(day) }
  @lookout.record(:player, sighting)
}

pub type Race {
  pub readonly day: Day,
  pub readonly player: Glider,
  pub readonly player_diary: Diary = Diary.new(),
  pub readonly field: Field,
}
  // Everybody flies through the same sky, and feels its true strengths.
  claim @player.flew_through(@day.sky) and @field.flew_through(@day.sky)

pub fn Race.new(take day: Day) -> Race {
  var field = Field { rivals: pilots.rivals().map(pilot => Rival { pilot }) }
  for _ in 0..Pilot.player.start { field.tick(day) }
  Race { day, player: Glider.new(), field }
}

pub fn Race.player_view(self) -> View {
  View { pilot: :player, glider: @player, chart: @day.chart, lookout: @field.lookout }
}

pub fn Race.fly(edit self, move: Move) {
  require @player.status is :flying

  @player_diary.note_beliefs(View {
    pilot: :player,
    glider: @player,
    chart: @day.chart,
    lookout: @field.lookout,
  })

  @player.fly(move, @day.sky)
  @field.watch_player(@day, move.seconds(), lookout.sight(@player))
}

pub fn Race.note_guess(edit self, cloud: Cell, climb: Int) {
  view = View { pilot: :player, glider: @player, chart: @day.chart, lookout: @field.lookout }
  @player_diary.note_guess(view, cloud, climb)
}

// Flies the rivals to the end of their races, once the player's is over.
pub fn Race.fly_out(edit self) {
  while @field.rivals.any(rival => rival.glider.status is :flying) { @field.tick(@day) }
}

// This states the rule about instruments for the prover. Take two races in which the player's
// glider looks the same after a move, though its height and all that it has felt may differ. The
// rivals do exactly the same in both.
pub fn rivals_ignore_instruments(take a: Race, take b: Race, move: Move) -> ProofOnly<Bool> {
  proved require identical(a.day, b.day), identical(a.field, b.field)
  require a.player.status is :flying, b.player.status is :flying

  claim result

  a.fly(move)
  b.fly(move)
  proof_only(if lookout.sight(a.player) == lookout.sight(b.player) { identical(a.field, b.field) })
}
