// Runs all the gliders against one clock.
//
// A move is flown as soon as it's chosen, but the others only see it when the clock reaches its
// end. So pilots who choose in the same second all choose from the same picture.
import ./belief { View }
import ./diary { Diary }
import ./glider { Glider, Move }
import ./hex { Cell }
import ./lookout { Lookout, Marks, Sighting }
import ./pilots { Pilot, StartOrder }
import ./sky { Day, Sky }
import ./tactics { Decision, Plan }

pub data Rival {
  pilot: Pilot,
  start: Int,  // the second at which they set off
  glider: Glider = Glider.new(),
  plan: Plan = :glide_on,
  diary: Diary = Diary.new(),
}

// Returns the second at which the rival's latest move ends, or at which they start.
pub fn Rival.due(self) -> Int { @start + @glider.clock }

// Returns true if the glider has stopped nowhere more than twice.
spec fn has_few_stops(flown: Glider) -> Bool {
  opaque

  every cell: Cell { glider.stops_in(flown.log, cell) <= 2 }
}

// Chooses and flies the rival's next move, if it's time for one.
fn Rival.tick(edit self, now: Int, day: Day, seen: Lookout) {
  spec has_turn = (old @glider).status is :flying and old @start + (old @glider).clock == now
  claim if has_turn {
    @glider.log.size == (old @glider).log.size + 1
  } else {
    identical(self, old self)
  }

  claim if has_few_stops(old @glider) { has_few_stops(@glider) }

  spec outlook = View { pilot: old @pilot, glider: old @glider, chart: day.chart, lookout: seen }
  claim @diary.has_no_hindsight(old @diary, outlook, @glider.cell)

  // The belief on which a rival heads for a cloud is on record, however far off the cloud is.
  claim every cloud in day.chart.clouds {
    if has_turn and @plan.cloud() == cloud.cell { @diary.has_noted(outlook, cloud.cell) }
  }

  if @due() != now or @glider.status is not :flying { return }
  view = View { pilot: @pilot, glider: @glider, chart: day.chart, lookout: seen }
  decision = tactics.decide(view, @plan)
  @diary.note_beliefs(view, decision.plan.cloud())
  @plan = decision.plan
  @glider.fly(decision.move, day.sky)
  @diary.note_move(decision, @glider.cell)
}

// This is `tick` for claims, which can't edit a value.
fn Rival.ticked(self, now: Int, day: Day, seen: Lookout) -> Rival {
  var after = copy self
  after.tick(now, day, seen)
  after
}

// The race without the player's glider, which the rivals' code is never given.
pub type Field { rivals: List<Rival>, lookout: Lookout, now: Int = 0 }
  claim every rival in @rivals { rival.pilot is not :player }
  claim every rival in @rivals { has_few_stops(rival.glider) }

fn Field.new(order: StartOrder, take carried: Marks = Marks {}) -> Field {
  rivals = pilots.rivals().map(pilot => Rival { pilot, start: order.start_of(pilot) })
  Field { rivals, lookout: Lookout.new(carried) }
}

spec fn Field.flew_through(self, sky: Sky) -> Bool {
  every rival in @rivals { rival.glider.flew_through(sky) }
}

// Returns true if each rival's flight begins with all the moves that they had made before.
spec fn Field.carries_on(self, before: Field) -> Bool {
  @rivals.size == before.rivals.size and every seat, rival in before.rivals {
    (earlier, log) = (rival.glider.log, @rivals[seat].glider.log)
    earlier.size <= log.size and log[..earlier.size] == earlier
  }
}

fn Field.tick(edit self, day: Day) {
  claim if (old self).flew_through(day.sky) { @flew_through(day.sky) }
  claim @now == old @now + 1 and @rivals.size == (old @rivals).size
  claim @lookout.last_seen(:player) == (old @lookout).last_seen(:player)
  claim @lookout.has_same_circles(old @lookout, :player)
  claim identical(@lookout.carried, (old @lookout).carried)

  // No rival's turn reads or changes another rival.
  claim every seat, rival in old @rivals {
    rival.ticked(old @now, day, old @lookout) returns _
      and identical(@rivals[seat], rival.ticked(old @now, day, old @lookout))
  }

  for edit rival in @rivals { rival.tick(@now, day, @lookout) }

  @now += 1
  for rival in @rivals {
    if rival.due() == @now { @lookout.record(rival.pilot, lookout.sight(rival.glider)) }
  }
}

// Flies the rivals for as long as the player's move takes, and then shows it to them.
fn Field.watch_player(edit self, day: Day, seconds: Int, sighting: Sighting) {
  for _ in 0..seconds { @tick(day) }
  @lookout.record(:player, sighting)
}

// The private fields hold what the player mustn't be shown in flight.
pub type Race {
  day: Day,
  pub readonly order: StartOrder,
  pub readonly player: Glider,
  pub readonly player_diary: Diary = Diary.new(),
  player_plan: Plan = :glide_on,  // what the player's latest move was for, as a rival would put it
  field: Field,
}
  // Everybody flies through the same sky, and feels its true strengths.
  claim @player.flew_through(@day.sky) and @field.flew_through(@day.sky)
  // The player is seen where they are, and only seems to be in the air if they are.
  claim @field.lookout.last_seen(:player).cell == @player.cell
  claim if @field.lookout.last_seen(:player).status is :flying { @player.status is :flying }

pub fn Race.new(
  take day: Day,
  take order: StartOrder = StartOrder.usual(),
  take carried: Marks = Marks {},
) -> Race {
  claim result.order == order and identical(result.field.lookout.carried, carried)

  var field = Field.new(order, carried)
  for _ in 0..order.start_of(:player) { field.tick(day) }
  Race { day, order, player: Glider.new(), field }
}

pub fn Race.player_view(self) -> View { view_from(@player, @day, @field) }

// `player_view` borrows the whole race, so code that edits the player's diary calls this instead.
fn view_from(player: Glider, day: Day, field: Field) -> View {
  View { pilot: :player, glider: player, chart: day.chart, lookout: field.lookout }
}

pub data Secrets { day: read Day, rivals: [Rival] }

// This is the only way to the real sky and the rivals' instruments, and package.stet keeps it for
// the debrief.
pub fn Race.secrets(self) -> Secrets { Secrets { day: @day, rivals: @field.rivals } }

// Returns true if the player has seen and felt the same in both races. The rest may differ.
pub spec fn Race.looks_like(self, other: Race) -> Bool {
  identical(@player, other.player)
    and identical(@day.chart, other.day.chart)
    and identical(@field.lookout, other.field.lookout)
}

// `aim` is the cloud that the player is heading for, if any.
pub fn Race.fly(edit self, move: Move, aim: Cell? = none) {
  require @player.status is :flying

  claim @player.log.size == (old @player).log.size + 1 and @player.log.last()?.move == move
  claim @player_diary.has_no_hindsight(old @player_diary, (old self).player_view(), @player.cell)

  // The belief in the cloud that the player is heading for is on record, however far off it is.
  claim every cloud in @day.chart.clouds {
    if aim == cloud.cell and not (old @player).felt.has(cloud.cell) {
      @player_diary.has_noted((old self).player_view(), cloud.cell) and @player_plan.cloud() == aim
    }
  }

  @player_plan = match aim {
    some(cloud) if not @player.felt.has(cloud) => tactics.plan_for(@player_view(), cloud)
    else => :glide_on
  }

  @note_beliefs()
  @player.fly(move, @day.sky)
  @player_diary.note_move(Decision { plan: @player_plan, move }, @player.cell)
  @field.watch_player(@day, move.seconds(), lookout.sight(@player))
}

fn Race.note_beliefs(edit self) {
  view = view_from(@player, @day, @field)
  @player_diary.note_beliefs(view, @player_plan.cloud())
}

pub fn Race.note_guess(edit self, cloud: Cell, climb: Int) {
  proved require not @player.felt.has(cloud)

  view = view_from(@player, @day, @field)
  @player_diary.note_guess(view, cloud, climb)
}

// Flies the rivals to the end of their races, once the player's is over.
pub fn Race.fly_out(edit self) {
  // Not one more second passes with the player seen in the air.
  claim before Field.tick(field, _) { field.lookout.last_seen(:player).status is not :flying }
  claim if @player.status is :flying { @field.lookout.shows_landed(:player, @player.cell) }

  // What has happened stays as it was.
  claim identical(@player, old @player)
  claim @field.lookout.has_same_circles((old @field).lookout, :player)
  claim @field.carries_on(old @field)

  // A player who gives up on the way to a cloud has their latest belief in it on record.
  claim every cloud in @day.chart.clouds {
    if @player.status is :flying
        and (old @player_plan).cloud() == cloud.cell
        and not @player.felt.has(cloud.cell) {
      @player_diary.has_noted((old self).player_view(), cloud.cell)
    }
  }

  if @player.status is :flying {
    @note_beliefs()  // They've seen one more panel since their last move began.
    @field.lookout.record_giving_up(:player)
  }

  while @field.rivals.any(rival => rival.glider.status is :flying) { @field.tick(@day) }
}

// This states the rule about instruments for the prover. Take two races in which the player's
// glider looks the same after a move, though its height, its aim and all that it has felt may
// differ. The rivals do exactly the same in both.
pub fn rivals_ignore_instruments(
  take a: Race,
  take b: Race,
  move: Move,
  aim_a: Cell?,
  aim_b: Cell?,
) -> ProofOnly<Bool> {
  proved require identical(a.day, b.day), identical(a.field, b.field)
  require a.player.status is :flying, b.player.status is :flying

  claim result

  a.fly(move, aim_a)
  b.fly(move, aim_b)
  proof_only(if lookout.sight(a.player) == lookout.sight(b.player) { identical(a.field, b.field) })
}

spec fn Rival.chose_as(self, other: Rival) -> Bool {
  @plan == other.plan
    and identical(@diary, other.diary)
    and @glider.cell == other.glider.cell
    and @glider.log.last()?.move == other.glider.log.last()?.move
}

// Returns true if a rival has done the same on two days, and ended up the same too unless the air
// that the move met was different.
spec fn keeps_in_step(a: Rival, b: Rival, sky_a: Sky, sky_b: Sky) -> Bool {
  cell = a.glider.cell
  is_same_air = sky_a.thermals.get(cell) == sky_b.thermals.get(cell)
    and sky_a.sinks.has(cell) == sky_b.sinks.has(cell)
  a.chose_as(b) and if is_same_air { identical(a, b) }
}

proof fn turn_ignores_sky(rival: Rival, now: Int, a: Day, b: Day, seen: Lookout) {
  require identical(a.chart, b.chart)

  claim if rival.ticked(now, a, seen) returns on_a {
    if rival.ticked(now, b, seen) returns on_b { keeps_in_step(on_a, on_b, a.sky, b.sky) }
  }
}

// This states the rules about hidden air and the other rivals' instruments. Take two fields in
// which one rival is the same, and has seen the same. The air may differ anywhere, and the other
// rivals in any way. That rival does the same in both.
pub fn rival_ignores_what_is_hidden(
  take a: Field,
  take b: Field,
  day_a: Day,
  day_b: Day,
  seat: Size,
) -> ProofOnly<Bool> {
  require seat < a.rivals.size, seat < b.rivals.size, a.now == b.now
  proved require identical(a.rivals[seat], b.rivals[seat])
  proved require identical(a.lookout, b.lookout), identical(day_a.chart, day_b.chart)

  claim result

  spec before = a
  spec rival = a.rivals[seat]
  a.tick(day_a)
  b.tick(day_b)
  proof turn_ignores_sky(rival, before.now, day_a, day_b, before.lookout)
  proof_only(keeps_in_step(a.rivals[seat], b.rivals[seat], day_a.sky, day_b.sky))
}
