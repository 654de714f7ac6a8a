// One game, as a conversation: each line that the player types gets one reply.
import ./cockpit
import ./debrief
import ./final_glide { bears_out }
import ./flight { can_follow, has_glided, km_left }
import ./glider { Glider, Speed }
import ./hex { Cell }
import ./lookout { Marks }
import ./maps
import ./orders { Order, Page, Refusal, Task }
import ./pages
import ./pilots { StartOrder }
import ./race { Race }
import ./sky { Day }
import ./standings { DayResult }
import ./units

pub type Game {
  race: Race,
  speed: Speed = :cruise,
  interrupted: Task? = none,
  pub readonly is_over: Bool = false,
}

pub fn Game.new(
  seed: Int,
  take order: StartOrder = StartOrder.usual(),
  take carried: Marks = Marks {},
) -> Game {
  Game { race: Race.new(Day.new(seed), order, carried) }
}

pub fn Game.opening(self) -> Text {
  claim Race.secrets never called

  "{@page(:map)}\n\n{@page(:look)}\n{@prompt()}"
}

pub fn Game.reply(edit self, line: Str) -> Text {
  require not @is_over

  // No page, news, refusal or prompt is made from the real sky or the rivals' instruments.
  claim if not @is_over { Race.secrets never called }

  text = @obey(orders.parse(line, @race.player_view().chart)) catch Refusal(refusal) {
    refusal.reason
  }

  if @is_over { text } else { "{text}\n{@prompt()}" }
}

// Returns true if the moves since `start`, and any that an empty line has yet to fly, make up a
// glide of exactly `km` to this cloud.
spec fn Game.is_flying_km(self, start: Glider, cloud: Cell, km: Int) -> Bool {
  own = @race.player
  flown = own.log.size - start.log.size
  own.status is not :flying or match @interrupted {
    none => own.cell == cloud and flown == km
    some(:visit(target, way)) =>
      target == cloud and can_follow(own, cloud, way) and flown + km_left(own, cloud, way) == km
    some(_) => false
  }
}

fn Game.obey(edit self, order: Order) -> Text {
  // `home` flies the final glide at the speed that's named or set, and so does carrying on with it.
  spec start = old @race.player
  claim if order is :fly(:course, speed) {
    succeeds and bears_out(start, @race.player, speed else old @speed)
  }

  claim if order is :carry_on and old @interrupted == :course {
    succeeds and bears_out(start, @race.player, old @speed)
  }

  // `go` sets off on the listed kilometres, and an empty line flies what's left of them.
  claim if order is :go(cloud, speed) and cloud != start.cell {
    succeeds
      and @is_flying_km(start, cloud, start.leg.route(start.cell, cloud).km)
      and has_glided(start, @race.player, speed else old @speed)
  }

  claim if order is :carry_on
      and old @interrupted is some(:visit(cloud, way))
      and can_follow(start, cloud, way)
      and cloud != start.cell {
    succeeds
      and @is_flying_km(start, cloud, km_left(start, cloud, way))
      and has_glided(start, @race.player, old @speed)
  }

  // Whichever order sends the player to a cloud, each of its moves has that cloud as its aim.
  claim before Race.fly(_, _, aim) {
    match (order, old @interrupted) {
      (:go(cloud, _), _) | (:fly(:visit(cloud, _), _), _) => aim == cloud
      (:carry_on, some(:visit(cloud, _))) => aim == cloud
      else => aim is none
    }
  }

  // A guess about an unfelt cloud is always taken, and leaves the other guesses alone.
  claim if order is :guess(cloud, climb) and not start.felt.has(cloud) {
    succeeds and @race.player_diary.guesses.get(cloud) == climb
  }

  claim every other: Cell {
    if order is :guess(cloud, _) and cloud != other {
      @race.player_diary.guesses.get(other) == (old @race).player_diary.guesses.get(other)
    }
  }

  // Nothing else moves the glider, or loses the order that was interrupted.
  claim if fails { identical(self, old self) }
  claim if order is :show(_) | :guess(..) | :set_speed(_) {
    @race.looks_like(old @race) and @interrupted == old @interrupted
  }

  match order {
    :go(cloud, speed) =>
      @fly(:visit(cloud, flight.listed_way(@race.player, cloud)), speed else @speed)
    :fly(task, speed) => @fly(task, speed else @speed)
    :carry_on => {
      task = @interrupted else fail Refusal { reason: "There's no order to carry on with." }
      @fly(task, @speed)
    }
    :set_speed(speed) => {
      @speed = speed
      @page(:look)
    }
    :guess(cloud, climb) => {
      if @race.player.felt.has(cloud) { fail Refusal { reason: "You've felt that one already." } }
      @race.note_guess(cloud, climb)
      "Noted for the debrief."
    }
    :show(page) => @page(page)
    :quit => @end()
  }
}

fn Game.fly(edit self, task: Task, speed: Speed) -> Text {
  earlier_moves = @race.player.log.size
  progress = flight.fly(edit @race, task, speed)
  @speed = speed
  @interrupted = progress.rest
  if @race.player.status is not :flying { return @end() }

  var news = copy progress.news
  if cockpit.sink_note(@race.player.log[earlier_moves..]) is some(note) { news.insert(0, note) }
  news.map(item => "* {item}\n").join("") + @page(:look)
}

fn Game.page(self, page: Page) -> Text {
  view = @race.player_view()
  match page {
    :look => cockpit.panel(view, @speed)
    :map => maps.in_flight(view)
    :clouds => cockpit.cloud_table(view, view.chart.clouds, @speed)
    :marks => cockpit.marks_table(view)
    :log => cockpit.flight_log(view.glider)
    :rules => pages.rules()
    :help => pages.help
  }
}

pub fn Game.prompt(self) -> Text {
  task = @interrupted else return "Your order? (go LETTER, climb, circle, course, map, help)"
  doing = match task {
    :visit(cell, way) => {
      cloud = @race.player_view().chart.cloud_at(cell) else panic("a visit is to a cloud")
      listed = flight.listed_way(@race.player, cell)
      is_via_later_turn = way is not :direct and listed is :via(_) and listed != way
      if is_via_later_turn { "straight to {cloud.letter}" } else { "to {cloud.letter}" }
    }
    :course => "along the course"
    :climb(_) => "climbing"
    :circle(_) => "circling"
  }

  "Your order? (an empty line carries on {doing})"
}

pub fn Game.end(edit self) -> Text {
  @is_over = true
  @race.fly_out()
  own = @race.player
  ending = match own.status {
    :finished => "You cross the line in {units.clock(own.clock)}, at {units.metres(own.height)}."
    :landed => "You land in a field, {own.to_go()} km from the finish."
    :flying => "You give up, {own.to_go()} km from the finish."
  }

  "{ending}\n\n{debrief.report(@race)}"
}

pub fn Game.day_result(self) -> DayResult {
  proved require @is_over

  debrief.day_result(@race)
}

// Every page, and the prompt, is the same whatever the unfelt air and the rivals' instruments hold.
pub proof fn screens_ignore_what_is_hidden(a: Game, b: Game, page: Page) {
  require a.race.looks_like(b.race), a.speed == b.speed, a.interrupted == b.interrupted

  claim a.page(page) == b.page(page)
  claim a.prompt() == b.prompt()
}

fn Game.refusal_of(edit self, order: Order) -> Text? {
  _ = @obey(order) catch Refusal(refusal) { return refusal.reason }
  none
}

// This states for the prover that whether an order is refused, and why, gives nothing away either.
pub fn refusals_ignore_what_is_hidden(take a: Game, take b: Game, order: Order) -> Bool {
  proved require a.race.looks_like(b.race), a.speed == b.speed, a.interrupted == b.interrupted

  claim result

  a.refusal_of(order) == b.refusal_of(order)
}
