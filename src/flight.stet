// Flies one of the player's tasks, a move at a time, until there's something to decide.
import ./final_glide { margin }
import ./glider { Glider, Move, Speed }
import ./hex { Cell }
import ./news { Readings }
import ./orders { Refusal, Task, Way }
import ./race { Race }
import ./sky

// `rest` is what's left of a task that was interrupted.
pub data Progress { news: List<Text>, rest: Task? }

pub spec fn km_left(own: Glider, cloud: Cell, way: Way) -> Int {
  if way != :via(own.leg) { return own.cell.steps_to(cloud) }
  own.cell.steps_to(own.leg.end) + own.leg.end.steps_to(cloud)
}

// Returns true unless the way names a turnpoint that's neither rounded nor next, or one that the
// cloud may come before.
pub spec fn can_follow(own: Glider, cloud: Cell, way: Way) -> Bool {
  :via(leg) = way else return true
  if leg != own.leg { return Int(leg) < Int(own.leg) }
  leg is not :finish
    and own.cell.steps_to(cloud) + cloud.steps_to(leg.end) > own.cell.steps_to(leg.end)
}

// Returns true if each move since `start` has taken a kilometre off the way.
spec fn has_followed(start: Glider, own: Glider, cloud: Cell, way: Way) -> Bool {
  can_follow(own, cloud, way)
    and own.log.size - start.log.size == km_left(start, cloud, way) - km_left(own, cloud, way)
}

// Returns true if the moves since `start` cost just this speed's sink, or else met moving air.
pub spec fn has_glided(start: Glider, own: Glider, speed: Speed) -> Bool {
  own.log.size >= start.log.size
    and if (every i in start.log.size..own.log.size { own.log[i].air == 0 }) {
      own.height == start.height - (own.log.size - start.log.size) * speed.loss()
    }
}

// A kilometre costs this speed's sink, less what its air gives.
proof fn keeps_gliding(start: Glider, before: Glider, own: Glider, speed: Speed) {
  require has_glided(start, before, speed)
  require own.log.size == before.log.size + 1, own.log[..before.log.size] == before.log
  require own.height == before.height - speed.loss() + own.log[before.log.size].air * speed.seconds

  claim has_glided(start, own, speed)
}

// Returns true if only the air has changed the final glide's margin since `start`.
spec fn is_on_course(start: Glider, own: Glider, speed: Speed) -> Bool {
  is_still = every i in start.log.size..own.log.size { own.log[i].air == 0 }
  has_no_sink = every i in start.log.size..own.log.size { own.log[i].air >= 0 }
  own.log.size >= start.log.size
    and (if has_no_sink { margin(own, speed) >= margin(start, speed) })
    and if is_still { margin(own, speed) == margin(start, speed) }
}

// A kilometre along the course changes the margin by just what its air gives or takes.
proof fn stays_on_course(start: Glider, before: Glider, own: Glider, speed: Speed) {
  require is_on_course(start, before, speed)
  require own.log.size == before.log.size + 1, own.log[..before.log.size] == before.log
  require margin(own, speed) == margin(before, speed) + own.log[before.log.size].air * speed.seconds

  claim is_on_course(start, own, speed)
}

// Returns the way that the list of clouds shows from here. It may show another after a turnpoint,
// so a visit that's under way mustn't ask again.
pub fn listed_way(own: Glider, cloud: Cell) -> Way {
  claim km_left(own, cloud, result) == own.leg.route(own.cell, cloud).km
  claim can_follow(own, cloud, result)

  if own.leg.route(own.cell, cloud).turns_first { :via(own.leg) } else { :straight }
}

pub fn fly(edit race: Race, task: Task, speed: Speed) -> Progress {
  require race.player.status is :flying

  // However often it's interrupted, a visit ends at its cloud after exactly its way's kilometres.
  spec start = old race.player
  claim if succeeds
      and task is :visit(cloud, way)
      and can_follow(start, cloud, way)
      and race.player.status is :flying {
    has_followed(start, race.player, cloud, way) and match result.rest {
      some(rest) => rest == task and race.player.cell != cloud
      none => race.player.cell == cloud and km_left(race.player, cloud, way) == 0
    }
  }

  claim if task is :visit(..) { has_glided(start, race.player, speed) }
  claim if task is :visit(cloud, _) { fails == (cloud == start.cell) }

  // A final glide is never refused. If it's reachable, this one order gets home.
  claim if task is :course {
    succeeds and final_glide.bears_out(start, race.player, speed)
  }

  // Only the player's own glider decides a refusal, which changes nothing.
  claim fails == (refusal(start, task) is not none)
  claim if fails Refusal { reason } { reason == refusal(start, task) and identical(race, old race) }

  if refusal(race.player, task) is some(reason) { fail Refusal { reason } }
  var current = task
  loop {
    invariant if task is :visit(..) { current == task and has_glided(start, race.player, speed) }
    invariant if task is :visit(cloud, way) and can_follow(start, cloud, way) {
      has_followed(start, race.player, cloud, way)
    }

    invariant if task is :course { current == task and is_on_course(start, race.player, speed) }

    spec before = race.player
    earlier = Readings.of(race.player, speed)
    seen_before = copy race.player_view().lookout
    race.fly(next_move(race.player, current, speed), current.cloud())

    // One move keeps what the loop began with, whether or not the order ends here.
    prove if task is :visit(..) { has_glided(start, race.player, speed) } by {
      keeps_gliding(start, before, race.player, speed)
    }

    prove if task is :visit(cloud, way)
        and can_follow(start, cloud, way)
        and race.player.status is :flying {
      has_followed(start, race.player, cloud, way)
    }

    prove if task is :course { race.player.steps_to_go() == before.steps_to_go() - 1 }
    prove if task is :course { is_on_course(start, race.player, speed) } by {
      stays_on_course(start, before, race.player, speed)
    }

    if race.player.status is not :flying { return Progress { news: [], rest: none } }

    rest = rest_of(current, earlier, race.player)
    items = news.of_move(earlier, seen_before, race.player_view(), current, speed)
    if rest is none or not items.is_empty() { return Progress { news: items, rest } }
    current = rest else panic("the task isn't done")
  }
}

fn refusal(own: Glider, task: Task) -> Text? {
  match task {
    :visit(cloud, _) => if cloud == own.cell { "You're already there." } else { none }
    :climb(height) => {
      if own.climb_here() is not some(1..) { return "You can't climb here, though you can circle." }
      if own.height >= height { "You're already that high." } else { none }
    }
    :course | :circle(_) => none
  }
}

fn next_move(own: Glider, task: Task, speed: Speed) -> Move {
  match task {
    :visit(cloud, way) => own.toward(if way == :via(own.leg) { own.leg.end } else { cloud }, speed)
    :course => final_glide.next_move(own, speed)
    :climb(_) | :circle(_) => :circle
  }
}

// Returns what's left of the task after one move, or none if it's done.
fn rest_of(task: Task, before: Readings, after: Glider) -> Task? {
  match task {
    :visit(cloud, _) => if after.cell == cloud { none } else { task }
    :course => task
    :climb(height) => if after.height >= height { none } else { task }
    :circle(circles) => {
      has_topped_out = before.height < sky.cloudbase <= after.height
      if circles == 1 or has_topped_out { none } else { :circle(circles - 1) }
    }
  }
}
