// What the player is told after a move. Any news interrupts their order. It's all drawn from their
// own instruments and from what can be seen.
import ./belief { View }
import ./cockpit
import ./course { Leg }
import ./final_glide
import ./glider { Glider, Speed }
import ./lookout { Lookout, Sign }
import ./marks
import ./orders { Task }
import ./pilots { Pilot }
import ./sky { Cloud }
import ./units

const low_height = 25_000

// What a move may change that's worth news. Copying the glider would copy its whole log.
pub data Readings { height: Int, leg: Leg, can_finish: Bool, thermals_felt: Int }

pub fn Readings.of(own: Glider, speed: Speed) -> Readings {
  Readings {
    height: own.height,
    leg: own.leg,
    can_finish: can_finish(own, speed),
    thermals_felt: own.felt.size,
  }
}

fn can_finish(own: Glider, speed: Speed) -> Bool { final_glide.report(own, speed) is :reachable(_) }

// Returns the news of one move, from what was read and seen before it, and the view after it.
pub fn of_move(
  earlier: Readings,
  seen_before: Lookout,
  view: View,
  task: Task,
  speed: Speed,
) -> List<Text> {
  // A final glide that's going well isn't disturbed.
  if task is :course and can_finish(view.glider, speed) { return [] }

  own_news(earlier, view.glider, task, speed) + rival_news(seen_before, view, task)
}

// Returns what one move has changed for the player.
fn own_news(before: Readings, own: Glider, task: Task, speed: Speed) -> List<Text> {
  var news = List<Text>()
  if can_finish(own, speed) != before.can_finish {
    verdict = if can_finish(own, speed) { "now" } else { "no longer" }
    news.push("Home is {verdict} reachable at {speed.name}, in still air.")
  }

  if task is :course and own.leg != before.leg { news.push("You round {before.leg.title}.") }
  if own.height < low_height <= before.height { news.push("You're getting low.") }
  if before.height < sky.cloudbase <= own.height { news.push("You're at cloudbase.") }

  is_on_the_way = task.cloud() != own.cell
  if is_on_the_way
      and own.felt.size > before.thermals_felt
      and own.climb_here() is some(climb)
      and climb > 0 {
    news.push("You fly into a thermal of {units.signed_rate(climb)} m/s on the way.")
  }

  news
}

// Returns what the rivals have just given away that might change where a gliding player is heading.
fn rival_news(before: Lookout, view: View, task: Task) -> List<Text> {
  var news = List<Text>()
  if task is :climb(_) | :circle(_) { return news }

  for cloud in view.chart.clouds {
    if view.glider.felt.has(cloud.cell) { continue }
    if task.cloud() == cloud.cell {
      news.append(bad_signs(before, view, cloud))
    } else if cockpit.is_nearby(view.glider, cloud) {
      news.append(first_marks(before, view, cloud))
    }
  }

  news
}

// Tells of the first to fly on past the player's own cloud, and of any who leave it soon.
fn bad_signs(before: Lookout, view: View, cloud: Cloud) -> List<Text> {
  was_passed = view.others().any(other => before.sign(other, cloud.cell) == :passed)
  view.others().filter_map(other => {
    sign = try new_sign(before, view.lookout, other, cloud)
    is_bad = match sign {
      :passed => not was_passed
      :left_after(circles) => circles <= belief.convincing_circles
      :circling(_) => false
    }

    if is_bad { sentence(other, sign, cloud) } else { none }
  })
}

// Tells of the first to mark a cloud that the player isn't heading for.
fn first_marks(before: Lookout, view: View, cloud: Cloud) -> List<Text> {
  if view.others().any(other => marks.has_marked(before, other, cloud.cell)) { return [] }

  view.others().filter_map(other => {
    sign = try new_sign(before, view.lookout, other, cloud)
    if marks.is_mark(sign) { sentence(other, sign, cloud) } else { none }
  })
}

// Returns what a rival has just been seen to do at this cloud. One who has stopped circling, but is
// still under it, hasn't left.
fn new_sign(before: Lookout, now: Lookout, rival: Pilot, cloud: Cloud) -> Sign? {
  sign = try now.sign(rival, cloud.cell)
  if before.sign(rival, cloud.cell) == sign { return none }
  if sign is :left_after(_) and now.last_seen(rival).cell == cloud.cell { none } else { sign }
}

fn sentence(rival: Pilot, sign: Sign, cloud: Cloud) -> Text {
  match sign {
    :passed => "{rival.title} flies on past {cloud.letter} without circling."
    :circling(_) => "{rival.title} is circling under {cloud.letter}."
    :left_after(circles) =>
      "{rival.title} leaves {cloud.letter} after only {circles.with_noun("circle")}."
  }
}
