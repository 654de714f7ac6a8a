// What the player is shown in flight. It's all drawn from a View, as the rivals' choices are.
import unicode
import ./belief { View }
import ./final_glide { Report }
import ./glider { Entry, Glider, Speed }
import ./lookout { Record, Sign }
import ./marks
import ./pilots { Pilot }
import ./sky { Cloud }
import ./units

// Returns true if the cloud is worth a pilot's attention, because it's ahead or very near.
pub fn is_nearby(own: Glider, cloud: Cloud) -> Bool {
  own.leg.route(own.cell, cloud.cell).is_just_ahead() or 1 <= own.cell.distance(cloud.cell) <= 4
}

pub fn panel(view: View, speed: Speed) -> Text {
  own = view.glider
  var lines: List<Text> = [
    "== {units.clock(own.clock)} | {units.metres(own.height)} | {speed.name} | {distance_text(own)}",
  ]
  if view.chart.cloud_at(own.cell) is some(cloud) and own.climb_here() is some(climb) {
    lines.push("Under {cloud.letter}: circling gives {units.signed_rate(climb)} m/s.")
  }

  lines.push(final_glide_line(own))
  for other in view.others() {
    lines.push("  {other.title.pad_end(6)}{whereabouts(view, other)}")
  }

  clouds = view.chart.clouds.filter(cloud => is_nearby(own, cloud))
  lines.push(if clouds.is_empty() { "No clouds ahead." } else { cloud_table(view, clouds, speed) })
  lines.join("\n")
}

fn distance_text(own: Glider) -> Text {
  if own.leg is :finish { return "{own.to_go()} km to home" }
  "{own.cell.distance(own.leg.end)} km to {own.leg.title}, {own.to_go()} km to home"
}

fn final_glide_line(own: Glider) -> Text {
  reports = Speed.all.map(speed => "{speed.name} {report_text(final_glide.report(own, speed))}")
  "Final glide: {reports.join(", ")}"
}

fn report_text(report: Report) -> Text {
  match report {
    :reachable(spare) => "reachable (+{units.metres(spare)})"
    :short(lacking) => "{units.metres(lacking + 100)} short"  // The glider has to arrive above 0.
  }
}

fn whereabouts(view: View, other: Pilot) -> Text {
  seen = view.lookout.last_seen(other)
  if not view.lookout.has_started(other) { return "at the start{reputation(view, other)}" }
  if seen.status is :finished { return "finished" }
  if seen.status is :landed { return "landed out, {seen.to_go()} km from the finish" }

  lead = view.glider.to_go() - seen.to_go()
  gap = if lead == 0 {
    "level"
  } else {
    "{lead.abs()} km {if lead > 0 { "ahead" } else { "behind" }}"
  }

  place = view.chart.cloud_at(seen.cell).map(cloud => " under {cloud.letter}") else ""
  "{gap}, {if seen.is_circling { "circling" } else { "gliding" }}{place}{reputation(view, other)}"
}

fn own_record(view: View, other: Pilot) -> Record {
  marks.found_since_yesterday(view, view.pilot, other)
}

fn reputation(view: View, other: Pilot) -> Text {
  record = own_record(view, other)
  if record.good + record.poor == 0 { return "" }
  " (has marked {record.good} good, {record.poor} poor)"
}

pub fn cloud_table(view: View, clouds: [Cloud], speed: Speed) -> Text {
  var rows: List<List<Text>> = [["cloud", "km", "detour", "arrive", "climb", "seen there"]]
  for cloud in clouds { rows.append(cloud_rows(view, cloud, speed)) }
  unicode.format_table(rows, [:left, :right, :right, :right, :right]).trim_end()
}

// A row has room for two rivals' signs, and any more go on a second row.
fn cloud_rows(view: View, cloud: Cloud, speed: Speed) -> List<List<Text>> {
  own = view.glider
  route = own.leg.route(own.cell, cloud.cell)
  arrival = own.height - route.km * speed.loss()
  climb = view.belief(cloud.cell).climb
  signs = view.others().filter_map(other => {
    view.lookout.sign(other, cloud.cell).map(sign => "{other.title} {sign_text(sign)}")
  })

  first: List<Text> = [
    if route.turns_first { "{cloud.letter} via {Int(own.leg) + 1}" } else { cloud.letter },
    "{route.km}",
    "+{route.detour}",
    if arrival > 0 { units.metres(arrival) } else { "too far" },
    if own.felt.has(cloud.cell) { units.signed_rate(climb) } else { "{units.rate(climb)}?" },
    signs.first_items(2).join(", "),
  ]

  if signs.size <= 2 { [first] } else { [first, ["", "", "", "", "", signs[2..].join(", ")]] }
}

fn sign_text(sign: Sign) -> Text {
  match sign {
    :circling(circles) => "CIRCLING x{circles}"
    :left_after(circles) => "circled x{circles}"
    :passed => "flew on"
  }
}

// A row is the pilot who counts, and a column the pilot who circled.
pub fn marks_table(view: View) -> Text {
  var rows: List<List<Text>> = [["found by"] + Pilot.all.map(marker => copy marker.title)]
  for finder in Pilot.all {
    rows.push([finder.title] + Pilot.all.map(marker => marks_entry(view, finder, marker)))
  }

  table = unicode.format_table(rows, [:left, :right, :right, :right, :right, :right]).trim_end()
  page = "MARKS found so far, as good/poor\n{table}"
  letters =
    view.chart.clouds.filter(cloud => is_left_out(view, cloud)).map(cloud => copy cloud.letter)
  if letters.is_empty() { return page }
  "{page}\nMarks found under {letters.join(", ")} are left out, since you haven't felt the climb there."
}

// Returns true if calling a mark that was found here good or poor would give away the climb.
fn is_left_out(view: View, cloud: Cloud) -> Bool {
  not view.glider.felt.has(cloud.cell) and Pilot.all.any(finder => {
    Pilot.all.any(marker => marker != finder and marks.has_found(view, finder, marker, cloud.cell))
  })
}

fn marks_entry(view: View, finder: Pilot, marker: Pilot) -> Text {
  // The pilot's own row has the record that their panel is drawn from.
  claim if finder == view.pilot and marker != finder {
    result == "{own_record(view, marker).good}/{own_record(view, marker).poor}"
  }

  if finder == marker { return "-" }
  record = marks.found_since_yesterday(view, finder, marker)
  "{record.good}/{record.poor}"
}

const logged_moves = 15

// Shows where the height came from and went to, in the latest moves.
pub fn flight_log(own: Glider) -> Text {
  var rows: List<List<Text>> = [["move", "from", "seconds", "air", "sink", "change"]]
  for entry in own.log.last_items(logged_moves) {
    change = (entry.air - entry.move.sink()) * entry.move.seconds()
    rows.push([
      match entry.move {
        :glide(_, speed) => "1 km {speed.name}"
        :circle => "circle"
      },
      units.metres(entry.height),
      "{entry.move.seconds()}",
      units.exact(entry.air),
      units.exact(-entry.move.sink()),
      "{units.exact(change)} m",
    ])
  }

  unicode.format_table(rows, [:left, :right, :right, :right, :right, :right]).trim_end()
}

// Explains height that these moves lost beyond the published sink, if there was any.
pub fn sink_note(moves: [Entry]) -> Text? {
  lost = moves.filter(entry => entry.air < 0).sum(entry => -entry.air * entry.move.seconds())
  if lost == 0 { none } else { "Sinking air cost you an extra {units.metres(lost)}." }
}
