// The pages that explain the game. Their figures come from the constants that the gliders fly by.
import unicode
import ./course
import ./glider { Speed }
import ./marks
import ./points
import ./sky
import ./units

pub fn title(seed: Int) -> Text { "CIRCLING IN WEAK AIR, day {seed}" }

pub fn welcome(seed: Int) -> Text {
  """
    {title(seed)}

    Race {course.length} km around three turnpoints and home. The shortest time wins.
    You'll have to climb on the way, and only some clouds have lift. You can't feel
    one until you're under it, but you can see who circles there, and they can see
    you. Ines and Vera have set off already. Bruno and Otto will start behind you.
    Not everybody who circles is climbing.
    """
}

pub const help = """
  go c         glide to cloud c, by way of the turnpoint if it's listed with "via"
  direct c     glide straight to cloud c
  course       glide along the course. So does home, for your final glide
  climb [900]  circle up to cloudbase, or to this height
  circle [3]   make this many circles, whatever the air is doing
  slow, cruise, fast   set your speed. You can also write: go c fast
  (empty line) carry on with an order that was interrupted
  guess c 2.5  say what climb you expect under cloud c, for the debrief
  look, map, clouds   show the panel, the map or every cloud
  marks        show who has found whose marks to be good or poor
  log, rules, help    show your latest moves, the sink rates and rules, or this
  quit         give up the race, and see the debrief

  In the list of clouds, "arrive" is your height there in still air, and "climb" is
  in m/s. A climb with a ? is only a guess, from what the others have done there.
  """

pub fn rules() -> Text {
  """
    {sink_table()}

    In each second your height changes by the air's rise, less your sink rate.
    You start at {units.metres(glider.launch_height)}, and at 0 m you've landed out. A circle takes {glider.circle_seconds} s.

    Thermals are under clouds, and don't change all day. Circling gets all of the
    lift, and a kilometre's glide into one gets 1/{sky.glide_share} of it. A move that begins at or
    above the cloudbase of {units.metres(sky.cloudbase)} gets none. The climbs that you're shown already
    allow for a circle's sink. Of any {sky.longest_wait} clouds in a row, one gives 1.5 m/s or more.
    Between the clouds the air is still, or in unseen patches sinks at {units.rate(-sky.sinking_air)} m/s.
    A final glide is worked out for still air, so keep something in hand.

    Everybody sees where everybody is and who is circling, but no heights or climbs.
    Two circles catch the eye, and three convince. A very long stay suggests a slow
    climb. Pilots who find that you marked a poor climb will trust you less.
    A single circle only raises hopes while its pilot is seen circling. After that,
    every estimate takes it as a visit without circling: it counts as flying on if
    they've left, and says nothing if they landed or gave up there.
    """
}

pub fn contest_help() -> Text {
  """
    {help}

    In a contest:
    standings    show the points of the completed days, and the start order after them
    next         begin the next day, once the debrief is over
    quit         in flight, give up that day alone. Between days, end the contest

    Between days you can only type next, standings, quit, help or rules. The highest
    total wins, and rules explains the points, the start order and your reputation.
    """
}

pub fn contest_rules() -> Text {
  """
    {rules()}

    A contest has a race each day, under the next day number's sky. The day's fastest
    finisher scores {points.for_fastest.with_commas()}. Other finishers score {points.for_fastest.with_commas()} less one for each full {points.seconds_per_point} seconds
    behind, but at least {points.least_for_finishing}. A pilot who lands or gives up scores {points.per_km} for each km by
    which they're under {course.length} km from the finish, and never below 0.

    After the first day the highest total starts first, and the rest follow two minutes
    apart in order of totals. Equal totals keep the previous day's start order.

    Two circles mark a thermal, and the mark is poor if the climb is under {units.rate(marks.poor_climb)} m/s.
    Once everybody is down, each pilot counts the others' good and poor marks, from all
    of that day's circling in the thermals that they were inside themselves. Those counts
    carry into the next day alone, and are added to its finds for trust, estimates and
    the panel. Rivals expect less from a fake against a pilot who carries a poor mark of
    theirs. Everything else begins afresh, including your speed and guesses.

    Once every day has been scored, the highest total wins, and equal totals share a
    place. Quitting between days ends the contest early. The end of the input ends it too,
    after giving up and scoring any day that's under way. A contest that's cut short has
    no winner.
    """
}

fn sink_table() -> Text {
  var rows: List<List<Text>> = [["", "km/h", "sink, m/s", "each km takes", "and costs"]]
  for speed in Speed.all {
    rows.push([
      speed.name,
      "{speed.km_per_hour}",
      units.rate(speed.sink),
      "{speed.seconds} s",
      units.metres(speed.loss()),
    ])
  }

  rows.push(["circling", "", units.rate(glider.circle_sink)])
  unicode.format_table(rows, [:left, :right, :right, :right, :right]).trim_end()
}
