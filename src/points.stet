// What one day of a contest is worth to a pilot.
import ./course
import ./glider { Glider }

// A pilot who landed or gave up is `short` of the finish.
pub type Outcome = finished(seconds: Size) | short(km: Size)

pub fn Outcome.of(flown: Glider) -> Outcome {
  if flown.status is :finished { :finished(flown.clock) } else { :short(flown.to_go()) }
}

pub const for_fastest = 1000
pub const least_for_finishing = 500
pub const seconds_per_point = 3
pub const per_km = 5

// `everybody` has all of the day's outcomes, including this one.
pub fn Outcome.points(self, everybody: [Outcome]) -> Int {
  require everybody.has(self)

  match self {
    :finished(seconds) => {
      times = everybody.filter_map(other => if other is :finished(time) { time } else { none })
      fastest = times.min() else panic("this pilot finished")
      max(for_fastest - (seconds - fastest) / seconds_per_point, least_for_finishing)
    }
    :short(km) => per_km * max(course.length - km, 0)
  }
}
