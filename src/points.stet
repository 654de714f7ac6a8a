// A pilot's result in a race: how it ranks, and what it's worth in a contest.
import ./course
import ./glider { Glider }

// A pilot who landed or gave up is `short` of the finish.
pub type Outcome = finished(seconds: Size) | short(km: Size)

pub fn Outcome.of(flown: Glider) -> Outcome {
  if flown.status is :finished { :finished(flown.clock) } else { :short(flown.to_go()) }
}

// Finishers are ranked by time, and the rest by how near they got.
fn Outcome.beats(self, other: Outcome) -> Bool {
  claim result == not other.is_no_worse_than(self)

  match self {
    :finished(seconds) => if other is :finished(theirs) { seconds < theirs } else { true }
    :short(km) => other is :short(theirs) and km < theirs
  }
}

// Equal results share a place.
pub fn Outcome.place(self, everybody: [Outcome]) -> Int {
  1 + everybody.count(other => other.beats(self))
}

pub const for_fastest = 1000
pub const least_for_finishing = 500
pub const seconds_per_point = 3
pub const per_km = 5

spec fn is_fastest(seconds: Size, everybody: [Outcome]) -> Bool {
  everybody.has(:finished(seconds)) and every other in everybody {
    if other is :finished(time) { seconds <= time }
  }
}

// `everybody` has all of the day's outcomes, including this one.
pub fn Outcome.points(self, everybody: [Outcome]) -> Int {
  require everybody.has(self)

  claim every fastest: Size {
    if self is :finished(seconds) and is_fastest(fastest, everybody) {
      result == max(1000 - (seconds - fastest) / 3, 500)
    }
  }

  claim if self is :short(km) {
    result == if km < 80 { 5 * (80 - km) } else { 0 }
  }

  claim if self is :finished(_) { 500 <= result <= 1000 } else { 0 <= result <= 400 }

  match self {
    :finished(seconds) => {
      times = everybody.filter_map(other => if other is :finished(time) { time } else { none })
      fastest = times.min() else panic("this pilot finished")
      max(for_fastest - (seconds - fastest) / seconds_per_point, least_for_finishing)
    }
    :short(km) => per_km * max(course.length - km, 0)
  }
}

// This is the ranking for claims, which is kept apart from `beats`.
pub spec fn Outcome.is_no_worse_than(self, other: Outcome) -> Bool {
  match (self, other) {
    (:finished(own), :finished(theirs)) | (:short(own), :short(theirs)) => own <= theirs
    else => self is :finished(_)
  }
}

pub proof fn better_never_scores_less(a: Outcome, b: Outcome, everybody: [Outcome]) {
  require everybody.has(a), everybody.has(b), a.is_no_worse_than(b)

  claim a.points(everybody) >= b.points(everybody)
}
