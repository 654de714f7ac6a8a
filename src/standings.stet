// All that a contest keeps from its completed days.
import unicode
import ./lookout { Marks }
import ./pilots { Pilot, StartOrder }
import ./points { Outcome }

// These have one day's item for each pilot, in the order of `Pilot.all`.
pub type Outcomes = List<Outcome> where it.size == Pilot.all.size
pub type Points = List<Int> where it.size == Pilot.all.size

pub data DayResult { outcomes: Outcomes, marks: Marks }

pub type Standings {
  pub readonly days: List<Points> = [],
  pub readonly order: StartOrder = StartOrder.usual(),  // for the day after those
  pub readonly carried: Marks = Marks {},               // into that day
}
  // Nobody starts ahead of a pilot with a higher total.
  claim every at in 1..@order.pilots.size {
    sum_of(@days, @order.pilots[at - 1]) >= sum_of(@days, @order.pilots[at])
  }

spec fn sum_of(days: [Points], pilot: Pilot) -> Int { days.sum(day => day[Int(pilot)]) }

pub fn Standings.new() -> Standings { Standings {} }

pub fn Standings.total(self, pilot: Pilot) -> Int {
  claim result == sum_of(@days, pilot)

  @days.sum(day => day[Int(pilot)])
}

pub fn Standings.add(edit self, day: DayResult) {
  claim @days.size == (old @days).size + 1 and @days[..@days.size - 1] == old @days
  claim every pilot: Pilot {
    @total(pilot) == (old self).total(pilot) + day.outcomes[Int(pilot)].points(day.outcomes)
  }

  // Earlier days' marks are forgotten.
  claim identical(@carried, day.marks)

  earned = day.outcomes.map(outcome => outcome.points(day.outcomes))
  totals = Pilot.all.map(pilot => @total(pilot) + earned[Int(pilot)])
  @days.push(earned)
  @order = @order.ranked_by(pilot => totals[Int(pilot)])
  @carried = day.marks
}

// Equal totals share a place.
pub fn Standings.place(self, pilot: Pilot) -> Int {
  claim (result == 1) == every other: Pilot { sum_of(@days, other) <= sum_of(@days, pilot) }

  1 + Pilot.all.count(other => @total(other) > @total(pilot))
}

pub fn Standings.leaders(self) -> List<Pilot> {
  claim every pilot: Pilot {
    result.has(pilot) == every other: Pilot { sum_of(@days, other) <= sum_of(@days, pilot) }
  }

  @order.pilots.filter(pilot => @place(pilot) == 1)
}

pub fn Standings.table(self) -> Text {
  var heading: List<Text> = ["", ""]
  for number in 1..=@days.size { heading.push("day {number}") }
  heading.push("total")

  var rows = [heading] + @order.pilots.map(pilot => @row(pilot))
  alignments = [unicode.Align.left, :left] + List.filled(@days.size + 1, unicode.Align.right)
  unicode.format_table(rows, alignments).trim_end()
}

fn Standings.row(self, pilot: Pilot) -> List<Text> {
  var row: List<Text> = ["{@place(pilot)}", pilot.title]
  for day in @days { row.push(day[Int(pilot)].with_commas()) }
  row.push(@total(pilot).with_commas())
  row
}
