// Each day has the kilometres left for You, Ines, Vera, Bruno and Otto.
fn after(days: [[Size; 5]]) -> Standings {
  var standings = Standings.new()
  for day in days {
    standings.add(DayResult { outcomes: day.map(km => Outcome.short(km)), marks: Marks {} })
  }

  standings
}

test "equal totals share a place, and start as they did the day before" {
  standings = after([[80, 20, 10, 0, 30], [0, 10, 20, 30, 30], [80, 0, 0, 80, 70]])
  expect standings.table().lines() == [
    "          day 1  day 2  day 3  total",
    "1  Vera     350    300    400  1,050",
    "1  Ines     300    350    400  1,050",
    "3  Bruno    400    250      0    650",
    "4  Otto     250    250     50    550",
    "5  You        0    400      0    400",
  ]
  expect standings.order.pilots == [:vera, :ines, :bruno, :otto, :player]
  expect standings.leaders() == [:vera, :ines]
}

test "if nobody scores, everybody shares first place and the order stays" {
  standings = after([[80, 81, 82, 80, 90]])
  expect standings.order == StartOrder.usual() and standings.leaders().size == 5
}
