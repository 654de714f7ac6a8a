expect Pilot.all.map(pilot => StartOrder.usual().start_of(pilot)) == [240, 0, 120, 360, 480]

test "the highest total starts first, and equal totals keep their order" {
  first = StartOrder.usual().ranked_by(pilot => if pilot is :otto | :player { 7 } else { 0 })
  expect first.pilots == [:player, :otto, :ines, :vera, :bruno]

  second = first.ranked_by(pilot => if pilot is :bruno { 9 } else { 7 })
  expect second.pilots == [:bruno, :player, :otto, :ines, :vera]
}
