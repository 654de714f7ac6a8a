import ./helpers { Find, Stage, spot }
import ./hex { Cell }
import ./sky { Lift }

test "the panel shows what was felt and what was seen, whatever the next thermal holds" (
  hidden: Lift,
) {
  var stage = Stage.new([(spot(2), 50), (spot(5, 2), hidden), (Cell { q: 15, r: -12 }, hidden)])
  stage.go(:vera, spot(2))
  stage.circle(:vera, 2)
  stage.go(:vera, spot(5, 2))
  stage.go(:ines, spot(5, 2))
  stage.circle(:ines, 4)
  stage.go(:player, spot(2))

  expect panel(stage.view(:player), :cruise) == """
    == 1:00 | 919 m | cruise | 10 km to the Mill, 78 km to home
    Under a: circling gives -0.5 m/s.
    Final glide: slow 1,578 m short, cruise 2,358 m short, fast 3,762 m short
      Ines  3 km ahead, circling under b
      Vera  3 km ahead, gliding under b (has marked 0 good, 1 poor)
      Bruno at the start
      Otto  at the start
    cloud    km  detour  arrive  climb  seen there
    b         5      +2   709 m   2.6?  Ines CIRCLING x4
    c via 1  13      +0   373 m   1.0?
    """
}

expect report_text(:reachable(40)) == "reachable (+0 m)"
expect report_text(:short(0)) == "1 m short"

test "the log and the note account for lift and for sinking air" {
  var stage = Stage.new([(spot(3), 310)])
  _ = stage.day.sky.sinks.add(spot(2))
  stage.go(:player, spot(3))
  stage.circle(:player, 1)

  own = stage.view(:player).glider
  expect flight_log(own) == """
    move            from  seconds    air   sink    change
    1 km cruise  1,000 m       30  +0.00  -1.40  -42.00 m
    1 km cruise    958 m       30  -1.00  -1.40  -72.00 m
    1 km cruise    886 m       30  +0.62  -1.40  -23.40 m
    circle         862 m       20  +3.10  -1.00  +42.00 m
    """
  expect sink_note(own.log) == "Sinking air cost you an extra 30 m."
  expect sink_note(own.log[2..]) is none
}

test "a crowded cloud takes two rows" {
  var stage = Stage.new([(spot(3), 310)])
  for other in stage.view(:player).others() {
    stage.go(other, spot(3))
    stage.circle(other, 2)
  }

  expect cloud_table(stage.view(:player), stage.day.chart.clouds, :slow) == """
    cloud  km  detour  arrive  climb  seen there
    a       3      +0   904 m   3.1?  Ines CIRCLING x2, Vera CIRCLING x2
                                      Bruno CIRCLING x2, Otto CIRCLING x2
    """
}

test "the panel shows the player's marks from yesterday, even for a rival at the start" {
  carried = [
    Find { finder: :player, marker: :ines, poor: 1 },
    Find { finder: :player, marker: :otto, good: 4 },
    Find { finder: :vera, marker: :bruno, good: 2 },
  ]
  var stage = Stage.new([], carried)
  stage.go(:ines, spot(2))

  expect panel(stage.view(:player), :cruise).lines()[2..6] == [
    "  Ines  2 km ahead, gliding (has marked 0 good, 1 poor)",
    "  Vera  at the start",
    "  Bruno at the start",
    "  Otto  at the start (has marked 4 good, 0 poor)",
  ]
}

test "the list still shows a single circle, though the estimate takes it as flying on" {
  var stage = Stage.new([(spot(4), 50)])
  stage.go(:vera, spot(4))
  stage.circle(:vera, 1)
  stage.go(:vera, spot(5))
  expect panel(stage.view(:player), :cruise).ends_with(" 0.5?  Vera circled x1")
}
