import ./helpers { Stage, spot }
import ./sky { Day }

test "every cloud is on the map once" (seed: Int) {
  day = Day.new(seed)
  drawn = draw(places(day.chart, []), Map())
  for cloud in day.chart.clouds { expect drawn.count(cloud.letter) == 1 }
}

test "gliders are drawn beside the place that they're over" {
  var stage = Stage.new([(spot(2, 1), 0)])
  stage.go(:vera, spot(2, 1))
  stage.go(:player, spot(1))

  lines = in_flight(stage.view(:player)).lines()
  expect lines[0] == "              1{" .".repeat(21)} 2"
  expect lines[10].starts_with("    . aV ")
  expect lines[11].starts_with("   .@ ")
  expect lines[12] == "  #&.{" .".repeat(32)} 3"
}
