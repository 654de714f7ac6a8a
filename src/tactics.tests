import ./helpers { Stage, spot }

const left = spot(9, -2)
const right = spot(7, 2)

test "with nothing to go on, a pilot scouts" {
  stage = Stage.new([(right, 400)])
  expect decide(stage.view(:bruno), :glide_on).plan == :scout(right)
}

test "a pilot gives up scouting to follow a rival who circles" {
  var stage = Stage.new([(left, 400), (right, 400)])
  stage.go(:player, right)
  stage.circle(:player, 2)

  decision = decide(stage.view(:bruno), :scout(left))
  expect decision.plan == :follow(right, :player)
  expect decision.weighed.map(choice => choice.plan) == [:scout(left), :follow(right, :player)]
}

test "a high pilot stops for a strong thermal, but not a weak one" {
  (lift, is_taken) = each((450, true), (150, false))
  var stage = Stage.new([(spot(4), lift), (spot(10), 0)])
  stage.go(:ines, spot(4))
  expect (decide(stage.view(:ines), :glide_on).move is :circle) == is_taken
}

test "a pilot with nowhere else to go takes a weak thermal, but never a dead one" {
  (lift, is_taken) = each((150, true), (80, false))
  var stage = Stage.new([(spot(4), lift)])
  stage.go(:ines, spot(4))
  expect (decide(stage.view(:ines), :glide_on).move is :circle) == is_taken
}
