import ./helpers { Stage, spot }

test "a diary keeps the belief from the way in, and not what was found" {
  var stage = Stage.new([(spot(4), 20)]), diary = Diary.new()
  diary.note_beliefs(stage.view(:player))
  expect diary.beliefs.get(spot(4)) == Belief { climb: 100 }

  stage.go(:vera, spot(4))
  stage.circle(:vera, 3)
  for km in 1..=6 {
    diary.note_beliefs(stage.view(:player))
    stage.go(:player, spot(km))
  }

  expect diary.beliefs.get(spot(4)) == Belief { climb: 260, leader: :vera }
}

test "a belief stops changing once its cloud is left behind" {
  var stage = Stage.new([(spot(2, 2), 400)]), diary = Diary.new()
  diary.note_beliefs(stage.view(:player))
  stage.go(:player, spot(8))
  stage.go(:vera, spot(2, 2))
  stage.circle(:vera, 3)
  diary.note_beliefs(stage.view(:player))
  expect diary.beliefs.get(spot(2, 2)) == Belief { climb: 100 }
}
