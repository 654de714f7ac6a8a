import ./course
import ./game { Game, game_of, is_interrupted, page_of, race_of }
import ./helpers { Stage, spot }
import ./player { CloudNumber, FirstStart, game_after, race_at }
import ./screens { row_of }

// Returns the player's belief in the debrief's table.
fn believed_of(report: Str, letter: Str) -> Str {
  row_of(report.cut_text("BELIEF AND TRUTH").1 else panic("it's a debrief"), letter)[2]
}

test "a diary keeps the belief from the way in, and not what was found" {
  var stage = Stage.new([(spot(4), 20)]), diary = Diary.new()
  diary.note_beliefs(stage.view(:player))
  expect diary.beliefs.get(spot(4)) == Belief { climb: 100 }

  stage.go(:vera, spot(4))
  stage.circle(:vera, 3)
  for km in 1..=6 {
    diary.note_beliefs(stage.view(:player))
    stage.go(:player, spot(km))
  }

  expect diary.beliefs.get(spot(4)) == Belief { climb: 260, leader: :vera }
}

test "a belief stops changing once its cloud is left behind" {
  var stage = Stage.new([(spot(2, 2), 400)]), diary = Diary.new()
  diary.note_beliefs(stage.view(:player))
  stage.go(:player, spot(8))
  stage.go(:vera, spot(2, 2))
  stage.circle(:vera, 3)
  diary.note_beliefs(stage.view(:player))
  expect diary.beliefs.get(spot(2, 2)) == Belief { climb: 100 }
}

test "the player's own guess is the belief in the debrief, unless it comes too late" {
  var game = Game.new(3)
  _ = game.reply("guess a 4.9")
  _ = game.reply("go a")
  expect game.reply("guess a 3.8").starts_with("You've felt that one already.")
  expect game.reply("quit").contains("\na        +3.8   4.9 * ")
}

test "on giving up, the debrief has the estimates that the panel last showed for the clouds ahead" {
  var game = game_after(5, each(List<Str>(), ["go b", "go e", "climb"]))
  (panel, rows) = (game.reply("look"), game.reply("quit"))
  own = race_of(game).player
  ahead = race_of(game)
    .player_view().chart.clouds
    .filter(cloud => own.leg.route(own.cell, cloud.cell).is_just_ahead())
  expect ahead.size >= 5
  for cloud in ahead {
    shown =
      row_of(panel, cloud.letter).first_where(word => word.ends_with("?")) else panic("it's unfelt")
    expect "{row_of(rows, cloud.letter)[2]}?" == shown
  }
}

test "the debrief has what the player expected of a far cloud that they set out for" {
  var game = game_after(5, [each("go k", "direct k")])
  expect game.prompt().ends_with("carries on to k)")
    and row_of(page_of(game, :clouds), "k").has("1.0?")
  expect row_of(game.reply("quit"), "k")[2] == "1.0"
}

test "whichever cloud the player sets out for, the debrief has their last estimate of it" (
  seed: Int,
  first: FirstStart,
  number: CloudNumber,
) {
  order = each("go", "direct")
  for km in first..course.length by 20 {
    var game = game_of(race_at(seed, km))
    cloud = copy race_of(game).player_view().chart.clouds[number]
    if race_of(game).player.felt.has(cloud.cell) { continue }

    var reply = game.reply("{order} {cloud.letter}")
    if is_interrupted(game) {
      listed = page_of(game, :clouds)
      reply = game.reply("quit")
      expect row_of(listed, cloud.letter).has("{believed_of(reply, cloud.letter)}?")
    }

    if game.is_over { expect believed_of(reply, cloud.letter) != "-" }
  }
}

test "the debrief has what a rival expected of a cloud that they set out for and never reached" {
  (day, letter, believed) = each((1046, "y", "0.9"), (157, "n", "1.9"))
  var game = Game.new(day)
  expect row_of(game.reply("quit"), letter)[3] == believed
}

test "a cloud that the player only comes near as they land has no belief" {
  var game = game_after(27_180, ["direct s", "", ""])
  report = game.reply("")
  u = race_of(game).player_view().chart.clouds[20]
  expect report.starts_with("You land in a field, 88 km from the finish.")
  expect race_of(game).player.cell.distance(u.cell) == 1 and believed_of(report, u.letter) == "-"
}
