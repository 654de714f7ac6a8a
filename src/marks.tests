import ./game { Game }
import ./helpers { Find, Stage, spot }
import ./player { game_after, see_through }
import ./screens { marks_in }
import ./sky { Lift }

// Returns the rows of a `marks` page that has this entry everywhere off the diagonal.
fn marks_all(entry: Str) -> List<Text> {
  List.filled_by(5, row => {
    List.filled_by(5, column => if row == column { "-" } else { entry }).join(" ")
  })
}

test "a rival finds a mark of two circles, whichever of them was there first" {
  (circles, lift, found) =
    each((1, 200, Record {}), (2, 200, Record { good: 1 }), (2, 199, Record { poor: 1 }))
  var stage = Stage.new([(spot(2), lift)])
  for pilot in [Pilot.player, :ines, :vera] { stage.go(pilot, spot(2)) }
  stage.go(:ines, spot(3))
  stage.circle(:vera, circles)
  stage.go(:vera, spot(3))
  stage.go(:bruno, spot(2))

  view = stage.view(:player)
  for finder in [Pilot.player, :ines, :bruno] {
    expect found_since_yesterday(view, finder, :vera) == found
  }

  expect found_since_yesterday(view, :otto, :vera) == Record {}
  expect found_since_yesterday(view, :vera, :ines) == Record {}
}

test "a rival's record is known from yesterday, and from today only where the player has been" (
  lift: Lift,
) {
  var stage =
    Stage.new([(spot(2), lift)], [Find { finder: :ines, marker: :vera, good: 2, poor: 1 }])
  for pilot in [Pilot.ines, :vera] { stage.go(pilot, spot(2)) }
  stage.circle(:vera, 2)
  expect found_since_yesterday(stage.view(:player), :ines, :vera) == Record { good: 2, poor: 1 }
  expect found_since_yesterday(stage.view(:player), :vera, :ines) == Record {}

  stage.go(:player, spot(2))
  record = found_since_yesterday(stage.view(:player), :ines, :vera)
  expect record.good + record.poor == 4
    and record == found_since_yesterday(stage.view(:ines), :ines, :vera)
}

test "help lists marks, which has nothing to count while only the marker has been there" {
  var game = Game.new(5)
  expect game.reply("help").contains("\nmarks ")
  expect game.reply("look").contains("Ines circled x3")
  expect marks_in(game.reply("marks")) == marks_all("0/0")
}

test "the player's second circle is found out by those who have been and gone" {
  var game = game_after(5, ["go b", ""])
  page = """
    MARKS found so far, as good/poor
    found by  You  Ines  Vera  Bruno  Otto
    You         -   0/1   0/1    0/0   0/0
    Ines      0/0     -   0/1    0/0   0/0
    Vera      0/0   0/1     -    0/0   0/0
    Bruno     0/0   0/0   0/0      -   0/0
    Otto      0/0   0/0   0/0    0/0     -
    {game.prompt()}
    """
  expect game.reply("look").starts_with("== 2:30 |") and game.reply("marks") == page

  _ = game.reply("circle 1")
  expect game.reply("marks") == page

  expect game.reply("circle 1").starts_with("== 3:10 |")
  expect game.reply("marks")
    == page.replace("Ines      0/0", "Ines      0/1").replace("Vera      0/0", "Vera      0/1")
}

test "marks counts a good climb for all who have reached it, and keeps an interrupted order" {
  var game = game_after(6, ["go d"])
  expect game.reply("climb").contains("== 8:50 |")
  expect marks_in(game.reply("marks")) == [
    "- 1/0 1/0 1/0 0/0",
    "1/0 - 1/0 1/0 0/0",
    "1/0 1/0 - 1/0 0/0",
    "1/0 1/0 1/0 - 0/0",
    "0/0 0/0 0/0 0/0 -",
  ]

  expect game.reply("go e").contains("== 11:20 |")
  page = game.reply("marks")
  expect marks_in(page) == marks_all("1/0") and page.ends_with("(an empty line carries on to e)")
  arrival = game.reply("")
  expect arrival.contains("== 11:50 | 921 m |") and arrival.contains("\nUnder e:")
}

test "a pilot who has landed keeps their row and their column of marks" {
  var game = game_after(1312, ["go d", "climb"])
  panel = game.reply("go e")
  expect panel.contains("== 20:50 |") and panel.contains("\n  Ines  landed out")
  expect marks_in(game.reply("marks")) == [
    "- 0/1 1/1 1/1 1/1",
    "0/1 - 0/1 0/1 0/1",
    "0/1 0/1 - 1/1 1/1",
    "0/1 0/1 1/1 - 1/1",
    "0/1 0/1 1/1 1/1 -",
  ]
}

test "marks doesn't give away that a cloud is poor until the player has felt it" {
  var game = game_after(5, ["circle 3"])
  expect game.reply("look").contains("2.4?  Ines circled x3, Vera CIRCLING x1\n")
  expect marks_in(game.reply("marks"))
    == marks_all("0/0")
      + ["Marks found under b are left out, since you haven't felt the climb there."]

  _ = see_through(edit game, "go b")
  expect marks_in(game.reply("marks"))[..3]
    == ["- 0/1 0/1 0/0 0/0", "0/0 - 0/1 0/0 0/0", "0/0 0/1 - 0/0 0/0"]
}
