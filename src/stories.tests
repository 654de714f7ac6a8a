// The debrief's stories on real days: who faked, who meant it, and who came after whom.
// src/replay.tests checks them on drawn days.
import ./player { debrief_after }
import ./screens { squeezed, story_under }

test "one circle fools nobody once the player has flown on" {
  report = debrief_after(23, ["go a", "circle 1", "course"])
  expect story_under("a", report).lines() == ["You made 1 circle from 799 m."]
  for debrief in [report, debrief_after(23, ["go a", "course"])] {
    expect squeezed(debrief).any(line => line.starts_with("a ") and line.ends_with(" 0.4 0.6 *"))
  }
}

test "two circles still fool those behind" {
  expect story_under("a", debrief_after(23, ["go a", "circle 2", "course"])).lines() == [
    "You made 2 circles from 799 m.",
    "Bruno came after you, expecting 1.6.",
    "Otto came after you, expecting 1.2.",
  ]
}

test "the player is only credited with a lure if their circling raised the followers' hopes most" {
  (order, leader, brunos, ottos) = each(
    ("circle 1", "Ines", "2.6", "2.0"),
    ("circle 2", "Ines", "2.5", "2.1"),
    ("circle 3", "you", "3.0", "2.5"),
  )
  story = story_under("a", debrief_after(7, ["go a", "", "", order, "course"]))
  expect story.lines().last_items(2) == [
    "Bruno came after {leader}, expecting {brunos}.",
    "Otto came after {leader}, expecting {ottos}.",
  ]
}

test "the player's guess is what they expected, but the cockpit's estimate says whom they came after" {
  story = story_under("b", debrief_after(5, ["guess b 4.9", "go b", ""]))
  expect story.lines().last() == "You came after Ines, expecting 4.9."
}

test "each follower came after whoever raised their own hopes most, who is then said to have meant it" {
  story = story_under("e", debrief_after(5, ["go b", ""]))
  expect story.lines().map(line => copy line.cut_text(", and made ").0) == [
    "Ines meant it",
    "Vera came after Ines, expecting 1.7.",
    "Vera meant it",
    "Bruno came after Vera, expecting 3.1.",
    "Bruno meant it",
    "Otto came after Bruno, expecting 3.0.",
  ]
}

test "a fake that turns into a real climb is told as both, and still counts as a fake" {
  report = debrief_after(8248, [])
  story = story_under("o", report).lines()
  expect story[0] == "Bruno FAKED a climb, then meant it, and made 13 circles from 471 m."
  expect story[1].starts_with("Seconds to gain: faking 29, and then ")
  expect story.has("Vera FAKED a climb, and made 3 circles from 797 m.")
  expect report.lines()
    .any(line => line.starts_with("Bruno scouted ") and line.ends_with(" faked at 1."))
}

test "stories follow the common clock, and fakes show what was weighed" {
  report = debrief_after(5, ["go b", ""])
  (b, h) = (story_under("b", report), story_under("h", report))
  expect b.climb == "+0.6"
    and b.lines()[..6] == [
      "Ines FAKED a climb, and made 3 circles from 799 m.",
      "Seconds to gain: faking 67, and then scouting -54.",
      "Vera came after Ines, expecting 2.0.",
      "Vera FAKED a climb, and made 3 circles from 799 m.",
      "Seconds to gain: faking 139, and then scouting -11.",
      "You came after Ines, expecting 2.6.",
    ]

  expect h.climb == "+0.3" and h.mentions.all(mention => mention.figures is none)
  expect h.mentions.map(mention => mention.pilot) == [:ines, :bruno, :vera, :vera, :otto]
}

test "a fake's figures have both following and scouting, where both were weighed" {
  story = story_under("b", debrief_after(163, ["go a", "circle 3"]))
  fake = story.mentions.first_where(mention => mention.text.starts_with("Bruno FAKED"))
  expect fake?.figures == "Seconds to gain: faking 12, and then following you -129 or scouting -41."
}
