// What the rivals and the debrief make of a player who gives up.
import ./player { debrief_after }
import ./screens { squeezed, stories_in, story_under }

test "giving up under a cloud without circling says nothing about its climb" {
  expect squeezed(debrief_after(3, ["go a"])).has("a +3.8 1.0 * 0.9 1.4 1.2 0.9")
}

test "giving up after a single circle says nothing about the climb either" {
  expect squeezed(debrief_after(3, ["go a", "circle 1"])).has("a +3.8 1.0 x1 0.9 1.4 1.2 0.9")
}

test "the circles of a player who gives up count as a stay that has ended" {
  (order, row) = each(
    ("circle 2", "a +3.8 1.0 x2 1.2 1.4 1.6 1.5"),
    ("circle 3", "a +3.8 1.0 x3 1.8 1.4 2.7 2.4"),
  )
  expect squeezed(debrief_after(3, ["go a", order])).first_where(line => line.starts_with("a +"))
    == row
}

test "nobody fakes for a player who gave up at the start, but earlier fakes stand" {
  report = debrief_after(1, [])
  expect squeezed(report).any(line => line.starts_with("a -0.3 1.0 0.9 * 0.7 * "))
  expect not stories_in(report).any(story => story.letter == "a")

  story = story_under("b", report)
  expect story.climb == "-0.8"
  expect story.lines()[0].starts_with("Ines FAKED") and story.lines()[3].starts_with("Vera FAKED")
}

test "a player who is seen to be down is still listed as having given up, with their own totals" {
  expect squeezed(debrief_after(3, ["go a", "circle 1"])).last()
    == "5 You gave up 75 km out 6 1 124 m 272 m"
}
