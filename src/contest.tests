import ./lookout
import ./points
import ./screens { below, marks_in, squeezed, story_under }

const between_days = "Your order? (next, standings, quit)"

fn times_in(report: Str) -> List<Text> {
  below("RESULTS", report)[1..6].map(row => row.words().list()[1..3].join(" "))
}

fn rivals_on_panel(page: Str) -> List<Text> { copy below("Final glide", page)[..4] }

const day_5: List<Text> = ["go b", "", "quit"]

fn contest_after(first_day: Int, length: Length, lines: [Text]) -> Contest {
  var contest = Contest.new(first_day, length)
  for line in lines { _ = contest.reply(line) }
  contest
}

test "the first day is a single race, and its points set the next start order" {
  var contest = Contest.new(5, 3), game = Game.new(5)
  expect contest.opening().starts_with("CIRCLING IN WEAK AIR, day 5\n")
  expect contest.opening()
    .ends_with("day 1 of 3.\nStart order: Ines, Vera, You, Bruno, Otto.\n\n{game.opening()}")
  for line in ["go b", ""] { expect contest.reply(line) == game.reply(line) }
  expect contest.reply("quit") == """
    {game.reply("quit")}

    STANDINGS after 1 of 3 days
              day 1  total
    1  Ines   1,000  1,000
    2  Bruno    952    952
    3  Otto     260    260
    4  Vera     255    255
    5  You       20     20

    Start order: Ines, Bruno, Otto, Vera, You.
    Your marks that each rival carries into day 2 of 3:
      Ines  0 good, 0 poor
      Bruno 0 good, 0 poor
      Otto  0 good, 0 poor
      Vera  0 good, 0 poor
    {between_days}
    """
}

test "between days, every other order is refused and changes nothing" {
  var contest = contest_after(5, 3, day_5)
  before = copy contest
  line = each(
    "",
    "go a",
    "look",
    "map",
    "clouds",
    "marks",
    "log",
    "fast",
    "guess a 2",
    "next day",
    "quit now",
  )
  expect contest.reply(line).lines()
    == ["That isn't an order between days. Type next to fly the next one.", between_days]
  expect contest == before
}

test "the second day has the first day's marks and the new start order" {
  var contest = contest_after(5, 3, day_5)
  opening = contest.reply(" NEXT ")
  expect opening.lines()[..4] == [
    "CIRCLING IN WEAK AIR, day 6",
    "",
    "This is day 2 of 3.",
    "Start order: Ines, Bruno, Otto, Vera, You.",
  ]

  panel = rivals_on_panel(opening)
  expect panel[0] == "Ines 10 km ahead, circling under d (has marked 0 good, 1 poor)"
  expect panel[1].ends_with(" (has marked 0 good, 1 poor)")
  expect not panel[2..].any(line => line.contains("marked"))
  expect below("cloud km", opening).any(row => row.starts_with("d ") and row.contains(" 2.2? "))

  report = contest.reply("quit")
  expect report.lines().count(line => line.ends_with(" faked at 0.")) == 4
  expect times_in(report) == ["Vera 63:04", "Otto 66:42", "Ines 66:54", "Bruno 67:00", "You gave"]
  expect below("STANDINGS", report)[1..8] == [
    "1 Ines 1,000 924 1,924",
    "2 Bruno 952 922 1,874",
    "3 Vera 255 1,000 1,255",
    "4 Otto 260 928 1,188",
    "5 You 20 0 20",
    "",
    "Start order: Ines, Bruno, Vera, Otto, You.",
  ]
}

test "marks last for one day, and the last day names the winner" {
  var contest = contest_after(5, 3, day_5 + ["next", "quit"])
  expect not contest.reply("next").contains("has marked")

  report = contest.reply("quit")
  expect times_in(report) == ["Vera 61:24", "Bruno 63:10", "Otto 66:20", "Ines 70:32", "You gave"]
  expect below("STANDINGS", report)[1..] == [
    "1 Bruno 952 922 965 2,839",
    "2 Ines 1,000 924 818 2,742",
    "3 Vera 255 1,000 1,000 2,255",
    "4 Otto 260 928 902 2,090",
    "5 You 20 0 0 20",
    "",
    "Bruno wins the contest.",
  ]
  expect contest.is_over
}

const day_12: List<Text> = [
  "go d", "climb", "go g", "climb", "go m", "go m", "climb", "go p", "climb", "home slow",
]

test "a player who leads starts first, at cruise, with everybody's marks on the panel" {
  var contest = contest_after(12, 3, day_12[..9])
  report = contest.reply(day_12[9])
  expect report.lines()[0].starts_with("You cross the line in 59:10")
  expect below("STANDINGS", report)[1..] == [
    "1 You 1,000 1,000",
    "2 Vera 914 914",
    "3 Otto 891 891",
    "4 Ines 195 195",
    "5 Bruno 180 180",
    "",
    "Start order: You, Vera, Otto, Ines, Bruno.",
    "Your marks that each rival carries into day 2 of 3:",
    "Vera 4 good, 0 poor",
    "Otto 3 good, 0 poor",
    "Ines 1 good, 0 poor",
    "Bruno 1 good, 0 poor",
    between_days,
  ]

  opening = contest.reply("next")
  expect opening.lines().any(line => line.starts_with("== 0:00 | 1,000 m | cruise |"))
  expect rivals_on_panel(opening) == [
    "Ines at the start (has marked 1 good, 0 poor)",
    "Vera at the start (has marked 5 good, 1 poor)",
    "Bruno at the start (has marked 1 good, 0 poor)",
    "Otto at the start (has marked 4 good, 0 poor)",
  ]
}

test "marks adds today's finds to yesterday's, in the same order whoever starts first" {
  var contest = contest_after(12, 3, day_12)
  expect contest.reply("marks").starts_with("That isn't an order between days.")

  var rows: List<Text> = [
    "- 1/0 5/1 1/0 4/0",
    "1/0 - 1/2 1/1 1/1",
    "4/0 1/1 - 1/0 4/0",
    "1/0 1/1 1/1 - 1/1",
    "3/0 1/1 4/1 1/1 -",
  ]
  expect contest.reply("next").contains("Start order: You, Vera, Otto, Ines, Bruno.")
  expect marks_in(contest.reply("marks")) == rows

  // Vera's move into a has begun, but it hasn't ended.
  _ = contest.reply("go a")
  expect contest.reply("circle 5").contains("== 4:10 |")
  expect marks_in(contest.reply("marks")) == rows

  expect contest.reply("circle 1").contains("== 4:30 |")
  rows[2] = "4/1 1/1 - 1/0 4/0"
  expect marks_in(contest.reply("marks")) == rows
}

test "a leader's fake draws those who trust them, and costs that trust tomorrow" {
  var contest = contest_after(12, 3, day_12 + ["next", "go a", "circle 3"])
  report = contest.reply("quit")
  expect story_under("a", report).lines().filter(line => line.contains(" came after ")) == [
    "Vera came after you, expecting 2.6.",
    "Otto came after you, expecting 2.8.",
    "Ines came after you, expecting 1.4.",
    "Bruno came after you, expecting 2.3.",
  ]

  totals = below("STANDINGS", report)[1..6].map(row => {
    words = row.words().list()
    "{words[1]} {words[4]}"
  })

  expect totals == ["Vera 1,890", "Otto 1,855", "Bruno 1,180", "You 1,020", "Ines 480"]
  expect below("Your marks", report)[..4].all(line => line.ends_with(" 0 good, 1 poor"))

  panel = rivals_on_panel(contest.reply("next"))
  expect panel[0] == "Ines at the start" and panel[1].ends_with(" (has marked 0 good, 1 poor)")
  expect not panel[2..].any(line => line.contains("marked"))
}

test "equal totals share a place and keep their order, and a contest that's cut short has no winner" {
  var contest = contest_after(16_959, 3, ["quit"])
  second_day = contest.reply("next")
  expect second_day.contains("Start order: Otto, Bruno, Vera, Ines, You.")

  table = below("STANDINGS", contest.reply("quit"))
  for row, (name, total) in [("1 Otto ", " 1,936"), ("1 Ines ", " 1,936"), ("3 Vera ", " 1,598")] {
    expect table[row + 1].starts_with(name) and table[row + 1].ends_with(total)
  }

  expect table[7].starts_with("Start order: Otto, Ines, Vera, ")
  expect contest.reply("quit") == "The contest ends after 2 of 3 days, with no winner."
  expect contest.is_over
}

test "the end of the input on the last day scores it, and names the winner" {
  var contest = contest_after(16_959, 3, ["quit", "next", "quit", "next"])
  report = contest.end()
  expect times_in(report)[0] == "Vera 74:12" and times_in(report).has("Ines 107:16")

  table = below("STANDINGS", report)
  expect table[1].starts_with("1 Otto ") and table[1].ends_with(" 2,768")
  expect table.any(row => row.contains(" Ines ") and row.ends_with(" 500 2,436"))
  expect report.lines().last() == "Otto wins the contest." and contest.is_over
}

test "standings and next keep an interrupted order, and the end of the input scores the day" {
  var contest = Contest.new(5, 2)
  prompt = "Your order? (an empty line carries on to b)"
  expect contest.reply("go b").contains("\n== 2:00 |")
  expect contest.reply("standings").lines() == ["There are no standings yet.", prompt]
  expect contest.reply("next").lines()
    == ["You're still flying today's race. Type quit to give it up.", prompt]
  expect contest.reply("").starts_with("== 2:30 | 799 m |")

  report = contest.end()
  expect below("STANDINGS", report)[5] == "5 You 20 20"
  expect report.lines().last() == "The contest ends after 1 of 2 days, with no winner."
}

test "giving up farther out than the start scores nothing" {
  var contest = contest_after(5, 2, ["direct w", ""])
  report = contest.reply("quit")
  expect report.lines()[0] == "You give up, 82 km from the finish."
  expect below("STANDINGS", report)[5] == "5 You 0 0"
}

test "standings repeats what followed the last debrief, between days and in flight" {
  var contest = contest_after(12, 3, day_12[..9])
  page = below("STANDINGS", contest.reply(day_12[9]))[..12].join("\n")
  for line in ["", "next", "go a", "circle 3"] {
    _ = contest.reply(line)
    before = copy contest
    expect squeezed(contest.reply("standings"))[1..13].join("\n") == page
    expect contest == before
  }
}

test "all who share first place are named" {
  (left, verdict) = each(
    ([0, 9, 9, 9, 9], "You win the contest."),
    ([0, 9, 0, 9, 9], "Vera and You share first place."),
    ([9, 0, 0, 9, 0], "Ines, Vera and Otto share first place."),
  )
  var contest = Contest.new(1, 2)
  outcomes = left.map(km => points.Outcome.short(km))
  for _ in 0..2 {
    contest.standings.add(standings.DayResult { outcomes, marks: lookout.Marks {} })
  }

  expect contest.verdict() == verdict
}

test "help and rules explain the contest too, in flight and between days, and change nothing" {
  (lines, prompt) =
    each((day_5[..1], "Your order? (an empty line carries on to b)"), (day_5[..], between_days))
  var contest = contest_after(5, 3, lines)
  before = copy contest
  (help, rules) = (contest.reply("help"), contest.reply("rules"))
  expect contest == before and help.ends_with(prompt) and rules.ends_with(prompt)
  expect help.starts_with(pages.help) and rules.starts_with(pages.rules())
  expect help.contains("\nstandings ") and help.contains("\nnext ")
  for figure in ["scores 1,000", "each full 3 seconds", "at least 500", "scores 5 for each km"] {
    expect rules.contains(figure)
  }
}
