import server/scenarios { CommandResult, run_command }

fn with_game(scene: fn()) { scenarios.run(main, autostart: false, scene) }

test "the same day and the same orders give the same game" with scenarios {
  with_game(() => {
    first = run_command("--day 3", input: "go a\ncircle 2\nquit\n")
    expect first.exit_code == 0 and first.stdout.contains("Under a: circling gives")
    expect run_command("--day 3", input: "go a\r\ncircle 2\r\nquit") == first
    expect run_command("--day 4", input: "go a\ncircle 2\nquit\n") != first
  })
}

test "bad bytes are refused, and the end of the input gives up the race" with scenarios {
  with_game(() => {
    result = run_command("", input: [255, 0, 10])
    expect result.exit_code == 0 and result.stdout.contains("That isn't an order.")
    expect result.stdout.contains("You give up, 80 km from the finish.")
  })
}

test "the end of the input gives the same debrief as quit" with scenarios {
  with_game(() => {
    ended = run_command("--day 3", input: "go a\ncircle 1\n")
    expect ended == run_command("--day 3", input: "go a\ncircle 1\nquit\n")
    expect ended.stdout.words().list().join(" ").contains(" a +3.8 1.0 x1 0.9 1.4 1.2 0.9 b ")
  })
}

test "a day has to be a number" with scenarios {
  with_game(() => { expect run_command("--day monday").exit_code == 2 })
}

test "a contest has 2 to 10 days, each with a day number" with scenarios {
  (arguments, reason) = each(
    ("--contest 1", "--contest"),
    ("--contest 11", "--contest"),
    ("--contest x", "--contest has to be an integer"),
    ("--contest 2 --day 9223372036854775807", "last day number is out of range"),
    ("--contest 10 --day 9223372036854775799", "last day number is out of range"),
  )
  with_game(() => {
    result = run_command(arguments)
    expect result.exit_code == 2 and result.stdout == "" and result.stderr.contains(reason)
  })
}

test "a contest may end on the last day number, and reads nothing after its winner" with scenarios {
  with_game(() => {
    result = run_command("--contest 2 --day 9223372036854775806", input: "quit\nnext\nquit\nnext\n")
    expect result.exit_code == 0 and result.stdout.contains(", day 9223372036854775807\n")
    expect result.stdout.ends_with(" wins the contest.\n")
  })
}

test "quit between days, or the end of the input, cuts a contest short" with scenarios {
  (input, flown) = each(("", 1), ("quit\n", 1), ("quit\nquit\nnext\n", 1), ("quit\r\nnext\r\n", 2))
  with_game(() => {
    result = run_command("--contest 10", input: input)
    expect result.exit_code == 0 and result.stdout.count("\nRESULTS\n") == flown
    expect result.stdout.ends_with("\nThe contest ends after {flown} of 10 days, with no winner.\n")
  })
}

test "without a contest, standings and next aren't orders" with scenarios {
  with_game(() => {
    result = run_command("--day 5", input: "standings\nnext\nhelp\nrules\n")
    expect result.stdout.count("That isn't an order. Type help to list them.") == 2
    expect not result.stdout.lower_ascii().contains("contest")
  })
}
