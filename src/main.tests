import server/scenarios { CommandResult, run_command }

fn with_game(scene: fn()) { scenarios.run(main, autostart: false, scene) }

test "the same day and the same orders give the same game" with scenarios {
  with_game(() => {
    first = run_command("--day 3", input: "go a\ncircle 2\nquit\n")
    expect first.exit_code == 0 and first.stdout.contains("Under a: circling gives")
    expect run_command("--day 3", input: "go a\r\ncircle 2\r\nquit") == first
    expect run_command("--day 4", input: "go a\ncircle 2\nquit\n") != first
  })
}

test "bad bytes are refused, and the end of the input gives up the race" with scenarios {
  with_game(() => {
    result = run_command("", input: [255, 0, 10])
    expect result.exit_code == 0 and result.stdout.contains("That isn't an order.")
    expect result.stdout.contains("You give up, 80 km from the finish.")
  })
}

test "the end of the input gives the same debrief as quit" with scenarios {
  with_game(() => {
    ended = run_command("--day 3", input: "go a\ncircle 1\n")
    expect ended == run_command("--day 3", input: "go a\ncircle 1\nquit\n")
    expect ended.stdout.words().list().join(" ").contains(" a +3.8 1.0 x1 1.2 1.4 1.6 1.5 b ")
  })
}

test "a day has to be a number" with scenarios {
  with_game(() => { expect run_command("--day monday").exit_code == 2 })
}
