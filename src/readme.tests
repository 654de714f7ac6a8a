import ./game { Game }
import ./player { game_after }

const readme_bytes: [u8] = embed "../README.md"

// Returns the indented example that has this text, without its indent.
fn example_with(text: Str) -> Text {
  readme = readme_bytes.utf8() else panic("README.md is text")
  lines = readme.lines()
  blocks = lines.split_where(line => line != "" and not line.starts_with("    "))
  block =
    blocks.first_where(block => block.any(line => line.contains(text))) else panic("it's there")
  block.map(line => line.trim_prefix("    ")).join("\n").trim()
}

test "README.md's race runs as shown" {
  shown = "{example_with("> go b")}\n"
  var game = Game.new(5)
  var played = "{game.opening()}\n"
  for line in shown.lines().filter(line => line.starts_with(">")) {
    played.add("{line}\n\n{game.reply(line[1..])}\n")
  }

  expect game.is_over
  var at = 0
  for piece in shown.split_text("...\n") {
    (skipped, rest) = played[at..].cut_text(piece)
    expect rest is not none
    at += skipped.size + piece.size
  }
}

test "README.md's page of marks is as shown" {
  var game = game_after(5, ["go b", ""])
  expect game.reply("marks") == "{example_with("MARKS found")}\n{game.prompt()}"
}
