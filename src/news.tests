// The news that interrupts an order.
import ./game { page_of, race_of }
import ./player { game_after, listing }
import ./screens { row_of }

test "the player hears that a rival has turned their cloud down, however far off it is" {
  var game = game_after(12, ["go a", "climb", "circle 12"])
  expect listing(game, "k").km == 31 and not row_of(page_of(game, :clouds), "k").has("Ines")
  reply = game.reply("go k slow")
  expect page_of(game, :clouds).contains("Ines flew on")
  expect reply.contains("* Ines flies on past k without circling.\n") and listing(game, "k").km > 18
}

test "a rival who marks a cloud and leaves within one kilometre isn't said to be circling" {
  var game = game_after(3060, ["go b", "circle 3", "circle 3", "go d slow"])
  reply = game.reply("")
  expect reply.contains("\n  Ines  6 km ahead, gliding ") and reply.contains("Ines circled x2")
  expect reply.starts_with("* Ines leaves e after only 2 circles.\n==")
}

test "a rival who lands under a cloud isn't said to have flown on" {
  var game = game_after(3974, ["go a", "circle 3", "circle 3", "go c", "go c", "", "go e", "go b"])
  reply = game.reply("go h")
  view = race_of(game).player_view()
  bruno = view.lookout.last_seen(:bruno)
  expect bruno.status == :landed and view.chart.cloud_at(bruno.cell)?.letter == "h"
  expect not reply.contains("Bruno flies on past h")
  expect not row_of(page_of(game, :clouds), "h").has("Bruno")
}
