import ./game { Game }

test "the rules publish the sink rates" {
  var game = Game.new(1)
  expect game.reply("rules").lines()[..5] == [
    "          km/h  sink, m/s  each km takes  and costs",
    "slow        90        0.8           40 s       32 m",
    "cruise     120        1.4           30 s       42 m",
    "fast       150        2.5           24 s       60 m",
    "circling              1.0",
  ]
}

test "the rules publish how the air behaves, in the figures that are proved of it" {
  var game = Game.new(1)
  figure = each(
    "You start at 1,000 m",
    "A circle takes 20 s",
    "gets 1/5 of it",
    "cloudbase of 1,200 m",
    "sinks at 1.0 m/s",
  )
  expect game.reply("rules").contains(figure)
}

test "the rules say what a single circle counts for" {
  var game = Game.new(1)
  expect game.reply("rules").contains("takes it as a visit without circling")
}
