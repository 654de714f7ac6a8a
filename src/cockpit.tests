import ./game { Game, page_of, race_of }
import ./helpers { Find, Stage, spot }
import ./hex { Cell }
import ./player { game_after, high_under_m, sensible_order }
import ./screens { row_of }
import ./sky { Lift }

// Reads a figure such as "-1.40" or "1,000" in hundredths.
fn hundredths(figure: Str) -> Int {
  number = figure.replace(",", "").to_float() else panic("it's a number")
  (number * 100.0).round().to_int() else panic("it's finite")
}

// The figures here are those on the rules page.
fn expect_true_log(game: Game) {
  own = race_of(game).player
  var height = own.height
  for line in reverse page_of(game, :log).lines()[1..] {
    words = line.words().list()
    [name, from, _, seconds, air, sink, change, _] = words.last_items(8) else panic("it's a row")
    expect (seconds, sink) == match name {
      "slow" => ("40", "-0.80")
      "cruise" => ("30", "-1.40")
      "fast" => ("24", "-2.50")
      else => ("20", "-1.00")
    }

    expect hundredths(change) * 100 == (hundredths(air) + hundredths(sink)) * hundredths(seconds)
    height -= hundredths(change)
    expect hundredths(from) == height / 100 * 100
  }
}

fn expect_true_climbs(game: Game) {
  view = race_of(game).player_view()
  page = page_of(game, :clouds)
  for cloud in view.chart.clouds {
    lift = race_of(game).secrets().day.sky.thermals.get(cloud.cell) else panic("it has a thermal")
    has_been_inside = view.glider.log.any(entry => entry.cell == cloud.cell)
    expect row_of(page, cloud.letter).has(
      if has_been_inside {
        units.signed_rate(lift - 100)
      } else {
        "{units.rate(view.belief(cloud.cell).climb)}?"
      }
    )
  }
}

test "the panel shows what was felt and what was seen, whatever the next thermal holds" (
  hidden: Lift,
) {
  var stage = Stage.new([(spot(2), 50), (spot(5, 2), hidden), (Cell { q: 15, r: -12 }, hidden)])
  stage.go(:vera, spot(2))
  stage.circle(:vera, 2)
  stage.go(:vera, spot(5, 2))
  stage.go(:ines, spot(5, 2))
  stage.circle(:ines, 4)
  stage.go(:player, spot(2))

  expect panel(stage.view(:player), :cruise) == """
    == 1:00 | 919 m | cruise | 10 km to the Mill, 78 km to home
    Under a: circling gives -0.5 m/s.
    Final glide: slow 1,578 m short, cruise 2,358 m short, fast 3,762 m short
      Ines  3 km ahead, circling under b
      Vera  3 km ahead, gliding under b (has marked 0 good, 1 poor)
      Bruno at the start
      Otto  at the start
    cloud    km  detour  arrive  climb  seen there
    b         5      +2   709 m   2.6?  Ines CIRCLING x4
    c via 1  13      +0   373 m   1.0?
    """
}

expect report_text(:reachable(40)) == "reachable (+0 m)"
expect report_text(:short(0)) == "1 m short"

test "the log and the note account for lift and for sinking air" {
  var stage = Stage.new([(spot(3), 310)])
  _ = stage.day.sky.sinks.add(spot(2))
  stage.go(:player, spot(3))
  stage.circle(:player, 1)

  own = stage.view(:player).glider
  expect flight_log(own) == """
    move            from  seconds    air   sink    change
    1 km cruise  1,000 m       30  +0.00  -1.40  -42.00 m
    1 km cruise    958 m       30  -1.00  -1.40  -72.00 m
    1 km cruise    886 m       30  +0.62  -1.40  -23.40 m
    circle         862 m       20  +3.10  -1.00  +42.00 m
    """
  expect sink_note(own.log) == "Sinking air cost you an extra 30 m."
  expect sink_note(own.log[2..]) is none
}

test "a crowded cloud takes two rows" {
  var stage = Stage.new([(spot(3), 310)])
  for other in stage.view(:player).others() {
    stage.go(other, spot(3))
    stage.circle(other, 2)
  }

  expect cloud_table(stage.view(:player), stage.day.chart.clouds, :slow) == """
    cloud  km  detour  arrive  climb  seen there
    a       3      +0   904 m   3.1?  Ines CIRCLING x2, Vera CIRCLING x2
                                      Bruno CIRCLING x2, Otto CIRCLING x2
    """
}

test "the panel shows the player's marks from yesterday, even for a rival at the start" {
  carried = [
    Find { finder: :player, marker: :ines, poor: 1 },
    Find { finder: :player, marker: :otto, good: 4 },
    Find { finder: :vera, marker: :bruno, good: 2 },
  ]
  var stage = Stage.new([], carried)
  stage.go(:ines, spot(2))

  expect panel(stage.view(:player), :cruise).lines()[2..6] == [
    "  Ines  2 km ahead, gliding (has marked 0 good, 1 poor)",
    "  Vera  at the start",
    "  Bruno at the start",
    "  Otto  at the start (has marked 4 good, 0 poor)",
  ]
}

test "the panel has a flying rival's marks, but none for one who has landed" {
  lines = page_of(high_under_m(), :look).lines()
  expect lines[0].starts_with("== 30:40 |")
  expect lines[3..5] == [
    "  Ines  landed out, 41 km from the finish",
    "  Vera  level, circling under m (has marked 3 good, 1 poor)",
  ]
}

test "the panel says no more of a rival who has finished" {
  lines = page_of(game_after(34, ["go f", "", "climb"]), :look).lines()
  expect lines[0].starts_with("== 63:40 | 1,205 m |")
  expect lines[3..6] == ["  Ines  finished", "  Vera  finished", "  Bruno 58 km ahead, gliding"]
}

test "the list still shows a single circle, though the estimate takes it as flying on" {
  var stage = Stage.new([(spot(4), 50)])
  stage.go(:vera, spot(4))
  stage.circle(:vera, 1)
  stage.go(:vera, spot(5))
  expect panel(stage.view(:player), :cruise).ends_with(" 0.5?  Vera circled x1")
}

test "the list keeps a rival's circles while they fly back through the cloud" {
  var game = game_after(8489, ["go b fast", "circle 3", "circle 3", "circle 3"])
  expect page_of(game, :clouds).contains("Ines circled")
  expect game.reply("go d cruise").contains("\n  Ines  4 km behind, gliding under b")
  expect row_of(page_of(game, :clouds), "b").has("Ines")
}

test "all through a game, the panel, the log and the list show the true heights and climbs" (
  seed: Int,
) {
  var game = Game.new(seed)
  while not game.is_over {
    expect page_of(game, :look)
      .contains(" | {(race_of(game).player.height / 100).with_commas()} m | ")
    expect_true_log(game)
    expect_true_climbs(game)
    _ = game.reply(sensible_order(game).line())
  }
}
