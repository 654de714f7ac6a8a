import ./helpers { Find, Stage, spot }
import ./player { debrief_after }
import ./screens { squeezed }
import ./sky { Lift, Sky }

const left = spot(9, -2)
const right = spot(7, 2)

test "with nothing to go on, a pilot scouts" {
  stage = Stage.new([(right, 400)])
  expect decide(stage.view(:bruno), :glide_on).plan == :scout(right)
}

test "a pilot gives up scouting to follow a rival who circles" {
  var stage = Stage.new([(left, 400), (right, 400)])
  stage.go(:player, right)
  stage.circle(:player, 2)

  decision = decide(stage.view(:bruno), :scout(left))
  expect decision.plan == :follow(right, :player)
  expect decision.weighed.map(choice => choice.plan) == [:scout(left), :follow(right, :player)]
}

test "a pilot counts as scouting if the only circling there has lowered their hopes" {
  hopeful = spot(5, 1)  // Ines likes the look of this one.
  var stage = Stage.new([(hopeful, 200)])
  before = stage.view(:ines).belief(hopeful).climb
  stage.go(:vera, hopeful)
  stage.circle(:vera, 15)
  expect stage.view(:ines).belief(hopeful).climb < before
  expect decide(stage.view(:ines), :glide_on).plan == :scout(hopeful)
}

test "a high pilot stops for a strong thermal, but not a weak one" {
  (lift, is_taken) = each((450, true), (150, false))
  var stage = Stage.new([(spot(4), lift), (spot(10), 0)])
  stage.go(:ines, spot(4))
  expect (decide(stage.view(:ines), :glide_on).plan is :climb) == is_taken
}

test "a pilot with nowhere else to go takes a weak thermal, but never a dead one" {
  (lift, is_taken) = each((150, true), (80, false))
  var stage = Stage.new([(spot(4), lift)])
  stage.go(:ines, spot(4))
  expect (decide(stage.view(:ines), :glide_on).move is :circle) == is_taken
}

// Vera is in a dead thermal off to the right, and the others are still at the start.
fn lure_stage(carried: [Find] = []) -> Stage {
  var stage = Stage.new([(spot(5, 2), 50), (spot(7, -1), 450), (spot(11, 1), 300)], carried)
  stage.go(:vera, spot(5, 2))
  stage
}

test "a fake wastes height, and draws a follower away from a better cloud" {
  var stage = lure_stage()
  stage.go(:bruno, spot(2))
  expect decide(stage.view(:bruno), :glide_on).plan.cloud() != spot(5, 2)

  height = stage.view(:vera).glider.height
  while decide(stage.view(:vera), :glide_on).plan is :fake { stage.circle(:vera, 1) }
  expect stage.view(:vera).glider.height == height - 3 * 1000
  expect decide(stage.view(:bruno), :glide_on).plan == :follow(spot(5, 2), :vera)
}

test "nobody fakes without an audience" {
  var stage = lure_stage()
  for other in stage.view(:vera).others() { stage.go(other, spot(5, 2)) }
  expect decide(stage.view(:vera), :glide_on).plan is :scout(_)
}

test "a pilot stops faking as soon as the last of their audience gives up" {
  var stage = lure_stage()
  for other in [Pilot.ines, :bruno, :otto] { stage.go(other, spot(5, 2)) }
  stage.circle(:vera, 2)
  expect decide(stage.view(:vera), :fake).plan is :fake

  stage.lookout.record_giving_up(:player)
  expect decide(stage.view(:vera), :fake).plan is :scout(_)
}

test "nobody fakes with height that they can't spare" {
  var stage = lure_stage()
  stage.go(:vera, spot(5, 1))
  stage.circle(:vera, 6)
  stage.go(:vera, spot(5, 2))
  expect decide(stage.view(:vera), :glide_on).weighed.map(choice => choice.plan is :fake) == [false]
}

test "a fake is worth less under a cloud that was turned down, but not after a single circle" {
  (circles, harm) = each((0, 18), (1, 54))
  var stage = lure_stage()
  stage.go(:ines, spot(5, 2))
  stage.circle(:ines, circles)
  stage.go(:ines, spot(6, 2))
  expect harm_to(stage.view(:vera), :bruno) == harm
}

test "an honest pilot weighs a fake, and flies on" {
  var stage = lure_stage()
  stage.go(:otto, spot(5, 2))
  decision = decide(stage.view(:otto), :glide_on)
  expect decision.plan is :scout(_)
  expect decision.weighed.any(choice => choice.plan is :fake and choice.value < 0)
}

test "a fake is worth a third as much against a pilot who carries a poor mark of the faker's" {
  (find, share) = each(
    (Find { finder: :bruno, marker: :vera, good: 5, poor: 1 }, 1),
    (Find { finder: :bruno, marker: :vera, good: 5 }, 3),
    (Find { finder: :vera, marker: :bruno, poor: 1 }, 3),
    (Find { finder: :otto, marker: :vera, poor: 1 }, 3),
    (Find { finder: :bruno, marker: :ines, poor: 1 }, 3),
  )
  (plain, wary) = (lure_stage(), lure_stage([find]))
  expect harm_to(plain.view(:vera), :bruno) == 54
  expect harm_to(wary.view(:vera), :bruno) == 18 * share
}

const thermal = spot(3)

// Circles in made-up air until the pilot is at this height, which has to be a multiple of 20 cm.
fn Stage.bring_to(edit self, pilot: Pilot, height: Int) {
  edit flown = @gliders[Int(pilot)]
  while flown.height != height {
    lift = Lift(100 + ((height - flown.height) / 20).clamp(-100, 500))
    flown.fly(:circle, Sky { thermals: Map.of_pairs([(flown.cell, lift)]) })
  }
}

// The pilot makes the circles of each earlier visit to the thermal, and then arrives at this
// height. The next cloud looks far better if the player has marked it.
fn arrival(pilot: Pilot, lift: Lift, visits: [Int], height: Int, is_next_marked: Bool) -> Stage {
  var stage = Stage.new([(thermal, lift), (spot(6), 400)])
  if is_next_marked {
    stage.go(:player, spot(6))
    stage.circle(:player, 3)
  }

  inward: Move = :glide(:north_east, :slow)
  for _ in 0..2 { stage.fly(pilot, inward) }
  for circles in visits {
    stage.fly(pilot, inward)
    stage.circle(pilot, circles)
    stage.fly(pilot, :glide(:south_west, :slow))
  }

  stage.bring_to(pilot, height + Speed.slow.loss() - lift / 5 * Speed.slow.seconds)
  stage.fly(pilot, inward)
  expect stage.view(pilot).glider.height == height
  stage
}

type Metres = Int where 20 <= it <= 600

test "a low return to a good climb is flown as a first visit, unless it would be a third stop" (
  drawn_lift: Lift,
  drawn_metres: Metres,
  is_next_marked: Bool,
) {
  pilot = each(pilots.rivals())
  visits: List<Int> = each([0], [1], [3], [0, 0], [0, 2], [2, 0, 0], [1, 1], [2, 0, 1])
  for lift in [drawn_lift, 199, 200] {
    for height in [100 * drawn_metres, 24_980, 25_000] {
      var back = arrival(pilot, lift, visits, height, is_next_marked)
      if lift < 200 or height >= 25_000 or visits.count(circles => circles > 0) == 2 {
        expect decide(back.view(pilot), :glide_on).plan is not :climb
        continue
      }

      // The whole stay is the same, though it soon rises above 250 m.
      var first = arrival(pilot, lift, [], height, is_next_marked)
      loop {
        decision = decide(first.view(pilot), :glide_on)
        expect decide(back.view(pilot), :glide_on) == decision
        if decision.move is not :circle { break }
        first.circle(pilot, 1)
        back.circle(pilot, 1)
      }
    }
  }
}

test "a rival who comes back low into a strong thermal stops again, and gets home" {
  lines = squeezed(debrief_after(19_492, []))
  expect lines.any(line => line.starts_with("p +3.3 - 2.0 x26 "))
  results = lines.last_items(5)[..4].map(row => row.words().list()[1..3].join(" "))
  expect results == ["Bruno 63:50", "Vera 69:32", "Otto 71:52", "Ines 88:38"]
}
