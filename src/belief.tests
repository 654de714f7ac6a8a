import ./helpers { Find, Stage, spot, true_leader }
import ./lookout { Record }
import ./marks { found_since_yesterday, found_today }
import ./sky { Lift }

test "circling looks the same from afar, whatever the thermal's strength" (lift: Lift) {
  var stage = Stage.new([(spot(4), lift)])
  expect stage.view(:player).belief(spot(4)) == Belief { climb: 100 }

  stage.go(:vera, spot(4))
  expect stage.view(:player).belief(spot(4)) == Belief { climb: 100 }

  stage.circle(:vera, 3)
  expect stage.view(:player).belief(spot(4)) == Belief { climb: 260, leader: :vera }

  stage.go(:player, spot(4))
  expect stage.view(:player).belief(spot(4)) == Belief { climb: lift - 100 }
}

test "a stay that's neither short nor endless is the best sign, and flying on is the worst" {
  (circles, climb) = each((0, 50), (1, 50), (2, 146), (3, 233), (15, 126))
  var stage = Stage.new([(spot(4), 200)])
  stage.go(:vera, spot(4))
  stage.circle(:vera, circles)
  stage.go(:vera, spot(5))
  expect stage.view(:player).belief(spot(4)).climb == climb
}

test "a single circle raises hopes while it's seen, and says nothing if it ends in a landing" {
  var stage = Stage.new([(spot(4), 0)])
  stage.circle(:ines, 41)
  for pilot in [Pilot.ines, :vera] {
    stage.go(pilot, spot(4))
    stage.circle(pilot, 1)
  }

  expect stage.view(:ines).glider.status == :landed
  expect stage.view(:player).belief(spot(4)) == Belief { climb: 206, leader: :vera }
}

const cloud = spot(4)

// What one pilot has done under the cloud, and what they've done since.
data Visit { circles: Circles, sequel: Sequel }
type Circles = Int where 0 <= it <= 16
type Sequel = stays | leaves | circles_elsewhere | comes_back | gives_up

// Nobody but these visitors has left the start.
fn stage_after(visits: Map<Pilot, Visit>, carried: [Find]) -> Stage {
  var stage = Stage.new([(cloud, 200)], carried)
  for pilot, visit in visits {
    stage.go(pilot, cloud)
    stage.circle(pilot, visit.circles)
    if visit.sequel is :leaves | :circles_elsewhere | :comes_back { stage.go(pilot, spot(5)) }
    match visit.sequel {
      :stays | :leaves => {}
      :circles_elsewhere => stage.circle(pilot, 1)
      :comes_back => stage.go(pilot, cloud)
      :gives_up => stage.lookout.record_giving_up(pilot)
    }
  }

  stage
}

test "a visit that can't be held against a pilot counts as one without circling, once it's over" (
  visitor: Pilot,
  others: List<(Pilot, Visit)>,
  carried: List<Find>,
) {
  sequel = each(Sequel.all.filter(sequel => sequel is not :stays))
  for onlooker in Pilot.all.filter(pilot => pilot != visitor) {
    var visits = Map.of_pairs(others.filter(((pilot, _)) => pilot != onlooker))
    visits[visitor] = Visit { circles: 0, sequel }
    plain = stage_after(visits, carried).view(onlooker).belief(cloud)
    for circles in 1..=3 {
      visits[visitor] = Visit { circles, sequel }
      var stage = stage_after(visits, carried)
      believed = stage.view(onlooker).belief(cloud)
      stage.go(onlooker, cloud)
      if found_today(stage.view(onlooker), onlooker, visitor) == Record {} {
        expect believed == plain
      }
    }
  }
}

test "the leader is whoever's circling raised the estimate most, or nobody if none did" (
  visits: List<(Pilot, Visit)>,
  carried: List<Find>,
) {
  for onlooker in Pilot.all {
    stage = stage_after(Map.of_pairs(visits.filter(((pilot, _)) => pilot != onlooker)), carried)
    view = stage.view(onlooker)
    expect view.belief(cloud).leader == true_leader(view, cloud)
  }
}

test "in a tie, the leader is the first of You, Ines, Vera, Bruno and Otto, whoever came first" {
  var stage = Stage.new([(cloud, 200)])
  for pilot in [Pilot.otto, :bruno, :ines, :player] {
    stage.go(pilot, cloud)
    stage.circle(pilot, 3)
    expect stage.view(:vera).belief(cloud).leader == pilot
  }
}

test "a pilot who is caught circling in a poor climb is believed less by those who checked" {
  var stage = Stage.new([(spot(2), 50), (spot(6), 400)])
  stage.go(:vera, spot(2))
  stage.circle(:vera, 3)
  stage.go(:vera, spot(6))
  stage.circle(:vera, 3)
  expect stage.view(:player).belief(spot(6)).climb == 260

  stage.go(:player, spot(2))
  expect found_since_yesterday(stage.view(:player), :player, :vera) == Record { poor: 1 }
  expect stage.view(:player).belief(spot(6)).climb == 168
  expect found_since_yesterday(stage.view(:bruno), :bruno, :vera) == Record {}
}

test "yesterday's marks are added to today's, for the pilot who found them and nobody else" {
  carried = [Find { finder: :player, marker: :vera, good: 2, poor: 1 }]
  var stage = Stage.new([(spot(2), 50), (spot(6), 400)], carried)
  for km in [2, 6] {
    stage.go(:vera, spot(km))
    stage.circle(:vera, 3)
  }

  expect stage.view(:player).belief(spot(6)).climb == 206
  expect found_since_yesterday(stage.view(:bruno), :bruno, :vera) == Record {}
  expect found_since_yesterday(stage.view(:vera), :vera, :player) == Record {}

  stage.go(:player, spot(2))
  expect found_today(stage.view(:player), :player, :vera) == Record { poor: 1 }
  expect found_since_yesterday(stage.view(:player), :player, :vera) == Record { good: 2, poor: 2 }
  expect stage.view(:player).belief(spot(6)).climb == 173
}
