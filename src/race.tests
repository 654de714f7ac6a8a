import ./helpers { Morning, day_with, opposite_day, spot }

// Flies the player's glider by the rivals' own tactics.
fn whole_race(seed: Int) -> Race {
  var race = Race.new(Day.new(seed)), plan: Plan = :glide_on
  while race.player.status is :flying {
    decision = tactics.decide(race.player_view(), plan)
    plan = decision.plan
    race.fly(decision.move)
  }

  race.fly_out()
  race
}

// Returns the same race on another day, whose air must be the same wherever the player has been.
// The rivals look the same, but their instruments hold what their moves would have met on that day.
pub fn moved_to(race: Race, take day: Day) -> Race {
  var field = copy race.field
  for edit rival in field.rivals {
    for entry in replace(edit rival.glider, Glider.new()).log {
      if rival.glider.status is :flying { rival.glider.fly(entry.move, day.sky) }
    }
  }

  Race { ..race, day, field }
}

test "on any day, every flight ends" (seed: Int) {
  expect whole_race(seed).field.rivals.all(rival => rival.glider.status is not :flying)
}

test "most rivals get home, and each wins on some days" {
  set_time_limit(120s)
  var finishes = 0, winners = Set<Pilot>()
  for seed in 0..40 {
    home = whole_race(seed).field.rivals.filter(rival => rival.glider.status is :finished)
    finishes += home.size
    if home.min_by(rival => rival.glider.clock) is some(winner) { _ = winners.add(winner.pilot) }
  }

  expect finishes >= 136
  expect winners.size == 4
}

test "two rivals are already on course when the player starts" {
  race = Race.new(Day.new(1))
  away = Pilot.all.filter(pilot => race.field.lookout.last_seen(pilot).to_go() < 80)
  expect away == [:ines, :vera]
}

test "in any start order, just those who start before the player are on course" (morning: Morning) {
  order = morning.order().pilots
  seen = Race.new(Day.new(morning.seed), morning.order()).field.lookout
  away = order.filter(pilot => seen.has_started(pilot))
  expect order[..away.size] == away and order[away.size] == :player
}

test "a rival's move isn't seen until it ends" {
  var field = Field { rivals: [Rival { pilot: :ines, start: 0 }], lookout: Lookout.new() }
  day = day_with([(spot(4), 400)])
  for _ in 0..29 { field.tick(day) }
  expect field.lookout.last_seen(:ines).cell == spot(0)
  field.tick(day)
  expect field.lookout.last_seen(:ines).cell == spot(1)
}

test "no rival acts on a thermal's strength before feeling it, even while others climb there" (
  seed: Int,
  index: u8,
) {
  var day = Day.new(seed)
  cloud = day.chart.clouds[Int(index) % 26].cell
  var strong = copy day
  strong.sky.thermals[cloud] = 500
  day.sky.thermals[cloud] = 400

  // Until the two fields look different, only a rival who has been inside can act differently.
  var a = Field.new(StartOrder.usual())
  var b = copy a
  while a.lookout == b.lookout and a.rivals.any(rival => rival.glider.status is :flying) {
    for _ in 0..10 {
      if a.lookout != b.lookout { return }
      a.tick(day)
      b.tick(strong)
    }

    for seat, rival in a.rivals {
      if not rival.glider.felt.has(cloud) {
        expect rival.plan == b.rivals[seat].plan
          and rival.glider.height == b.rivals[seat].glider.height
      }
    }
  }
}

type Seat = Int where 0 <= it < 4

test "each of a rival's choices is the same if all unfelt air is the opposite, and the others' instruments are blank" (
  seed: Int,
  seat: Seat,
) {
  day = Day.new(seed)
  var field = Field.new(StartOrder.usual())
  while field.rivals[seat].glider.status is :flying {
    while field.rivals[seat].due() != field.now { field.tick(day) }

    var other = Field { ..field, rivals: Field.new(StartOrder.usual()).rivals }
    other.rivals[seat] = field.rivals[seat]
    other.tick(opposite_day(day, [field.rivals[seat].glider]))
    field.tick(day)

    (real, twin) = (field.rivals[seat], other.rivals[seat])
    expect real.glider.log.last()?.move == twin.glider.log.last()?.move
    expect real.plan == twin.plan and real.diary == twin.diary
  }
}

test "every thermal that was felt has an earlier belief in the pilot's diary" (seed: Int) {
  race = whole_race(seed)
  expect race.player.felt.all((cell, _) => race.player_diary.beliefs.has(cell))
  for rival in race.field.rivals {
    expect rival.glider.felt.all((cell, _) => rival.diary.beliefs.has(cell))
  }
}

test "over a few days, the rivals scout, follow and fake" {
  diaries =
    [1, 2, 3, 4, 5].flat_map(seed => whole_race(seed).field.rivals.map(rival => copy rival.diary))
  expect diaries.any(diary => diary.visits.any((_, plan) => plan is :scout(_)))
  expect diaries.any(diary => diary.visits.any((_, plan) => plan is :follow(_, :player)))
  expect diaries.any(diary => not diary.fakes.is_empty())
}
