import ./helpers { Stage, spot }

// The plain replay and `true_leader` need these two helpers. They're here because only this
// module's tests can build a Sighting, or reach into a Lookout.

// Returns how the glider would look if it had landed where it is.
pub fn sight_landed(glider: Glider) -> Sighting {
  Sighting { cell: glider.cell, leg: glider.leg, status: :landed, is_circling: false }
}

// Returns what would have been seen if the pilot had never been in this cell.
pub fn without_visit(take seen: Lookout, pilot: Pilot, cell: Cell) -> Lookout {
  _ = seen.circles.swap_remove((pilot, cell))
  seen
}

test "a pilot who gives up is seen as landed where they are, and their circles stay counted" {
  var stage = Stage.new([(spot(2), 300)])
  stage.go(:player, spot(2))
  stage.circle(:player, 2)
  expect stage.lookout.sign(:player, spot(2)) == :circling(2)

  stage.lookout.record_giving_up(:player)
  expect stage.lookout.last_seen(:player) == sight_landed(stage.view(:player).glider)
  expect stage.lookout.sign(:player, spot(2)) == :left_after(2)
}

test "without_visit forgets one pilot's visit to one cell, and no other" {
  var stage = Stage.new([])
  for pilot in [Pilot.ines, :vera] { stage.go(pilot, spot(3)) }

  seen = without_visit(stage.lookout, :ines, spot(2))
  expect seen.sign(:ines, spot(2)) is none
  expect seen.sign(:ines, spot(1)) == :passed and seen.sign(:vera, spot(2)) == :passed
}
