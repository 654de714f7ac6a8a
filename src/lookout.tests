// Returns how the glider would look if it had landed where it is.
pub fn sight_landed(glider: Glider) -> Sighting {
  Sighting { cell: glider.cell, leg: glider.leg, status: :landed, is_circling: false }
}

// Returns what would have been seen if the pilot had never been in this cell.
pub fn without_visit(take seen: Lookout, pilot: Pilot, cell: Cell) -> Lookout {
  _ = seen.circles.swap_remove((pilot, cell))
  seen
}
