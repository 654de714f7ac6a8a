// Returns how the glider would look if it had landed where it is.
pub fn sight_landed(glider: Glider) -> Sighting {
  Sighting { cell: glider.cell, leg: glider.leg, status: :landed, is_circling: false }
}
