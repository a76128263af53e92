fn place_of(bath: Bath, id: BeadId) -> (Int, Int) {
  bead = bath.beads.first_where(other => other.id == id) else panic("bead {id} is lost")
  (bead.x, bead.y)
}

test "a bead goes where it's sent, unless that's through the glass or the platform" {
  var places = List.filled(bead_count, (diameter, diameter))
  places[7] = (123_456, 65_432)
  places[8] = (-5, Int.max_value())
  places[9] = (Int.max_value(), -5)
  bath = Bath(places, 20 * diameter)
  expect place_of(bath, 7) == (123_456, 65_432)
  expect place_of(bath, 8) == (2500, 197_500)
  expect place_of(bath, 9) == (557_500, 2500)
}

test "beads stay in the oil while the platform is above it" {
  bath = Bath(List.filled(bead_count, (diameter, top_height)), top_height)
  expect bath.beads.all(bead => bead.y < depth)
}
