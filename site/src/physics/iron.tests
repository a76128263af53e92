fn force_from_bead_at(x: F64, y: F64, field: F64) -> Vec {
  var grains: List<Grain> = [Grain { at: Vec.zero() }, Grain { at: vec2(x, y) }]
  for edit grain in grains { grain.magnetize(field) }
  interact(edit grains, 0, 1, 0.0)
  expect grains[0].force + grains[1].force == Vec.zero()
  grains[0].force
}

test "magnetized beads attract end to end, and repel side by side" {
  expect force_from_bead_at(0.0, 1.5, 1.0).y > 0.0
  expect force_from_bead_at(1.5, 0.0, 1.0).x < 0.0
}

test "with the magnet off, beads only push where they overlap" {
  expect force_from_bead_at(0.0, 1.01, 0.0) == Vec.zero()
  expect force_from_bead_at(0.0, 0.99, 0.0).y < 0.0
}

test "two beads in the very same place are pushed apart" {
  expect force_from_bead_at(0.0, 0.0, 1.0).x > 0.0
}
