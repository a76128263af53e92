import ../physics/solver { Drive }

test "a still gives back the whole bath, with each bead's shade" {
  var rig = Rig(32.0)
  for _ in 0..90 {
    rig.step(Drive { strength: 14, support: :loose(1800.0) })
    taken = Still(rig, none)
    expect taken.bath() == rig.bath
    expect List.filled_by(bead_count, id => taken.shade(id)) == rig.motions.map(shade_of)
  }

  expect rig.motions.map(shade_of).any(shade => shade.magnetism > 1000 and shade.strain > 1000)
}

expect shade_of(Motion { moment: Vec { x: 0.0, y: 0.5 }, load: 800.0 })
  == Shade { magnetism: 1843, strain: 1024 }

expect shade_of(Motion { moment: Vec { x: 0.0, y: 3.0 }, load: -800.0 })
  == Shade { magnetism: 4095, strain: 0 }
