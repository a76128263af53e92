// Beads this far apart don't magnetize each other.
fn far_apart(moment: Vec) -> Bodies {
  grains = List.filled_by(5, k => Grain { at: vec2(8.0 + 10.0 * F64(k), 15.0), moment })
  Bodies { grains, platform: 40.0, speed: 0.0 }
}

test "a lone bead takes the magnet's strength, and keeps nothing of the last tick's" {
  (strength, field) = each((0, 0.0), (1, 0.05), (10, 0.5), (20, 1.0))
  drive = Drive { strength, support: :hoisted(40.0) }
  moved = after_tick(far_apart(each(Vec.zero(), vec2(1.0, 2.0))), drive, 0.0)
  expect moved.grains.map(grain => grain.moment) == List.filled(5, vec2(0.0, field))
}

test "a chain can't keep itself magnetized once the magnet is off" {
  grains = List.filled_by(10, k => Grain { at: vec2(28.0, 0.5 + F64(k)) })
  chain = Bodies { grains, platform: 40.0, speed: 0.0 }
  held = after_tick(chain, Drive { strength: 20, support: :hoisted(40.0) }, 0.0)
  expect held.grains.all(grain => grain.moment.y > 1.0)
  freed = after_tick(held, Drive { support: :hoisted(40.0) }, 0.0)
  expect freed.grains.all(grain => grain.moment == Vec.zero())
}
