import ../rules/columns

fn run(edit rig: Rig, ticks: Int, drive: Drive) {
  for _ in 0..ticks { rig.step(drive) }
}

fn bearing_count(rig: Rig) -> Int { columns.find_bearing(rig.bath).count(bears => bears) }

// How many beads sit right on top of another.
fn stacked_count(rig: Rig) -> Int {
  centers = rig.bath.beads.map(center_of)
  centers.count(
    upper => centers.any(lower => (upper - lower).length() < 1.05 and upper.y - lower.y > 0.8)
  )
}

test "the magnet stacks loose beads, and mixing scatters them again" {
  var rig = Rig(1, 40.0)
  run(edit rig, 10, Drive { support: :hoisted(40.0) })
  expect stacked_count(rig) < 20
  run(edit rig, 50, Drive { strength: 12, support: :hoisted(40.0) })
  expect stacked_count(rig) > 450
  run(edit rig, 50, Drive { support: :hoisted(40.0), churn: 1.0 })
  expect stacked_count(rig) < 20
}

test "a falling cup feels no weight" {
  var rig = Rig(1, 40.0)
  run(edit rig, 60, Drive { support: :loose(1800.0) })
  expect (rig.platform() - 37.0).abs() < 0.05 and rig.felt.abs() < 0.01
}

test "columns hold the platform up until the magnet is switched off" {
  var rig = Rig(1, 32.0)
  run(edit rig, 180, Drive { strength: 14, support: :loose(1800.0) })
  expect rig.platform() > 24.0 and rig.speed.abs() < 1.0 and bearing_count(rig) > 100
  expect (rig.felt - 1.0).abs() < 0.3
  run(edit rig, 220, Drive { support: :loose(1800.0) })
  expect rig.bath.platform == bath.stop_height
}
