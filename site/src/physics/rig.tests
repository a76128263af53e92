import ../rules/columns

fn run(edit rig: Rig, ticks: Int, drive: Drive) {
  for _ in 0..ticks { rig.step(drive) }
}

fn bearing_count(rig: Rig) -> Int { columns.find_bearing(rig.bath).count(bears => bears) }

// How many beads sit right on top of another.
fn stacked_count(rig: Rig) -> Int {
  centers = rig.bath.beads.map(center_of)
  centers.count(
    upper => centers.any(lower => (upper - lower).length() < 1.05 and upper.y - lower.y > 0.8)
  )
}

test "the magnet stacks loose beads, and mixing scatters them again" {
  var rig = Rig(40.0)
  run(edit rig, 10, Drive { support: :hoisted(40.0) })
  expect stacked_count(rig) < 20
  run(edit rig, 50, Drive { strength: 12, support: :hoisted(40.0) })
  expect stacked_count(rig) > 450
  run(edit rig, 50, Drive { support: :hoisted(40.0), churn: 1.0 })
  expect stacked_count(rig) < 20
}

test "a falling cup feels no weight" {
  var rig = Rig(40.0)
  run(edit rig, 60, Drive { support: :loose(1800.0) })
  expect (rig.platform() - 37.0).abs() < 0.05 and rig.felt.abs() < 0.01
}

test "columns hold the platform up until the magnet is switched off" {
  var rig = Rig(32.0)
  run(edit rig, 180, Drive { strength: 14, support: :loose(1800.0) })
  expect rig.platform() > 24.0 and rig.speed.abs() < 1.0 and bearing_count(rig) > 100
  expect (rig.felt - 1.0).abs() < 0.3
  run(edit rig, 220, Drive { support: :loose(1800.0) })
  expect rig.bath.platform == bath.stop_height
}

test "once the beads have settled, they do just what they did the first time" {
  drive = Drive { strength: 12, support: :loose(1800.0) }
  var first = Rig(33.0)
  run(edit first, 90, drive)
  var second = copy first
  for _ in 0..60 {
    second.step(Drive { support: :hoisted(min(second.platform() + 0.2, 33.0)), churn: 1.0 })
  }

  second.settle(1.0)
  run(edit second, 90, drive)
  expect second.bath.beads.map(center_of) == first.bath.beads.map(center_of)
  expect second.felt == first.felt
}

test "a rod snaps the columns in its path, and they mend behind it" {
  var rig = Rig(32.0)
  drive = Drive { strength: 10, support: :loose(1800.0) }
  run(edit rig, 180, drive)
  (before, height) = (bearing_count(rig), rig.platform())
  var fewest = before
  for tick in 0..60 {
    rig.step(Drive { ..drive, rod: vec2(2.0 + F64(tick) * 0.88, 12.0) })
    fewest = min(fewest, bearing_count(rig))
  }

  expect fewest < before / 2
  run(edit rig, 150, drive)
  expect bearing_count(rig) >= before and 16.0 < rig.platform() < height
}

// The claims about where a bead or the platform goes are in terms of these conversions.
expect center_of(Bead { id: 0, x: 125_000, y: 7500 }) == vec2(12.5, 0.75)
expect as_place(vec2(12.50004, 0.75006)) == (125_000, 7501)
expect [13.0, 14.0001, 38.0, 51.0].map(as_height) == [140_000, 140_001, 380_000, 500_000]

test "a bead that the solver leaves alone comes back to just the same place" (bead: Bead) {
  expect as_place(center_of(bead)) == (bead.x, bead.y)
}
