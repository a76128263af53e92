import ../rules/plan { Mark }

fn finish_phase(edit bench: Bench) -> Phase {
  phase = bench.phase
  for _ in 0..400 {
    if bench.phase == phase { bench.step() }
  }

  bench.phase
}

test "after a try, the bench resets itself and rehearses without dropping the cup" {
  var bench = Bench.for_tour(:canteen, Plan.steady(3))
  expect List.filled_by(4, _ => finish_phase(edit bench))
    == [:ended(:bottomed), :mixing, :settling, :running]
  expect bench.attempt.kind == :rehearsal and bench.attempt.battery.charge == 4000
  expect finish_phase(edit bench) == :mixing
  expect bench.rig.platform() == 38.0
}

test "a try goes the same way, whatever it interrupts" {
  var fresh = Bench.for_tour(:rosebud, Plan.steady(7))
  var used = Bench.for_tour(:kintsugi, Plan.steady(7))
  for _ in 0..each(5, 250) { used.step() }
  used.drop_for_tour(:rosebud)
  for _ in 0..3 { _ = finish_phase(edit used) }
  _ = finish_phase(edit fresh)
  expect used.attempt.trace == fresh.attempt.trace
}

test "the magnet is off once a try has ended" {
  var bench = Bench.for_tour(:canteen, Plan.steady(20))
  bench.step()
  expect bench.strength() == 20
  expect finish_phase(edit bench) == :ended(:shattered)
  expect bench.strength() == 0
}

// The harshest that a player can be is to drag the rod through packed or fully magnetized beads.
test "rough handling never blows the bath up, or spoils the next try" {
  set_time_limit(2m)
  var bench = Bench.for_tour(:kintsugi, Plan.steady(each(0, 20)))
  for tick in 0..380 {
    bench.step(Vec { x: if tick % 100 < 50 { -1e9 } else { 90.0 }, y: F64(tick % 70) - 20.0 })
    expect bench.rig.felt.is_finite()
    expect bench.rig.motions.all(motion => motion.velocity.is_finite() and motion.load.is_finite())
  }

  bench.drop_for_tour(:canteen)
  for _ in 0..2 { _ = finish_phase(edit bench) }
  places = bench.rig.bath.beads.map(rig.center_of)
  expect places == Rig(38.0).bath.beads.map(rig.center_of)
}

test "the platform pushes the rod down, even while it's being swept along the top of the bath" {
  var bench = Bench.for_tour(:celadon, Plan.steady(0))
  for tick in 0..210 {
    platform = bench.rig.platform()
    bench.step(Vec { x: if tick % 116 < 58 { 0.0 } else { 56.0 }, y: 40.0 })
    expect bench.rod is some(center) and center.y <= platform - 2.0
  }
}

test "what's drawn behind the playhead counts from the next rehearsal" {
  var bench = Bench.for_tour(:canteen, Plan.steady(20))
  bench.step()
  bench.plan.draw(Mark { slot: 0, strength: 5 }, Mark { slot: 0, strength: 5 })
  bench.step()
  expect bench.strength() == 20
  for _ in 0..4 { _ = finish_phase(edit bench) }
  bench.step()
  expect bench.attempt.kind == :rehearsal and bench.strength() == 5
}

test "what's drawn while the beads are being mixed counts from the first bar" {
  var bench = Bench.for_tour(:canteen, Plan.steady(20))
  bench.drop_for_tour(:canteen)
  expect finish_phase(edit bench) == :settling
  bench.plan = Plan.steady(5)
  expect finish_phase(edit bench) == :running
  bench.step()
  expect bench.strength() == 5
}

// After a drop, the beads are mixed and settled for 50 ticks. Left alone, a steady 20 lasts
// for 132.
test "one tick of the rod stirs a try, from the playhead setting off to the verdict" {
  set_time_limit(2m)
  (rod_tick, is_stirred, length) =
    each((0, false, 132), (49, false, 132), (50, true, 131), (181, true, 132), (182, false, 132))
  var bench = Bench.for_tour(:canteen, Plan.steady(20))
  bench.drop_for_player()
  for tick in 0..183 {
    bench.step(if tick == rod_tick { Vec { x: 2.0, y: 2.0 } } else { none })
  }

  expect bench.phase == :ended(:shattered) and bench.attempt.ticks() == length
  expect bench.attempt.is_stirred == is_stirred
}

test "a try that follows a stirred one goes as if the rod had never been there" {
  set_time_limit(2m)
  var fresh = Bench.for_tour(:canteen, Plan.steady(20)), used = copy fresh
  for _ in 0..100 { used.step(Vec { x: 28.0, y: 16.0 }) }
  used.drop_for_player()
  while used.phase is not :running { used.step(Vec { x: 10.0, y: 5.0 }) }
  _ = finish_phase(edit used)
  _ = finish_phase(edit fresh)
  expect used.attempt.trace == fresh.attempt.trace and not used.attempt.is_stirred
}
