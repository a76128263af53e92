import random
import ../physics/iron { Vec }
import ../rules/bath { Bath }
import ../rules/plan { Mark }
import ./bench { Bench }

test "a long session forgets its oldest tries, and goes on counting" {
  var log = Logbook(), bench = Bench(:canteen, Plan.steady(20))
  while bench.phase is :running { bench.step() }
  for _ in 0..70 { log.add(bench.attempt) }
  expect log.entries.map(entry => entry.number) == List.filled_by(60, k => k + 11)
}

// The strokes are seeded and not generated, because each case runs the physics for two whole tries.
test "whatever is drawn during a try, its entry has the bars that it met, and they repeat it" {
  set_time_limit(5m)
  seed = each(0..8)

  // Wild strokes mostly shatter the cup, faint ones hit bottom, and even ones catch it or run flat.
  (weakest, choices) = each((4, 11), (0, 4), (7, 2))
  cup = Cup.all[seed % Cup.all.size]
  var rng = random.new(seed), bench = Bench(cup, Plan.steady(8)), met = List<Int>()
  while bench.phase is :running {
    if rng.below(3) == 0 {
      ends =
        List.filled_by(2, _ => Mark { slot: rng.below(36), strength: weakest + rng.below(choices) })
      bench.plan.draw(ends[0], ends[1])
    }

    // The playhead enters the first bar as it sets off, and each other one as it reaches its edge.
    if met.is_empty() { met.push(bench.plan.strengths[0]) }
    bench.step()
    if bench.attempt.ticks() == 10 * met.size < 360 { met.push(bench.plan.strengths[met.size]) }
  }

  var log = Logbook()
  log.add(bench.attempt)
  entry = log.entries[0]

  var again = Bench(cup, entry.plan)
  while again.phase is :running { again.step() }
  expect again.attempt.trace == entry.trace
  expect again.fresh_verdict() == entry.verdict and again.attempt.battery.spent == entry.spent
  expect entry.plan.strengths == met + bench.plan.strengths[met.size..]
}

// The rod is held from the mixing into the try, is taken out, and then sweeps across the bath.
fn pointer_at(tick: Int) -> Vec? {
  if 40 <= tick < 60 or 150 <= tick < 170 { Vec { x: F64(tick % 50), y: 12.0 } } else { none }
}

test "a row of the player's keeps each moment of its try, with the rod as it was" {
  set_time_limit(2m)
  var bench = Bench(:canteen, Plan.steady(20)), log = Logbook(), tick = 0
  var seen = List<(Bath, Vec?, F64)>()
  bench.drop_for_player()
  while bench.phase is not :ended(_) {
    bench.step(pointer_at(tick))
    tick += 1
    if bench.phase is :running | :ended(_) {
      seen.push((bench.rig.bath, bench.rod, bench.rig.felt))
    }
  }

  log.add(bench.attempt)
  row = log.entries[0]
  expect seen.size == row.trace.samples.size + 1 and seen[0].1 is not none
  expect row.stills.map(kept => (kept.bath(), kept.rod, kept.felt)) == seen
}

test "the tour's tries and the rehearsals keep no stills" {
  var bench = Bench(:canteen, Plan.steady(20))
  bench.start_over(:canteen, is_rehearsal: each(false, true))
  while bench.attempt.ticks() < 3 { bench.step() }
  expect bench.attempt.stills.is_empty()
}
