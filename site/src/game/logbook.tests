import random
import ../physics/iron { Vec }
import ../rules/plan { Mark }
import ./bench { Bench }
import ./playing { play }

test "a long session forgets its oldest tries, and goes on counting" {
  var log = Logbook()
  played = play(:tours_try, :canteen, Plan.steady(20))
  for _ in 0..70 { log.add(played.attempt()) }
  expect log.entries.map(entry => entry.number) == List.filled_by(60, k => k + 11)
}

// The strokes are seeded and not generated, because each case runs the physics for two whole tries.
test "whatever is drawn during a try, its entry has the bars that it met, and they repeat it" {
  set_time_limit(5m)
  seed = each(0..8)

  // Wild strokes mostly shatter the cup, faint ones hit bottom, and even ones catch it or run flat.
  (weakest, choices) = each((4, 11), (0, 4), (7, 2))
  cup = Cup.all[seed % Cup.all.size]
  var rng = random.new(seed)
  played = play(:tours_try, cup, Plan.steady(8), hand: (edit bench) => {
    if rng.below(3) == 0 {
      ends =
        List.filled_by(2, _ => Mark { slot: rng.below(36), strength: weakest + rng.below(choices) })
      bench.plan.draw(ends[0], ends[1])
    }

    none
  })

  entry = played.row()
  again = play(:tours_try, cup, entry.plan).bench()
  expect again.attempt.trace == entry.trace
  expect again.fresh_verdict() == entry.verdict and again.attempt.battery.spent == entry.spent

  // The playhead enters the first bar in its first tick, and each other one as it reaches its edge.
  // Those that it never reaches are kept as they stood at the end.
  met_at = List.filled_by(36, slot => (10 * slot).clamp(1, entry.trace.samples.size))
  expect entry.plan.strengths
    == List.filled_by(36, slot => played.moments[met_at[slot]].plan.strengths[slot])
}

// The rod is held from the mixing into the try, is taken out, and then sweeps across the bath.
fn pointer_at(tick: Int) -> Vec? {
  if 40 <= tick < 60 or 150 <= tick < 170 { Vec { x: F64(tick % 50), y: 12.0 } } else { none }
}

test "a row of the player's keeps each moment of its try, with the rod as it was" {
  set_time_limit(2m)
  var tick = -1
  played = play(:players_try, :canteen, Plan.steady(20), hand: (edit _) => {
    tick += 1
    pointer_at(tick)
  })

  row = played.row()
  seen = played.moments.map(bench => (bench.rig.bath, bench.rod, bench.rig.felt))
  expect seen.size == row.trace.samples.size + 1 and seen[0].1 is not none
  expect row.stills.map(kept => (kept.bath(), kept.rod, kept.felt)) == seen
}

test "the tour's tries and the rehearsals keep no stills" {
  var bench = Bench.for_tour(:canteen, Plan.steady(20))
  if each(Kind.tours_try, Kind.rehearsal) == :tours_try {
    bench.drop_for_tour(:canteen)
  } else {
    bench.rehearse(:canteen)
  }

  while bench.attempt.ticks() < 3 { bench.step() }
  expect bench.attempt.stills.is_empty()
}
