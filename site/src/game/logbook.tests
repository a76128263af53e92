import random
import ../rules/plan { Mark }
import ./bench { Bench }

test "a long session forgets its oldest tries, and goes on counting" {
  var log = Logbook(), bench = Bench(:canteen, Plan.steady(20))
  while bench.phase is :running { bench.step() }
  for _ in 0..70 { log.add(bench.attempt) }
  expect log.entries.map(entry => entry.number) == List.filled_by(60, k => k + 11)
}

// The strokes are seeded and not generated, because each case runs the physics for two whole tries.
test "whatever is drawn during a try, its entry has the bars that it met, and they repeat it" {
  set_time_limit(5m)
  seed = each(0..8)

  // Wild strokes mostly shatter the cup, faint ones hit bottom, and even ones catch it or run flat.
  (weakest, choices) = each((4, 11), (0, 4), (7, 2))
  cup = Cup.all[seed % Cup.all.size]
  var rng = random.new(seed), bench = Bench(cup, Plan.steady(8)), met = List<Int>()
  while bench.phase is :running {
    if rng.below(3) == 0 {
      ends =
        List.filled_by(2, _ => Mark { slot: rng.below(36), strength: weakest + rng.below(choices) })
      bench.plan.draw(ends[0], ends[1])
    }

    // The playhead enters the first bar as it sets off, and each other one as it reaches its edge.
    if met.is_empty() { met.push(bench.plan.strengths[0]) }
    bench.step()
    if bench.attempt.ticks() == 10 * met.size < 360 { met.push(bench.plan.strengths[met.size]) }
  }

  var log = Logbook()
  log.add(bench.attempt)
  entry = log.entries[0]

  var again = Bench(cup, entry.plan)
  while again.phase is :running { again.step() }
  expect again.attempt.trace == entry.trace
  expect again.fresh_verdict() == entry.verdict and again.attempt.battery.spent == entry.spent
  expect entry.plan.strengths == met + bench.plan.strengths[met.size..]
}
