import ./playing { play, rehearsed }

test "too soft a catch hits bottom" {
  expect play(:tours_try, :canteen, Plan.steady(each(0, 2, 5))).attempt().trace.verdict()
    == :bottomed
}

// These columns are still pushing hard enough to lift the platform again as it meets the stops.
test "a platform that only grazes the stops has hit bottom" {
  (start, early, late, ticks) = each((12, 7, 9, 289), (5, 6, 10, 292))
  attempt = play(:tours_try, :willow, Plan.through([
    (start, early),
    (27, early),
    (28, late),
    (35, late),
  ])).attempt()
  expect attempt.trace.verdict() == :bottomed and attempt.ticks() == ticks
}

test "too stiff a catch breaks the cup" {
  expect play(:tours_try, :canteen, Plan.steady(20)).attempt().trace.verdict() == :shattered
}

test "in between, the cup is caught, for exactly what the drawing costs" {
  attempt = play(:tours_try, :canteen, Plan.steady(9)).attempt()
  expect attempt.trace.verdict() == :caught
  expect attempt.battery.spent == 9 * 360
}

test "the magnet goes off when the battery runs flat, in a rehearsal too" {
  samples = rehearsed(:canteen, Plan.steady(19)).trace.samples
  expect samples[209..213].map(sample => sample.strength) == [19, 10, 0, 0]
  expect samples.all(sample => sample.platform == samples[0].platform)
}

test "the platform meets the oil when the chart says that it will" {
  cup = each(Cup.canteen, Cup.willow)
  samples = play(:tours_try, cup, Plan.steady(0)).attempt().trace.samples
  expect samples.find_where(sample => sample.platform < 320_000) == splash_tick(cup)
}

test "ballast changes nothing until it lands, and then presses the platform down" {
  (plain, loaded) = (
    play(:tours_try, :canteen, Plan.steady(7)).attempt().trace,
    play(:tours_try, :imperial, Plan.steady(7)).attempt().trace,
  )
  expect loaded.samples[..240] == plain.samples[..240]
  expect loaded.samples[280].platform < plain.samples[280].platform - 5000
}

fn thrifty_plan(cup: Cup) -> Plan {
  match cup {
    :canteen => Plan.through([(12, 11), (13, 11), (15, 7), (24, 7), (35, 5)])
    :willow => Plan.through([(15, 10), (16, 10), (18, 8), (27, 7), (35, 7)])
    :rosebud => Plan.through([(11, 12), (12, 12), (14, 8), (23, 8), (35, 6)])
    :celadon => Plan.through([(13, 7), (14, 7), (16, 5), (25, 4), (35, 4)])
    :imperial => Plan.through([(10, 11), (13, 11), (16, 8), (24, 9), (35, 8)])
    :kintsugi => Plan.through([(15, 12), (17, 12), (20, 10), (28, 9), (35, 7)])
  }
}

test "every cup can be caught for three stars" {
  set_time_limit(2m)
  cup = each(Cup.all)
  attempt = play(:tours_try, cup, thrifty_plan(cup)).attempt()
  expect attempt.trace.verdict() == :caught
  expect cup.stars_for(attempt.battery.spent) == 3
}

test "switching the magnet off doesn't kick the cup" {
  samples = play(:tours_try, :canteen, Plan.through([(0, 9), (29, 9)])).attempt().trace.samples
  expect samples[300..320].all(sample => sample.force <= samples[299].force)
  expect play(:tours_try, :kintsugi, Plan.steady(9)).attempt().trace.verdict() == :bottomed
}

test "a bar stops following the chart as soon as it's lit, in a rehearsal too" {
  (redrawn_at, bars_kept) = each((0, 0), (1, 1), (9, 1), (10, 2), (11, 2), (19, 2), (20, 3))
  var attempt = fresh(:canteen, each(Kind.tours_try, Kind.rehearsal)), rig = Rig(38.0)
  for tick in 0..40 {
    attempt.step(edit rig, Plan.steady(if tick < redrawn_at { 8 } else { 3 }))
  }

  expect attempt.plan.strengths == List.filled(bars_kept, 8) + List.filled(36 - bars_kept, 3)
  expect attempt.trace.samples.map(sample => sample.strength)
    == List.filled(10 * bars_kept, 8) + List.filled(40 - 10 * bars_kept, 3)
}

// The speeds come from the heights alone, so this shares nothing with the rig's own sums. The felt
// under the saucer passes on 9% of a change each tick, and that's undone here.
test "the forces in a trace account for how the platform slowed down" {
  (cup, strength) = each((Cup.canteen, 9), (Cup.celadon, 5), (Cup.imperial, 9))
  samples = play(:tours_try, cup, Plan.steady(strength)).attempt().trace.samples
  expect samples.size == 360
  var speed = 0.0
  for tick in release_tick..359 {
    (earlier, now) = (F64(samples[tick - 1].force) / 100.0, F64(samples[tick].force) / 100.0)
    speed += (earlier + (now - earlier) / 0.09 - 1.0) * 6.0 / 60.0
    seen = F64(samples[tick + 1].platform - samples[tick - 1].platform) / 10_000.0 * 30.0

    // The platform reaches about 8 beads a second, and the trace's forces are rounded.
    expect (speed - seen).abs() < 0.1
  }
}

// The claim about the drop is in terms of these.
expect Cup.all.map(start_height) == [38.0, 43.0, 37.0, 40.0, 38.0, 44.0]
expect [239, 240].map(tick => Cup.imperial.mass_at(tick)) == [1800.0, 4200.0]
expect Cup.all.all(cup => cup == :imperial or cup.mass_at(359) == cup.mass)
