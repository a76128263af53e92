import ../game/playing { play }
import ../physics/iron { Vec }
import ../rules/plan { Plan }

test "a cup that shatters near the stops was braked too late, and a higher one too stiffly" {
  set_time_limit(2m)
  expect explanation(play(:players_try, :celadon, Plan.steady(4)).row())
    == "Braked too late. At 3.6 s the cup felt 2.31× its weight. Draw a stronger magnet before that."
  expect explanation(play(:players_try, :celadon, Plan.steady(7)).row()).starts_with("Too stiff. ")
}

test "a stirred cup that shatters near the stops isn't blamed on the drawing" {
  set_time_limit(2m)

  // The rod comes at 3.5 s, which is too late to change how a steady 4 ends.
  played = play(:players_try, :celadon, Plan.steady(4), hand: (edit bench) => {
    if bench.attempt.ticks() == 210 { Vec { x: 2.0, y: 2.0 } } else { none }
  })

  row = played.row()
  expect row.verdict == :shattered and row.trace.samples.any(sample => sample.platform < 200_000)
  expect explanation(row).starts_with("You stirred the bath, ")
}

// The stops are 14 beads up, and a bead is 10,000 wide.
expect [140_001, 200_000, 200_001].map(is_near_stops) == [true, true, false]
