fn trace_ending_with(force: Int, platform: Height, ticks: Int) -> Trace {
  var trace = Trace(200)
  for _ in 1..ticks {
    trace.record(Sample { strength: 5, force: 100, platform: 200_000 })
  }

  trace.record(Sample { strength: 5, force, platform })
  trace
}

expect Trace(200).verdict() is none
expect trace_ending_with(200, stop_height + 1, 359).verdict() is none
expect trace_ending_with(200, stop_height + 1, 360).verdict() == :caught
expect trace_ending_with(201, stop_height + 1, 360).verdict() == :shattered

// The stops give a jolt of their own, but it's the soft catch that's to blame.
expect trace_ending_with(900, stop_height, 360).verdict() == :bottomed

expect trace_ending_with(40, 200_000, 9).peak() == 100
