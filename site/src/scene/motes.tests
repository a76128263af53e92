import ../rules/plan { Plan }

fn kinds_seen(plan: Plan) -> List<Kind> {
  var bench = Bench.for_tour(:canteen, plan), motes = Motes(), seen = List<Kind>()
  while bench.attempt.kind != :rehearsal {
    bench.step()
    motes.step(bench)
    for mote in motes.all {
      if not seen.has(mote.kind) { seen.push(mote.kind) }
    }
  }

  seen.sorted_by(kind => Int(kind))
}

test "only columns spark, and only a catch glitters" {
  set_time_limit(2m)
  expect kinds_seen(Plan.steady(8)) == [:spark, :bubble, :spray, :glitter]
  expect kinds_seen(Plan.steady(0)) == [:bubble, :spray]
}
