import ./bench { Bench }

test "the tour shows every way for a try to end, and gives no good answer away" {
  set_time_limit(2m)
  verdicts = acts.map(act => {
    var bench = Bench(act.cup, act.plan)
    while bench.phase is :running { bench.step() }
    if bench.phase is :ended(:caught) { expect act.cup.stars_for(bench.attempt.battery.spent) == 1 }
    "{bench.fresh_verdict()?.name else ""}"
  })

  expect verdicts.join(" ")
    == "caught shattered caught bottomed caught caught caught caught bottomed caught"
}
