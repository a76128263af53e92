import ./playing { play }

test "the tour shows every way for a try to end, and gives no good answer away" {
  set_time_limit(2m)
  verdicts = acts.map(act => {
    bench = play(:tours_try, act.cup, act.plan).bench()
    if bench.phase is :ended(:caught) { expect act.cup.stars_for(bench.attempt.battery.spent) == 1 }
    "{bench.fresh_verdict()?.name else ""}"
  })

  expect verdicts.join(" ")
    == "caught shattered caught bottomed caught caught caught caught bottomed caught"
}
