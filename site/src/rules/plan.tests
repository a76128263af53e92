import ./battery { Battery }

test "a stroke fills in the slots that it skips, whichever way it goes" {
  (low, high) = (Mark { slot: 1, strength: 2 }, Mark { slot: 4, strength: 12 })
  var plan = Plan.steady(7)
  if each(true, false) { plan.draw(low, high) } else { plan.draw(high, low) }
  expect plan.strengths[..6] == [7, 2, 5, 9, 12, 7]
}

test "a stroke within one slot leaves it where the stroke ended" {
  var plan = Plan.steady(0)
  plan.draw(Mark { slot: 0, strength: 20 }, Mark { slot: 0, strength: 3 })
  expect (plan.strength_at(9), plan.strength_at(10), plan.cost()) == (3, 0, 30)
}

expect Plan.steady(10).strength_at(tick_count) == 0
expect Plan.steady(10).runs_flat_at(3600) is none
expect Plan.steady(10).runs_flat_at(3599) == 359

test "a drawing costs what it says, and runs flat when it says" (
  strokes: List<(Mark, Mark)>,
  capacity: u16,
) {
  var plan = Plan.steady(4), battery = Battery(capacity / 8), first_short: Int? = none
  for (from, to) in strokes { plan.draw(from, to) }
  for tick in 0..tick_count + 5 {
    wanted = plan.strength_at(tick)
    if battery.pay(wanted) < wanted and first_short is none { first_short = tick }
  }

  expect battery.spent == min(plan.cost(), battery.capacity)
  expect first_short == plan.runs_flat_at(battery.capacity)
}
