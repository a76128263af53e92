test "every undropped drawing comes round, from the newest back" {
  var kept = Undropped(), shown = Plan.steady(0)
  expect kept.other_than(shown) is none
  for (before, after) in [(0, 1), (0, 2), (0, 3), (1, 4), (0, 2), (0, 5)] {
    kept.note_stroke(Plan.steady(before), Plan.steady(after))
  }

  kept.forget(Plan.steady(5))
  for strength in [2, 4, 3, 2] {
    shown = kept.other_than(shown) else panic("there are three undropped drawings")
    expect shown == Plan.steady(strength)
  }
}
