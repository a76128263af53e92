test "every draft comes round, from the newest back" {
  var drafts = Drafts(), shown = Plan.steady(0)
  expect drafts.other_than(shown) is none
  for (before, after) in [(0, 1), (0, 2), (0, 3), (1, 4), (0, 2), (0, 5)] {
    drafts.note_stroke(Plan.steady(before), Plan.steady(after))
  }

  drafts.forget(Plan.steady(5))
  for strength in [2, 4, 3, 2] {
    shown = drafts.other_than(shown) else panic("there are three drafts")
    expect shown == Plan.steady(strength)
  }
}
