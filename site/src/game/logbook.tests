test "a long session forgets its oldest tries, and goes on counting" {
  var log = Logbook()
  for _ in 0..70 { log.add(Attempt(:canteen), Plan.steady(0), :bottomed) }
  expect log.entries.map(entry => entry.number) == List.filled_by(60, k => k + 11)
}
