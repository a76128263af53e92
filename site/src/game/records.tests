test "a wasteful catch doesn't take away the stars of a thrifty one" {
  var records = Records {}
  stars = [2601, 2600, 2000, 3000].map(spent => {
    records.note_catch(:canteen, spent)
    records.stars(:canteen)
  })

  expect stars == [1, 2, 3, 3]
  expect records.stars(:willow) == 0
}
