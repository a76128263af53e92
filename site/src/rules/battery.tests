test "the last units give one weak tick, and then there's nothing" {
  var battery = Battery(25)
  paid = List.filled_by(4, _ => battery.pay(10))
  expect paid == [10, 10, 5, 0]
  expect (battery.charge, battery.spent) == (0, 25)
}

test "a magnet that's off costs nothing" {
  var battery = Battery(25)
  expect battery.pay(0) == 0
  expect battery.charge == 25
}
