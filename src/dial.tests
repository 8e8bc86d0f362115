test "a dial shows the start of its second, plus what has been counted since" {
  var dial = Dial(5 * second)
  expect dial.stamp(0) == 5 * second
  expect dial.stamp(250) == 5 * second + 250
  dial.tick(0)
  expect dial.stamp(7) == 6 * second + 7
}

test "timestamps in the same instant differ, even across the end of a second" {
  var dial = Dial(0)
  expect dial.stamp(second - 1) == second - 1
  expect dial.stamp(second - 1) == second
  dial.tick(0)
  expect dial.stamp(0) == second + 1
}

test "a trim is spread over its second" {
  var dial = Dial(0)
  dial.tick(-400)
  expect dial.shown(0) == second
  expect dial.shown(second / 2) == second + second / 2 - 200
  dial.tick(0)
  expect dial.shown(0) == 2 * second - 400
}
