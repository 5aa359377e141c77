import ./instants { after }

test "only a dial on the wall clock notices that clock being set" {
  now = after(10s, skew: 1h)
  expect Dial.start(:steady, 0s, after(0s)).reading(now) == 10s
  expect Dial.start(:wall, 0s, after(0s)).reading(now) == 1h + 10s
}

test "a pause loses nothing, even if the clock is set during it" {
  var dial = Dial.start(each(ClockKind.all), 0s, after(0s))
  dial.pause(after(1_500_001us))
  dial.pause(after(1m))
  expect dial.reading(after(1h)) == 1_500_001us

  dial.resume(after(2h, skew: -5h))
  dial.resume(after(2h + 1s, skew: -5h))
  expect dial.reading(after(2h + 2s, skew: -5h)) == 3_500_001us
}

test "a dial can be set back, whether it's running or paused" {
  var dial = Dial.start(:steady, 0s, after(0s))
  if each(false, true) { dial.pause(after(10s)) }
  dial.set_back(1m)
  expect dial.reading(after(10s)) == -50s
}
