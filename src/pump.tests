fn outcome(wanted: Rate, today: Minutes) -> (Int, Cap?) {
  setting = step_toward(wanted, today)
  (setting.minutes, setting.cap)
}

test "a rate within ten percent is rounded down" {
  expect outcome(104.9, today: 100) == (104, none)
  expect outcome(110.0, today: 100) == (110, none)
  expect outcome(90.0, today: 100) == (90, none)
}

test "a rate further away is capped" {
  expect outcome(110.1, today: 100) == (110, :rise)
  expect outcome(F64.infinity(), today: 95) == (104, :rise)
  expect outcome(0.0, today: 100) == (90, :fall)
}

test "rounding doesn't take a fall past ten percent" {
  expect outcome(0.0, today: 95) == (86, :fall)
  expect outcome(85.7, today: 95) == (86, :fall)
}

test "the pump can't run for more than a day" {
  expect outcome(1500.0, today: 1400) == (1440, :whole_day)
  expect outcome(1500.0, today: 1309) == (1439, :rise)
  expect outcome(1440.0, today: 1440) == (1440, none)
}

test "under ten minutes, one minute is too big a change" {
  expect outcome(500.0, today: 0) == (0, :rise)
  expect outcome(500.0, today: 9) == (9, :rise)
  expect outcome(0.0, today: 9) == (9, :fall)
  expect outcome(500.0, today: 10) == (11, :rise)
}
