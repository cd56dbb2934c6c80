fn outcome(wanted: Rate, today: Minutes, step: TimerStep = 1) -> (Int, Cap?) {
  setting = step_toward(wanted, today, step)
  (setting.minutes, setting.cap)
}

test "a rate within ten percent is rounded down" {
  expect outcome(104.9, today: 100) == (104, none)
  expect outcome(110.0, today: 100) == (110, none)
  expect outcome(90.0, today: 100) == (90, none)
}

test "a rate further away is capped" {
  expect outcome(110.1, today: 100) == (110, :rise)
  expect outcome(F64.infinity(), today: 95) == (104, :rise)
  expect outcome(0.0, today: 100) == (90, :fall)
}

test "rounding doesn't take a fall past ten percent" {
  expect outcome(0.0, today: 95) == (86, :fall)
  expect outcome(85.7, today: 95) == (86, :fall)
}

test "the pump can't run for more than a day" {
  expect outcome(1500.0, today: 1400) == (1440, :whole_day)
  expect outcome(1500.0, today: 1309) == (1439, :rise)
  expect outcome(1440.0, today: 1440) == (1440, none)
}

test "under ten minutes, one minute is too big a change" {
  expect outcome(500.0, today: 0) == (0, :rise)
  expect outcome(500.0, today: 9) == (9, :rise)
  expect outcome(0.0, today: 9) == (9, :fall)
  expect outcome(500.0, today: 10) == (11, :rise)
}

test "rounding down to a step isn't a cap, even past the wanted rate" {
  expect outcome(146.6, today: each(135, 140, 143, 145, 147, 150), step: 5) == (145, none)
  expect outcome(146.6, today: 150, step: 10) == (140, none)
  expect outcome(293.3, today: 300, step: 15) == (285, none)
}

test "a cap is the last whole step inside its limit" {
  expect outcome(146.6, today: 120, step: 5) == (130, :rise)
  expect outcome(146.6, today: 132, step: 5) == (145, :rise)
  expect outcome(0.0, today: 120, step: 5) == (110, :fall)
  expect outcome(1500.0, today: 1309, step: 15) == (1425, :rise)
  expect outcome(1500.0, today: 1400, step: 15) == (1440, :whole_day)
}

test "rounding to a step doesn't take a fall past ten percent" {
  expect outcome(146.6, today: 160, step: 10) == (150, :fall)
  expect outcome(130.0, today: 135, step: 15) == (135, :fall)
}

test "a fall is rounded down to ten steps, and to no fewer" {
  expect outcome(155.5, today: 165, step: 15) == (150, none)
  expect outcome(146.6, today: each(147, 150), step: 15) == (146, none)
  expect outcome(130.0, today: 131, step: 15) == (130, none)
}

test "a rise, a capped fall or a fall that needs no rounding may end under ten steps" {
  expect outcome(143.0, today: 131, step: 15) == (135, none)
  expect outcome(130.0, today: each(140, 150), step: 15) == (135, :fall)
  expect outcome(135.5, today: 150, step: 15) == (135, none)
}

test "under ten steps, one step is too big a change" {
  expect outcome(500.0, today: 135, step: 15) == (135, :rise)
  expect outcome(0.0, today: 45, step: 5) == (45, :fall)
  expect outcome(500.0, today: 50, step: 5) == (55, :rise)
}

test "with no step within ten percent, the setting is in whole minutes" {
  expect outcome(500.0, today: 20, step: 15) == (22, :rise)
  expect outcome(0.0, today: 20, step: 15) == (18, :fall)
  expect outcome(19.5, today: 20, step: 15) == (19, none)
  expect outcome(500.0, today: 3, step: 5) == (3, :rise)
}

test "rounding to a step doesn't move the pump away from the wanted rate" {
  expect outcome(each(146.0, 146.6), today: 146, step: 5) == (146, none)
  expect outcome(500.0, today: 48, step: 15) == (52, :rise)
  expect outcome(0.0, today: 42, step: 15) == (38, :fall)
}

test "a setting that isn't rounded says why, and is in steps of a minute" {
  (wanted, today, unrounded, step): (Rate, Minutes, Unrounded?, Int) = each(
    (155.5, 165, none, 15),
    (146.6, 150, :would_strand, 1),
    (500.0, 20, :no_step_fits, 1),
    (146.6, 146, :no_step_fits, 1),
  )

  setting = step_toward(wanted, today, 15)
  expect setting.unrounded == unrounded and setting.step(15) == step
}
