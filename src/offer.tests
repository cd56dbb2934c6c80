import ./model
import ./readings { Amount }
import ./samples { typical }

test "at another flow, the minutes waste as much of the plan's volume as they can" {
  expect minutes_at(90, 132, typical.pumping(), 1) == 88
  expect minutes_at(61, 132, typical.pumping(), 1) == 129
  expect minutes_at(50, 132, typical.pumping(), 1) == 158
  expect minutes_at(60, 132, typical.pumping(), 1) == 132
  expect minutes_at(5, 132, typical.pumping(), 1) == 1440
}

test "at another flow, rounding doesn't take a fall past ten percent" {
  expect minutes_at(70, 108, typical.pumping(), 1) == 93
}

test "at another flow, the minutes are in the timer's steps, unless none is within ten percent" {
  expect minutes_at(62, 130, typical.pumping(), 5) == 125
  expect minutes_at(70, 110, typical.pumping(), 5) == 95
  expect minutes_at(5, 130, typical.pumping(), 15) == 1440
  expect minutes_at(200, 120, typical.pumping(), 15) == 36
}

test "at another flow, ten steps are offered as they are, and fewer give way to whole minutes" {
  day_before = Pumping { flow: 60, minutes: 150 }
  expect minutes_at(59, 150, day_before, 15) == 150
  expect minutes_at(61, 150, day_before, 15) == 147
  expect minutes_at(58, 135, day_before, 15) == 150
  expect minutes_at(67, 45, Pumping { flow: 60, minutes: 50 }, 5) == 41
}

test "at the same flow, a plan keeps its minutes whatever the step" (step: TimerStep) {
  expect minutes_at(60, 132, typical.pumping(), step) == 132
}

test "a pump may be too slow or too fast for any minutes" {
  expect minutes_at(4.5, 132, typical.pumping(), 1) == 1440
  expect minutes_at(4.499, 132, typical.pumping(), 1) is none
  expect minutes_at(120, 5, Pumping { flow: 60, minutes: 5 }, 1) is none
}

test "a stopped pump stays stopped at any flow" (flow: Positive, step: TimerStep) {
  expect minutes_at(flow, 0, Pumping { flow: 60, minutes: 0 }, step) == 0
}

test "the minutes at any flow match a model" (
  flow: Positive,
  planned: Minutes,
  day_before: Pumping,
  step: TimerStep,
) {
  expect minutes_at(flow, planned, day_before, step).map(count => Int(count))
    == model.offer(flow, planned, day_before, step)
}

// Flows at random seldom have any safe minutes, so these are all close enough to.
test "the minutes at a nearby flow match a model" (
  day: model.Sample,
  planned: model.Running,
  pump: model.Percent,
  step: TimerStep,
) {
  flow = Amount.units(each(100, 600, 2000) * pump)
  day_before = day.entry().pumping()
  expect minutes_at(flow, planned, day_before, step).map(count => Int(count))
    == model.offer(flow, planned, day_before, step)
}

test "the largest and smallest flows give minutes without overflow" {
  least: Positive = 0.001
  most: Positive = Amount.units(Int.max_value())
  flow = each(least, most)
  day_before = Pumping { flow: each(least, most), minutes: 1440 }
  expect minutes_at(flow, 1296, day_before, each(1, 15))
    == if flow == day_before.flow { 1296 } else { none }
}
