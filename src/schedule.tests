import ./model { Age, Sample }
import ./pump { Minutes, TimerStep }
import ./readings { Amount, Positive }
import ./samples { running, schedule_from, typical }

fn Schedule.minutes(self) -> List<Minutes> { @days.map(day => day.minutes) }
fn Schedule.caps(self) -> List<pump.Cap?> { @days.map(day => day.cap) }

test "a rising schedule is capped until it reaches the needed minutes" {
  rising = schedule_from(typical, 10, 3)
  expect rising.minutes() == [132, 145, 146] and rising.caps() == [:rise, :rise, none]
  expect rising.is_capped() and rising.volume() == 423.0
}

test "a falling schedule is rounded from each day before" {
  falling = schedule_from(typical, 20, 7)
  expect falling.minutes() == [108, 98, 89, 81, 73, 66, 66] and falling.volume() == 581.0
  expect falling.caps() == [:fall, :fall, :fall, :fall, :fall, none, none]
  expect schedule_from(typical, 20, 3).minutes() == [108, 98, 89]
  expect schedule_from(typical, 20, 3).days_until_uncapped() == 6
}

test "a schedule that's on target isn't capped" {
  steady = schedule_from(running(146), 10, 3)
  expect steady.minutes() == [146, 146, 146] and not steady.is_capped()
}

test "steps are never uncapped if the pump is stuck, or the day is too short" {
  expect schedule_from(running(5), 10, 3).minutes() == [5, 5, 5]
  expect schedule_from(running(each(0, 5, 9)), 10, 3).days_until_uncapped() is none
  expect schedule_from(typical, 1, 3).days_until_uncapped() is none
  expect schedule_from(typical, 121, 3).days_until_uncapped() is none
}

test "a step that reaches the needed minutes is uncapped the day after, without moving" {
  expect schedule_from(running(133), 10, 2).minutes() == [146, 146]
  expect schedule_from(running(133), 10, 2).days_until_uncapped() == 2
}

test "each day is in the timer's steps, once the pump can reach one" {
  rising = schedule_from(typical, 10, 3, step: 5)
  expect rising.minutes() == [130, 140, 145] and rising.caps() == [:rise, :rise, none]
  expect schedule_from(typical, 20, 5, step: 10).minutes() == [110, 100, 90, 90, 90]
  expect schedule_from(typical, 20, 5, step: 10).days_until_uncapped() is none
  expect schedule_from(running(48), 10, 4, step: 15).minutes() == [52, 57, 60, 60]
}

test "even the longest climb or fall ends well within the calendar's spare year" {
  targets: List<Positive> = [1.1, 1.11, 10, 70, 121]
  step: TimerStep = each(1, 5, 10, 15)
  for minutes in 0..=1440 {
    for target_age in targets {
      if schedule_from(running(minutes), target_age, 2, step).days_until_uncapped() is some(count) {
        expect count <= 70
      }
    }
  }
}

test "schedules match an exact model" (now: Sample, target: Age, length: Length) {
  step: TimerStep = each(1, 5, 10, 15)
  complete = Sample { ..now, effluent: 10 }
  made = schedule_from(complete.entry(), Amount(target), length, step)
  expected = model.steps([complete], complete, target, step, 30)
  expect made.days.map(day => model.Outcome {
    minutes: day.minutes,
    is_capped: day.cap is not none,
  }) == expected[..length]

  expect made.days_until_uncapped()
    == expected.find_where(day => not day.is_capped).map(at => at + 1)
}
