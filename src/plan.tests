import ./readings { Amount }
import ./samples { plan_from, running, typical }

test "the sludge age counts what's wasted and what's lost in the effluent" {
  expect plan_from(typical, 10).sludge_age() == 12.0
  expect plan_from(running(0), 10).sludge_age() == 120.0
  expect plan_from(Entry { ..typical, pump_minutes: 0, effluent_flow: 0 }, 10).sludge_age() is none
}

test "old sludge is wasted faster, and young sludge more slowly" {
  expect plan_from(typical, 11.5).setting.minutes == 125
  expect plan_from(typical, 12).setting.minutes == 120
  expect plan_from(typical, 12.5).setting.minutes == 114
  expect plan_from(typical, 1).setting == Setting { capped_rate: 132.0, minutes: 132, cap: :rise }
  expect plan_from(typical, 50).setting == Setting { capped_rate: 108.0, minutes: 108, cap: :fall }
}

test "a target that the effluent rules out lowers the wasting by only ten percent" {
  plan = plan_from(typical, 121)
  expect plan.is_out_of_reach() and plan.wanted == 0.0 and plan.setting.minutes == 108
  expect not plan_from(typical, 120).is_out_of_reach()
}

test "a day that's left out of the average still sets the rate to start from" {
  today = Entry { ..typical, mixed_liquor: none, pump_flow: 30, pump_minutes: 200 }
  plan = for_tomorrow([typical, today], today, 12, 1) else panic("one day is complete")
  expect plan.wanted == 240.0 and plan.setting.minutes == 220
  expect for_tomorrow([today], today, 12, 1) is none
}

test "a basin that's exactly on target keeps its minutes" {
  for tenths in 1..=300 {
    for minutes in [7, 95, 333, 1440] {
      // It holds ten times what leaves in a day.
      today = Entry {
        ..typical,
        volume: Amount.units(500 * tenths * minutes / 10 + 100_000),
        mixed_liquor: 2000,
        return_solids: 6000,
        effluent_solids: 2,
        pump_flow: Amount.units(100 * tenths),
        pump_minutes: minutes,
      }

      expect plan_from(today, 10).setting
        == Setting { capped_rate: F64(minutes), minutes, cap: none }
    }
  }
}

test "following the plans brings the sludge age to its target" {
  var today = running(each(10, 1440)), week = List<Entry>()
  for _ in 0..60 {
    week.push(today)
    plan = for_tomorrow(week.last_items(7), today, 12, 1) else panic("the days are complete")
    today.pump_minutes = plan.setting.minutes
  }

  expect for_tomorrow(week.last_items(7), today, 12, 1)?.sludge_age() == 12.0
}

test "any readings give a plan whose numbers are finite" (
  week: List<Entry>,
  today: Entry,
  target_age: Positive,
  timer_step: TimerStep,
) {
  plan = for_tomorrow(week, today, target_age, timer_step) else return
  expect plan.wanted.is_finite()
  if plan.sludge_age() is some(age) { expect age.is_finite() and age > 0.0 }
}

test "the largest and smallest readings give a plan" {
  least: Positive = 0.001
  most: Positive = Amount.units(Int.max_value())
  today = Entry {
    volume: each(least, most),
    mixed_liquor: each(least, most),
    return_solids: each(least, most),
    effluent_solids: each(least, most),
    effluent_flow: each(least, most),
    pump_flow: each(least, most),
    pump_minutes: 1440,
  }

  expect plan_from(today, each(least, most)).wanted.is_finite()
}
