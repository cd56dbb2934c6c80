// Values that several modules' tests start from.
import time { Date }
import ./calendar { Today }
import ./plan { Plan }
import ./pump { Minutes, TimerStep }
import ./readings { Entry, Positive }
import ./schedule { Length, Schedule }

// The basin holds 12,000 kg of solids. Each day 100 kg leave in the effluent and 900 kg are wasted,
// at 7.5 kg a minute, so the sludge is 12 days old.
pub const typical = Entry {
  volume: 4000,
  mixed_liquor: 3000,
  return_solids: 7500,
  effluent_solids: 10,
  effluent_flow: 10_000,
  pump_flow: 60,
  pump_minutes: 120,
}

pub fn running(pump_minutes: Minutes) -> Entry { Entry { ..typical, pump_minutes } }

// Returns the plan of a basin that has just this one entry.
pub fn plan_from(entry: Entry, target_age: Positive, step: TimerStep = 1) -> Plan {
  plan.for_tomorrow([entry], entry, target_age, step) else panic("the day is complete")
}

pub fn schedule_from(
  entry: Entry,
  target_age: Positive,
  length: Length,
  step: TimerStep = 1,
) -> Schedule {
  Schedule(plan_from(entry, target_age, step), length)
}

pub const today: Today = Date { year: 2027, month: 1, day: 4 }

pub fn days_ago(days: Int) -> Date { today.plus_days(-days) else panic("that's a date") }
