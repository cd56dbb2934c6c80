// A model of a plan that works in exact integers, and tries every number of minutes. Its readings
// are near the typical ones, so that many of its plans aren't capped.
import ./readings { Amount, Entry, Pumping }

pub type Percent = Int where 85 <= it <= 115
pub type Age = Int where 8 <= it <= 16
pub type Running = Int where 90 <= it <= 150
pub type Effluent = Int where -1 <= it <= 20

pub data Sample {
  volume: Percent,
  mixed: Percent,
  returned: Percent,
  effluent: Effluent,
  flow: Percent,
  pump: Percent,
  minutes: Running,
}

pub fn Sample.entry(self) -> Entry {
  Entry {
    volume: Amount(40 * @volume),
    mixed_liquor: Amount(30 * @mixed),
    return_solids: Amount(75 * @returned),
    effluent_solids: Amount(@effluent),
    effluent_flow: Amount(100 * @flow),
    pump_flow: Amount.units(600 * @pump),
    pump_minutes: @minutes,
  }
}

// Returns the hundredths of a m³ that the day wastes.
pub fn Sample.wasted(self) -> Int { @pump * @minutes }

pub data Outcome { minutes: Int, is_capped: Bool }

pub fn plan(used: [Sample], now: Sample, target: Int, timer_step: Int) -> Outcome {
  step(used, now, target, timer_step, now.minutes)
}

// Returns this many days of a schedule.
pub fn steps(
  used: [Sample],
  now: Sample,
  target: Int,
  timer_step: Int,
  count: Int,
) -> List<Outcome> {
  var days = List<Outcome>()
  for _ in 0..count {
    days.push(step(used, now, target, timer_step, days.last()?.minutes else now.minutes))
  }

  days
}

// Picks the most minutes within ten percent of the day before's that leave the sludge no younger
// than the target, or else the fewest. It tries the timer's steps first, apart from those on the
// wrong side of the day before's minutes, and those that overshoot a rise. If it picks an uncapped
// fall to under ten steps, it starts again with a step of 1.
fn step(used: [Sample], now: Sample, target: Int, timer_step: Int, before: Int) -> Outcome {
  n = used.size
  held = used.sum(day => 40 * day.volume) * used.sum(day => 30 * day.mixed)
  lost = used.sum(day => 100 * day.flow) * used.sum(day => day.effluent)
  returned = used.sum(day => 75 * day.returned)

  var allowed = List<Int>()
  for minutes in 0..=1440 {
    if 9 * before <= 10 * minutes <= 11 * before { allowed.push(minutes) }
  }

  // Both are multiplied by 100 n², and the pump moves `now.pump` hundredths of a m³ a minute.
  to_waste = 100 * (held - target * lost)
  per_minute = target * now.pump * returned * n
  settable = allowed.filter(
    minutes => minutes % timer_step == 0
      and if to_waste < before * per_minute {
        minutes <= before
      } else {
        minutes >= before and minutes * per_minute <= to_waste
      }
  )

  choices = if settable.is_empty() { allowed } else { settable }
  picked = choices.last_where(minutes => minutes * per_minute <= to_waste) else choices[0]
  is_capped =
    allowed.all(minutes => minutes * per_minute < to_waste) or picked * per_minute > to_waste
  if timer_step > 1 and not is_capped and picked < before and picked < 10 * timer_step {
    return step(used, now, target, 1, before)
  }

  Outcome { minutes: picked, is_capped }
}

// Tries every number of minutes at a new flow. Of those within ten percent of the day before, it
// keeps any that the timer can be set to, if the flow has changed. Then it picks the most that
// waste no more than the plan, or else the fewest. Under ten steps, it starts again with a step
// of 1.
pub fn offer(flow: Amount, planned: Int, day_before: Pumping, timer_step: Int) -> Int? {
  before = i128(day_before.flow.units) * day_before.minutes
  wanted = i128(day_before.flow.units) * planned
  var allowed = List<Int>()
  for minutes in 0..=1440 {
    if 10 * (i128(flow.units) * minutes - before).abs() <= before { allowed.push(minutes) }
  }

  settable = allowed.filter(minutes => minutes % timer_step == 0)
  if flow != day_before.flow and not settable.is_empty() { allowed = settable }
  picked =
    allowed.last_where(minutes => i128(flow.units) * minutes <= wanted) else try allowed.first()
  if timer_step > 1 and picked < 10 * timer_step {
    offer(flow, planned, day_before, 1)
  } else {
    picked
  }
}
