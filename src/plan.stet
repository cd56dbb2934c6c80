// Works out the sludge age, and the pump minutes that move it toward its target.
//
// Solids are in grams throughout, since a m³ at 1 mg/L holds one gram.
import ./pump { Minutes, Rate, Setting, TimerStep }
import ./readings { Average, Entry, Positive, Pumping, Readings }

pub type Plan {
  pub readonly today: Entry,
  pub readonly average: Average,
  pub readonly target_age: Positive,  // in days
  pub readonly timer_step: TimerStep,
  pub readonly wanted: Rate,
  pub readonly setting: Setting,
}
  // No plan changes the wasting by more than ten percent, or wastes more than its capped rate.
  claim 90 * @today.pump_minutes <= 100 * @setting.minutes <= 110 * @today.pump_minutes
  claim F64(@setting.minutes) <= @setting.capped_rate

  // Every plan heads for the minutes that its own target, average and pump need.
  claim identical(@wanted, minutes_needed(@target_age, @average.readings, @today.pump_flow))
  claim identical(@setting, pump.step_toward(@wanted, @today.pump_minutes, @timer_step))

// README.md's formula for the sludge age, solved for the pump's minutes.
spec fn minutes_needed(age: Positive, mean: Readings, pump_flow: Positive) -> F64 {
  may_leave = mean.volume * mean.mixed_liquor / F64(age)
  to_waste = may_leave - mean.effluent_flow * mean.effluent_solids
  (max(to_waste / mean.return_solids, 0.0) / (F64(pump_flow) / 60.0)).round_to(9)
}

// Plans tomorrow from the week's entries, or returns none if none of them can be averaged. Today's
// entry gives the rate to start from, even if it's left out of the average.
pub fn for_tomorrow(
  week: [Entry],
  today: Entry,
  target_age: Positive,
  timer_step: TimerStep,
) -> Plan? {
  claim (result is none) == (readings.average(week) is none)
  claim if result is some(plan) {
    readings.average(week) is some(mean) and identical(plan.average, mean)
  }

  claim if result is some(plan) {
    plan.today == today and plan.target_age == target_age and plan.timer_step == timer_step
  }

  average = try readings.average(week)
  waste_flow = max(waste_flow_for(target_age, average.readings), 0.0)

  // Float error mustn't turn 120 minutes into 119.99999999999999, which would round down to 119.
  wanted = (waste_flow / today.pumping().volume_in(1.0)).round_to(9)
  setting = pump.step_toward(wanted, today.pump_minutes, timer_step)
  Plan { today, average, target_age, timer_step, wanted, setting }
}

// Returns the minutes that carry out a plan at this pump flow, or none if no minutes waste within
// ten percent of the day before. They waste no more than the plan, unless that's too big a fall. At
// a changed flow they're in the timer's steps, unless no step is within ten percent, or they'd be
// under ten steps.
pub fn minutes_at(
  pump_flow: Positive,
  planned: Minutes,
  day_before: Pumping,
  timer_step: TimerStep,
) -> Minutes? {
  claim never panics

  // There are minutes whenever any are within ten percent, and they're within it.
  claim if result is some(offered) { is_safe(offered, pump_flow, day_before) }
  claim every other in 0..=1440 {
    if is_safe(other, pump_flow, day_before) { result is not none }
  }

  // At a changed flow, they're a whole step whenever a safe one of ten steps or more is within the
  // plan's volume, or is the fewest that's safe.
  spec volume = day_before.flow.units * planned
  spec is_stepped = pump_flow != day_before.flow and any other in 10 * timer_step..=1440 {
    other % timer_step == 0
      and is_safe(other, pump_flow, day_before)
      and (other * pump_flow.units <= volume
        or not is_safe(other - timer_step, pump_flow, day_before))
  }

  claim if is_stepped and result is some(offered) { offered % timer_step == 0 }

  // No such safe minutes are closer to the plan from below, and it's only passed by the fewest.
  claim every other in 0..=1440 {
    if result is some(offered)
        and is_safe(other, pump_flow, day_before)
        and (other % timer_step == 0 or not is_stepped) {
      (other <= offered or other * pump_flow.units > volume)
        and (other >= offered or offered * pump_flow.units <= volume)
    }
  }

  // At the same flow, a plan keeps its own minutes.
  claim if pump_flow == day_before.flow and readings.is_near(planned, day_before.minutes) {
    result == planned
  }

  flow = i128(pump_flow.units)
  flow_before = i128(day_before.flow.units)
  wasted_before = flow_before * day_before.minutes
  fewest = (9 * wasted_before + 10 * flow - 1) / (10 * flow)  // rounded up
  most = min(11 * wasted_before / (10 * flow), pump.minutes_per_day)
  if fewest > most { return none }

  exact = Int((flow_before * planned / flow).clamp(fewest, most))
  if pump_flow == day_before.flow { return exact }

  below = exact - exact % timer_step
  above = below + timer_step
  prove every other in 0..=1440 {
    is_safe(other, pump_flow, day_before) == (fewest <= other <= most)
  }

  prove every other in 0..=1440 { other % timer_step != 0 or other <= below or other >= above }
  stepped = if below >= fewest { below } else if above <= most { above } else { exact }

  // Under ten steps, one step is over ten percent, so rounding to it could undo the whole plan.
  if stepped < 10 * timer_step { exact } else { stepped }
}

// The timer's step never does an offer a harm that whole minutes wouldn't.
pub proof fn step_spares_the_offer(
  pump_flow: Positive,
  planned: Minutes,
  day_before: Pumping,
  timer_step: TimerStep,
) {
  // It doesn't turn an accepted cut into a rise, or even into no change.
  claim if planned < day_before.minutes
      and minutes_at(pump_flow, planned, day_before, timer_step) is some(offered)
      and minutes_at(pump_flow, planned, day_before, 1) != offered {
    pump_flow.units * offered < day_before.wasting()
  }

  // It doesn't cut the pump to minutes from which no plan can raise it.
  claim if minutes_at(pump_flow, planned, day_before, timer_step) is some(offered)
      and minutes_at(pump_flow, planned, day_before, 1) is some(whole)
      and offered < whole {
    pump.can_be_raised(offered, timer_step)
  }
}

// Whether these minutes, at this flow, waste within ten percent of the day before.
pub spec fn is_safe(minutes: Int, pump_flow: Positive, day_before: Pumping) -> Bool {
  readings.is_near(pump_flow.units * minutes, day_before.wasting())
}

// Returns the sludge age in days, or none if no solids leave the basin.
pub fn Plan.sludge_age(self) -> F64? {
  mean = @average.readings
  leaving = mean.waste_flow * mean.return_solids + lost_in_effluent(mean)
  if leaving == 0.0 { none } else { held_in_basin(mean) / leaving }
}

// Whether the effluent alone carries off too much for the sludge to reach its target age.
pub fn Plan.is_out_of_reach(self) -> Bool { waste_flow_for(@target_age, @average.readings) < 0.0 }

// Returns the m³ a day of wasting at which the sludge would have this age.
fn waste_flow_for(age: Positive, mean: Readings) -> F64 {
  (held_in_basin(mean) / F64(age) - lost_in_effluent(mean)) / mean.return_solids
}

fn held_in_basin(mean: Readings) -> F64 { mean.volume * mean.mixed_liquor }
fn lost_in_effluent(mean: Readings) -> F64 { mean.effluent_flow * mean.effluent_solids }
