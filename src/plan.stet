// Works out the sludge age, and the pump minutes that move it toward its target.
//
// Solids are in grams throughout, since a m³ at 1 mg/L holds one gram.
import ./pump { Minutes, Rate, Setting, TimerStep }
import ./readings { Average, Entry, Positive, Readings }

pub type Plan {
  pub readonly today: Entry,
  pub readonly average: Average,
  pub readonly target_age: Positive,  // in days
  pub readonly timer_step: TimerStep,
  pub readonly wanted: Rate,
  pub readonly setting: Setting,
}
  // No plan changes the wasting by more than ten percent, or wastes more than its capped rate.
  claim 90 * @today.pump_minutes <= 100 * @setting.minutes <= 110 * @today.pump_minutes
  claim F64(@setting.minutes) <= @setting.capped_rate

  // Every plan heads for the minutes that its own target, average and pump need.
  claim identical(@wanted, minutes_needed(@target_age, @average.readings, @today.pump_flow))
  claim identical(@setting, pump.step_toward(@wanted, @today.pump_minutes, @timer_step))

// README.md's formula for the sludge age, solved for the pump's minutes.
spec fn minutes_needed(age: Positive, mean: Readings, pump_flow: Positive) -> F64 {
  may_leave = mean.volume * mean.mixed_liquor / F64(age)
  to_waste = may_leave - mean.effluent_flow * mean.effluent_solids
  (max(to_waste / mean.return_solids, 0.0) / (F64(pump_flow) / 60.0)).round_to(9)
}

// Plans tomorrow from the week's entries, or returns none if none of them can be averaged. Today's
// entry gives the rate to start from, even if it's left out of the average.
pub fn for_tomorrow(
  week: [Entry],
  today: Entry,
  target_age: Positive,
  timer_step: TimerStep,
) -> Plan? {
  claim (result is none) == (readings.average(week) is none)
  claim if result is some(plan) {
    readings.average(week) is some(mean) and identical(plan.average, mean)
  }

  claim if result is some(plan) {
    plan.today == today and plan.target_age == target_age and plan.timer_step == timer_step
  }

  average = try readings.average(week)
  waste_flow = max(waste_flow_for(target_age, average.readings), 0.0)

  // Float error mustn't turn 120 minutes into 119.99999999999999, which would round down to 119.
  wanted = (waste_flow / today.pumping().volume_in(1.0)).round_to(9)
  setting = pump.step_toward(wanted, today.pump_minutes, timer_step)
  Plan { today, average, target_age, timer_step, wanted, setting }
}

// Returns the sludge age in days, or none if no solids leave the basin.
pub fn Plan.sludge_age(self) -> F64? {
  mean = @average.readings
  leaving = mean.waste_flow * mean.return_solids + lost_in_effluent(mean)
  if leaving == 0.0 { none } else { held_in_basin(mean) / leaving }
}

// Whether the effluent alone carries off too much for the sludge to reach its target age.
pub fn Plan.is_out_of_reach(self) -> Bool { waste_flow_for(@target_age, @average.readings) < 0.0 }

// Returns the m³ a day of wasting at which the sludge would have this age.
fn waste_flow_for(age: Positive, mean: Readings) -> F64 {
  (held_in_basin(mean) / F64(age) - lost_in_effluent(mean)) / mean.return_solids
}

fn held_in_basin(mean: Readings) -> F64 { mean.volume * mean.mixed_liquor }
fn lost_in_effluent(mean: Readings) -> F64 { mean.effluent_flow * mean.effluent_solids }
