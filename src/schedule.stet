// Carries tomorrow's plan on for several days, for when nobody will be there to enter readings.
import ./plan { Plan }
import ./pump { Setting }

pub type Length = Int where 2 <= it <= 7

// `days` starts with tomorrow.
pub type Schedule { pub readonly plan: Plan, pub readonly days: List<Setting> }
  claim 2 <= @days.size <= 7

  // The first day is the plan, and each later one steps toward the same needed minutes.
  claim identical(@days[0], @plan.setting)
  claim every at in 1..@days.size {
    identical(@days[at], pump.step_toward(@plan.wanted, @days[at - 1].minutes, @plan.timer_step))
  }

pub fn Schedule.new(plan: Plan, length: Length) -> Schedule {
  claim identical(result.plan, plan) and result.days.size == length

  var days: List<Setting> = [plan.setting]
  for at in 1..length {
    days.push(pump.step_toward(plan.wanted, days[at - 1].minutes, plan.timer_step))
  }

  Schedule { plan, days }
}

pub fn Schedule.is_capped(self) -> Bool { @days.any(day => day.cap is not none) }

// Returns the m³ that all its days waste, at today's pump flow.
pub fn Schedule.volume(self) -> F64 {
  @plan.today.pumping().volume_in(F64(@days.sum(day => Int(day.minutes))))
}

// Returns how many days after today such steps are first uncapped, or none if they never are.
pub fn Schedule.days_until_uncapped(self) -> Int? {
  var day = @plan.setting, count = 1
  while day.cap is not none {
    next = pump.step_toward(@plan.wanted, day.minutes, @plan.timer_step)

    // A capped step that doesn't move the pump would be repeated forever.
    if next.cap is not none and next.minutes == day.minutes { return none }
    day = next
    count += 1
  }

  count
}
