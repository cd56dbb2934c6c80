// Limits how fast the wasting rate may change, and rounds minutes to the step of the pump's timer.
//
// The pump's flow is the same tomorrow as today, so the volume that it wastes is in proportion to
// the time that it runs. Rates are therefore measured here in minutes of pumping a day.

pub const minutes_per_day = 1440

pub type Minutes = Int where 0 <= it <= minutes_per_day

// The minutes in one click of the pump's timer.
pub type TimerStep = Int where it is 1 | 5 | 10 | 15

// A rate before it's rounded. It may be far more than a day holds.
pub type Rate = F64 where it >= 0.0

// The limit that kept a plan from the rate that was wanted.
pub type Cap = rise | fall | whole_day

// Why a setting is left in whole minutes that the timer can't be set to.
pub type Unrounded =
  | no_step_fits  // Rounding would break the ten percent, or move away from the wanted rate.
  | would_strand  // Rounding would take a fall to where no plan can raise the pump.

pub data Setting { capped_rate: F64, minutes: Minutes, cap: Cap?, unrounded: Unrounded? = none }

// Returns the step that this setting was worked out in: the timer's, or else a minute.
pub fn Setting.step(self, timer_step: TimerStep) -> TimerStep {
  if @unrounded is none { timer_step } else { 1 }
}

pub fn is_on_step(minutes: Minutes, step: TimerStep) -> Bool { minutes % step == 0 }

// Returns the fewest minutes that one step can change. Under these, it's over ten percent.
pub fn fewest_movable(step: TimerStep) -> Minutes { 10 * step }

// Rounds down to a step, or up if that would be under `fewest`. Returns none if that in turn would
// be over `most`.
pub fn round_to_step(
  minutes: Minutes,
  step: TimerStep,
  fewest: Minutes,
  most: Minutes,
) -> Minutes? {
  below = minutes - minutes % step
  above = below + step
  if below >= fewest { below } else if above <= most { above } else { none }
}

// Returns the setting for tomorrow, in whole steps of the timer. If rounding to a step would break
// the ten percent, move away from the wanted rate or take a fall under ten steps, it's in whole
// minutes instead.
pub fn step_toward(wanted: Rate, today: Minutes, timer_step: TimerStep) -> Setting {
  claim never panics

  // A step of 1 changes nothing.
  claim if timer_step == 1 { identical(result, to_the_minute(wanted, today)) }

  // Rounding to a step never changes the rate by more than ten percent.
  claim 90 * today <= 100 * result.minutes <= 110 * today

  // It gives a reason for not rounding just when the timer can't be set to it.
  claim (result.unrounded is none) == (result.minutes % timer_step == 0)

  // A fall that would be rounded down, with no cap, to under ten steps is left as a step of 1 has
  // it.
  spec whole = to_the_minute(wanted, today).minutes
  spec rounded = whole / timer_step * timer_step
  claim (result.unrounded == :would_strand)
    == (rounded < whole < today and rounded < 10 * timer_step and 90 * today <= 100 * rounded)
  claim if result.unrounded == :would_strand { result.minutes == whole and result.cap is none }

  // Otherwise the timer can be set to it, if it could be set to today's or to any minutes that
  // would do.
  claim if today % timer_step == 0 and result.unrounded != :would_strand {
    result.minutes % timer_step == 0
  }

  claim every other in 0..=1440 {
    if result.unrounded != :would_strand
        and other % timer_step == 0
        and 90 * today <= 100 * other <= 110 * today
        and if wanted < F64(today) {
          other <= today
        } else {
          today <= other and F64(other) <= wanted
        } {
      result.minutes % timer_step == 0
    }
  }

  // Rounding never wastes more than the capped rate, and gives up less than a step.
  spec step = if result.minutes % timer_step == 0 { Int(timer_step) } else { 1 }
  claim F64(result.minutes) <= result.capped_rate < F64(result.minutes + step)

  // The pump never moves away from the wanted rate, or a whole step past it.
  claim if wanted >= F64(today) { today <= result.minutes and F64(result.minutes) <= wanted }
  claim if wanted <= F64(today) {
    result.minutes <= today and wanted < F64(result.minutes + step)
  }

  // Rounding down isn't a cap. Any cap's reason is true: one more step would break that limit.
  claim result.cap == to_the_minute(wanted, today).cap or wanted < F64(result.minutes)
  claim match result.cap {
    none => result.capped_rate == wanted
    some(:rise) => result.capped_rate < wanted and 100 * (result.minutes + step) > 110 * today
    some(:fall) => result.capped_rate > wanted and 100 * (result.minutes - step) < 90 * today
    some(:whole_day) => result.capped_rate < wanted and result.minutes == 1440
  }

  exact = to_the_minute(wanted, today)
  if is_on_step(exact.minutes, timer_step) { return exact }

  // A rise isn't rounded to below today's minutes, and nothing is rounded up to above them.
  is_fall = wanted < F64(today)
  fewest = if is_fall { today - today / 10 } else { today }
  stepped = round_to_step(exact.minutes, timer_step, fewest, most: today)
    else return Setting { ..exact, unrounded: :no_step_fits }

  // The step above wastes more than is wanted, so it's a cap.
  if stepped > exact.minutes { return capped(stepped, :fall) }
  if is_fall and stepped < fewest_movable(timer_step) {
    return Setting { ..exact, unrounded: :would_strand }
  }

  Setting { ..exact, minutes: stepped }
}

// Rounding down to the timer's step never cuts the pump to minutes from which no plan can raise it.
pub proof fn step_never_strands(wanted: Rate, today: Minutes, timer_step: TimerStep) {
  spec planned = step_toward(wanted, today, timer_step).minutes
  claim if planned < today and planned < step_toward(wanted, today, 1).minutes {
    can_be_raised(planned, timer_step)
  }
}

// Whether a plan can raise the pump from these minutes, if the target needs all that it can get.
pub spec fn can_be_raised(minutes: Minutes, timer_step: TimerStep) -> Bool {
  step_toward(1440.0, minutes, timer_step).minutes > minutes
}

// Returns the whole minutes that come as close to the wanted rate as the limits allow.
fn to_the_minute(wanted: Rate, today: Minutes) -> Setting {
  claim never panics

  // The rate never changes by more than ten percent, even after rounding.
  claim 90 * today <= 100 * result.minutes <= 110 * today

  // Rounding never wastes more than the capped rate, and gives up less than a minute.
  claim F64(result.minutes) <= result.capped_rate < F64(result.minutes + 1)

  // The pump never moves away from the wanted rate, or a whole minute past it.
  claim if wanted >= F64(today) { today <= result.minutes and F64(result.minutes) <= wanted }
  claim if wanted <= F64(today) { result.minutes <= today and wanted < F64(result.minutes + 1) }

  // There's a cap just when the rate isn't the wanted one, and its reason is true: one more minute
  // toward the wanted rate would break that limit.
  claim match result.cap {
    none => result.capped_rate == wanted
    some(:rise) => result.capped_rate < wanted and 100 * (result.minutes + 1) > 110 * today
    some(:fall) => result.capped_rate > wanted and 100 * (result.minutes - 1) < 90 * today
    some(:whole_day) => result.capped_rate < wanted and result.minutes == 1440
  }

  // The limits are whole minutes, so that rounding a rate down can't take it outside them.
  change = today / 10
  fewest = today - change
  most = min(today + change, minutes_per_day)

  if wanted < F64(fewest) { return capped(fewest, :fall) }
  if wanted > F64(most) {
    return capped(most, if most == minutes_per_day { :whole_day } else { :rise })
  }

  minutes = wanted.to_int(fewest, most) else panic("the rate is between the limits")
  Setting { capped_rate: wanted, minutes, cap: none }
}

fn capped(minutes: Minutes, cap: Cap) -> Setting {
  Setting { capped_rate: F64(minutes), minutes, cap }
}
