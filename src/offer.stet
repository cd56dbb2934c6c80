// Works out the minutes to offer a new day for its accepted plan. A plan assumes the pump flow of
// the day before, so at another flow the offer is for the plan's volume.
import ./pump { Minutes, TimerStep }
import ./readings { Positive, Pumping }

// `planned` is what was accepted, at the day before's flow, and `minutes` is what's offered at
// `flow`.
pub data Offer { planned: Minutes, day_before: Pumping, flow: Positive, minutes: Minutes? }

pub fn Offer.new(flow: Positive, planned: Minutes, day_before: Pumping, step: TimerStep) -> Offer {
  Offer { planned, day_before, flow, minutes: minutes_at(flow, planned, day_before, step) }
}

// Returns the minutes that carry out a plan at this pump flow, or none if no minutes waste within
// ten percent of the day before. They waste no more than the plan, unless that's too big a fall. At
// a changed flow they're in the timer's steps, unless no step is within ten percent, or they'd be
// under ten steps.
pub fn minutes_at(
  pump_flow: Positive,
  planned: Minutes,
  day_before: Pumping,
  timer_step: TimerStep,
) -> Minutes? {
  claim never panics

  // There are minutes whenever any are within ten percent, and they're within it.
  claim if result is some(offered) { is_safe(offered, pump_flow, day_before) }
  claim every other in 0..=1440 {
    if is_safe(other, pump_flow, day_before) { result is not none }
  }

  // At a changed flow, they're a whole step whenever a safe one of ten steps or more is within the
  // plan's volume, or is the fewest that's safe.
  spec volume = day_before.flow.units * planned
  spec is_stepped = pump_flow != day_before.flow and any other in 10 * timer_step..=1440 {
    other % timer_step == 0
      and is_safe(other, pump_flow, day_before)
      and (other * pump_flow.units <= volume
        or not is_safe(other - timer_step, pump_flow, day_before))
  }

  claim if is_stepped and result is some(offered) { offered % timer_step == 0 }

  // No such safe minutes are closer to the plan from below, and it's only passed by the fewest.
  claim every other in 0..=1440 {
    if result is some(offered)
        and is_safe(other, pump_flow, day_before)
        and (other % timer_step == 0 or not is_stepped) {
      (other <= offered or other * pump_flow.units > volume)
        and (other >= offered or offered * pump_flow.units <= volume)
    }
  }

  // At the same flow, a plan keeps its own minutes.
  claim if pump_flow == day_before.flow and readings.is_near(planned, day_before.minutes) {
    result == planned
  }

  flow = i128(pump_flow.units)
  flow_before = i128(day_before.flow.units)
  wasted_before = flow_before * day_before.minutes
  fewest = (9 * wasted_before + 10 * flow - 1) / (10 * flow)  // rounded up
  most = min(11 * wasted_before / (10 * flow), pump.minutes_per_day)
  if fewest > most { return none }

  exact = Int((flow_before * planned / flow).clamp(fewest, most))
  if pump_flow == day_before.flow { return exact }

  prove every other in 0..=1440 {
    is_safe(other, pump_flow, day_before) == (fewest <= other <= most)
  }

  spec below = exact - exact % timer_step
  prove every other in 0..=1440 {
    other % timer_step != 0 or other <= below or other >= below + timer_step
  }

  stepped = pump.round_to_step(exact, timer_step, Int(fewest), Int(most)) else return exact

  // Where one step is over ten percent, rounding to it could undo the whole plan.
  if stepped < pump.fewest_movable(timer_step) { exact } else { stepped }
}

// The timer's step never does an offer a harm that whole minutes wouldn't.
pub proof fn step_spares_the_offer(
  pump_flow: Positive,
  planned: Minutes,
  day_before: Pumping,
  timer_step: TimerStep,
) {
  // It doesn't turn an accepted cut into a rise, or even into no change.
  claim if planned < day_before.minutes
      and minutes_at(pump_flow, planned, day_before, timer_step) is some(offered)
      and minutes_at(pump_flow, planned, day_before, 1) != offered {
    pump_flow.units * offered < day_before.wasting()
  }

  // It doesn't cut the pump to minutes from which no plan can raise it.
  claim if minutes_at(pump_flow, planned, day_before, timer_step) is some(offered)
      and minutes_at(pump_flow, planned, day_before, 1) is some(whole)
      and offered < whole {
    pump.can_be_raised(offered, timer_step)
  }
}

// Whether these minutes, at this flow, waste within ten percent of the day before.
pub spec fn is_safe(minutes: Int, pump_flow: Positive, day_before: Pumping) -> Bool {
  readings.is_near(pump_flow.units * minutes, day_before.wasting())
}
