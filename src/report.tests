import ./readings { Positive }
import ./samples { days_ago, plan_from, running, schedule_from, today, typical }

const friday: Today = Date { year: 2027, month: 1, day: 8 }

const stuck = "Below 10 minutes a day, any change is over 10%, so no plan can move the pump.\n"

test "a plan that isn't capped gives no reason" {
  expect of_plan(plan_from(Entry { ..typical, pump_flow: 30, pump_minutes: 240 }, 12.5)) == """
      Sludge age    12.0 days, from 1 of the last 7 days
      Target age    12.5 days
      Target needs  229.3 minutes, 114.7 m³
      Today         240 minutes, 120.0 m³
      Tomorrow      229 minutes, 114.5 m³ (down 4.6%)

    """
}

test "each cap has its reason" {
  expect of_plan(plan_from(running(95), 5))
    .ends_with("104.0 m³ (up 9.5%)\nCapped: 105 minutes would be more than 10% above today's 95.\n")
  expect of_plan(plan_from(running(95), 30))
    .ends_with("86.0 m³ (down 9.5%)\nCapped: 85 minutes would be more than 10% below today's 95.\n")
  expect of_plan(plan_from(running(1400), 1))
    .ends_with("(up 2.9%)\nCapped: the pump can't run for more than 1440 minutes a day.\n")
}

test "a stopped pump stays stopped, and the plan says why" {
  expect of_plan(plan_from(Entry { ..running(0), effluent_flow: 0 }, 1)) == """
      Sludge age    unlimited, as no solids leave, from 1 of the last 7 days
      Target age    1 day
      Target needs  1600.0 minutes, 1600.0 m³
      Today         0 minutes, 0.0 m³
      Tomorrow      0 minutes, 0.0 m³ (no change)
    Capped: 1 minute would be more than 10% above today's 0.
    Below 10 minutes a day, any change is over 10%, so no plan can move the pump.

    """
}

test "only a pump under ten minutes is said to be stuck" {
  expect of_plan(plan_from(running(9), 12)).contains("no plan can move the pump")
  expect not of_plan(plan_from(running(10), 12)).contains("no plan can move the pump")
}

test "today's accepted plan is listed beside tomorrow's" {
  var basin = Basin("North", 5)
  for (ago, count) in [(1, 100), (0, 120)] {
    date: Today = days_ago(ago)
    basin.record(date, running(count))
    basin.accept(date, basin.plan_tomorrow(date))
  }

  expect of_accepted(basin, today) == """
    The accepted plan for 2027-01-04 is 110 minutes.
    The accepted plan for 2027-01-05 is 132 minutes.

    """
}

test "a target that can't be reached is pointed out" {
  expect of_plan(plan_from(typical, 121)).ends_with("to reach the target, even with no wasting.\n")
}

test "the week shows which days are used" {
  var basin = Basin("North", 12)
  basin.record(days_ago(4), Entry { ..typical, mixed_liquor: 3105, effluent_solids: 7.2 })
  basin.record(days_ago(2), Entry { ..typical, return_solids: none })
  basin.record(days_ago(1), Entry { ..typical, effluent_solids: 0 })
  basin.record(today, running(125))
  expect of_week(basin, today) == """
                Volume   Mixed  Return  Effl.  Effl.  Pump  Pump  Waste
    Date            m³    mg/L    mg/L   mg/L   m³/d  m³/h   min   m³/d
    2026-12-29
    2026-12-30
    2026-12-31    4000    3105    7500    7.2  10000    60   120    120
    2027-01-01
    2027-01-02    4000    3000       -     10  10000    60   120    120  left out
    2027-01-03    4000    3000    7500      0  10000    60   120    120  left out
    2027-01-04    4000    3000    7500     10  10000    60   125    125
    Average       4000  3052.5    7500    8.6  10000              122.5  2 used

    """
}

test "a changed flow is explained for any flow and any day" (
  flow: Positive,
  planned: Minutes,
  day_before: Pumping,
  step: TimerStep,
) {
  offer = Offer(flow, planned, day_before, step)
  expect of_changed_flow(offer).contains("no minutes are offered") == (offer.minutes is none)
}

test "a schedule gives each day and its cap, and then the total" {
  expect of_schedule(schedule_from(typical, 10, 3), friday) == """
      Sludge age    12.0 days, from 1 of the last 7 days
      Target age    10 days
      Target needs  146.6 minutes, 146.6 m³
      Today         120 minutes, 120.0 m³
      Saturday  2027-01-09  132 minutes  132 m³  capped: at most 10% above 120
      Sunday    2027-01-10  145 minutes  145 m³  capped: at most 10% above 132
      Monday    2027-01-11  146 minutes  146 m³
      Total                              423 m³

    """
}

test "a schedule that ends capped says when it wouldn't be" {
  falling = schedule_from(Entry { ..typical, pump_flow: 30, pump_minutes: 240 }, 20, 2)
  expect of_schedule(falling, friday).ends_with("""
      Saturday  2027-01-09  216 minutes    108 m³  capped: at most 10% below 240
      Sunday    2027-01-10  195 minutes   97.5 m³  capped: at most 10% below 216
      Total                              205.5 m³
    Such steps would first be uncapped on 2027-01-14.

    """)
  expect of_schedule(schedule_from(typical, 20, 3), friday)
    .ends_with("first be uncapped on 2027-01-14.\n")
  expect of_schedule(schedule_from(typical, 20, 7), friday).ends_with("581 m³\n")
}

test "a schedule that would never be uncapped says so" {
  expect of_schedule(schedule_from(running(5), 10, 3), friday)
    .ends_with("never be uncapped.\n{stuck}")
  expect of_schedule(schedule_from(typical, 121, 3), friday)
    .ends_with("never be uncapped.\n{out_of_reach}")
  whole_days = of_schedule(schedule_from(running(1400), 1, 2), friday)
  expect whole_days.count("capped: at most 1440 a day") == 2
  expect whole_days.ends_with("never be uncapped.\n")
}

test "the week shows pump-only days, and leaves them out of the average" {
  start: Today = days_ago(3)
  var basin = Basin("North", 10)
  basin.record(start, typical)
  basin.accept_schedule(start, Schedule(basin.plan_tomorrow(start), 3))
  basin.record_as_scheduled(today)
  basin.record(today, running(146))
  expect of_week(basin, today).ends_with("""
    2027-01-01    4000   3000    7500     10  10000    60   120    120
    2027-01-02                                         60   132    132  pump only
    2027-01-03                                         60   145    145  pump only
    2027-01-04    4000   3000    7500     10  10000    60   146    146
    Average       4000   3000    7500     10  10000                133  2 used

    """)
}

test "a plan shows the timer's step, and its cap names the next step" {
  expect of_plan(plan_from(typical, 10, step: 5)) == """
      Sludge age    12.0 days, from 1 of the last 7 days
      Target age    10 days
      Target needs  146.6 minutes, 146.6 m³
      Timer step    5 minutes
      Today         120 minutes, 120.0 m³
      Tomorrow      130 minutes, 130.0 m³ (up 8.3%)
    Capped: 135 minutes would be more than 10% above today's 120.

    """
  expect of_plan(plan_from(running(160), 10, step: 10))
    .ends_with("(down 6.3%)\nCapped: 140 minutes would be more than 10% below today's 160.\n")
  expect of_plan(plan_from(running(20), 10, step: 15))
    .contains("Capped: 23 minutes would be more than 10%")
}

test "a pump under ten steps is said to be stuck" {
  why = "Below 150 minutes a day, a step of 15 is over 10%, so no plan can move the pump.\n"
  expect of_plan(plan_from(typical, 10, step: 15)).ends_with("above today's 120.\n{why}")
  expect of_schedule(schedule_from(running(48), 10, 4, step: 15), friday)
    .contains("never be uncapped.\n{why}")
  expect not of_plan(plan_from(running(each(48, 125, 150)), 5, step: 15))
    .contains("no plan can move the pump")
}

test "a pump that reaches a step from between two isn't said to be stuck" {
  expect of_plan(plan_from(running(131), 5, step: 15))
    .ends_with("(up 3.1%)\nCapped: 150 minutes would be more than 10% above today's 131.\n")
}

test "a plan that the timer can't be set to says so, and why" {
  expect of_plan(plan_from(running(146), 10, step: 5)).ends_with("""
      Tomorrow      146 minutes, 146.0 m³ (no change)
    The timer can't be set to 146 minutes, as its step is 5.
    Rounding to a step would change the wasting by over 10%, or move it away from the target.

    """)
}

test "a schedule names each number of minutes that the timer can't be set to, once" {
  expect of_schedule(schedule_from(running(48), 10, 4, step: 15), friday).ends_with("""
    no plan can move the pump.
    The timer can't be set to 52 minutes, as its step is 15.
    The timer can't be set to 57 minutes, as its step is 15.
    Rounding to a step would change the wasting by over 10%, or move it away from the target.

    """)
  expect of_schedule(schedule_from(running(146), 10, 3, step: 5), friday).count("can't be set") == 1
}
