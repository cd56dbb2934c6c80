// Making, accepting and looking up a basin's plans and schedules.
part of basin

// Why tomorrow can't be planned.
pub table NoPlan    | message: Str {
  today_not_entered | "Today's readings haven't been entered."
  no_usable_day     | "None of the last seven days has all three concentrations above 0."
}

// Returns the minutes that were accepted for this date, by themselves or in a schedule.
pub fn Basin.planned_for(self, date: Date) -> Minutes? {
  @scheduled.get(date)?.minutes else (try @days.get(try date.plus_days(-1))).next_minutes
}

pub fn Basin.is_scheduled(self, date: Date) -> Bool { @scheduled.has(date) }

// Returns how many days before this date its plan was made.
fn Basin.days_ahead(self, date: Date) -> Int {
  if @scheduled.get(date) is some(day) { time.days_between(day.made_on, date) } else { 1 }
}

// Returns the dates that have an accepted plan, oldest first.
pub fn Basin.planned_dates(self) -> List<Date> {
  single =
    @days.filter_map((date, day) => if day.next_minutes is none { none } else { date.plus_days(1) })
  (single + @scheduled.keys()).sorted()
}

// Returns what to offer this date at this pump flow, or none unless it's a new day that has a plan.
pub fn Basin.offer_for(self, date: Date, pump_flow: Positive) -> Offer? {
  if @pumping_on(date) is not none { return none }
  planned = try @planned_for(date)
  day_before = @pumping_on_day_before(date) else panic("a plan is made from the day before")
  Offer(pump_flow, planned, day_before, @timer_step)
}

pub fn Basin.plan_tomorrow(self, today: Today) -> Plan fails NoPlan {
  // The ten percent is measured from what was entered for today, and from no other day.
  claim if succeeds { @entry_on(today) == result.today }

  // It's made from this basin's target and step, and from just the entries of its last seven dates.
  claim if succeeds {
    result.target_age == @target_age
      and result.timer_step == @timer_step
      and readings.average(@week_ending(today)) is some(mean)
      and identical(result.average, mean)
  }

  // There's a plan whenever today is entered and one of those days can be used.
  claim (fails :today_not_entered) == (@entry_on(today) is none)
  claim succeeds
    == (@entry_on(today) is not none and readings.average(@week_ending(today)) is not none)

  entry = @entry_on(today) else fail NoPlan.today_not_entered
  plan.for_tomorrow(@week_ending(today), entry, @target_age, @timer_step)
    else fail NoPlan.no_usable_day
}

// Whether there's a plan for tomorrow that could be accepted.
pub fn Basin.can_plan_tomorrow(self, today: Today) -> Bool {
  _ = @plan_tomorrow(today) catch _ { return false }
  @pumping_on(calendar.tomorrow(today)) is none
}

// Makes this tomorrow's plan. It takes the place of any schedule, unless that was made today and
// starts with the same minutes.
pub fn Basin.accept(edit self, today: Today, accepted: Plan) {
  proved require @entry_on(today) == accepted.today
  proved require @pumping_on(calendar.tomorrow(today)) is none
  claim @planned_for(calendar.tomorrow(today)) == accepted.setting.minutes

  tomorrow = calendar.tomorrow(today)
  minutes = accepted.setting.minutes
  if @scheduled.get(tomorrow) == (Scheduled { minutes, made_on: today }) { return }
  @withdraw_from(tomorrow)
  @days[today] = Day { entry: accepted.today, next_minutes: minutes }
}

// Returns the first of this many days after today that has been entered.
pub fn Basin.first_entered(self, today: Today, length: schedule.Length) -> Date? {
  claim (result is none) == every date: Date {
    if 1 <= time.days_between(today, date) <= length { @pumping_on(date) is none }
  }

  for ahead in 1..=length {
    date = calendar.shift(today, ahead)
    if @pumping_on(date) is not none { return date }
  }

  none
}

// Replaces tomorrow's plan, and all of any schedule that was made today.
pub fn Basin.accept_schedule(edit self, today: Today, accepted: Schedule) {
  proved require @entry_on(today) == accepted.plan.today
  proved require @first_entered(today, accepted.days.size) is none
  claim every date: Date {
    ahead = time.days_between(today, date)
    if 1 <= ahead <= accepted.days.size { @planned_for(date) == accepted.days[ahead - 1].minutes }
  }

  prove readings.is_near(accepted.days[0].minutes, accepted.plan.today.pump_minutes)
  prove every at in 1..accepted.days.size {
    readings.is_near(accepted.days[at].minutes, accepted.days[at - 1].minutes)
  }

  @withdraw_from(calendar.tomorrow(today))
  proof all_unbroken(self)
  spec cleared = @scheduled
  for at, day in accepted.days {
    invariant every date: Date {
      ahead = time.days_between(today, date)
      @scheduled.get(date)
        == if 1 <= ahead <= at {
          Scheduled { minutes: accepted.days[ahead - 1].minutes, made_on: today }
        } else {
          cleared.get(date)
        }
    }

    invariant every date: Date {
      if 1 <= time.days_between(today, date) <= at + 1 { not cleared.has(date) }
    }

    @scheduled[calendar.shift(today, at + 1)] = Scheduled { minutes: day.minutes, made_on: today }
  }

  prove every date, day in @scheduled {
    ahead = time.days_between(today, date)
    date.plus_days(-1) is some(before)
      and if 1 <= ahead <= accepted.days.size {
        day.made_on == today
          and not (@days.has(date) or @pump_only.has(date))
          and if ahead == 1 {
            before == today and readings.is_near(day.minutes, accepted.plan.today.pump_minutes)
          } else {
            not (@days.has(before) or @pump_only.has(before))
              and @scheduled.get(before) is some(from)
              and from.made_on == today
              and readings.is_near(day.minutes, from.minutes)
          }
      } else {
        cleared.get(date) == day and @scheduled.get(before) == cleared.get(before)
      }
  }
}
