// Withdrawing plans that were accepted.
part of basin

// Something that plans are made from.
pub type Source = entry(Date) | target | timer_step

// Withdraws the plan for the day after this date, and the rest of its schedule, unless that day has
// been entered.
pub fn Basin.withdraw_plan(edit self, date: Date) {
  claim if @pumping_on_day_after(date) is none { @planned_after(date) is none }
  claim every day, each in @scheduled {
    (old @scheduled).get(day) == each
      and (day <= date
        or @pumping_on_day_after(date) is not none
        or each.made_on != (old self).scheduled_after(date)?.made_on)
  }

  proof all_unbroken(self)
  if @pumping_on_day_after(date) is not none { return }
  if edit @days.get(date) is some(day) { day.next_minutes = none }
  withdraw_schedule(edit @scheduled, after: date)
}

// If the day after this date is scheduled, withdraws its schedule from that day on.
fn withdraw_schedule(edit scheduled: Map<Date, Scheduled>, after: Date) {
  claim every date: Date {
    is_withdrawn = after.plus_days(1) is some(first)
      and first <= date
      and (old scheduled).get(date)?.made_on == (old scheduled).get(first)?.made_on
    scheduled.get(date) == if is_withdrawn { none } else { (old scheduled).get(date) }
  }

  first = after.plus_days(1) else return
  made_on = scheduled.get(first)?.made_on else return
  scheduled.retain((date, day) => date < first or day.made_on != made_on)
}

// Withdraws each plan that's still to be run after today, and that was made from this source. There
// may be more than tomorrow's, since the operator can work on an older date.
pub fn Basin.withdraw_plans(edit self, source: Source, today: Today) {
  claim every date: Date {
    is_fed = source.feeds_plan(date, (old self).made_on(date), today)
    @planned_after(date)
      == if is_fed and @pumping_on_day_after(date) is none {
        none
      } else {
        (old self).planned_after(date)
      }
  }

  claim every date: Date {
    @planned_after(date) is none or @made_on(date) == (old self).made_on(date)
  }

  was = copy self

  // A scheduled day is never left without the one that it steps from.
  prove every date, day in @scheduled {
    if date.plus_days(-1) is some(before)
        and day.made_on != before
        and was.is_stale_for(before, source, today) {
      was.is_stale_for(date, source, today)
    }
  } by {
    stale_goes_on(was, date, source, today)
  }

  dates = @days.keys()
  for at, date in dates {
    invariant every day: Date {
      @days.get(day)
        == if dates[..at].has(day) and was.is_stale_after(day, source, today) {
          Day { entry: was.days[day].entry }
        } else {
          was.days.get(day)
        }
    }

    if was.is_stale_after(date, source, today) { @days[date].next_minutes = none }
  }

  @scheduled.retain((date, _) => not was.is_stale_for(date, source, today))
  prove every date: Date {
    @scheduled.get(date)
      == if was.is_stale_for(date, source, today) { none } else { was.scheduled.get(date) }
  }

  prove every date, day in @scheduled {
    date.plus_days(-1) is some(before)
      and (was.pumping_on(before) is not none
        or @scheduled.get(before) == was.scheduled.get(before))
      and (day.made_on == before or @scheduled.get(before) == was.scheduled.get(before))
  }
}

// Whether a change to this source withdraws the plan for this date.
fn Basin.is_stale_for(self, date: Date, source: Source, today: Today) -> Bool {
  date.plus_days(-1) is some(before) and @is_stale_after(before, source, today)
}

fn Basin.is_stale_after(self, date: Date, source: Source, today: Today) -> Bool {
  source.feeds_plan(date, @made_on(date), today) and @pumping_on_day_after(date) is none
}

// Whether the plan for the day after this date is for after today, and is made from this source. A
// scheduled day also rests on the days of its schedule that come before it.
fn Source.feeds_plan(self, date: Date, made_on: Date, today: Today) -> Bool {
  date >= today and match self {
    :entry(changed) => changed <= date and time.days_between(changed, made_on) <= 6
    :target | :timer_step => true
  }
}

// Whether each plan that's still to be run after today has the target, the step and the seven days
// that it had in the earlier basin. For a scheduled day, those are the seven that its schedule came
// from, and all the days since.
pub spec fn Basin.has_no_stale_plan(self, earlier: Basin, today: Date) -> Bool {
  every date: Date {
    if date.day_number() >= today.day_number()
        and @planned_after(date) is not none
        and @pumping_on_day_after(date) is none {
      @target_age == earlier.target_age and @timer_step == earlier.timer_step and every day: Date {
        if day <= date and time.days_between(day, @made_on(date)) <= 6 {
          @entry_on(day) == earlier.entry_on(day)
        }
      }
    }
  }
}

proof fn stale_goes_on(basin: Basin, date: Date, source: Source, today: Today) {
  claim if basin.scheduled.get(date) is some(day)
      and date.plus_days(-1) is some(before)
      and day.made_on != before {
    not basin.is_stale_for(before, source, today) or basin.is_stale_for(date, source, today)
  }

  if basin.scheduled.get(date) is some(day)
      and date.plus_days(-1) is some(before)
      and day.made_on != before
      and before.plus_days(-1) is some(earlier) {
    prove before.plus_days(1) == date and earlier.plus_days(1) == before
    prove basin.made_on(before) == day.made_on and basin.made_on(earlier) == day.made_on
  }
}
