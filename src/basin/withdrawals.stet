// All that withdraws an accepted plan. There are three causes.
//
// 1. The target, the step or an entry that it came from changes: `withdraw_stale`.
// 2. The pump didn't run as it assumed on the day before: `undoes_next_plan`, which `record` asks.
// 3. The operator replaces it, declines a new one or says that it didn't run: `withdraw_from`.
//
// Only the second withdraws the plan of a day that has been entered.
part of basin

// Something that plans are made from.
pub type Source = entry(Date) | target | timer_step

pub fn Basin.differs_from(self, other: Basin, source: Source) -> Bool {
  match source {
    :entry(date) => @entry_on(date) != other.entry_on(date)
    :target => @target_age != other.target_age
    :timer_step => @timer_step != other.timer_step
  }
}

// Whether this has the other's entries, target and step, apart from this source.
pub spec fn Basin.differs_only_in(self, source: Source, other: Basin) -> Bool {
  (source == :target or @target_age == other.target_age)
    and (source == :timer_step or @timer_step == other.timer_step)
    and every date: Date {
      source == :entry(date) or @entry_on(date) == other.entry_on(date)
    }
}

// Withdraws each plan that's still to be run after today, and that was made from this source. There
// may be more than tomorrow's, since the operator can work on an older date.
pub fn Basin.withdraw_stale(edit self, source: Source, today: Today) {
  claim every date: Date {
    @planned_for(date)
      == if (old self).is_stale(date, source, today) { none } else { (old self).planned_for(date) }
  }

  claim every date: Date {
    @planned_for(date) is none or @days_ahead(date) == (old self).days_ahead(date)
  }

  was = copy self

  // A scheduled day is never left without the one that it steps from.
  prove every date, day in @scheduled {
    if date.plus_days(-1) is some(before)
        and day.made_on != before
        and was.is_stale(before, source, today) {
      was.is_stale(date, source, today)
    }
  }

  entered = @days.keys()
  for at, before in entered {
    invariant every day: Date {
      @days.get(day)
        == if entered[..at].has(day)
            and day.plus_days(1) is some(date)
            and was.is_stale(date, source, today) {
              Day { entry: was.days[day].entry }
            } else {
              was.days.get(day)
            }
    }

    if before.plus_days(1) is some(date) and was.is_stale(date, source, today) {
      @days[before].next_minutes = none
    }
  }

  prove every date: Date {
    if date.plus_days(-1) is some(before) {
      @days.get(before)?.next_minutes
        == if was.is_stale(date, source, today) { none } else { was.days.get(before)?.next_minutes }
    }
  }

  @scheduled.retain((date, _) => not was.is_stale(date, source, today))
  prove every date: Date {
    @scheduled.get(date)
      == if was.is_stale(date, source, today) { none } else { was.scheduled.get(date) }
  }

  prove every date, day in @scheduled {
    date.plus_days(-1) is some(before)
      and (was.pumping_on(before) is not none
        or @scheduled.get(before) == was.scheduled.get(before))
      and (day.made_on == before or @scheduled.get(before) == was.scheduled.get(before))
  }
}

// Whether the plan for this date is still to be run after today, and is made from this source. A
// scheduled day also rests on the days of its schedule that come before it.
fn Basin.is_stale(self, date: Date, source: Source, today: Today) -> Bool {
  date > today and @pumping_on(date) is none and match source {
    :entry(changed) => 1 <= time.days_between(changed, date) <= @days_ahead(date) + 6
    :target | :timer_step => true
  }
}

// Whether each plan that's still to be run after today has the target, the step and the seven days
// that it had in the earlier basin.
pub spec fn Basin.has_no_stale_plan(self, earlier: Basin, today: Date) -> Bool {
  every date: Date {
    if date.day_number() > today.day_number()
        and @planned_for(date) is not none
        and @pumping_on(date) is none {
      @target_age == earlier.target_age and @timer_step == earlier.timer_step and every day: Date {
        if @plan_rests_on(date, day) { @entry_on(day) == earlier.entry_on(day) }
      }
    }
  }
}

// Whether the day is one of the seven before the plan's date. For a scheduled date, those are the
// seven that its schedule came from, and all the days since.
spec fn Basin.plan_rests_on(self, date: Date, day: Date) -> Bool {
  day < date
    and if @scheduled.get(date) is some(each) {
      time.days_between(day, each.made_on) <= 6
    } else {
      time.days_between(day, date) <= 7
    }
}

// Whether saving this pump for this date withdraws the next day's plan, and the rest of its
// schedule. A plan is in minutes of one pump, so any correction to a saved pump does. A scheduled
// day's first entry corrects nothing, and a schedule holds no flow for it to differ from. So there,
// only other minutes do, since the next day's ten percent was measured from the scheduled ones.
fn Basin.undoes_next_plan(self, date: Date, pumping: Pumping) -> Bool {
  if @pumping_on(date) is some(saved) {
    saved != pumping
  } else {
    @scheduled.get(date)?.minutes != pumping.minutes
  }
}

// Withdraws the plan for this date, and the rest of its schedule, unless that day has been entered.
pub fn Basin.withdraw_from(edit self, first: Date) {
  claim if @pumping_on(first) is none { @planned_for(first) is none }
  claim every date, day in @scheduled {
    (old @scheduled).get(date) == day
      and (date < first
        or @pumping_on(first) is not none
        or day.made_on != (old @scheduled).get(first)?.made_on)
  }

  proof all_unbroken(self)
  if @pumping_on(first) is none { remove_plans(edit @days, edit @scheduled, first) }
}

// Withdraws the scheduled days that weren't recorded before this date, as the pump didn't run so.
// The rest of their schedule goes too.
pub fn Basin.withdraw_unrecorded(edit self, date: Date) {
  claim every day: Date { not @is_unrecorded(day, date) }
  claim @can_record(date)

  first = @unrecorded_before(date).first()?.date else return
  prove every day: Date {
    if @is_unrecorded(day, date) or (day == date and @scheduled.has(day)) {
      first <= day
        and @scheduled.get(day) is some(each)
        and @scheduled.get(first)?.made_on == each.made_on
        and @pumping_on(first) is none
    }
  }

  @withdraw_from(first)
}

// Removes the plan for the first date, and the rest of its schedule. This takes a basin's fields,
// so that the claims on its methods needn't let off any but `record`.
fn remove_plans(edit days: Map<Date, Day>, edit scheduled: Map<Date, Scheduled>, first: Date) {
  claim every date: Date {
    is_withdrawn =
      first <= date and (old scheduled).get(date)?.made_on == (old scheduled).get(first)?.made_on
    scheduled.get(date) == if is_withdrawn { none } else { (old scheduled).get(date) }
  }

  claim every date: Date {
    days.get(date)
      == if date.plus_days(1) == first and (old days).get(date) is some(day) {
        Day { entry: day.entry }
      } else {
        (old days).get(date)
      }
  }

  if first.plus_days(-1) is some(before) and edit days.get(before) is some(day) {
    day.next_minutes = none
  }

  made_on = scheduled.get(first)?.made_on else return
  scheduled.retain((date, day) => date < first or day.made_on != made_on)
}
