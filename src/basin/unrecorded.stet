// Coming back from a schedule, whose days ran with nobody there to enter them.
part of basin

// Whether the day is scheduled, and comes between a new date and the nearest earlier entry.
pub spec fn Basin.is_unrecorded(self, day: Date, date: Date) -> Bool {
  @scheduled.has(day)
    and @pumping_on(day) is none
    and @pumping_on(date) is none
    and @is_gap(day, date)
}

// Whether these are the day's scheduled minutes, at the flow of the nearest entry before the date.
pub spec fn Basin.is_as_scheduled(self, day: Date, pumping: Pumping, date: Date) -> Bool {
  @scheduled.get(day)?.minutes == pumping.minutes and any earlier: Date {
    @is_gap(earlier, date) and @pumping_on(earlier)?.flow == pumping.flow
  }
}

// A scheduled day can't be entered ahead of the day before it.
pub spec fn Basin.can_record(self, date: Date) -> Bool {
  not @scheduled.has(date) or @pumping_on_day_before(date) is not none
}

// Returns the scheduled days between a new day and the nearest earlier entry, oldest first, as they
// would have run at that entry's pump flow.
pub fn Basin.unrecorded_before(self, date: Date) -> List<PumpDay> {
  claim every day: Date {
    result.any(each => each.date == day) == @is_unrecorded(day, date)
  }

  claim every day in result { @is_as_scheduled(day.date, day.pumping, date) }

  proof all_unbroken(self)
  if @pumping_on(date) is not none { return [] }
  prove every day: Date {
    if @scheduled.get(day) is some(each) {
      each.made_on < day and @pumping_on(each.made_on) is not none
    }
  }

  earlier = @neighbor_before(date) else return []
  prove every day: Date {
    @is_unrecorded(day, date) == (@scheduled.has(day) and earlier.date < day < date)
  }

  dates = @scheduled.keys().filter(day => earlier.date < day < date).sorted()
  prove every day: Date { dates.has(day) == @is_unrecorded(day, date) }
  dates.map(day => PumpDay {
    date: day,
    pumping: Pumping { flow: earlier.pumping.flow, minutes: @scheduled[day].minutes },
  })
}

// Records each of those days as a pump-only day.
pub fn Basin.record_as_scheduled(edit self, date: Date) {
  claim every day: Date {
    if (old self).is_unrecorded(day, date) {
      @pumping_on(day) is some(pumping) and (old self).is_as_scheduled(day, pumping, date)
    } else {
      @pumping_on(day) == (old self).pumping_on(day)
    }
  }

  // Nobody types these days, so none may be a doubtful step from the day before it.
  claim every day: Date {
    if (old self).is_unrecorded(day, date) {
      @pumping_on(day) is some(pumping)
        and @pumping_on_day_before(day) is some(before)
        and pumping.flow == before.flow
        and readings.is_near(pumping.minutes, before.minutes)
    }
  }

  claim @can_record(date)

  prove every day: Date {
    if @is_unrecorded(day, date) {
      @scheduled.get(day) is some(each)
        and day.plus_days(-1) is some(before)
        and (@pumping_on(before)?.minutes else @scheduled.get(before)?.minutes) is some(from)
        and readings.is_near(each.minutes, from)
    }
  }

  unrecorded = @unrecorded_before(date)
  for at, day in unrecorded {
    invariant every other: Date {
      if unrecorded[..at].any(each => each.date == other) {
        @pump_only.get(other) is some(pumping) and (old self).is_as_scheduled(other, pumping, date)
      } else {
        @pump_only.get(other) == (old @pump_only).get(other)
      }
    }

    @pump_only[day.date] = day.pumping
  }

  prove every day: Date {
    @pump_only.has(day) == ((old @pump_only).has(day) or (old self).is_unrecorded(day, date))
  }

  prove every day: Date {
    if (old self).is_unrecorded(day, date) {
      day.plus_days(-1) is some(before)
        and ((old self).pumping_on(before) is not none or (old self).is_unrecorded(before, date))
    }
  }
}

// Whether each day between this one and the entry that its schedule was made from is in the same
// schedule, and was entered before it.
spec fn Basin.is_unbroken(self, date: Date) -> Bool {
  day = @scheduled.get(date) else return true
  day.made_on < date and @days.has(day.made_on) and every other: Date {
    if day.made_on < other < date {
      @scheduled.get(other)?.made_on == day.made_on
        and (@pumping_on(date) is none or @pumping_on(other) is not none)
    }
  }
}

proof fn unbroken_up_to(basin: Basin, date: Date) {
  decreases date.day_number() + 1_000_000  // Dates before 1970 have negative numbers.
  claim basin.is_unbroken(date)

  if basin.scheduled.has(date) and date.plus_days(-1) is some(before) {
    unbroken_up_to(basin, before)
  }
}

proof fn all_unbroken(basin: Basin) {
  claim every date: Date { basin.is_unbroken(date) } by { unbroken_up_to(basin, date) }
}
