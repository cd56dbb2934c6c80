// One basin's target, timer step, daily entries and accepted plans. This file has what's saved, the
// rules that it always keeps, and its entries. Each part has one other job.
part basin/plans, basin/withdrawals, basin/unrecorded, basin/doubts

import json { Json }
import time { Date }
import ./calendar { Today }
import ./offer { Offer }
import ./plan { Plan }
import ./pump { Minutes, TimerStep }
import ./readings { Entry, Positive, Pumping }
import ./schedule { Schedule }

pub type Name = Text where is_name(it), "must be printable, and not blank"

pub type Basin {
  pub readonly name: Name,
  pub readonly target_age: Positive,  // in days
  pub readonly timer_step: TimerStep = 1,
  days: Map<Date, Day> = Map(),
  pump_only: Map<Date, Pumping> = Map(),  // days that ran as scheduled, and have no readings
  scheduled: Map<Date, Scheduled> = Map(),
}
  // A pump-only day has no readings, so it can't be averaged or planned from.
  claim every date, _ in @pump_only { not @days.has(date) }

  // Each day of a schedule is within ten percent of the minutes of the day before, as saved if it
  // has been, and otherwise as scheduled.
  claim every date, day in @scheduled {
    date.plus_days(-1) is some(before)
      and (@days.get(before)?.entry.pump_minutes
          else @pump_only.get(before)?.minutes
          else @scheduled.get(before)?.minutes)
        is some(from)
      and 90 * from <= 100 * day.minutes <= 110 * from
  }

  // A schedule runs without a gap from the entry that it was made from, and its days are entered in
  // order. None of them has a plan for one day as well.
  claim every date, day in @scheduled {
    date.plus_days(-1) is some(before)
      and day.made_on <= before
      and @days.get(before)?.next_minutes is none
      and if day.made_on == before {
        @days.has(before)
      } else {
        @scheduled.get(before)?.made_on == day.made_on
          and (@days.has(before)
            or @pump_only.has(before)
            or not (@days.has(date) or @pump_only.has(date)))
      }
  }

  claim every method { @follows(old self) }

  // Readings, pump-only days, the target and the step each have just one way in, and a new plan has
  // two.
  claim every method except [record, record_as_scheduled] {
    every date: Date { @pumping_on(date) == (old self).pumping_on(date) }
  }

  claim every method except [record] { @has_same_entries(old self) }
  claim every method except [set_target] { @target_age == old @target_age }
  claim every method except [set_timer_step] { @timer_step == old @timer_step }
  claim every method except [accept, accept_schedule] {
    every date: Date {
      @planned_for(date) is none or @planned_for(date) == (old self).planned_for(date)
    }
  }

  // A plan is in minutes of one pump, so it never outlasts a correction to how that pump ran.
  claim every method {
    every date: Date {
      if (old self).pumping_on_day_before(date) is some(was)
          and @pumping_on_day_before(date) != was {
        @planned_for(date) is none
      }
    }
  }

  // Once a day has been entered, its plan has been run. Only a correction to the day before can
  // drop it, and nothing gives it a new one.
  claim every method except [record] {
    every date: Date {
      if @pumping_on(date) is not none { @planned_for(date) == (old self).planned_for(date) }
    }
  }

// `next_minutes` is the plan that was accepted for the day after, unless that's a scheduled day.
// It's only saved under the day before: functions and claims know a plan by the day that it's for.
type Day { entry: Entry, next_minutes: Minutes? = none }
  // An accepted plan stays within ten percent of the day before it, whatever is corrected later.
  claim if @next_minutes is some(next) {
    90 * @entry.pump_minutes <= 100 * next <= 110 * @entry.pump_minutes
  }

// One day of an accepted schedule. A schedule is known by the date that it was made on.
type Scheduled { minutes: Minutes, made_on: Date }

pub Basin is Json
pub Day is Json
pub Scheduled is Json

// What's saved for a day that has been entered.
pub type Record = full(Entry) | pump_only(Pumping)

pub data PumpDay { date: Date, pumping: Pumping }

fn is_name(text: Str) -> Bool {
  not text.is_blank() and not text.chars.any(char => char.is_unsafe_to_print())
}

// Whether this is the same basin as the earlier one, and still has every day that it had.
pub spec fn Basin.follows(self, earlier: Basin) -> Bool {
  @name == earlier.name and every date: Date {
    (earlier.entry_on(date) is none or @entry_on(date) is not none)
      and (earlier.pumping_on(date) is none or @pumping_on(date) is not none)
  }
}

pub spec fn Basin.has_same_entries(self, other: Basin) -> Bool {
  every date: Date { @entry_on(date) == other.entry_on(date) }
}

pub fn Basin.new(take name: Name, target_age: Positive) -> Basin { Basin { name, target_age } }

// Returns none for a pump-only day.
pub fn Basin.entry_on(self, date: Date) -> Entry? { @days.get(date)?.entry }

pub fn Basin.record_on(self, date: Date) -> Record? {
  if @entry_on(date) is some(entry) { :full(entry) } else { :pump_only(try @pump_only.get(date)) }
}

// Returns none just for a day that hasn't been entered, in full or as pump only.
pub fn Basin.pumping_on(self, date: Date) -> Pumping? {
  if @entry_on(date) is some(entry) { entry.pumping() } else { @pump_only.get(date) }
}

fn Basin.entered_dates(self) -> List<Date> { @days.keys() + @pump_only.keys() }

pub fn Basin.pumping_on_day_before(self, date: Date) -> Pumping? {
  claim every day: Date {
    if day.day_number() == date.day_number() - 1 { result == @pumping_on(day) }
  }

  @pumping_on(try date.plus_days(-1))
}

pub fn Basin.week_ending(self, today: Today) -> List<Entry> {
  // Each of the seven dates gives its entry once.
  claim result == calendar.week_ending(today).filter_map(date => @days.get(date)?.entry)

  // No older or later entry gets in, and none of the week's is left out.
  claim every entry in result {
    any date, day in @days { is_in_week(date, today) and day.entry == entry }
  }

  claim every date, day in @days {
    if is_in_week(date, today) { result.has(day.entry) }
  }

  calendar.week_ending(today).filter_map(date => @entry_on(date))
}

spec fn is_in_week(date: Date, today: Date) -> Bool {
  0 <= today.day_number() - date.day_number() <= 6
}

// Returns all the records before this date, oldest first.
pub fn Basin.records_before(self, date: Date) -> List<Record> {
  @entered_dates().filter(day => day < date).sorted().filter_map(day => @record_on(day))
}

// Whether the first date is before the second, with no entry between them.
spec fn Basin.is_gap(self, first: Date, second: Date) -> Bool {
  first < second and every day: Date {
    if first < day < second { @pumping_on(day) is none }
  }
}

fn Basin.neighbor_before(self, date: Date) -> PumpDay? {
  claim if result is some(found) {
    @pumping_on(found.date) == found.pumping and @is_gap(found.date, date)
  }

  claim every other: Date {
    if other < date and @pumping_on(other) is not none {
      result is some(found) and other <= found.date
    }
  }

  nearest = try @entered_dates().filter(day => day < date).max()
  PumpDay { date: nearest, pumping: try @pumping_on(nearest) }
}

fn Basin.neighbor_after(self, date: Date) -> PumpDay? {
  claim if result is some(found) {
    @pumping_on(found.date) == found.pumping and @is_gap(date, found.date)
  }

  claim every other: Date {
    if other > date and @pumping_on(other) is not none {
      result is some(found) and other >= found.date
    }
  }

  nearest = try @entered_dates().filter(day => day > date).min()
  PumpDay { date: nearest, pumping: try @pumping_on(nearest) }
}

// Enters a day's readings, or corrects them. The plan for the day after may already be running, so
// it's kept, unless this undoes it.
pub fn Basin.record(edit self, date: Date, entry: Entry) {
  proved require @can_record(date)
  claim every day: Date {
    day == date or @pumping_on(day) == (old self).pumping_on(day)
  }

  claim every day: Date {
    @entry_on(day) == if day == date { entry } else { (old self).entry_on(day) }
  }

  is_undone = @undoes_next_plan(date, entry.pumping())
  if is_undone {
    next = date.plus_days(1) else panic("the calendar has a year to spare at each end")
    remove_plans(edit @days, edit @scheduled, next)
  }

  @days[date] = Day { entry, next_minutes: @days.get(date)?.next_minutes }
  _ = @pump_only.swap_remove(date)
  prove every day: Date {
    @pump_only.get(day) == if day == date { none } else { (old @pump_only).get(day) }
  }

  prove every later, day in @scheduled {
    (old @scheduled).get(later) == day
      and later.plus_days(-1) is some(before)
      and (before != date or not is_undone)
      and (day.made_on == before or @scheduled.get(before) == (old @scheduled).get(before))
  }
}

pub fn Basin.set_target(edit self, age: Positive) {
  claim @target_age == age

  @target_age = age
}

pub fn Basin.set_timer_step(edit self, step: TimerStep) {
  claim @timer_step == step

  @timer_step = step
}
