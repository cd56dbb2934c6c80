// One basin's target, timer step, daily entries and accepted plans.
import json { Json }
import time { Date }
import ./calendar { Today }
import ./plan { Plan }
import ./pump { Minutes, TimerStep }
import ./readings { Entry, Positive, Pumping }
import ./schedule { Schedule }

pub type Name = Text where is_name(it), "must be printable, and not blank"

pub type Basin {
  pub readonly name: Name,
  pub readonly target_age: Positive,  // in days
  pub readonly timer_step: TimerStep = 1,
  days: Map<Date, Day> = Map(),
  pump_only: Map<Date, Pumping> = Map(),  // days that ran as scheduled, and have no readings
  scheduled: Map<Date, Scheduled> = Map(),
}
  // A pump-only day has no readings, so it can't be averaged or planned from.
  claim every date, _ in @pump_only { not @days.has(date) }

  // Each day of a schedule is within ten percent of the minutes of the day before, as saved if it
  // has been, and otherwise as scheduled.
  claim every date, day in @scheduled {
    date.plus_days(-1) is some(before)
      and (@days.get(before)?.entry.pump_minutes
          else @pump_only.get(before)?.minutes
          else @scheduled.get(before)?.minutes)
        is some(from)
      and 90 * from <= 100 * day.minutes <= 110 * from
  }

  // A schedule runs without a gap from the entry that it was made from, and its days are entered in
  // order. None of them has a plan for one day as well.
  claim every date, day in @scheduled {
    date.plus_days(-1) is some(before)
      and day.made_on <= before
      and @days.get(before)?.next_minutes is none
      and if day.made_on == before {
        @days.has(before)
      } else {
        @scheduled.get(before)?.made_on == day.made_on
          and (@days.has(before)
            or @pump_only.has(before)
            or not (@days.has(date) or @pump_only.has(date)))
      }
  }

  claim every method { @follows(old self) }

  // Readings, pump-only days, the target and the step each have just one way in, and a new plan has
  // two.
  claim every method except [record, record_as_scheduled] {
    every date: Date { @pumping_on(date) == (old self).pumping_on(date) }
  }

  claim every method except [record] { @has_same_entries(old self) }
  claim every method except [set_target] { @target_age == old @target_age }
  claim every method except [set_timer_step] { @timer_step == old @timer_step }
  claim every method except [accept, accept_schedule] {
    every date: Date {
      @planned_after(date) is none or @planned_after(date) == (old self).planned_after(date)
    }
  }

  // A plan is in minutes of one pump, so it never outlasts a correction to how that pump ran.
  claim every method {
    every date: Date {
      if (old self).pumping_on(date) is some(was) and @pumping_on(date) != was {
        @planned_after(date) is none
      }
    }
  }

  // Once a day has been entered, its plan has been run. Only a correction to the day before can
  // drop it, and nothing gives it a new one.
  claim every method except [record] {
    every date: Date {
      if @pumping_on_day_after(date) is not none {
        @planned_after(date) == (old self).planned_after(date)
      }
    }
  }

// `next_minutes` is the plan that was accepted for the day after, unless that's a scheduled day.
type Day { entry: Entry, next_minutes: Minutes? = none }
  // An accepted plan stays within ten percent of the day before it, whatever is corrected later.
  claim if @next_minutes is some(next) {
    90 * @entry.pump_minutes <= 100 * next <= 110 * @entry.pump_minutes
  }

// One day of an accepted schedule. A schedule is known by the date that it was made on.
type Scheduled { minutes: Minutes, made_on: Date }

pub Basin is Json
pub Day is Json
pub Scheduled is Json

// What's saved for a day that has been entered.
pub type Record = full(Entry) | pump_only(Pumping)

pub data PumpDay { date: Date, pumping: Pumping }

// Something that plans are made from.
pub type Source = entry(Date) | target | timer_step

// Why tomorrow can't be planned.
pub table NoPlan    | message: Str {
  today_not_entered | "Today's readings haven't been entered."
  no_usable_day     | "None of the last seven days has all three concentrations above 0."
}

fn is_name(text: Str) -> Bool {
  not text.is_blank() and not text.chars.any(char => char.is_unsafe_to_print())
}

// Whether this is the same basin as the earlier one, and still has every day that it had.
pub spec fn Basin.follows(self, earlier: Basin) -> Bool {
  @name == earlier.name and every date: Date {
    (earlier.entry_on(date) is none or @entry_on(date) is not none)
      and (earlier.pumping_on(date) is none or @pumping_on(date) is not none)
  }
}

pub spec fn Basin.has_same_entries(self, other: Basin) -> Bool {
  every date: Date { @entry_on(date) == other.entry_on(date) }
}

// Whether each plan that's still to be run after today has the target, the step and the seven days
// that it had in the earlier basin. For a scheduled day, those are the seven that its schedule came
// from, and all the days since.
pub spec fn Basin.has_no_stale_plan(self, earlier: Basin, today: Date) -> Bool {
  every date: Date {
    if date.day_number() >= today.day_number()
        and @planned_after(date) is not none
        and @pumping_on_day_after(date) is none {
      @target_age == earlier.target_age and @timer_step == earlier.timer_step and every day: Date {
        if day <= date and time.days_between(day, @made_on(date)) <= 6 {
          @entry_on(day) == earlier.entry_on(day)
        }
      }
    }
  }
}

// Whether the entry is a new or changed pump entry that's over ten percent from the nearest one on
// either side.
pub spec fn Basin.is_doubtful(self, date: Date, entry: Entry) -> Bool {
  any other: Date { @casts_doubt(other, date, entry) }
}

spec fn Basin.casts_doubt(self, other: Date, date: Date, entry: Entry) -> Bool {
  not @has_same_pump(date, entry)
    and @pumping_on(other) is some(neighbor)
    and (@is_gap(other, date)
        and not readings.is_near(entry.pumping().wasting(), neighbor.wasting())
      or @is_gap(date, other)
        and not readings.is_near(neighbor.wasting(), entry.pumping().wasting()))
}

spec fn Basin.has_same_pump(self, date: Date, entry: Entry) -> Bool {
  @pumping_on(date) is some(saved)
    and (saved.flow, saved.minutes) == (entry.pump_flow, entry.pump_minutes)
}

// Whether the first date is before the second, with no entry between them.
spec fn Basin.is_gap(self, first: Date, second: Date) -> Bool {
  first < second and every day: Date {
    if first < day < second { @pumping_on(day) is none }
  }
}

// Whether the day is scheduled, and comes between a new date and the nearest earlier entry.
pub spec fn Basin.is_unrecorded(self, day: Date, date: Date) -> Bool {
  @scheduled.has(day)
    and @pumping_on(day) is none
    and @pumping_on(date) is none
    and @is_gap(day, date)
}

// Whether these are the day's scheduled minutes, at the flow of the nearest entry before the date.
pub spec fn Basin.is_as_scheduled(self, day: Date, pumping: Pumping, date: Date) -> Bool {
  @scheduled.get(day)?.minutes == pumping.minutes and any earlier: Date {
    @is_gap(earlier, date) and @pumping_on(earlier)?.flow == pumping.flow
  }
}

// A scheduled day can't be entered ahead of the day before it.
pub spec fn Basin.can_record(self, date: Date) -> Bool {
  not @scheduled.has(date) or @pumping_on_day_before(date) is not none
}

// Whether each day between this one and the entry that its schedule was made from is in the same
// schedule, and was entered before it.
spec fn Basin.is_unbroken(self, date: Date) -> Bool {
  day = @scheduled.get(date) else return true
  day.made_on < date and @days.has(day.made_on) and every other: Date {
    if day.made_on < other < date {
      @scheduled.get(other)?.made_on == day.made_on
        and (@pumping_on(date) is none or @pumping_on(other) is not none)
    }
  }
}

proof fn unbroken_up_to(basin: Basin, date: Date) {
  decreases date.day_number() + 1_000_000  // Dates before 1970 have negative numbers.
  claim basin.is_unbroken(date)

  if basin.scheduled.has(date) and date.plus_days(-1) is some(before) {
    unbroken_up_to(basin, before)
  }
}

proof fn all_unbroken(basin: Basin) {
  claim every date: Date { basin.is_unbroken(date) } by { unbroken_up_to(basin, date) }
}

pub fn Basin.new(take name: Name, target_age: Positive) -> Basin { Basin { name, target_age } }

// Returns none for a pump-only day.
pub fn Basin.entry_on(self, date: Date) -> Entry? { @days.get(date)?.entry }

pub fn Basin.record_on(self, date: Date) -> Record? {
  if @entry_on(date) is some(entry) { :full(entry) } else { :pump_only(try @pump_only.get(date)) }
}

// Returns none just for a day that hasn't been entered, in full or as pump only.
pub fn Basin.pumping_on(self, date: Date) -> Pumping? {
  if @entry_on(date) is some(entry) { entry.pumping() } else { @pump_only.get(date) }
}

fn Basin.entered_dates(self) -> List<Date> { @days.keys() + @pump_only.keys() }

pub fn Basin.pumping_on_day_before(self, date: Date) -> Pumping? {
  claim every day: Date {
    if day.day_number() == date.day_number() - 1 { result == @pumping_on(day) }
  }

  @pumping_on(try date.plus_days(-1))
}

pub fn Basin.pumping_on_day_after(self, date: Date) -> Pumping? {
  @pumping_on(try date.plus_days(1))
}

// Returns the minutes that were accepted for the day after this date.
pub fn Basin.planned_after(self, date: Date) -> Minutes? {
  @scheduled_after(date)?.minutes else (try @days.get(date)).next_minutes
}

fn Basin.scheduled_after(self, date: Date) -> Scheduled? { @scheduled.get(try date.plus_days(1)) }

pub fn Basin.is_scheduled(self, date: Date) -> Bool { @scheduled.has(date) }

pub fn Basin.week_ending(self, today: Today) -> List<Entry> {
  // Each of the seven dates gives its entry once.
  claim result == calendar.week_ending(today).filter_map(date => @days.get(date)?.entry)

  // No older or later entry gets in, and none of the week's is left out.
  claim every entry in result {
    any date, day in @days { is_in_week(date, today) and day.entry == entry }
  }

  claim every date, day in @days {
    if is_in_week(date, today) { result.has(day.entry) }
  }

  calendar.week_ending(today).filter_map(date => @entry_on(date))
}

spec fn is_in_week(date: Date, today: Date) -> Bool {
  0 <= today.day_number() - date.day_number() <= 6
}

pub fn Basin.planned_for(self, date: Date) -> Minutes? { @planned_after(try date.plus_days(-1)) }

// Returns the dates that have an accepted plan, oldest first.
pub fn Basin.planned_dates(self) -> List<Date> {
  single =
    @days.filter_map((date, day) => if day.next_minutes is none { none } else { date.plus_days(1) })
  (single + @scheduled.keys()).sorted()
}

// Returns all the records before this date, oldest first.
pub fn Basin.records_before(self, date: Date) -> List<Record> {
  @entered_dates().filter(day => day < date).sorted().filter_map(day => @record_on(day))
}

// Returns the scheduled days between a new day and the nearest earlier entry, oldest first, as they
// would have run at that entry's pump flow.
pub fn Basin.unrecorded_before(self, date: Date) -> List<PumpDay> {
  claim every day: Date {
    result.any(each => each.date == day) == @is_unrecorded(day, date)
  }

  claim every day in result { @is_as_scheduled(day.date, day.pumping, date) }

  proof all_unbroken(self)
  if @pumping_on(date) is not none { return [] }
  prove every day: Date {
    if @scheduled.get(day) is some(each) {
      each.made_on < day and @pumping_on(each.made_on) is not none
    }
  }

  earlier = @neighbor_before(date) else return []
  prove every day: Date {
    @is_unrecorded(day, date) == (@scheduled.has(day) and earlier.date < day < date)
  }

  dates = @scheduled.keys().filter(day => earlier.date < day < date).sorted()
  prove every day: Date { dates.has(day) == @is_unrecorded(day, date) }
  dates.map(day => PumpDay {
    date: day,
    pumping: Pumping { flow: earlier.pumping.flow, minutes: @scheduled[day].minutes },
  })
}

// Records each of those days as a pump-only day.
pub fn Basin.record_as_scheduled(edit self, date: Date) {
  claim every day: Date {
    if (old self).is_unrecorded(day, date) {
      @pumping_on(day) is some(pumping) and (old self).is_as_scheduled(day, pumping, date)
    } else {
      @pumping_on(day) == (old self).pumping_on(day)
    }
  }

  // Nobody types these days, so none may be a doubtful step from the day before it.
  claim every day: Date {
    if (old self).is_unrecorded(day, date) {
      @pumping_on(day) is some(pumping)
        and @pumping_on_day_before(day) is some(before)
        and pumping.flow == before.flow
        and readings.is_near(pumping.minutes, before.minutes)
    }
  }

  claim @can_record(date)

  prove every day: Date {
    if @is_unrecorded(day, date) {
      @scheduled.get(day) is some(each)
        and day.plus_days(-1) is some(before)
        and (@pumping_on(before)?.minutes else @scheduled.get(before)?.minutes) is some(from)
        and readings.is_near(each.minutes, from)
    }
  }

  unrecorded = @unrecorded_before(date)
  for at, day in unrecorded {
    invariant every other: Date {
      if unrecorded[..at].any(each => each.date == other) {
        @pump_only.get(other) is some(pumping) and (old self).is_as_scheduled(other, pumping, date)
      } else {
        @pump_only.get(other) == (old @pump_only).get(other)
      }
    }

    @pump_only[day.date] = day.pumping
  }

  prove every day: Date {
    @pump_only.has(day) == ((old @pump_only).has(day) or (old self).is_unrecorded(day, date))
  }

  prove every day: Date {
    if (old self).is_unrecorded(day, date) {
      day.plus_days(-1) is some(before)
        and ((old self).pumping_on(before) is not none or (old self).is_unrecorded(before, date))
    }
  }
}

// Records none of them, and withdraws their schedule from the first of them on.
pub fn Basin.withdraw_unrecorded(edit self, date: Date) {
  claim every day: Date { not @is_unrecorded(day, date) }
  claim @can_record(date)

  if @unrecorded_before(date).is_empty() { return }
  earlier = @neighbor_before(date) else panic("the days come after an entry")
  proof all_unbroken(self)
  prove every day: Date {
    if @is_unrecorded(day, date) or (day == date and @scheduled.has(day)) {
      earlier.date < day
        and @scheduled.get(day) is some(each)
        and each.made_on <= earlier.date
        and earlier.date.plus_days(1) is some(first)
        and @scheduled.get(first)?.made_on == each.made_on
        and @pumping_on(first) is none
    }
  }

  @withdraw_plan(earlier.date)
}

// Returns the neighbors that make this entry doubtful, oldest first: those whose wasting is over
// ten percent from its own, measured from the earlier day. There are none if its pump is as it's
// saved.
pub fn Basin.far_neighbors(self, date: Date, entry: Entry) -> List<PumpDay> {
  claim result.is_empty() == not @is_doubtful(date, entry)

  // It names each entry that this one is far from, and no other.
  claim every other: Date {
    result.any(neighbor => neighbor.date == other) == @casts_doubt(other, date, entry)
  }

  claim every neighbor in result { @pumping_on(neighbor.date) == neighbor.pumping }

  var far = List<PumpDay>()
  pumping = entry.pumping()
  if @pumping_on(date) == pumping { return far }

  if @neighbor_before(date) is some(earlier) and pumping.is_far_from(earlier.pumping) {
    far.push(earlier)
  }

  if @neighbor_after(date) is some(later) and later.pumping.is_far_from(pumping) { far.push(later) }

  far
}

fn Basin.neighbor_before(self, date: Date) -> PumpDay? {
  claim if result is some(found) {
    @pumping_on(found.date) == found.pumping and @is_gap(found.date, date)
  }

  claim every other: Date {
    if other < date and @pumping_on(other) is not none {
      result is some(found) and other <= found.date
    }
  }

  nearest = try @entered_dates().filter(day => day < date).max()
  PumpDay { date: nearest, pumping: try @pumping_on(nearest) }
}

fn Basin.neighbor_after(self, date: Date) -> PumpDay? {
  claim if result is some(found) {
    @pumping_on(found.date) == found.pumping and @is_gap(date, found.date)
  }

  claim every other: Date {
    if other > date and @pumping_on(other) is not none {
      result is some(found) and other >= found.date
    }
  }

  nearest = try @entered_dates().filter(day => day > date).min()
  PumpDay { date: nearest, pumping: try @pumping_on(nearest) }
}

// Enters a day's readings, or corrects them. The plan for the day after may already be running, so
// it's kept, unless the pump's minutes or flow that it started from were wrong. The rest of its
// schedule goes too.
pub fn Basin.record(edit self, date: Date, entry: Entry) {
  proved require @can_record(date)
  claim every day: Date {
    day == date or @pumping_on(day) == (old self).pumping_on(day)
  }

  claim every day: Date {
    @entry_on(day) == if day == date { entry } else { (old self).entry_on(day) }
  }

  is_same_start = if @pumping_on(date) is some(saved) {
    saved == entry.pumping()
  } else {
    @scheduled.get(date)?.minutes == entry.pump_minutes
  }

  if not is_same_start { withdraw_schedule(edit @scheduled, after: date) }
  next_minutes = if is_same_start and @days.get(date) is some(day) {
    day.next_minutes
  } else {
    none
  }

  @days[date] = Day { entry, next_minutes }
  _ = @pump_only.swap_remove(date)
  prove every day: Date {
    @pump_only.get(day) == if day == date { none } else { (old @pump_only).get(day) }
  }

  prove every later, day in @scheduled {
    (old @scheduled).get(later) == day
      and later.plus_days(-1) is some(before)
      and (before != date or is_same_start)
      and (day.made_on == before or @scheduled.get(before) == (old @scheduled).get(before))
  }
}

pub fn Basin.set_target(edit self, age: Positive) {
  claim @target_age == age

  @target_age = age
}

pub fn Basin.set_timer_step(edit self, step: TimerStep) {
  claim @timer_step == step

  @timer_step = step
}

pub fn Basin.plan_tomorrow(self, today: Today) -> Plan fails NoPlan {
  // The ten percent is measured from what was entered for today, and from no other day.
  claim if succeeds { @entry_on(today) == result.today }

  // It's made from this basin's target and step, and from just the entries of its last seven dates.
  claim if succeeds {
    result.target_age == @target_age
      and result.timer_step == @timer_step
      and readings.average(@week_ending(today)) is some(mean)
      and identical(result.average, mean)
  }

  // There's a plan whenever today is entered and one of those days can be used.
  claim (fails :today_not_entered) == (@entry_on(today) is none)
  claim succeeds
    == (@entry_on(today) is not none and readings.average(@week_ending(today)) is not none)

  entry = @entry_on(today) else fail NoPlan.today_not_entered
  plan.for_tomorrow(@week_ending(today), entry, @target_age, @timer_step)
    else fail NoPlan.no_usable_day
}

// Whether there's a plan for tomorrow that could be accepted.
pub fn Basin.can_plan_tomorrow(self, today: Today) -> Bool {
  _ = @plan_tomorrow(today) catch _ { return false }
  @pumping_on_day_after(today) is none
}

// Makes this tomorrow's plan. It takes the place of any schedule, unless that was made today and
// starts with the same minutes.
pub fn Basin.accept(edit self, today: Today, accepted: Plan) {
  proved require @entry_on(today) == accepted.today
  proved require @pumping_on_day_after(today) is none
  claim @planned_after(today) == accepted.setting.minutes

  minutes = accepted.setting.minutes
  if @scheduled_after(today) == (Scheduled { minutes, made_on: today }) { return }
  @withdraw_plan(today)
  @days[today] = Day { entry: accepted.today, next_minutes: minutes }
}

// Returns the first of this many days after today that has been entered.
pub fn Basin.first_entered(self, today: Today, length: schedule.Length) -> Date? {
  claim (result is none) == every date: Date {
    if 1 <= time.days_between(today, date) <= length { @pumping_on(date) is none }
  }

  for ahead in 1..=length {
    date = calendar.shift(today, ahead)
    if @pumping_on(date) is not none { return date }
  }

  none
}

// Replaces tomorrow's plan, and all of any schedule that was made today.
pub fn Basin.accept_schedule(edit self, today: Today, accepted: Schedule) {
  proved require @entry_on(today) == accepted.plan.today
  proved require @first_entered(today, accepted.days.size) is none
  claim every date: Date {
    ahead = time.days_between(today, date)
    if 0 <= ahead < accepted.days.size { @planned_after(date) == accepted.days[ahead].minutes }
  }

  @withdraw_plan(today)
  spec cleared = @scheduled
  for at, day in accepted.days {
    invariant every date: Date {
      ahead = time.days_between(today, date)
      @scheduled.get(date)
        == if 1 <= ahead <= at {
          Scheduled { minutes: accepted.days[ahead - 1].minutes, made_on: today }
        } else {
          cleared.get(date)
        }
    }

    invariant every date: Date {
      if 1 <= time.days_between(today, date) <= at + 1 { not cleared.has(date) }
    }

    @scheduled[calendar.shift(today, at + 1)] = Scheduled { minutes: day.minutes, made_on: today }
  }
}

// Withdraws the plan for the day after this date, and the rest of its schedule, unless that day has
// been entered.
pub fn Basin.withdraw_plan(edit self, date: Date) {
  claim if @pumping_on_day_after(date) is none { @planned_after(date) is none }
  claim every day, each in @scheduled {
    (old @scheduled).get(day) == each
      and (day <= date
        or @pumping_on_day_after(date) is not none
        or each.made_on != (old self).scheduled_after(date)?.made_on)
  }

  proof all_unbroken(self)
  if @pumping_on_day_after(date) is not none { return }
  if edit @days.get(date) is some(day) { day.next_minutes = none }
  withdraw_schedule(edit @scheduled, after: date)
}

// If the day after this date is scheduled, withdraws its schedule from that day on.
fn withdraw_schedule(edit scheduled: Map<Date, Scheduled>, after: Date) {
  claim every date: Date {
    is_withdrawn = after.plus_days(1) is some(first)
      and first <= date
      and (old scheduled).get(date)?.made_on == (old scheduled).get(first)?.made_on
    scheduled.get(date) == if is_withdrawn { none } else { (old scheduled).get(date) }
  }

  first = after.plus_days(1) else return
  made_on = scheduled.get(first)?.made_on else return
  scheduled.retain((date, day) => date < first or day.made_on != made_on)
}

// Withdraws each plan that's still to be run after today, and that was made from this source. There
// may be more than tomorrow's, since the operator can work on an older date.
pub fn Basin.withdraw_plans(edit self, source: Source, today: Today) {
  claim every date: Date {
    is_fed = source.feeds_plan(date, (old self).made_on(date), today)
    @planned_after(date)
      == if is_fed and @pumping_on_day_after(date) is none {
        none
      } else {
        (old self).planned_after(date)
      }
  }

  claim every date: Date {
    @planned_after(date) is none or @made_on(date) == (old self).made_on(date)
  }

  was = copy self

  // A scheduled day is never left without the one that it steps from.
  prove every date, day in @scheduled {
    if date.plus_days(-1) is some(before)
        and day.made_on != before
        and was.is_stale_for(before, source, today) {
      was.is_stale_for(date, source, today)
    }
  } by {
    stale_goes_on(was, date, source, today)
  }

  dates = @days.keys()
  for at, date in dates {
    invariant every day: Date {
      @days.get(day)
        == if dates[..at].has(day) and was.is_stale_after(day, source, today) {
          Day { entry: was.days[day].entry }
        } else {
          was.days.get(day)
        }
    }

    if was.is_stale_after(date, source, today) { @days[date].next_minutes = none }
  }

  @scheduled.retain((date, _) => not was.is_stale_for(date, source, today))
  prove every date: Date {
    @scheduled.get(date)
      == if was.is_stale_for(date, source, today) { none } else { was.scheduled.get(date) }
  }

  prove every date, day in @scheduled {
    date.plus_days(-1) is some(before)
      and (was.pumping_on(before) is not none
        or @scheduled.get(before) == was.scheduled.get(before))
      and (day.made_on == before or @scheduled.get(before) == was.scheduled.get(before))
  }
}

proof fn stale_goes_on(basin: Basin, date: Date, source: Source, today: Today) {
  claim if basin.scheduled.get(date) is some(day)
      and date.plus_days(-1) is some(before)
      and day.made_on != before {
    not basin.is_stale_for(before, source, today) or basin.is_stale_for(date, source, today)
  }

  if basin.scheduled.get(date) is some(day)
      and date.plus_days(-1) is some(before)
      and day.made_on != before
      and before.plus_days(-1) is some(earlier) {
    prove before.plus_days(1) == date and earlier.plus_days(1) == before
    prove basin.made_on(before) == day.made_on and basin.made_on(earlier) == day.made_on
  }
}

// Whether a change to this source withdraws the plan for this date.
fn Basin.is_stale_for(self, date: Date, source: Source, today: Today) -> Bool {
  date.plus_days(-1) is some(before) and @is_stale_after(before, source, today)
}

fn Basin.is_stale_after(self, date: Date, source: Source, today: Today) -> Bool {
  source.feeds_plan(date, @made_on(date), today) and @pumping_on_day_after(date) is none
}

// Returns the day whose readings the plan for the day after this date was made from.
fn Basin.made_on(self, date: Date) -> Date { @scheduled_after(date)?.made_on else date }

// Whether the plan for the day after this date is for after today, and is made from this source. A
// scheduled day also rests on the days of its schedule that come before it.
fn Source.feeds_plan(self, date: Date, made_on: Date, today: Today) -> Bool {
  date >= today and match self {
    :entry(changed) => changed <= date and time.days_between(changed, made_on) <= 6
    :target | :timer_step => true
  }
}
