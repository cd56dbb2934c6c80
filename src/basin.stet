// One basin's target and daily entries.
import json { Json }
import time { Date }
import ./calendar { Today }
import ./plan { Plan }
import ./readings { Entry, Positive }

pub type Name = Text where is_name(it), "must be printable, and not blank"

pub type Basin {
  pub readonly name: Name,
  pub readonly target_age: Positive,  // in days
  entries: Map<Date, Entry> = Map(),
}

pub Basin is Json

// Why tomorrow can't be planned.
pub table NoPlan    | message: Str {
  today_not_entered | "Today's readings haven't been entered."
  no_usable_day     | "None of the last seven days has all three concentrations above 0."
}

fn is_name(text: Str) -> Bool {
  not text.is_blank() and not text.chars.any(char => char.is_unsafe_to_print())
}

pub fn Basin.new(take name: Name, target_age: Positive) -> Basin { Basin { name, target_age } }

pub fn Basin.entry_on(self, date: Date) -> Entry? { @entries.get(date) }

pub fn Basin.week_ending(self, today: Today) -> List<Entry> {
  calendar.week_ending(today).filter_map(date => @entry_on(date))
}

// Returns all the entries before this date, oldest first.
pub fn Basin.entries_before(self, date: Date) -> List<Entry> {
  @entries.keys().filter(day => day < date).sorted().filter_map(day => @entry_on(day))
}

// Enters a day's readings, or corrects them.
pub fn Basin.record(edit self, date: Date, entry: Entry) {
  claim every day: Date {
    @entry_on(day) == if day == date { entry } else { (old self).entry_on(day) }
  }

  @entries[date] = entry
}

pub fn Basin.set_target(edit self, age: Positive) { @target_age = age }

pub fn Basin.plan_tomorrow(self, today: Today) -> Plan fails NoPlan {
  // The ten percent is measured from what was entered for today, and from no other day.
  claim if succeeds { @entry_on(today) == result.today }

  entry = @entry_on(today) else fail NoPlan.today_not_entered
  plan.for_tomorrow(@week_ending(today), entry, @target_age) else fail NoPlan.no_usable_day
}
