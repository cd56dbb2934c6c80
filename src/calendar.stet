// The days around the one that the console is working on.
import time { Date }

// A date that has a year to spare on each side.
pub type Today = Date where 1 <= it.year <= 9998, "must be in the years 1 to 9998"

pub fn yesterday(today: Today) -> Date {
  claim result.day_number() == today.day_number() - 1

  shift(today, -1)
}

pub fn tomorrow(today: Today) -> Date {
  claim result.day_number() == today.day_number() + 1

  shift(today, 1)
}

// Returns the seven dates that end with today, oldest first.
pub fn week_ending(today: Today) -> List<Date> {
  claim result.size == 7
  claim every at, date in result { date.day_number() == today.day_number() - 6 + at }

  shift(today, -6).through(today)
}

pub fn shift(today: Today, days: Int) -> Date {
  claim result.day_number() == today.day_number() + days

  today.plus_days(days) else panic("the calendar has a year to spare at each end")
}
