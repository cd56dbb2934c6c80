// Values that several modules' tests start from.
import time { Date }
import ./calendar { Today }
import ./readings { Entry }

// The basin holds 12,000 kg of solids. Each day 100 kg leave in the effluent and 900 kg are wasted,
// at 7.5 kg a minute, so the sludge is 12 days old.
pub const typical = Entry {
  volume: 4000,
  mixed_liquor: 3000,
  return_solids: 7500,
  effluent_solids: 10,
  effluent_flow: 10_000,
  pump_flow: 60,
  pump_minutes: 120,
}

pub const today: Today = Date { year: 2027, month: 1, day: 4 }

pub fn days_ago(days: Int) -> Date { today.plus_days(-days) else panic("that's a date") }
