// A day's readings, and their average over a week.
import ./pump { Minutes }

// A number as the operator typed it.
pub type Amount = Decimal(3)
pub type Positive = Amount where it > 0
pub type NotNegative = Amount where it >= 0

// What the operator enters for one day. A concentration is none if it's missing.
pub data Entry {
  volume: Positive,            // m³
  mixed_liquor: Amount?,       // mg/L
  return_solids: Amount?,      // mg/L
  effluent_solids: Amount?,    // mg/L
  effluent_flow: NotNegative,  // m³ a day
  pump_flow: Positive,         // m³ an hour, while the waste pump runs
  pump_minutes: Minutes,
}

// How the waste pump ran on one day.
pub data Pumping { flow: Positive, minutes: Minutes }

// What the sludge age is worked out from, for one day or as an average. Both flows are in m³ a day.
pub data Readings {
  volume: F64,
  mixed_liquor: F64,
  return_solids: F64,
  effluent_solids: F64,
  effluent_flow: F64,
  waste_flow: F64,
}

Readings is vector

pub data Average { readings: Readings, days_used: Size }

const zero = Readings {
  volume: 0.0,
  mixed_liquor: 0.0,
  return_solids: 0.0,
  effluent_solids: 0.0,
  effluent_flow: 0.0,
  waste_flow: 0.0,
}

pub fn Entry.pumping(self) -> Pumping {
  claim result.flow == @pump_flow and result.minutes == @pump_minutes

  Pumping { flow: @pump_flow, minutes: @pump_minutes }
}

// Returns the m³ that this day's pump wastes in that many minutes.
pub fn Pumping.volume_in(self, minutes: F64) -> F64 { F64(@flow) * minutes / 60.0 }

pub fn Pumping.volume(self) -> F64 { @volume_in(F64(@minutes)) }

// Whether this day wastes over ten percent more, or less, than the other.
pub fn Pumping.is_far_from(self, other: Pumping) -> Bool {
  spec mine = @flow.units * @minutes
  spec theirs = other.flow.units * other.minutes
  claim result == (100 * mine < 90 * theirs or 100 * mine > 110 * theirs)

  now = i128(@flow.units) * @minutes
  before = i128(other.flow.units) * other.minutes
  10 * now < 9 * before or 10 * now > 11 * before
}

// The volume that a day wastes, exactly, in sixtieths of a liter.
pub spec fn Pumping.wasting(self) -> Int { @flow.units * @minutes }

// Whether a volume is within ten percent of an earlier one.
pub spec fn is_near(volume: Int, earlier: Int) -> Bool {
  90 * earlier <= 100 * volume <= 110 * earlier
}

spec fn is_complete(entry: Entry) -> Bool {
  entry.mixed_liquor is some(mixed)
    and mixed > 0
    and entry.return_solids is some(returned)
    and returned > 0
    and entry.effluent_solids is some(effluent)
    and effluent > 0
}

// Returns none for a day that's left out of the average.
pub fn Entry.readings(self) -> Readings? {
  claim (result is not none) == is_complete(self)

  // Each number is the one that was entered in its own field.
  claim if result is some(day) {
    identical(day.volume, F64(@volume))
      and @mixed_liquor is some(mixed)
      and identical(day.mixed_liquor, F64(mixed))
      and @return_solids is some(returned)
      and identical(day.return_solids, F64(returned))
      and @effluent_solids is some(effluent)
      and identical(day.effluent_solids, F64(effluent))
      and identical(day.effluent_flow, F64(@effluent_flow))
      and identical(day.waste_flow, F64(@pump_flow) * F64(@pump_minutes) / 60.0)
  }

  Readings {
    volume: F64(@volume),
    mixed_liquor: try usable(@mixed_liquor),
    return_solids: try usable(@return_solids),
    effluent_solids: try usable(@effluent_solids),
    effluent_flow: F64(@effluent_flow),
    waste_flow: @pumping().volume(),
  }
}

fn usable(concentration: Amount?) -> F64? {
  amount = try concentration
  if amount > 0 { F64(amount) } else { none }
}

// The sum of the complete days' readings. It spells out its zero, so that it checks the code's.
spec fn sum_of_complete(entries: [Entry]) -> Readings {
  last = entries.last() else return Readings {
    volume: 0.0,
    mixed_liquor: 0.0,
    return_solids: 0.0,
    effluent_solids: 0.0,
    effluent_flow: 0.0,
    waste_flow: 0.0,
  }

  before = sum_of_complete(entries[..entries.size - 1])
  if last.readings() is some(day) { before + day } else { before }
}

// Averages the days that have all three concentrations, or returns none if no day has.
pub fn average(entries: [Entry]) -> Average? {
  spec complete = entries.count(entry => is_complete(entry))
  claim (result is none) == (complete == 0)
  claim if result is some(mean) {
    mean.days_used == complete
      and identical(mean.readings, sum_of_complete(entries) / F64(mean.days_used))
  }

  var sum = zero, days_used = 0
  for at, entry in entries {
    invariant identical(sum, sum_of_complete(entries[..at]))

    sum += entry.readings() else continue
    days_used += 1
  }

  if days_used == 0 { return none }
  Average { readings: sum / F64(days_used), days_used }
}
