// Finds the entries that make a new one doubtful, as its wasting is far from theirs.
part of basin

// Whether the entry is a new or changed pump entry that's over ten percent from the nearest one on
// either side.
pub spec fn Basin.is_doubtful(self, date: Date, entry: Entry) -> Bool {
  any other: Date { @casts_doubt(other, date, entry) }
}

spec fn Basin.casts_doubt(self, other: Date, date: Date, entry: Entry) -> Bool {
  not @has_same_pump(date, entry)
    and @pumping_on(other) is some(neighbor)
    and (@is_gap(other, date)
        and not readings.is_near(entry.pumping().wasting(), neighbor.wasting())
      or @is_gap(date, other)
        and not readings.is_near(neighbor.wasting(), entry.pumping().wasting()))
}

spec fn Basin.has_same_pump(self, date: Date, entry: Entry) -> Bool {
  @pumping_on(date) is some(saved)
    and (saved.flow, saved.minutes) == (entry.pump_flow, entry.pump_minutes)
}

// Returns the neighbors that make this entry doubtful, oldest first: those whose wasting is over
// ten percent from its own, measured from the earlier day. There are none if its pump is as it's
// saved.
pub fn Basin.far_neighbors(self, date: Date, entry: Entry) -> List<PumpDay> {
  claim result.is_empty() == not @is_doubtful(date, entry)

  // It names each entry that this one is far from, and no other.
  claim every other: Date {
    result.any(neighbor => neighbor.date == other) == @casts_doubt(other, date, entry)
  }

  claim every neighbor in result { @pumping_on(neighbor.date) == neighbor.pumping }

  var far = List<PumpDay>()
  pumping = entry.pumping()
  if @pumping_on(date) == pumping { return far }

  if @neighbor_before(date) is some(earlier) and pumping.is_far_from(earlier.pumping) {
    far.push(earlier)
  }

  if @neighbor_after(date) is some(later) and later.pumping.is_far_from(pumping) { far.push(later) }

  far
}
