// Puts plans and readings into words. A function whose name begins with `of_` returns whole lines,
// each with its newline, and may return none of them. The others return phrases, or a table's
// cells.
import time { Date }
import unicode
import zone
import ./basin { Basin, PumpDay, Source }
import ./calendar { Today }
import ./offer { Offer }
import ./plan { Plan }
import ./pump { Cap, Minutes, Setting, TimerStep, Unrounded }
import ./readings { Amount, Entry, Positive, Pumping }
import ./schedule { Schedule }

// How a missing concentration is shown, and typed.
pub const missing = "-"

const left_out = "That day is left out of the average: a concentration is missing or not above 0.\n"

const out_of_reach =
  "The effluent carries off too many solids to reach the target, even with no wasting.\n"

pub fn amount(number: Amount?) -> Text {
  if number is some(known) { known.text().without_trailing_zeros() } else { missing }
}

pub fn days(age: Amount) -> Text {
  if age == 1 { "1 day" } else { "{amount(age)} days" }
}

pub fn minutes(count: Int) -> Text { "{count} {if count == 1 { "minute" } else { "minutes" }}" }

// Says that the timer can't be set to these minutes, or nothing if it can.
pub fn of_timer_warning(count: Minutes, timer_step: TimerStep) -> Text {
  claim result.is_empty() == (count % timer_step == 0)

  if pump.is_on_step(count, timer_step) { return "" }
  "The timer can't be set to {minutes(count)}, as its step is {timer_step}.\n"
}

// Warns once of each number of minutes that the timer can't be set to. Then it says why they're so,
// going by the first day that has each.
fn of_off_step(settings: [Setting], timer_step: TimerStep) -> Text {
  proved require every setting in settings {
    setting.unrounded is not none or setting.minutes % timer_step == 0
  }

  claim every setting in settings {
    result.contains(of_timer_warning(setting.minutes, timer_step))
  }

  var warnings = "", warned = List<Minutes>(), reasons = List<Unrounded>()
  for at, setting in settings {
    invariant every count in warned { warnings.contains(of_timer_warning(count, timer_step)) }
    invariant every done in settings[..at] { done.unrounded is none or warned.has(done.minutes) }

    why = setting.unrounded else continue
    if warned.has(setting.minutes) { continue }
    warned.push(setting.minutes)
    warnings.add(of_timer_warning(setting.minutes, timer_step))
    reasons.push_unique(why)
  }

  warnings + reasons.map(why => of_unrounded(why)).join("")
}

fn of_unrounded(why: Unrounded) -> Text {
  match why {
    :no_step_fits =>
      "Rounding to a step would change the wasting by over 10%, or move it away from the target.\n"
    :would_strand => "Rounding down to a step would leave under ten steps, from which no plan can raise the pump.\n"
  }
}

pub fn of_plan(plan: Plan) -> Text {
  claim result.contains(of_timer_warning(plan.setting.minutes, plan.timer_step))

  now = plan.today.pump_minutes
  next = plan.setting.minutes
  tomorrow: List<Text> = [
    "  Tomorrow",
    "{minutes(next)}, {volume(plan, F64(next))} ({change(now, next)})",
  ]
  var text = unicode.format_table(basis(plan) + [tomorrow], [])
  text.add(of_cap(plan.setting, now, plan.timer_step))
  text.add(of_stuck(plan.setting, now, plan.timer_step))
  if plan.is_out_of_reach() { text.add(out_of_reach) }
  text + of_off_step([plan.setting], plan.timer_step)
}

pub fn of_schedule(schedule: Schedule, today: Today) -> Text {
  claim every day in schedule.days {
    result.contains(of_timer_warning(day.minutes, schedule.plan.timer_step))
  }

  plan = schedule.plan
  var rows = List<List<Text>>(), before = plan.today.pump_minutes, stuck = ""
  for at, day in schedule.days {
    date = calendar.shift(today, at + 1)
    pumping = Pumping { flow: plan.today.pump_flow, minutes: day.minutes }
    var row: List<Text> = [
      "  {weekday(date)}",
      "{date}",
      minutes(day.minutes),
      "{wasted(pumping)} m³",
    ]
    if day.cap is some(cap) { row.push("capped: at most {limit(cap, before)}") }
    rows.push(row)
    stuck = of_stuck(day, before, plan.timer_step)
    before = day.minutes
  }

  rows.push(["  Total", "", "", "{rounded(schedule.volume())} m³"])
  var text = unicode.format_table(basis(plan), [])
  text.add(unicode.format_table(rows, [:left, :left, :right, :right]))
  if schedule.days[schedule.days.size - 1].cap is not none {
    text.add(
      if schedule.days_until_uncapped() is some(count) {
        "Such steps would first be uncapped on {calendar.shift(today, count)}.\n"
      } else {
        "Such steps would never be uncapped.\n"
      }
    )
  }

  text.add(stuck)
  if plan.is_out_of_reach() { text.add(out_of_reach) }
  text + of_off_step(schedule.days, plan.timer_step)
}

// Returns the rows that say what a plan starts from, and what it heads for.
fn basis(plan: Plan) -> List<List<Text>> {
  age = if plan.sludge_age() is some(known) {
    "{known.to_fixed(1)} days"
  } else {
    "unlimited, as no solids leave"
  }

  // This is rounded down as the plan is, or a plan of 119 minutes could appear beside 120.0.
  wanted = (plan.wanted * 10.0).floor() / 10.0
  now = plan.today.pump_minutes
  var rows: List<List<Text>> = [
    ["  Sludge age", "{age}, from {plan.average.days_used} of the last 7 days"],
    ["  Target age", days(plan.target_age)],
    ["  Target needs", "{wanted.to_fixed(1)} minutes, {volume(plan, wanted)}"],
  ]

  if plan.timer_step > 1 { rows.push(["  Timer step", minutes(plan.timer_step)]) }
  rows.push(["  Today", "{minutes(now)}, {volume(plan, F64(now))}"])
  rows
}

fn weekday(date: Date) -> Text { zone.format("%A", date.start_of_day()) }

fn volume(plan: Plan, pump_time: F64) -> Text {
  "{plan.today.pumping().volume_in(pump_time).to_fixed(1)} m³"
}

fn change(now: Int, next: Int) -> Text {
  if next == now { return "no change" }
  percent = F64(100 * (next - now).abs()) / F64(now)
  "{if next > now { "up" } else { "down" }} {percent.to_fixed(1)}%"
}

// Says which limit holds a plan back from today's minutes, or nothing if none does.
fn of_cap(setting: Setting, now: Int, timer_step: TimerStep) -> Text {
  cap = setting.cap else return ""
  step = setting.step(timer_step)
  why = match cap {
    :rise => "{minutes(setting.minutes + step)} would be more than 10% above today's {now}"
    :fall => "{minutes(setting.minutes - step)} would be more than 10% below today's {now}"
    :whole_day => "the pump can't run for more than {pump.minutes_per_day} minutes a day"
  }

  "Capped: {why}.\n"
}

// Says why a capped day can't move from the day before's minutes, or nothing if it can.
fn of_stuck(day: Setting, before: Int, timer_step: TimerStep) -> Text {
  step = day.step(timer_step)
  movable = pump.fewest_movable(step)
  if day.cap is none or day.minutes != before or before >= movable { return "" }

  least = if step == 1 { "any change" } else { "a step of {step}" }
  "Below {movable} minutes a day, {least} is over 10%, so no plan can move the pump.\n"
}

// Names the limit that holds a scheduled day, from the minutes of the day before it.
fn limit(cap: Cap, before: Int) -> Text {
  match cap {
    :rise => "10% above {before}"
    :fall => "10% below {before}"
    :whole_day => "{pump.minutes_per_day} a day"
  }
}

// Says why an entry is doubtful. A slip in the pump's minutes or flow matters most, since the next
// plan's ten percent is measured from them.
pub fn of_doubtful(entry: Entry, far: [PumpDay]) -> Text {
  volume = wasted(entry.pumping())
  var text = "This entry wastes {volume} m³. The wasting differs by more than 10% from:\n"
  for neighbor in far {
    text.add("  {wasted(neighbor.pumping)} m³ on {neighbor.date}\n")
  }

  text
}

pub fn of_unrecorded(unrecorded: [PumpDay]) -> Text {
  rows: List<List<Text>> = unrecorded.map(day => [
    "  {weekday(day.date)}",
    "{day.date}",
    "{minutes(day.pumping.minutes)} at {amount(day.pumping.flow)} m³ an hour",
  ])

  "Scheduled since the last entry:\n{unicode.format_table(rows, [])}"
}

// Says what has just been saved.
pub fn of_change(basin: Basin, source: Source) -> Text {
  match source {
    :entry(date) => {
      is_left_out = basin.entry_on(date) is some(entry) and entry.readings() is none
      "Saved the readings for {date}.\n{if is_left_out { left_out } else { "" }}"
    }
    :target => "The target for {basin.name} is {days(basin.target_age)}.\n"
    :timer_step => "The timer's step for {basin.name} is {minutes(basin.timer_step)}.\n"
  }
}

// Lists the plans that a change has withdrawn. A scheduled day is named unless it's tomorrow and is
// planned again at once. A plan for one day is only named if it's for after tomorrow, or for
// today before that's been entered.
pub fn of_withdrawn(before: Basin, after: Basin, today: Today) -> Text {
  tomorrow = calendar.tomorrow(today)
  var text = ""
  for date in before.planned_dates() {
    if after.planned_for(date) is not none { continue }

    if before.is_scheduled(date) {
      if date == tomorrow and after.can_plan_tomorrow(today) { continue }
      text.add("The plan for {date} is withdrawn from the schedule.\n")
    } else if date > tomorrow or (date == today and after.pumping_on(today) is none) {
      text.add("The plan for {date} is withdrawn, as it came from what was just changed.\n")
    }
  }

  text
}

// Says how long to run the pump at a flow that the plan wasn't made for, or why nothing is offered.
pub fn of_changed_flow(offer: Offer) -> Text {
  day_before = offer.day_before
  advice = if offer.minutes is some(count) {
    "run the pump for {minutes(count)}."
  } else {
    """
      no minutes are offered, since none would waste
      within 10% of the day before's {wasted(day_before)} m³.
      {nearest_misses(offer.flow, day_before)}
      """
  }

  """
    The accepted plan is {minutes(offer.planned)} at {amount(day_before.flow)} m³ an hour.
    At {amount(offer.flow)} m³ an hour, {advice}

    """
}

// Says what the minutes that come closest to the day before's volume would waste at this flow.
fn nearest_misses(pump_flow: Positive, day_before: Pumping) -> Text {
  too_few = i128(day_before.flow.units) * day_before.minutes / pump_flow.units
  if too_few >= pump.minutes_per_day {
    return "A whole day of {would_waste(pump_flow, pump.minutes_per_day)}."
  }

  "{would_waste(pump_flow, Int(too_few))}, and {would_waste(pump_flow, Int(too_few) + 1)}."
}

fn would_waste(flow: Positive, count: Minutes) -> Text {
  "{minutes(count)} would waste {wasted(Pumping { flow, minutes: count })} m³"
}

// Lists the plans that have been accepted for today and tomorrow, and any later scheduled days.
pub fn of_accepted(basin: Basin, today: Today) -> Text {
  tomorrow = calendar.tomorrow(today)
  later = basin.planned_dates().filter(date => date > tomorrow and basin.is_scheduled(date))
  var text = ""
  for date in [today, tomorrow] + later {
    count = basin.planned_for(date) else continue
    text.add("The accepted plan for {date} is {minutes(count)}.\n")
    text.add(of_timer_warning(count, basin.timer_step))
  }

  text
}

// Returns a table of the last seven days, with their average.
pub fn of_week(basin: Basin, today: Today) -> Text {
  var rows: List<List<Text>> = [
    ["", "Volume", "Mixed", "Return", "Effl.", "Effl.", "Pump", "Pump", "Waste"],
    ["Date", "m³", "mg/L", "mg/L", "mg/L", "m³/d", "m³/h", "min", "m³/d"],
  ]

  for date in calendar.week_ending(today) {
    cells: List<Text> = match basin.record_on(date) {
      some(:full(entry)) => day_cells(entry)
      some(:pump_only(pumping)) => pump_only_cells(pumping)
      none => []
    }

    rows.push(["{date}"] + cells)
  }

  if readings.average(basin.week_ending(today)) is some(average) {
    mean = average.readings
    rows.push([
      "Average",
      rounded(mean.volume),
      rounded(mean.mixed_liquor),
      rounded(mean.return_solids),
      rounded(mean.effluent_solids),
      rounded(mean.effluent_flow),
      "",
      "",
      rounded(mean.waste_flow),
      "{average.days_used} used",
    ])
  }

  unicode.format_table(rows, [
    :left,
    :right,
    :right,
    :right,
    :right,
    :right,
    :right,
    :right,
    :right,
  ])
}

fn day_cells(entry: Entry) -> List<Text> {
  var cells: List<Text> = [
    amount(entry.volume),
    amount(entry.mixed_liquor),
    amount(entry.return_solids),
    amount(entry.effluent_solids),
    amount(entry.effluent_flow),
    amount(entry.pump_flow),
    "{entry.pump_minutes}",
    wasted(entry.pumping()),
  ]

  if entry.readings() is none { cells.push("left out") }
  cells
}

fn pump_only_cells(pumping: Pumping) -> List<Text> {
  ["", "", "", "", "", amount(pumping.flow), "{pumping.minutes}", wasted(pumping), "pump only"]
}

fn wasted(pumping: Pumping) -> Text { rounded(pumping.volume()) }

fn rounded(number: F64) -> Text { number.to_fixed(1).without_trailing_zeros() }
