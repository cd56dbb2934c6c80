// What the tests in sessions/ share. They run the real main on a simulated machine.
//
// A session's answers are separated by commas, and an empty one is a blank line. The first picks a
// basin. From its menu, 1 enters today, 2 corrects yesterday, 3 plans, 4 shows the week, 5 sets the
// target, 6 schedules and 7 sets the step.
import time { Date }
import server/scenarios { CommandResult, run_command }
import ./basin
import ./model { Sample }
import ./plant
import ./samples { days_ago }

pub const save_anyway = "Save it anyway? [y/n]"
pub const accept_schedule = "Accept this capped schedule? [y/n]"
pub const did_it_run = "Did the pump run as scheduled? [y/n]"
pub const nothing_changed = "Nothing changed."

// Returns the answers for a day's readings, up to the pump's flow and minutes. With these defaults,
// and a pump of "60,120", the sludge is 12 days old.
pub fn lab(volume: Str = "4000", mixed_liquor: Str = "3000") -> Text {
  "{volume},{mixed_liquor},7500,10,10000"
}

// The answers for a day whose sludge is 20 days old, so that its plan is capped at 132 minutes.
pub const too_old = "{lab(mixed_liquor: "5000")},60,120"

// Each of these answers, and the minutes that are then accepted.
pub fn each_answer() -> (Text, Text?) {
  is_yes = each(true, false)
  if is_yes { (each("y", "yes", "YES"), "132 minutes") } else { (each("n", "no", "No"), none) }
}

// Turns answers that are separated by commas into lines.
pub fn lines(answers: Str) -> Text { "{answers.replace(",", "\n")}\n" }

// Returns this day of January 2027. The 4th and the 11th are Mondays, and the 8th is a Friday.
pub fn january(day: Int) -> Date { days_ago(4 - day) }

// Returns the arguments that work as if today were this date.
pub fn on(date: Date) -> Text { "--date {date}" }

pub fn run(date: Date, answers: Str) -> CommandResult {
  run_command(on(date), input: lines(answers))
}

// Runs a session that should end well, and returns what it printed.
pub fn session(date: Date, answers: Str) -> Text {
  outcome = run(date, answers)
  expect outcome.exit_code == 0 and outcome.stderr == ""
  outcome.stdout
}

// Runs a scene on a machine that has one basin, North, with a target of 12 days.
pub fn with_north(scene: fn()) {
  scenarios.run(main, autostart: false, () => {
    _ = session(january(4), "1,North,12")
    scene()
  })
}

// Runs a scene in which North's target is 10 days, and its timer has this step.
pub fn with_step(step: Int, scene: fn()) {
  with_north(() => {
    _ = session(january(4), "1,5,10,7,{step}")
    scene()
  })
}

// Runs a scene in which North's target is 10 days, Friday the 8th has 120 minutes, and its capped
// plan of 132 has been accepted.
pub fn after_friday(scene: fn()) {
  with_north(() => {
    _ = session(january(4), "1,5,10")
    expect not session(january(8), "1,1,{lab()},60,120,y").contains(save_anyway)
    expect saved_north().planned_for(january(9)) == 132
    scene()
  })
}

// Runs a scene in which Friday's schedule of 132, 145 and 146 minutes has been accepted.
pub fn after_weekend(scene: fn()) {
  after_friday(() => {
    _ = session(january(8), "1,6,,y")
    expect plans() == [(9, 132), (10, 145), (11, 146)]
    scene()
  })
}

pub fn saved_north() -> basin.Basin { plant.load("wasting.json").basins[0] }

// Returns the days of January that North has plans for, and their minutes.
pub fn plans() -> List<(Int, Int)> {
  north = saved_north()
  north.planned_dates().filter_map(date => (Int(date.day), Int(try north.planned_for(date))))
}

// Returns the days of January that North has as pump only, and their minutes.
pub fn pump_only_days() -> List<(Int, Int)> {
  north = saved_north()
  january(1).through(january(31)).filter_map(date => {
    :pump_only(pumping) = try north.record_on(date) else return none
    (Int(date.day), Int(pumping.minutes))
  })
}

// Returns the plan for the 5th, as the week's view gives it on the 4th.
pub fn accepted_for_tuesday() -> Text? {
  (_, rest) = session(january(4), "1,4").cut_text("The accepted plan for 2027-01-05 is ")
  (try rest).cut('.').0
}

// Returns the days of January that a session named as withdrawn.
pub fn withdrawn(printed: Str) -> List<Int> {
  printed.lines().filter_map(line => {
    (day, rest) = (try line.strip_prefix("The plan for 2027-01-")).cut(' ')
    if (try rest).starts_with("is withdrawn") { day.to_int() } else { none }
  })
}

// Returns the answers for all of a model's day, with its pump.
pub fn answers_for(sample: Sample) -> Text {
  entry = sample.entry()
  solids = "{30 * sample.mixed},{75 * sample.returned},{sample.effluent}"
  "{entry.volume},{solids},{entry.effluent_flow},{entry.pump_flow},{entry.pump_minutes}"
}
