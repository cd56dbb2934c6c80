// These tests run the real main on a simulated machine. Those in sessions/ share the helpers.
import time { Date }
import server/scenarios { CommandResult, read_file, run_command }
import ./basin
import ./model { Sample }
import ./plant
import ./pump { TimerStep }
import ./readings
import ./samples { days_ago }

pub const save_anyway = "Save it anyway? [y/n]"
pub const accept_schedule = "Accept this capped schedule? [y/n]"
pub const did_it_run = "Did the pump run as scheduled? [y/n]"
pub const nothing_changed = "Nothing changed."

// Returns the answers for a day's readings, up to the pump's flow and minutes. With these defaults,
// and a pump of "60,120", the sludge is 12 days old.
pub fn lab(volume: Str = "4000", mixed_liquor: Str = "3000") -> Text {
  "{volume},{mixed_liquor},7500,10,10000"
}

// The answers for a day whose sludge is 20 days old, so that its plan is capped at 132 minutes.
pub const too_old = "{lab(mixed_liquor: "5000")},60,120"

// Each of these answers, and the minutes that are then accepted.
pub fn each_answer() -> (Text, Text?) {
  is_yes = each(true, false)
  if is_yes { (each("y", "yes", "YES"), "132 minutes") } else { (each("n", "no", "No"), none) }
}

// Turns answers that are separated by commas into lines.
pub fn lines(answers: Str) -> Text { "{answers.replace(",", "\n")}\n" }

// Returns this day of January 2027. The 4th and the 11th are Mondays, and the 8th is a Friday.
pub fn january(day: Int) -> Date { days_ago(4 - day) }

// Returns the arguments that work as if today were this date.
pub fn on(date: Date) -> Text { "--date {date}" }

pub fn run(date: Date, answers: Str) -> CommandResult {
  run_command(on(date), input: lines(answers))
}

// Runs a session that should end well, and returns what it printed.
pub fn session(date: Date, answers: Str) -> Text {
  outcome = run(date, answers)
  expect outcome.exit_code == 0 and outcome.stderr == ""
  outcome.stdout
}

// Runs a scene on a machine that has one basin, North, with a target of 12 days.
pub fn with_north(scene: fn()) {
  scenarios.run(main, autostart: false, () => {
    _ = session(january(4), "1,North,12")
    scene()
  })
}

// Runs a scene in which North's target is 10 days, and its timer has this step.
pub fn with_step(step: Int, scene: fn()) {
  with_north(() => {
    _ = session(january(4), "1,5,10,7,{step}")
    scene()
  })
}

// Runs a scene in which North's target is 10 days, Friday the 8th has 120 minutes, and its capped
// plan of 132 has been accepted.
pub fn after_friday(scene: fn()) {
  with_north(() => {
    _ = session(january(4), "1,5,10")
    expect not session(january(8), "1,1,{lab()},60,120,y").contains(save_anyway)
    expect saved_north().planned_for(january(9)) == 132
    scene()
  })
}

// Runs a scene in which Friday's schedule of 132, 145 and 146 minutes has been accepted.
pub fn after_weekend(scene: fn()) {
  after_friday(() => {
    _ = session(january(8), "1,6,,y")
    expect plans() == [(9, 132), (10, 145), (11, 146)]
    scene()
  })
}

pub fn saved_north() -> basin.Basin { plant.load("wasting.json").basins[0] }

// Returns the days of January that North has plans for, and their minutes.
pub fn plans() -> List<(Int, Int)> {
  north = saved_north()
  north.planned_dates().filter_map(date => (Int(date.day), Int(try north.planned_for(date))))
}

// Returns the days of January that North has as pump only, and their minutes.
pub fn pump_only_days() -> List<(Int, Int)> {
  north = saved_north()
  january(1).through(january(31)).filter_map(date => {
    :pump_only(pumping) = try north.record_on(date) else return none
    (Int(date.day), Int(pumping.minutes))
  })
}

pub fn accepted_for_tuesday() -> Text? {
  (_, rest) = session(january(4), "1,4").cut_text("The accepted plan for 2027-01-05 is ")
  (try rest).cut('.').0
}

// Returns the days of January that a session named as withdrawn.
pub fn withdrawn(printed: Str) -> List<Int> {
  printed.lines().filter_map(line => {
    (day, rest) = (try line.strip_prefix("The plan for 2027-01-")).cut(' ')
    if (try rest).starts_with("is withdrawn") { day.to_int() } else { none }
  })
}

pub fn answers_for(sample: Sample) -> Text {
  entry = sample.entry()
  solids = "{30 * sample.mixed},{75 * sample.returned},{sample.effluent}"
  "{entry.volume},{solids},{entry.effluent_flow},{entry.pump_flow},{entry.pump_minutes}"
}

test "a much larger pump is offered fewer minutes than the plan's" with scenarios {
  with_north(() => {
    _ = session(january(4), "1,1,{too_old},y")
    printed = session(january(5), "1,1,{lab(volume: "", mixed_liquor: "5000")},90,,y")
    expect printed.contains("""
      Waste pump flow, m³ an hour [60]:
      The accepted plan is 132 minutes at 60 m³ an hour.
      At 90 m³ an hour, run the pump for 88 minutes.
      Waste pump minutes that day [88]:
      Saved the readings for 2027-01-05.
      """)
    expect printed.contains("Today         88 minutes, 132.0 m³")
  })
}

test "a change withdraws tomorrow's plan, even if the new one is never answered" with scenarios {
  with_north(() => {
    _ = session(january(4), "1,1,{lab()},60,120")
    change = each("1,1,{too_old}", "1,2,{too_old}", "1,5,3")
    expect run(january(4), change).exit_code == 1
    expect accepted_for_tuesday() is none
  })
}

test "a change on an older date withdraws the later plan that came from it" with scenarios {
  with_north(() => {
    // A slip of an extra 0 on Saturday makes Monday's plan waste more, when it should waste less.
    _ = session(january(2), "1,1,{lab(mixed_liquor: "25000")},60,120,n")
    _ = session(january(4), "1,1,{lab(mixed_liquor: "2500")},60,120,y")
    expect accepted_for_tuesday() == "132 minutes"

    printed = session(january(2), each("1,1,,2500,,,,,,n", "1,5,100,n"))
    expect accepted_for_tuesday() is none
    expect printed.contains("The plan for 2027-01-05 is withdrawn, as it came from what")
    expect session(january(4), "1,3,y")
      .contains("Accepted: run the pump for 108 minutes on 2027-01-05.")
  })
}

test "the minutes offered for a changed flow are saved unasked, and the plan stays" with scenarios {
  after_friday(() => {
    (flow, offered) = each((90, 88), (61, 129), (50, 158), (60, 132), (5, 1440))
    printed = session(january(9), "1,1,{lab()},{flow},,y")
    expect printed.contains("that day [{offered}]:\nSaved the readings for 2027-01-09.")
    expect printed.contains("The accepted plan is") == (flow != 60)
    expect saved_north().entry_on(january(9))?.pump_minutes == offered
    expect saved_north().planned_for(january(9)) == 132
  })
}

test "the minutes offered for a falling plan don't fall too far" with scenarios {
  with_north(() => {
    _ = session(january(4), "1,5,20")
    expect session(january(4), "1,1,{lab()},60,120,y")
      .contains("Accepted: run the pump for 108 minutes")
    expect session(january(5), "1,1,{lab()},70,,y").contains("that day [93]:\nSaved the readings")
  })
}

test "a pump that's too slow is offered nothing, and told why" with scenarios {
  after_friday(() => {
    expect session(january(9), "1,1,{lab()},4,,1440,y,y").contains("""
      The accepted plan is 132 minutes at 60 m³ an hour.
      At 4 m³ an hour, no minutes are offered, since none would waste
      within 10% of the day before's 120 m³.
      A whole day of 1440 minutes would waste 96 m³.
      Waste pump minutes that day:
      Enter a whole number from 0 to 1440.
      Waste pump minutes that day:
      This entry wastes 96 m³.
      """)
  })
}

test "a pump that's too fast is offered nothing, and told why" with scenarios {
  with_north(() => {
    _ = session(january(4), "1,5,10")
    expect session(january(4), "1,1,{lab()},60,5,y")
      .contains("Accepted: run the pump for 5 minutes")
    expect session(january(5), "1,1,{lab()},120,3,y,y").contains("""
      At 120 m³ an hour, no minutes are offered, since none would waste
      within 10% of the day before's 5 m³.
      2 minutes would waste 4 m³, and 3 minutes would waste 6 m³.
      Waste pump minutes that day:
      """)
  })
}

test "after a no, the minutes are worked out from the plan again" with scenarios {
  after_friday(() => {
    printed = session(january(9), "1,1,{lab()},4,120,n,90,880,n,50,15,n,,,y")
    expect printed.count("Waste pump flow, m³ an hour [60]:") == 4
    for offered in [88, 158, 132] { expect printed.count("that day [{offered}]:") == 1 }
    expect saved_north().entry_on(january(9))
      == readings.Entry { ..samples.typical, pump_minutes: 132 }
  })
}

test "a day that's already entered offers its own minutes at any flow" with scenarios {
  after_friday(() => {
    _ = session(january(9), "1,1,{lab()},60,125,y")
    printed = session(january(9), "1,1,{lab()},90,,y,y")
    expect printed.contains("an hour [60]:\nWaste pump minutes that day [125]:\nThis entry wastes")
  })
}

test "entering a scheduled day offers its minutes, and plans tomorrow afresh" with scenarios {
  after_weekend(() => {
    accepts = each(true, false)
    printed = session(january(9), "1,1,{lab()},60,,{if accepts { "y" } else { "n" }}")
    expect printed.contains("that day [132]:\nSaved the readings") and withdrawn(printed) == [11]
    expect printed.contains("above today's 132.\nAccept this capped plan?")
    expect plans() == if accepts { [(9, 132), (10, 145)] } else { [(9, 132)] }
  })
}

test "a new target withdraws a schedule, and tomorrow is planned again" with scenarios {
  after_weekend(() => {
    printed = session(january(8), "1,5,20,y")
    expect withdrawn(printed) == [10, 11]
    expect printed.contains("Accept this capped plan? [y/n]\nAccepted: run the pump for 108")
    expect plans() == [(9, 108)]
  })
}

test "tomorrow is named as withdrawn if it can't be planned again" with scenarios {
  after_weekend(() => {
    expect withdrawn(session(january(9), each("1,5,20", "1,7,5", "1,2,,3100,,,,,"))) == [10, 11]
    expect plans() == [(9, 132)]
  })
}

test "correcting the minutes that a schedule started from withdraws today too" with scenarios {
  after_weekend(() => {
    expect withdrawn(session(january(9), "1,2,,,,,,,121")) == [9, 10, 11]
    expect plans() == []
  })
}

test "correcting the flow that a schedule started from withdraws today too" with scenarios {
  after_weekend(() => {
    expect withdrawn(session(january(9), "1,2,,,,,,61,")) == [9, 10, 11]
    expect plans() == []
  })
}

// Runs a scene in which Friday has 180 minutes at flow 30, and its plan of 198 has been accepted.
fn after_slow_friday(scene: fn()) {
  with_north(() => {
    _ = session(january(8), "1,5,10,1,{lab()},30,180,y")
    expect plans() == [(9, 198)]
    scene()
  })
}

test "correcting yesterday's flow or minutes withdraws today's plan, and says so" with scenarios {
  after_slow_friday(() => {
    (pump, flow) = each(("60,", 60), (",181", 30))
    expect withdrawn(session(january(9), "1,2,,,,,,{pump}")) == [9] and plans() == []
    expect session(january(9), "1,1,{lab()},{flow},180,y")
      .contains("Waste pump minutes that day:\n")
  })
}

test "the plan for today isn't named once today has been entered" with scenarios {
  after_slow_friday(() => {
    _ = session(january(9), "1,1,{lab()},30,,y")
    expect withdrawn(session(january(9), "1,2,,,,,,31,,y")) == [] and plans() == [(10, 217)]
  })
}

test "correcting only yesterday's lab result keeps today's plan" with scenarios {
  after_slow_friday(() => {
    expect withdrawn(session(january(9), "1,2,,3100,,,,,")) == []
    expect session(january(9), "1,1,{lab()},30,,y").contains("Waste pump minutes that day [198]:")
  })
}

test "planning tomorrow again keeps a schedule after a yes, and none after a no" with scenarios {
  after_weekend(() => {
    before = read_file("wasting.json")
    expect withdrawn(session(january(8), "1,3,y")) == [] and read_file("wasting.json") == before
    expect withdrawn(session(january(8), "1,3,n")) == [10, 11] and plans() == []
  })
}

test "a plan with other minutes doesn't keep the days that stepped from the old ones"
    with scenarios {
  after_weekend(() => {
    expect withdrawn(session(january(10), "1,5,20")) == [11]
    expect withdrawn(session(january(8), "1,3,y")) == [10] and plans() == [(9, 108)]
  })
}

test "keeping every value of a day, the target or the step keeps a schedule" with scenarios {
  with_north(() => {
    _ = session(january(7), "1,5,10,1,{lab()},60,120,y")
    _ = session(january(8), "1,1,{lab()},60,120,y,6,3,y")
    before = read_file("wasting.json")

    for kept in ["2,,,,,,,", "1,,,,,,,", "1,{lab(volume: "4000.0")},60,120", "5,", "5,10", "7,"] {
      printed = session(january(8), "1,{kept},4")
      expect printed.contains("]:\n{nothing_changed}\nNorth\n  1. Enter")
      expect printed.count("The accepted plan for") == 4 and read_file("wasting.json") == before
    }

    expect plans() == [(8, 132), (9, 132), (10, 145), (11, 146)]
    expect withdrawn(session(january(8), "1,2,,3100,,,,,,y")) == [10, 11]
  })
}

test "a shorter schedule replaces all of the one that was made that day" with scenarios {
  after_weekend(() => {
    expect withdrawn(session(january(8), "1,6,2,y")) == [11] and plans() == [(9, 132), (10, 145)]
  })
}

test "a yes on Monday records the weekend, and Monday is offered its minutes" with scenarios {
  after_weekend(() => {
    printed = session(january(11), "1,1,,y,{lab()},60,,4")
    expect printed.contains("""
      Scheduled since the last entry:
        Saturday  2027-01-09  132 minutes at 60 m³ an hour
        Sunday    2027-01-10  145 minutes at 60 m³ an hour
      {did_it_run}
      Enter y or n.
      {did_it_run}
      Readings for North on 2027-01-11
      """)
    expect printed.contains("that day [146]:\nSaved the readings") and withdrawn(printed) == []
    expect printed.contains("10.9 days, from 2 of the last 7 days")
    expect printed.contains("Accepted: run the pump for 146 minutes on 2027-01-12.")
    expect printed.contains("132  pump only\n") and printed.contains("145  pump only\n")
    expect printed.contains("133  2 used\n")
    expect pump_only_days() == [(9, 132), (10, 145)]
  })
}

test "after a yes, another flow is offered the minutes for the scheduled volume" with scenarios {
  after_weekend(() => {
    expect session(january(11), "1,1,y,{lab()},90,").contains("that day [97]:\nSaved the readings")
  })
}

test "neither answer about the weekend is saved without the readings" with scenarios {
  after_weekend(() => {
    before = read_file("wasting.json")
    answers = each("1,1", "1,1,{each("y", "n")}{each("", ",4000,3000", ",{lab()},60,1200")}")
    expect run(january(11), answers).exit_code == 1
    expect read_file("wasting.json") == before
  })
}

test "a no on Monday records nothing, and withdraws the schedule" with scenarios {
  after_weekend(() => {
    printed = session(january(11), "1,1,n,{lab()},60,146,n,60,120,y")
    expect printed.count("Waste pump minutes that day:") == 2 and printed.count(save_anyway) == 1
    expect printed.contains("from:\n  120 m³ on 2027-01-08\n{save_anyway}")
    expect withdrawn(printed) == [9, 10, 11] and plans() == [(12, 132)]
    expect saved_north().record_on(january(each(9, 10))) is none
    expect not session(january(11), "1,2,{lab()},60,120,y").contains(did_it_run)
  })
}

test "entering Sunday first asks about Saturday alone, and keeps Monday if it ran as scheduled"
    with scenarios {
  after_weekend(() => {
    (sunday, named, offer) = each(("", 0, " [146]"), ("140", 1, ""))
    printed = session(january(11), "1,2,y,{lab()},60,{sunday}")
    expect printed.contains(
      "entry:\n  Saturday  2027-01-09  132 minutes at 60 m³ an hour\n{did_it_run}"
    )
    expect printed.contains("that day [145]:\nSaved the readings")
    expect withdrawn(printed) == List.filled(named, 11)

    monday = session(january(11), "1,1,{lab()},60,146")
    expect not monday.contains(did_it_run) and monday.contains("that day{offer}:\nSaved")
  })
}

test "a pump-only day offers its pump but no lab result, and becomes a full entry" with scenarios {
  after_weekend(() => {
    _ = session(january(11), "1,1,y,{lab()},60,")
    printed = session(january(11), "1,2,{lab(volume: "")},,")
    expect printed.contains("""
      Aeration volume, m³ [4000]:
      Mixed-liquor solids, mg/L:
      Return solids, mg/L:
      Effluent solids, mg/L:
      Effluent flow, m³ a day:
      Waste pump flow, m³ an hour [60]:
      Waste pump minutes that day [145]:
      Saved the readings for 2027-01-10.
      Plan for North on 2027-01-12
        Sludge age    10.6 days, from 3 of the last 7 days
      """)
    expect printed.contains("Accepted: run the pump for 146 minutes on 2027-01-12.")
    expect not printed.contains(did_it_run) and pump_only_days() == [(9, 132)]
  })
}

test "nothing is planned from a pump-only day, or saved over one" with scenarios {
  after_weekend(() => {
    _ = session(january(11), "1,1,y,{lab()},60,")
    before = read_file("wasting.json")
    expect session(january(9), "1,3,6").count("Today's readings haven't been entered.") == 2
    expect session(january(8), "1,3,6,").count("2027-01-09 has already been entered, so this") == 2
    expect read_file("wasting.json") == before
  })
}

test "correcting a schedule's start withdraws its recorded days, and keeps their records"
    with scenarios {
  after_weekend(() => {
    _ = session(january(11), "1,1,y,{lab()},60,")
    printed = session(january(8), "1,1,,,,,,,100,y")
    expect printed.contains("from:\n  132 m³ on 2027-01-09\n{save_anyway}")

    // Friday is also one of the seven days that Tuesday's plan came from.
    expect withdrawn(printed) == [9, 10, 11, 12] and plans() == []
    expect pump_only_days() == [(9, 132), (10, 145)]
  })
}

test "coming back after a schedule has ended records it, and leaves the gap blank" with scenarios {
  after_weekend(() => {
    (minutes, doubts) = each(("146", 0), ("120,y", 1))
    printed = session(january(13), "1,1,y,{lab()},60,{minutes},y")
    expect printed.contains("Monday    2027-01-11  146 minutes at 60 m³ an hour\n{did_it_run}")
    expect printed.contains("Waste pump minutes that day:")
    expect printed.count(save_anyway) == doubts
    expect printed.count("from:\n  146 m³ on 2027-01-11\n") == doubts
    expect pump_only_days() == [(9, 132), (10, 145), (11, 146)]
    expect saved_north().record_on(january(12)) is none
  })
}

test "a schedule that's cut down to one day is still asked about" with scenarios {
  after_weekend(() => {
    _ = session(january(9), "1,5,20")
    expect session(january(11), "1,1,y,{lab()},60,132,y").contains(did_it_run)
    expect pump_only_days() == [(9, 132)]
  })
}

test "a new step withdraws plans, even if the new plan is never answered" with scenarios {
  after_weekend(() => {
    outcome = run(january(8), "1,7,{each(5, 10)}")
    expect outcome.exit_code == 1 and withdrawn(outcome.stdout) == [10, 11] and plans() == []
  })
}

test "a plan that's only rounded to the step is accepted unasked" with scenarios {
  (step, pump, needed, planned) = each(
    (5, "60,{each(140, 135, 143, 150)}", "146.6", 145),
    (15, "30,300", "293.3", 285),
    (10, "60,150", "146.6", 140),
  )

  with_step(step, () => {
    printed = session(january(8), "1,1,{lab()},{pump}")
    expect printed.contains("Target needs  {needed} minutes")
    expect printed.contains("Timer step    {step} minutes\n")
    expect printed.contains("%)\nAccepted: run the pump for {planned} minutes on 2027-01-09.")
  })
}

const why_not_rounded =
  "Rounding down to a step would leave under ten steps, from which no plan can raise the pump."

test "a fall isn't rounded down to under ten steps, so the pump can rise again" with scenarios {
  with_step(15, () => {
    expect session(january(8), "1,1,{lab()},60,150").contains("""
        Tomorrow      146 minutes, 146.0 m³ (down 2.7%)
      The timer can't be set to 146 minutes, as its step is 15.
      {why_not_rounded}
      Accepted: run the pump for 146 minutes on 2027-01-09.
      """)

    saturday = session(january(9), "1,1,{lab(mixed_liquor: "3400")},60,146")
    expect saturday.contains("Target needs  157.3 minutes")
    expect saturday.contains("(up 2.7%)\nAccepted: run the pump for 150 minutes on 2027-01-10.")
  })
}

test "a fall from exactly ten steps is planned in whole minutes" with scenarios {
  with_step(10, () => {
    printed = session(january(8), "1,5,15,1,{lab()},60,100")
    expect printed.contains("Target needs  93.3 minutes")
    expect printed.contains("""
      The timer can't be set to 93 minutes, as its step is 10.
      {why_not_rounded}
      Accepted: run the pump for 93 minutes on 2027-01-09.
      """)
  })
}

test "a scheduled day isn't rounded down to under ten steps" with scenarios {
  with_step(15, () => {
    expect session(january(8), "1,1,{lab()},60,165,y,6,3,y").contains("""
        Saturday  2027-01-09  150 minutes  150 m³  capped: at most 10% below 165
        Sunday    2027-01-10  146 minutes  146 m³
        Monday    2027-01-11  146 minutes  146 m³
        Total                              442 m³
      The timer can't be set to 146 minutes, as its step is 15.
      {why_not_rounded}
      {accept_schedule}
      """)
    expect plans() == [(9, 150), (10, 146), (11, 146)]
  })
}

test "a schedule is in whole steps, and is recorded and offered so" with scenarios {
  with_step(5, () => {
    printed = session(january(8), "1,1,{lab()},60,120,y,6,3,y")
    expect printed.contains("capped plan? [y/n]\nAccepted: run the pump for 130 minutes")
    expect printed.contains("""
        Timer step    5 minutes
        Today         120 minutes, 120.0 m³
        Saturday  2027-01-09  130 minutes  130 m³  capped: at most 10% above 120
        Sunday    2027-01-10  140 minutes  140 m³  capped: at most 10% above 130
        Monday    2027-01-11  145 minutes  145 m³
        Total                              415 m³
      {accept_schedule}
      """)

    monday = session(january(11), "1,1,y,{lab()},60,")
    expect monday.contains("""
        Saturday  2027-01-09  130 minutes at 60 m³ an hour
        Sunday    2027-01-10  140 minutes at 60 m³ an hour
      {did_it_run}
      """)
    expect monday.contains("an hour [60]:\nWaste pump minutes that day [145]:\nSaved the readings")
  })
}

test "the minutes offered for a changed flow are in whole steps" with scenarios {
  with_step(5, () => {
    _ = session(january(8), "1,1,{lab()},60,120,y")
    (flow, offered) = each((60, 130), (62, 125), (90, 85))
    printed = session(january(9), "1,1,{lab()},{flow},,y")
    expect printed.contains("that day [{offered}]:\nSaved the readings")
    expect not printed.contains("can't be set")
  })
}

test "if no step is within ten percent at a changed flow, the offer says so" with scenarios {
  with_step(15, () => {
    _ = session(january(8), "1,1,{lab()},60,120,y")
    expect session(january(9), "1,1,{lab()},200,,y").contains("""
      At 200 m³ an hour, run the pump for 36 minutes.
      The timer can't be set to 36 minutes, as its step is 15.
      Waste pump minutes that day [36]:
      Saved the readings for 2027-01-09.
      """)
  })
}

// Whether a new day offered these minutes, just after saying that its timer can't be set to them.
fn warned_of_offer(printed: Str, offered: Int, step: Int) -> Bool {
  printed.contains("""
    The timer can't be set to {offered} minutes, as its step is {step}.
    Waste pump minutes that day [{offered}]:
    """)
}

test "a wobbling flow meter doesn't walk the pump down" with scenarios {
  with_step(15, () => {
    _ = session(january(8), "1,5,9.5,1,{lab()},60,150")
    week = [(61, 147), (60, 150), (61, 147), (59, 150), (62, 142), (59, 150), (62, 142)]
    for at, (flow, offered) in week {
      printed = session(january(9 + at), "1,1,{lab()},{flow},,y")
      expect printed.contains("that day [{offered}]:\nSaved the readings")
      expect warned_of_offer(printed, offered, step: 15) == (offered != 150)
      expect printed.contains("Accepted: run the pump for 150 minutes")
      expect not printed.contains("[y/n]")
    }
  })
}

test "under ten steps, a changed flow is offered whole minutes for an accepted cut or rise"
    with scenarios {
  (target, planned, (flow, offered, is_warned)) = each(
    (20, 135, each((67, 121, true), (61, 133, true), (107, 76, true))),
    (20, 135, each((60, 135, false), (30, 270, false))),
    (7, 165, each((74, 133, true), (62, 150, false))),
  )

  with_step(15, () => {
    expect session(january(8), "1,5,{target},1,{lab()},60,150,y")
      .contains("capped plan? [y/n]\nAccepted: run the pump for {planned} minutes")
    printed = session(january(9), "1,1,{lab()},{flow},,y")
    expect printed.contains("that day [{offered}]:\nSaved the readings")
    expect warned_of_offer(printed, offered, step: 15) == is_warned
  })
}

test "a plan from before the step was set is still offered at the same flow" with scenarios {
  after_friday(() => {
    warning = "The timer can't be set to 132 minutes, as its step is 5."
    expect session(january(9), "1,7,5,4").contains("2027-01-09 is 132 minutes.\n{warning}\n")
    printed = session(january(9), "1,1,{lab()},60,,y")
    expect printed.contains("{warning}\nWaste pump minutes that day [132]:\nSaved the readings")
    expect printed.contains("capped plan? [y/n]\nAccepted: run the pump for 145 minutes")
    expect plans() == [(9, 132), (10, 145)]
  })
}

test "a new step withdraws a schedule, and tomorrow is planned again" with scenarios {
  after_weekend(() => {
    printed = session(january(8), "1,7,5,y")
    expect withdrawn(printed) == [10, 11] and plans() == [(9, 130)]
    expect printed.contains("Accept this capped plan? [y/n]\nAccepted: run the pump for 130")
  })
}

test "correcting Friday after Monday is entered keeps the weekend's record" with scenarios {
  after_weekend(() => {
    expect session(january(11), "1,1,y,{lab()},60,").contains("that day [146]:\nSaved the readings")
    friday = session(january(8), "1,1,,3100,,,,,")
    expect withdrawn(friday) == [12] and friday.contains("Plan for North on 2027-01-09")
    expect friday.contains("2027-01-09 has already been entered, so this plan isn't saved.")

    monday = session(january(11), "1,4,3")
    expect monday.contains("132  pump only\n") and monday.contains("145  pump only\n")
    expect pump_only_days() == [(9, 132), (10, 145)]
    expect monday.contains("Target needs  149.3 minutes")
    expect monday.contains("%)\nAccepted: run the pump for 149 minutes on 2027-01-12.")
  })
}

test "correcting Friday before Monday is entered loses the weekend's record" with scenarios {
  after_weekend(() => {
    friday = session(january(8), "1,1,,3100,,,,,,y")
    expect friday.contains("capped plan? [y/n]\nAccepted: run the pump for 132 minutes")
    expect withdrawn(friday) == [10, 11]

    monday = session(january(11), "1,1,{lab()},60,146,y,4")
    expect not monday.contains(did_it_run)
    expect monday.contains("that day:\nThis entry wastes 146 m³.")
    expect monday.contains("from:\n  120 m³ on 2027-01-08\n{save_anyway}\nSaved the readings")
    expect monday.contains("\n2027-01-09\n2027-01-10\n2027-01-11  ")
  })
}

test "a scheduled day's first entry isn't a correction, even at another flow" with scenarios {
  after_weekend(() => {
    saturday = session(january(10), "1,2,{lab()},59,132")
    expect saturday.contains("that day [134]:\nSaved the readings") and withdrawn(saturday) == [11]
    expect session(january(10), "1,1,{lab()},,")
      .contains("an hour [59]:\nWaste pump minutes that day [145]:\nSaved the readings")
  })
}

test "whole minutes may leave the pump where no plan can move it, and a yes gets it out"
    with scenarios {
  with_step(15, () => {
    friday = session(january(8), "1,1,{lab(mixed_liquor: "2790")},60,150")
    expect friday.contains("Target needs  135.4 minutes")
    expect friday.contains("(down 10.0%)\nAccepted: run the pump for 135 minutes on 2027-01-09.")

    saturday = session(january(9), "1,1,{lab(mixed_liquor: "3400")},60,135,y")
    expect saturday.contains("Target needs  151.7 minutes")
    expect saturday.contains("""
      so no plan can move the pump.
      Accept this capped plan? [y/n]
      Accepted: run the pump for 135 minutes on 2027-01-10.
      """)

    sunday = session(january(10), "1,1,{lab(mixed_liquor: "3400")},60,150,y")
    expect sunday.contains("{save_anyway}\nSaved the readings")
    expect sunday.contains("Target needs  157.1 minutes")
    expect sunday.contains("(no change)\nAccepted: run the pump for 150 minutes on 2027-01-11.")
  })
}

test "under ten minutes, an offer may be a slight rise after a cut" with scenarios {
  with_north(() => {
    expect session(january(8), "1,5,100,1,{lab()},60,10,y")
      .contains("capped plan? [y/n]\nAccepted: run the pump for 9 minutes")
    expect session(january(9), "1,1,{lab()},67,,y").contains("that day [9]:\nSaved the readings")
  })
}

test "a schedule gives each warning once, and then each reason for not rounding" with scenarios {
  with_step(15, () => {
    printed = session(january(8), "1,5,13.3,1,{lab()},60,119,y,6,3,y,4")
    expect printed.contains("Target needs  106.9 minutes")
    expect printed.contains("""
        Saturday  2027-01-09  108 minutes  108 m³  capped: at most 10% below 119
        Sunday    2027-01-10  106 minutes  106 m³
        Monday    2027-01-11  106 minutes  106 m³
        Total                              320 m³
      The timer can't be set to 108 minutes, as its step is 15.
      The timer can't be set to 106 minutes, as its step is 15.
      Rounding to a step would change the wasting by over 10%, or move it away from the target.
      {why_not_rounded}
      {accept_schedule}
      """)
    expect printed.contains("""
      The accepted plan for 2027-01-09 is 108 minutes.
      The timer can't be set to 108 minutes, as its step is 15.
      The accepted plan for 2027-01-10 is 106 minutes.
      The timer can't be set to 106 minutes, as its step is 15.
      The accepted plan for 2027-01-11 is 106 minutes.
      The timer can't be set to 106 minutes, as its step is 15.
      """)
  })
}

test "a schedule runs across a leap day" with scenarios {
  with_north(() => {
    expect session(Date { year: 2028, month: 2, day: 28 }, "1,5,10,1,{lab()},60,120,y,6,3,y")
      .contains("""
          Tuesday    2028-02-29  132 minutes  132 m³  capped: at most 10% above 120
          Wednesday  2028-03-01  145 minutes  145 m³  capped: at most 10% above 132
          Thursday   2028-03-02  146 minutes  146 m³
        """)

    thursday = session(Date { year: 2028, month: 3, day: 2 }, "1,1,y,{lab()},60,")
    expect thursday.contains("""
      Scheduled since the last entry:
        Tuesday    2028-02-29  132 minutes at 60 m³ an hour
        Wednesday  2028-03-01  145 minutes at 60 m³ an hour
      {did_it_run}
      """)
    expect thursday.contains("that day [146]:\nSaved the readings")
  })
}

test "the minutes offered at any flow match a model, and keep the volume within ten percent" (
  monday: Sample,
  pump: model.Percent,
  step: TimerStep,
) with scenarios {
  with_north(() => {
    complete = Sample { ..monday, effluent: 10 }
    _ = session(january(4), "1,7,{step},1,{answers_for(complete)},y")
    planned = model.plan([complete], complete, 12, step).minutes

    // The blank takes whatever is offered. These flows are close enough that something always is.
    flow = Sample { ..monday, pump }.entry().pump_flow
    printed = session(january(5), "1,1,{lab(volume: "")},{flow},,n")
    expect not printed.contains(save_anyway)
    saved = plant.load("wasting.json").basins[0].entry_on(days_ago(-1)) else panic("it was saved")
    expect printed.contains("its step is {step}.\nWaste pump minutes")
      == (saved.pump_minutes % step != 0)

    expect model.offer(flow, planned, monday.entry().pumping(), step) == Int(saved.pump_minutes)
    expect 90 * monday.wasted() <= 100 * pump * saved.pump_minutes <= 110 * monday.wasted()
  })
}
