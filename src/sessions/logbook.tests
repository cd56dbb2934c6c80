// A model of what the console prints and saves over many days. It's written from NOTES.md and
// README.md, and shares no code with the program, so that it checks it.
import ../main { answers_for, did_it_run, save_anyway }
import ../model { Age, Sample }
import ../pump { TimerStep }
import ../samples { days_ago }
import ../schedule

pub type Site = north | south
pub type Gap = Int where 1 <= it <= 7

pub type Task =
  | enter_today(Sample)
  | correct_yesterday(Sample)
  | plan
  | set_target(Age)
  | schedule(schedule.Length)
  | set_step(TimerStep)

// One visit to the console, which may come some days after the last, and may work on an older date.
// If an entry is questioned, `retyped` is the minutes to give after a no. Then the answer is yes.
pub data Visit {
  days_later: Gap?,
  days_back: Gap?,
  site: Site,
  task: Task,
  retyped: model.Running?,
  says_yes: Bool,
  ran_as_scheduled: Bool,
  types_planned_minutes: Bool,
  corrects: Correction?,
}

// All that a visit changes, if its day already has readings.
pub type Correction = nothing | lab_result | flow | minutes

// What a visit types from the basin's menu on, and the yes-or-no questions that it should be asked
// before any plan.
pub data Script { answers: List<Text> = [], questions: List<Text> = [] }

fn Script.add(edit self, answers: Str) { @answers.push(answers) }

fn Script.reply(edit self, question: Str, answer: Str) {
  @questions.push(question)
  @answers.push(answer)
}

// What a basin should hold, by NOTES.md. Days are counted from Monday, and a plan is kept under the
// day that it's for. `pumps` has the flow and minutes of every entry, in full or pump only.
pub data Logbook {
  target: Int,
  step: Int = 1,
  days: Map<Int, Sample> = Map(),
  pumps: Map<Int, (Int, Int)> = Map(),
  plans: Map<Int, Int> = Map(),
  schedules: Map<Int, Booking> = Map(),
}

// A schedule, under the day that it was made. `minutes` starts with that day's and never changes,
// and `days` are those that haven't been withdrawn.
pub data Booking { minutes: List<Int>, days: List<Int> }

pub fn Logbook.scheduled(self) -> List<Int> {
  @schedules.values().flat_map(each => each.days).sorted()
}

fn Logbook.is_doubtful(self, day: Int, sample: Sample) -> Bool {
  if @pumps.get(day) == (sample.pump, sample.minutes) { return false }

  var volumes =
    @pumps.filter_map((at, pump) => if at == day { none } else { (at, pump.0 * pump.1) })
  volumes.push((day, sample.wasted()))
  volumes.sort()
  for at in 1..volumes.size {
    (first_day, first) = volumes[at - 1]
    (second_day, second) = volumes[at]
    if (day == first_day or day == second_day) and 10 * (second - first).abs() > first {
      return true
    }
  }

  false
}

// Returns the scheduled days that entering this day asks about.
fn Logbook.unrecorded(self, day: Int) -> List<Int> {
  if @pumps.has(day) { return [] }
  @scheduled().filter(at => at < day and not @pumps.any((entered, _) => at <= entered < day))
}

// Settles those days, if there are any.
fn Logbook.come_back(edit self, day: Int, ran_as_scheduled: Bool, edit script: Script) {
  unrecorded = @unrecorded(day)
  first = unrecorded.first() else return
  script.reply(did_it_run, if ran_as_scheduled { "yes" } else { "no" })
  if ran_as_scheduled {
    flow = @pumps[first - 1].0
    for at in unrecorded { @pumps[at] = (flow, @plans[at]) }
  } else {
    @withdraw_schedule_from(first)
  }
}

fn Logbook.enter(
  edit self,
  day: Int,
  typed: Sample,
  visit: Visit,
  today: Int,
  edit script: Script,
) {
  @come_back(day, visit.ran_as_scheduled, edit script)
  var sample = typed
  if visit.types_planned_minutes and @plans.get(day) is some(planned) {
    sample.minutes = model.Running.of(planned) else typed.minutes
  }

  if @days.get(day) is some(saved) and visit.corrects is some(correction) {
    sample = match correction {
      :nothing => saved
      :lab_result => Sample { ..saved, mixed: sample.mixed }
      :flow => Sample { ..saved, pump: sample.pump }
      :minutes => Sample { ..saved, minutes: sample.minutes }
    }
  }

  script.add(answers_for(sample))
  if @is_doubtful(day, sample) and visit.retyped is some(minutes) {
    sample.minutes = minutes
    script.reply(save_anyway, "N")
    script.add("{sample.entry().pump_flow},{minutes}")
  }

  if @is_doubtful(day, sample) { script.reply(save_anyway, "Y") }
  if @days.get(day) == sample { return }
  is_pump_corrected = @pumps.get(day) is some(was) and was != (sample.pump, sample.minutes)
  if is_pump_corrected { @withdraw_schedule_from(day + 1) }
  @days[day] = sample
  @pumps[day] = (sample.pump, sample.minutes)

  @withdraw(today + 1, day + 7)
  for made, booking in copy @schedules {
    is_other = booking.minutes.get(day - made) is some(start) and start != sample.minutes
    is_source = made - 6 <= day < made + booking.minutes.size
    for at in booking.days {
      if (is_other and at > day) or (is_source and at > today and not @pumps.has(at)) { @drop(at) }
    }
  }
}

fn Logbook.drop(edit self, day: Int) {
  _ = @plans.swap_remove(day)
  for _, edit booking in @schedules { booking.days.retain(at => at != day) }
}

// Withdraws the plans for these days, apart from days that have been entered.
fn Logbook.withdraw(edit self, first: Int, last: Int) {
  for day in first..=last {
    if not @pumps.has(day) { @drop(day) }
  }
}

// Withdraws this day's plan, and the rest of any schedule that it's in.
fn Logbook.withdraw_schedule_from(edit self, first: Int) {
  days = @schedules.values().first_where(booking => booking.days.has(first))?.days else [first]
  for day in days.filter(at => at >= first) { @drop(day) }
}

// Does the visit's task, and returns the script that has the console do the same.
pub fn Logbook.visit(edit self, visit: Visit, today: Int) -> Script {
  var script = Script {}
  match visit.task {
    :enter_today(sample) => {
      script.add("1")
      @enter(today, sample, visit, today, edit script)
    }
    :correct_yesterday(sample) => {
      script.add("2")
      @enter(today - 1, sample, visit, today, edit script)
    }
    :plan => script.add("3")
    :set_target(age) => {
      script.add("5,{age}")
      if age != @target { @withdraw(today + 1, @plans.keys().max() else today) }
      @target = age
    }
    :set_step(step) => {
      script.add("7,{step}")
      if step != @step { @withdraw(today + 1, @plans.keys().max() else today) }
      @step = step
    }
    :schedule(length) => {
      script.add("6")
      if @days.has(today) and not @used(today).is_empty() { script.add("{length}") }
    }
  }

  script
}

fn Logbook.used(self, today: Int) -> List<Sample> {
  @days.filter_map((day, sample) => if today - 7 < day <= today and sample.effluent > 0 {
    sample
  } else {
    none
  })
}

// Makes the plan or the schedule that ends a visit, and returns words from the line that tells its
// outcome.
pub fn Logbook.plan(edit self, visit: Visit, today: Int) -> Text {
  tomorrow = days_ago(-today - 1)
  no_plan = "There's no plan for {tomorrow}{if visit.task is :schedule(_) { ", so no schedule" } else { "" }}."
  used = @used(today)
  now = @days.get(today) else return "{no_plan} Today's"
  if used.is_empty() { return "{no_plan} None" }
  if visit.task is :schedule(length) {
    return @schedule(model.steps(used, now, @target, @step, length), visit.says_yes, today)
  }

  if @pumps.has(today + 1) { return "{tomorrow} has already been entered" }

  outcome = model.plan(used, now, @target, @step)
  is_accepted = visit.says_yes or not outcome.is_capped
  is_kept =
    is_accepted and @schedules.get(today) is some(booking) and booking.minutes[1] == outcome.minutes
  if not is_kept or not @schedules[today].days.has(today + 1) { @withdraw_schedule_from(today + 1) }
  if not is_accepted { return "Declined: there's no plan for {tomorrow}." }
  @plans[today + 1] = outcome.minutes
  "Accepted: run the pump for {outcome.minutes} minutes on {tomorrow}."
}

fn Logbook.schedule(edit self, steps: [model.Outcome], says_yes: Bool, today: Int) -> Text {
  days = List.filled_by(steps.size, at => today + 1 + at)
  if days.first_where(day => @pumps.has(day)) is some(day) {
    return "{days_ago(-day)} has already been entered, so this schedule isn't saved."
  }

  if steps.any(step => step.is_capped) and not says_yes { return "Declined: nothing has changed." }
  @withdraw_schedule_from(today + 1)
  for at, day in days { @plans[day] = steps[at].minutes }
  start: List<Int> = [@days[today].minutes]
  @schedules[today] = Booking { minutes: start + steps.map(step => step.minutes), days }
  "Accepted: run the pump as scheduled for {steps.size} days."
}
