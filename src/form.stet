// Asks for values, and asks again until they're valid.
import time { Date }
import ./basin { Basin, Name, PumpDay, Record }
import ./dialog
import ./offer { Offer }
import ./plant { Plant, Refusal }
import ./pump { Minutes, TimerStep }
import ./readings { Amount, Entry, NotNegative, Positive }
import ./report
import ./schedule { Length }

// Returns none if the operator leaves it blank.
pub fn new_name(existing: Plant) -> Name? {
  loop {
    typed = dialog.ask("Name of the new basin")
    if typed.is_empty() { return none }

    if existing.has_name_like(typed) {
      Console.print(Refusal.name_taken.message)
    } else if Name.of(typed) is some(name) {
      return name
    } else {
      Console.print("A name can't have control characters in it.")
    }
  }
}

pub fn target_age(current: Positive?) -> Positive {
  ask("Target sludge age, days", current.map(age => report.amount(age)), [], positive)
}

pub fn timer_step(current: TimerStep) -> TimerStep {
  ask("Pump timer's step, minutes", "{current}", [], step)
}

pub fn schedule_length() -> Length { ask("Days to schedule, 2 to 7", "3", [], length) }

pub fn ran_as_scheduled(days: [PumpDay]) -> Bool {
  claim if succeeds { last dialog.confirm returned answer and result == answer }
  claim before dialog.confirm(_) {
    last report.of_unrecorded(days) returned lines and dialog.show(lines) called
  }

  dialog.show(report.of_unrecorded(days))
  dialog.confirm("Did the pump run as scheduled?")
}

// The readings, in the order that they're asked for. One that `carries_over` seldom changes, so a
// new day starts with its last value. The others never do, or a stale lab result could be averaged.
table Field       | label: Str                    | carries_over: Bool {
  volume          | "Aeration volume, m³"         | true
  mixed_liquor    | "Mixed-liquor solids, mg/L"   | false
  return_solids   | "Return solids, mg/L"         | false
  effluent_solids | "Effluent solids, mg/L"       | false
  effluent_flow   | "Effluent flow, m³ a day"     | false
  pump_flow       | "Waste pump flow, m³ an hour" | true
  pump_minutes    | "Waste pump minutes that day" | false
}

fn Field.text_in(self, record: Record) -> Text? {
  match record {
    :full(entry) => @text_in_entry(entry)
    :pump_only(pumping) if self == :pump_flow => report.amount(pumping.flow)
    :pump_only(pumping) if self == :pump_minutes => "{pumping.minutes}"
    :pump_only(_) => none
  }
}

fn Field.text_in_entry(self, entry: Entry) -> Text {
  match self {
    :volume => report.amount(entry.volume)
    :mixed_liquor => report.amount(entry.mixed_liquor)
    :return_solids => report.amount(entry.return_solids)
    :effluent_solids => report.amount(entry.effluent_solids)
    :effluent_flow => report.amount(entry.effluent_flow)
    :pump_flow => report.amount(entry.pump_flow)
    :pump_minutes => "{entry.pump_minutes}"
  }
}

// What's known of a day before its readings are asked for. `earlier` is oldest first.
data Known { existing: Record?, earlier: List<Record> }

// Asks for a day's readings. The pump's are asked for again until they're near the neighboring
// entries', or the operator says to save them anyway.
pub fn entry(basin: Basin, date: Date) -> Entry {
  // Each field holds the answer to its own question, and the pump's hold the latest answers.
  claim if succeeds {
    Known.ask<Positive>(_, :volume) returned result.volume
      and Known.ask<Amount?>(_, :mixed_liquor) returned result.mixed_liquor
      and Known.ask<Amount?>(_, :return_solids) returned result.return_solids
      and Known.ask<Amount?>(_, :effluent_solids) returned result.effluent_solids
      and Known.ask<NotNegative>(_, :effluent_flow) returned result.effluent_flow
      and last Known.ask<Positive>(_, :pump_flow) returned result.pump_flow
      and last Known.ask_minutes returned result.pump_minutes
  }

  // It asks just when the entry is doubtful, and the yes is to that entry, once it's been shown.
  claim if succeeds and basin.is_doubtful(date, result) { is_confirmed(result) }
  claim before confirm_doubtful(typed, far) {
    basin.is_doubtful(date, typed) and far == basin.far_neighbors(date, typed)
  }

  // Just a new day with an accepted plan has an offer: that plan, at the flow that was just
  // entered.
  claim before Known.ask_minutes(known, offered) {
    known.existing == basin.record_on(date)
      and last Known.ask<Positive>(_, :pump_flow) returned flow
      and if basin.record_on(date) is none
          and basin.planned_for(date) is some(planned)
          and basin.pumping_on_day_before(date) is some(day_before) {
            offered == offer.minutes_at(flow, planned, day_before, basin.timer_step)
          } else {
            offered is none
          }
  }

  // At that flow, it wastes within ten percent of the day before.
  claim before Known.ask_minutes(_, offered) {
    if offered is some(count) {
      last Known.ask<Positive>(_, :pump_flow) returned flow
        and basin.pumping_on_day_before(date) is some(day_before)
        and offer.is_safe(count, flow, day_before)
    }
  }

  // If the timer can't be set to it, the operator has been told.
  claim before Known.ask_minutes(_, offered) {
    if offered is some(count) {
      count % basin.timer_step == 0 or is_warned(count, basin.timer_step)
    }
  }

  known = Known { existing: basin.record_on(date), earlier: basin.records_before(date) }
  volume = known.ask(:volume, positive)
  mixed_liquor = known.ask(:mixed_liquor, concentration)
  return_solids = known.ask(:return_solids, concentration)
  effluent_solids = known.ask(:effluent_solids, concentration)
  effluent_flow = known.ask(:effluent_flow, not_negative)
  loop {
    pump_flow = known.ask(:pump_flow, positive)
    offer = basin.offer_for(date, pump_flow)
    if offer is some(made) { print_offer(made, basin.timer_step) }
    pump_minutes = known.ask_minutes(offer?.minutes)
    typed = Entry {
      volume,
      mixed_liquor,
      return_solids,
      effluent_solids,
      effluent_flow,
      pump_flow,
      pump_minutes,
    }

    far = basin.far_neighbors(date, typed)
    if far.is_empty() or confirm_doubtful(typed, far) { return typed }
  }
}

spec fn is_warned(count: Minutes, timer_step: TimerStep) -> Bool {
  last report.of_timer_warning(warned, size) returned lines
    and (warned, size) == (count, timer_step)
    and dialog.show(lines) called
}

// Whether the last entry that the operator was asked about is this one, and they said yes.
pub spec fn is_confirmed(typed: Entry) -> Bool {
  last confirm_doubtful(asked) returned true and asked == typed
}

fn confirm_doubtful(typed: Entry, far: [PumpDay]) -> Bool {
  claim if succeeds { last dialog.confirm returned answer and result == answer }
  claim before dialog.confirm(_) {
    last report.of_doubtful(typed, far) returned lines and dialog.show(lines) called
  }

  dialog.show(report.of_doubtful(typed, far))
  dialog.confirm("Save it anyway?")
}

// Tells the operator if the flow has changed since the plan, and if the timer can't be set to the
// offer.
fn print_offer(offer: Offer, timer_step: TimerStep) {
  if offer.flow != offer.day_before.flow { dialog.show(report.of_changed_flow(offer)) }

  // Even at the same flow, the plan may be from before the step was set.
  if offer.minutes is some(count) and not pump.is_on_step(count, timer_step) {
    dialog.show(report.of_timer_warning(count, timer_step))
  }
}

fn Known.ask<T: Owned>(self, field: Field, parse: fn(Str) -> T fails Invalid) -> T {
  ask(field.label, @default(field), @history(field), parse)
}

fn Known.ask_minutes(self, offered: Minutes?) -> Minutes {
  ask(Field.pump_minutes.label, @default_minutes(offered), @history(:pump_minutes), minutes)
}

fn Known.default_minutes(self, offered: Minutes?) -> Text? {
  // A new day has no minutes in brackets but the offer.
  claim if @existing is none {
    if offered is some(count) { result == "{count}" } else { result is none }
  }

  @default(:pump_minutes) else offered.map(count => "{count}")
}

fn Known.default(self, field: Field) -> Text? {
  // A new or pump-only day never offers an old lab result or effluent flow.
  claim if @existing is none | some(:pump_only(_))
      and field is :mixed_liquor | :return_solids | :effluent_solids | :effluent_flow {
    result is none
  }

  if @existing is some(record) and field.text_in(record) is some(saved) { return saved }
  if field.carries_over {
    field.text_in(try @earlier.last_where(record => field.text_in(record) is not none))
  } else {
    none
  }
}

// What the Up key recalls: this day's value if it has one, and then the earlier days'.
fn Known.history(self, field: Field) -> List<Text> {
  var values = @earlier.filter_map(record => field.text_in(record))
  if @existing is some(record) and field.text_in(record) is some(saved) { values.push(saved) }
  values
}

// A blank answer stands for `default`, which is shown in brackets.
fn ask<T: Owned>(
  label: Str,
  default: Text?,
  history: [Text],
  parse: fn(Str) -> T fails Invalid,
) -> T {
  question: Text = if default is some(value) { "{label} [{value}]" } else { label }
  loop {
    typed = dialog.ask(question, history)
    answer = if typed.is_empty() and default is some(value) { value } else { typed }
    return parse(answer) catch invalid {
      Console.print(invalid.hint)
      continue
    }
  }
}

table Invalid   | hint: Str {
  positive      | "Enter a number above 0, with at most 3 decimals."
  not_negative  | "Enter a number that's 0 or more, with at most 3 decimals."
  concentration | "Enter a number with at most 3 decimals, or - if it's missing."
  minutes       | "Enter a whole number from 0 to 1440."
  length        | "Enter a whole number from 2 to 7."
  step          | "Enter 1, 5, 10 or 15."
}

fn positive(typed: Str) -> Positive {
  Positive.of(Amount.read(typed) else fail Invalid.positive) else fail Invalid.positive
}

fn not_negative(typed: Str) -> NotNegative {
  NotNegative.of(Amount.read(typed) else fail Invalid.not_negative) else fail Invalid.not_negative
}

fn concentration(typed: Str) -> Amount? {
  if typed.is_empty() or typed == report.missing { return none }
  amount = Amount.read(typed) else fail Invalid.concentration
  amount
}

fn minutes(typed: Str) -> Minutes {
  Minutes.of(typed.to_int() else fail Invalid.minutes) else fail Invalid.minutes
}

fn length(typed: Str) -> Length {
  Length.of(typed.to_int() else fail Invalid.length) else fail Invalid.length
}

fn step(typed: Str) -> TimerStep {
  TimerStep.of(typed.to_int() else fail Invalid.step) else fail Invalid.step
}
