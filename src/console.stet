// The menus, and what each of their choices does.
import io
import system
import time { Date }
import zone { Zone }
import ./basin { Basin, Source }
import ./calendar { Today }
import ./dialog { NoAnswer, Quit }
import ./form
import ./plan { Plan }
import ./plant { Damaged, Plant, Refusal }
import ./readings
import ./report
import ./schedule { Schedule }

// Where today's date comes from.
pub type Dates = fixed(Today) | local(Zone)

pub data Session { file: Path, dates: Dates }

table Action        | label: Str {
  enter_today       | "Enter or correct today's readings"
  correct_yesterday | "Recall and correct yesterday's readings"
  plan              | "Plan tomorrow's wasting"
  show_week         | "Show the last seven days"
  set_target        | "Set the target sludge age"
  schedule          | "Schedule several days ahead"
  set_timer_step    | "Set the pump timer's step"
  back              | "Back to the basins"
}

pub fn Session.run(self) {
  loop {
    basins = plant.load(@file).basins
    labels = basins.map(basin => heading(basin)) + ["Add a basin", "Quit"]
    choice = dialog.choose("Basin", labels) else return
    if basins.get(choice) is some(basin) {
      @visit(basin.name)
    } else if choice == basins.size {
      attempt(() => @add_basin())
    } else {
      return
    }
  }
}

fn Session.visit(self, name: Str) {
  // No choice changes what a plan came from, and leaves that plan to be run.
  claim before Session.save(_, seen, changed) {
    last Session.today returned today and changed.has_no_stale_plan(seen, today)
  }

  // Nor does any withdraw plans for a change, unless a reading, the target or the step has changed.
  claim before Basin.withdraw_stale(changed, _, _) {
    last Plant.find returned some(seen)
      and not (changed.has_same_entries(seen)
        and changed.target_age == seen.target_age
        and changed.timer_step == seen.timer_step)
  }

  loop {
    labels: List<Text> = Action.all.map(action => action.label)
    action = Action.all[dialog.choose(name, labels) else return]

    // The menu may have been open all night, so the basin and the date are read after it.
    basin = plant.load(@file).find(name) else return
    today = @today()
    match action {
      :enter_today => attempt(() => @enter(basin, today, today))
      :correct_yesterday => attempt(() => @enter(basin, calendar.yesterday(today), today))
      :plan => attempt(() => @plan(basin, today))
      :show_week => dialog.show(report.of_week(basin, today) + report.of_accepted(basin, today))
      :set_target => attempt(() => @set_target(basin, today))
      :schedule => attempt(() => @schedule(basin, today))
      :set_timer_step => attempt(() => @set_timer_step(basin, today))
      :back => return
    }
  }
}

// Runs a task. If it's canceled or its change is refused, the operator is told and can carry on.
fn attempt(task: fn() fails Refusal | NoAnswer | Quit | Damaged | io.Error | system.FsError) {
  (task() catch NoAnswer.canceled { Console.print("Canceled.") }) catch Refusal(refusal) {
    Console.print("Not saved. {refusal.message}")
  }
}

fn Session.add_basin(self) {
  name = form.new_name(plant.load(@file)) else return
  basin = Basin(name, form.target_age(none))
  plant.update(@file, (edit saved) => saved.add(basin))
  Console.print("Added {name}.")
}

fn Session.enter(self, seen: Basin, date: Date, today: Today) {
  // Keeping every value leaves the basin as it was, with all its plans.
  claim before Session.save(_, _, changed) {
    last form.entry returned typed and (seen.entry_on(date) != typed or identical(changed, seen))
  }

  // What was typed is saved for that date, and no other day's readings change.
  claim if succeeds { Session.save returned _ }
  claim before Session.save(_, _, changed) {
    last form.entry returned typed and changed.target_age == seen.target_age and every day: Date {
      changed.entry_on(day) == if day == date { typed } else { seen.entry_on(day) }
    }
  }

  // The scheduled days before it are saved with it after a yes, and no other day's pump changes.
  claim before Session.save(_, _, changed) {
    every day: Date {
      if seen.is_unrecorded(day, date) and last form.ran_as_scheduled returned true {
        changed.pumping_on(day) is some(pumping) and seen.is_as_scheduled(day, pumping, date)
      } else {
        day == date or changed.pumping_on(day) == seen.pumping_on(day)
      }
    }
  }

  var basin = seen
  unrecorded = seen.unrecorded_before(date)
  if not unrecorded.is_empty() {
    if form.ran_as_scheduled(unrecorded) {
      basin.record_as_scheduled(date)
    } else {
      basin.withdraw_unrecorded(date)
    }
  }

  Console.print("Readings for {seen.name} on {date}")
  Console.print("A blank line keeps a value in brackets. Type - for a missing concentration.")
  entry = form.entry(basin, date)
  basin.record(date, entry)
  @finish_change(seen, basin, :entry(date), today)
}

fn Session.plan(self, seen: Basin, today: Today) {
  // The plan that's accepted is this basin's, and is the one that was printed before the question.
  claim before Basin.accept(_, date, accepted) {
    date == today
      and is_printed(accepted)
      and last Basin.plan_tomorrow(seen, today) returned made
      and identical(made, accepted)
  }

  claim before dialog.confirm(_) { last Basin.plan_tomorrow returned made and is_printed(made) }

  // The outcome is always saved, unless there's no plan or tomorrow has been entered.
  claim if succeeds
      and seen.entry_on(today) is not none
      and readings.average(seen.week_ending(today)) is not none
      and seen.pumping_on(calendar.tomorrow(today)) is none {
    Session.save returned _
  }

  // What's saved for tomorrow is that plan, or no plan if it's capped and the answer was no.
  claim before Session.save(_, was, changed) {
    identical(was, seen)
      and changed.has_same_entries(seen)
      and changed.target_age == seen.target_age
      and last Basin.plan_tomorrow returned made
      and if made.setting.cap is none or last dialog.confirm returned true {
        changed.planned_for(calendar.tomorrow(today)) == made.setting.minutes
      } else {
        changed.planned_for(calendar.tomorrow(today)) is none
      }
  }

  tomorrow = calendar.tomorrow(today)
  plan = seen.plan_tomorrow(today) catch why {
    return Console.print("There's no plan for {tomorrow}. {why.message}")
  }

  Console.print("Plan for {seen.name} on {tomorrow}")
  dialog.show(report.of_plan(plan))
  if seen.pumping_on(tomorrow) is not none {
    return Console.print("{tomorrow} has already been entered, so this plan isn't saved.")
  }

  var basin = seen
  if plan.setting.cap is none or dialog.confirm("Accept this capped plan?") {
    basin.accept(today, plan)
    minutes = report.minutes(plan.setting.minutes)
    @save_and_tell(seen, basin, "Accepted: run the pump for {minutes} on {tomorrow}.\n", today)
  } else {
    basin.withdraw_from(tomorrow)
    @save_and_tell(seen, basin, "Declined: there's no plan for {tomorrow}.\n", today)
  }
}

spec fn is_printed(plan: Plan) -> Bool {
  any report.of_plan(shown) returned lines { identical(shown, plan) and dialog.show(lines) called }
}

fn Session.schedule(self, seen: Basin, today: Today) {
  // The schedule that's accepted starts with this basin's plan, and was printed before any
  // question.
  claim before Basin.accept_schedule(_, date, accepted) {
    date == today
      and is_schedule_printed(accepted)
      and last Basin.plan_tomorrow(seen, today) returned made
      and identical(made, accepted.plan)
  }

  claim before dialog.confirm(_) {
    last Schedule.new returned made and is_schedule_printed(made)
  }

  // Nothing is saved without a yes, if it needs one. What's saved is that schedule.
  claim before Session.save(_, was, changed) {
    identical(was, seen)
      and changed.has_same_entries(seen)
      and last Schedule.new returned made
      and (not made.is_capped() or last dialog.confirm returned true)
      and every date: Date {
        ahead = time.days_between(today, date)
        if 1 <= ahead <= made.days.size {
          changed.planned_for(date) == made.days[ahead - 1].minutes
        }
      }
  }

  plan = seen.plan_tomorrow(today) catch why {
    return Console.print(
      "There's no plan for {calendar.tomorrow(today)}, so no schedule. {why.message}"
    )
  }

  schedule = Schedule(plan, form.schedule_length())
  Console.print("Schedule for {seen.name}")
  dialog.show(report.of_schedule(schedule, today))
  if seen.first_entered(today, schedule.days.size) is some(date) {
    return Console.print("{date} has already been entered, so this schedule isn't saved.")
  }

  if schedule.is_capped() and not dialog.confirm("Accept this capped schedule?") {
    return Console.print("Declined: nothing has changed.")
  }

  var basin = seen
  basin.accept_schedule(today, schedule)
  outcome = "Accepted: run the pump as scheduled for {schedule.days.size} days.\n"
  @save_and_tell(seen, basin, outcome, today)
}

spec fn is_schedule_printed(schedule: Schedule) -> Bool {
  any report.of_schedule(shown) returned lines {
    identical(shown, schedule) and dialog.show(lines) called
  }
}

fn Session.set_target(self, seen: Basin, today: Today) {
  claim if succeeds { Session.save returned _ }
  claim before Session.save(_, _, changed) {
    last form.target_age returned typed
      and changed.target_age == typed
      and (typed != seen.target_age or identical(changed, seen))
      and changed.has_same_entries(seen)
  }

  var basin = seen
  basin.set_target(form.target_age(seen.target_age))
  @finish_change(seen, basin, :target, today)
}

fn Session.set_timer_step(self, seen: Basin, today: Today) {
  claim if succeeds { Session.save returned _ }
  claim before Session.save(_, _, changed) {
    last form.timer_step returned typed
      and changed.timer_step == typed
      and (typed != seen.timer_step or identical(changed, seen))
      and changed.target_age == seen.target_age
      and changed.has_same_entries(seen)
  }

  var basin = seen
  basin.set_timer_step(form.timer_step(seen.timer_step))
  @finish_change(seen, basin, :timer_step, today)
}

// Ends a task that has set a day's readings, the target or the step.
fn Session.finish_change(self, seen: Basin, take basin: Basin, source: Source, today: Today) {
  proved require basin.follows(seen) and basin.differs_only_in(source, seen)
  claim before Session.save(_, was, changed) { changed.has_no_stale_plan(was, today) }

  // If every value was kept, the basin is still stored as it is, since another console may have
  // changed those values meanwhile, or an earlier save may not have reached the disk.
  if not basin.differs_from(seen, source) {
    @save(seen, seen)
    return Console.print("Nothing changed.")
  }

  basin.withdraw_stale(source, today)
  @save_and_tell(seen, basin, report.of_change(basin, source), today)
  @plan(basin, today)
}

// Saves a change, and only then prints its outcome and the plans that it has withdrawn.
fn Session.save_and_tell(self, seen: Basin, changed: Basin, outcome: Str, today: Today) {
  proved require changed.follows(seen)

  @save(seen, changed)
  dialog.show(outcome + report.of_withdrawn(seen, changed, today))
}

fn Session.save(self, seen: Basin, changed: Basin) {
  proved require changed.follows(seen)
  claim before Plant.replace(_, was, now) { identical(was, seen) and identical(now, changed) }

  // A refusal or a disk's failure is never swallowed.
  claim if succeeds { Plant.replace returned _ and io.update(@file) returned _ }

  plant.update(@file, (edit saved) => saved.replace(seen, changed))
}

fn Session.today(self) -> Today {
  match @dates {
    :fixed(date) => date
    :local(local) => Today.of(local.to_local(Clock.now()).date) else panic("the clock is far off")
  }
}

fn heading(basin: Basin) -> Text { "{basin.name} (target {report.days(basin.target_age)})" }
