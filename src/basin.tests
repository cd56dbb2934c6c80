import ./model { Age, Sample }
import ./readings { Amount }
import ./samples { days_ago, running, today, typical }

test "the week is today and the six dates before it" {
  var basin = Basin("North", 12)
  for ago in [-1, 7, 30] {
    basin.record(days_ago(ago), Entry { ..typical, volume: 99_000 })
  }

  basin.record(days_ago(6), Entry { ..typical, volume: 2000 })
  basin.record(today, typical)

  average = basin.plan_tomorrow(today).average
  expect average.days_used == 2 and average.readings.volume == 3000.0
}

test "a plan needs today's entry, and one day with all its concentrations" {
  var basin = Basin("North", 12)
  basin.record(days_ago(7), typical)
  expect basin.plan_tomorrow(today) fails :today_not_entered

  basin.record(today, Entry { ..typical, return_solids: none })
  expect basin.plan_tomorrow(today) fails :no_usable_day
}

test "a correction or a new target changes the plan" {
  var basin = Basin("North", 12)
  basin.record(days_ago(1), Entry { ..typical, mixed_liquor: 30_000 })
  basin.record(today, typical)
  expect basin.plan_tomorrow(today).setting.minutes == 132

  basin.record(days_ago(1), typical)
  expect basin.plan_tomorrow(today).setting.minutes == 120

  basin.set_target(12.5)
  expect basin.plan_tomorrow(today).setting.minutes == 114
}

test "an accepted plan outlasts a correction, unless that's to the pump's minutes or flow" {
  var basin = Basin("North", 5)
  basin.record(today, typical)
  basin.accept(today, basin.plan_tomorrow(today))
  basin.record(today, Entry { ..typical, mixed_liquor: 2900 })
  expect basin.planned_for(days_ago(-1)) == 132

  basin.record(today, each(running(12), Entry { ..typical, pump_flow: 6 }))
  expect basin.planned_for(days_ago(-1)) is none
}

// Returns a basin that has these minutes, each entered that many days ago.
fn basin_with(days: [(Int, Minutes)]) -> Basin {
  var basin = Basin("North", 10)
  for (ago, pump_minutes) in days { basin.record(days_ago(ago), running(pump_minutes)) }

  basin
}

// Returns how many days ago each entry is that this pump would be far from today.
fn Basin.far_days(self, pump_minutes: Minutes, pump_flow: Positive = 60) -> List<Int> {
  @far_neighbors(today, Entry { ..typical, pump_flow, pump_minutes })
    .map(neighbor => time.days_between(neighbor.date, today))
}

test "a basin's only entry is far from nothing" {
  expect basin_with([]).far_days(1200) == []
  expect basin_with([(0, 120)]).far_days(1200) == []
}

test "ten percent is measured from the earlier day of each pair" {
  after = basin_with([(1, 100)])
  expect after.far_days(each(90, 110)) == []
  expect after.far_days(each(89, 111)) == [1]
  expect after.far_days(110, 60.001) == [1]

  before = basin_with([(-1, 99)])
  expect before.far_days(each(90, 110)) == []
  expect before.far_days(each(89, 111)) == [-1]
}

test "only the nearest entry on each side counts, however far away or incomplete" {
  var basin = basin_with([(-900, 500), (401, 500), (-800, 120), (500, 500)])
  basin.record(days_ago(400), Entry { ..typical, mixed_liquor: none })
  expect basin.far_days(120) == []
  expect basin.far_days(500) == [400, -800]
}

test "any wasting is far from a stopped pump, and none isn't" {
  ago = each(1, -1)
  expect basin_with([(ago, 0)]).far_days(1, 0.001) == [ago]
  expect basin_with([(ago, 1)]).far_days(0) == [ago]
  expect basin_with([(ago, 0)]).far_days(0, 90) == []
}

test "a correction is only let off if the pump's flow and minutes both stay" {
  basin = basin_with([(1, 120), (0, 240)])
  expect basin.far_days(240) == []
  expect basin.far_days(241) == [1]
  expect basin.far_days(240, 61) == [1]
  expect basin.far_days(120, 120) == [1]
}

type DaysAgo = Int where -1 <= it <= 8

test "plans match an exact model" (
  earlier: List<(DaysAgo, Sample)>,
  now: Sample,
  target: Age,
  step: TimerStep,
) {
  var basin = Basin("North", Amount(target)), latest = Map<Int, Sample>()
  basin.set_timer_step(step)
  for (ago, sample) in earlier + [(0, now)] {
    basin.record(days_ago(ago), sample.entry())
    latest[ago] = sample
  }

  used = [0, 1, 2, 3, 4, 5, 6].filter_map(ago => latest.get(ago)).filter(day => day.effluent > 0)
  if used.is_empty() {
    expect basin.plan_tomorrow(today) fails :no_usable_day
  } else {
    planned = basin.plan_tomorrow(today)
    expect planned.average.days_used == used.size
    expected = model.plan(used, now, target, step)
    expect planned.setting.minutes == expected.minutes
    expect (planned.setting.cap is not none) == expected.is_capped
  }
}

// Returns a basin whose schedule, made today from 120 minutes, is 132, 145, 146 and 146.
fn scheduled_basin() -> Basin {
  var basin = basin_with([(0, 120)])
  basin.accept(today, basin.plan_tomorrow(today))
  basin.accept_schedule(today, Schedule(basin.plan_tomorrow(today), 4))
  basin
}

// Returns the minutes that are accepted from tomorrow on.
fn Basin.plans(self) -> List<Minutes> { @planned_dates().filter_map(date => @planned_for(date)) }

test "a schedule replaces tomorrow's plan, and all of one that was made that day" {
  var basin = scheduled_basin()
  expect basin.plans() == [132, 145, 146, 146]
  expect basin.planned_dates() == days_ago(-1).through(days_ago(-4))

  basin.accept_schedule(today, Schedule(basin.plan_tomorrow(today), 2))
  expect basin.plans() == [132, 145]
  basin.withdraw_from(days_ago(-1))
  expect basin.plans() == []
}

test "planning tomorrow again keeps a schedule, unless its minutes differ" {
  var basin = scheduled_basin()
  basin.accept(today, basin.plan_tomorrow(today))
  expect basin == scheduled_basin()

  basin.set_target(20)
  basin.accept(today, basin.plan_tomorrow(today))
  expect basin.plans() == [108] and not basin.is_scheduled(days_ago(-1))
}

test "a setting, one of its own days or one of its seven withdraws a schedule's days after today" {
  var basin = scheduled_basin()
  source: Source = each(:target, :timer_step, :entry(days_ago(each(6, 0, -1, -2))))
  basin.withdraw_stale(source, days_ago(-2))
  expect basin.plans() == [132, 145]
}

test "an entry from before a schedule's seven days leaves it alone" {
  var basin = scheduled_basin()
  basin.withdraw_stale(:entry(days_ago(7)), days_ago(7))
  expect basin == scheduled_basin()
}

test "other minutes than a schedule stepped from withdraw all its later days" {
  var basin = scheduled_basin()
  basin.record(days_ago(-1), Entry { ..typical, pump_flow: 90, pump_minutes: 132 })
  basin.record(days_ago(-2), running(145))
  expect basin.plans() == [132, 145, 146, 146]

  ahead = each(0, 1, 2, 3)
  basin.record(days_ago(-ahead), running(125))
  expect basin.plans() == scheduled_basin().plans()[..ahead]
  expect basin.entry_on(days_ago(-2)) is not none
}

test "withdrawing one schedule leaves the next one, which starts from its own entry" {
  var basin = scheduled_basin()
  next: Today = days_ago(-1)
  basin.record(next, running(132))
  basin.accept_schedule(next, Schedule(basin.plan_tomorrow(next), 2))
  expect basin.plans() == [132, 145, 146]

  basin.record(today, running(125))
  expect basin.planned_dates() == [days_ago(-2), days_ago(-3)]
}

fn Basin.unrecorded(self, ahead: Int) -> List<Minutes> {
  @unrecorded_before(days_ago(-ahead)).map(day => day.pumping.minutes)
}

test "the unrecorded days are the scheduled ones between a new day and the entry before it" {
  var basin = scheduled_basin()
  expect basin.unrecorded(each(-1, 0, 1)) == []
  expect basin.unrecorded(3) == [132, 145]
  expect basin.unrecorded(each(5, 400)) == [132, 145, 146, 146]

  basin.record(days_ago(-1), running(132))
  expect basin.unrecorded(3) == [145]
}

test "nothing is unrecorded before an entered day, behind one, or from a plan for one day" {
  var basin = basin_with([(0, 120), (-5, 120)])
  basin.accept(today, basin.plan_tomorrow(today))
  expect basin.unrecorded(4) == []

  basin.accept_schedule(today, Schedule(basin.plan_tomorrow(today), 2))
  expect basin.unrecorded(4) == [132, 145] and basin.unrecorded(each(5, 6)) == []
}

test "a pump-only day has the flow of the entry before it, and isn't averaged or planned from" {
  var basin = scheduled_basin()
  basin.record(days_ago(-1), Entry { ..typical, pump_flow: 61, pump_minutes: 132 })
  basin.record_as_scheduled(days_ago(-3))
  expect basin.record_on(days_ago(-2)) == :pump_only(Pumping { flow: 61, minutes: 145 })
  expect basin.record_on(days_ago(-3)) is none
  expect basin.plan_tomorrow(days_ago(-2)) fails :today_not_entered
  expect basin.week_ending(days_ago(-3)).size == 2
}

test "a pump-only day is a neighbor, keeps its plan, and can become a full entry" {
  var basin = scheduled_basin()
  basin.record_as_scheduled(days_ago(-3))
  expect basin.far_days(100) == [-1]
  expect basin.far_neighbors(days_ago(-3), typical).map(day => day.date) == [days_ago(-2)]

  basin.withdraw_stale(:target, today)
  expect basin.plans() == [132, 145]

  basin.record(days_ago(-1), typical)
  expect basin.record_on(days_ago(-1)) == :full(typical) and basin.plans() == [132]
  expect basin.record_on(days_ago(-2)) == :pump_only(Pumping { flow: 60, minutes: 145 })
}

test "readings with another flow than a pump-only day's withdraw the scheduled days after it" {
  var basin = scheduled_basin()
  basin.record_as_scheduled(days_ago(-3))
  (pump_flow, kept) = each((60, 4), (61, 1))
  basin.record(days_ago(-1), Entry { ..typical, pump_flow: Amount(pump_flow), pump_minutes: 132 })
  expect basin.plans() == scheduled_basin().plans()[..kept]
}
