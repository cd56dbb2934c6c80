import ./model { Age, Sample }
import ./readings { Amount }
import ./samples { days_ago, today, typical }

test "the week is today and the six dates before it" {
  var basin = Basin("North", 12)
  for ago in [-1, 7, 30] {
    basin.record(days_ago(ago), Entry { ..typical, volume: 99_000 })
  }

  basin.record(days_ago(6), Entry { ..typical, volume: 2000 })
  basin.record(today, typical)

  average = basin.plan_tomorrow(today).average
  expect average.days_used == 2 and average.readings.volume == 3000.0
}

test "a plan needs today's entry, and one day with all its concentrations" {
  var basin = Basin("North", 12)
  basin.record(days_ago(7), typical)
  expect basin.plan_tomorrow(today) fails :today_not_entered

  basin.record(today, Entry { ..typical, return_solids: none })
  expect basin.plan_tomorrow(today) fails :no_usable_day
}

test "a correction or a new target changes the plan" {
  var basin = Basin("North", 12)
  basin.record(days_ago(1), Entry { ..typical, mixed_liquor: 30_000 })
  basin.record(today, typical)
  expect basin.plan_tomorrow(today).setting.minutes == 132

  basin.record(days_ago(1), typical)
  expect basin.plan_tomorrow(today).setting.minutes == 120

  basin.set_target(12.5)
  expect basin.plan_tomorrow(today).setting.minutes == 114
}

test "an accepted plan outlasts a correction, unless that's to the pump's minutes" {
  var basin = Basin("North", 5)
  basin.record(today, typical)
  basin.accept(today, basin.plan_tomorrow(today))
  basin.record(today, Entry { ..typical, mixed_liquor: 2900 })
  expect basin.planned_for(days_ago(-1)) == 132

  basin.record(today, Entry { ..typical, pump_minutes: 12 })
  expect basin.planned_for(days_ago(-1)) is none
}

type DaysAgo = Int where -1 <= it <= 8

test "plans match an exact model" (earlier: List<(DaysAgo, Sample)>, now: Sample, target: Age) {
  var basin = Basin("North", Amount(target)), latest = Map<Int, Sample>()
  for (ago, sample) in earlier + [(0, now)] {
    basin.record(days_ago(ago), sample.entry())
    latest[ago] = sample
  }

  used = [0, 1, 2, 3, 4, 5, 6].filter_map(ago => latest.get(ago)).filter(day => day.effluent > 0)
  if used.is_empty() {
    expect basin.plan_tomorrow(today) fails :no_usable_day
  } else {
    planned = basin.plan_tomorrow(today)
    expect planned.average.days_used == used.size
    expected = model.plan(used, now, target)
    expect planned.setting.minutes == expected.minutes
    expect (planned.setting.cap is not none) == expected.is_capped
  }
}
