// Generated visits to the console, each compared with a logbook.
import server/scenarios
import ../main { did_it_run, january, nothing_changed, save_anyway, session, with_north }
import ../model { Sample }
import ../plant
import ../pump { TimerStep }
import ../readings
import ../samples { days_ago }
import ../schedule
import ./logbook { Gap, Logbook, Visit }

fn expect_saved(books: [Logbook], today: Int) {
  saved = plant.load("wasting.json").basins
  expect saved.size == books.size
  for at, book in books {
    expect saved[at].target_age == readings.Amount(book.target)
      and saved[at].timer_step == book.step
    scheduled = book.scheduled()
    for day in -9..=today + 8 {
      date = days_ago(-day)
      expect saved[at].entry_on(date) == book.days.get(day)?.entry()
      expect saved[at].pumping_on(date).map(pump => (pump.flow.units / 600, Int(pump.minutes)))
        == book.pumps.get(day)
      expect saved[at].planned_for(date).map(minutes => Int(minutes)) == book.plans.get(day)
      expect saved[at].is_scheduled(date) == scheduled.has(day)
    }
  }
}

// Makes these visits to two basins, and compares what's printed and saved with their logbooks.
fn follow_logbooks(visits: [Visit]) {
  _ = session(january(4), "2,South,10")
  var books = [Logbook { target: 12 }, Logbook { target: 10 }], today = 0
  for visit in visits {
    today += visit.days_later else 0
    day = today - (visit.days_back else 0)
    site = Int(visit.site)
    was = books[site]
    scheduled = was.scheduled()
    script = books[site].visit(visit, day)
    is_unchanged = visit.task is not :plan | :schedule(_) and books[site] == was

    // If the plan isn't asked about, the last answer goes to the menu, which ignores it.
    accepts = if visit.says_yes { "y" } else { "n" }
    printed = session(days_ago(-day), "{site + 1},{script.answers.join(",")},{accepts}")
    for question in [save_anyway, did_it_run] {
      expect printed.count(question) == script.questions.count(asked => asked == question)
    }

    expect printed.contains(nothing_changed) == is_unchanged
    outcome = if is_unchanged { nothing_changed } else { books[site].plan(visit, day) }
    expect printed.contains(outcome)
    expect_saved(books, today)

    // The timer can be set to each plan that was just accepted, or else the operator was told.
    if outcome.starts_with("Accepted") {
      length = if visit.task is :schedule(days) { days } else { 1 }
      for ahead in 1..=length {
        minutes = books[site].plans[day + ahead]
        expect minutes % books[site].step == 0 or printed.contains("can't be set to {minutes} ")
      }
    }

    is_planned_again = outcome.starts_with("Accepted") or outcome.starts_with("Declined")
    named = scheduled.filter(
      at => not books[site].plans.has(at) and not (at == day + 1 and is_planned_again)
    )
    expect printed.lines().filter(line => line.ends_with("from the schedule.")).join("")
      == named.map(at => "The plan for {days_ago(-at)} is withdrawn from the schedule.").join("")

    // No plan for one day goes without a word if it's still to be run, unless it's tomorrow's.
    lost = was.plans.keys().filter(
      at => not books[site].plans.has(at)
        and not books[site].pumps.has(at)
        and not scheduled.has(at)
    )
    for at in lost.filter(at => at >= day and at != day + 1) {
      expect printed.contains("The plan for {days_ago(-at)} is withdrawn, as")
    }
  }
}

type Visits = List<Visit> where it.size <= 14

test "over many days, two basins' plans and file agree with a logbook" (visits: Visits)
    with scenarios {
  with_north(() => follow_logbooks(visits))
}

type Near = Int where -1 <= it <= 5
type VisitsNear = List<(Near, Visit)> where it.size <= 8

// Visits at random seldom meet a schedule, so these start with one, and stay within days of it.
test "whatever follows a schedule agrees with a logbook" (
  first: Visit,
  monday: Sample,
  length: schedule.Length,
  step: TimerStep,
  later: VisitsNear,
) with scenarios {
  with_north(() => {
    start = Visit { ..first, days_later: none, days_back: none, site: :north, says_yes: true }
    var visits: List<Visit> = [
      Visit { ..start, task: :set_step(step) },
      Visit { ..start, task: :enter_today(Sample { ..monday, effluent: 10 }) },
      Visit { ..start, task: :schedule(length) },
    ]

    // Today moves on six days, once, and each visit goes back from there.
    for at, (day, visit) in later {
      days_later: Gap? = if at == 0 { 6 } else { none }
      visits.push(Visit { ..visit, site: :north, days_later, days_back: 6 - day })
    }

    follow_logbooks(visits)
  })
}

// Nor do they often correct the day that a plan starts from, so these do, that day or the next.
test "a correction to a planned day agrees with a logbook" (
  visit: Visit,
  monday: Sample,
  typed: Sample,
  length: schedule.Length?,
) with scenarios {
  with_north(() => {
    start = Visit { ..visit, days_later: none, days_back: none, says_yes: true }
    follow_logbooks([
      Visit { ..start, task: :enter_today(Sample { ..monday, effluent: 10 }) },
      Visit { ..start, task: if length is some(days) { :schedule(days) } else { :plan } },
      each(
        Visit { ..start, task: :enter_today(typed) },
        Visit { ..start, task: :correct_yesterday(typed), days_later: 1 },
      ),
    ])
  })
}
