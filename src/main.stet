// wasting [--file FILE] [--date DATE]
import cli
import io
import system
import zone
import ./basin { Basin }
import ./calendar { Today }
import ./console { Dates, Session }
import ./dialog { NoAnswer, Quit }
import ./form
import ./plant { Damaged }

// Nowhere is a capped plan accepted unless the operator has just said yes. The rule starts again
// for each plan, so a yes to an earlier one doesn't count.
claim before Basin.accept(_, _, accepted) inside Session.plan {
  accepted.setting.cap is none or last dialog.confirm returned true
}

// Nor is a schedule that has a capped day.
claim before Basin.accept_schedule(_, _, accepted) inside Session.schedule {
  accepted.days.all(day => day.cap is none) or last dialog.confirm returned true
}

// Nowhere is a day recorded as having run to schedule unless the operator has just said yes to a
// list of those very days.
claim before Basin.record_as_scheduled(basin, date) inside Session.enter {
  last form.ran_as_scheduled(listed) returned true and listed == basin.unrecorded_before(date)
}

// Nowhere is a doubtful pump entry recorded unless the operator has just said yes to that entry.
claim before Basin.record(basin, date, entry) inside Session.enter {
  not basin.is_doubtful(date, entry) or form.is_confirmed(entry)
}

// The file is only written under its lock, by a change to what it holds at that moment.
claim never uses files except [files.read, io.update]
claim never uses io.update except [plant.update]

// Plans the waste pump's minutes toward a target sludge age.
data Options {
  file: cli.File?,  // where the readings are kept (default wasting.json)
  date: Today?,     // work as if today were this date, as YYYY-MM-DD
}

Options is cli.Cli { file as "--file FILE", date as "--date DATE" }

fn main() -> u8 {
  options = cli.read<Options>("wasting") catch e { return cli.report(e) }
  file: Path = if options.file is some(named) { named.path() } else { "wasting.json" }
  dates: Dates = if options.date is some(date) {
    :fixed(date)
  } else {
    :local(zone.local(system.time_zone()) catch e { return io.report(2, "wasting: {e}") })
  }

  Session { file, dates }.run() catch e {
    return match e {
      Quit(_) => 0
      NoAnswer(_) => io.report(1, "wasting: the input ended, and the last question wasn't answered")
      Damaged(damaged) =>
        io.report(2, "wasting: {file} can't be read: {system.unquoted_line(damaged.problem)}")
      system.FsError(error) => io.report(2, "wasting: the terminal failed: {error}")
      io.Error(error) => io.report(2, "wasting: {error}")
    }
  }

  0
}
