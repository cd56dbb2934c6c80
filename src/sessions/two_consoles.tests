// Two consoles that share one file.
import time { Date }
import server/scenarios { becomes_true, check_concurrent, read_file, start_command }
import ../main {
  accept_schedule, after_weekend, did_it_run, january, lab, lines, on, session, too_old, with_north,
}

const changed_meanwhile = "Not saved. This basin was changed at another console"

// Runs a slow console, which waits at the question while another does something `meanwhile`, and is
// then given the rest of its answers. It has to leave the file as the other did. Returns what it
// printed.
fn overtaken(date: Date, start: Str, question: Str, rest: Str, meanwhile: fn()) -> Text {
  slow = start_command(on(date))
  slow.type_text(lines(start))
  expect becomes_true(1s, () => slow.stdout().contains(question))
  meanwhile()
  saved = read_file("wasting.json")

  slow.type_text(lines(rest))
  slow.close_input()
  expect slow.wait_for_exit(1s) == 0
  expect read_file("wasting.json") == saved
  slow.stdout()
}

test "two consoles at once lose nothing in different basins" with scenarios {
  with_north(() => {
    _ = session(january(4), "2,South,12")
    check_concurrent(
      on(january(4)),
      on(january(4)),
      first_input: lines("1,1,{lab()},60,120"),
      second_input: lines("2,1,{too_old},y"),
    )
  })
}

test "a console doesn't overwrite a change that it hasn't seen" with scenarios {
  with_north(() => {
    _ = session(january(4), "1,1,{too_old},n")
    (start, question, rest) = each(
      ("1,1,9000", "Mixed-liquor", ",,,,,"),
      ("1,3", "Accept this capped plan?", "y"),
      ("1,7", "Pump timer's step", each("5", "")),
      ("1,5", "Target sludge age", ""),
      ("1,1,4000", "Mixed-liquor", "5000,,,,,"),
    )

    printed = overtaken(january(4), start, question, rest, () => {
      _ = session(january(4), "1,1,,3000,,,,,")
    })

    expect printed.contains(changed_meanwhile)
  })
}

test "an entry isn't saved beside a neighbor that another console added meanwhile" with scenarios {
  with_north(() => {
    printed = overtaken(january(5), "1,1,{lab()},60", "Waste pump minutes", rest: "1200", () => {
      _ = session(january(4), "1,1,{lab()},60,120")
    })

    expect printed.contains(changed_meanwhile)
  })
}

test "a yes isn't saved for a schedule that another console changed meanwhile" with scenarios {
  after_weekend(() => {
    (day, start, question, rest) =
      each((8, "1,6,7", accept_schedule, "y"), (11, "1,1", did_it_run, "y,{lab()},60,"))

    printed =
      overtaken(january(day), start, question, rest, () => { _ = session(january(9), "1,5,20") })

    expect printed.contains(changed_meanwhile)
  })
}

test "two consoles can't add the same name" with scenarios {
  with_north(() => {
    printed = overtaken(january(4), "2,south", "Target sludge age", rest: "9", () => {
      _ = session(january(4), "2,South,8")
    })

    expect printed.contains("Not saved. There's already a basin with that name.")
  })
}
