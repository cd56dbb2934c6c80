// Sessions that are cut short by a crash, or by a disk that fails.
import server/scenarios { check_all_or_nothing, read_file }
import ../main { after_weekend, january, lab, lines, on, run, session, too_old, with_north }

test "a crash or a failing disk leaves the old readings or the new ones" with scenarios {
  with_north(() => {
    _ = session(january(4), "1,1,{lab()},60,120")
    check_all_or_nothing(on(january(5)), input: lines("1,2,,0,,,,,"))
  })
}

test "a crash leaves all of a schedule or none, and the weekend only with its readings"
    with scenarios {
  after_weekend(() => {
    (day, answers) = each((8, "1,6,7,y"), (11, "1,2,y,{lab()},60,"))
    check_all_or_nothing(on(january(day)), input: lines(answers))
  })
}

test "a change that the disk has no room for is reported, and never called saved" with scenarios {
  with_north(() => {
    _ = session(january(4), "1,1,{too_old},n")
    before = read_file("wasting.json")
    scenarios.main_host().edit_disk((edit disk) => disk.free_bytes = 0)

    (answers, success) = each(
      ("2,South,8", "Added"),
      ("1,1,{lab()},60,120", "Saved"),
      ("1,3,y", "Accepted"),
      ("1,5,9", "The target for"),
      ("1,6,,y", "Accepted"),
      ("1,7,5", "The timer's step for"),
    )

    outcome = run(january(4), answers)
    expect outcome.exit_code == 2 and not outcome.stdout.contains(success)
    expect read_file("wasting.json") == before
  })
}
