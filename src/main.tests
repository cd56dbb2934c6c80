// These tests run the real main on a simulated machine.
import server/scenarios {
  CommandResult, check_all_or_nothing, check_concurrent, read_file, run_command, write_file,
}

const on_monday = "--date 2027-01-04"

// Turns answers that are separated by commas into lines.
fn lines(answers: Str) -> Text { "{answers.replace(",", "\n")}\n" }

// Runs a session that should end well, and returns what it printed.
fn session(answers: Str, arguments: Str = on_monday) -> Text {
  outcome = run_command(arguments, input: lines(answers))
  expect outcome.exit_code == 0 and outcome.stderr == ""
  outcome.stdout
}

// Runs a scene on a machine that has one basin, North, with a target of 12 days.
fn with_north(scene: fn()) {
  scenarios.run(main, autostart: false, () => {
    _ = session("1,North,12")
    scene()
  })
}

test "a basin is added, after its mistakes are corrected" with scenarios {
  with_north(() => {
    expect session("4,2,north,a\tb,South,0,ten,8.5,4") == """
      Basin
        1. North (target 12 days)
        2. Add a basin
        3. Quit
      Enter a number from 1 to 3.
      Name of the new basin:
      There's already a basin with that name.
      Name of the new basin:
      A name can't have control characters in it.
      Name of the new basin:
      Target sludge age, days:
      Enter a number above 0, with at most 3 decimals.
      Target sludge age, days:
      Enter a number above 0, with at most 3 decimals.
      Target sludge age, days:
      Added South.
      Basin
        1. North (target 12 days)
        2. South (target 8.5 days)
        3. Add a basin
        4. Quit

      """
  })
}

test "the target is changed, or kept by a blank line" with scenarios {
  with_north(() => {
    expect session("1,2,9")
      .contains("Target sludge age, days [12]:\nThe target for North is 9 days.")
    expect session("1,2,").contains("Target sludge age, days [9]:\nThe target for North is 9 days.")
  })
}

test "input that ends at a question saves nothing" with scenarios {
  with_north(() => {
    before = read_file("wasting.json")
    outcome = run_command("", input: lines("2,South"))
    expect outcome.exit_code == 1 and outcome.stderr.contains("the input ended")
    expect read_file("wasting.json") == before
  })
}

test "a damaged file or a wrong option exits with 2" with scenarios {
  with_north(() => {
    write_file("other.json", "[")
    outcome = run_command("--file other.json")
    expect outcome.exit_code == 2 and outcome.stderr.contains("other.json can't be read")
    expect run_command("--date 9999-12-31").exit_code == 2
    expect run_command("TZ=Nowhere/Land").exit_code == 2
  })
}
