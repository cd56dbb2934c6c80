// The menus, the settings, the date and the file.
import time
import server/scenarios {
  CommandResult, becomes_true, read_file, run_command, start_command, wait, write_file,
}
import ../main {
  did_it_run, january, lab, lines, nothing_changed, plans, pump_only_days, run, saved_north,
  session, with_north,
}

test "a basin is added, after its mistakes are corrected" with scenarios {
  with_north(() => {
    expect session(january(4), "4,2,north,a\tb,South,0,ten,8.5,4") == """
      Basin
        1. North (target 12 days)
        2. Add a basin
        3. Quit
      Enter a number from 1 to 3.
      Name of the new basin:
      There's already a basin with that name.
      Name of the new basin:
      A name can't have control characters in it.
      Name of the new basin:
      Target sludge age, days:
      Enter a number above 0, with at most 3 decimals.
      Target sludge age, days:
      Enter a number above 0, with at most 3 decimals.
      Target sludge age, days:
      Added South.
      Basin
        1. North (target 12 days)
        2. South (target 8.5 days)
        3. Add a basin
        4. Quit

      """
  })
}

test "each basin is reached by its number, and left by Back" with scenarios {
  with_north(() => {
    _ = session(january(4), "2,South,8,3,East,9")
    printed = session(january(4), "0,3,5,7,8,2,5,6,8,4,")
    expect printed.count("Enter a number from") == 1 and not printed.contains("control characters")
    expect printed.ends_with("""
      Name of the new basin:
      Basin
        1. North (target 12 days)
        2. South (target 6 days)
        3. East (target 7 days)
        4. Add a basin
        5. Quit

      """)
  })
}

test "the target is changed, or kept by a blank line" with scenarios {
  with_north(() => {
    expect session(january(4), "1,5,9")
      .contains("Target sludge age, days [12]:\nThe target for North is 9 days.")
    expect session(january(4), "1,5,").contains("Target sludge age, days [9]:\n{nothing_changed}")
    expect saved_north().target_age == 9
  })
}

test "each basin keeps its own step, which is 1, 5, 10 or 15" with scenarios {
  with_north(() => {
    _ = session(january(4), "2,South,8")
    printed = session(january(4), "1,7,0,7,2.5,-5,20,five,5")
    expect printed.contains("  7. Set the pump timer's step\n  8. Back to the basins\n")
    expect printed.count("Pump timer's step, minutes [1]:\nEnter 1, 5, 10 or 15.") == 6
    expect printed.contains("The timer's step for North is 5 minutes.")
    expect session(january(4), "1,7,").contains("[5]:\n{nothing_changed}")
    expect session(january(4), "2,7,").contains("[1]:\n{nothing_changed}")

    step = each(1, 10, 15)
    expect session(january(4), "1,7,{step}")
      .contains("North is {step.with_noun("minute", "minutes")}.")
    expect saved_north().timer_step == step
  })
}

test "input that ends at a question saves nothing" with scenarios {
  with_north(() => {
    before = read_file("wasting.json")
    outcome = run_command("", input: lines(each("2,South", "1,1,4000,3000", "1,7")))
    expect outcome.exit_code == 1 and outcome.stderr.contains("the input ended")
    expect read_file("wasting.json") == before
  })
}

test "a console that's left open overnight moves on to the new local date" with scenarios {
  with_north(() => {
    hours_ahead = 13
    app = start_command("TZ=AHEAD-{hours_ahead}")
    app.type_text(lines("1"))
    for _ in 0..2 {
      wait(each(12h, 24h))
      app.type_text(lines("3"))
      tomorrow = time.date(Clock.now() + 1h * hours_ahead + 24h)
      expect becomes_true(1s, () => app.stdout().contains("no plan for {tomorrow}."))
    }

    app.close_input()
    expect app.wait_for_exit(1s) == 0
  })
}

test "a damaged file or a wrong option exits with 2" with scenarios {
  with_north(() => {
    write_file("other.json", "[")
    outcome = run_command("--file other.json")
    expect outcome.exit_code == 2 and outcome.stderr.contains("other.json can't be read")
    expect run_command("--date 9999-12-31").exit_code == 2
    expect run_command("TZ=Nowhere/Land").exit_code == 2
  })
}

test "a file with two basins of the same name is reported and left alone" with scenarios {
  with_north(() => {
    _ = session(january(4), "2,South,8")
    _ = session(january(4), "3,East,9")
    saved = read_file("wasting.json") else panic("the basins were saved")
    name = each("North", "NORTH", "North ")
    namesakes = saved.replace(each("South", "East"), name)
    write_file("wasting.json", namesakes)

    expect run(january(4), "2,5,7") == CommandResult {
      exit_code: 2,
      stderr: "wasting: wasting.json can't be read: more than one basin is named {name}\n",
    }

    expect read_file("wasting.json") == namesakes
  })
}

// The file as it was saved after Friday, before there were schedules.
const older_file = `{"basins":[{"name":"North","target_age":10.000,"days":{"2027-01-08":{"entry":`
  + `{"volume":4000.000,"mixed_liquor":3000.000,"return_solids":7500.000,"effluent_solids":10.000,`
  + `"effluent_flow":10000.000,"pump_flow":60.000,"pump_minutes":120},"next_minutes":132}}}]}`

test "an older file loads, and its plan for one day isn't asked about" with scenarios {
  with_north(() => {
    write_file("wasting.json", older_file)
    printed = session(january(11), "1,1,{lab()},60,120,y")
    expect not printed.contains(did_it_run) and printed.contains("that day:\nSaved the readings")
    expect plans() == [(9, 132), (12, 132)] and pump_only_days() == []
  })
}

test "a file from before there were steps has a step of 1, and shows none" with scenarios {
  with_north(() => {
    write_file("wasting.json", older_file)
    expect saved_north().timer_step == 1
    printed = session(january(8), "1,3,y,6,3,y")
    expect printed.contains("Accepted: run the pump for 132 minutes")
    expect plans() == [(9, 132), (10, 145), (11, 146)]
    expect not printed.contains("Timer step") and not printed.contains("can't be set")
  })
}
