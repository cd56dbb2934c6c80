// Accepting and declining plans and schedules.
import server/scenarios { read_file }
import ../main {
  accept_schedule, accepted_for_tuesday, after_friday, each_answer, january, lab, plans, run,
  session, too_old, with_north,
}

test "when there's no plan, it says why" with scenarios {
  with_north(() => {
    expect session(january(4), "1,3")
      .contains("no plan for 2027-01-05. Today's readings haven't been entered.")
    expect session(january(4), "1,1,4000,,,,10000,60,120")
      .contains("no plan for 2027-01-05. None of the last")
  })
}

test "a plan that isn't capped is accepted without a question" with scenarios {
  with_north(() => {
    expect session(january(4), "1,1,{lab()},60,120")
      .contains("(no change)\nAccepted: run the pump for 120 minutes on 2027-01-05.\n")
    expect accepted_for_tuesday() == "120 minutes"
  })
}

test "a capped plan needs a yes, and is the next day's default" with scenarios {
  with_north(() => {
    expect session(january(4), "1,1,{too_old},,ok,Y").contains("""
      Capped: 133 minutes would be more than 10% above today's 120.
      Accept this capped plan? [y/n]
      Enter y or n.
      Accept this capped plan? [y/n]
      Enter y or n.
      Accept this capped plan? [y/n]
      Accepted: run the pump for 132 minutes on 2027-01-05.
      """)

    // Correcting yesterday's lab result doesn't lose the plan that's running.
    printed = session(january(5), "1,2,,4900,,,,,,1,{lab(volume: "", mixed_liquor: "5000")},,,y")
    expect printed.contains("Waste pump minutes that day [132]:")
    expect printed.contains("Accepted: run the pump for 145 minutes on 2027-01-06.")
  })
}

test "declining a capped plan keeps the readings, and leaves no plan" with scenarios {
  with_north(() => {
    _ = session(january(4), "1,1,{too_old},y")
    expect session(january(4), "1,3,n").contains("Declined: there's no plan for 2027-01-05.")
    expect accepted_for_tuesday() is none
    _ = session(january(4), "1,3,y")
    expect accepted_for_tuesday() == "132 minutes"
  })
}

test "on plain lines, only y or yes accepts a capped plan" with scenarios {
  with_north(() => {
    (answer, accepted) = each_answer()
    printed = session(january(4), "1,1,{too_old},, ,1,ok,yes please,nope, {answer} ")
    expect printed.count("Enter y or n.") == 6
    expect accepted_for_tuesday() == accepted
  })
}

test "a yes to one plan doesn't carry over to the next" with scenarios {
  with_north(() => {
    printed = session(january(4), "1,1,{too_old},y,3,n")
    expect printed.count("Accept this capped plan?") == 2
    expect accepted_for_tuesday() is none
  })
}

test "correcting an older day doesn't replace the plan of a day that's been entered"
    with scenarios {
  with_north(() => {
    _ = session(january(4), "1,1,{too_old},y")
    _ = session(january(5), "1,1,{lab(mixed_liquor: "4000")},60,132,y")

    printed = session(january(4), "1,1,,2500,,,,,,y")
    expect accepted_for_tuesday() == "132 minutes"
    expect printed.contains("""
      Capped: 107 minutes would be more than 10% below today's 120.
      2027-01-05 has already been entered, so this plan isn't saved.
      """)
    expect not printed.contains("Accept")
  })
}

test "a capped schedule is asked about once, and the week lists its days from today on"
    with scenarios {
  after_friday(() => {
    printed = session(january(8), "1,6,1,8,2.5,3,,y")
    expect printed.contains("  6. Schedule several days ahead\n  7. Set the pump timer's step\n")
    expect printed.count("2 to 7 [3]:\nEnter a whole number from 2 to 7.") == 3
    expect printed.contains("""
        Saturday  2027-01-09  132 minutes  132 m³  capped: at most 10% above 120
        Sunday    2027-01-10  145 minutes  145 m³  capped: at most 10% above 132
        Monday    2027-01-11  146 minutes  146 m³
        Total                              423 m³
      {accept_schedule}
      Enter y or n.
      {accept_schedule}
      Accepted: run the pump as scheduled for 3 days.
      North
      """)
    expect session(january(8), "1,4").contains("""
      The accepted plan for 2027-01-09 is 132 minutes.
      The accepted plan for 2027-01-10 is 145 minutes.
      The accepted plan for 2027-01-11 is 146 minutes.
      """)
    expect session(january(10), "1,4").count("The accepted plan for") == 2
  })
}

test "a no to a schedule, or no answer, changes nothing" with scenarios {
  after_friday(() => {
    if each(true, false) { _ = session(january(8), "1,6,7,y") }
    before = read_file("wasting.json")
    (answers, exit_code) = each(("1,6,3,n", 0), ("1,6,3", 1), ("1,6", 1))
    expect Int(run(january(8), answers).exit_code) == exit_code
    expect read_file("wasting.json") == before and plans()[0] == (9, 132)
  })
}

test "a schedule is only asked about if one of its days is capped" with scenarios {
  with_north(() => {
    (target, today, length, expected, ending) = each(
      (20, 120, 7, "108 98 89 81 73 66 66", "581 m³\n{accept_schedule}"),
      (20, 120, 3, "108 98 89", "first be uncapped on 2027-01-14.\n{accept_schedule}"),
      (10, 146, 3, "146 146 146", "438 m³\nAccepted"),
      (10, 5, 3, "5 5 5", "never be uncapped.\nBelow 10 minutes"),
    )

    _ = session(january(4), "1,5,{target}")
    _ = session(january(8), "1,1,{lab()},60,{today},n")
    printed = session(january(8), "1,6,{length},y")
    expect printed.contains(ending)
    expect printed.count(accept_schedule) == if today == 146 { 0 } else { 1 }
    expect plans().map(plan => "{plan.1}").join(" ") == expected
  })
}

test "when there's no plan, there's no schedule, and it says why" with scenarios {
  with_north(() => {
    expect session(january(4), "1,6")
      .contains("so no schedule. Today's readings haven't been entered.\nNorth")
    expect session(january(4), "1,1,4000,,,,10000,60,120,6")
      .contains("so no schedule. None of the last")
  })
}

test "a schedule isn't saved if any of its days has been entered" with scenarios {
  after_friday(() => {
    _ = session(january(11), "1,1,{lab()},60,120,y")
    before = read_file("wasting.json")
    expect session(january(8), "1,6,3")
      .contains("423 m³\n2027-01-11 has already been entered, so this schedule isn't saved.")
    expect read_file("wasting.json") == before

    _ = session(january(8), "1,6,2,y")
    expect plans() == [(9, 132), (10, 145), (12, 132)]
  })
}
