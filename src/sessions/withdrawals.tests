// What withdraws a plan or a schedule, and which dates are then named.
import server/scenarios { read_file }
import ../main {
  accepted_for_tuesday, after_weekend, january, lab, nothing_changed, plans, run, session, too_old,
  with_north, withdrawn,
}

test "a change withdraws tomorrow's plan, even if the new one is never answered" with scenarios {
  with_north(() => {
    _ = session(january(4), "1,1,{lab()},60,120")
    change = each("1,1,{too_old}", "1,2,{too_old}", "1,5,3")
    expect run(january(4), change).exit_code == 1
    expect accepted_for_tuesday() is none
  })
}

test "a change on an older date withdraws the later plan that came from it" with scenarios {
  with_north(() => {
    // A slip of an extra 0 on Saturday makes Monday's plan waste more, when it should waste less.
    _ = session(january(2), "1,1,{lab(mixed_liquor: "25000")},60,120,n")
    _ = session(january(4), "1,1,{lab(mixed_liquor: "2500")},60,120,y")
    expect accepted_for_tuesday() == "132 minutes"

    printed = session(january(2), each("1,1,,2500,,,,,,n", "1,5,100,n"))
    expect accepted_for_tuesday() is none
    expect printed.contains("The plan for 2027-01-05 is withdrawn, as it came from what")
    expect session(january(4), "1,3,y")
      .contains("Accepted: run the pump for 108 minutes on 2027-01-05.")
  })
}

test "entering a scheduled day offers its minutes, and plans tomorrow afresh" with scenarios {
  after_weekend(() => {
    accepts = each(true, false)
    printed = session(january(9), "1,1,{lab()},60,,{if accepts { "y" } else { "n" }}")
    expect printed.contains("that day [132]:\nSaved the readings") and withdrawn(printed) == [11]
    expect printed.contains("above today's 132.\nAccept this capped plan?")
    expect plans() == if accepts { [(9, 132), (10, 145)] } else { [(9, 132)] }
  })
}

test "a new target withdraws a schedule, and tomorrow is planned again" with scenarios {
  after_weekend(() => {
    printed = session(january(8), "1,5,20,y")
    expect withdrawn(printed) == [10, 11]
    expect printed.contains("Accept this capped plan? [y/n]\nAccepted: run the pump for 108")
    expect plans() == [(9, 108)]
  })
}

test "a new step withdraws a schedule, and tomorrow is planned again" with scenarios {
  after_weekend(() => {
    printed = session(january(8), "1,7,5,y")
    expect withdrawn(printed) == [10, 11] and plans() == [(9, 130)]
    expect printed.contains("Accept this capped plan? [y/n]\nAccepted: run the pump for 130")
  })
}

test "a new step withdraws plans, even if the new plan is never answered" with scenarios {
  after_weekend(() => {
    outcome = run(january(8), "1,7,{each(5, 10)}")
    expect outcome.exit_code == 1 and withdrawn(outcome.stdout) == [10, 11] and plans() == []
  })
}

test "tomorrow is named as withdrawn if it can't be planned again" with scenarios {
  after_weekend(() => {
    expect withdrawn(session(january(9), each("1,5,20", "1,7,5", "1,2,,3100,,,,,"))) == [10, 11]
    expect plans() == [(9, 132)]
  })
}

test "correcting the minutes that a schedule started from withdraws today too" with scenarios {
  after_weekend(() => {
    expect withdrawn(session(january(9), "1,2,,,,,,,121")) == [9, 10, 11]
    expect plans() == []
  })
}

test "correcting the flow that a schedule started from withdraws today too" with scenarios {
  after_weekend(() => {
    expect withdrawn(session(january(9), "1,2,,,,,,61,")) == [9, 10, 11]
    expect plans() == []
  })
}

test "a scheduled day's first entry isn't a correction, even at another flow" with scenarios {
  after_weekend(() => {
    saturday = session(january(10), "1,2,{lab()},59,132")
    expect saturday.contains("that day [134]:\nSaved the readings") and withdrawn(saturday) == [11]
    expect session(january(10), "1,1,{lab()},,")
      .contains("an hour [59]:\nWaste pump minutes that day [145]:\nSaved the readings")
  })
}

// Runs a scene in which Friday has 180 minutes at flow 30, and its plan of 198 has been accepted.
fn after_slow_friday(scene: fn()) {
  with_north(() => {
    _ = session(january(8), "1,5,10,1,{lab()},30,180,y")
    expect plans() == [(9, 198)]
    scene()
  })
}

test "correcting yesterday's flow or minutes withdraws today's plan, and says so" with scenarios {
  after_slow_friday(() => {
    (pump, flow) = each(("60,", 60), (",181", 30))
    expect withdrawn(session(january(9), "1,2,,,,,,{pump}")) == [9] and plans() == []
    expect session(january(9), "1,1,{lab()},{flow},180,y")
      .contains("Waste pump minutes that day:\n")
  })
}

test "the plan for today isn't named once today has been entered" with scenarios {
  after_slow_friday(() => {
    _ = session(january(9), "1,1,{lab()},30,,y")
    expect withdrawn(session(january(9), "1,2,,,,,,31,,y")) == [] and plans() == [(10, 217)]
  })
}

test "correcting only yesterday's lab result keeps today's plan" with scenarios {
  after_slow_friday(() => {
    expect withdrawn(session(january(9), "1,2,,3100,,,,,")) == []
    expect session(january(9), "1,1,{lab()},30,,y").contains("Waste pump minutes that day [198]:")
  })
}

test "planning tomorrow again keeps a schedule after a yes, and none after a no" with scenarios {
  after_weekend(() => {
    before = read_file("wasting.json")
    expect withdrawn(session(january(8), "1,3,y")) == [] and read_file("wasting.json") == before
    expect withdrawn(session(january(8), "1,3,n")) == [10, 11] and plans() == []
  })
}

test "a plan with other minutes doesn't keep the days that stepped from the old ones"
    with scenarios {
  after_weekend(() => {
    expect withdrawn(session(january(10), "1,5,20")) == [11]
    expect withdrawn(session(january(8), "1,3,y")) == [10] and plans() == [(9, 108)]
  })
}

test "keeping every value of a day, the target or the step keeps a schedule" with scenarios {
  with_north(() => {
    _ = session(january(7), "1,5,10,1,{lab()},60,120,y")
    _ = session(january(8), "1,1,{lab()},60,120,y,6,3,y")
    before = read_file("wasting.json")

    for kept in ["2,,,,,,,", "1,,,,,,,", "1,{lab(volume: "4000.0")},60,120", "5,", "5,10", "7,"] {
      printed = session(january(8), "1,{kept},4")
      expect printed.contains("]:\n{nothing_changed}\nNorth\n  1. Enter")
      expect printed.count("The accepted plan for") == 4 and read_file("wasting.json") == before
    }

    expect plans() == [(8, 132), (9, 132), (10, 145), (11, 146)]
    expect withdrawn(session(january(8), "1,2,,3100,,,,,,y")) == [10, 11]
  })
}

test "a shorter schedule replaces all of the one that was made that day" with scenarios {
  after_weekend(() => {
    expect withdrawn(session(january(8), "1,6,2,y")) == [11] and plans() == [(9, 132), (10, 145)]
  })
}
