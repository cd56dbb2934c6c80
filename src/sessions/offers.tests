// The minutes that a new day is offered for its plan.
import server/scenarios
import ../main {
  after_friday, answers_for, january, lab, plans, save_anyway, saved_north, session, too_old,
  with_north, with_step,
}
import ../model { Sample }
import ../plant
import ../pump { TimerStep }
import ../readings
import ../samples { days_ago }

// Whether a new day offered these minutes, just after saying that its timer can't be set to them.
fn warned_of_offer(printed: Str, offered: Int, step: Int) -> Bool {
  printed.contains("""
    The timer can't be set to {offered} minutes, as its step is {step}.
    Waste pump minutes that day [{offered}]:
    """)
}

test "a much larger pump is offered fewer minutes than the plan's" with scenarios {
  with_north(() => {
    _ = session(january(4), "1,1,{too_old},y")
    printed = session(january(5), "1,1,{lab(volume: "", mixed_liquor: "5000")},90,,y")
    expect printed.contains("""
      Waste pump flow, m³ an hour [60]:
      The accepted plan is 132 minutes at 60 m³ an hour.
      At 90 m³ an hour, run the pump for 88 minutes.
      Waste pump minutes that day [88]:
      Saved the readings for 2027-01-05.
      """)
    expect printed.contains("Today         88 minutes, 132.0 m³")
  })
}

test "the minutes offered for a changed flow are saved unasked, and the plan stays" with scenarios {
  after_friday(() => {
    (flow, offered) = each((90, 88), (61, 129), (50, 158), (60, 132), (5, 1440))
    printed = session(january(9), "1,1,{lab()},{flow},,y")
    expect printed.contains("that day [{offered}]:\nSaved the readings for 2027-01-09.")
    expect printed.contains("The accepted plan is") == (flow != 60)
    expect saved_north().entry_on(january(9))?.pump_minutes == offered
    expect saved_north().planned_for(january(9)) == 132
  })
}

test "the minutes offered for a falling plan don't fall too far" with scenarios {
  with_north(() => {
    _ = session(january(4), "1,5,20")
    expect session(january(4), "1,1,{lab()},60,120,y")
      .contains("Accepted: run the pump for 108 minutes")
    expect session(january(5), "1,1,{lab()},70,,y").contains("that day [93]:\nSaved the readings")
  })
}

test "a pump that's too slow is offered nothing, and told why" with scenarios {
  after_friday(() => {
    expect session(january(9), "1,1,{lab()},4,,1440,y,y").contains("""
      The accepted plan is 132 minutes at 60 m³ an hour.
      At 4 m³ an hour, no minutes are offered, since none would waste
      within 10% of the day before's 120 m³.
      A whole day of 1440 minutes would waste 96 m³.
      Waste pump minutes that day:
      Enter a whole number from 0 to 1440.
      Waste pump minutes that day:
      This entry wastes 96 m³.
      """)
  })
}

test "a pump that's too fast is offered nothing, and told why" with scenarios {
  with_north(() => {
    _ = session(january(4), "1,5,10")
    expect session(january(4), "1,1,{lab()},60,5,y")
      .contains("Accepted: run the pump for 5 minutes")
    expect session(january(5), "1,1,{lab()},120,3,y,y").contains("""
      At 120 m³ an hour, no minutes are offered, since none would waste
      within 10% of the day before's 5 m³.
      2 minutes would waste 4 m³, and 3 minutes would waste 6 m³.
      Waste pump minutes that day:
      """)
  })
}

test "after a no, the minutes are worked out from the plan again" with scenarios {
  after_friday(() => {
    printed = session(january(9), "1,1,{lab()},4,120,n,90,880,n,50,15,n,,,y")
    expect printed.count("Waste pump flow, m³ an hour [60]:") == 4
    for offered in [88, 158, 132] { expect printed.count("that day [{offered}]:") == 1 }
    expect saved_north().entry_on(january(9))
      == readings.Entry { ..samples.typical, pump_minutes: 132 }
  })
}

test "a day that's already entered offers its own minutes at any flow" with scenarios {
  after_friday(() => {
    _ = session(january(9), "1,1,{lab()},60,125,y")
    printed = session(january(9), "1,1,{lab()},90,,y,y")
    expect printed.contains("an hour [60]:\nWaste pump minutes that day [125]:\nThis entry wastes")
  })
}

test "under ten minutes, an offer may be a slight rise after a cut" with scenarios {
  with_north(() => {
    expect session(january(8), "1,5,100,1,{lab()},60,10,y")
      .contains("capped plan? [y/n]\nAccepted: run the pump for 9 minutes")
    expect session(january(9), "1,1,{lab()},67,,y").contains("that day [9]:\nSaved the readings")
  })
}

test "the minutes offered for a changed flow are in whole steps" with scenarios {
  with_step(5, () => {
    _ = session(january(8), "1,1,{lab()},60,120,y")
    (flow, offered) = each((60, 130), (62, 125), (90, 85))
    printed = session(january(9), "1,1,{lab()},{flow},,y")
    expect printed.contains("that day [{offered}]:\nSaved the readings")
    expect not printed.contains("can't be set")
  })
}

test "if no step is within ten percent at a changed flow, the offer says so" with scenarios {
  with_step(15, () => {
    _ = session(january(8), "1,1,{lab()},60,120,y")
    expect session(january(9), "1,1,{lab()},200,,y").contains("""
      At 200 m³ an hour, run the pump for 36 minutes.
      The timer can't be set to 36 minutes, as its step is 15.
      Waste pump minutes that day [36]:
      Saved the readings for 2027-01-09.
      """)
  })
}

test "a wobbling flow meter doesn't walk the pump down" with scenarios {
  with_step(15, () => {
    _ = session(january(8), "1,5,9.5,1,{lab()},60,150")
    week = [(61, 147), (60, 150), (61, 147), (59, 150), (62, 142), (59, 150), (62, 142)]
    for at, (flow, offered) in week {
      printed = session(january(9 + at), "1,1,{lab()},{flow},,y")
      expect printed.contains("that day [{offered}]:\nSaved the readings")
      expect warned_of_offer(printed, offered, step: 15) == (offered != 150)
      expect printed.contains("Accepted: run the pump for 150 minutes")
      expect not printed.contains("[y/n]")
    }
  })
}

test "under ten steps, a changed flow is offered whole minutes for an accepted cut or rise"
    with scenarios {
  (target, planned, (flow, offered, is_warned)) = each(
    (20, 135, each((67, 121, true), (61, 133, true), (107, 76, true))),
    (20, 135, each((60, 135, false), (30, 270, false))),
    (7, 165, each((74, 133, true), (62, 150, false))),
  )

  with_step(15, () => {
    expect session(january(8), "1,5,{target},1,{lab()},60,150,y")
      .contains("capped plan? [y/n]\nAccepted: run the pump for {planned} minutes")
    printed = session(january(9), "1,1,{lab()},{flow},,y")
    expect printed.contains("that day [{offered}]:\nSaved the readings")
    expect warned_of_offer(printed, offered, step: 15) == is_warned
  })
}

test "a plan from before the step was set is still offered at the same flow" with scenarios {
  after_friday(() => {
    warning = "The timer can't be set to 132 minutes, as its step is 5."
    expect session(january(9), "1,7,5,4").contains("2027-01-09 is 132 minutes.\n{warning}\n")
    printed = session(january(9), "1,1,{lab()},60,,y")
    expect printed.contains("{warning}\nWaste pump minutes that day [132]:\nSaved the readings")
    expect printed.contains("capped plan? [y/n]\nAccepted: run the pump for 145 minutes")
    expect plans() == [(9, 132), (10, 145)]
  })
}

test "the minutes offered at any flow match a model, and keep the volume within ten percent" (
  monday: Sample,
  pump: model.Percent,
  step: TimerStep,
) with scenarios {
  with_north(() => {
    complete = Sample { ..monday, effluent: 10 }
    _ = session(january(4), "1,7,{step},1,{answers_for(complete)},y")
    planned = model.plan([complete], complete, 12, step).minutes

    // The blank takes whatever is offered. These flows are close enough that something always is.
    flow = Sample { ..monday, pump }.entry().pump_flow
    printed = session(january(5), "1,1,{lab(volume: "")},{flow},,n")
    expect not printed.contains(save_anyway)
    saved = plant.load("wasting.json").basins[0].entry_on(days_ago(-1)) else panic("it was saved")
    expect printed.contains("its step is {step}.\nWaste pump minutes")
      == (saved.pump_minutes % step != 0)

    expect model.offer(flow, planned, monday.entry().pumping(), step) == Int(saved.pump_minutes)
    expect 90 * monday.wasted() <= 100 * pump * saved.pump_minutes <= 110 * monday.wasted()
  })
}
