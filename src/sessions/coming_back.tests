// Coming back from a schedule, and the pump-only days that it leaves.
import time { Date }
import server/scenarios { read_file }
import ../main {
  after_weekend, did_it_run, january, lab, plans, pump_only_days, run, save_anyway, saved_north,
  session, with_north, withdrawn,
}

test "a yes on Monday records the weekend, and Monday is offered its minutes" with scenarios {
  after_weekend(() => {
    printed = session(january(11), "1,1,,y,{lab()},60,,4")
    expect printed.contains("""
      Scheduled since the last entry:
        Saturday  2027-01-09  132 minutes at 60 m³ an hour
        Sunday    2027-01-10  145 minutes at 60 m³ an hour
      {did_it_run}
      Enter y or n.
      {did_it_run}
      Readings for North on 2027-01-11
      """)
    expect printed.contains("that day [146]:\nSaved the readings") and withdrawn(printed) == []
    expect printed.contains("10.9 days, from 2 of the last 7 days")
    expect printed.contains("Accepted: run the pump for 146 minutes on 2027-01-12.")
    expect printed.contains("132  pump only\n") and printed.contains("145  pump only\n")
    expect printed.contains("133  2 used\n")
    expect pump_only_days() == [(9, 132), (10, 145)]
  })
}

test "after a yes, another flow is offered the minutes for the scheduled volume" with scenarios {
  after_weekend(() => {
    expect session(january(11), "1,1,y,{lab()},90,").contains("that day [97]:\nSaved the readings")
  })
}

test "neither answer about the weekend is saved without the readings" with scenarios {
  after_weekend(() => {
    before = read_file("wasting.json")
    answers = each("1,1", "1,1,{each("y", "n")}{each("", ",4000,3000", ",{lab()},60,1200")}")
    expect run(january(11), answers).exit_code == 1
    expect read_file("wasting.json") == before
  })
}

test "a no on Monday records nothing, and withdraws the schedule" with scenarios {
  after_weekend(() => {
    printed = session(january(11), "1,1,n,{lab()},60,146,n,60,120,y")
    expect printed.count("Waste pump minutes that day:") == 2 and printed.count(save_anyway) == 1
    expect printed.contains("from:\n  120 m³ on 2027-01-08\n{save_anyway}")
    expect withdrawn(printed) == [9, 10, 11] and plans() == [(12, 132)]
    expect saved_north().record_on(january(each(9, 10))) is none
    expect not session(january(11), "1,2,{lab()},60,120,y").contains(did_it_run)
  })
}

test "entering Sunday first asks about Saturday alone, and keeps Monday if it ran as scheduled"
    with scenarios {
  after_weekend(() => {
    (sunday, named, offer) = each(("", 0, " [146]"), ("140", 1, ""))
    printed = session(january(11), "1,2,y,{lab()},60,{sunday}")
    expect printed.contains(
      "entry:\n  Saturday  2027-01-09  132 minutes at 60 m³ an hour\n{did_it_run}"
    )
    expect printed.contains("that day [145]:\nSaved the readings")
    expect withdrawn(printed) == List.filled(named, 11)

    monday = session(january(11), "1,1,{lab()},60,146")
    expect not monday.contains(did_it_run) and monday.contains("that day{offer}:\nSaved")
  })
}

test "a pump-only day offers its pump but no lab result, and becomes a full entry" with scenarios {
  after_weekend(() => {
    _ = session(january(11), "1,1,y,{lab()},60,")
    printed = session(january(11), "1,2,{lab(volume: "")},,")
    expect printed.contains("""
      Aeration volume, m³ [4000]:
      Mixed-liquor solids, mg/L:
      Return solids, mg/L:
      Effluent solids, mg/L:
      Effluent flow, m³ a day:
      Waste pump flow, m³ an hour [60]:
      Waste pump minutes that day [145]:
      Saved the readings for 2027-01-10.
      Plan for North on 2027-01-12
        Sludge age    10.6 days, from 3 of the last 7 days
      """)
    expect printed.contains("Accepted: run the pump for 146 minutes on 2027-01-12.")
    expect not printed.contains(did_it_run) and pump_only_days() == [(9, 132)]
  })
}

test "nothing is planned from a pump-only day, or saved over one" with scenarios {
  after_weekend(() => {
    _ = session(january(11), "1,1,y,{lab()},60,")
    before = read_file("wasting.json")
    expect session(january(9), "1,3,6").count("Today's readings haven't been entered.") == 2
    expect session(january(8), "1,3,6,").count("2027-01-09 has already been entered, so this") == 2
    expect read_file("wasting.json") == before
  })
}

test "correcting a schedule's start withdraws its recorded days, and keeps their records"
    with scenarios {
  after_weekend(() => {
    _ = session(january(11), "1,1,y,{lab()},60,")
    printed = session(january(8), "1,1,,,,,,,100,y")
    expect printed.contains("from:\n  132 m³ on 2027-01-09\n{save_anyway}")

    // Friday is also one of the seven days that Tuesday's plan came from.
    expect withdrawn(printed) == [9, 10, 11, 12] and plans() == []
    expect pump_only_days() == [(9, 132), (10, 145)]
  })
}

test "coming back after a schedule has ended records it, and leaves the gap blank" with scenarios {
  after_weekend(() => {
    (minutes, doubts) = each(("146", 0), ("120,y", 1))
    printed = session(january(13), "1,1,y,{lab()},60,{minutes},y")
    expect printed.contains("Monday    2027-01-11  146 minutes at 60 m³ an hour\n{did_it_run}")
    expect printed.contains("Waste pump minutes that day:")
    expect printed.count(save_anyway) == doubts
    expect printed.count("from:\n  146 m³ on 2027-01-11\n") == doubts
    expect pump_only_days() == [(9, 132), (10, 145), (11, 146)]
    expect saved_north().record_on(january(12)) is none
  })
}

test "a schedule that's cut down to one day is still asked about" with scenarios {
  after_weekend(() => {
    _ = session(january(9), "1,5,20")
    expect session(january(11), "1,1,y,{lab()},60,132,y").contains(did_it_run)
    expect pump_only_days() == [(9, 132)]
  })
}

test "correcting Friday after Monday is entered keeps the weekend's record" with scenarios {
  after_weekend(() => {
    expect session(january(11), "1,1,y,{lab()},60,").contains("that day [146]:\nSaved the readings")
    friday = session(january(8), "1,1,,3100,,,,,")
    expect withdrawn(friday) == [12] and friday.contains("Plan for North on 2027-01-09")
    expect friday.contains("2027-01-09 has already been entered, so this plan isn't saved.")

    monday = session(january(11), "1,4,3")
    expect monday.contains("132  pump only\n") and monday.contains("145  pump only\n")
    expect pump_only_days() == [(9, 132), (10, 145)]
    expect monday.contains("Target needs  149.3 minutes")
    expect monday.contains("%)\nAccepted: run the pump for 149 minutes on 2027-01-12.")
  })
}

test "correcting Friday before Monday is entered loses the weekend's record" with scenarios {
  after_weekend(() => {
    friday = session(january(8), "1,1,,3100,,,,,,y")
    expect friday.contains("capped plan? [y/n]\nAccepted: run the pump for 132 minutes")
    expect withdrawn(friday) == [10, 11]

    monday = session(january(11), "1,1,{lab()},60,146,y,4")
    expect not monday.contains(did_it_run)
    expect monday.contains("that day:\nThis entry wastes 146 m³.")
    expect monday.contains("from:\n  120 m³ on 2027-01-08\n{save_anyway}\nSaved the readings")
    expect monday.contains("\n2027-01-09\n2027-01-10\n2027-01-11  ")
  })
}

test "a schedule runs across a leap day" with scenarios {
  with_north(() => {
    expect session(Date { year: 2028, month: 2, day: 28 }, "1,5,10,1,{lab()},60,120,y,6,3,y")
      .contains("""
          Tuesday    2028-02-29  132 minutes  132 m³  capped: at most 10% above 120
          Wednesday  2028-03-01  145 minutes  145 m³  capped: at most 10% above 132
          Thursday   2028-03-02  146 minutes  146 m³
        """)

    thursday = session(Date { year: 2028, month: 3, day: 2 }, "1,1,y,{lab()},60,")
    expect thursday.contains("""
      Scheduled since the last entry:
        Tuesday    2028-02-29  132 minutes at 60 m³ an hour
        Wednesday  2028-03-01  145 minutes at 60 m³ an hour
      {did_it_run}
      """)
    expect thursday.contains("that day [146]:\nSaved the readings")
  })
}
