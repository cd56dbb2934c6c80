// Entering and correcting a day's readings, and the question about a doubtful one.
import server/scenarios { read_file }
import ../main {
  after_friday, january, lab, nothing_changed, run, save_anyway, saved_north, session, with_north,
}
import ../plant
import ../readings
import ../samples { days_ago }

test "today's readings are entered, and the plan is printed" with scenarios {
  with_north(() => {
    expect session(january(4), "1,1,{lab(mixed_liquor: "2900")},60,120").contains("""
      Readings for North on 2027-01-04
      A blank line keeps a value in brackets. Type - for a missing concentration.
      Aeration volume, m³:
      Mixed-liquor solids, mg/L:
      Return solids, mg/L:
      Effluent solids, mg/L:
      Effluent flow, m³ a day:
      Waste pump flow, m³ an hour:
      Waste pump minutes that day:
      Saved the readings for 2027-01-04.
      Plan for North on 2027-01-05
        Sludge age    11.6 days, from 1 of the last 7 days
        Target age    12 days
        Target needs  115.5 minutes, 115.5 m³
        Today         120 minutes, 120.0 m³
        Tomorrow      115 minutes, 115.0 m³ (down 4.2%)
      """)
  })
}

test "a mistyped effluent flow is asked for again" with scenarios {
  with_north(() => {
    printed =
      session(january(4), "1,1,4000,3000,7500,10,{each("", "-", "1O000", "0.0001")},10000,60,120")
    expect printed.count("Enter a number that's 0 or more") == 1
    expect printed.contains("Sludge age    12.0 days")
  })
}

test "a reading that's out of range is asked for again" with scenarios {
  with_north(() => {
    printed =
      session(january(4), "1,1,,0,4000,lots,NaN,1e99,3000,7500,10,-1,10000,-60,60,1441,-1,1.5,120")
    expect printed.count("Enter a number above 0") == 3
    expect printed.count("or - if it's missing") == 3
    expect printed.count("Enter a number that's 0 or more") == 1
    expect printed.count("Enter a whole number from 0 to 1440") == 3
    expect printed.contains("Sludge age    12.0 days")
  })
}

test "a new day keeps the volume and the pump's flow, but no lab result" with scenarios {
  with_north(() => {
    _ = session(january(4), "1,1,{lab()},60,120")
    printed = session(january(5), "1,1,,{each("", "-", "0", "-3")},9000,10,10000,,125")
    expect printed.contains("Aeration volume, m³ [4000]:\nMixed-liquor solids, mg/L:\n")
    expect printed.contains("Waste pump flow, m³ an hour [60]:")
    expect printed.contains("That day is left out of the average")
    expect printed.contains("12.0 days, from 1 of the last 7 days")
    expect printed.contains("Today         125 minutes")
  })
}

test "yesterday's readings are recalled and corrected" with scenarios {
  with_north(() => {
    _ = session(january(4), "1,1,{lab(mixed_liquor: "-")},60,120")
    _ = session(january(5), "1,1,{lab()},60,120")
    printed = session(january(5), "1,2,,2800,,,,,,4")
    expect printed.contains("""
      Aeration volume, m³ [4000]:
      Mixed-liquor solids, mg/L [-]:
      Return solids, mg/L [7500]:
      Effluent solids, mg/L [10]:
      Effluent flow, m³ a day [10000]:
      Waste pump flow, m³ an hour [60]:
      Waste pump minutes that day [120]:
      Saved the readings for 2027-01-04.
      Plan for North on 2027-01-06
        Sludge age    11.6 days, from 2 of the last 7 days
      """)
    expect printed.contains("2027-01-04    4000   2800    7500     10  10000    60   120    120\n")
  })
}

test "blank lines keep every reading exactly" (entry: readings.Entry) with scenarios {
  with_north(() => {
    plant.update("wasting.json", (edit saved) => {
      seen = saved.find("North") else panic("it was added")
      var north = seen
      north.record(days_ago(0), entry)
      saved.replace(seen, north)
    })

    expect session(january(5), "1,2,,,,,,,").contains(nothing_changed)
    expect plant.load("wasting.json").basins[0].entry_on(days_ago(0)) == entry
  })
}

test "a day that's filled in late starts from the days before it" with scenarios {
  with_north(() => {
    // They're entered out of order, and Monday is skipped.
    _ = session(january(3), "1,1,{lab(volume: "4003")},60,120,y")
    _ = session(january(1), "1,1,{lab(volume: "4001")},30,240,y")
    _ = session(january(3), "1,3")  // The older day has withdrawn Monday's plan.
    _ = session(january(5), "1,1,{lab(volume: "4005")},90,50,y,n")
    _ = session(january(6), "1,1,{lab(volume: "4006")},90,50,n")

    printed = session(january(5), "1,2,{lab(volume: "")},,,y,n")
    expect printed.contains("Aeration volume, m³ [4003]:")
    expect printed.contains("an hour [60]:\nWaste pump minutes that day [120]:")
    expect printed.contains("from:\n  75 m³ on 2027-01-05\n{save_anyway}")
    expect session(january(5), "1,2,,,,,,,60,y,n").contains("from:\n  120 m³ on 2027-01-03\n")
  })
}

test "a day that's more than ten percent from the one before is pointed out" with scenarios {
  with_north(() => {
    _ = session(january(4), "1,1,{lab()},60,120")
    expect not session(january(5), "1,1,{lab(volume: "")},30,264").contains(save_anyway)
    expect session(january(5), "1,1,,,,,,60,12,y,n").contains("""
      Waste pump minutes that day [264]:
      This entry wastes 12 m³. The wasting differs by more than 10% from:
        120 m³ on 2027-01-04
      Save it anyway? [y/n]
      Saved the readings for 2027-01-05.
      Plan for North on 2027-01-06
      """)
  })
}

test "a no to a doubtful entry asks for just the pump again" with scenarios {
  after_friday(() => {
    printed = session(january(11), "1,1,{lab()},60,1200,n,60,120,y")
    expect printed.contains("""
      This entry wastes 1200 m³. The wasting differs by more than 10% from:
        120 m³ on 2027-01-08
      Save it anyway? [y/n]
      Waste pump flow, m³ an hour [60]:
      Waste pump minutes that day:
      Saved the readings for 2027-01-11.
      Plan for North on 2027-01-12
        Sludge age    12.0 days, from 2 of the last 7 days
      """)
    expect printed.contains("Tomorrow      132 minutes, 132.0 m³ (up 10.0%)\nCapped:")
    expect saved_north().entry_on(january(11)) == samples.typical
  })
}

test "a yes saves a doubtful entry, and doesn't accept its capped plan" with scenarios {
  after_friday(() => {
    accepts = each(true, false)
    printed = session(january(11), "1,1,{lab()},60,1200,,ok,y,{if accepts { "y" } else { "n" }}")
    expect printed.count("Enter y or n.") == 2
    expect printed.contains("below today's 1200.\nAccept this capped plan? [y/n]")
    expect saved_north().entry_on(january(11))?.pump_minutes == 1200
    expect saved_north().planned_for(january(12)) == if accepts { 1080 } else { none }
  })
}

test "input that ends before a doubtful entry is settled saves nothing" with scenarios {
  after_friday(() => {
    before = read_file("wasting.json")
    answers = "1,1,{lab()},60,1200{each("", ",", ",n", ",n,60", ",n,60,1200")}"
    expect run(january(11), answers).exit_code == 1
    expect read_file("wasting.json") == before
  })
}

test "exactly ten percent from the last entry is saved unasked, and more isn't" with scenarios {
  after_friday(() => {
    (pump, questions) =
      each(("60,108", 0), ("60,132", 0), ("60,107", 1), ("60,133", 1), ("6,120", 1))
    printed = session(january(11), "1,1,{lab()},{pump},y,y")
    expect printed.count(save_anyway) == questions and printed.contains("Saved the readings")
  })
}

test "a day that's filled in is compared with both sides, in one question" with scenarios {
  with_north(() => {
    _ = session(january(4), "1,5,10")
    _ = session(january(4), "1,1,{lab()},60,120,y")
    expect session(january(6), "1,1,{lab()},60,145,y,y").count(save_anyway) == 1

    (count, named) = each(
      (132, ""),
      (125, "  145 m³ on 2027-01-06\n"),
      (100, "  120 m³ on 2027-01-04\n  145 m³ on 2027-01-06\n"),
    )

    printed = session(january(5), "1,1,{lab()},60,{count},y")
    expect printed.count(save_anyway) == if named == "" { 0 } else { 1 }
    expect named == "" or printed.contains("from:\n{named}{save_anyway}")
    expect saved_north().entry_on(january(5))?.pump_minutes == count

    expect not session(january(5), "1,1,,3100,,,,,").contains(save_anyway)
    expect saved_north().entry_on(january(5))?.mixed_liquor == 3100
  })
}

test "after a no, a correction offers the saved pump again, and not the slip" with scenarios {
  after_friday(() => {
    _ = session(january(11), "1,1,{lab()},60,200,y,y")
    printed = session(january(11), "1,1,,3100,,,,6,2,n,600,,n,,,y")
    expect printed.count("an hour [60]:\nWaste pump minutes that day [200]:") == 3
    expect printed.count(save_anyway) == 2
    expect saved_north().entry_on(january(11))
      == readings.Entry { ..samples.typical, mixed_liquor: 3100, pump_minutes: 200 }
  })
}
