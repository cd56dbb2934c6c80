// Plans and schedules for a timer that clicks in steps.
import server/scenarios
import ../main { accept_schedule, did_it_run, january, lab, plans, save_anyway, session, with_step }

const why_not_rounded =
  "Rounding down to a step would leave under ten steps, from which no plan can raise the pump."

test "a plan that's only rounded to the step is accepted unasked" with scenarios {
  (step, pump, needed, planned) = each(
    (5, "60,{each(140, 135, 143, 150)}", "146.6", 145),
    (15, "30,300", "293.3", 285),
    (10, "60,150", "146.6", 140),
  )

  with_step(step, () => {
    printed = session(january(8), "1,1,{lab()},{pump}")
    expect printed.contains("Target needs  {needed} minutes")
    expect printed.contains("Timer step    {step} minutes\n")
    expect printed.contains("%)\nAccepted: run the pump for {planned} minutes on 2027-01-09.")
  })
}

test "a fall isn't rounded down to under ten steps, so the pump can rise again" with scenarios {
  with_step(15, () => {
    expect session(january(8), "1,1,{lab()},60,150").contains("""
        Tomorrow      146 minutes, 146.0 m³ (down 2.7%)
      The timer can't be set to 146 minutes, as its step is 15.
      {why_not_rounded}
      Accepted: run the pump for 146 minutes on 2027-01-09.
      """)

    saturday = session(january(9), "1,1,{lab(mixed_liquor: "3400")},60,146")
    expect saturday.contains("Target needs  157.3 minutes")
    expect saturday.contains("(up 2.7%)\nAccepted: run the pump for 150 minutes on 2027-01-10.")
  })
}

test "a fall from exactly ten steps is planned in whole minutes" with scenarios {
  with_step(10, () => {
    printed = session(january(8), "1,5,15,1,{lab()},60,100")
    expect printed.contains("Target needs  93.3 minutes")
    expect printed.contains("""
      The timer can't be set to 93 minutes, as its step is 10.
      {why_not_rounded}
      Accepted: run the pump for 93 minutes on 2027-01-09.
      """)
  })
}

test "a scheduled day isn't rounded down to under ten steps" with scenarios {
  with_step(15, () => {
    expect session(january(8), "1,1,{lab()},60,165,y,6,3,y").contains("""
        Saturday  2027-01-09  150 minutes  150 m³  capped: at most 10% below 165
        Sunday    2027-01-10  146 minutes  146 m³
        Monday    2027-01-11  146 minutes  146 m³
        Total                              442 m³
      The timer can't be set to 146 minutes, as its step is 15.
      {why_not_rounded}
      {accept_schedule}
      """)
    expect plans() == [(9, 150), (10, 146), (11, 146)]
  })
}

test "a schedule is in whole steps, and is recorded and offered so" with scenarios {
  with_step(5, () => {
    printed = session(january(8), "1,1,{lab()},60,120,y,6,3,y")
    expect printed.contains("capped plan? [y/n]\nAccepted: run the pump for 130 minutes")
    expect printed.contains("""
        Timer step    5 minutes
        Today         120 minutes, 120.0 m³
        Saturday  2027-01-09  130 minutes  130 m³  capped: at most 10% above 120
        Sunday    2027-01-10  140 minutes  140 m³  capped: at most 10% above 130
        Monday    2027-01-11  145 minutes  145 m³
        Total                              415 m³
      {accept_schedule}
      """)

    monday = session(january(11), "1,1,y,{lab()},60,")
    expect monday.contains("""
        Saturday  2027-01-09  130 minutes at 60 m³ an hour
        Sunday    2027-01-10  140 minutes at 60 m³ an hour
      {did_it_run}
      """)
    expect monday.contains("an hour [60]:\nWaste pump minutes that day [145]:\nSaved the readings")
  })
}

test "whole minutes may leave the pump where no plan can move it, and a yes gets it out"
    with scenarios {
  with_step(15, () => {
    friday = session(january(8), "1,1,{lab(mixed_liquor: "2790")},60,150")
    expect friday.contains("Target needs  135.4 minutes")
    expect friday.contains("(down 10.0%)\nAccepted: run the pump for 135 minutes on 2027-01-09.")

    saturday = session(january(9), "1,1,{lab(mixed_liquor: "3400")},60,135,y")
    expect saturday.contains("Target needs  151.7 minutes")
    expect saturday.contains("""
      so no plan can move the pump.
      Accept this capped plan? [y/n]
      Accepted: run the pump for 135 minutes on 2027-01-10.
      """)

    sunday = session(january(10), "1,1,{lab(mixed_liquor: "3400")},60,150,y")
    expect sunday.contains("{save_anyway}\nSaved the readings")
    expect sunday.contains("Target needs  157.1 minutes")
    expect sunday.contains("(no change)\nAccepted: run the pump for 150 minutes on 2027-01-11.")
  })
}

test "a schedule gives each warning once, and then each reason for not rounding" with scenarios {
  with_step(15, () => {
    printed = session(january(8), "1,5,13.3,1,{lab()},60,119,y,6,3,y,4")
    expect printed.contains("Target needs  106.9 minutes")
    expect printed.contains("""
        Saturday  2027-01-09  108 minutes  108 m³  capped: at most 10% below 119
        Sunday    2027-01-10  106 minutes  106 m³
        Monday    2027-01-11  106 minutes  106 m³
        Total                              320 m³
      The timer can't be set to 108 minutes, as its step is 15.
      The timer can't be set to 106 minutes, as its step is 15.
      Rounding to a step would change the wasting by over 10%, or move it away from the target.
      {why_not_rounded}
      {accept_schedule}
      """)
    expect printed.contains("""
      The accepted plan for 2027-01-09 is 108 minutes.
      The timer can't be set to 108 minutes, as its step is 15.
      The accepted plan for 2027-01-10 is 106 minutes.
      The timer can't be set to 106 minutes, as its step is 15.
      The accepted plan for 2027-01-11 is 106 minutes.
      The timer can't be set to 106 minutes, as its step is 15.
      """)
  })
}
