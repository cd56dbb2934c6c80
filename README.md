# Wasting Rate Console

A terminal calculator for operators of an activated-sludge plant. Pick a basin, enter the day's readings, and it prints how many minutes to run the waste pump tomorrow to move toward your target sludge age. It never changes the wasting by more than ten percent a day.

## Running it

    stet build -o tmp/wasting
    tmp/wasting

Readings are kept in `wasting.json` in the current folder, or in the file that `--file FILE` names. `--date 2027-01-04` works as if today were that date, which is how to fill in or correct an older day. If that changes what a later plan came from, the plan is withdrawn, so plan again afterward.

Add a basin and give its target. Then, each morning, pick it and enter today's readings. Its menu also lets you recall and correct yesterday's, see the week, change the target, schedule several days ahead, and set the pump timer's step.

- A blank line keeps the value in brackets, and `-` is a missing concentration.
- If you keep every value of a day that has readings, or keep the target or the step, it says that nothing changed, and every plan and schedule stays.
- Correcting a day's pump flow or minutes withdraws the plan for the day after it, and the rest of its schedule. Correcting yesterday's lab result keeps today's plan.
- Up recalls what was entered on earlier days.
- Ctrl-C cancels a question. At a menu it quits, and Esc goes back.
- If a day's wasting is over ten percent from the nearest entry on either side, it needs a yes before it's saved. A no asks for the pump's flow and minutes again.
- A capped plan needs a yes. An accepted plan's minutes are offered in the next day's entry. If the pump's flow has changed, it offers the minutes for the plan's volume at that flow, within ten percent of the day before, or says why there are none.

Without a terminal the menus are numbered, and each answer is one line. In a folder with no `wasting.json`, this adds a basin with a target of 10 days, enters a day and accepts its plan:

    printf '%s\n' 1 North 10  1 1  4000 3000 7500 10 10000 60 120  y | tmp/wasting --date 2027-01-04

Among the questions, it prints:

    Plan for North on 2027-01-05
      Sludge age    12.0 days, from 1 of the last 7 days
      Target age    10 days
      Target needs  146.6 minutes, 146.6 m³
      Today         120 minutes, 120.0 m³
      Tomorrow      132 minutes, 132.0 m³ (up 10.0%)
    Capped: 133 minutes would be more than 10% above today's 120.

It exits with 1 if the input ends at a question, and with 2 for a wrong option or time zone, or a file that can't be read or saved. If its output can't be written, it exits with 101, or 141 for a closed pipe, and may have saved the answers that it had read.

## Weekends and holidays

"Schedule several days ahead" carries tomorrow's plan on for 2 to 7 days, each within ten percent of the one before. If any is capped, the whole schedule needs a yes. From 120 minutes on a Friday, it might be:

      Saturday  2027-01-09  132 minutes  132 m³  capped: at most 10% above 120
      Sunday    2027-01-10  145 minutes  145 m³  capped: at most 10% above 132
      Monday    2027-01-11  146 minutes  146 m³
      Total                              423 m³

When you next enter a day, it lists the scheduled days since your last entry, and asks whether the pump ran as scheduled. A yes records them as pump-only days, which count as entries but are never averaged or planned from. A no withdraws the schedule. Either is saved with that day's readings.

Changing the target, the step, or an entry that a schedule rests on, withdraws its days after today, and the console names them. So schedule after Friday's readings are right. NOTES.md has the exact rules.

## The pump's timer

If a basin's timer clicks in steps of 5, 10 or 15 minutes, choose "Set the pump timer's step". Its plans, its schedules and the minutes offered at a changed flow are then rounded down to the step, which needs no yes. You can still enter any whole minutes.

The ten percent, and heading for the target, come before the step:

- A fall that rounding down would take past ten percent stops at the step above. In a plan, that's a cap.
- If no step is within ten percent, you get whole minutes, and are told that the timer can't be set to them. The same goes if rounding would move a plan away from the target, as from 146 minutes to 145 when it needs 146.6.
- Below ten steps a day, one step is over ten percent. So with a step of 15, no plan moves a pump from 120 minutes, and a capped one says why.
- For that reason, a fall isn't rounded down to under ten steps. With a step of 15, a day of 150 minutes that needs 146.6 plans 146, with the warning. A capped fall still stops at a step, and a rise is still rounded down.
- An offer at a changed flow that would be under ten steps is in whole minutes too, with the warning if the timer can't be set to them.

Files from before there were schedules or steps load as they are, with a step of 1. But an older build of this program refuses a file that this one has saved, so update every console that shares a file.

## The arithmetic

                         aeration volume × mixed-liquor solids
    sludge age = ──────────────────────────────────────────────────────────────
                  waste flow × return solids + effluent flow × effluent solids

Each term is its average over today and the six days before. A day's waste flow is its pump flow times its pump minutes. The plan solves this for the waste flow that gives the target age, turns that into minutes at today's pump flow, caps them and rounds down to the timer's step.

## What's proved

The plan:

- Tomorrow's minutes are within ten percent of the minutes entered for today, after rounding. At the same pump flow, so is the volume. A saved plan's minutes stay within ten percent of the day before's, whatever is corrected later.
- The minutes are whole, from 0 to 1440, and never more than the capped rate allows.
- A plan never raises the minutes when the target needs fewer, or lowers them when it needs more.
- A plan with no cap is the needed minutes, rounded down to the step, or to the minute in the cases under "The timer's step". So a fall can pass them by less than a step, and may end further from them than it began. Rounding down adds no cap.
- In a capped plan, one more step would break the limit that the cap names. Here and above, if the timer can't be set to the plan, a step means one minute.
- The minutes that the target needs come from the formula above, with that basin's target and average, and today's pump flow. That's in floating point, rounded to nine decimals. How close it comes to the exact answer is only tested.
- There's a plan just when today's readings are entered and one of the last seven days can be used.

The average:

- It uses the basin's entries for today and the six dates before, each once, and no others. Of those it leaves out just the days with a concentration that's missing or not above 0.
- Each number in it is the one that was entered in that field, and the waste flow is that day's pump flow times its minutes.
- It's the sum of the days used divided by their number, in floating point.

Accepting a plan:

- A capped plan is accepted only after a yes to a question that was asked for that plan, once it had been handed over to be printed. After a no, the basin is saved with no plan for tomorrow. Nothing else makes a plan, apart from accepting a schedule.
- Once a day has been entered, its plan is never replaced, and only saving the readings of a day can drop it.
- No plan outlasts a correction to the pump flow or minutes of the day before it.
- Keeping the target, the step or every value of a day that has readings leaves the basin just as it was, with all its plans and schedules.
- No choice changes the target, the step or the seven days that a plan came from and keeps the plan, if it's for a day after today that hasn't been entered. For a scheduled day, those are the seven that its schedule came from, and the days since.
- On plain lines, a yes is a line that reads `y` or `yes`, ignoring case and the spaces around it. On a terminal, the answer is the one that extra/prompt gives, and it's asked with no default. Which keys extra/prompt takes for a yes is only tested.

Schedules:

- A schedule's first day is tomorrow's plan, and each later day is capped and rounded from the day before it, toward the same needed minutes.
- Whatever is corrected later, each day of a saved schedule is within ten percent of the minutes of the day before: as saved if it has been, and otherwise as scheduled.
- A schedule with a capped day is saved only after a yes, once it had been handed over to be printed. Its minutes are then the plans for its days. It's never saved if one of those days has been entered.
- A day is recorded as pump only just when it's scheduled between a new day and the nearest earlier entry, and the answer to a list of those days was yes. It's saved with the new day's readings, and has its scheduled minutes and that earlier entry's flow, so it wastes within ten percent of the day before.
- A pump-only day has no readings, so it's never in the average, and no plan starts from it.

Entering the pump:

- A new or changed pump entry that's typed, and is more than ten percent from the basin's nearest entry on either side, pump only or not, is saved only after a yes to that very entry, once it had been handed over to be printed with each entry that it's far from. No other entry is asked about. The volumes are compared exactly.
- The minutes offered for a new day, at the flow that was just entered, waste within ten percent of the day before. Minutes are offered whenever there's an accepted plan and any from 0 to 1440 are within that.
- At the day before's flow, the offer is the plan's own minutes, whatever the step is now.
- At a changed flow, it's picked from the timer's steps that are within ten percent, or from whole minutes if no step is, or if that pick is under ten steps. It's the most that waste no more than the plan, or the fewest if all of them waste more.
- So an offer, unlike a plan, isn't held to the capped rate or to the target's direction. But after a planned cut, an offer that differs from a step of 1's wastes less than the day before. And if an offer is fewer minutes than a step of 1 gives, a plan can raise the pump from it.
- These rules are proved of the offer that's handed to the question. Showing it in brackets, and taking it for a blank line, is only tested.

The timer's step:

- A new plan, and each day of a new schedule, is in whole steps of its basin's timer if the day before is. Otherwise it's in whole steps whenever one fits. A step fits if it's within ten percent of the day before, and is no higher than that day for a fall, or between that day and the needed minutes for a rise.
- The one exception is a fall that rounding down would leave within ten percent, but under ten steps. That's the minutes that a step of 1 gives, with no cap.
- If a plan or a scheduled day cuts the pump to fewer minutes than a step of 1 would, a plan can raise it from there. A cut that a step of 1 makes too, or one that's capped at a step, may still leave it where none can.
- The text of a plan or a schedule has a warning for any of its days that the timer can't be set to. If it can't be set to a new day's offer, a warning is handed over to be printed before the question. What a warning and its reason say, and the one in the week's view, are only tested.
- With a step of 1, plans, schedules and offers follow the rules above in whole minutes. That they match those of a build from before there were steps isn't proved.

Saving:

- Each reading goes in the field that it was asked for, under the date that's being entered. No other day's readings change, and nor does the target. Setting the target or the step saves the value that was given, and changes no readings.
- The changed basin is the one that's stored, and the others stay as they were. The change is refused just when the basin is no longer as the operator saw it.
- No change removes or renames a basin, removes a day's entry, or gives two basins the same name.
- Files are only written by one function, which holds the file's lock. These proofs stop at the basins in memory, so that the file then holds them is only tested.

The proofs are about calls that return. Only the capping and rounding of the minutes, for a plan or for a changed flow, is proved never to crash.

## What's only tested

- The printed sludge age, and the plans' accuracy. Plans and schedules are compared with a model in exact integers, and so are whole sessions over many days and two basins.
- That the menus lead to the right basin and date, and which date is today.
- Turning what's typed into a number, the other values offered in brackets and by Up, and the wording and numbers that are printed.
- That a doubtful entry is asked about once, and that a no asks for just the pump again, with the same offers.
- That tomorrow's plan is worked out again after an entry, a target or a step is changed, that a corrected lab result keeps the plan for today, and that the console says when it's withdrawn.
- A schedule's total and its first uncapped date, and that one with no cap is saved unasked.
- That a change withdraws all the days of a schedule that it should and no others, beyond what's proved above, and which dates are named.
- That the file reads back as it was saved, that a crash or a failing disk leaves the old file or the new one, and that two consoles don't lose each other's changes.

## What's checked as it runs

The ranges of the readings, and the step, are checked when they're typed. Each time the file is read they're checked again, and so are each saved plan's and scheduled day's ten percent, that no schedule has a gap, that no pump-only day has readings, and that no two basins have the same name. A file that fails is reported, and left as it is.
