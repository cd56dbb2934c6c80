# Wasting Rate Console

This is a terminal calculator for the operators of an activated-sludge plant. Each morning you pick a basin and enter the day's readings. It then tells you how many minutes to run the waste pump tomorrow, to move the sludge age toward your target. It never changes the wasting by more than ten percent a day.

## A morning's entry

Build the program with `stet build -o tmp/wasting`, and start it with `tmp/wasting`. The first time, add a basin and give its target sludge age. Then do this each morning:

1. Pick the basin, and choose "Enter or correct today's readings".
2. Type the aeration volume, the mixed-liquor, return and effluent solids, the effluent flow, and the waste pump's flow and minutes. A blank line keeps the value in brackets, and `-` stands for a missing concentration.
3. Read the plan for tomorrow. If it's capped, it says why and needs a yes, and a no keeps the readings but leaves tomorrow with no plan. Any other plan is accepted without a question.

When the answers are piped in, the menus are numbered and each answer is one line. This example adds a basin called North with a target of 10 days, picks it, enters a day and accepts the plan:

    rm -f tmp/example.json
    printf '%s\n' 1 North 10  1 1  4000 3000 7500 10 10000 60 120  y |
      tmp/wasting --file tmp/example.json --date 2027-01-04

After the questions about the readings, it prints this:

    Saved the readings for 2027-01-04.
    Plan for North on 2027-01-05
      Sludge age    12.0 days, from 1 of the last 7 days
      Target age    10 days
      Target needs  146.6 minutes, 146.6 m³
      Today         120 minutes, 120.0 m³
      Tomorrow      132 minutes, 132.0 m³ (up 10.0%)
    Capped: 133 minutes would be more than 10% above today's 120.
    Accept this capped plan? [y/n]
    Accepted: run the pump for 132 minutes on 2027-01-05.

The next morning's entry offers those 132 minutes. If the pump's flow has changed, it offers the minutes for the plan's volume at the new flow, or says why there are none. You can always type other whole minutes. If a day's wasting is over ten percent from the nearest entry on either side, it needs a yes before it's saved, and a no asks for the pump's flow and minutes again.

On a terminal, the Up key recalls what was entered on earlier days. Ctrl-C cancels a question. At a menu, Ctrl-C quits and Esc goes back.

## Corrections

The basin's menu lets you correct yesterday's readings, see the week and change the target. To fill in or correct an older day, start the program with an option such as `--date 2027-01-04`, and it works as if today were that date.

A change withdraws the plans that came from it, and tomorrow is planned again if it can be. If the console names a later day as withdrawn, plan that day again yourself. Correcting yesterday's lab result keeps today's plan, but correcting its pump flow or minutes doesn't. If you keep every value, the console says that nothing changed, and every plan stays.

## Weekends and holidays

"Schedule several days ahead" carries tomorrow's plan on for 2 to 7 days, each within ten percent of the one before. If any day is capped, the whole schedule needs a yes. After the readings above on a Friday, a schedule looks like this:

      Saturday  2027-01-09  132 minutes  132 m³  capped: at most 10% above 120
      Sunday    2027-01-10  145 minutes  145 m³  capped: at most 10% above 132
      Monday    2027-01-11  146 minutes  146 m³
      Total                              423 m³

When you next enter a day, the console lists the scheduled days since your last entry, and asks whether the pump ran as scheduled. A yes records them as pump-only days, which count as entries but are never averaged or planned from. A no withdraws the schedule. Either answer is only saved with that day's readings.

**After a scheduled weekend, enter Monday before you correct Friday with `--date`.** The other order loses the weekend's record, because the correction withdraws the schedule before you've said that it ran.

## The pump's timer

Each basin's timer step starts at 1 minute. If its timer clicks in steps of 5, 10 or 15, choose "Set the pump timer's step". Its plans, its schedules and the minutes offered at a changed flow are then rounded down to the step. The ten percent and the target come before the step, so you sometimes get whole minutes instead, with a warning that the timer can't be set to them.

Below ten steps a day, one step is over ten percent. So with a step of 15, no plan can move a pump that runs for 120 minutes. With any step, none can start a stopped pump, or move one that runs for under ten minutes. A capped plan says so when this happens.

**When no plan can move the pump, choose the minutes by hand,** and type them in that day's entry. A change of over ten percent then needs a yes.

## The arithmetic

                         aeration volume × mixed-liquor solids
    sludge age = ──────────────────────────────────────────────────────────────
                  waste flow × return solids + effluent flow × effluent solids

Each term is its average over today and the six days before. A day's waste flow is its pump flow times its pump minutes. The plan solves this for the waste flow that gives the target age, turns that into minutes at today's pump flow, caps them and rounds them to the timer's step. There's no plan until today's readings are entered and at least one of the seven days can be used.

## The file

Everything is kept in `wasting.json` in the current folder, or in the file that `--file FILE` names. Several consoles can share it. Files from older builds still load, but a build from before there were schedules or steps refuses a file that this one has saved, so update all the consoles together.

The program exits with 1 if its input ends at a question. It exits with 2 for a wrong option or time zone, or a file that can't be read or saved. If its output can't be written, it exits with 101, or 141 for a closed pipe, and may have saved the answers that it had read.

## What's proved

`stet prove` shows that these hold for every input.

- **A plan keeps to ten percent.** Its minutes are whole, from 0 to 1440, and no more than the capped rate allows. Each planned or scheduled day stays within ten percent of the day before's minutes, whatever is corrected later.
- **A plan heads for the target.** It never raises the minutes when the formula above needs fewer, or lowers them when it needs more. Rounding down may take a fall past the needed minutes, by less than a step.
- **The average uses the right days.** It's the sum of the last seven days' readings divided by the number used, in floating point. It leaves out just the days that have no readings, or a concentration that's missing or not above 0.
- **You're asked first.** It takes a yes to accept a capped plan or schedule, to record days as having run to schedule, or to save a new or changed pump entry that you typed and that's over ten percent from its nearest entry on either side.
- **An offer keeps to ten percent.** The minutes offered for a new day, at the flow that you entered, waste within ten percent of the day before. Unlike a plan, an offer isn't held to the capped rate or to the target's direction.
- **You're warned about the timer.** If the timer can't be set to a new plan, a day of a new schedule or an offer, the text that's prepared for you has a warning. If rounding to the step cuts the pump to fewer minutes than a step of 1 would, a plan can raise it from there. And if the step changes the offer for a planned cut, that offer still wastes less than the day before.
- **No stale plan is kept.** A plan for a day after today that hasn't been entered never outlasts a change to the target, the step or the readings that it came from. No plan outlasts a correction to the pump of the day before it. Keeping every value keeps every plan.
- **A change touches only what it should.** Entering a day changes no other day's readings, and no change removes an entry or a basin. A change is refused if the basin is no longer as you saw it.

The proofs are about calls that return, and only the capping and rounding of minutes is proved never to crash. They stop at the basins in memory and at the text that's handed over to be printed.

## What's only tested

`stet test --scripts` tries these on examples and on generated inputs.

- The printed sludge age and the plans are accurate. Plans, schedules and offers are compared with a model in exact integers, and so are whole sessions over many days and two basins.
- The menus lead to the right basin and date, and what you type becomes the right number. On a terminal, only `y` or `yes` counts as a yes.
- The wording and numbers that are printed are right, including the values in brackets, those that Up recalls, a schedule's total and the warnings in the week's view.
- A doubtful entry is asked about once, and a plan or a schedule with no cap isn't asked about.
- A change withdraws no more than it should, the right dates are named, and tomorrow is planned again.
- The file reads back as it was saved, a crash or a failing disk leaves the old file or the new one, and two consoles don't lose each other's changes.

The ranges of the readings and the step are checked as the program runs, when they're typed and each time the file is read. So are a saved plan's ten percent and the file's other rules. A damaged file is reported, and never overwritten.

## Finding your way in the code

SPEC.md is the owner's brief, and NOTES.md has the rules that neither it nor this page gives.

- In `src/`, `console.stet` runs the menus, `form.stet` asks for values and `report.stet` puts the results into words.
- The arithmetic is in `readings.stet`, `plan.stet`, `pump.stet`, `schedule.stet` and `offer.stet`.
- `basin.stet` and its parts in `basin/` hold one basin's entries and plans, and `plant.stet` keeps the basins in the file.
- The tests in `src/sessions/` run the whole program on a simulated machine, and the scripts in `test/` run the built one. `model.tests`, `sessions/logbook.tests` and the spec functions check the code, so keep them independent of it.
