# Wasting Rate Console

A terminal calculator for operators of an activated-sludge plant. Pick a basin, enter the day's readings, and it prints how many minutes to run the waste pump tomorrow to move toward your target sludge age. It never changes the wasting by more than ten percent a day.

## Running it

    stet build -o tmp/wasting
    tmp/wasting

Readings are kept in `wasting.json` in the current folder, or in the file that `--file FILE` names. `--date 2027-01-04` works as if today were that date, which is how to fill in or correct an older day.

Add a basin and give its target. Then, each morning, pick it and enter today's readings. Its menu also lets you recall and correct yesterday's, see the week, and change the target.

- A blank line keeps the value in brackets, and `-` is a missing concentration.
- Up recalls what was entered on earlier days.
- Ctrl-C cancels a question. At a menu it quits, and Esc goes back.
- A capped plan needs a yes. An accepted plan's minutes are offered in the next day's entry.

Without a terminal the menus are numbered, and each answer is one line. In a folder with no `wasting.json`, this adds a basin with a target of 10 days, enters a day and accepts its plan:

    printf '%s\n' 1 North 10  1 1  4000 3000 7500 10 10000 60 120  y | tmp/wasting --date 2027-01-04

Among the questions, it prints:

    Plan for North on 2027-01-05
      Sludge age    12.0 days, from 1 of the last 7 days
      Target age    10 days
      Target needs  146.6 minutes, 146.6 m³
      Today         120 minutes, 120.0 m³
      Tomorrow      132 minutes, 132.0 m³ (up 10.0%)
    Capped: 133 minutes would be more than 10% above today's 120.

It exits with 1 if the input ends at a question, and with 2 for a wrong option or time zone, or a file that can't be read or saved.

## The arithmetic

                         aeration volume × mixed-liquor solids
    sludge age = ──────────────────────────────────────────────────────────────
                  waste flow × return solids + effluent flow × effluent solids

Each term is its average over today and the six days before. A day's waste flow is its pump flow times its pump minutes. The plan solves this for the waste flow that gives the target age, turns that into minutes at today's pump flow, caps them and rounds down.

## What's proved

- Tomorrow's minutes are within ten percent of the minutes entered for today, after rounding. At the same pump flow, so is the volume. A saved plan stays within ten percent of the day before it, whatever is corrected later.
- The minutes are whole, from 0 to 1440, and never more than the capped rate allows.
- The pump never moves away from the minutes that the target needs. It gets them, rounded down, unless there's a cap, and then one more minute toward them would break the limit that the cap names.
- The average uses just those days it's given whose three concentrations are all there and above 0. It's their sum divided by their number, in floating point.
- A capped plan is accepted only if the last yes-or-no question was answered with yes.

## What's only tested

- The sludge age and the minutes that the target needs. The plans are compared with a model in exact integers.
- Finding the week's entries, and turning each into the numbers that are averaged.
- Reading what's typed, and the wording and numbers that are printed.
- That a crash or a failing disk leaves the old file or the new one, and that two consoles don't lose each other's changes.

The ranges of the readings are checked when they're typed, and again when the file is read.
