# Reviews

## 2027-01-07, at 057ec71

### Bug: at a changed flow, an accepted cut can be offered as a rise, with no warning

In an empty folder:

    printf '%s\n' 1 North 20  1 7 15  1 4000 3000 7500 10 10000 60 150 y | wasting --date 2027-01-08
    printf '%s\n' 1 1 4000 3000 7500 10 10000 67 '' n | wasting --date 2027-01-09

Friday wastes 150 m³ and the target needs 66.6, so with a step of 15 the operator accepts a plan of 135 m³, "down 10.0%". On Saturday the pump's flow is 67.

- **What it did.** It printed "At 67 m³ an hour, run the pump for 135 minutes.", with no volume and no warning, and saved that unasked. That's 150.8 m³: 12% over the accepted plan, and more than Friday. At flow 107 it offers 90 minutes, which is 160.5 m³, up 7%. A step of 5 does it too: a cut from 50 minutes to 45 at flow 60 is offered as 50.3 m³ at flow 67.
- **The right answer.** 121 minutes (135.1 m³, as a step of 1 gives), with the warning that the timer can't be set to them. If the owner prefers a step, the console has at least to say that it wastes more than the plan and the day before.
- **Why.** SPEC.md rounds minutes "so that the volume wasted never exceeds the capped rate", as does rule 2 of NOTES.md. README.md says that heading for the target comes before the step. The line on offers in NOTES.md does allow it ("it offers the fewest, which is the cap at that flow"), but here that undoes the whole cut that the operator said yes to.

### For the owner to decide

Each of these was seen, and may be deliberate. Readings are the ticket's.

1. **Rounding down can leave a pump where no plan can raise it.** With a step of 15, a day of 150 minutes that needs 146.6 plans 135, and it's accepted unasked. That's 11.6 minutes from the need, where it had been 3.4. When the need then rises to 154.6, the plan stays at 135, since 150 would be over ten percent. Should such a fall need a yes?
2. **Canceling loses tomorrow's scheduled day without naming it.** Schedule Saturday to Monday from 120 minutes, save Friday's readings again, and press Ctrl-C at "Accept this capped plan?". Sunday and Monday are named as withdrawn, and then it says just "Canceled." Saturday has no plan either.
3. **Correcting yesterday's minutes drops today's plan without a word.** Accept 132 on Friday, and on Saturday correct Friday's 120 to 121. Saturday's plan is gone, though a scheduled day would be named.
4. **"Did the pump run as scheduled?" has no timer warning.** Schedule 132, 145 and 146 on Friday, and set a step of 5 on Saturday. Neither that nor Monday's list says that the timer can't be set to Saturday's 132, and a yes records 132. Only the week's view and Saturday's own entry would have said so.
5. **Pump-only days keep a flow that's corrected later.** Type Friday's flow as 6 for 60, schedule the weekend, and say yes on Monday. After Friday is corrected, Saturday and Sunday are still at 6.
6. **An entry under a mistyped `--date` can't be removed.** One in 2072 is the nearest later entry for every new day, so each day that's over ten percent from it needs a yes.

### What else was tried, with nothing found

- 16,000 random tasks on 400 files, with all four steps, changing flows and dates that jump both ways. The needed minutes and sludge age matched exact fractions. Plans and schedules kept the ten percent and their direction, were saved as printed and had their timer warnings. When every question was answered, withdrawn scheduled days were named.
- The largest and smallest numbers, the years 1 and 9998, odd spellings of numbers and names, CR LF, time zones, and the program piped into itself.
- A file cut at every byte, with repeated keys or a bad step, or that's someone else's JSON: each is refused. Symbolic links are followed, and saving parts a hard link. Twelve consoles at once, in different basins, lost nothing.
- On a real terminal: typing ahead, pasting, stray answers to a yes or no, and piped output.
- test/weekends.py's five sessions on 20 basins over 30 years take 6 s in all.

## 2027-01-07, a second review, at b5712cc

The code hasn't changed since the review above, so its bug and its six points stand.

### Bug: a wobbling flow meter walks the pump down, away from the target, and nothing brings it back

In an empty folder, take every offer and accept every plan:

    printf '%s\n' 1 North 9.5  1 7 15  1 4000 3000 7500 10 10000 60 150 | wasting --date 2027-01-10
    day=11
    for flow in 61 60 61 59 62 59 62; do
      printf '%s\n' 1 1 4000 3000 7500 10 10000 $flow '' y | wasting --date 2027-01-$day
      day=$((day + 1))
    done

The step is 15 and the pump starts at 150 m³. The target needs 155 m³ on every day, and every plan says "no change".

- **What it did.** It offered 135, 135, 120, 120, 105, 105 and 90 minutes, and saved each unasked. In a week the wasting fell from 150 m³ to 93. It stays at 90 minutes when the flow is 60 again. The plans say that "no plan can move the pump", but no offer says that it's a cut. Steps of 10 and 5 do the same on these flows: 100 minutes fall to 60 with a target of 13.5, and 50 fall to 30 with a target of 24.
- **The right answer.** The wasting stays near 150 m³. With a step of 1 it's between 154 and 155 all week. At flow 61, the planned 150 minutes are 152.5 m³, which is a whole step, within ten percent and under the need. If the owner prefers 135, the console has at least to say that it cuts the wasting when the target needs more.
- **Why.** SPEC.md has the console work out minutes that move the age toward its target, and README.md puts heading for the target before the step. Each offer by itself is rounded down as the ticket asks, but no owner would want their sum: a 38% cut that no plan called for. It takes only ordinary input, since an earlier ticket (bd40532) says that the meter "seldom reads the same twice". Over 120 days of random flows from 58 to 62, the sludge age settled at 15.5 days for the target of 9.5.

It was seen on pumps that run for ten steps or fewer. At 12 and 20 steps, the wasting averaged within a step of the need. It's the opposite of the bug above, where an offer wastes too much, so try a fix against both.

### For the owner to decide

Each of these was seen, and may be deliberate. Readings are the ticket's.

7. **Correcting yesterday's pump flow keeps a plan that now heads the wrong way.** Type Friday as 180 minutes at flow 30, which needs 293.3, and accept 198. On Saturday, correct the flow to 60, which needs 146.6. Saturday still offers 198, with no warning. NOTES.md allows this, but the owner's answer (bd40532) was only about a lab result.
8. **An accepted rise can be offered as a cut.** With a target of 7 and a step of 15, accept 165 after 150 minutes. Flow 74 offers 120 minutes, which is 148 m³ where 215 are needed, and no plan can raise the pump from there.
9. **A late lab result for Friday can cost the weekend's record.** Schedule Saturday to Monday from 120 minutes. On Monday, before its entry, correct Friday's mixed liquor with `--date`. Sunday and Monday are named as withdrawn, though Sunday has already run, and Saturday is planned again. Monday's entry then never asks about the weekend, offers no minutes, and doubts 146 against Friday's 120.
10. **Just recalling yesterday withdraws a schedule.** After scheduling on Friday, recall Thursday and keep every value. Sunday and Monday are named as withdrawn, though nothing changed. Should saving the same readings count?
11. **A cap can need a yes though it changes nothing.** With a target of 11 and a step of 5, 120 minutes need 132.1. That rounds down to 130 with or without the cap. The plan asks anyway, as "135 minutes would be more than 10% above".

### What else was tried, with nothing found

- A step of 1 against real older builds, which README.md says isn't proved: 10,000 random tasks each beside 9319f12 (before steps) and 13457d1 (before schedules), often going on from the older build's file. Apart from the menus, the output, exit codes and saved data were the same.
- 2,000 random weeks and schedules against exact fractions, with all four steps, across a leap day and a year's end: the week's printed average, each day's minutes, cap and weekday, the total and the first uncapped date. A no, or the input ending, left the file as it was.
- 900 sessions on one basin, eight at a time, with a third of them killed. Every entry that was called saved was in the file. A stale schedule and a name that had just been taken were refused.
- A file that's removed or damaged during an entry, a failed write, a missing folder, a dangling link and a byte-order mark. Saving keeps the file's owner and permissions. An entry that's typed across midnight keeps the date that it began on.
- On a real terminal: signals, a hang-up, Ctrl-D, Ctrl-Z and Esc at a menu, a reading and a yes or no. None changed the file or left the console spinning. Also recall by Up, and picking among similar basin names by typing.
