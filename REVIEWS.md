# Reviews

## 2027-01-07, at 057ec71

### Bug: at a changed flow, an accepted cut can be offered as a rise, with no warning

In an empty folder:

    printf '%s\n' 1 North 20  1 7 15  1 4000 3000 7500 10 10000 60 150 y | wasting --date 2027-01-08
    printf '%s\n' 1 1 4000 3000 7500 10 10000 67 '' n | wasting --date 2027-01-09

Friday wastes 150 m³ and the target needs 66.6, so with a step of 15 the operator accepts a plan of 135 m³, "down 10.0%". On Saturday the pump's flow is 67.

- **What it did.** It printed "At 67 m³ an hour, run the pump for 135 minutes.", with no volume and no warning, and saved that unasked. That's 150.8 m³: 12% over the accepted plan, and more than Friday. At flow 107 it offers 90 minutes, which is 160.5 m³, up 7%. A step of 5 does it too: a cut from 50 minutes to 45 at flow 60 is offered as 50.3 m³ at flow 67.
- **The right answer.** 121 minutes (135.1 m³, as a step of 1 gives), with the warning that the timer can't be set to them. If the owner prefers a step, the console has at least to say that it wastes more than the plan and the day before.
- **Why.** SPEC.md rounds minutes "so that the volume wasted never exceeds the capped rate", as does rule 2 of NOTES.md. README.md says that heading for the target comes before the step. The line on offers in NOTES.md does allow it ("it offers the fewest, which is the cap at that flow"), but here that undoes the whole cut that the operator said yes to.

### For the owner to decide

Each of these was seen, and may be deliberate. Readings are the ticket's.

1. **Rounding down can leave a pump where no plan can raise it.** With a step of 15, a day of 150 minutes that needs 146.6 plans 135, and it's accepted unasked. That's 11.6 minutes from the need, where it had been 3.4. When the need then rises to 154.6, the plan stays at 135, since 150 would be over ten percent. Should such a fall need a yes?
2. **Canceling loses tomorrow's scheduled day without naming it.** Schedule Saturday to Monday from 120 minutes, save Friday's readings again, and press Ctrl-C at "Accept this capped plan?". Sunday and Monday are named as withdrawn, and then it says just "Canceled." Saturday has no plan either.
3. **Correcting yesterday's minutes drops today's plan without a word.** Accept 132 on Friday, and on Saturday correct Friday's 120 to 121. Saturday's plan is gone, though a scheduled day would be named.
4. **"Did the pump run as scheduled?" has no timer warning.** Schedule 132, 145 and 146 on Friday, and set a step of 5 on Saturday. Neither that nor Monday's list says that the timer can't be set to Saturday's 132, and a yes records 132. Only the week's view and Saturday's own entry would have said so.
5. **Pump-only days keep a flow that's corrected later.** Type Friday's flow as 6 for 60, schedule the weekend, and say yes on Monday. After Friday is corrected, Saturday and Sunday are still at 6.
6. **An entry under a mistyped `--date` can't be removed.** One in 2072 is the nearest later entry for every new day, so each day that's over ten percent from it needs a yes.

### What else was tried, with nothing found

- 16,000 random tasks on 400 files, with all four steps, changing flows and dates that jump both ways. The needed minutes and sludge age matched exact fractions. Plans and schedules kept the ten percent and their direction, were saved as printed and had their timer warnings. When every question was answered, withdrawn scheduled days were named.
- The largest and smallest numbers, the years 1 and 9998, odd spellings of numbers and names, CR LF, time zones, and the program piped into itself.
- A file cut at every byte, with repeated keys or a bad step, or that's someone else's JSON: each is refused. Symbolic links are followed, and saving parts a hard link. Twelve consoles at once, in different basins, lost nothing.
- On a real terminal: typing ahead, pasting, stray answers to a yes or no, and piped output.
- test/weekends.py's five sessions on 20 basins over 30 years take 6 s in all.
