# Notes

## Rules that must always hold
1. Tomorrow's wasting is never more than ten percent above or below today's.
2. Pump minutes are whole, from 0 to 1440, and never waste more than the capped rate.
3. A plan moves the pump toward the rate that gives my target age, and if it's held back, it says why.
4. A pump-only day, or one with a missing, zero or negative concentration, never counts in the average, and every other day of the last seven does.
5. The weekly average is the sum of the days used, divided by how many were used.
6. Unless I say yes, no capped plan is accepted, nor a schedule with a capped day, and no day is recorded as having run to schedule.
7. What I've saved isn't lost to a crash, or to someone at another console.
8. A pump entry that's more than ten percent from its nearest entry on either side is never saved, or changed, unless I say yes to it.
9. The minutes offered for a new day, at the flow that I entered, never waste more than ten percent above or below the day before.
10. Whatever I correct later, each day of an accepted schedule is within ten percent of the minutes of the day before: as saved if it has been, and otherwise as scheduled.
11. Once I've set a step, the console never works out minutes for me that my timer can't be set to without telling me so.
12. The timer's step never turns a cut that I accepted into a rise. This is only about what the step adds to whole minutes, which may do so themselves, as rule 9 comes first: after a cut from 10 minutes to 9 at flow 60, flow 67 offers 9.
13. Rounding down to the timer's step never cuts the pump to minutes from which no plan can raise it. This too is only about what the step adds to whole minutes: with a step of 15, a day of 150 minutes that needs 135.5 plans 135 unasked, as a step of 1 would.
14. Saving what hasn't changed never costs me a plan or a schedule.

## Other rules

### Entries
- Units are metric: m³, mg/L, effluent flow in m³ a day, and waste pump flow in m³ an hour. Sludge is wasted from the return line, and the clarifier's solids don't count toward the age.
- Only a concentration may be missing. The volume, the pump's flow and the target are above 0, and the effluent flow is 0 or more. Numbers have at most three decimals.
- A new day offers the last volume and pump flow. It never offers an old concentration or effluent flow, and a blank concentration is then missing.
- A doubtful entry is found by its exact wasted volume, which is shown to a tenth of a m³. Its neighbors count however far away they are, even if they're left out of the average. Ten percent is measured from the earlier day of each pair, and exactly ten percent is fine. A correction that leaves the pump's flow and minutes as they were isn't doubtful.
- The console shows a doubtful entry's volume and each entry that it's far from, and asks once. A no keeps the other five readings, makes the same offers and checks again. A yes doesn't accept a capped plan.
- A yes is `y` or `yes`, in any case, and no yes-or-no question has a default. Canceling an entry saves nothing.
- Typing the same numbers keeps them, as blank lines do. If that changes nothing, the console returns to the menu without planning. Giving a pump-only day its readings is a change.

### Plans
- Today's rate is the pump minutes times the pump flow that were entered for today, and not what was planned. A plan is in minutes at that flow.
- A day that's left out of the average is left out whole, with its volume and flows. If that's today, the plan still starts from today's minutes.
- If the effluent alone carries off too much for the target, the plan heads for no wasting, and says so.
- If tomorrow has already been entered, as it may have with `--date`, its plan is printed but not saved. The same goes for a schedule, if any of its days has been entered.
- A plan, and each day of a schedule, is rounded down to the timer's step. That isn't a cap, and may take a fall past the needed minutes: with a step of 10, 146.6 needed minutes are 140 after a day of 150. A cap is the last whole step inside its limit: from 95 minutes, with a step of 1, the caps are 86 and 104. Rounding down has three exceptions.
  - If it would be a fall of over ten percent, the plan is the step above, and is capped. So those 146.6 minutes are a capped 150 after a day of 160.
  - If it would move the pump away from the needed minutes, or no step is within ten percent, the plan is the one that a step of 1 gives, and says why. That can only follow a day whose minutes aren't a whole step.
  - If it would leave an uncapped fall under ten steps, the plan is also the one that a step of 1 gives, and says why. So with a step of 15, 146.6 needed minutes are 146 after a day of 150. A rise, or a fall that's capped, may still end under ten steps.
- A plan or a schedule shows a step that's over 1. The warning that the timer can't be set to some minutes needs no yes. It's in the week's view too, even for a plan from before the step was set.
- At the day before's flow, a new day offers the accepted plan's own minutes, whatever the step is now. At another flow, it aims for the plan's volume, which is its minutes at the day before's flow as that's now saved. Of the whole steps from 0 to 1440 minutes that waste within ten percent of the day before, it offers the most that waste no more than the plan, or the fewest if all of them waste more. If there are no such steps, or that offer would be under ten steps, it picks from whole minutes in the same way. An offer doesn't change the accepted plan.

### Schedules
- A length of 3 days is offered. If there can be no plan for tomorrow, the console says why instead. Each day heads for the same needed minutes, at today's pump flow, and is capped and rounded from the day before it.
- If a schedule's last day is capped, it gives the first date on which such steps would be uncapped, or says never.
- A schedule with a capped day is asked about once, and any other is accepted unasked. A no, or canceling, changes nothing.
- A scheduled day is that day's accepted plan, and the week's view lists all of them from today on.
- On return, the console asks about the scheduled days between a new day and the nearest earlier entry, even if a schedule has been cut down to one day. It never asks about a plan for one day.
- A pump-only day has its scheduled minutes and that earlier entry's pump flow, and the week marks it "pump only". Entering it offers its own flow and minutes and the last volume, and makes it a full entry.

### Withdrawing
- A plan, or a scheduled day, is withdrawn for three causes.
  - The target, the step or an entry that it came from is changed. A plan comes from seven days, and a scheduled day from its schedule's seven and the days since. This only withdraws days after today that haven't been entered. Tomorrow is planned again at once, if it can be, and a later day is left for me to plan.
  - The pump minutes or flow of the day before it are corrected, even on a pump-only day. The rest of its schedule goes too, even today and days that have been entered, which keep their records. A scheduled day's first entry isn't a correction, so it has this effect only if its minutes aren't the scheduled ones, whatever its flow.
  - I replace it with a new plan or schedule, decline a new plan for its day, or say that the pump didn't run as scheduled. The rest of its schedule goes too. But planning tomorrow again on the day that a schedule was made keeps all of it, if the plan has the same minutes and isn't declined.
- Each date that's withdrawn from a schedule is named, unless it's tomorrow and is planned again at once. A plan for one day is named if it's for after tomorrow, or for today before today is entered.

### The file and the date
- A change is refused if another console changed that basin while it was being typed. So is keeping every value, since they may no longer be the saved ones.
- Basin names differ by more than case. A basin can't be renamed or removed, and no entry is ever deleted.
- A file in which two basins have the same name, even in different cases, counts as damaged until one of them is renamed in it by hand.
- Today is the local date when a choice is made from the basin's menu.
