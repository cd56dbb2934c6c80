# Notes

## Open questions about the spec
1. Should whole minutes be held to rules 15 and 16 as well? For now those are only about what the timer's step adds, and minutes that a step of 1 gives are used as they are. So with a step of 15, a day of 150 minutes that needs 135.5 still plans 135, unasked, and no plan can raise it. Nor can one after a capped fall to 135, which needs a yes. And an offer of under ten minutes can still be a slight rise after a cut, as rule 9 comes first: from 10 minutes to 9 at flow 60, flow 67 offers 9.
2. Should a scheduled day's first entry, with its scheduled minutes but another pump flow, withdraw the scheduled day after it? It corrects nothing, so for now entering yesterday that way keeps today's minutes, and they're offered at yesterday's flow.

## Rules that must always hold
1. Tomorrow's wasting is never more than ten percent above or below today's.
2. Pump minutes are whole, from 0 to 1440, and never waste more than the capped rate.
3. A plan moves the pump toward the rate that gives my target age, and if it's held back, it says why.
4. A day with a missing, zero or negative concentration never counts in the average, and every other day of the last seven does.
5. The weekly average is the sum of the days used, divided by how many were used.
6. A capped plan isn't accepted unless I say yes.
7. What I've saved isn't lost to a crash, or to someone at another console.
8. A pump entry that's more than ten percent from its nearest entry on either side is never saved, or changed, unless I say yes to it.
9. The minutes offered for a new day, at the flow that I entered, never waste more than ten percent above or below the day before.
10. Whatever I correct later, each day of an accepted schedule is within ten percent of the minutes of the day before: as saved if it has been, and otherwise as scheduled.
11. A schedule with a capped day isn't accepted, and no day is recorded as having run to schedule, unless I say yes.
12. A pump-only day never counts in the average.
13. Once I've set a step, the console never works out minutes for me that my timer can't be set to without telling me so.
14. A basin with a step of 1 gets the same plans, schedules and offers as before there were steps.
15. The timer's step never turns a cut that I accepted into a rise.
16. Rounding down to the timer's step never cuts the pump to minutes from which no plan can raise it.
17. Saving what hasn't changed never costs me a plan or a schedule.

## Other rules
- Each cap is the last whole step inside its limit. From 95 minutes, with a step of 1, they're 86 and 104, since 85 would be a fall of 10.5%.
- No plan starts a stopped pump, or moves one that runs under ten minutes, or for a whole number of timer steps that's under ten. A capped plan says why, and the operator chooses those minutes.
- Each basin has its own timer step of 1, 5, 10 or 15 minutes. A new basin, or one from an older file, has 1. A plan or a schedule shows a step that's over 1. An entry may have any whole minutes.
- A plan is rounded down to the step, which isn't a cap, and may take a fall past the needed minutes. If that would be a fall of over ten percent, the plan is the step above instead, and is capped. So with a step of 10, 146.6 needed minutes are 140 after a day of 150, and a capped 150 after a day of 160.
- If that rounding would move the pump away from the needed minutes, or no step is within ten percent, the plan is the one that a step of 1 gives. That can only follow a day whose minutes aren't a whole step.
- If an uncapped fall would be rounded down to under ten steps, the plan is also the one that a step of 1 gives, and says why. So with a step of 15, 146.6 needed minutes are 146 after a day of 150. A rise, or a fall that's capped, may still end under ten steps.
- If the timer can't be set to a plan, a scheduled day or a new day's offer, the console says so with those minutes, and in the week's view. That includes a plan from before the step was set. It needs no yes.
- Today's rate is the pump minutes times the pump flow that were entered for today, and not what was planned. A plan is in minutes at that flow.
- Units are metric: m³, mg/L, effluent flow in m³ a day, and waste pump flow in m³ an hour. Sludge is wasted from the return line, and the clarifier's solids don't count toward the age.
- A day that's left out is left out whole, with its volume and flows. If that's today, the plan still starts from today's minutes.
- There's no plan until today is entered and at least one of the last seven days can be used.
- Only a concentration may be missing. The volume, the pump's flow and the target are above 0, and the effluent flow is 0 or more. Numbers have at most three decimals.
- A new day offers the last volume and pump flow, and at the day before's flow, the accepted plan's minutes, whatever the step is now. It never offers an old concentration or effluent flow, and a blank concentration is then missing.
- At another flow, a new day offers minutes for the plan's volume, which is its minutes at the day before's flow as that's now saved. Of the whole steps from 0 to 1440 minutes that waste within ten percent of the day before, it offers the most that waste no more than the plan. If all of them waste more, it offers the fewest, which is the cap at that flow. If there are no such steps, or that offer would be under ten steps, it picks from whole minutes in the same way, and if there are none of those, it says why. The accepted plan isn't changed.
- Before a day is saved, its wasted volume is compared with the nearest earlier entry and the nearest later one, however far away, even if they're left out of the average. Ten percent is measured from the earlier day of each pair, and exactly ten percent is fine.
- If either pair is further apart, the console shows this day's volume and each entry that it's far from, and asks once, with no default. It doesn't ask about a correction that leaves the pump's flow and minutes as they were. Volumes are compared exactly, and shown to a tenth of a m³.
- A no asks for the pump's flow and minutes again, with the same offers, keeps the other five readings, and checks again. Canceling saves nothing. A yes doesn't accept a capped plan.
- If the effluent alone carries off too much for the target, the plan heads for no wasting, and says so.
- A plan that isn't capped is accepted without a question. Declining a capped one keeps the readings, and leaves tomorrow with no plan.
- Keeping the target, the step or every value of a day that has readings, by blank lines or by typing the same numbers, changes nothing. The console says so and returns to the menu, without planning. Giving a pump-only day its readings is a change. In the rules below, saving means a change.
- Saving an entry, a target or a step withdraws tomorrow's plan and works it out again. Correcting yesterday's lab result keeps today's plan, as does any correction but one to yesterday's pump minutes or flow. If that withdraws today's plan before today is entered, the console says so. With `--date`, any later plan that came from that entry, target or step is withdrawn too, if its day hasn't been entered. The console says so, and that day has to be planned again.
- If tomorrow has already been entered, as it may have with `--date`, its plan is printed but not saved. The one that was accepted for it is kept, unless the pump minutes or flow that it started from are corrected.
- A schedule has 2 to 7 days, and 3 are offered. If there can be no plan for tomorrow, the console says why instead. Its first day is tomorrow's plan. Each later day heads for the same needed minutes, at today's pump flow, and is capped and rounded from the day before it.
- A schedule is printed with each day's weekday, date, minutes, volume and cap, and the total volume. If its last day is capped, it gives the first date on which such steps would be uncapped, or says never.
- A schedule with a capped day is asked about once, with no default, and any other is accepted unasked. A no, or canceling, changes nothing. If any of its days has been entered, it's printed but not saved.
- Accepting a schedule replaces tomorrow's plan, and all of any schedule that was made that day. A scheduled day is that day's accepted plan, and the week's view lists all of them from today on.
- Before a new day's readings, any scheduled days between it and the nearest earlier entry are listed, and the console asks once, with no default, whether the pump ran as scheduled. A yes records each as a pump-only day, with its scheduled minutes and that entry's pump flow. A no records none, and withdraws the schedule from the first of them on. Either is saved with the readings, or not at all.
- A plan for one day is never asked about on return. A schedule that has been cut down to one day still is.
- No plan starts from a pump-only day, and the week marks it "pump only". Otherwise it counts as an entry, in all these rules. Entering it offers its own flow and minutes and the last volume, and makes it a full entry.
- Saving a target or a step withdraws a schedule's days after today. So does saving an entry for one of its own days, or for one of the seven that it came from. As with any plan, a day that has been entered keeps its own.
- Saving a day with other minutes than a schedule stepped from, or correcting that day's saved pump flow, withdraws all its days after that one, even today and days that have been entered. Those keep their records. Giving a pump-only day another flow is such a correction, but a scheduled day's first entry isn't.
- Planning tomorrow again on the day that a schedule was made keeps it, if the plan has the same minutes and isn't declined. Otherwise it's all withdrawn, and its dates are named. On any other day, a new plan takes tomorrow out of the schedule.
- Each date that's withdrawn from a schedule is named, unless it's tomorrow and is planned again at once.
- A change is refused if another console changed that basin while it was being typed. So is keeping every value, since they may no longer be the saved ones.
- Basin names differ by more than case. A basin can't be renamed or removed, and no entry is ever deleted.
- Today is the local date when a choice is made from the basin's menu.
- A damaged file is reported, and never overwritten. A file in which two basins have the same name, even in different cases, counts as damaged, until one of them is renamed in it by hand.
