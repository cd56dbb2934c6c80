# Notes

## Open questions about the spec
1. **Rounding down can break the ten percent rule.** Ten percent below 95 minutes is 85.5, and 85 would be a fall of 10.5%. So each cap is the last whole minute that's inside its limit, here 86 and 104. Both rules then hold.
2. **A pump that runs under ten minutes a day can't be moved,** since one minute is more than ten percent, and a stopped pump stays stopped. The spec has no exception, so the plan stays where it is and says why. Should there be a way to start up? For now the operator chooses the minutes, and enters them as that day's.
3. **What is "today's wasting rate"?** It's taken to be today's pump minutes times today's pump flow, both as entered, and not what was planned for today. The plan assumes the same pump flow tomorrow. If the flow then changes too much, the operator chooses that day's minutes. Should the console work them out for the new flow instead?
4. **Which units and flows?** Metric ones: m³, mg/L, effluent flow in m³ a day, and waste pump flow in m³ an hour. Sludge is wasted from the return line, and the clarifier's solids don't count toward the age.
5. **Should correcting yesterday's lab result change today's plan?** It's kept, since the pump may already be running, even if the corrected readings would have moved it the other way. The alternative is to plan today again, until today is entered.
6. **Should a slip in the pump's minutes or flow be harder to save?** A plan's ten percent is measured from them, so 1200 for 120 gives a plan of 1080 minutes or more. The only check is a warning after saving, and there's none if the date before hasn't been entered yet. The alternative is to compare with the nearest entries on both sides, and ask first.

## Rules that must always hold
1. Tomorrow's wasting is never more than ten percent above or below today's.
2. Pump minutes are whole, from 0 to 1440, and never waste more than the capped rate.
3. A plan moves the pump toward the rate that gives my target age, and if it's held back, it says why.
4. A day with a missing, zero or negative concentration never counts in the average, and every other day of the last seven does.
5. The weekly average is the sum of the days used, divided by how many were used.
6. A capped plan isn't accepted unless I say yes.
7. What I've saved isn't lost to a crash, or to someone at another console.

## Other rules
- A day that's left out is left out whole, with its volume and flows. If that's today, the plan still starts from today's minutes.
- There's no plan until today is entered and at least one of the last seven days can be used.
- Only a concentration may be missing. The volume, the pump's flow and the target are above 0, and the effluent flow is 0 or more. Numbers have at most three decimals.
- A new day offers the last volume and pump flow, and the accepted plan's minutes, unless at the flow that was just entered those would be over ten percent from the day before. It never offers an old concentration or effluent flow, and a blank concentration is then missing.
- A day that wastes over ten percent more or less than the day before is saved, with a warning if the day before is already entered.
- If the effluent alone carries off too much for the target, the plan heads for no wasting, and says so.
- A plan that isn't capped is accepted without a question. Declining a capped one keeps the readings, and leaves tomorrow with no plan.
- Saving an entry or a target withdraws tomorrow's plan and works it out again. Today's plan is kept, unless yesterday's pump minutes are corrected. With `--date`, any later plan that came from that entry or target is withdrawn too, if its day hasn't been entered. The console says so, and that day has to be planned again.
- If tomorrow has already been entered, as it may have with `--date`, its plan is printed but not saved. The one that was accepted for it is kept, unless the pump minutes that it started from are corrected.
- A change is refused if another console changed that basin while it was being typed.
- Basin names differ by more than case. A basin can't be renamed or removed, and no entry is ever deleted.
- Today is the local date when a choice is made from the basin's menu.
- A damaged file is reported, and never overwritten. A file in which two basins have the same name, even in different cases, counts as damaged, until one of them is renamed in it by hand.
