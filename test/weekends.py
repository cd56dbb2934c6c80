#!/usr/bin/env python3
# Schedules a week and comes back from it, in a plant that has scheduled every weekend of 20 basins
# for 30 years. Then it changes the target on the first of those Fridays, and another basin's step.
# Last, it keeps a third basin's values, and corrects the flow that its schedule started from.
import datetime

from large_plant import ENTRY, save_basins, saved_basins, session

friday = datetime.date(2027, 1, 8)
first_friday = friday - datetime.timedelta(weeks=30 * 52)
days, pump_only, scheduled = {}, {}, {}
for count in range((friday - first_friday).days + 1):
    date = first_friday + datetime.timedelta(count)
    if count % 7 in (1, 2):
        pump_only[str(date)] = {"flow": 60, "minutes": 120}
    else:
        days[str(date)] = {"entry": ENTRY}
    if count % 7 in (1, 2, 3):
        scheduled[str(date)] = {"minutes": 120, "made_on": str(date - datetime.timedelta(count % 7))}

save_basins(days=days, pump_only=pump_only, scheduled=scheduled)

printed = session(friday, "20,6,7,y,4")
assert "12.0 days, from 5 of the last 7 days" in printed, printed
assert printed.count("The accepted plan for") == 7, printed

printed = session("2027-01-14", "20,1,y,,3000,7500,10,10000,,,4")
assert "Waste pump minutes that day [146]:" in printed, printed
assert printed.count("pump only") == 5 and "withdrawn" not in printed, printed

printed = session(first_friday, "20,5,20")
assert printed.count("withdrawn") == 1 and "2027-01-15 is withdrawn" in printed, printed

printed = session(friday, "19,7,5,y,6,7,y,4")
assert "Accepted: run the pump for 130 minutes" in printed, printed
assert "2027-01-15 is 145 minutes." in printed and "can't be set" not in printed, printed

printed = session("2027-01-14", "19,1,y,,3000,7500,10,10000,90,,n")
assert "Waste pump minutes that day [95]:" in printed, printed

printed = session(friday, "18,6,7,y,2,,,,,,,,1,,,,,,,,5,,7,,4")
assert printed.count("Nothing changed.") == 4 and "withdrawn" not in printed, printed
assert printed.count("The accepted plan for") == 7, printed

printed = session("2027-01-09", "18,2,,,,,,61,")
assert printed.count("withdrawn") == 7 and "2027-01-09 is withdrawn" in printed, printed

sizes = [(len(each["pump_only"]), len(each["scheduled"])) for each in saved_basins()]
before = (len(pump_only), len(scheduled))
assert sizes == [before] * 18 + [(before[0] + 5, before[1] + 6)] * 2, sizes
