#!/usr/bin/env python3
# Schedules a week and comes back from it, in a plant that has scheduled every weekend of 20 basins
# for 30 years. Then it changes the target on the first of those Fridays, and another basin's step.
# Last, it keeps a third basin's values, and corrects the flow that its schedule started from.
import datetime
import json
import os
import subprocess

entry = {
    "volume": 4000, "mixed_liquor": 3000, "return_solids": 7500, "effluent_solids": 10,
    "effluent_flow": 10000, "pump_flow": 60, "pump_minutes": 120,
}
friday = datetime.date(2027, 1, 8)
first_friday = friday - datetime.timedelta(weeks=30 * 52)
days, pump_only, scheduled = {}, {}, {}
for count in range((friday - first_friday).days + 1):
    date = first_friday + datetime.timedelta(count)
    if count % 7 in (1, 2):
        pump_only[str(date)] = {"flow": 60, "minutes": 120}
    else:
        days[str(date)] = {"entry": entry}
    if count % 7 in (1, 2, 3):
        scheduled[str(date)] = {"minutes": 120, "made_on": str(date - datetime.timedelta(count % 7))}

basin = {"target_age": 10, "days": days, "pump_only": pump_only, "scheduled": scheduled}
with open("wasting.json", "w") as file:
    json.dump({"basins": [{"name": f"B{n}", **basin} for n in range(20)]}, file)


def session(today, answers):
    return subprocess.run(
        [os.environ["PROGRAM"], "--date", str(today)],
        input=answers.replace(",", "\n") + "\n", capture_output=True, encoding="utf-8", check=True,
    ).stdout


printed = session(friday, "20,6,7,y,4")
assert "12.0 days, from 5 of the last 7 days" in printed, printed
assert printed.count("The accepted plan for") == 7, printed

printed = session("2027-01-14", "20,1,y,,3000,7500,10,10000,,,4")
assert "Waste pump minutes that day [146]:" in printed, printed
assert printed.count("pump only") == 5 and "withdrawn" not in printed, printed

printed = session(first_friday, "20,5,20")
assert printed.count("withdrawn") == 1 and "2027-01-15 is withdrawn" in printed, printed

printed = session(friday, "19,7,5,y,6,7,y,4")
assert "Accepted: run the pump for 130 minutes" in printed, printed
assert "2027-01-15 is 145 minutes." in printed and "can't be set" not in printed, printed

printed = session("2027-01-14", "19,1,y,,3000,7500,10,10000,90,,n")
assert "Waste pump minutes that day [95]:" in printed, printed

printed = session(friday, "18,6,7,y,2,,,,,,,,1,,,,,,,,5,,7,,4")
assert printed.count("Nothing changed.") == 4 and "withdrawn" not in printed, printed
assert printed.count("The accepted plan for") == 7, printed

printed = session("2027-01-09", "18,2,,,,,,61,")
assert printed.count("withdrawn") == 7 and "2027-01-09 is withdrawn" in printed, printed

with open("wasting.json") as file:
    sizes = [(len(each["pump_only"]), len(each["scheduled"])) for each in json.load(file)["basins"]]
before = (len(pump_only), len(scheduled))
assert sizes == [before] * 18 + [(before[0] + 5, before[1] + 6)] * 2, sizes
