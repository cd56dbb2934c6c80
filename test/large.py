#!/usr/bin/env python3
# Enters a day in a plant that has kept 20 basins for 30 years, with a changed flow and a slip.
import datetime
import json
import os
import subprocess

entry = {
    "volume": 4000, "mixed_liquor": 3000, "return_solids": 7500, "effluent_solids": 10,
    "effluent_flow": 10000, "pump_flow": 60, "pump_minutes": 120,
}
today = datetime.date(2027, 1, 4)
days = {str(today - datetime.timedelta(ago)): {"entry": entry} for ago in range(1, 30 * 365)}
days[str(today - datetime.timedelta(1))]["next_minutes"] = 120
with open("wasting.json", "w") as file:
    json.dump({"basins": [{"name": f"B{n}", "target_age": 10, "days": days} for n in range(20)]}, file)

answers = ["20", "1", "", "3000", "7500", "10", "10000", "50", "1200", "n", "", "120", "y", "4"]
printed = subprocess.run(
    [os.environ["PROGRAM"], "--date", str(today)],
    input="\n".join(answers) + "\n", capture_output=True, encoding="utf-8", check=True,
).stdout
assert "At 50 m³ an hour, run the pump for 144 minutes." in printed, printed
assert "120 m³ on 2027-01-03\nSave it anyway?" in printed, printed
assert "12.0 days, from 7 of the last 7 days" in printed, printed
assert "The accepted plan for 2027-01-05 is 132 minutes." in printed, printed

with open("wasting.json") as file:
    sizes = [len(basin["days"]) for basin in json.load(file)["basins"]]
assert sizes == [len(days)] * 19 + [len(days) + 1], sizes
