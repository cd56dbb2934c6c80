#!/usr/bin/env python3
# Enters a day in a plant that has kept 20 basins for 30 years, with a changed flow and a slip.
import datetime

from large_plant import ENTRY, save_basins, saved_basins, session

today = datetime.date(2027, 1, 4)
days = {str(today - datetime.timedelta(ago)): {"entry": ENTRY} for ago in range(1, 30 * 365)}
days[str(today - datetime.timedelta(1))]["next_minutes"] = 120
save_basins(days=days)

printed = session(today, "20,1,,3000,7500,10,10000,50,1200,n,,120,y,4")
assert "At 50 m³ an hour, run the pump for 144 minutes." in printed, printed
assert "120 m³ on 2027-01-03\nSave it anyway?" in printed, printed
assert "12.0 days, from 7 of the last 7 days" in printed, printed
assert "The accepted plan for 2027-01-05 is 132 minutes." in printed, printed

sizes = [len(basin["days"]) for basin in saved_basins()]
assert sizes == [len(days)] * 19 + [len(days) + 1], sizes
