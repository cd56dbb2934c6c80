# What large.py and weekends.py share: a file of 20 basins, and sessions on it.
import json
import os
import subprocess

ENTRY = {
    "volume": 4000, "mixed_liquor": 3000, "return_solids": 7500, "effluent_solids": 10,
    "effluent_flow": 10000, "pump_flow": 60, "pump_minutes": 120,
}


def save_basins(**fields):
    """Saves basins that each have a target of 10 days, and these fields."""
    basins = [{"name": f"B{n}", "target_age": 10, **fields} for n in range(20)]
    with open("wasting.json", "w") as file:
        json.dump({"basins": basins}, file)


def saved_basins():
    with open("wasting.json") as file:
        return json.load(file)["basins"]


def session(today, answers):
    """Gives the program answers that are separated by commas, and returns what it printed."""
    return subprocess.run(
        [os.environ["PROGRAM"], "--date", str(today)],
        input=answers.replace(",", "\n") + "\n", capture_output=True, encoding="utf-8", check=True,
    ).stdout
