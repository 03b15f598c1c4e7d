"""What the scripts in this folder share: writing a household, running $PROGRAM and reading its runs."""
import json
import os
import re
import subprocess
from collections import namedtuple

# One line of a run. `job` is the last column, such as "Drop off Kai".
Row = namedtuple("Row", "time place job")


def clock(minute):
    return f"{minute // 60:02}:{minute % 60:02}"


def scattered_places(rng, count, latitudes, longitudes):
    """Places P0, P1 and so on, each drawn from a (lowest, highest) pair of latitudes and one of longitudes."""
    return [
        {"name": f"P{n}", "latitude": rng.uniform(*latitudes), "longitude": rng.uniform(*longitudes)}
        for n in range(count)
    ]


def two_cars(seats):
    """Cars X and Y, which are alike. `seats` maps each seat's name to what it fits."""
    return [{"name": car, "seats": [{"name": name, "fits": fits} for name, fits in seats.items()]} for car in "XY"]


def belts(count):
    return {f"s{n}": ["belt"] for n in range(count)}


def driver(name, free_from="07:00", back_by="10:00"):
    return {"name": name, "cars": ["X", "Y"], "free_from": free_from, "back_by": back_by}


def run(household, *options, exit_codes, seconds=None):
    """Returns the page. The program has to end with one of these codes, and within any limit in seconds."""
    with open("household.json", "w") as file:
        json.dump(household, file)

    command = [os.environ["PROGRAM"], "household.json", *options]
    ran = subprocess.run(command, capture_output=True, text=True, timeout=seconds)
    assert ran.returncode in exit_codes, ran.stderr
    return ran.stdout


def read_runs(page):
    """Maps each adult who has a run to its rows. A line with no time and place has those of the one above."""
    runs = {}
    for section in page.split("\n\n"):
        heading, *lines = section.splitlines()
        if crew := re.match(r"(\w+), in ", heading):
            assert crew[1] not in runs, heading
            rows = runs[crew[1]] = []
            for line in lines:
                if stop := re.match(r"  (\d\d):(\d\d)  (\w+) +(.+)", line):
                    rows.append(Row(int(stop[1]) * 60 + int(stop[2]), stop[3], stop[4]))
                else:
                    rows.append(rows[-1]._replace(job=line.strip()))
    return runs
