#!/usr/bin/env python3
"""Runs $PROGRAM on mornings with six approved drivers, and holds it to the time that each may take."""
import json
import os
import pathlib
import re
import subprocess

examples = pathlib.Path(__file__).parent.parent / "examples"
example = json.loads((examples / "six_drivers.json").read_text())


def run(household, seconds):
    with open("household.json", "w") as file:
        json.dump(household, file)

    ran = subprocess.run([os.environ["PROGRAM"], "household.json"], capture_output=True, text=True, timeout=seconds)
    assert ran.returncode in (0, 1), ran.stderr
    return ran.stdout


def outcome(page):
    """The children taken, and the minutes driven."""
    return page.count("Drop off"), int(re.search(r"Driving +\d+ +(\d+)", page)[1])


def at_one_school(groups, seats):
    names = [[f"K{group}.{n}" for n in range(size)] for group, size in enumerate(groups)]
    return {
        **example,
        "cars": [{"name": car, "seats": [{"name": f"s{n}", "fits": ["belt"]} for n in range(seats)]} for car in "XY"],
        "adults": [{**adult, "cars": ["X", "Y"]} for adult in example["adults"]],
        "children": [{**example["children"][0], "name": name, "seat": "belt"} for group in names for name in group],
        "travel_together": [group for group in names if len(group) > 1],
    }


assert run(example, 3) == (examples / "six_drivers.out").read_text()
assert outcome(run(at_one_school([6, 4], 6), 10)) == (10, 40)
