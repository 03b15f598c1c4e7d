#!/usr/bin/env python3
"""Runs $PROGRAM on mornings with six approved drivers, and holds it to the time that each may take."""
import json
import pathlib
import random
import re

from helpers import belts, run, scattered_places, two_cars

examples = pathlib.Path(__file__).parent.parent / "examples"
example = json.loads((examples / "six_drivers.json").read_text())


def page_within(seconds, household):
    return run(household, exit_codes=[0, 1], seconds=seconds)


def outcome(page):
    """The children taken, and the minutes driven."""
    return page.count("Drop off"), int(re.search(r"Driving +\d+ +(\d+)", page)[1])


def at_one_school(groups, seats):
    names = [[f"K{group}.{n}" for n in range(size)] for group, size in enumerate(groups)]
    return {
        **example,
        "cars": two_cars(belts(seats)),
        "adults": [{**adult, "cars": ["X", "Y"]} for adult in example["adults"]],
        "children": [{**example["children"][0], "name": name, "seat": "belt"} for group in names for name in group],
        "travel_together": [group for group in names if len(group) > 1],
    }


def drawn(seed, groups, seats, school_count, has_limits):
    """No two adults have the same hours, so no way of sharing out the cars stands for another."""
    rng, household = random.Random(seed), at_one_school(groups, seats)
    schools = scattered_places(rng, school_count, (52.61, 52.63), (-1.14, -1.11))
    household["places"] = [example["places"][0], *schools]
    for n, adult in enumerate(household["adults"]):
        adult["free_from"] = f"07:{10 + n}"
        if has_limits and n > 0:
            adult["back_by"] = f"08:{rng.randrange(20):02}"

    for child in household["children"]:
        child.update(to=rng.choice(schools)["name"], gate_opens=f"08:{rng.randrange(30):02}")
        if has_limits:
            child["home_alone_minutes"] = rng.choice([0, 10])

    return household


assert page_within(3, example) == (examples / "six_drivers.out").read_text()
assert outcome(page_within(10, at_one_school([6, 4], 6))) == (10, 40)

twelve = at_one_school([12], 12)
twelve["children"][0].update(gate_opens="08:10", due_by="08:25")
assert outcome(page_within(30, twelve)) == (12, 20)

# The sizes that README.md gives times for, with room for a busy machine. The outcomes are those of a
# search that timed and seated every opening in every round, so a quicker one can't be a worse one.
for seed, (groups, seats, school_count, has_limits, seconds, expected) in enumerate([
    ([5], 6, 1, False, 3, (5, 20)),
    ([5], 6, 3, False, 3, (5, 21)),
    ([3, 2], 6, 4, False, 3, (5, 24)),
    ([2, 1, 1, 1], 3, 4, True, 3, (1, 14)),
    ([1] * 12, 4, 6, False, 15, (12, 41)),
    ([3, 3, 2, 2, 1, 1], 6, 4, False, 35, (12, 45)),
    ([2, 2] + [1] * 8, 4, 4, True, 20, (1, 20)),
    ([12], 12, 1, False, 30, (12, 12)),
]):
    page = page_within(seconds, drawn(seed, groups, seats, school_count, has_limits))
    assert outcome(page) == expected, (seed, page)
