#!/usr/bin/env python3
"""Runs $PROGRAM on 300 places with 20,000 timed drives, and holds the drives that it asks to have
timed against the runs that it prints."""
import itertools
import random
import re

from helpers import belts, driver, read_runs, run, scattered_places, two_cars

rng = random.Random(1)
names = [f"P{n}" for n in range(300)]
pairs = rng.sample(list(itertools.permutations(names, 2)), 20_000)
timed = [{"from": start, "to": end, "minutes": rng.randrange(5, 30)} for start, end in pairs]
timed[-1]["minutes"] = 1440
page = run({
    "home": "P0", "timed_drives": timed, "places": scattered_places(rng, len(names), (0, 0.05), (0, 0.05)),
    "cars": two_cars(belts(6)), "adults": [driver("Ann"), driver("Bob")],
    "children": [
        {"name": f"K{n}", "to": school, "seat": "belt", "drivers": ["Ann", "Bob"], "ready_at": "07:15",
         "gate_opens": "07:45", "due_by": "09:00", "ride_limit_minutes": 40}
        for n, school in enumerate(names[1:21])
    ],
}, "--rounds", "50", exit_codes=[0])
assert page.startswith("TIME THESE DRIVES\n  You timed {from} to {to} at 1,440 minutes".format(**timed[-1]))

# Each run starts and ends at home, so the runs can be followed as one.
stops = [row.place for rows in read_runs(page).values() for row in rows]
known, expected = {frozenset(pair) for pair in pairs}, []
for start, end in zip(stops, stops[1:]):
    if start != end and frozenset((start, end)) not in known:
        known.add(frozenset((start, end)))
        expected.append((start, end))

assert re.findall(r"^    (\w+) to (\w+): ", page, re.MULTILINE) == expected
