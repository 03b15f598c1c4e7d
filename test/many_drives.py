#!/usr/bin/env python3
"""Runs $PROGRAM on 300 places with 20,000 timed drives, and holds the drives that it asks to have
timed against the runs that it prints."""
import itertools
import json
import os
import random
import re
import subprocess

rng = random.Random(1)
names = [f"P{n}" for n in range(300)]
pairs = rng.sample(list(itertools.permutations(names, 2)), 20_000)
timed = [{"from": start, "to": end, "minutes": rng.randrange(5, 30)} for start, end in pairs]
timed[-1]["minutes"] = 1440
seats = [{"name": f"s{n}", "fits": ["belt"]} for n in range(6)]
with open("many.json", "w") as file:
    json.dump({
        "home": "P0", "timed_drives": timed,
        "places": [{"name": name, "latitude": rng.uniform(0, 0.05), "longitude": rng.uniform(0, 0.05)} for name in names],
        "cars": [{"name": car, "seats": seats} for car in "XY"],
        "adults": [{"name": a, "cars": ["X", "Y"], "free_from": "07:00", "back_by": "10:00"} for a in ["Ann", "Bob"]],
        "children": [
            {"name": f"K{n}", "to": school, "seat": "belt", "drivers": ["Ann", "Bob"], "ready_at": "07:15",
             "gate_opens": "07:45", "due_by": "09:00", "ride_limit_minutes": 40}
            for n, school in enumerate(names[1:21])
        ],
    }, file)

ran = subprocess.run([os.environ["PROGRAM"], "many.json", "--rounds", "50"], capture_output=True, text=True)
assert ran.returncode == 0, ran.stderr
assert ran.stdout.startswith("TIME THESE DRIVES\n  You timed {from} to {to} at 1,440 minutes".format(**timed[-1]))

# Each run starts and ends at home, so the runs can be followed as one.
stops = re.findall(r"^  \d\d:\d\d  (\w+)", ran.stdout, re.MULTILINE)
known, expected = {frozenset(pair) for pair in pairs}, []
for start, end in zip(stops, stops[1:]):
    if start != end and frozenset((start, end)) not in known:
        known.add(frozenset((start, end)))
        expected.append((start, end))

assert re.findall(r"^    (\w+) to (\w+): ", ran.stdout, re.MULTILINE) == expected
