#!/usr/bin/env python3
"""Runs $PROGRAM on twelve children with loose times, whose limits on time alone hold the plan back.
It has to finish within a minute, and its page is held against the file that it was given."""
import json
import os
import random
import re
import subprocess

rng = random.Random(1)
hours = {"Ann": range(420, 620), "Bob": range(450, 530)}
places = [
    {"name": f"P{n}", "latitude": 52.6 + rng.uniform(-0.02, 0.02), "longitude": rng.uniform(-0.03, 0.03)}
    for n in range(9)
]


def clock(minute):
    return f"{minute // 60:02}:{minute % 60:02}"


def make_child(n):
    opens, school = rng.randrange(460, 530), rng.choice(places[1:])["name"]
    return {
        "name": f"K{n}", "from": school if n > 9 else "P0", "to": "P0" if n > 9 else school,
        "seat": "belt" if n else "cot", "drivers": list(hours), "ready_at": "07:10", "gate_opens": clock(opens),
        "due_by": clock(opens + 60), "ride_limit_minutes": 40, "home_alone_minutes": rng.choice([0, 10, 20]) if n else 25,
    }


children = [make_child(n) for n in range(12)]
with open("twelve.json", "w") as file:
    json.dump({
        "home": "P0", "places": places, "children": children,
        "cars": [{"name": car, "seats": [{"name": s, "fits": ["belt"]} for s in "abc"]} for car in "XY"],
        "adults": [
            {"name": name, "cars": ["X", "Y"], "free_from": clock(free.start), "back_by": clock(free.stop)}
            for name, free in hours.items()
        ],
    }, file)

ran = subprocess.run([os.environ["PROGRAM"], "twelve.json"], capture_output=True, text=True, timeout=60)
assert ran.returncode == 1, ran.stderr
assert "With another adult at home, 11 children could go" in ran.stdout, ran.stdout

is_in, time_of = {name: set(free) for name, free in hours.items()}, {}
for line in ran.stdout.splitlines():
    if heading := re.match(r"(\w+), in ", line):
        driver, last = heading[1], None
    if stop := re.match(r"  (\d\d):(\d\d)  (\w+)", line):
        now, here = int(stop[1]) * 60 + int(stop[2]), stop[3]
        if last and (last[1], here) != ("P0", "P0"):
            is_in[driver] -= set(range(last[0], now))
        last = (now, here)
    if job := re.search(r"(Pick up|Drop off) \w+", line):
        time_of[job[0]] = now

unminded = set().union(*hours.values()) - set().union(*is_in.values())
for child in children:
    name, limit = child["name"], child["home_alone_minutes"]
    if child["from"] == "P0":
        alone = sum(minute < time_of.get(f"Pick up {name}", 1440) for minute in unminded)
    else:
        alone = sum(minute >= time_of.get(f"Drop off {name}", 1440) for minute in unminded)
    assert alone <= limit, name
    assert re.search(f"  {name}: " + (f"{alone} minutes? of the {limit} " if alone else "never"), ran.stdout), name

assert len(time_of) > 2 * 6, "more than one load for each car should fit"
