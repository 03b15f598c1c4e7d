#!/usr/bin/env python3
"""Runs $PROGRAM on 2,000 children, of whom all but 30 are off. Apart from the line that names them,
the page has to be the one for a file that they were cut out of."""
import json
import os
import random
import subprocess

rng = random.Random(1)
adults = ["Ann", "Bob"]
places = [
    {"name": f"P{n}", "latitude": 52.6 + rng.uniform(-0.03, 0.03), "longitude": rng.uniform(-0.05, 0.05)}
    for n in range(15)
]
school_of = {f"K{n}": rng.choice(places[1:])["name"] for n in range(2000)}
names = list(school_of)
siblings = [names[n:n + 3] for n in range(0, 60, 4)]
going = sorted(rng.sample(names[:60], 30), key=names.index)
off = [name for name in names if name not in going]


def run(listed, options):
    groups = [[name for name in group if name in listed] for group in siblings]
    with open("household.json", "w") as file:
        json.dump({
            "home": "P0", "places": places, "travel_together": [group for group in groups if len(group) > 1],
            "cars": [{"name": car, "seats": [{"name": s, "fits": ["belt"]} for s in "abcd"]} for car in "XY"],
            "adults": [{"name": a, "cars": ["X", "Y"], "free_from": "07:00", "back_by": "10:00"} for a in adults],
            "children": [{
                "name": name, "to": school_of[name], "seat": "belt", "drivers": adults, "ready_at": "07:15",
                "gate_opens": "08:00", "due_by": "08:50", "ride_limit_minutes": 40,
            } for name in listed],
        }, file)

    command = [os.environ["PROGRAM"], "household.json", *options]
    ran = subprocess.run(command, capture_output=True, text=True, timeout=60)
    assert ran.returncode == 1, ran.stderr
    return ran.stdout


missing, rest = run(going, []).split("\n\n", 1)
page = run(names, [word for name in reversed(off) for word in ("--off", name.lower())])
assert page == f"{missing}\n\nOff school today: {', '.join(off[:-1])} and {off[-1]}\n\n{rest}", page
