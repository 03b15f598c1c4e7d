#!/usr/bin/env python3
"""Runs $PROGRAM on far more children than two cars can take, and holds the page that it prints
against the file that it was given. That covers reading and printing, which the proofs don't."""
import json
import os
import random
import re
import subprocess

rng = random.Random(1)
adults = ["Ann", "Bob", "Cy"]
seats = {f"s{n}": fits for n, fits in enumerate([["belt"], ["booster", "belt"], ["toddler", "booster"]] * 2)}
places = [
    {"name": f"P{n}", "latitude": 52.6 + rng.uniform(-0.03, 0.03), "longitude": rng.uniform(-0.05, 0.05)}
    for n in range(15)
]


def clock(minute):
    return f"{minute // 60:02}:{minute % 60:02}"


def make_child(name):
    opens = rng.randrange(450, 530)
    return {
        "name": name, "to": rng.choice(places[1:])["name"], "seat": rng.choice(["belt", "booster", "toddler"]),
        "drivers": rng.sample(adults, 2), "ready_at": "07:15", "gate_opens": clock(opens),
        "due_by": clock(opens + 30), "ride_limit_minutes": rng.randrange(20, 50),
    }


children = {f"K{n}": make_child(f"K{n}") for n in range(40)}
siblings = [[f"K{n}", f"K{n + 1}"] for n in range(0, 40, 4)]
with open("crowded.json", "w") as file:
    json.dump({
        "home": "P0", "places": places, "children": list(children.values()), "travel_together": siblings,
        "cars": [{"name": car, "seats": [{"name": s, "fits": fits} for s, fits in seats.items()]} for car in "XY"],
        "adults": [{"name": a, "cars": ["X", "Y"], "free_from": "07:00", "back_by": "10:00"} for a in adults],
    }, file)

ran = subprocess.run([os.environ["PROGRAM"], "crowded.json"], capture_output=True, text=True)
assert ran.returncode == 1, ran.stderr

driver_of, aboard = {}, {}
for line in ran.stdout.splitlines():
    if heading := re.match(r"(\w+), in ", line):
        assert not aboard
        driver = heading[1]
    if stop := re.match(r"  (\d\d):(\d\d)  (\w+)", line):
        now, here = int(stop[1]) * 60 + int(stop[2]), stop[3]
    if pickup := re.search(r"Pick up (\w+) \(seat: (\w+)\)", line):
        child, seat = children[pickup[1]], pickup[2]
        assert child["name"] not in driver_of and here == "P0" and clock(now) >= child["ready_at"], line
        assert driver in child["drivers"] and child["seat"] in seats[seat], line
        assert all(seat != taken for taken, _ in aboard.values()), line
        driver_of[child["name"]], aboard[child["name"]] = driver, (seat, now)
    if drop_off := re.search(r"Drop off (\w+)", line):
        child, minutes = children[drop_off[1]], now - aboard.pop(drop_off[1])[1]
        assert here == child["to"] and child["gate_opens"] <= clock(now) <= child["due_by"], line
        assert minutes <= child["ride_limit_minutes"], line
        assert re.search(rf"{child['name']}'s ride +(\d+|no ride) +{minutes} ", ran.stdout), line

unarranged = re.findall(r"(\w+) has no ride", ran.stdout)
assert not aboard and sorted([*driver_of, *unarranged]) == sorted(children)
assert all(driver_of.get(first) == driver_of.get(second) for first, second in siblings)
assert len(driver_of) > 2 * len(seats), "more than one load for each car should fit"
