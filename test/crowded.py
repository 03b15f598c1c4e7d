#!/usr/bin/env python3
"""Runs $PROGRAM on far more children than two cars can take, and holds the page that it prints
against the file that it was given. That covers reading and printing, which the proofs don't."""
import random
import re

from helpers import clock, driver, read_runs, run, scattered_places, two_cars

rng = random.Random(1)
adults = ["Ann", "Bob", "Cy"]
seats = {f"s{n}": fits for n, fits in enumerate([["belt"], ["booster", "belt"], ["toddler", "booster"]] * 2)}
places = scattered_places(rng, 15, (52.57, 52.63), (-0.05, 0.05))


def make_child(name):
    opens = rng.randrange(450, 530)
    return {
        "name": name, "to": rng.choice(places[1:])["name"], "seat": rng.choice(["belt", "booster", "toddler"]),
        "drivers": rng.sample(adults, 2), "ready_at": "07:15", "gate_opens": clock(opens),
        "due_by": clock(opens + 30), "ride_limit_minutes": rng.randrange(20, 50),
    }


children = {f"K{n}": make_child(f"K{n}") for n in range(40)}
siblings = [[f"K{n}", f"K{n + 1}"] for n in range(0, 40, 4)]
page = run({
    "home": "P0", "places": places, "children": list(children.values()), "travel_together": siblings,
    "cars": two_cars(seats), "adults": [driver(name) for name in adults],
}, exit_codes=[1])

driver_of = {}
for adult, rows in read_runs(page).items():
    aboard = {}
    for row in rows:
        if pickup := re.match(r"Pick up (\w+) \(seat: (\w+)\)", row.job):
            child, seat = children[pickup[1]], pickup[2]
            assert child["name"] not in driver_of and row.place == "P0" and clock(row.time) >= child["ready_at"], row
            assert adult in child["drivers"] and child["seat"] in seats[seat], row
            assert all(seat != taken for taken, _ in aboard.values()), row
            driver_of[child["name"]], aboard[child["name"]] = adult, (seat, row.time)
        if drop_off := re.match(r"Drop off (\w+)", row.job):
            child, minutes = children[drop_off[1]], row.time - aboard.pop(drop_off[1])[1]
            assert row.place == child["to"] and child["gate_opens"] <= clock(row.time) <= child["due_by"], row
            assert minutes <= child["ride_limit_minutes"], row
            assert re.search(rf"{child['name']}'s ride +(\d+|no ride) +{minutes} ", page), row
    assert not aboard, adult

unarranged = re.findall(r"(\w+) has no ride", page)
assert sorted([*driver_of, *unarranged]) == sorted(children)
assert all(driver_of.get(first) == driver_of.get(second) for first, second in siblings)
assert len(driver_of) > 2 * len(seats), "more than one load for each car should fit"
