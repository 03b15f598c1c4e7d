#!/usr/bin/env python3
"""Runs $PROGRAM on twelve children with loose times, whose limits on time alone hold the plan back.
It has to finish within a minute, and its page is held against the file that it was given."""
import random
import re

from helpers import belts, clock, driver, read_runs, run, scattered_places, two_cars

rng = random.Random(1)
hours = {"Ann": range(420, 620), "Bob": range(450, 530)}
places = scattered_places(rng, 9, (52.58, 52.62), (-0.03, 0.03))


def make_child(n):
    opens, school = rng.randrange(460, 530), rng.choice(places[1:])["name"]
    return {
        "name": f"K{n}", "from": school if n > 9 else "P0", "to": "P0" if n > 9 else school,
        "seat": "belt" if n else "cot", "drivers": list(hours), "ready_at": "07:10", "gate_opens": clock(opens),
        "due_by": clock(opens + 60), "ride_limit_minutes": 40, "home_alone_minutes": rng.choice([0, 10, 20]) if n else 25,
    }


children = [make_child(n) for n in range(12)]
page = run({
    "home": "P0", "places": places, "children": children, "cars": two_cars(belts(3)),
    "adults": [driver(name, clock(free.start), clock(free.stop)) for name, free in hours.items()],
}, exit_codes=[1], seconds=60)
assert "With another adult at home, 11 children could go" in page, page

is_in, time_of = {name: set(free) for name, free in hours.items()}, {}
for adult, rows in read_runs(page).items():
    for last, row in zip(rows, rows[1:]):
        if (last.place, row.place) != ("P0", "P0"):
            is_in[adult] -= set(range(last.time, row.time))
    for row in rows:
        if job := re.match(r"(Pick up|Drop off) \w+", row.job):
            time_of[job[0]] = row.time

unminded = set().union(*hours.values()) - set().union(*is_in.values())
for child in children:
    name, limit = child["name"], child["home_alone_minutes"]
    if child["from"] == "P0":
        alone = sum(minute < time_of.get(f"Pick up {name}", 1440) for minute in unminded)
    else:
        alone = sum(minute >= time_of.get(f"Drop off {name}", 1440) for minute in unminded)
    assert alone <= limit, name
    assert re.search(f"  {name}: " + (f"{alone} minutes? of the {limit} " if alone else "never"), page), name

assert len(time_of) > 2 * 6, "more than one load for each car should fit"
