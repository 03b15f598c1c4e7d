#!/usr/bin/env python3
"""Runs $PROGRAM on 2,000 children, of whom all but 30 are off. Apart from the line that names them,
the page has to be the one for a file that they were cut out of."""
import random

from helpers import belts, driver, run, scattered_places, two_cars

rng = random.Random(1)
adults = ["Ann", "Bob"]
places = scattered_places(rng, 15, (52.57, 52.63), (-0.05, 0.05))
school_of = {f"K{n}": rng.choice(places[1:])["name"] for n in range(2000)}
names = list(school_of)
siblings = [names[n:n + 3] for n in range(0, 60, 4)]
going = sorted(rng.sample(names[:60], 30), key=names.index)
off = [name for name in names if name not in going]


def page_for(listed, options):
    groups = [[name for name in group if name in listed] for group in siblings]
    return run({
        "home": "P0", "places": places, "travel_together": [group for group in groups if len(group) > 1],
        "cars": two_cars(belts(4)), "adults": [driver(name) for name in adults],
        "children": [{
            "name": name, "to": school_of[name], "seat": "belt", "drivers": adults, "ready_at": "07:15",
            "gate_opens": "08:00", "due_by": "08:50", "ride_limit_minutes": 40,
        } for name in listed],
    }, *options, exit_codes=[1], seconds=60)


missing, rest = page_for(going, []).split("\n\n", 1)
page = page_for(names, [word for name in reversed(off) for word in ("--off", name.lower())])
assert page == f"{missing}\n\nOff school today: {', '.join(off[:-1])} and {off[-1]}\n\n{rest}", page
