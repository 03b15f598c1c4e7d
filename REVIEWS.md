# Reviews

## 2027-01-09, at d4df371
Two bugs, both in what the page says. No printed run broke a rule, and nothing panicked.

### What I tried
- 36,000 generated households of 2 to 7 children, with siblings, limits on time alone, `--off`, timed
  shortcuts, few rounds, and mornings at either end of the day. A separate checker, which isn't
  committed, followed each printed run and worked out the time alone and the old plan's driving, ride
  times and seats.
- 6,000 more, each again with its lists shuffled and three times the rounds. The number of children
  taken and the driving never changed.
- 1,140 households of 5 to 12 children with limits, some with all day or up to seven siblings. The
  slowest took 21 seconds. I didn't try more than twelve children.
- `--off` with empty, padded, accented and non-Latin names, an adult's name, and everyone.
- Files that are cut short, doubled, empty, linked or piped, or that have a field twice or a byte order
  mark. The page as its own input, and a full disk.

### Bug 1: siblings are told that they "could go separately" when they can't
```json
{"home": "Home",
 "places": [{"name": "Home", "latitude": 52.600, "longitude": -1.150},
            {"name": "Oakfield", "latitude": 52.628, "longitude": -1.118},
            {"name": "Riverside", "latitude": 52.575, "longitude": -1.205}],
 "cars": [{"name": "the car", "seats": [{"name": "left", "fits": ["belt"]}, {"name": "right", "fits": ["belt"]}]}],
 "adults": [{"name": "Dan", "cars": ["the car"], "free_from": "07:15", "back_by": "09:30"}],
 "children": [
   {"name": "Mia", "to": "Oakfield", "seat": "belt", "drivers": ["Dan"],
    "ready_at": "07:30", "gate_opens": "08:30", "due_by": "08:40", "ride_limit_minutes": 30},
   {"name": "Leo", "to": "Riverside", "seat": "belt", "drivers": ["Dan"],
    "ready_at": "07:30", "gate_opens": "08:30", "due_by": "08:40", "ride_limit_minutes": 30}],
 "travel_together": [["Mia", "Leo"]]}
```
**The right answer** is a reason that doesn't promise both a ride if they're parted. Dan is the only
driver, and can't reach both schools between 08:30 and 08:40, so only one can go. NOTES.md's rule 9 says
that each reason is true.

**The program** says of each child:

    Mia and Leo could go separately, but no run was found that takes them together.

A family that takes the hint and removes `travel_together` is then told "Leo has no ride". The words
are true only if they're read as "either could go if the other didn't".

### Bug 2: the old plan is blamed for a seat when one child gets out as another gets in
```json
{"home": "Home",
 "places": [{"name": "Home", "latitude": 52.600, "longitude": -1.150},
            {"name": "Nursery", "latitude": 52.620, "longitude": -1.131},
            {"name": "School", "latitude": 52.628, "longitude": -1.118}],
 "cars": [{"name": "the car", "seats": [{"name": "front", "fits": ["belt"]}, {"name": "rear", "fits": ["booster"]}]}],
 "adults": [{"name": "Dan", "cars": ["the car"], "free_from": "07:15", "back_by": "09:30"}],
 "children": [
   {"name": "Leo", "to": "Nursery", "seat": "booster", "drivers": ["Dan"],
    "ready_at": "07:30", "gate_opens": "08:00", "due_by": "09:00", "ride_limit_minutes": 30},
   {"name": "Mia", "from": "Nursery", "to": "School", "seat": "booster", "drivers": ["Dan"],
    "ready_at": "07:30", "gate_opens": "08:00", "due_by": "09:00", "ride_limit_minutes": 30}]}
```
**The right answer** is that the old plan has no fault. Its run is the same as the new one, to the
minute: at 08:00 Leo gets out of the booster at the nursery, and Mia gets into it. Rule 9 says that each
fault of the old plan's is true.

**The program** prints that run as its own, and then ends:

    The old plan breaks rules that the new one keeps
      Not every child in the car has a suitable seat.

With Mia listed before Leo, the runs and figures are the same and the fault is gone. My checker disagreed
with this line in 226 of the 36,000 households. I looked at 20, and each was a false fault of this kind.

### For the owner to decide
README.md or NOTES.md allows each of these, but they could hurt. The places are those of
examples/family.json.

1. **"Never" can be printed for a child who's left with nobody.** Make Dan `back_by` 08:00 and Ruth
   `free_from` 08:20, give Leo a limit of 0, and run `--off Leo`. The page says "Leo: never", though
   neither adult is in from 08:00 to 08:20. Minutes outside everyone's hours aren't counted, and the page
   doesn't say so. A child who's off stays after the last `back_by`, too. Should it warn?
2. **A child who's off isn't minded unless their ride starts at home.** Make Leo's ride go from the
   nursery to Home, with a limit of 0, and run `--off Leo`. Both adults are out from 08:23 to 08:47, and
   the page says "Leo: never". If he's ill in bed at home, he's alone. Should the page say that he was
   taken to be elsewhere?
3. **An adult waits on the road for an hour while a child is alone.** Dan is the only adult. Mia is due
   at Oakfield from 07:40 to 07:45, Jo goes from the nursery to Oakfield at 09:00, and Kai is off. With
   Kai's limit at 120, Dan stays out from 07:30 to 09:18, and Kai is alone for 108 minutes. At 60, Jo is
   NOT ARRANGED. Going home in between would take both, and leave Kai for 51. Should a run be allowed
   to call at home just to mind a child?
4. **A car isn't handed over.** Dan is free until 08:00 and Ruth from then, and they share one car. Dan
   is home at 07:54, but Kai, whom only Ruth may drive, gets no ride for 08:40. The reason given, "could
   go if others stayed behind", doesn't point to the car.
