# Reviews

## 2027-01-09, at d4df371
Two bugs, both in what the page says. No printed run broke a rule, and nothing panicked.

### What I tried
- 36,000 generated households of 2 to 7 children, with siblings, limits on time alone, `--off`, timed
  shortcuts, few rounds, and mornings at either end of the day. A separate checker, which isn't
  committed, followed each printed run and worked out the time alone and the old plan's driving, ride
  times and seats.
- 6,000 more, each again with its lists shuffled and three times the rounds. The number of children
  taken and the driving never changed.
- 1,140 households of 5 to 12 children with limits, some with all day or up to seven siblings. The
  slowest took 21 seconds. I didn't try more than twelve children.
- `--off` with empty, padded, accented and non-Latin names, an adult's name, and everyone.
- Files that are cut short, doubled, empty, linked or piped, or that have a field twice or a byte order
  mark. The page as its own input, and a full disk.

### Bug 1: siblings are told that they "could go separately" when they can't
```json
{"home": "Home",
 "places": [{"name": "Home", "latitude": 52.600, "longitude": -1.150},
            {"name": "Oakfield", "latitude": 52.628, "longitude": -1.118},
            {"name": "Riverside", "latitude": 52.575, "longitude": -1.205}],
 "cars": [{"name": "the car", "seats": [{"name": "left", "fits": ["belt"]}, {"name": "right", "fits": ["belt"]}]}],
 "adults": [{"name": "Dan", "cars": ["the car"], "free_from": "07:15", "back_by": "09:30"}],
 "children": [
   {"name": "Mia", "to": "Oakfield", "seat": "belt", "drivers": ["Dan"],
    "ready_at": "07:30", "gate_opens": "08:30", "due_by": "08:40", "ride_limit_minutes": 30},
   {"name": "Leo", "to": "Riverside", "seat": "belt", "drivers": ["Dan"],
    "ready_at": "07:30", "gate_opens": "08:30", "due_by": "08:40", "ride_limit_minutes": 30}],
 "travel_together": [["Mia", "Leo"]]}
```
**The right answer** is a reason that doesn't promise both a ride if they're parted. Dan is the only
driver, and can't reach both schools between 08:30 and 08:40, so only one can go. NOTES.md's rule 9 says
that each reason is true.

**The program** says of each child:

    Mia and Leo could go separately, but no run was found that takes them together.

A family that takes the hint and removes `travel_together` is then told "Leo has no ride". The words
are true only if they're read as "either could go if the other didn't".

### Bug 2: the old plan is blamed for a seat when one child gets out as another gets in
```json
{"home": "Home",
 "places": [{"name": "Home", "latitude": 52.600, "longitude": -1.150},
            {"name": "Nursery", "latitude": 52.620, "longitude": -1.131},
            {"name": "School", "latitude": 52.628, "longitude": -1.118}],
 "cars": [{"name": "the car", "seats": [{"name": "front", "fits": ["belt"]}, {"name": "rear", "fits": ["booster"]}]}],
 "adults": [{"name": "Dan", "cars": ["the car"], "free_from": "07:15", "back_by": "09:30"}],
 "children": [
   {"name": "Leo", "to": "Nursery", "seat": "booster", "drivers": ["Dan"],
    "ready_at": "07:30", "gate_opens": "08:00", "due_by": "09:00", "ride_limit_minutes": 30},
   {"name": "Mia", "from": "Nursery", "to": "School", "seat": "booster", "drivers": ["Dan"],
    "ready_at": "07:30", "gate_opens": "08:00", "due_by": "09:00", "ride_limit_minutes": 30}]}
```
**The right answer** is that the old plan has no fault. Its run is the same as the new one, to the
minute: at 08:00 Leo gets out of the booster at the nursery, and Mia gets into it. Rule 9 says that each
fault of the old plan's is true.

**The program** prints that run as its own, and then ends:

    The old plan breaks rules that the new one keeps
      Not every child in the car has a suitable seat.

With Mia listed before Leo, the runs and figures are the same and the fault is gone. My checker disagreed
with this line in 226 of the 36,000 households. I looked at 20, and each was a false fault of this kind.

### For the owner to decide
README.md or NOTES.md allows each of these, but they could hurt. The places are those of
examples/family.json.

1. **"Never" can be printed for a child who's left with nobody.** Make Dan `back_by` 08:00 and Ruth
   `free_from` 08:20, give Leo a limit of 0, and run `--off Leo`. The page says "Leo: never", though
   neither adult is in from 08:00 to 08:20. Minutes outside everyone's hours aren't counted, and the page
   doesn't say so. A child who's off stays after the last `back_by`, too. Should it warn?
2. **A child who's off isn't minded unless their ride starts at home.** Make Leo's ride go from the
   nursery to Home, with a limit of 0, and run `--off Leo`. Both adults are out from 08:23 to 08:47, and
   the page says "Leo: never". If he's ill in bed at home, he's alone. Should the page say that he was
   taken to be elsewhere?
3. **An adult waits on the road for an hour while a child is alone.** Dan is the only adult. Mia is due
   at Oakfield from 07:40 to 07:45, Jo goes from the nursery to Oakfield at 09:00, and Kai is off. With
   Kai's limit at 120, Dan stays out from 07:30 to 09:18, and Kai is alone for 108 minutes. At 60, Jo is
   NOT ARRANGED. Going home in between would take both, and leave Kai for 51. Should a run be allowed
   to call at home just to mind a child?
4. **A car isn't handed over.** Dan is free until 08:00 and Ruth from then, and they share one car. Dan
   is home at 07:54, but Kai, whom only Ruth may drive, gets no ride for 08:40. The reason given, "could
   go if others stayed behind", doesn't point to the car.

## 2027-01-09, a second look, at 1e1da8c
Three bugs, none of them unsafe: a long wait, a false reason and a name that's refused. No printed run
broke a rule, and nothing panicked. The code is the same as in the review above, whose bugs are still open.

### What I tried
- 23,000 generated households of 8 to 24 children, with limits on time alone and 0 to 20 rounds. A
  separate checker, which isn't committed, followed each printed run, and worked out the time alone and
  TIME THESE DRIVES.
- 2,600 households of 5 to 14 children, each built round a plan that's known to work. The program always
  took everyone, with no more driving. In 1,400 others, it never lost to an old plan with no fault.
- 2,000 households, each again with a looser limit, another seat or car to drive, or an adult at home.
  One got worse: of eleven children, nine went instead of ten. README.md allows that.
- 1,800 households against the build from before `--off`. Pages and exit codes were the same, and none
  was noticeably slower. Giving every child a limit of 1440 never moved a pickup or a drop-off.
- 2,500 households for time, with up to six adults, groups of up to eight siblings, or all day.
- Odd names, numbers, positions and encodings. Running the command through a link, from a copy, with no
  environment, beside a stray school_runs.py, with closed streams, and sixteen at once.

### Bug 1: with several approved drivers, an easy morning takes a minute
This prints the file. It has ten children in two groups at one school, two six-seaters and six adults.
```python
import json
h = json.load(open("examples/family.json"))
adults = ["Dan", "Ruth", "Gran", "Grandad", "Jo", "Sam"]
h["cars"] = [{"name": c, "seats": [{"name": s, "fits": ["belt"]} for s in "abcdef"]} for c in "XY"]
h["adults"] = [{"name": a, "cars": ["X", "Y"], "free_from": "07:15", "back_by": "09:30"} for a in adults]
h["children"] = [{"name": n, "to": "Oakfield Primary", "seat": "belt", "drivers": adults, "ready_at": "07:30",
                  "gate_opens": "08:30", "due_by": "08:50", "ride_limit_minutes": 40} for n in "ABCDEFGHIJ"]
h["travel_together"] = [list("ABCDEF"), list("GHIJ")]
print(json.dumps(h))
```
**The right answer** is one group in each car, within seconds. README.md says "Five children take a
moment, and twelve usually a few seconds". It warns of many equally good ways to go, but gives half a
minute for twelve siblings at one school, and doesn't say that adults add to the time.

**The program** prints nothing for 64 seconds on an idle machine. With `--rounds 0` it prints the very
same page in 0.1 seconds, and with only Dan and Ruth it takes 4. Just five children, A to E in one
group, take 25 seconds with these six adults, and about 11 with four.

### Bug 2: siblings "could go if others stayed behind" when there are no others
```json
{"home": "Home",
 "places": [{"name": "Home", "latitude": 52.600, "longitude": -1.150},
            {"name": "Gran's", "latitude": 52.620, "longitude": -1.131},
            {"name": "Riverside", "latitude": 52.575, "longitude": -1.205}],
 "cars": [{"name": "the car", "seats": [{"name": "left", "fits": ["belt"]}, {"name": "right", "fits": ["belt"]}]}],
 "adults": [{"name": "Dan", "cars": ["the car"], "free_from": "07:15", "back_by": "09:30"}],
 "children": [
   {"name": "Leo", "from": "Gran's", "to": "Home", "seat": "belt", "drivers": ["Dan"], "home_alone_minutes": 0,
    "ready_at": "07:30", "gate_opens": "07:30", "due_by": "09:30", "ride_limit_minutes": 20},
   {"name": "Mia", "from": "Gran's", "to": "Riverside", "seat": "belt", "drivers": ["Dan"],
    "ready_at": "07:30", "gate_opens": "08:00", "due_by": "08:50", "ride_limit_minutes": 30}],
 "travel_together": [["Leo", "Mia"]]}
```
**The right answer** is a reason that's true, as NOTES.md's rule 9 asks. Leo can't ride as far as
Riverside, and can't be left at home while Mia is taken there. So it's his own limit that stops them,
and nobody's staying behind would help. Without `travel_together`, both get a ride. NOTES.md does say
that reasons are chosen with the limits ignored, but not that they may then be false.

**The program** says of each child:

    Leo and Mia could go if others stayed behind with an adult, but no plan was found for everyone.

The line after those, "With another adult at home, 2 children could go instead of 0", is true.

### Bug 3: a Turkish name isn't matched in other capitals
In examples/family.json, rename Kai to `İpek`, and run `--off ipek`. Or rename him `Işık`, and run
`--off IŞIK` or `--off ışık`.

**The right answer** is a plan with that child off. TICKET.md and NOTES.md say that names match whatever
their capitals, and these are the names as they're written in small letters or capitals.

**The program** exits with 2, and says "no child is named ipek". It's a small fault, since the error is
plain, and the file's own spelling can be used.

### For the owner to decide
Each starts from examples/family.json.

1. **One child's day off can cost another their ride, with no limits on time alone.** Time Home to
   Riverside Academy at 40 minutes, and open Amara's gate at 08:00. With `--off Kai`, Jordan gets there
   in 18 minutes, by way of Amara's school. Add `--off Amara`, and Jordan is NOT ARRANGED: "Going straight
   there takes 42 minutes, and the limit is 40". The same road is still there, and both adults have time.
   Should a run be allowed to pass a place where nobody gets in or out?
2. **An adult isn't given their usual car, though it stands at home.** List the estate first for Ruth, as
   it is for Dan, and put everyone but Mia off. Dan has no run, and Ruth is sent in the hatchback. README.md
   asks for the usual car first, but doesn't promise it. Should it decide between plans that are equal?
3. **A position that's pasted by mistake gives a plan that can't be kept.** Give Northgate High the
   position of Home. The drive of 14 minutes becomes 1, the exit code is 0, and nothing is said. README.md
   says that an estimate may be wrong. Should two places at one position get a warning?
