# The Morning School Runs
This command plans a foster family's morning pickups and drop-offs across two cars. You describe your
household in one file, and it prints each adult's run. It minds car seats, approved drivers, siblings
who travel together, how long each child may ride and who is left at home. Within those rules it takes
as many children as it can, and then drives as little as it can. If a ride can't be arranged, it says
which one and why.

It replaces the planner in the family's old Python module, and compares its plan with that planner's.
The old module still works out how long each drive takes.

## Running it
You need Stet, Python 3.11 or later and a C compiler. From this folder, build the program and run it on
the example household:

    stet build
    tmp/main examples/family.json

```text
Dan, in the hatchback: 57 minutes of driving
  07:44  Home               Pick up Kai (seat: front)
  08:00  Northgate High     Drop off Kai
  08:16  Home               Pick up Jordan (seat: front)
                            Pick up Amara (seat: rear left)
  08:33  Riverside Academy  Drop off Jordan
  08:41  St Anne's Primary  Drop off Amara
  08:51  Home               Back home

Ruth, in the estate: 21 minutes of driving
  08:20  Home                   Pick up Mia (seat: rear right)
                                Pick up Leo (seat: rear left)
  08:29  Little Acorns Nursery  Drop off Leo
  08:35  Oakfield Primary       Drop off Mia
  08:47  Home                   Back home

Compared with the old plan, in minutes
                 Old  New  Change  Limit
  Driving         87   78      -9
  Mia's ride      44   15     -29     25
  Leo's ride      38    9     -29     20
  Jordan's ride   17   17       0     40
  Amara's ride    35   25     -10     30
  Kai's ride      16   16       0     35
  All rides      150   82     -68

The old plan breaks rules that the new one keeps
  Dan isn't approved to drive Mia.
  Mia rides for 44 minutes, and the limit is 25.
  Leo rides for 38 minutes, and the limit is 20.
  Amara rides for 35 minutes, and the limit is 30.
```
If you move the program, keep the folder main.foreign beside it. It searches for 2,000 rounds unless
you give another number, so `--rounds 20000` searches ten times as long.

If a child can't be taken, the page begins with NOT ARRANGED, and gives the reason. The exit code is 0
if every ride was arranged, and 1 if some weren't. It's 2 for a mistake in the file or the command
line, or if the Python module can't be loaded. It's 3 if that module raised an error or the output was
lost, and 101 if it crashed or returned a number of the wrong kind.

## The household file
Copy [examples/family.json](examples/family.json) and change it. Times are on the 24-hour clock. Names
and kinds of seat match whatever their capitals.

| Field | What it holds |
|-|-|
| `home` | This names the place where every run starts and ends. |
| `places` | Each place has a `name`, a `latitude` and a `longitude`. |
| `cars` | There are one or two, each with a `name` and `seats`. A seat has a `name`, and `fits` lists what it can serve as, in your own words. |
| `adults` | Each adult has a `name`, the `cars` that they may drive with the usual one first, and their hours, as `free_from` and `back_by`. |
| `children` | Each child has a `name`, the place that they go `to`, the kind of `seat` that they need and their approved `drivers`. Their times are `ready_at`, `gate_opens` and `due_by`, and `ride_limit_minutes` is their longest ride. Add `from` if the ride doesn't start at home, and `home_alone_minutes` to limit their time alone. |
| `travel_together` | You may list groups of two or more siblings who mustn't be split up, as in `[["Mia", "Leo"]]`. |
| `timed_drives` | You may list drives that you've timed, each with `from`, `to` and `minutes`. A time counts for the way back too, unless you timed that as well. |
| `stop_minutes` | This is the time that it takes to get going after each stop. It's 2 unless you give it. |

To keep small children out of the front, give that seat a word of its own in `fits`, and add the word to
the other seats that an older child may use.

### Drives to time
A drive that you haven't timed is estimated from a straight line at town speed. So time any that cross
a river or a busy junction, between schools as well as from home.

A timed drive is slow if it's more than 5 minutes above its estimate, and then other estimates may be
too hopeful as well. The page lists the runs' drives that you haven't timed in either direction, under
TIME THESE DRIVES. Add their times to the file and run it again. The plan may then change, and ask for
others.

### Time at home with no adult
A child's `home_alone_minutes` is a whole number from 0 to 1440. It limits the minutes **in total** that
they're at home with no adult, and the page lists those minutes after the runs.

A child who starts at home is there until their pickup, or all morning if they have no ride. One whose
ride ends at home is there from their drop-off. Children never mind each other. An adult is in from
`free_from` to `back_by`, except while their run takes them out. To add someone who only stays in, list
them as an adult with `"cars": []`.

These limits come before taking more children. A child may leave on an earlier trip, or a trip may wait
for the other adult, but only as long as a limit needs. The page tells you if more children could go
with another adult at home. [examples/home_alone/](examples/home_alone) has some files and their pages.

## When a child is off school
Leave the file as it is, and give `--off NAME` once for each child who's off:

    tmp/main examples/family.json --off Kai --off mia

The page names them, and they have no ride in either plan. The rest of their siblings still travel
together. If a name isn't a child's, nothing is planned.

**Their `home_alone_minutes` still counts.** A child who's off is at home all morning if their ride
would have started there, so a trip may have to wait, or another child's ride may not be arranged.

## Limits
### Time alone
- **A child who's off, and whose ride doesn't start at home, is said to be "never" alone.** They're
  taken to be somewhere else, even if they're really ill in bed. So is such a child whose ride isn't
  arranged.
- **Minutes outside every adult's hours aren't counted.** If you're both free from 07:15 to 09:30, the
  plan says nothing about who is at home before or after that. A gap between one adult's hours and the
  next's isn't counted either, but it's listed for each child with a limit who's at home in it.
- An adult counts as in between two stops at home, even if children are waiting in the car. That wait
  counts toward those children's ride limits, and not their time alone.

### The plan
- The search isn't certain to find the best plan, so "no plan was found" doesn't mean that none exists.
  When someone has to stay behind, a far school tends to lose to a near one.
- The search tries every way to fit two siblings into a run with up to five others, or three with one
  other. In a spare car it does so for five, or for seven who start at one place. It may miss a place
  for more than that, or for fewer if a child has a limit on time alone and the run calls at home with
  someone aboard.
- A car isn't handed over during the morning, so a child can be left out while a car stands at home.
  An adult isn't always given their usual car.
- A run may come home for a second load, but on its way it only calls where a child gets in or out. It
  doesn't come home just to mind a child, or pass another school as a shortcut.
- An estimate may be wrong even when the page doesn't ask you to time it.
- The family's real module wasn't supplied, so legacy/school_runs.py stands in for it. The old plan's
  late arrivals aren't listed among its faults.

### Names
Turkish dotted and dotless i don't match in other capitals, so `--off ipek` doesn't find İpek. Type
such a name as the file has it.

### Running times
These times are for up to six adults who may all drive. It's much quicker with two.
- Five children take a moment. Twelve usually take a few seconds, or ten if most are siblings. Twelve
  siblings who all go from home to one school, in one load, take a moment too.
- Where a limit on time alone changes who goes with whom, five children take a second or two at most.
  Twelve usually take up to ten seconds, or half a minute if they have all day.
- Households with many equally good ways to go are slow, so lower `--rounds` for them. A group of eight
  or more siblings at several schools can take a minute or more. A hundred children with loose times
  take minutes, and so can thirty in two 16-seaters with four sorts of seat.

## What is proved and what is only tested
The proofs take the drive times as true, and count time alone as described above. None of them says
that the command can't panic or take too long.

**Every plan is checked before it's printed,** and the command stops with a panic if it fails. It's
proved that the check can't be skipped, and that it only passes a plan that keeps these rules:
- Each child who rides is picked up before being dropped off, by one approved driver, with a suitable
  seat of their own and within their ride limit.
- The children's times and the adults' hours are kept, and each drive has the time that it needs.
- Siblings who travel together aren't split up, and a child who's off has no ride.
- No child is at home with no adult for longer than their limit.

**It's also proved** that the plan is for the household in the file, once its JSON is decoded, with just
the children off who were named. The page names every missing ride and every child who's off. If a
timed drive is slow, it names every drive of the runs that wasn't timed. The new plan's driving, ride
times and time alone are added up correctly.

**Treat the rest as only tested,** since at most some of its cases are proved. That includes how good the
plan is, that nobody is left out who would fit, the reason for a missing ride, the old plan's figures
and faults, the Python module, and the printing of the runs and figures. The tests follow printed pages
as a driver would, and compare the search with trying every plan in small households.

To run the proofs and the tests, use `stet prove` and `stet test --scripts`. [NOTES.md](NOTES.md) has the
rules that a change must keep.
