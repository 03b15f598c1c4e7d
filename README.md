# The Morning School Runs
Plans a foster family's pickups and drop-offs across two cars. It prints each adult's run, names any
ride that can't be arranged and says why, and compares driving and ride times with the old plan.

The family's old Python module still times the drives. Its cheapest insertion is now only used for
the comparison: the command instead takes related rides out and replans them together, over and
over, minding car seats, approved drivers, siblings, each child's ride limit and who is left at home.
The real module wasn't supplied, so legacy/school_runs.py stands in for it (see NOTES.md).

## Running it
Building needs Python 3.11 or later and a C compiler. Keep the folder main.foreign beside the program.

    stet build
    tmp/main examples/family.json

```text
Dan, in the hatchback: 57 minutes of driving
  07:44  Home               Pick up Kai (seat: front)
  08:00  Northgate High     Drop off Kai
  08:16  Home               Pick up Jordan (seat: front)
                            Pick up Amara (seat: rear left)
  08:33  Riverside Academy  Drop off Jordan
  08:41  St Anne's Primary  Drop off Amara
  08:51  Home               Back home

Ruth, in the estate: 21 minutes of driving
  08:20  Home                   Pick up Mia (seat: rear right)
                                Pick up Leo (seat: rear left)
  08:29  Little Acorns Nursery  Drop off Leo
  08:35  Oakfield Primary       Drop off Mia
  08:47  Home                   Back home

Compared with the old plan, in minutes
                 Old  New  Change  Limit
  Driving         87   78      -9
  Mia's ride      44   15     -29     25
  Leo's ride      38    9     -29     20
  Jordan's ride   17   17       0     40
  Amara's ride    35   25     -10     30
  Kai's ride      16   16       0     35
  All rides      150   82     -68

The old plan breaks rules that the new one keeps
  Dan isn't approved to drive Mia.
  Mia rides for 44 minutes, and the limit is 25.
  Leo rides for 38 minutes, and the limit is 20.
  Amara rides for 35 minutes, and the limit is 30.
```
It exits with 0 if every ride that's needed was arranged, 1 if some weren't, 2 for a mistake in the file
or the command line, and 3 if the Python module raised an error or the output was lost. If that module
can't be loaded the code is 2, and if it crashes or returns a number of the wrong kind, it's a panic, 101.

`--rounds 20000` searches ten times as long as usual. These times are for up to six adults who may all
drive, and two are much quicker. Five children take a moment, and twelve usually a few seconds, or ten
if most are siblings. Twelve siblings who all go from home to one school, in one load, take a moment
too. It's slower when there are many equally good ways to go: a group of eight or more siblings at
several schools can take a minute or more, and a hundred children with loose times take minutes. So can
thirty in two 16-seaters with four sorts of seat. Lower `--rounds` for those. Where a limit on time
alone changes who goes with whom, there's a second search: five children still take a second or two at
most, and twelve usually up to ten seconds, or half a minute if they have all day.

## Off school today
When a child is ill or their school is shut, leave the file as it is, and name them with `--off NAME`:

    tmp/main examples/family.json --off Kai --off mia

Give it once for each child, before or after the file, in any capitals. A name that isn't a child's in
the file is a mistake, and nothing is planned. The whole file is still checked. After any NOT ARRANGED
section, the page begins:

```text
Off school today: Mia and Kai
```
They have no ride in the new plan or the old, and no row in the comparison. The rest of their siblings
still go, and still travel together.

**Their `home_alone_minutes` still counts.** A child who's off is at home all morning if their ride
would have started there, so a trip may wait for the other adult, or another child's ride may not be
arranged. One whose ride starts somewhere else isn't counted as at home.

## The household file
Copy [examples/family.json](examples/family.json) and change it. Times are on the 24-hour clock.

| Field | What it holds |
|-|-|
| `home` | The place where every run starts and ends |
| `places` | Each place's `name`, `latitude` and `longitude` |
| `timed_drives` | Optional. Drives that you've timed: `from`, `to` and `minutes`. The others are estimated from straight lines at town speed, so time any that cross a river or a busy junction, between schools as well as from home |
| `stop_minutes` | Optional. The time to get going after each stop, which is 2 unless you say |
| `cars` | One or two, each with a `name` and `seats`. A seat has a `name`, and `fits` lists what it can serve as, in your own words. To keep small children out of the front, give that seat a word of its own, and add it to the other seats that an older child may use |
| `adults` | Each one's `name`, the `cars` that they may drive with the usual one first, `free_from` and `back_by` |
| `children` | Each one's `name`, `to`, `from` if it isn't home, the `seat` that they need, their approved `drivers`, `ready_at`, `gate_opens`, `due_by` and `ride_limit_minutes`. Optionally, `home_alone_minutes` |
| `travel_together` | Optional. Groups of two or more siblings, as in `[["Mia", "Leo"]]` |

## At home with no adult
Give a child `home_alone_minutes`, a whole number from 0 to 1440, to limit the minutes **in total**
that they're at home with no adult. Without it, that child has no limit.

- A child who starts at home is there until their pickup, or all morning if they're off or have no
  ride. One whose ride ends at home is there from their drop-off. Children never mind each other.
- An adult is in from `free_from` to `back_by`, except while their run takes them out. To add someone
  who only stays in, list them as an adult with `"cars": []`.
- **Minutes outside every adult's hours aren't counted.** If you're both free from 07:15 to 09:30,
  the plan says nothing about who is at home before or after that. A gap between one adult's hours and
  the next's isn't counted either, but it's listed for each child with a limit who's at home in it.

The limits come before taking more children. A child may leave on an earlier trip, or a trip may wait
for the other adult, but only as long as a limit needs. An adult with an empty car waits at home, and
the run shows `Back home` and `Set off` for that. After the runs, the page lists each child who has a
limit:

```text
At home with no adult
  Leo: never
  Jordan: 59 minutes of the 60 allowed (07:57 to 08:36, 08:45 to 09:05)
  Kai: 0 minutes of the 10 allowed
    Also alone between the adults' hours, which isn't counted: 09:10 to 09:20
```
Siblings whose own limits stop them, even with nobody else riding, are told that no run was found
"within their limits on time alone". If more children could go with the limits ignored, NOT ARRANGED
ends with a line such as "With another adult at home, 2 children could go instead of 1." The limits that
the old plan breaks are listed with its other faults. [examples/home_alone/](examples/home_alone) has
some files and their pages.

## Drives to time
If a drive that you timed is more than 5 minutes above its estimate, other estimates may be too
hopeful as well. The file can't tell a river from a bad junction, so the plan stays as it is. Before
the runs, the page lists each of their drives that you haven't timed in either direction:

```text
TIME THESE DRIVES
  You timed Home to Riverside at 19 minutes, and its estimate is 13.
  These drives are only estimated, so they may take longer too:
    Home to St Anne's: 8 minutes
    St Anne's to Riverside: 6 minutes
```
Add their times to `timed_drives` and run it again. The plan may then change, and ask for others. The
section doesn't affect the exit code.

## Limits
- With no slow timed drive nothing is said, and an estimate may still be wrong.
- A car isn't handed over during the morning. An adult keeps one car, and a car one adult, so a child
  can be left out while a car stands at home.
- The old plan's late arrivals aren't listed.
- An adult counts as in between two stops at home even if children are waiting in the car. That wait
  counts toward those children's ride limits, and not their time alone.

## What's proved, checked and tested
All of this takes the drive times and estimates as true. It's only tested that those reach the planner
as Python gave them, and that they include the drives that you timed. No proof says that the command
can't panic or take too long.

Time at home with no adult is counted as [described above](#at-home-with-no-adult). So nothing here
covers the minutes before the first adult's hours or after the last's, or a child with no ride who
doesn't start at home, even where the page says "never". No limit covers a gap between the adults' hours.

### Checked on every run
The search isn't proved. Its plan is checked before it's printed, and the command stops with a panic
if a check fails. It's **proved** that the checks can't be skipped, and that they accept exactly the
plans that keep these rules (src/plan.stet, src/home_alone.stet, src/spare_room.stet):
- A child with a ride is picked up before being dropped off, at the right places, on one run, by an
  approved driver.
- They have one suitable seat throughout, and nobody else is in it during their ride.
- A child who's off has no ride.
- No ride is over its child's limit.
- Siblings who travel together all go or all stay, apart from any who are off. They share a run and at
  least one drive on it, and get in or out at one visit wherever they share a place.
- Nobody is picked up before they're ready, or dropped off before the gate opens or after they're
  due. Each adult has one run at most, in a car of their own that they may drive, from home to home
  within their hours, with time for each drive.
- No child, with a ride, without one or off, is at home with no adult for longer than their limit.
- A child who needs a ride, and travels without siblings, isn't left out if:
  - a run already makes their journey with a suitable seat free,
  - an adult and a car with no run could take them straight there, or
  - they start at home, and a driver is back from their run in time to take them straight there.

  This doesn't cover rides that need a detour. If any child has a limit on time alone, it covers only
  rides that keep every limit without moving another stop, and that don't sit through a wait at home.

### Proved
- **Reading** (src/household_file.stet). If a file is accepted, the plan is for the household that
  it describes: each child's drivers, seat, limits, places, times and siblings, and the cars, adults
  and timed drives. A name that refers to a place, car, adult or child matches exactly one, and each
  group has at least two different children. The proof starts from the fields that the JSON library
  decoded. Refusing any other repeated name, as for two seats in one car, is only tested.
- **Who's off** (src/off_school.stet, src/report.stet, src/main.stet). Just the children named by
  `--off` are off. They leave their group of siblings, and nothing else about the household changes.
  The page has the line "Off school today" with each of their names, and begins with it unless a ride
  is missing. That they have no ride in the old plan is checked on every run.
- **Missing rides are named** (src/report.stet, src/main.stet). If a child who isn't off has no ride,
  the page begins NOT ARRANGED, and has their name and where the ride is from and to.
  Unless something fails, the exit code is 1 if such a ride is missing, and 0 if none is.
- **Drives to time are named** (src/slow_drives.stet, src/report.stet, src/main.stet). If a timed
  drive is slow, the page names every drive of the new runs that was timed in neither direction. The
  list that it's printed from has no others, and no pair of places twice. The drive that's chosen for
  "You timed" is the one furthest above its estimate, or the first that ties.
- **The reason for a missing ride** (src/obstacles.stet). These reasons are true when they're chosen:
  - There's no driver, no seat, or no one driver for all the siblings. No plan could take the child.
  - Going straight there is too long or too late, or fits nobody's hours.
  - A sibling couldn't be driven straight there, even alone.

  "Could go if others stayed behind" and "No run was found" rest on the search, and are only tested.
- **The time alone** (src/home_alone.stet, src/report.stet). The total and the stretches that are
  worked out for a child are exactly their minutes at home with no adult, in order, with those that
  touch joined. So are their stretches in gaps between the adults' hours. A child is found to be never
  alone just if an adult is in whenever they're at home, gaps included. Printing all that is only tested.
- **The totals** (src/comparison.stet). The new plan's driving is the sum of its drives, each ride
  is its drop-off's time less its pickup's, and "All rides" adds up just the children in both plans.
- **The old plan's long rides and wrong drivers** (src/old_plan.stet) are all found, with no false
  ones, given each old ride's driver and minutes. Working those out is only tested.

### Only tested
- **The printed page,** apart from the naming of missing rides, those who are off and drives to time.
  For generated files, a test follows the printed runs as a driver would, and holds them to the safety
  and time rules above. Others check the words of each reason, that only missing rides are listed, and
  each figure in the table.
- **The rest of `--off`:** that a wrong name stops the command with an error, how the names are joined,
  the line's place after NOT ARRANGED, and that a child who's off is neither under NOT ARRANGED nor in
  the table. For generated files, if those who are off have no limit on time alone, a test checks that
  the rest of the page is the one for a file that they were cut out of.
- **The rest of TIME THESE DRIVES:** its place, words, order and minutes, that it prints no other
  drives, and that it changes nothing else. For generated files, a test works the section out from
  the printed runs.
- **The rest of "At home with no adult":** for generated files, a test works the section out from the
  printed runs, holds them to the limits, and checks each `Back home` and `Set off`. Others check the
  line about another adult, and the limits that the old plan breaks.
- **That a trip is put off only as far as a limit needs,** and that times within the limits are found
  whenever some runs have any. Both are tested against trying every minute for every stop, in short
  mornings.
- **That a good file is accepted,** and that a mistake in one is named.
- **That nobody else is left out who would simply fit.** The search is built to find any place in a
  spare car or a finished run. For siblings it gives up after 50,000 steps, which is always enough
  for two on a run with up to five others, for three with one other, and in a spare car for five, or
  seven who start at one place. Beyond that it may miss one. One test tries every place for small
  groups, in households of up to 14 children. Another has it find a place that's known to exist, for
  up to eight siblings with four others. With limits on time alone, a test tries every place and time
  for one child or two siblings, in households of up to six. The search may then also have to try
  each order of siblings at home, so the sizes above aren't promised for a run that has a child aboard
  when it calls there.
- **Which reason is given,** against trying every order of stops, in 600 households, and every time too
  in 600 with limits on time alone. In 1,200, whoever "could go" has a plan that takes them.
- **The old plan's driving, ride times, seats and split siblings,** against a model, for the
  stand-in's plans and for random ones. Runs that pass the new plan's check are found to have no fault.
  Its times aren't checked against gates or adults' hours when the command runs, so a late arrival
  wouldn't be listed.
- **The Python module.**
- **That the search's shortcuts lose nothing.** In thousands of runs, no place for a child that's ruled
  out would have worked. Remembering runs, and stopping at a plan that can't be beaten, are tested
  against not doing so. A script times mornings of five to twelve children with six adults.
- **How good the plan is.** In 170 small households the search takes as many children, with as
  little driving, as trying every possible plan does. It isn't certain to, so "no plan was found"
  doesn't mean that none exists. With groups of up to eight siblings who could go by themselves, a
  test checks that the plan takes at least that many children. With limits on time alone, the search
  does as well as trying every plan at every time in 200 more small households, and in 200 with
  children who are off.
