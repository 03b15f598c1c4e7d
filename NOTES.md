# Notes

## Open questions about the spec
None.

## Rules that must always hold
1. Each child is picked up before being dropped off, by one driver who is approved for that child.
2. Each child has a suitable seat of their own for the whole ride.
3. No ride is longer than that child's limit, counting every stop and wait on the way.
4. Siblings who travel together are never split up. They all go or all stay, share some of the road
   in one car, and get in or out at one visit wherever they share a place.
5. The times can be kept: nobody is fetched before they're ready, left at a closed gate or late, no
   drive is given less time than it takes, and no adult or car is on two runs.
6. The household that's planned for is the one in the file.
7. Just the children named by `--off` are off. Each is named as off, is given no ride, and isn't in
   their group of siblings that day.
8. Every other child has a ride, or is named under NOT ARRANGED, which comes first. None of them is
   left out whose ride would simply have fitted within every limit, in a spare car or in a run as it
   stands. For siblings, that's as far as the search can try every way (README.md gives the sizes).
9. If the printed runs are followed, no child is at home with no adult for more minutes in total than
   their `home_alone_minutes`, whether they have a ride, have none or are off. The page gives their
   true minutes, and doesn't say "never" of a child who's at home in a gap between the adults' hours.
   No other rule is bent for this.
10. If any timed drive is slow, every drive in the printed runs either has a time that the family
    gave or is listed under TIME THESE DRIVES. That list has no others, and it has no effect on the
    plan, the rest of the page or the exit code.
11. What the page says is true as a parent would read it: each reason, each total, and each fault of
    the old plan's.
12. README.md's running times hold with up to six adults.

## Other rules
### The plan
- Ride times only decide between plans that take as many children and drive equally far.
- The same file, `--rounds` and children who are off always give the same plan.
- A ride lasts from its pickup's time to its drop-off's, so it includes the stop for getting in.
  Driving time leaves out stops and waits.
- Each trip ends as early as it can, which leaves room for traffic. Within that, children are
  picked up as late as they can be. Both give way to a limit on time alone.
- Seats are offered in the order that the file lists them. In either plan, those who get out at one
  place and minute free their seats for those who get in.
- Siblings who could go together are told that they were crowded out, even if one couldn't go alone.

### Time at home with no adult
- An adult is out from a printed stop at home until their next one, if they go elsewhere between. If
  one leaves as another returns, nobody is alone.
- A gap is any time between the earliest `free_from` and the latest `back_by` that's in no adult's
  hours. An adult whose `back_by` equals their `free_from` still counts in finding those two.
- If the plan that's found with the limits ignored can keep them by waiting, it's the one that's used.
  Where either of two trips could wait, the one that would have ended first keeps its time.
- When any child has a limit, an adult with an empty car waits at home if the stop before or after is
  there, and the run shows `Back home` or `Set off` for it.
- When any child has a limit, a child who's crowded out "could go if others stayed behind with an
  adult". Siblings aren't told so if no run is found that takes them with nobody else riding and only
  their own limits counting. Those limits are then the reason. Every other reason ignores the limits.

### Drives to time
- A slow drive counts whether or not a run uses it. The section comes just before the runs, and is
  left out if it has no drive to list. It names the timed drive that's most minutes above its
  estimate, or the first in the file of those that tie, in the file's direction.
- Its list follows the runs as they're printed, with or without children aboard. Each pair of places
  is there once, in the direction that it's first driven, with the minutes that the plan gave it.

### The old plan
- The stand-in's insertion knows the children's times and how many seats a car has, but not ride
  limits, kinds of seat, approved drivers or siblings. It adds the children in the file's order, and
  each adult in turn takes the first of their cars that's free.
- The old plan is held to every child's limit on time alone, even one who's off, as if its adults
  waited at home as the new plan's do. The limits that it breaks follow its other faults, in the
  file's order.
- If the old module can't time the drives, or estimate those that were timed, nothing is planned. If
  only its planner fails, the new runs are still printed, without the comparison.

### The file and the page
- A field that isn't known is refused, and so is a name that's given twice in one list of drivers,
  cars or siblings. The file's mistakes are reported before a wrong `--off`, even in the entry of a
  child who's off. Of several wrong names, the first is given.
- `"home_alone_minutes": null` means no limit, as `"from": null` means home.
- "Off school today" comes first, or just after NOT ARRANGED, and has its names in the file's order.
  Those children have no row in the comparison.
- A number that's followed by "minutes" has a comma from 1,000 up. Other numbers have none.
