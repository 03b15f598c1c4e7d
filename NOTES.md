# Notes

## Open questions about the spec
None.

## Rules that must always hold
1. Each child is picked up before being dropped off, by one driver who is approved for that child.
2. Each child has a suitable seat of their own for the whole ride.
3. No ride is longer than that child's limit, counting every stop and wait on the way.
4. Siblings who travel together are never split up. They all go or all stay, share some of the road
   in one car, and get in or out at one visit wherever they share a place. One who's off school isn't
   in the group that day.
5. The times can be kept: nobody is fetched before they're ready, left at a closed gate or late, no
   drive is given less time than it takes, and no adult or car is on two runs.
6. No child is forgotten. One who's off is given no ride, and is named as off. Every other child has a
   ride, or is named under NOT ARRANGED.
7. Unless they're off, no child is left out whose ride would simply have fitted within every limit, in
   a spare car or in a run as it stands. For siblings, that's as far as the search can try every way
   (README.md gives the sizes).
8. The household that's planned for is the one in the file, and just those named by `--off` are off.
9. What the page says is true as a parent would read it: each reason, each total, and each fault of
   the old plan's.
10. If any timed drive is slow, every drive in the printed runs either has a time that the family
    gave or is listed under TIME THESE DRIVES. That list has no others.
11. That section changes nothing else: not the plan, the rest of the page or the exit code. Missing
    rides are still named first.
12. If the printed runs are followed, no child is at home with no adult for more minutes in total than
    their `home_alone_minutes`, whether they have a ride, have none or are off. The page gives their
    true minutes, and doesn't say "never" of a child who's at home in a gap between the adults' hours.
    No other rule is bent for this.
13. A file with no `home_alone_minutes` is planned and printed as if there were no such field, and as
    quickly.
14. Without `--off`, the page and the exit code are as if there were no such option, and come as quickly.
15. No change makes a plan take fewer children, or as many with more driving, or come more slowly.
    README.md's times hold with up to six adults.

## Other rules
- Within the limits, the plan takes as many children as it can, and then drives least, so a far school
  tends to lose to a near one. Ride times only decide between plans that drive equally far.
- A ride lasts from its pickup's time to its drop-off's, so it includes the stop for getting in.
  Driving time leaves out stops and waits.
- A run may come home for a second load, but only calls there midway to pick up or drop off.
- Each trip ends as early as it can, which leaves room for traffic. Within that, children are
  picked up as late as they can be. Both give way to `home_alone_minutes`, but only as far as a limit
  needs. Where either of two trips could wait, the one that would have ended first keeps its time.
- A child who starts at home is there until their pickup, or all morning with no ride. One whose ride
  ends at home is there from their drop-off. Children never mind each other.
- An adult is in from `free_from` to `back_by`, even with no run or no car, except from a printed stop
  at home until their next one, if they go elsewhere between. Leaving as another returns leaves no gap.
- A gap is any time between the earliest `free_from` and the latest `back_by` that's in no adult's
  hours. An adult whose `back_by` equals their `free_from` still counts in finding those two.
- When any child has a limit, an adult with an empty car waits at home if the stop before or after is
  there, and the run shows `Back home` or `Set off` for it. The old plan is measured as if its adults
  did too, and the limits that it breaks follow its other faults, in the file's order.
- If the plan that's found with the limits ignored can keep them by waiting, it's the one that's used.
- When any child has a limit, a child who's crowded out "could go if others stayed behind with an
  adult". Siblings aren't told so if no run is found that takes them with nobody else riding and only
  their own limits counting. Those limits are then the reason. Every other reason ignores the limits.
- `"home_alone_minutes": null` means no limit, as `"from": null` means home.
- A child who's off counts as one with no ride: at home all morning if their ride starts there, and
  otherwise never. Their limit binds the new plan, and the old plan is measured against it too.
- The file's mistakes are reported before a wrong `--off`. Of several wrong names, the first is given.
- Siblings who could go together are told that they were crowded out, even if one couldn't go alone.
- A number that's followed by "minutes" has a comma from 1,000 up. Other numbers have none.
- Seats are offered in the order that the file lists them.
- A timed drive counts for the way back too, unless that was timed as well.
- A timed drive is slow if it's more than 5 minutes above the old module's estimate for it, whether
  or not a run uses it. A drive is only estimated if it was timed in neither direction.
- TIME THESE DRIVES is printed, just before the runs, when a timed drive is slow and the new runs use
  a drive that's only estimated. It names the timed drive that's most minutes above its estimate, or
  the first in the file of those that tie, in the file's direction.
- Its list follows the runs as they're printed, with or without children aboard. Each pair of places
  is there once, in the direction that it's first driven, with the minutes that the plan gave it.
- Names and kinds of seat match whatever their capitals. A field that isn't known is refused, and
  so is a name that's given twice in one list of drivers, cars or siblings.
- The same file, `--rounds` and children who are off always give the same plan.
- legacy/school_runs.py stands in for the family's old module. It estimates drives from map
  positions, and its insertion knows the children's times and how many seats a car has, but not ride
  limits, kinds of seat, approved drivers or siblings.
- The old plan adds the children in the file's order, and each adult in turn takes the first of
  their cars that's free.
- In either plan, those who get out at one place and minute free their seats for those who get in.
- If the old module can't time the drives, or estimate those that were timed, nothing is planned.
- If the old planner fails, the new runs are still printed, without the comparison.
