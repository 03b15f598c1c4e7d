# Notes

## Open questions about the spec
- **Should a slow timed drive cast doubt on the estimates near it?** Here it doesn't, so a plan can
  get round a drive that the family timed by way of two that were only estimated, and a ride may in
  truth pass its limit. In the example, time Home to Riverside at 45 minutes and let Jordan be due at
  08:50: the ride is planned at 18 minutes by way of St Anne's, and its limit is 40. That's right for
  a bad junction, and wrong for a river. The alternative is to warn, or to ask for those times.
- **May a car be handed over during the morning?** Here an adult keeps one car, and a car one adult.
  So with one car, if only Dan may take Kai and is home at 08:16, and only Ruth may take Mia and
  leaves at 08:38, one child is left out. Allowing it would give a car, or an adult, several runs.
- **Where is the family's old Python module?** It wasn't supplied, so legacy/school_runs.py stands
  in for it, written from the spec's one sentence. It estimates drives from map positions, and its
  insertion knows the children's times and how many seats a car has, but not ride limits, kinds of
  seat, approved drivers or siblings. If the real one turns up, only the glue, src/old_module.py,
  has to be fitted to it. Should its late arrivals then be listed among the rules that it breaks?
  They aren't now, since the stand-in makes none.
- **If one sibling can't be taken, should the others still go?** Here they don't: the command never
  splits them by itself. It names them all, and says whose ride is the obstacle.
- **Who is left out when not everyone fits?** The spec gives no priorities. The plan takes as many
  children as it can, and then drives least, so a far school tends to lose to a near one.
- **Is less driving worth a longer ride?** Here it is, up to the child's limit. Ride times only
  decide between plans that drive equally far.

## Rules that must always hold
1. Each child is picked up before being dropped off, by one driver who is approved for that child.
2. Each child has a suitable seat of their own for the whole ride.
3. No ride is longer than that child's limit, counting every stop and wait on the way.
4. Siblings who travel together are never split up. They all go or all stay, share some of the road
   in one car, and get in or out at one visit wherever they share a place.
5. The times can be kept: nobody is fetched before they're ready, left at a closed gate or late, no
   drive is given less time than it takes, and no adult or car is on two runs.
6. No child is forgotten: each has a ride, or is named as not having one.
7. No child is left out whose ride would simply have fitted, in a spare car or in a run as it stands.
   For siblings, that's as far as the search can try every way (README.md gives the sizes).
8. The household that's planned for is the one in the file.
9. What the page says is true: each reason, each total, and each fault of the old plan's.

## Other rules
- A ride lasts from its pickup's time to its drop-off's, so it includes the stop for getting in.
  Driving time leaves out stops and waits.
- A run may come home for a second load.
- Each trip ends as early as it can, which leaves room for traffic. Within that, children are
  picked up as late as they can be.
- Siblings who could go together are told that they were crowded out, even if one couldn't go alone.
- Seats are offered in the order that the file lists them.
- A timed drive counts for the way back too, unless that was timed as well.
- Names and kinds of seat match whatever their capitals. A field that isn't known is refused, and
  so is a name that's given twice in one list of drivers, cars or siblings.
- The same file and `--rounds` always give the same plan.
- The old plan adds the children in the file's order, and each adult in turn takes the first of
  their cars that's free.
- If the old planner fails, the new runs are still printed, without the comparison.
