// What the old module would have planned, measured by the same rules as the new plan.
import ./events { Event }
import ./morning { Morning }
import ./old_module { OldModule, OldRun }
import ./seating

pub data OldRide { adult: Size, minutes: Int }

// A rule that the old plan breaks.
pub type Fault =
  | too_long(child: Size, minutes: Int)
  | not_approved(child: Size, adult: Size)
  | no_seats(car: Size)
  | split(child: Size)  // The first of the siblings.

// `rides` has an entry for each child, which is none if the old module left them out.
pub data OldPlan { driving: Int, rides: List<OldRide?>, faults: List<Fault> }

pub data NoOldPlan { why: Text }

pub fn OldPlan.of(morning: Morning) -> OldPlan {
  house = morning.house
  runs = OldModule.plan(house, morning.drives) catch e { fail NoOldPlan { why: e.message } }
  rides = rides_in(morning, runs) else fail NoOldPlan { why: "its stops don't make sense" }

  var driving = 0, faults = List<Fault>(), split = Set<Size>()
  for run in runs {
    order = run.stops.map(stop => {
      Event { child: stop.child, action: if stop.is_pickup { :pick_up } else { :drop_off } }
    })

    driving += events.driving(morning, order)
    split.extend(events.split_parties(house, order))
    if seating.seats(house, house.cars[run.car], order) is none { faults.push(:no_seats(run.car)) }
  }

  var first_of = Map<Size, Size>()
  for who, child in house.children {
    first = first_of.get_or_insert(child.party, who)
    if split.has(child.party) or rides[who]?.adult != rides[first]?.adult {
      faults.push_unique(:split(first))
    }

    ride = rides[who] else continue
    if not child.drivers.has(ride.adult) { faults.push(:not_approved(who, ride.adult)) }
    if ride.minutes > child.ride_limit { faults.push(:too_long(who, ride.minutes)) }
  }

  OldPlan { driving, rides, faults }
}

// Returns none unless Python's answer names only what exists, and picks each of its children up
// once and later drops them off, on the same run.
fn rides_in(morning: Morning, runs: [OldRun]) -> List<OldRide?>? {
  house = morning.house
  var rides: List<OldRide?> = List.filled(house.children.size, none)
  for run in runs {
    if run.adult >= house.adults.size or run.car >= house.cars.size { return none }
    if not run.stops.map(stop => stop.time).is_sorted() { return none }

    var aboard_since = Map<Size, Int>()
    for stop in run.stops {
      if stop.child >= rides.size or rides[stop.child] is not none { return none }
      if stop.is_pickup {
        if aboard_since.has(stop.child) { return none }
        aboard_since[stop.child] = stop.time
      } else {
        since = try aboard_since.swap_remove(stop.child)
        rides[stop.child] = OldRide { adult: run.adult, minutes: stop.time - since }
      }
    }

    if not aboard_since.is_empty() { return none }
  }

  rides
}
