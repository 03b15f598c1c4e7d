// What the old module would have planned, measured by the same rules as the new plan.
import ./clock { minutes_per_day }
import ./events { Event }
import ./home_alone { RideTimes }
import ./household { Household }
import ./morning { Morning }
import ./old_module { OldModule, OldRun, OldStop }
import ./plan { Run }
import ./route { Crew }
import ./seating
import ./siblings
import ./stops { Itinerary }

pub data OldRide { adult: Size, minutes: Int }

// A rule that the old plan breaks.
pub type Fault =
  | too_long(child: Size, minutes: Int)
  | not_approved(child: Size, adult: Size)
  | no_seats(car: Size)
  | split(child: Size)  // The first of the siblings.
  | left_alone(child: Size, minutes: Int)

// `rides` has an entry for each child, which is none if they're off or the old module left them
// out.
pub data OldPlan { driving: Int, rides: List<OldRide?>, faults: List<Fault> }

pub data NoOldPlan { why: Text }

// The faults name each ride that's over its limit or has the wrong driver, and no other ride.
spec fn blames_the_right_rides(house: Household, rides: [OldRide?], faults: [Fault]) -> Bool {
  rides.size <= house.children.size
    and every who, entry in rides {
      if entry is some(ride) {
        (ride.minutes <= house.children[who].ride_limit or faults.has(:too_long(who, ride.minutes)))
          and (house.children[who].drivers.has(ride.adult)
            or faults.has(:not_approved(who, ride.adult)))
      }
    }
    and every fault in faults {
      match fault {
        :too_long(who, minutes) => who < rides.size
          and rides[who]?.minutes == minutes
          and minutes > house.children[who].ride_limit
        :not_approved(who, adult) => who < rides.size
          and rides[who]?.adult == adult
          and not house.children[who].drivers.has(adult)
        :no_seats(_) | :split(_) | :left_alone(_, _) => true
      }
    }
}

pub fn OldPlan.of(morning: Morning) -> OldPlan {
  claim if succeeds {
    result.rides.size == morning.house.children.size
      and blames_the_right_rides(morning.house, result.rides, result.faults)
  }

  claim if succeeds {
    every who, child in morning.house.children {
      if child.is_off { result.rides[who] is none }
    }
  }

  house = morning.house
  answer = OldModule.plan(house, morning.drives) catch e { fail NoOldPlan { why: e.message } }
  rides = rides_in(morning, answer) else fail NoOldPlan { why: "its stops don't make sense" }
  runs = answer.filter(run => not run.stops.is_empty()).map(run => TimedRun.of(house, run))

  faults = seat_faults(house, runs)
    + child_faults(house, rides, split_parties(house, runs))
    + broken_limits(morning, runs)
  OldPlan { driving: runs.sum(run => events.driving(morning, run.order)), rides, faults }
}

// An old run in the new planner's terms. `times` has an entry for each event.
data TimedRun { crew: Crew, order: List<Event>, times: List<Int> }

// At one place and minute, those who get out come first, since they free their seats.
fn TimedRun.of(house: Household, run: OldRun) -> TimedRun {
  var sorted = List<OldStop>()
  for visit in run.stops.chunks_by(stop => (stop.time, event_at(stop).place(house))) {
    sorted.append(visit.sorted_by(stop => stop.is_pickup))
  }

  TimedRun {
    crew: Crew { adult: run.adult, car: run.car },
    order: sorted.map(event_at),
    times: sorted.map(stop => Int(stop.time)),
  }
}

fn event_at(stop: OldStop) -> Event {
  Event { child: stop.child, action: if stop.is_pickup { :pick_up } else { :drop_off } }
}

fn seat_faults(house: Household, runs: [TimedRun]) -> List<Fault> {
  claim every fault in result { fault is :no_seats(_) }

  var faults = List<Fault>()
  for run in runs {
    if seating.seats(house, house.cars[run.crew.car], run.order) is none {
      faults.push_unique(:no_seats(run.crew.car))
    }
  }

  faults
}

// Goes through the children in the file's order. A party that's split is listed at its first child.
fn child_faults(house: Household, rides: [OldRide?], take split: Set<Size>) -> List<Fault> {
  require rides.size == house.children.size
  claim blames_the_right_rides(house, rides, result)

  var faults = List<Fault>()
  for who, child in house.children {
    invariant blames_the_right_rides(house, rides[..who], faults)

    if split.swap_remove(child.party) { faults.push(:split(who)) }

    ride = rides[who] else continue
    if not child.drivers.has(ride.adult) { faults.push(:not_approved(who, ride.adult)) }
    if ride.minutes > child.ride_limit { faults.push(:too_long(who, ride.minutes)) }
  }

  faults
}

fn split_parties(house: Household, runs: [TimedRun]) -> Set<Size> {
  var split = Set<Size>()
  for run in runs {
    split.extend(siblings.split_parties(house, run.order))
    split.extend(partly_taken(house, run.order))
  }

  split
}

// Lists the parties that have some of their children among these events, but not all.
fn partly_taken(house: Household, order: [Event]) -> List<Size> {
  taken = Set.of(order.map(event => event.child))
  parties = Set.of(order.map(event => house.children[event.child].party))
  var found = List<Size>()
  for who, child in house.children {
    if parties.has(child.party) and not taken.has(who) { found.push(child.party) }
  }

  found
}

fn broken_limits(morning: Morning, runs: [TimedRun]) -> List<Fault> {
  claim every fault in result { fault is :left_alone(_, _) }

  house = morning.house
  if not house.has_home_alone_limit() { return [] }

  followed = runs.map(run => run.with_stops(morning))
  var faults = List<Fault>()
  for who, child in house.children {
    limit = child.home_alone_limit else continue
    minutes = home_alone.total_by_times(house, followed, who, ride_times(runs, who))
    if minutes > limit { faults.push(:left_alone(who, minutes)) }
  }

  faults
}

// Gives the run the stops that a new one would have. Nothing holds it to its adult's hours, so it
// may overhang the day. Cutting it off there loses nothing, since only minutes in someone's hours
// count.
fn TimedRun.with_stops(self, morning: Morning) -> Run {
  (leaves, back) = stops.leaving_and_return(morning, @order, @times)
  itinerary = Itinerary.of(morning, @order, @times, max(leaves, 0), min(back, minutes_per_day - 1))
  Run { adult: @crew.adult, car: @crew.car, stops: itinerary.stops }
}

fn ride_times(runs: [TimedRun], who: Size) -> RideTimes? {
  for run in runs {
    off = run.order.find(Event { child: who, action: :drop_off }) else continue
    on = events.pickup_of(run.order, off)
    return RideTimes { pickup: run.times[on], drop_off: run.times[off] }
  }

  none
}

// Returns none unless Python's answer names only what exists, takes nobody who's off, and picks
// each of its children up once and later drops them off, on the same run.
fn rides_in(morning: Morning, runs: [OldRun]) -> List<OldRide?>? {
  house = morning.house
  var rides: List<OldRide?> = List.filled(house.children.size, none)
  for run in runs {
    if run.adult >= house.adults.size or run.car >= house.cars.size { return none }
    if not run.stops.map(stop => stop.time).is_sorted() { return none }

    var aboard_since = Map<Size, Int>()
    for stop in run.stops {
      if stop.child >= rides.size or rides[stop.child] is not none { return none }
      if house.children[stop.child].is_off { return none }
      if stop.is_pickup {
        if aboard_since.has(stop.child) { return none }
        aboard_since[stop.child] = stop.time
      } else {
        since = try aboard_since.swap_remove(stop.child)
        rides[stop.child] = OldRide { adult: run.adult, minutes: stop.time - since }
      }
    }

    if not aboard_since.is_empty() { return none }
  }

  rides
}
