// The plain ways in which a child without a ride could have had one. The rules in plan.stet are all
// kept by a plan that takes nobody, so the planner holds its plan to this as well.
//
// As in plan.stet, each is written twice on purpose.
import ./clock { Minute, minutes_per_day }
import ./home_alone
import ./morning { Morning }
import ./plan { Plan, Ride, check_ride, have_own_seats, is_safe, share_a_seat }

// The child needs a ride, travels without siblings, and could have gone without changing anyone
// else's ride or breaking a limit on time alone.
pub spec fn would_have_fitted(plan: Plan, who: Int) -> Bool {
  children = plan.morning.house.children
  child = children.get(who) else return false
  not child.is_off
    and every other, rider in children { other == who or rider.party != child.party }
    and (could_ride_along(plan, who) or could_have_a_trip(plan, who))
}

// A run already makes both stops, at the right times, with a suitable seat free between them.
spec fn could_ride_along(plan: Plan, who: Int) -> Bool {
  any ride: Ride { is_free_for(plan, who, ride) }
}

spec fn is_free_for(plan: Plan, who: Int, ride: Ride) -> Bool {
  is_safe(plan.morning, plan.runs, who, ride)
    and every other in plan.rides { have_own_seats(ride, other) }
    and rides_within_limits(plan, who, ride)
}

// The child's own limit is kept, and they don't sit through a wait at home, since only an empty car
// is sure to be given one.
spec fn rides_within_limits(plan: Plan, who: Int, ride: Ride) -> Bool {
  opaque
  house = plan.morning.house
  if not house.has_home_alone_limit() { return true }

  run = plan.runs.get(ride.run) else return false
  home_alone.is_within_limit(house, plan.runs, who, ride)
    and ride.off < run.stops.size
    and every at in ride.on..ride.off {
      run.stops[at].place != house.home or run.stops[at + 1].place != house.home
    }
}

// An adult and a car could take the child straight there, since neither has a run, or else, for a
// child who starts at home, once their run is over.
spec fn could_have_a_trip(plan: Plan, who: Int) -> Bool {
  house = plan.morning.house
  child = house.children.get(who) else return false
  is_spare = any adult, driver in house.adults {
    any car in driver.cars {
      every run in plan.runs { run.adult != adult and run.car != car }
        and could_add_trip(plan, who, adult, car, driver.free_from)
    }
  }

  is_back = any run in plan.runs {
    run.stops.last() is some(end) and could_add_trip(plan, who, run.adult, run.car, end.time)
  }

  is_spare or (child.from == house.home and is_back)
}

spec fn could_add_trip(plan: Plan, who: Int, adult: Int, car: Int, since: Int) -> Bool {
  morning = plan.morning
  if not morning.house.has_home_alone_limit() {
    return could_go_straight(morning, who, adult, car, since)
  }

  child = morning.house.children.get(who) else return false
  direct = morning.least_minutes(child.from, child.to)
  any pickup in 0..minutes_per_day {
    is_straight_trip(morning, who, adult, car, since, pickup, pickup + direct)
      and every other, rider in morning.house.children {
        if rider.home_alone_limit is some(limit) {
          time_alone_with_trip(plan, who, adult, pickup, other) <= limit
        }
      }
  }
}

// The other child's minutes alone, if the driver also took this child straight there and came back.
spec fn time_alone_with_trip(plan: Plan, who: Int, driver: Int, pickup: Int, other: Int) -> Int {
  range_list(0, minutes_per_day)
    .count(minute => is_alone_with_trip(plan, who, driver, pickup, other, minute))
}

spec fn is_alone_with_trip(
  plan: Plan,
  who: Int,
  driver: Int,
  pickup: Int,
  other: Int,
  minute: Int,
) -> Bool {
  morning = plan.morning
  house = morning.house
  child = house.children.get(who) else return false
  ride = plan.rides.get(other) else return false
  leaves = pickup - morning.least_minutes(house.home, child.from)
  drop_off = pickup + morning.least_minutes(child.from, child.to)
  back = drop_off + morning.least_minutes(child.to, house.home)
  is_at_home = if other == who {
    (child.from == house.home and minute < pickup)
      or (child.to == house.home and minute >= drop_off)
  } else {
    home_alone.is_at_home(house, plan.runs, other, ride, minute)
  }

  home_alone.is_counted(house, minute) and is_at_home and every adult in 0..house.adults.size {
    (adult == driver and leaves <= minute < back)
      or not home_alone.is_in(house, plan.runs, adult, minute)
  }
}

// The adult could leave home no earlier than `since`, take the child and be back in time.
pub spec fn could_go_straight(
  morning: Morning,
  who: Int,
  adult: Int,
  car: Int,
  since: Int,
) -> Bool {
  any pickup: Minute {
    any drop_off: Minute {
      is_straight_trip(morning, who, adult, car, since, pickup, drop_off)
    }
  }
}

spec fn is_straight_trip(
  morning: Morning,
  who: Int,
  adult: Int,
  car: Int,
  since: Int,
  pickup: Int,
  drop_off: Int,
) -> Bool {
  house = morning.house
  child = house.children.get(who) else return false
  driver = house.adults.get(adult) else return false
  vehicle = house.cars.get(car) else return false

  any approved in child.drivers { approved == adult }
    and any seat in vehicle.seats { seat.fits.has(child.seat_kind) }
    and pickup - since >= morning.least_minutes(house.home, child.from)
    and drop_off - pickup >= morning.least_minutes(child.from, child.to)
    and driver.back_by - drop_off >= morning.least_minutes(child.to, house.home)
    and drop_off - pickup <= child.ride_limit
    and pickup >= child.ready_at
    and child.gate_opens <= drop_off <= child.due_by
}

pub fn has_room_for(plan: Plan, who: Size) -> Bool {
  claim result == would_have_fitted(plan, who)

  children = plan.morning.house.children
  if children[who].is_off { return false }
  for other, rider in children {
    if other != who and rider.party == children[who].party { return false }
  }

  can_ride_along(plan, who) or can_have_a_trip(plan, who)
}

fn can_ride_along(plan: Plan, who: Size) -> Bool {
  claim result == could_ride_along(plan, who)

  for at, run in plan.runs {
    invariant every ride: Ride {
      if is_free_for(plan, who, ride) { ride.run >= at }
    }

    for seat in 0..plan.morning.house.cars[run.car].seats.size {
      invariant every ride: Ride {
        if is_free_for(plan, who, ride) and ride.run == at { ride.seat >= seat }
      }

      if has_free_stretch(plan, who, at, seat) { return true }
    }
  }

  false
}

fn has_free_stretch(plan: Plan, who: Size, run: Size, seat: Size) -> Bool {
  claim result == any ride: Ride {
    ride.run == run and ride.seat == seat and is_free_for(plan, who, ride)
  }

  for off in 0..plan.runs[run].stops.size {
    invariant every ride: Ride {
      if ride.run == run and ride.seat == seat and is_free_for(plan, who, ride) { ride.off >= off }
    }

    for on in 0..off {
      invariant every earlier in 0..on {
        not is_free_for(plan, who, Ride { run, seat, on: earlier, off })
      }

      ride = Ride { run, seat, on, off }
      if not check_ride(plan.morning, plan.runs, who, ride) { continue }
      if plan.rides.any(other => share_a_seat(ride, other)) { continue }
      if check_limits(plan, who, ride) { return true }
    }
  }

  false
}

fn check_limits(plan: Plan, who: Size, ride: Ride) -> Bool {
  claim result == rides_within_limits(plan, who, ride)

  house = plan.morning.house
  if not house.has_home_alone_limit() { return true }

  stops = plan.runs[ride.run].stops
  if ride.off >= stops.size { return false }
  for at in ride.on..ride.off {
    if stops[at].place == house.home and stops[at + 1].place == house.home { return false }
  }

  home_alone.check_limit(house, plan.runs, who, ride)
}

fn can_have_a_trip(plan: Plan, who: Size) -> Bool {
  claim result == could_have_a_trip(plan, who)

  house = plan.morning.house
  is_from_home = house.children[who].from == house.home
  for adult, driver in house.adults {
    for car in driver.cars {
      if plan.runs.any(run => run.adult == adult or run.car == car) { continue }
      if can_add_trip(plan, who, adult, car, driver.free_from) { return true }
    }
  }

  is_from_home and plan.runs.any(run => {
    can_add_trip(plan, who, run.adult, run.car, run.stops[run.stops.size - 1].time)
  })
}

fn can_add_trip(plan: Plan, who: Size, adult: Size, car: Size, since: Minute) -> Bool {
  claim result == could_add_trip(plan, who, adult, car, since)

  morning = plan.morning
  house = morning.house
  if not can_go_straight(morning, who, adult, car, since) { return false }
  if not house.has_home_alone_limit() { return true }

  child = house.children[who]
  ride = morning.gap(child.from, child.to)
  ready = max(child.ready_at, since + morning.gap(house.home, child.from))
  due = min(child.due_by, house.adults[adult].back_by - morning.gap(child.to, house.home))
  for pickup in max(ready, child.gate_opens - ride)..due - ride + 1 {
    if trip_keeps_limits(plan, who, adult, pickup) { return true }
  }

  false
}

fn trip_keeps_limits(plan: Plan, who: Size, driver: Size, pickup: Minute) -> Bool {
  claim result == every other, rider in plan.morning.house.children {
    if rider.home_alone_limit is some(limit) {
      time_alone_with_trip(plan, who, driver, pickup, other) <= limit
    }
  }

  for other, rider in plan.morning.house.children {
    limit = rider.home_alone_limit else continue
    if count_alone_with_trip(plan, who, driver, pickup, other) > limit { return false }
  }

  true
}

fn count_alone_with_trip(plan: Plan, who: Size, driver: Size, pickup: Minute, other: Size) -> Int {
  claim result == time_alone_with_trip(plan, who, driver, pickup, other)

  var count = 0
  for minute in 0..minutes_per_day {
    if check_alone_with_trip(plan, who, driver, pickup, other, minute) { count += 1 }
  }

  count
}

fn check_alone_with_trip(
  plan: Plan,
  who: Size,
  driver: Size,
  pickup: Minute,
  other: Size,
  minute: Minute,
) -> Bool {
  claim result == is_alone_with_trip(plan, who, driver, pickup, other, minute)

  morning = plan.morning
  house = morning.house
  if not home_alone.check_counted(house, minute) { return false }

  child = house.children[who]
  drop_off = pickup + morning.gap(child.from, child.to)
  is_at_home = if other != who {
    home_alone.check_at_home(house, plan.runs, other, plan.rides[other], minute)
  } else {
    (child.from == house.home and pickup > minute)
      or (child.to == house.home and drop_off <= minute)
  }

  is_out = minute + morning.gap(house.home, child.from) >= pickup
    and minute < drop_off + morning.gap(child.to, house.home)
  is_at_home and every adult in 0..house.adults.size {
    (is_out and adult == driver) or not home_alone.check_in(house, plan.runs, adult, minute)
  }
}

pub fn can_go_straight(morning: Morning, who: Size, adult: Size, car: Size, since: Minute) -> Bool {
  claim result == could_go_straight(morning, who, adult, car, since)

  house = morning.house
  child = house.children[who]
  back_by = house.adults[adult].back_by
  has_seat = house.cars[car].seats.any(seat => seat.fits.has(child.seat_kind))
  ride = morning.gap(child.from, child.to)
  first_pickup = max(child.ready_at, since + morning.gap(house.home, child.from))
  drop_off = max(first_pickup + ride, child.gate_opens)
  fits = has_seat
    and child.drivers.has(adult)
    and ride <= child.ride_limit
    and drop_off <= min(child.due_by, back_by - morning.gap(child.to, house.home))

  prove if fits {
    is_straight_trip(morning, who, adult, car, since, drop_off - ride, drop_off)
  }

  fits
}
