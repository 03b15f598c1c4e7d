// A plan that keeps the rules in NOTES.md. The search only proposes one, and `Plan.checked` is the
// one way to make it a Plan, so nothing here depends on the search being right.
//
// Each rule is written twice on purpose: as a spec that the claims use, and as the check that runs.
import ./clock { Minute }
import ./home_alone
import ./morning { Morning }

pub data Stop { place: Size, time: Minute }
pub data Run { adult: Size, car: Size, stops: List<Stop> }

// `on` and `off` are positions in the run's stops. A ride has one run and one seat, so a child
// can't change driver or seat on the way.
pub data Ride { run: Size, seat: Size, on: Size, off: Size }

// `rides` has an entry for each child, which is none if they're off or the ride wasn't arranged.
pub data Proposal {
  runs: List<Run>,
  rides: List<Ride?>,
  taken_ignoring_limits: Size = 0,  // The children in the plan that ignores limits on time alone.
}

pub type Plan {
  pub readonly morning: Morning,
  pub readonly runs: List<Run>,
  pub readonly rides: List<Ride?>,
  pub readonly taken_ignoring_limits: Size,
}
  claim keeps_the_rules(@morning, @runs, @rides)

spec fn keeps_the_rules(morning: Morning, runs: [Run], rides: [Ride?]) -> Bool {
  rides.size == morning.house.children.size
    and every run in runs { can_be_driven(morning, run) }
    and every a in 0..runs.size {
      every b in 0..a {
        runs[a].adult != runs[b].adult and runs[a].car != runs[b].car
      }
    }
    and every child in 0..rides.size {
      if rides[child] is some(ride) { is_safe(morning, runs, child, ride) }
    }
    and home_alone.keeps_every_limit(morning.house, runs, rides)
    and every a in 0..rides.size {
      every b in 0..rides.size { suit_each_other(morning, runs, rides, a, b) }
    }
}

// Two children never share a seat, and travel together if they're siblings.
spec fn suit_each_other(morning: Morning, runs: [Run], rides: [Ride?], a: Int, b: Int) -> Bool {
  (some(first), some(second)) = (rides.get(a), rides.get(b)) else return false
  children = morning.house.children
  if a != b {
    have_own_seats(first, second)
      and if children.get(a)?.party == children.get(b)?.party { are_together(runs, first, second) }
  }
}

// The adult may drive the car, leaves home and is back within their hours, and has time for each
// drive.
spec fn can_be_driven(morning: Morning, run: Run) -> Bool {
  house = morning.house
  stops = run.stops
  run.adult < house.adults.size
    and run.car < house.cars.size
    and house.adults[run.adult].cars.has(run.car)
    and stops.size > 0
    and stops[0].place == house.home
    and stops[0].time >= house.adults[run.adult].free_from
    and stops[stops.size - 1].place == house.home
    and stops[stops.size - 1].time <= house.adults[run.adult].back_by
    and every stop in stops { stop.place < house.places.size }
    and every at in 1..stops.size {
      from = stops[at - 1].place
      to = stops[at].place
      stops[at].time - stops[at - 1].time
        >= if from == to { 0 } else { house.stop_minutes + morning.drives[from][to] }
    }
}

pub spec fn is_safe(morning: Morning, runs: [Run], who: Int, ride: Ride) -> Bool {
  child = morning.house.children.get(who) else return false
  run = runs.get(ride.run) else return false
  car = morning.house.cars.get(run.car) else return false
  seat = car.seats.get(ride.seat) else return false
  pickup = run.stops.get(ride.on) else return false
  drop_off = run.stops.get(ride.off) else return false

  not child.is_off
    and ride.on < ride.off
    and pickup.place == child.from
    and drop_off.place == child.to
    and child.drivers.has(run.adult)
    and seat.fits.has(child.seat_kind)
    and drop_off.time - pickup.time <= child.ride_limit
    and pickup.time >= child.ready_at
    and child.gate_opens <= drop_off.time <= child.due_by
}

pub spec fn have_own_seats(first: Ride?, second: Ride?) -> Bool {
  a = first else return true
  b = second else return true
  if a.run == b.run and a.seat == b.seat { a.off <= b.on or b.off <= a.on } else { true }
}

// Both go or neither does. They share a run, and the car goes somewhere while both are in it. If
// they get in or out at the same place, the car goes nowhere in between.
spec fn are_together(runs: [Run], first: Ride?, second: Ride?) -> Bool {
  a = first else return second is none
  b = second else return false
  run = runs.get(a.run) else return false
  a.run == b.run
    and goes_somewhere(run.stops, max(a.on, b.on), min(a.off, b.off))
    and never_leaves(run.stops, a.on, b.on)
    and never_leaves(run.stops, a.off, b.off)
}

spec fn goes_somewhere(stops: [Stop], first: Int, last: Int) -> Bool {
  0 <= first < last < stops.size
    and any at in first..last { stops[at].place != stops[at + 1].place }
}

spec fn never_leaves(stops: [Stop], first: Int, last: Int) -> Bool {
  0 <= first < stops.size
    and 0 <= last < stops.size
    and if stops[first].place == stops[last].place {
      every at in first..last { stops[at].place == stops[first].place }
    }
}

// Returns none if the proposal breaks a rule.
pub fn Plan.checked(morning: Morning, proposal: Proposal) -> Plan? {
  claim (result is not none) == keeps_the_rules(morning, proposal.runs, proposal.rides)
  claim if result is some(plan) {
    identical(plan.morning, morning) and plan.runs == proposal.runs and plan.rides == proposal.rides
  }

  runs = proposal.runs
  rides = proposal.rides
  children = morning.house.children
  if rides.size != children.size { return none }

  for at, run in runs {
    invariant every earlier in runs[..at] { can_be_driven(morning, earlier) }
    invariant every a in 0..at {
      every b in 0..a {
        runs[a].adult != runs[b].adult and runs[a].car != runs[b].car
      }
    }

    if not check_run(morning, run) { return none }
    if runs[..at].any(other => other.adult == run.adult or other.car == run.car) { return none }
  }

  for who, entry in rides {
    invariant every child in 0..who {
      if rides[child] is some(ride) { is_safe(morning, runs, child, ride) }
    }

    if entry is some(ride) and not check_ride(morning, runs, who, ride) { return none }
  }

  for a in 0..rides.size {
    invariant every x in 0..a {
      every y in 0..rides.size { suit_each_other(morning, runs, rides, x, y) }
    }

    for b in 0..rides.size {
      invariant every y in 0..b { suit_each_other(morning, runs, rides, a, y) }

      if a == b { continue }
      if share_a_seat(rides[a], rides[b]) { return none }
      if children[a].party == children[b].party and are_split(runs, rides[a], rides[b]) {
        return none
      }
    }
  }

  if not home_alone.check_every_limit(morning.house, runs, rides) { return none }
  Plan { morning, runs, rides, taken_ignoring_limits: proposal.taken_ignoring_limits }
}

// Says whether any child who needs a ride has none.
pub fn Plan.misses_a_ride(self) -> Bool {
  any who, child in @morning.house.children { @rides[who] is none and not child.is_off }
}

// The drives between a run's stops, added up, without the time spent at any of them.
pub spec fn time_at_the_wheel(morning: Morning, stops: [Stop]) -> Int {
  range_list(1, stops.size).sum(at => {
    if 1 <= at < stops.size {
      morning.minutes_driven(stops[at - 1].place, stops[at].place)
    } else {
      0
    }
  })
}

pub fn Run.driving(self, morning: Morning) -> Int {
  claim result == time_at_the_wheel(morning, @stops)

  var total = 0
  for at in 1..@stops.size {
    total += morning.drive(@stops[at - 1].place, @stops[at].place)
  }

  total
}

fn check_run(morning: Morning, run: Run) -> Bool {
  claim result == can_be_driven(morning, run)

  house = morning.house
  adult = house.adults.get(run.adult) else return false
  start = run.stops.first() else return false
  end = run.stops.last() else return false
  if run.car >= house.cars.size or not adult.cars.has(run.car) { return false }
  if start.place != house.home or start.time < adult.free_from { return false }
  if end.place != house.home or end.time > adult.back_by { return false }
  if run.stops.any(stop => stop.place >= house.places.size) { return false }

  for at in 1..run.stops.size {
    previous = run.stops[at - 1]
    stop = run.stops[at]
    if previous.time + morning.gap(previous.place, stop.place) > stop.time { return false }
  }

  true
}

pub fn check_ride(morning: Morning, runs: [Run], who: Size, ride: Ride) -> Bool {
  claim result == is_safe(morning, runs, who, ride)

  child = morning.house.children.get(who) else return false
  run = runs.get(ride.run) else return false
  if child.is_off or not child.drivers.has(run.adult) { return false }

  car = morning.house.cars.get(run.car) else return false
  seat = car.seats.get(ride.seat) else return false
  if not seat.fits.has(child.seat_kind) { return false }

  if ride.on >= ride.off or ride.off >= run.stops.size { return false }
  pickup = run.stops[ride.on]
  drop_off = run.stops[ride.off]
  if pickup.place != child.from or drop_off.place != child.to { return false }
  if pickup.time < child.ready_at { return false }
  if drop_off.time < child.gate_opens or drop_off.time > child.due_by { return false }
  drop_off.time <= pickup.time + child.ride_limit
}

pub fn share_a_seat(first: Ride?, second: Ride?) -> Bool {
  claim result == not have_own_seats(first, second)

  (some(a), some(b)) = (first, second) else return false
  a.run == b.run and a.seat == b.seat and a.on < b.off and b.on < a.off
}

fn are_split(runs: [Run], first: Ride?, second: Ride?) -> Bool {
  claim result == not are_together(runs, first, second)

  if first is none and second is none { return false }
  (some(a), some(b)) = (first, second) else return true
  run = runs.get(a.run) else return true
  a.run != b.run
    or not moves_between(run.stops, max(a.on, b.on), min(a.off, b.off))
    or leaves_between(run.stops, a.on, b.on)
    or leaves_between(run.stops, a.off, b.off)
}

fn moves_between(stops: [Stop], first: Size, last: Size) -> Bool {
  claim result == goes_somewhere(stops, first, last)

  if last >= stops.size { return false }
  for at in first..last {
    if stops[at].place != stops[at + 1].place { return true }
  }

  false
}

fn leaves_between(stops: [Stop], first: Size, last: Size) -> Bool {
  claim result == not never_leaves(stops, first, last)

  if first >= stops.size or last >= stops.size { return true }
  place = stops[first].place
  first < last
    and stops[last].place == place
    and stops[first..last].any(stop => stop.place != place)
}

// The rules above speak of positions in a run. These say what a family would see on the clock.

// Says that the child is being driven in this car at this time.
spec fn is_in_car(plan: Plan, who: Int, car: Int, time: Int) -> Bool {
  some(some(ride)) = plan.rides.get(who) else return false
  run = plan.runs.get(ride.run) else return false
  pickup = run.stops.get(ride.on) else return false
  drop_off = run.stops.get(ride.off) else return false
  run.car == car and pickup.time < time < drop_off.time
}

pub proof fn nobody_arrives_before_leaving(plan: Plan, who: Size, ride: Ride) {
  require who < plan.rides.size, plan.rides[who] == ride
  claim plan.runs[ride.run].stops[ride.on].time <= plan.runs[ride.run].stops[ride.off].time

  time_goes_forward(plan.morning, plan.runs[ride.run], ride.on, ride.off)
}

pub proof fn nobody_sits_on_a_lap(plan: Plan, a: Size, b: Size, car: Size, time: Int) {
  require a != b, is_in_car(plan, a, car, time), is_in_car(plan, b, car, time)
  claim plan.rides[a]?.seat != plan.rides[b]?.seat

  if plan.rides[a] is some(first) and plan.rides[b] is some(second) {
    run = plan.runs[first.run]
    if first.off <= second.on { time_goes_forward(plan.morning, run, first.off, second.on) }
    if second.off <= first.on { time_goes_forward(plan.morning, run, second.off, first.on) }
  }
}

pub proof fn nobody_who_is_off_is_driven(plan: Plan, who: Size) {
  require who < plan.rides.size, plan.morning.house.children[who].is_off
  claim plan.rides[who] is none
}

// A child who's off, and whose ride would have started at home, is never left there for longer than
// their limit.
pub proof fn nobody_who_is_off_is_left_too_long(plan: Plan, who: Size, limit: Int) {
  spec house = plan.morning.house

  require who < plan.rides.size, house.children[who].is_off, house.children[who].from == house.home
  require house.children[who].home_alone_limit is some(own) and own == limit

  claim limit >= range_list(0, 1440).count(minute => {
    home_alone.is_counted(house, minute) and every adult in 0..house.adults.size {
      not home_alone.is_in(house, plan.runs, adult, minute)
    }
  })
}

// Whenever a child who may never be left is at home, within anyone's hours, an adult is there too.
pub proof fn nobody_with_a_limit_of_zero_is_left(plan: Plan, who: Size, minute: Minute) {
  spec house = plan.morning.house

  require who < plan.rides.size, house.children[who].home_alone_limit == 0
  require home_alone.is_counted(house, minute)
  require home_alone.is_at_home(house, plan.runs, who, plan.rides[who], minute)

  claim any adult in 0..house.adults.size { home_alone.is_in(house, plan.runs, adult, minute) }

  prove range_list(0, 1440)[minute] == minute
}

// Neither sibling has been dropped off by the time that the other is picked up, as long as no drive
// takes no time at all.
pub proof fn siblings_ride_at_the_same_time(plan: Plan, a: Size, b: Size, first: Ride) {
  require a != b, a < plan.rides.size, b < plan.rides.size, plan.rides[a] == first
  require plan.morning.house.children[a].party == plan.morning.house.children[b].party
  require every from, row in plan.morning.drives {
    every to, minutes in row { from == to or minutes > 0 }
  }

  claim plan.rides[b] is some(second)
    and second.run == first.run
    and plan.runs[first.run].stops[first.on].time < plan.runs[first.run].stops[second.off].time

  run = plan.runs[first.run]
  if plan.rides[b] is some(second) {
    prove every at in max(first.on, second.on)..min(first.off, second.off) {
      if run.stops[at].place != run.stops[at + 1].place {
        run.stops[first.on].time < run.stops[second.off].time
      }
    } by {
      time_goes_forward(plan.morning, run, first.on, at)
      time_goes_forward(plan.morning, run, at + 1, second.off)
    }
  }
}

proof fn time_goes_forward(morning: Morning, run: Run, first: Int, last: Int) {
  require can_be_driven(morning, run), 0 <= first <= last < run.stops.size
  claim run.stops[first].time <= run.stops[last].time

  if first < last { time_goes_forward(morning, run, first, last - 1) }
}
