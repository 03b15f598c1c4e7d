// Measures the time that a child is at home with no adult, if some runs are followed. A minute is
// named by its start, so 08:11 to 08:16 is the five minutes 08:11 to 08:15.
//
// As in plan.stet, each rule is written twice on purpose.
import ./clock { Minute, minutes_per_day }
import ./household { Household }
import ./plan { Ride, Run }

pub data Stretch { from: Int, until: Int }

// All that matters of a child's ride here.
pub data RideTimes { pickup: Minute, drop_off: Minute }

pub spec fn keeps_every_limit(house: Household, runs: [Run], rides: [Ride?]) -> Bool {
  opaque
  every who, ride in rides { is_within_limit(house, runs, who, ride) }
}

pub spec fn is_within_limit(house: Household, runs: [Run], who: Int, ride: Ride?) -> Bool {
  child = house.children.get(who) else return false
  limit = child.home_alone_limit else return true
  time_alone(house, runs, who, ride) <= limit
}

// The minutes in all that the child is at home with no adult.
pub spec fn time_alone(house: Household, runs: [Run], who: Int, ride: Ride?) -> Int {
  range_list(0, minutes_per_day).count(minute => is_alone(house, runs, who, ride, minute))
}

pub spec fn is_alone(house: Household, runs: [Run], who: Int, ride: Ride?, minute: Int) -> Bool {
  is_counted(house, minute)
    and is_at_home(house, runs, who, ride, minute)
    and every adult in 0..house.adults.size { not is_in(house, runs, adult, minute) }
}

pub spec fn is_counted(house: Household, minute: Int) -> Bool {
  any adult in house.adults { adult.free_from <= minute < adult.back_by }
}

// From the start of the first adult's hours to the end of the last's.
spec fn is_in_the_morning(house: Household, minute: Int) -> Bool {
  house.adults.any(adult => adult.free_from <= minute)
    and house.adults.any(adult => minute < adult.back_by)
}

// A gap is a time in the morning that's in no adult's hours. It doesn't count toward a limit.
pub spec fn is_in_gap(house: Household, runs: [Run], who: Int, ride: Ride?, minute: Int) -> Bool {
  is_in_the_morning(house, minute)
    and not is_counted(house, minute)
    and is_at_home(house, runs, who, ride, minute)
}

// At some time in the morning the child is at home and no adult is, whether or not that counts.
pub spec fn is_ever_left(house: Household, runs: [Run], who: Int, ride: Ride?) -> Bool {
  any minute in 0..minutes_per_day {
    is_in_the_morning(house, minute)
      and is_at_home(house, runs, who, ride, minute)
      and every adult in 0..house.adults.size { not is_in(house, runs, adult, minute) }
  }
}

pub spec fn is_at_home(house: Household, runs: [Run], who: Int, entry: Ride?, minute: Int) -> Bool {
  child = house.children.get(who) else return false
  ride = entry else return child.from == house.home
  run = runs.get(ride.run) else return false
  pickup = run.stops.get(ride.on) else return false
  drop_off = run.stops.get(ride.off) else return false
  (child.from == house.home and minute < pickup.time)
    or (child.to == house.home and minute >= drop_off.time)
}

// Within their hours, an adult is only out between two stops that aren't both at home.
pub spec fn is_in(house: Household, runs: [Run], who: Int, minute: Int) -> Bool {
  adult = house.adults.get(who) else return false
  adult.free_from <= minute < adult.back_by and every run in runs {
    every at in 1..run.stops.size {
      (last, next) = (run.stops[at - 1], run.stops[at])
      if run.adult == who and last.time <= minute < next.time {
        last.place == house.home and next.place == house.home
      }
    }
  }
}

pub fn check_every_limit(house: Household, runs: [Run], rides: [Ride?]) -> Bool {
  claim result == keeps_every_limit(house, runs, rides)

  for who, ride in rides {
    if not check_limit(house, runs, who, ride) { return false }
  }

  true
}

pub fn check_limit(house: Household, runs: [Run], who: Size, ride: Ride?) -> Bool {
  claim result == is_within_limit(house, runs, who, ride)

  limit = house.children[who].home_alone_limit else return true
  total(house, runs, who, ride) <= limit
}

pub fn total(house: Household, runs: [Run], who: Size, ride: Ride?) -> Int {
  claim result == time_alone(house, runs, who, ride)

  total_by_times(house, runs, who, times_of(runs, ride))
}

// The same, for a ride that isn't part of a plan and has no seat. It's inline so that `total`'s
// claim covers this loop.
pub inline fn total_by_times(house: Household, runs: [Run], who: Size, times: RideTimes?) -> Int {
  var count = 0
  for minute in 0..minutes_per_day {
    if is_home_by_times(house, who, times, minute) and is_unminded(house, runs, minute) {
      count += 1
    }
  }

  count
}

// The stretches have just these minutes of the day, in order, with those that touch joined.
spec fn cover_just(found: [Stretch], is_wanted: fn(Minute) -> Bool) -> Bool {
  every minute in 0..minutes_per_day {
    is_wanted(minute) == any stretch in found { stretch.from <= minute < stretch.until }
  }
    and every stretch in found { 0 <= stretch.from < stretch.until < minutes_per_day }
    and every at in 1..found.size { found[at - 1].until < found[at].from }
}

// Lists the child's time alone that counts toward their limit.
pub fn stretches(house: Household, runs: [Run], who: Size, ride: Ride?) -> List<Stretch> {
  claim cover_just(result, minute => is_alone(house, runs, who, ride, minute))

  stretches_where(minute => check_alone(house, runs, who, ride, minute))
}

// Lists the child's time at home between the adults' hours.
pub fn in_gaps(house: Household, runs: [Run], who: Size, ride: Ride?) -> List<Stretch> {
  claim cover_just(result, minute => is_in_gap(house, runs, who, ride, minute))

  first = house.adults.map(adult => adult.free_from).min() else return []
  last = house.adults.map(adult => adult.back_by).max() else return []
  stretches_where(minute => {
    first <= minute < last
      and not check_counted(house, minute)
      and check_at_home(house, runs, who, ride, minute)
  })
}

inline fn stretches_where(is_wanted: fn(Minute) -> Bool) -> List<Stretch> {
  var found = List<Stretch>()
  for minute in 0..minutes_per_day {
    if not is_wanted(minute) { continue }
    if found.last()?.until == minute {
      found[found.size - 1].until += 1
    } else {
      found.push(Stretch { from: minute, until: minute + 1 })
    }
  }

  found
}

fn check_alone(house: Household, runs: [Run], who: Size, ride: Ride?, minute: Minute) -> Bool {
  claim result == is_alone(house, runs, who, ride, minute)

  check_at_home(house, runs, who, ride, minute) and is_unminded(house, runs, minute)
}

// The minute counts, and no adult is in.
fn is_unminded(house: Household, runs: [Run], minute: Minute) -> Bool {
  claim result
    == (is_counted(house, minute)
      and every adult in 0..house.adults.size { not is_in(house, runs, adult, minute) })

  check_counted(house, minute)
    and every adult in 0..house.adults.size { not check_in(house, runs, adult, minute) }
}

pub fn check_counted(house: Household, minute: Minute) -> Bool {
  claim result == is_counted(house, minute)

  house.adults.any(adult => minute >= adult.free_from and minute < adult.back_by)
}

pub fn check_at_home(
  house: Household,
  runs: [Run],
  who: Size,
  entry: Ride?,
  minute: Minute,
) -> Bool {
  claim result == is_at_home(house, runs, who, entry, minute)

  is_home_by_times(house, who, times_of(runs, entry), minute)
}

fn times_of(runs: [Run], entry: Ride?) -> RideTimes? {
  ride = try entry
  stops = runs[ride.run].stops
  RideTimes { pickup: stops[ride.on].time, drop_off: stops[ride.off].time }
}

fn is_home_by_times(house: Household, who: Size, times: RideTimes?, minute: Minute) -> Bool {
  child = house.children[who]
  ride = times else return child.from == house.home
  if child.from == house.home and ride.pickup > minute { return true }
  child.to == house.home and ride.drop_off <= minute
}

pub fn check_in(house: Household, runs: [Run], who: Size, minute: Minute) -> Bool {
  claim result == is_in(house, runs, who, minute)

  adult = house.adults[who]
  if minute < adult.free_from or minute >= adult.back_by { return false }
  for run in runs {
    if run.adult != who { continue }
    for at in 1..run.stops.size {
      (last, next) = (run.stops[at - 1], run.stops[at])
      is_away = last.place != house.home or next.place != house.home
      if is_away and minute >= last.time and minute < next.time { return false }
    }
  }

  true
}
