import ./generated
import ./household { Child }
import ./plan { Ride }
import ./samples { along_a_road, at, child }

test "a run starts and ends at home, even if its rides don't" {
  plan = make_plan(along_a_road([Child { ..child("Mia", 2), from: 1, drivers: [0] }]), 10)
  expect plan.rides == [Ride { run: 0, seat: 0, on: 1, off: 2 }]
  expect plan.runs[0].stops.map(stop => (stop.place, stop.time))
    == [(0, at(7, 36)), (1, at(7, 48)), (2, at(8, 0)), (0, at(8, 22))]
}

test "children who get in together share a stop, and a ride can end at home" {
  homeward = Child { ..child("", 0), from: 1 }
  plan = make_plan(along_a_road([homeward, homeward]), 10)
  expect plan.runs.map(run => run.stops.map(stop => stop.place)) == [[0, 1, 0]]
}

// make_plan panics if the check refuses what the search found.
test "the search's plan passes the check, for two adults and two cars" (seed: Int, size: u8) {
  morning = generated.at_random(seed, Int(size % 11))
  expect make_plan(morning, 15).rides.size == morning.house.children.size
}

test "even a short search's plan passes the check, for any household" (seed: Int, size: u8) {
  set_time_limit(120s)
  morning = generated.of_any_kind(seed, Int(size % 15))
  expect make_plan(morning, each(0, 10)).rides.size == morning.house.children.size
}

test "the search's plan passes the check, with limits on time alone" (seed: Int, size: u8) {
  set_time_limit(120s)
  count = Int(size % 10)
  morning = each(
    generated.with_limits(generated.of_any_kind(seed, count), seed, 40),
    generated.brief(seed, count),
  )
  expect make_plan(morning, each(0, 10)).rides.size == count
}

test "the search's plan passes the check, with some children off" (seed: Int, size: u8) {
  set_time_limit(120s)
  count = Int(size % 10)
  unlimited = generated.of_any_kind(seed, count)
  everyone =
    each(unlimited, generated.with_limits(unlimited, seed, 40), generated.brief(seed, count))
  morning = generated.with_some_off(everyone, seed)
  plan = make_plan(morning, each(0, 10))
  for who, rider in morning.house.children { expect plan.rides[who] is none or not rider.is_off }
}

test "a child who's off keeps the only adult in, if they're at home" {
  (from, limit, can_go) = each((0, 23, false), (0, 24, true), (2, 0, true))
  ivy = Child { ..child("Ivy", 1), from, home_alone_limit: limit, is_off: true }
  var morning = along_a_road([ivy, Child { ..child("Mia", 1), drivers: [0] }])
  morning.house.adults.truncate(1)
  expect make_plan(morning, 10).rides.map(ride => ride is not none) == [false, can_go]
}
