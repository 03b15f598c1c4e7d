import ./household { Child }
import ./plan { Ride }
import ./samples { along_a_road, at, child }

test "a run starts and ends at home, even if its rides don't" {
  plan = make_plan(along_a_road([Child { ..child("Mia", 2), from: 1, drivers: [0] }]), 10)
  expect plan.rides == [Ride { run: 0, seat: 0, on: 1, off: 2 }]
  expect plan.runs[0].stops.map(stop => (stop.place, stop.time))
    == [(0, at(7, 36)), (1, at(7, 48)), (2, at(8, 0)), (0, at(8, 22))]
}

test "children who get in together share a stop, and a ride can end at home" {
  homeward = Child { ..child("", 0), from: 1 }
  plan = make_plan(along_a_road([homeward, homeward]), 10)
  expect plan.runs.map(run => run.stops.map(stop => stop.place)) == [[0, 1, 0]]
}

// make_plan panics if the check refuses what the search found.
test "whatever the household, the search's plan passes the check" (seed: Int, size: u8) {
  morning = samples.at_random(seed, Int(size % 11))
  expect make_plan(morning, 15).rides.size == morning.house.children.size
}

test "so it does for a household of any kind, however short the search" (seed: Int, size: u8) {
  set_time_limit(120s)
  morning = samples.of_any_kind(seed, Int(size % 15))
  expect make_plan(morning, each(0, 10)).rides.size == morning.house.children.size
}

test "so it does with limits on time alone" (seed: Int, size: u8) {
  set_time_limit(120s)
  count = Int(size % 10)
  morning = each(
    samples.with_limits(samples.of_any_kind(seed, count), seed, 40),
    samples.brief(seed, count),
  )
  expect make_plan(morning, each(0, 10)).rides.size == count
}
