import ./household { Child }
import ./orderings { order }
import ./route { Crew }
import ./samples { along_a_road, child }

test "a route that leaves a child too long is only allowed if the limits are ignored" {
  var morning = along_a_road([child("Mia", 1), Child { ..child("Leo", 1), home_alone_limit: 0 }])
  morning.house.adults.truncate(1)
  two_trips = Route.of(morning, Crew { adult: 0, car: 0 }, order("AaBb")) else panic("fits")

  mode = each(Mode.all)
  var judge = each(Judge.careful(mode), Judge.hasty(mode))
  expect judge.allows(morning, two_trips, [], []) == (mode is :ignoring_limits)
  expect judge.allows_by_itself(morning, two_trips) == (mode is :ignoring_limits)
}
