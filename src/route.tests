import ./orderings { order }
import ./samples { along_a_road, child }

test "taking a child off retimes the rest" {
  morning = along_a_road([child("Leo", 2), child("Mia", 1)])
  van = Crew { adult: 0, car: 0 }
  both = Route.of(morning, van, order("BAba")) else panic("fits")
  expect both.without(morning, [1])?.cost == Cost { driving: 40, riding: 22 }
  expect both.without(morning, [0, 1]) == Route.empty(van)
}
