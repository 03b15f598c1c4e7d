import ./household { Child }
import ./orderings { order }
import ./route { Crew }
import ./samples { along_a_road, as_siblings, child }

const van = Crew { adult: 0, car: 0 }

fn adding(morning: Morning, parties: [List<Size>]) -> Route? {
  var route = Route.empty(van), notebook = Notebook.for_household(morning.house)
  for party in parties {
    route = try with_party(morning, route, party, edit notebook, () => false)
  }

  route
}

test "a school on the way adds no driving, and is visited on the way out" {
  route = adding(along_a_road([child("Leo", 2), child("Mia", 1)]), [[0], [1]]) else panic("fits")
  expect route.cost == Cost { driving: 40, riding: 12 + 24 }
  expect route.order[2..] == order("ba")
}

test "a tight limit sends the car to the far school first" {
  morning = along_a_road([Child { ..child("Leo", 2), ride_limit: 23 }, child("Mia", 1)])
  expect adding(morning, [[0], [1]])?.cost == Cost { driving: 40, riding: 22 + 34 }
}

test "one toddler seat means two trips, which siblings can't make" {
  toddlers = [1, 2].map(school => Child { ..child("", school), seat_kind: "toddler" })
  route = adding(along_a_road(toddlers), [[0], [1]]) else panic("fits")
  expect route.cost == Cost { driving: 20 + 40, riding: 12 + 22 }
  expect route.order.map(event => event.action) == [:pick_up, :drop_off, :pick_up, :drop_off]
  expect adding(as_siblings(toddlers), [[0, 1]]) is none
}

test "only an approved driver takes a child" {
  expect adding(along_a_road([Child { ..child("Mia", 1), drivers: [1] }]), [[0]]) is none
}
