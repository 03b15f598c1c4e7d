import ./generated
import ./household { Child }
import ./model
import ./orderings { order }
import ./samples { along_a_road, as_siblings, child }

const van = Crew { adult: 0, car: 0 }

fn adding(morning: Morning, parties: [List<Size>]) -> Route? {
  var route = Route.empty(van), notebook = Notebook.for_household(morning.house)
  for party in parties {
    route = try route.with_party(morning, party, edit notebook, () => false)
  }

  route
}

test "a school on the way adds no driving, and is visited on the way out" {
  route = adding(along_a_road([child("Leo", 2), child("Mia", 1)]), [[0], [1]]) else panic("fits")
  expect route.cost == Cost { driving: 40, riding: 12 + 24 }
  expect route.order[2..] == order("ba")
}

test "a tight limit sends the car to the far school first" {
  morning = along_a_road([Child { ..child("Leo", 2), ride_limit: 23 }, child("Mia", 1)])
  expect adding(morning, [[0], [1]])?.cost == Cost { driving: 40, riding: 22 + 34 }
}

test "one toddler seat means two trips, which siblings can't make" {
  toddlers = [1, 2].map(school => Child { ..child("", school), seat_kind: "toddler" })
  route = adding(along_a_road(toddlers), [[0], [1]]) else panic("fits")
  expect route.cost == Cost { driving: 20 + 40, riding: 12 + 22 }
  expect route.order.map(event => event.action) == [:pick_up, :drop_off, :pick_up, :drop_off]
  expect adding(as_siblings(toddlers), [[0, 1]]) is none
}

test "only an approved driver takes a child" {
  expect adding(along_a_road([Child { ..child("Mia", 1), drivers: [1] }]), [[0]]) is none
}

test "taking a child off retimes the rest" {
  morning = along_a_road([child("Leo", 2), child("Mia", 1)])
  both = adding(morning, [[0], [1]]) else panic("fits")
  expect both.without(morning, [1])?.cost == Cost { driving: 40, riding: 22 }
  expect both.without(morning, [0, 1]) == Route.empty(van)
}

test "a party has a route of its own whenever any order of its stops works" (seed: Int, size: u8) {
  var morning = generated.of_any_kind(seed, 1 + Int(size % 3))
  morning.house.cars[0] = samples.car("", ["belt booster", "belt toddler", "belt booster toddler"])
  for edit sibling in morning.house.children { sibling.drivers = [0] }
  samples.make_all_siblings(edit morning)

  party = model.party_of(morning, 0)
  found = Route.empty(van).with_party_anywhere(morning, party)
  expect (found is not none) == model.could_join(morning, 0, 0, [], party)
  if found is some(route) {
    expect route.order.size == 2 * party.size and model.could_join(morning, 0, 0, route.order, [])
  }
}

// Trying every order is too slow a model for these sizes, so each household is built round a run.
test "up to eight siblings are fitted into a run that has room for them" (seed: Int, size: u8) {
  (siblings, others) = (2 + Int(size % 7), Int(size / 7 % 5))
  (morning, known) = generated.with_a_known_run(seed, siblings, others) else return
  expect model.could_join(morning, 0, 0, known, [])

  before = Route.of(morning, van, known.filter(event => event.child >= siblings)) else return
  after = before.with_party_anywhere(morning, model.party_of(morning, 0))
  expect after is some(route)
    and route.order.size == known.size
    and model.could_join(morning, 0, 0, route.order, [])
}
