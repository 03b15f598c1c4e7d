import ./generated
import ./model
import ./samples

const van = Crew { adult: 0, car: 0 }

test "a party has a route of its own whenever any order of its stops works" (seed: Int, size: u8) {
  var morning = generated.of_any_kind(seed, 1 + Int(size % 3))
  morning.house.cars[0] = samples.car("", ["belt booster", "belt toddler", "belt booster toddler"])
  for edit sibling in morning.house.children { sibling.drivers = [0] }
  samples.make_all_siblings(edit morning)

  party = model.party_of(morning, 0)
  found = with_party_anywhere(morning, Route.empty(van), party)
  expect (found is not none) == model.could_join(morning, 0, 0, [], party)
  if found is some(route) {
    expect route.order.size == 2 * party.size and model.could_join(morning, 0, 0, route.order, [])
  }
}

// Trying every order is too slow a model for these sizes, so each household is built round a run.
test "up to eight siblings are fitted into a run that has room for them" (seed: Int, size: u8) {
  (siblings, others) = (2 + Int(size % 7), Int(size / 7 % 5))
  (morning, known) = generated.with_a_known_run(seed, siblings, others) else return
  expect model.could_join(morning, 0, 0, known, [])

  before = Route.of(morning, van, known.filter(event => event.child >= siblings)) else return
  after = with_party_anywhere(morning, before, model.party_of(morning, 0))
  expect after is some(route)
    and route.order.size == known.size
    and model.could_join(morning, 0, 0, route.order, [])
}
