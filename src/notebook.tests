import random
import ./generated
import ./insertion
import ./model

test "a notebook that's been written in gives the same routes as none" (seed: Int, size: u8) {
  morning = generated.of_any_kind(seed, 1 + Int(size % 6))
  house = morning.house
  var rng = random.new(seed), kept = Notebook.for_household(house), unkept = Notebook.forgetful()
  expect kept.is_worth_keeping

  for _ in 0..30 {
    var route =
      Route.empty(Crew { adult: rng.below(house.adults.size), car: rng.below(house.cars.size) })
    for _ in house.children {
      var party = model.party_of(morning, rng.below(house.children.size))
      if route.takes(party[0]) { continue }

      rng.shuffle(edit party)
      odd_one = rng.below(3)
      var same_rng = copy rng
      grown = insertion.with_party(
        morning,
        route,
        party,
        edit kept,
        () => rng.chance(0.2),
        run => run.cost.riding % 3 != odd_one,
      )
      expect grown == insertion.with_party(
        morning,
        route,
        party,
        edit unkept,
        () => same_rng.chance(0.2),
        run => run.cost.riding % 3 != odd_one,
      )
      route = grown else continue
    }
  }
}
