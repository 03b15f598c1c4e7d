import random
import ./generated
import ./orderings
import ./route { Crew, Route }

// Builds up a run a child at a time, and at each step times and seats every way to add the next.
test "no opening that works is ruled out, or thought worse than it is" {
  set_time_limit(120s)
  var working = 0, ruled_out = 0
  for seed in 0..3000 {
    var rng = random.new(seed)
    morning = if seed % 2 == 0 {
      generated.of_any_kind(seed, 8)
    } else {
      (generated.with_a_known_run(seed, 2 + seed % 3, seed % 5) else continue).0
    }

    house = morning.house
    var run = Route.empty(Crew { adult: 0, car: 0 })
    for who in 0..house.children.size {
      listed = list(morning, house.adults[0], house.cars[0], run.order, who)
      ruled_out += listed.count(opening => opening.least_riding is none)
      grown =
        orderings.ways_to_add(run.order, who).filter_map(way => Route.of(morning, run.crew, way))
      for way in grown {
        on = way.order.find_where(event => event.child == who) else panic("gets in")
        after = way.order.find_last_where(event => event.child == who) else panic("gets out")
        opening = listed.first_where(opening => (opening.on, opening.off) == (on, after - 1))
        expect opening?.added == way.cost.driving - run.cost.driving
        expect opening?.least_riding is some(least) and least <= way.cost.riding
      }

      working += grown.size
      run = rng.choice(grown) else continue
    }
  }

  expect working > 10_000 and ruled_out > 10_000
}
