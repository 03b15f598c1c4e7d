import ./events { Event }
import ./generated
import ./household { Adult, Child }
import ./model
import ./orderings
import ./samples { along_a_road, as_siblings, at, child }

// The children left out, and the minutes driven.
fn outcome(morning: Morning, rounds: Size) -> (Int, Int) {
  mode: Mode = if morning.house.has_home_alone_limit() { :within_limits } else { :ignoring_limits }
  routes = best_routes(morning, rounds, mode)
  taken = routes.sum(route => route.order.size / 2)
  (morning.house.children.size - taken, routes.sum(route => route.cost.driving))
}

test "the adults swap cars when a child's only driver needs the other car's seat" {
  morning = along_a_road([Child { ..child("Leo", 1), seat_kind: "toddler", drivers: [1] }])
  expect best_routes(morning, 10).map(route => route.crew) == [Crew { adult: 1, car: 0 }]
}

test "with one place left, two siblings come before a child alone" {
  due = Child { ..child("", 4), due_by: at(8, 0), drivers: [1] }
  var morning = along_a_road([Child { ..due, to: 1 }, due, due])
  samples.make_siblings(edit morning, 1, 2)
  expect outcome(morning, 50) == (1, 80)
}

test "each way to share out the cars is listed once" {
  var house = along_a_road([]).house
  expect lineups(house).size == 2
  house.adults.push(Adult { ..house.adults[0], cars: [1] })
  expect lineups(house).size == 4
  for edit adult in house.adults { adult.cars = [0] }
  expect lineups(house).map(crews => crews.size) == [1, 1, 1]
}

test "with no children or no adults, nobody drives" {
  expect best_routes(along_a_road([]), 10) == []

  var morning = along_a_road([child("Mia", 1)])
  morning.house.adults = []
  expect best_routes(morning, 10) == []
}

// The search isn't certain to find the best plan, so these households are fixed and not generated.
test "in small households, the search does as well as trying every plan" {
  set_time_limit(120s)
  for seed in 0..150 {
    morning = generated.at_random(seed, 2 + seed % 3)
    expect (seed, outcome(morning, 300)) == (seed, model.best_possible(morning))
  }
}

test "four siblings at different schools get the best run there is" {
  set_time_limit(120s)
  for seed in 0..20 {
    var morning = generated.at_random(seed, 4)
    morning.house.cars[0] = samples.car("the van", ["belt", "belt", "belt", "belt"])
    samples.make_all_siblings(edit morning)
    for edit sibling in morning.house.children {
      sibling = Child { ..sibling, seat_kind: "belt", drivers: [0, 1], ride_limit: 45 }
    }

    expect (seed, outcome(morning, 300)) == (seed, model.best_possible(morning))
  }
}

test "stopping at a plan that can't be beaten changes no plan" {
  set_time_limit(120s)
  var stopped = 0
  for seed in 0..300 {
    var morning = generated.of_any_kind(seed, 1 + seed % 5)
    home = morning.house.home
    for edit rider in morning.house.children {
      rider = Child { ..rider, from: home, to: (home + 1) % 5, seat_kind: "belt", ride_limit: 50 }
    }

    if seed % 3 == 0 { morning = generated.with_some_off(morning, seed) }
    goal = unbeatable_score(morning) else continue
    var unstopped = Search { ..Search(morning, 20, :ignoring_limits), goal: none }
    drafts = lineups(morning.house).map(crews => unstopped.best_draft(crews))
    best = drafts.min_by(draft => draft.score()) else continue
    expect best.score() >= goal and best_routes(morning, 20) == best.routes
    if best.score() == goal { stopped += 1 }
  }

  expect stopped > 50
}

test "siblings' wait at the gate is part of the score that can't be beaten" {
  morning =
    as_siblings([Child { ..child("Mia", 1), gate_opens: 0, due_by: at(7, 55) }, child("Leo", 1)])
  cost = Cost { driving: 20, riding: 12 + 17 }
  expect unbeatable_score(morning)?.cost == cost
  expect best_routes(morning, 10).map(route => route.cost) == [cost]
}

test "no score is called unbeatable unless everyone goes from home to one school" {
  other = each(child("Leo", 2), Child { ..child("Leo", 1), from: 2 })
  expect unbeatable_score(along_a_road([child("Mia", 1), other])) is none
}

// The cases in which the model can try every place for a party. route.tests has larger ones.
fn is_small(party: Party, others_on_run: Int) -> Bool {
  match party.size {
    1 => true
    2 => others_on_run <= 5
    3 => others_on_run <= 1
    4 => others_on_run == 0
    else => false
  }
}

// Lists those parties that were left out, though they fit in a spare car or in a run as it stands.
fn needlessly_left_out(morning: Morning, rounds: Size) -> List<Party> {
  routes = best_routes(morning, rounds)
  var found = List<Party>()
  for who in 0..morning.house.children.size {
    party = model.party_of(morning, who)
    if party[0] != who { continue }
    if routes.any(route => route.order.any(event => event.child == who)) { continue }

    for adult, driver in morning.house.adults {
      for car in driver.cars {
        busy = routes.filter(route => route.crew.adult == adult or route.crew.car == car)
        if busy.any(route => route.crew != Crew { adult, car }) { continue }

        order = busy.flat_map(route => route.order)
        if is_small(party, order.size / 2) and model.could_join(morning, adult, car, order, party) {
          found.push_unique(party)
        }
      }
    }
  }

  found
}

test "however short the search, nobody is left out who would simply fit" (seed: Int, size: u8) {
  set_time_limit(120s)
  morning = generated.of_any_kind(seed, 1 + Int(size % 14))
  expect needlessly_left_out(morning, each(0, 10)) == []
}

// With no rounds, each of these households once had someone left out.
test "a place that's still free at the end is filled" {
  seed = each(1153, 1702, 2133, 2394, 2451, 2755)
  expect needlessly_left_out(generated.of_any_kind(seed, 3 + seed % 8), 0) == []
}

test "siblings go together even if neither could go alone" {
  expect outcome(samples.each_others_shortcut(), 10) == (0, 40)
}

test "five siblings aren't left at home beside an idle car" {
  var morning = samples.each_others_shortcut()
  morning.house.cars[0] = samples.car("the van", List.filled(5, "belt"))
  for _ in 0..3 { morning.house.children.push(morning.house.children[1]) }
  expect outcome(morning, 200) == (0, 40)
}

test "siblings who need each other's stops don't lose the only car to a child alone" {
  var morning = samples.each_others_shortcut()
  morning.house.cars = [samples.car("the mini", ["belt", "belt"])]
  morning.house.adults = [Adult { ..morning.house.adults[0], cars: [0] }]
  for edit sibling in morning.house.children { sibling.due_by = at(8, 15) }
  morning.house.children.push(Child { ..child("Kai", 4), due_by: at(8, 0), party: 2 })
  expect outcome(morning, 200) == (1, 40)
}

test "a plan never takes fewer children than a group that could go by itself" (
  seed: Int,
  size: u8,
) {
  siblings = 2 + Int(size % 7)
  (known, _) = generated.with_a_known_run(seed, siblings, 0) else return

  // Up to three other children want the same driver, seats and journeys.
  var morning = copy known
  for who in 0..min(siblings, 1 + Int(size / 7 % 3)) {
    morning.house.children.push(Child { ..known.house.children[who], party: siblings + who })
  }

  (left_out, _) = outcome(morning, each(0, 10))
  expect morning.house.children.size - left_out >= siblings
}

test "children who can't be left alone go together, though neither could go first" {
  var morning = along_a_road(List.filled(3, Child { ..child("", 1), home_alone_limit: 0 }))
  morning.house.adults.truncate(1)
  morning.house.cars[0] = samples.car("the van", ["belt", "belt", "belt"])
  expect outcome(morning, 50) == (0, 20)

  // With a seat too few, someone would always be left.
  morning.house.cars[0].seats.truncate(2)
  expect outcome(morning, 50) == (3, 0)
}

test "within limits on time alone, the search does as well as trying every plan at every time" {
  set_time_limit(120s)
  var held_back = 0
  for seed in 0..200 {
    morning = generated.brief(seed, 2 + seed % 3)
    best = model.best_within_limits(morning)
    expect (seed, outcome(morning, 200)) == (seed, best)
    if best != model.best_possible(morning) { held_back += 1 }
  }

  expect held_back > 10
}

test "within the limits of children who are off, the search does as well as trying every plan" {
  set_time_limit(120s)
  var held_back = 0
  for seed in 0..200 {
    morning = generated.with_some_off(generated.brief(seed, 3 + seed % 3), seed)
    best = model.best_within_limits(morning)
    expect (seed, outcome(morning, 200)) == (seed, best)

    var unminded = copy morning
    for edit rider in unminded.house.children {
      if rider.is_off { rider.home_alone_limit = none }
    }

    if best != model.best_within_limits(unminded) { held_back += 1 }
  }

  expect held_back > 10
}

// Says whether one child or two could be put among a crew's events, with every run timed afresh.
fn fits_within_limits(morning: Morning, routes: [Route], crew: Crew, party: Party) -> Bool {
  other = routes.first_where(route => route.crew != crew)
  if routes.any(route => route.crew != crew and not can_both_drive(route.crew, crew)) {
    return false
  }

  var orders: List<List<Event>> = [routes.first_where(route => route.crew == crew)?.order else []]
  for who in party {
    if not morning.house.children[who].drivers.has(crew.adult) { return false }
    orders = orders.flat_map(order => orderings.ways_to_add(order, who))
  }

  beside = (1 - crew.adult, other?.order else [])
  orders.any(order => {
    model.could_join(morning, crew.adult, crew.car, order, [])
      and model.can_keep_limits(morning, [(crew.adult, order), beside])
  })
}

test "however short the search, nobody is left out who would fit within every limit" {
  set_time_limit(120s)
  is_anyone_off = each(false, true)
  for seed in 0..600 {
    everyone = generated.brief(seed, 2 + seed % 5)
    morning = if is_anyone_off { generated.with_some_off(everyone, seed) } else { everyone }
    routes = best_routes(morning, seed % 2 * 10, :within_limits)
    for party in parties_going(morning.house) {
      if party.size > 2 or routes.any(route => route.takes(party[0])) { continue }
      fitting =
        crews_of(morning.house).filter(crew => fits_within_limits(morning, routes, crew, party))
      expect (seed, party, fitting) == (seed, party, [])
    }
  }
}

// A search that only ever followed a few ways of waiting missed these. The scores are the best from
// trying every order of stops.
test "the search finds best plans that are hard to time" {
  set_time_limit(120s)
  (seed, best) = each((3993, (2, 55)), (4713, (0, 88)))
  var morning = generated.with_limits(generated.at_random(seed, 6), seed, 40)
  for edit rider in morning.house.children { rider.seat_kind = "belt" }
  expect outcome(morning, 300) == best
}

// Ann gets in with Kai aboard just as Bob's hours end, but only if Leo gets in before Mia.
test "siblings get in at home in whichever order keeps an adult there" {
  kai = Child { ..child("Kai", 2), from: 1, drivers: [0] }
  mia = Child { ..kai, name: "Mia", from: 0, ready_at: at(8, 0) }
  ivy = Child { ..child("Ivy", 1), home_alone_limit: 44 }
  var morning = along_a_road([kai, mia, Child { ..mia, name: "Leo", ready_at: at(7, 42) }, ivy])
  samples.make_siblings(edit morning, 1, 2)
  morning.house.cars[0] = samples.car("the van", ["belt", "belt", "belt"])
  morning.house.adults[1].back_by = at(7, 42)

  run = Route.of(morning, Crew { adult: 0, car: 0 }, orderings.order("Aa")) else panic("Kai fits")
  var routes: List<Route> = [run], judge = Judge.careful(:within_limits)
  expect find_room(morning, edit routes, [1, 2], [3], edit judge)
}
