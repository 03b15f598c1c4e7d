import random
import ./generated
import ./household { Adult, Child }
import ./model
import ./old_module { OldStop }
import ./orderings
import ./planner
import ./samples { along_a_road, as_siblings, at, child }
import ./search

test "the old module adds each child where that drives least, whatever rules it breaks" {
  leo = Child { ..child("Leo", 2), seat_kind: "wheelchair", drivers: [1], ride_limit: 20 }
  expect OldPlan.of(along_a_road([child("Mia", 1), leo])) == OldPlan {
    driving: 40,
    rides: [OldRide { adult: 0, minutes: 34 }, OldRide { adult: 0, minutes: 22 }],
    faults: [:no_seats(0), :not_approved(1, 0), :too_long(1, 22)],
  }
}

test "the old module splits siblings who are due at once at different schools" {
  mia = Child { ..child("Mia", 1), due_by: at(8, 0) }
  var morning = along_a_road([mia, Child { ..mia, to: 2 }, Child { ..mia, to: 3 }])
  samples.make_siblings(edit morning, 0, 1)
  plan = OldPlan.of(morning)
  expect plan.faults == [:split(0)] and plan.rides[2] is none
}

test "an old plan that makes no sense is refused" {
  on = OldStop { child: 0, is_pickup: true, time: 480 }
  off = OldStop { child: 0, is_pickup: false, time: 492 }
  run = OldRun { adult: 0, car: 0, stops: [on, off] }
  morning = along_a_road([child("Mia", 1)])
  expect rides_in(morning, [run]) is not none

  OldModule.plan.answer_next(
    each(
      [run, run],
      [OldRun { ..run, adult: 2 }],
      [OldRun { ..run, car: 2 }],
      [OldRun { ..run, stops: [on] }],
      [OldRun { ..run, stops: [off] }],
      [OldRun { ..run, stops: [on, on, off] }],
      [OldRun { ..run, stops: [on, OldStop { ..off, time: 479 }] }],
      [OldRun { ..run, stops: [OldStop { ..on, child: 1 }] }],
    )
  )

  expect OldPlan.of(morning) fails NoOldPlan { .. }
}

test "an old plan that takes a child who's off is refused" {
  on = OldStop { child: 0, is_pickup: true, time: 480 }
  stops: List<OldStop> = [on, OldStop { ..on, is_pickup: false, time: 492 }]
  OldModule.plan.answer_next([OldRun { adult: 0, car: 0, stops }])
  expect OldPlan.of(along_a_road([Child { ..child("Mia", 1), is_off: true }])) fails NoOldPlan {
    ..,
  }
}

test "a child who's off has no old ride, but their limit on time alone still counts" {
  ivy = Child { ..child("Ivy", 4), home_alone_limit: 23, is_off: true }
  var morning = along_a_road([ivy, child("Mia", 1)])
  morning.house.adults.truncate(1)
  expect OldPlan.of(morning) == OldPlan {
    driving: 20,
    rides: [none, OldRide { adult: 0, minutes: 12 }],
    faults: [:left_alone(0, 24)],
  }
}

test "an old run that overhangs the day is measured as far as the day goes" {
  (on, off, alone) = each((5, 17, 39), (1420, 1432, 31))
  ivy = Child { ..child("Ivy", 1), home_alone_limit: 0 }
  var morning = along_a_road([Child { ..child("Mia", 2), from: 1 }, ivy])
  morning.house.adults = [Adult { name: "Ann", cars: [0], free_from: 0, back_by: 1439 }]
  stops: List<OldStop> = [
    OldStop { child: 0, is_pickup: true, time: on },
    OldStop { child: 0, is_pickup: false, time: off },
  ]

  OldModule.plan.answer_next([OldRun { adult: 0, car: 0, stops }])
  expect OldPlan.of(morning).faults == [:left_alone(1, alone)]
}

// The models below have their own, so that they share nothing with the code that they check.
fn as_event(stop: OldStop) -> Event {
  Event { child: stop.child, action: if stop.is_pickup { :pick_up } else { :drop_off } }
}

// Leaves only the rules that the old module knows.
fn without_new_rules(take morning: Morning) -> Morning {
  for who in 0..morning.house.children.size {
    rider = morning.house.children[who]
    morning.house.children[who] = Child {
      ..rider,
      ride_limit: 1440,
      seat_kind: "belt",
      drivers: [0, 1],
      party: who,
    }
  }

  morning.house.cars[0] = samples.car("the van", ["belt", "belt", "belt"])
  morning
}

test "Python's times keep the rules that it knows" (seed: Int, size: u8) {
  count = Int(size % 9)
  morning =
    without_new_rules(each(generated.at_random(seed, count), generated.of_any_kind(seed, count)))
  for run in OldModule.plan(morning.house, morning.drives) {
    order = run.stops.map(as_event)
    adult = morning.house.adults[run.adult]
    var moments: List<Int> = run.stops.map(stop => Int(stop.time))
    moments.extend([adult.free_from, adult.back_by, 0])
    for b in model.bounds(morning, run.adult, order) {
      expect moments[b.later] - moments[b.earlier] <= b.most
    }
  }
}

test "under the same rules, the search never does worse than insertion, and usually does better" {
  set_time_limit(120s)
  var wins = 0
  for seed in 0..40 {
    morning = without_new_rules(generated.at_random(seed, 8))
    before = OldPlan.of(morning)
    routes = search.best_routes(morning, 200)
    old_score = (before.rides.count(ride => ride is none), before.driving)
    new_score =
      (8 - routes.sum(route => route.order.size / 2), routes.sum(route => route.cost.driving))
    expect before.faults == [] and new_score <= old_score
    if new_score < old_score { wins += 1 }
  }

  expect wins > 20
}

test "siblings on two runs are split, even if one adult drives both" {
  morning = as_siblings([child("Mia", 1), child("Leo", 1)])
  OldModule.plan.answer_next(List.filled_by(2, who => OldRun {
    adult: 0,
    car: 0,
    stops: [
      OldStop { child: who, is_pickup: true, time: 470 + 30 * who },
      OldStop { child: who, is_pickup: false, time: 482 + 30 * who },
    ],
  }))

  expect OldPlan.of(morning).faults == [:split(0)]
}

// Lets each child out ahead of anyone who gets in at the same place and minute.
fn can_be_seated(morning: Morning, run: OldRun) -> Bool {
  var order = List<Event>()
  for stop in run.stops {
    var at = order.size
    while at > 0 and not stop.is_pickup and run.stops[at - 1].time == stop.time {
      if order[at - 1].place(morning.house) != morning.house.children[stop.child].to { break }
      at -= 1
    }

    order.insert(at, as_event(stop))
  }

  model.can_be_seated(morning, run.car, order)
}

// Works out from the rules what OldPlan.of should make of these runs.
fn expect_measured(morning: Morning, runs: [OldRun], measured: OldPlan) {
  house = morning.house
  var rides: List<OldRide?> = List.filled(house.children.size, none)
  var driving = 0, faults = Set<Fault>(), timed = List<model.Timed>()
  for run in runs {
    order = run.stops.map(as_event)
    driving += model.driving(morning, order)
    timed.push(model.Timed {
      adult: run.adult,
      order,
      times: run.stops.map(stop => Int(stop.time)),
    })

    if not can_be_seated(morning, run) { _ = faults.add(:no_seats(run.car)) }
    for who, rider in house.children {
      [on, off] = run.stops.filter(stop => stop.child == who) else continue
      minutes = off.time - on.time
      rides[who] = OldRide { adult: run.adult, minutes }
      if minutes > rider.ride_limit { _ = faults.add(:too_long(who, minutes)) }
      if not rider.drivers.has(run.adult) { _ = faults.add(:not_approved(who, run.adult)) }

      // With everyone else counted as alone, the model speaks of just this party.
      party = model.party_of(morning, who)
      var only_them = copy morning
      for other in 0..house.children.size {
        only_them.house.children[other].party = if party.has(other) { 0 } else { other + 1 }
      }

      is_whole = party.all(other => run.stops.any(stop => stop.child == other))
      if not is_whole or not model.siblings_stay_together(only_them, order) {
        _ = faults.add(:split(party[0]))
      }
    }
  }

  var last_faults = List<Fault>()
  for who, minutes in model.minutes_alone(morning, timed) {
    limit = house.children[who].home_alone_limit else continue
    if minutes > limit { last_faults.push(:left_alone(who, minutes)) }
  }

  faults.extend(last_faults)
  expect measured.faults.last_items(last_faults.size) == last_faults
  expect measured.driving == driving and measured.rides == rides
  expect Set.of(measured.faults) == faults and measured.faults.size == faults.size
}

test "the old module's plan is measured by the rules" (seed: Int, size: u8) {
  unlimited = generated.of_any_kind(seed, Int(size % 9))
  limited = generated.with_limits(unlimited, seed, 30)
  morning = each(unlimited, limited, generated.with_some_off(limited, seed))
  expect_measured(morning, OldModule.plan(morning.house, morning.drives), OldPlan.of(morning))
}

// The family's real module may plan in ways that its stand-in never does.
test "an old plan that's drawn at random is measured by the rules" (seed: Int, size: u8) {
  count = Int(size % 8)
  var rng = random.new(seed), time = 0
  longest_step = each(20, 2)
  unlimited = generated.of_any_kind(seed, count)
  morning = each(unlimited, generated.with_limits(unlimited, seed, 30))
  var runs = List.filled_by(3, _ => OldRun {
    adult: rng.below(morning.house.adults.size),
    car: rng.below(morning.house.cars.size),
    stops: [],
  })

  // Most children are on the first run, and some are on none.
  run_of = List.filled_by(count, _ => max(rng.below(8) - 4, 0))
  for event in orderings.shuffled_order(seed, count) {
    time += rng.below(longest_step)
    edit run = runs.get(run_of[event.child]) else continue
    run.stops.push(OldStop { child: event.child, is_pickup: event.action is :pick_up, time })
  }

  OldModule.plan.answer_next(runs)
  expect_measured(morning, runs, OldPlan.of(morning))
}

test "runs that pass the new plan's check have no fault, however each stop is listed" {
  set_time_limit(120s)
  for seed in 0..600 {
    var rng = random.new(seed), runs = List<OldRun>()
    unlimited = generated.of_any_kind(seed, 2 + seed % 9)
    morning = if seed % 3 == 0 { generated.with_limits(unlimited, seed, 30) } else { unlimited }
    plan = planner.make_plan(morning, 3)
    for which, run in plan.runs {
      var listed = List<OldStop>()
      for at, stop in run.stops {
        first = listed.size
        for who, entry in plan.rides {
          ride = entry else continue
          if ride.run != which or (ride.on != at and ride.off != at) { continue }
          listed.push(OldStop { child: who, is_pickup: ride.on == at, time: stop.time })
        }

        rng.shuffle(edit listed[first..])
      }

      runs.push(OldRun { adult: run.adult, car: run.car, stops: listed })
    }

    OldModule.plan.answer_next(runs)
    expect (seed, OldPlan.of(morning).faults) == (seed, [])
  }
}
