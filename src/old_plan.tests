import ./household { Child }
import ./model
import ./old_module { OldStop }
import ./samples { along_a_road, at, child }
import ./search

test "the old module adds each child where that drives least, whatever rules it breaks" {
  leo = Child { ..child("Leo", 2), seat_kind: "wheelchair", drivers: [1], ride_limit: 20 }
  expect OldPlan.of(along_a_road([child("Mia", 1), leo])) == OldPlan {
    driving: 40,
    rides: [OldRide { adult: 0, minutes: 34 }, OldRide { adult: 0, minutes: 22 }],
    faults: [:no_seats(0), :not_approved(1, 0), :too_long(1, 22)],
  }
}

test "it splits siblings who are due at once at different schools" {
  mia = Child { ..child("Mia", 1), due_by: at(8, 0) }
  var morning = along_a_road([mia, Child { ..mia, to: 2 }, Child { ..mia, to: 3 }])
  morning.house.children[1].party = 0
  plan = OldPlan.of(morning)
  expect plan.faults == [:split(0)] and plan.rides[2] is none
}

test "an answer that makes no sense is refused" {
  on = OldStop { child: 0, is_pickup: true, time: 480 }
  off = OldStop { child: 0, is_pickup: false, time: 492 }
  run = OldRun { adult: 0, car: 0, stops: [on, off] }
  morning = along_a_road([child("Mia", 1)])
  expect rides_in(morning, [run]) is not none

  OldModule.plan.answer_next(
    each(
      [run, run],
      [OldRun { ..run, adult: 2 }],
      [OldRun { ..run, car: 2 }],
      [OldRun { ..run, stops: [on] }],
      [OldRun { ..run, stops: [off] }],
      [OldRun { ..run, stops: [on, on, off] }],
      [OldRun { ..run, stops: [on, OldStop { ..off, time: 479 }] }],
      [OldRun { ..run, stops: [OldStop { ..on, child: 1 }] }],
    )
  )

  expect OldPlan.of(morning) fails NoOldPlan { .. }
}

// Leaves only the rules that the old module knows.
fn without_new_rules(take morning: Morning) -> Morning {
  for who in 0..morning.house.children.size {
    rider = morning.house.children[who]
    morning.house.children[who] = Child {
      ..rider,
      ride_limit: 1440,
      seat_kind: "belt",
      drivers: [0, 1],
      party: who,
    }
  }

  morning.house.cars[0] = samples.car("the van", ["belt", "belt", "belt"])
  morning
}

test "Python's times keep the rules that it knows" (seed: Int, size: u8) {
  morning = without_new_rules(samples.at_random(seed, Int(size % 9)))
  for run in OldModule.plan(morning.house, morning.drives) {
    order = run.stops.map(stop => {
      Event { child: stop.child, action: if stop.is_pickup { :pick_up } else { :drop_off } }
    })

    adult = morning.house.adults[run.adult]
    var moments: List<Int> = run.stops.map(stop => Int(stop.time))
    moments.extend([adult.free_from, adult.back_by, 0])
    for b in model.bounds(morning, run.adult, order) {
      expect moments[b.later] - moments[b.earlier] <= b.most
    }
  }
}

test "under the same rules, the search never does worse than insertion, and usually does better" {
  set_time_limit(120s)
  var wins = 0
  for seed in 0..40 {
    morning = without_new_rules(samples.at_random(seed, 8))
    before = OldPlan.of(morning)
    routes = search.best_routes(morning, 200)
    old_score = (before.rides.count(ride => ride is none), before.driving)
    new_score =
      (8 - routes.sum(route => route.order.size / 2), routes.sum(route => route.cost.driving))
    expect before.faults == [] and new_score <= old_score
    if new_score < old_score { wins += 1 }
  }

  expect wins > 20
}
