import ./clock
import ./events { Event }
import ./generated
import ./household { Child }
import ./model { Timed }
import ./orderings { order }
import ./route { Crew }
import ./samples { along_a_road, at, child }

// Ann makes the first run, and Bob the second.
fn routes_of(morning: Morning, orders: [List<Event>]) -> List<Route>? {
  var routes = List<Route>()
  for adult, events in orders {
    routes.push(try Route.of(morning, Crew { adult, car: adult }, events))
  }

  routes
}

fn shown(children: [Child], ann: Str, bob: Str) -> Text? {
  morning = along_a_road(children)
  found = try times(morning, try routes_of(morning, [order(ann), order(bob)]))
  found.map(run => run.map(time => clock.show(time)).join(" ")).join(", ")
}

fn ivy(limit: Int) -> Child { Child { ..child("Ivy", 1), home_alone_limit: limit } }

test "a trip waits for the other adult only as long as a limit needs" {
  mia = child("Mia", 1)
  expect shown([mia, mia, ivy(24)], "Aa", "Bb") == "07:48 08:00, 07:48 08:00"
  expect shown([mia, mia, ivy(23)], "Aa", "Bb") == "07:48 08:00, 07:49 08:01"
  expect shown([mia, mia, ivy(0)], "Aa", "Bb") == "07:48 08:00, 08:12 08:24"
}

test "the earlier trip waits if the later one can't" {
  leo = Child { ..child("Leo", 1), gate_opens: at(8, 5), due_by: at(8, 10) }
  expect shown([child("Mia", 1), leo, ivy(0)], "Aa", "Bb") == "08:17 08:29, 07:53 08:05"
  expect shown([leo, leo, ivy(0)], "Aa", "Bb") is none
}

fn trip_ends(runs: [Timed]) -> List<Int> {
  var ends = List<Int>()
  for run in runs {
    for at, time in run.times {
      if 2 * run.order[..at + 1].count(event => event.action is :pick_up) == at + 1 {
        ends.push(time)
      }
    }
  }

  ends
}

test "trips that are put off keep every rule, and none could have ended sooner" {
  set_time_limit(120s)
  var changed = 0
  for seed in 0..6000 {
    (morning, orders) = generated.brief_runs(seed)
    routes = routes_of(morning, orders) else continue
    found = times(morning, routes) else continue
    runs = [0, 1].map(adult => Timed { adult, order: orders[adult], times: found[adult] })
    usual = [0, 1].map(adult => Timed { ..runs[adult], times: routes[adult].times })
    if model.keeps_limits(morning, usual) {
      expect (seed, runs) == (seed, usual)
      continue
    }

    changed += 1
    timings = [0, 1].map(adult => model.every_timing(morning, adult, orders[adult]))
    expect timings[0].has(runs[0]) and timings[1].has(runs[1]) and model.keeps_limits(morning, runs)

    ends = trip_ends(runs)
    for first in timings[0] {
      for second in timings[1] {
        others = trip_ends([first, second])
        if others == ends or any trip, end in others { end > ends[trip] } { continue }
        expect (seed, model.keeps_limits(morning, [first, second])) == (seed, false)
      }
    }
  }

  expect changed > 50
}
