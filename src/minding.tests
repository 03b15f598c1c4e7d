import ./events { Event }
import ./generated
import ./household { Child }
import ./model
import ./orderings { order }
import ./route { Crew }
import ./samples { along_a_road, at, child }

// Ann makes the first run, and Bob the second. Returns none unless each keeps the other rules.
fn can_keep(morning: Morning, orders: [List<Event>]) -> Bool? {
  var drivers = List<Errands>()
  for adult, events in orders {
    route = try Route.of(morning, Crew { adult, car: adult }, events)
    drivers.push(Errands.of(morning, route, route.leeway(morning)))
  }

  everyone: List<Size> = List.filled_by(morning.house.children.size, who => who)
  staying =
    everyone.filter(who => not orders.any(events => events.any(event => event.child == who)))
  var patience = Patience.endless()
  can_keep_limits(morning.house, drivers, limit_of_staying(morning.house, staying), edit patience)
}

test "one adult can wait for the other, if there's time" {
  mia = Child { ..child("Mia", 1), due_by: at(8, 0) }
  ivy = Child { ..child("Ivy", 1), home_alone_limit: 5 }
  (in_time, too_soon) = (Child { ..mia, due_by: at(8, 19) }, Child { ..mia, due_by: at(8, 18) })
  expect can_keep(along_a_road([mia, in_time, ivy]), [order("Aa"), order("Bb")]) == true
  expect can_keep(along_a_road([mia, too_soon, ivy]), [order("Aa"), order("Bb")]) == false
}

test "a limit is on the total, however the trips are spread out" {
  ivy = Child { ..child("Ivy", 1), home_alone_limit: each(47, 48) }
  var morning = along_a_road([child("Mia", 1), child("Leo", 1), ivy])
  morning.house.adults.truncate(1)
  expect can_keep(morning, [order("AaBb")]) == (ivy.home_alone_limit == 48)
}

test "times are found just when trying every minute for every stop finds some" {
  set_time_limit(120s)
  var kept = 0, broken = 0
  for seed in 0..6000 {
    (morning, orders) = generated.brief_runs(seed)
    found = can_keep(morning, orders) else continue
    expect (seed, found) == (seed, model.can_keep_limits(morning, [(0, orders[0]), (1, orders[1])]))
    if found { kept += 1 } else { broken += 1 }
  }

  expect kept > 300 and broken > 300
}
