import ./events { Event }
import ./household { Child }
import ./model
import ./orderings
import ./samples { along_a_road, as_siblings, at, child }
import ./siblings { split_parties }

// Mia and Leo are siblings, at schools 1 and 2.
fn siblings() -> Morning { as_siblings([child("Mia", 1), child("Leo", 2)]) }

// Ann drives the van to these places, with no time to spare.
fn run_through(places: [Size]) -> Run {
  var stops: List<Stop> = [Stop { place: 0, time: at(7, 48) }]
  for place in places {
    last = stops[stops.size - 1]
    stops.push(Stop { place, time: last.time + siblings().gap(last.place, place) })
  }

  Run { adult: 0, car: 0, stops }
}

fn ride(seat: Size, on: Size, off: Size) -> Ride? { Ride { run: 0, seat, on, off } }

fn sound() -> Proposal {
  Proposal { runs: [run_through([1, 2, 0])], rides: [ride(0, 0, 1), ride(1, 0, 2)] }
}

fn passes(change: fn(edit Morning, edit Proposal)) -> Bool {
  var morning = siblings(), proposal = sound()
  change(edit morning, edit proposal)
  Plan.checked(morning, proposal) is not none
}

test "a sound plan passes, even at each limit" {
  expect passes((m, _) => {
    m.house.children[1].ride_limit = 24
    m.house.children[1].ready_at = at(7, 48)
    m.house.children[0].due_by = at(8, 0)
    m.house.adults[0].back_by = at(8, 34)
  })
}

test "a child's own rules are each enforced" {
  expect not passes((m, _) => m.house.children[1].ride_limit = 23)
  expect not passes((m, _) => m.house.children[1].drivers = [1])
  expect not passes((m, _) => m.house.children[1].seat_kind = "booster")
  expect not passes((m, _) => m.house.children[1].ready_at = at(7, 49))
  expect not passes((m, _) => m.house.children[1].gate_opens = at(8, 13))
  expect not passes((m, _) => m.house.children[1].due_by = at(8, 11))
  expect not passes((m, _) => m.house.children[1].to = 3)
  expect not passes((m, _) => m.house.children[1].is_off = true)
  expect not passes((_, p) => p.rides[1] = ride(1, 3, 2))
  expect not passes((_, p) => p.rides.truncate(1))
}

test "a child with no ride isn't left alone for longer than their limit" {
  limit = each(45, 46)
  expect (limit == 46) == passes((m, p) => {
    m.house.adults.truncate(1)
    m.house.children.push(Child { ..child("Ivy", 1), party: 2, home_alone_limit: limit })
    p.rides.push(none)
  })
}

test "a child who waits for a second trip isn't left alone for longer than their limit" {
  limit = each(23, 24)
  expect (limit == 24) == passes((m, p) => {
    m.house.adults.truncate(1)
    m.house.children[1] = Child { ..m.house.children[1], party: 1, home_alone_limit: limit }
    p = Proposal { runs: [run_through([1, 0, 2, 0])], rides: [ride(0, 0, 1), ride(0, 2, 3)] }
  })
}

test "a seat holds one child at a time" {
  expect not passes((_, p) => p.rides[1] = ride(0, 0, 2))
  expect not passes((_, p) => p.rides[1] = ride(3, 0, 2))
  expect passes((m, p) => {
    m.house.children[1].party = 1
    p = Proposal { runs: [run_through([1, 0, 2, 0])], rides: [ride(0, 0, 1), ride(0, 2, 3)] }
  })
}

test "a run has to be one that its adult can drive" {
  expect not passes((_, p) => p.runs[0].stops[2].time -= 1)
  expect not passes((_, p) => p.runs[0].stops.truncate(3))
  expect not passes((m, _) => m.house.adults[0].cars = [1])
  expect not passes((m, _) => m.house.adults[0].free_from = at(7, 49))
  expect not passes((m, _) => m.house.adults[0].back_by = at(8, 33))
  expect not passes((_, p) => p.runs.push(Run { ..p.runs[0], car: 1 }))
  expect not passes((_, p) => p.runs.push(Run { ..p.runs[0], adult: 1 }))
}

test "siblings can't be split, by car, by trip or by leaving one behind" {
  expect not passes((_, p) => p.rides[1] = none)
  expect passes((_, p) => p.rides = [none, none])
  expect not passes((_, p) => {
    p.runs.push(Run { ..p.runs[0], adult: 1, car: 1 })
    p.rides[1] = Ride { run: 1, seat: 0, on: 0, off: 2 }
  })

  // The car comes back for Leo, with or without Mia still in it.
  expect not passes((m, p) => {
    m.house.children[0].ride_limit = 90
    rides: List<Ride?> = [ride(0, 0, each(1, 3)), ride(1, 2, 4)]
    p = Proposal { runs: [run_through([1, 0, 1, 2, 0])], rides }
  })
}

test "siblings who only meet in a parked car haven't travelled together" {
  // Leo gets in at Mia's school, and she gets out a minute later.
  expect not passes((m, p) => {
    m.house.children[1].from = 1
    p = Proposal { runs: [run_through([1, 1, 2, 0])], rides: [ride(0, 0, 2), ride(1, 1, 3)] }
    for at in 2..5 { p.runs[0].stops[at].time += 1 }
  })

  // It's enough to share one drive, here from school 1 to school 2.
  expect passes((m, p) => {
    m.house.children[0].to = 2
    m.house.children[1] = Child { ..m.house.children[1], from: 1, to: 3 }
    p = Proposal { runs: [run_through([1, 2, 3, 0])], rides: [ride(0, 0, 2), ride(1, 1, 3)] }
  })
}

// A stop for each event, an hour apart, and a seat for each child.
fn stop_by_stop(morning: Morning, order: [Event]) -> Proposal {
  places = [0] + order.map(event => event.place(morning.house)) + [0]
  stops = List.filled_by(places.size, hour => Stop { place: places[hour], time: at(hour, 0) })
  rides = List.filled_by(morning.house.children.size, who => {
    on = order.find(Event { child: who, action: :pick_up }) else panic("gets in")
    off = order.find(Event { child: who, action: :drop_off }) else panic("gets out")
    ride(who, on + 1, off + 1)
  })

  Proposal { runs: [Run { adult: 0, car: 0, stops }], rides }
}

// Every way for three children to travel between three places, with no other rule in the way.
test "the check, the search and the model mean the same by travelling together" {
  set_time_limit(120s)
  journeys: List<(Size, Size)> = [(0, 1), (0, 2), (1, 0), (1, 2), (2, 0), (2, 1)]
  orders = orderings.every_order(3)
  expect orders.size == 90

  for code in 0..216 {
    var morning = along_a_road([code % 6, code / 6 % 6, code / 36].map(journey => {
      (from, to) = journeys[journey]
      Child { ..child("", to), from, ready_at: 0, gate_opens: 0, ride_limit: 1440 }
    }))

    morning.house.cars[0] = samples.car("", ["belt", "belt", "belt"])
    morning.house.adults[0].free_from = 0
    for sibling in [1, 2] {  // First two of them are siblings, and then all three.
      samples.make_siblings(edit morning, 0, sibling)
      for order in orders {
        is_checked = Plan.checked(morning, stop_by_stop(morning, order)) is not none
        is_searched = split_parties(morning.house, order).is_empty()
        is_together = model.siblings_stay_together(morning, order)
        expect (code, order, is_checked, is_searched) == (code, order, is_together, is_together)
      }
    }
  }
}
