import ./generated
import ./household { Child }
import ./model
import ./plan { Proposal, Run, Stop }
import ./samples { along_a_road, at, child }

// Asks about a second child, when Ann takes Mia to school 1 in the van and is home at 08:12.
fn has_room_beside_mia(second: Child, change: fn(edit Morning) = change_nothing) -> Bool {
  stops: List<Stop> = [
    Stop { place: 0, time: at(7, 48) },
    Stop { place: 1, time: at(8, 0) },
    Stop { place: 0, time: at(8, 12) },
  ]

  var morning = along_a_road([Child { ..child("Mia", 1), seat_kind: "booster" }, second])
  change(edit morning)
  var rides: List<Ride?> = [Ride { run: 0, seat: 0, on: 0, off: 1 }]
  rides.grow_to(morning.house.children.size, none)
  proposal = Proposal { runs: [Run { adult: 0, car: 0, stops }], rides }
  has_room_for(Plan.checked(morning, proposal) else panic("a sound plan"), 1)
}

fn change_nothing(edit _morning: Morning) {}

fn taking_nobody(morning: Morning) -> Plan {
  rides: List<Ride?> = List.filled(morning.house.children.size, none)
  Plan.checked(morning, Proposal { runs: [], rides }) else panic("it keeps the rules")
}

test "a free seat on a journey that's made anyway is noticed" {
  leo = Child { ..child("Leo", 1), drivers: [0], due_by: at(8, 0) }
  expect has_room_beside_mia(leo)
  expect not has_room_beside_mia(Child { ..leo, seat_kind: "booster" })
  expect not has_room_beside_mia(Child { ..leo, ready_at: at(7, 49) })
}

test "an adult and a car with no run are noticed" {
  leo = Child { ..child("Leo", 2), due_by: at(8, 0) }
  expect has_room_beside_mia(leo)
  expect not has_room_beside_mia(Child { ..leo, drivers: [0] })
  expect not has_room_beside_mia(Child { ..leo, seat_kind: "toddler" })
}

test "a child who's off isn't owed a place" {
  expect not has_room_beside_mia(Child { ..child("Leo", each(1, 2)), is_off: true })
}

test "time for another trip after a run is noticed" {
  leo = Child { ..child("Leo", 2), drivers: [0], due_by: at(8, 34) }
  expect has_room_beside_mia(leo)
  expect not has_room_beside_mia(Child { ..leo, due_by: at(8, 33) })
}

test "a trip only fits if it keeps the limit of a child who stays at home" {
  ivy = Child { ..child("Ivy", 1), party: 2, home_alone_limit: 5 }
  due = each(at(8, 18), at(8, 19))
  leo = Child { ..child("Leo", 1), drivers: [1], due_by: due }
  expect has_room_beside_mia(leo, m => m.house.children.push(ivy)) == (due == at(8, 19))
}

test "a ride home only fits if the child's own limit is kept from then on" {
  limit = each(23, 24)
  leo = Child { ..child("Leo", 0), from: 1, drivers: [0], home_alone_limit: limit }
  var morning = along_a_road([child("Mia", 1), child("Kai", 1), leo])
  morning.house.adults.truncate(1)
  stops = List.filled_by(5, leg => Stop { place: leg % 2, time: at(7, 48) + 12 * leg })
  morning.house.children[2].due_by = stops[2].time
  rides: List<Ride?> = [
    Ride { run: 0, seat: 0, on: 0, off: 1 },
    Ride { run: 0, seat: 0, on: 2, off: 3 },
    none,
  ]
  plan = Plan.checked(morning, Proposal { runs: [Run { adult: 0, car: 0, stops }], rides })
  expect has_room_for(plan else panic("a sound plan"), 2) == (limit == 24)
}

test "a plan that takes nobody is caught if a child without siblings could go" (seed: Int) {
  morning = generated.of_any_kind(seed, 6)
  plan = taking_nobody(morning)
  for who in 0..6 {
    could_go = any adult, driver in morning.house.adults {
      any car in driver.cars { model.could_join(morning, adult, car, [], [who]) }
    }

    expect has_room_for(plan, who) == (could_go and model.party_of(morning, who) == [who])
  }
}
