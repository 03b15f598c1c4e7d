import ./generated
import ./household { Child }
import ./model
import ./orderings
import ./samples { along_a_road, as_siblings, at, child }

fn mia() -> Child { child("Mia", 2) }

fn alone(who: Child) -> Obstacle { obstacle_for(along_a_road([who]), 0) }

fn with_sibling(first: Child, second: Child) -> Obstacle {
  obstacle_for(as_siblings([first, second]), 0)
}

test "a child who couldn't go even alone is told why" {
  expect alone(Child { ..mia(), drivers: [] }) == :no_driver
  expect alone(Child { ..mia(), seat_kind: "wheelchair" }) == :no_seat
  expect alone(Child { ..mia(), ride_limit: 21 }) == :too_far(22)
  expect alone(Child { ..mia(), ready_at: at(8, 39) }) == :ready_too_late(22)
  expect alone(Child { ..mia(), gate_opens: at(9, 39), due_by: at(11, 0) }) == :no_driver_free
  expect alone(Child { ..mia(), ready_at: at(8, 38), ride_limit: 22 }) == :crowded_out
}

test "a seat in a car that the child's driver can't drive is no use" {
  var morning = along_a_road([Child { ..mia(), seat_kind: "toddler", drivers: [1] }])
  morning.house.adults[1].cars = [1]
  expect obstacle_for(morning, 0) == :no_seat
}

test "siblings are told what keeps them from going together" {
  toddler = Child { ..mia(), seat_kind: "toddler" }
  expect with_sibling(mia(), Child { ..mia(), ride_limit: 5 }) == :sibling(1)
  expect with_sibling(Child { ..mia(), drivers: [0] }, Child { ..mia(), drivers: [1] })
    == :no_shared_driver
  expect with_sibling(toddler, toddler) == :not_together
  expect with_sibling(toddler, mia()) == :crowded_out
}

test "a sibling isn't blamed for a ride that they could make together" {
  expect obstacle_for(samples.each_others_shortcut(), each(0, 1)) == :crowded_out
}

// Says whether anyone could take just these children, by trying every order of their stops.
fn could_go(morning: Morning, party: [Size]) -> Bool {
  any adult, driver in morning.house.adults {
    any car in driver.cars { model.could_join(morning, adult, car, [], party) }
  }
}

// The proof doesn't cover what the route search finds, or which of several true reasons is given.
fn model_obstacle(morning: Morning, who: Size) -> Obstacle {
  house = morning.house
  rider = house.children[who]
  party = model.party_of(morning, who)
  if could_go(morning, party) {
    if party.size == 1 or not house.has_home_alone_limit() { return :crowded_out }

    var only_them = copy morning
    only_them.house.children.retain(other => other.party == rider.party)
    return if model.best_within_limits(only_them).0 == 0 { :crowded_out } else { :own_limits }
  }

  cars = rider.drivers.flat_map(adult => house.adults[adult].cars)
  kinds = cars.flat_map(car => house.cars[car].seats).flat_map(seat => seat.fits)
  minutes = house.stop_minutes + morning.drives[rider.from][rider.to]
  if cars.is_empty() { return :no_driver }
  if not kinds.has(rider.seat_kind) { return :no_seat }
  if minutes > rider.ride_limit { return :too_far(minutes) }
  if minutes > rider.due_by - rider.ready_at { return :ready_too_late(minutes) }
  if not could_go(morning, [who]) { return :no_driver_free }
  if party.first_where(other => not could_go(morning, [other])) is some(other) {
    return :sibling(other)
  }

  shared =
    rider.drivers.filter(adult => party.all(other => house.children[other].drivers.has(adult)))
  if shared.is_empty() { :no_shared_driver } else { :not_together }
}

test "each reason is the one that trying every plan gives" {
  set_time_limit(120s)
  var kinds_seen = Set<Text>()
  for seed in 0..600 {
    morning = generated.of_any_kind(seed, 1 + seed % 4)
    for who in 0..morning.house.children.size {
      reason = obstacle_for(morning, who)
      expect (seed, who, reason) == (seed, who, model_obstacle(morning, who))
      _ = kinds_seen.add("{reason}".cut('(').0)
    }
  }

  expect kinds_seen.size == 9
}

test "with limits on time alone, each reason is the one that the siblings' own limits give" {
  set_time_limit(120s)
  var held_back = 0
  for seed in 0..600 {
    everyone = generated.brief_with_siblings(seed, 2 + seed % 3)
    morning = if seed % 4 == 0 { generated.with_some_off(everyone, seed) } else { everyone }
    for who, rider in morning.house.children {
      if rider.is_off { continue }
      reason = obstacle_for(morning, who)
      expect (seed, who, reason) == (seed, who, model_obstacle(morning, who))
      if reason is :own_limits { held_back += 1 }
    }
  }

  expect held_back > 10
}

// The last child can't wait for any other stop, so the car has to start with the far school.
test "five siblings aren't told that they can't go together when they can" {
  patient = [1, 2, 3, 4].map(school => Child { ..child("", school), ride_limit: 80 })
  var morning = as_siblings(patient + [Child { ..child("", 4), ride_limit: 42 }])
  morning.house.cars[0] = samples.car("the van", List.filled(5, "belt"))
  expect model.could_join(morning, 0, 0, orderings.order("ABCDEedcba"), [])
  expect obstacle_for(morning, 0) == :crowded_out
}
