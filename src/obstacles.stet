// Works out why a child has no ride, by trying them with everyone else left at home.
import ./household { Household }
import ./insertion
import ./judge { Judge }
import ./morning { Morning }
import ./parties { are_siblings }
import ./plan { Plan }
import ./route { Crew, Route }
import ./spare_room { can_go_straight, could_go_straight }
import ./weave

pub type Obstacle =
  | no_driver  // Nobody who's approved may drive a car.
  | no_seat  // No car that an approved driver may drive has the right kind of seat.
  | too_far(minutes: Int)  // The direct ride is over the limit.
  | ready_too_late(minutes: Int)  // The direct ride would end after the child is due.
  | no_driver_free  // The ride doesn't fit in the hours of any driver who could take it.
  | sibling(child: Size)  // This sibling couldn't go even alone.
  | no_shared_driver  // Each sibling could go alone, but nobody is approved for them all.
  | not_together  // Each sibling could go alone, but no run was found for them all.
  | own_limits  // Every run that was found for the siblings leaves one of them alone too long.
  | crowded_out  // They could go, but no plan was found that takes the others too.

// What each obstacle tells the family. Whether a run "was found" rests on the search, so that part
// is only tested.
pub spec fn is_true_of(morning: Morning, who: Int, obstacle: Obstacle) -> Bool {
  house = morning.house
  child = house.children.get(who) else return false
  direct = morning.least_minutes(child.from, child.to)
  match obstacle {
    :no_driver => every adult in child.drivers { cars_of(house, adult).size == 0 }
    :no_seat => every adult in child.drivers {
      every car in cars_of(house, adult) { not has_seat(house, car, child.seat_kind) }
    }
    :too_far(minutes) => minutes == direct and direct > child.ride_limit
    :ready_too_late(minutes) => minutes == direct and child.ready_at + direct > child.due_by
    :no_driver_free => not could_go_alone(morning, who) and needs_only_a_free_driver(morning, who)
    :sibling(other) =>
      other != who and are_siblings(house, who, other) and not could_go_alone(morning, other)
    :no_shared_driver => every adult in child.drivers {
      any other, rider in house.children {
        are_siblings(house, who, other) and not rider.drivers.has(adult)
      }
    }
    :not_together => every other in 0..house.children.size {
      if are_siblings(house, who, other) { could_go_alone(morning, other) }
    }
    :own_limits => any other, sibling in house.children {
      are_siblings(house, who, other) and sibling.home_alone_limit is not none
    }
    :crowded_out => true
  }
}

// The child's own times allow the direct ride, and an approved driver has a car with their seat.
spec fn needs_only_a_free_driver(morning: Morning, who: Int) -> Bool {
  house = morning.house
  child = house.children.get(who) else return false
  direct = morning.least_minutes(child.from, child.to)
  direct <= child.ride_limit
    and child.ready_at + direct <= child.due_by
    and any adult in child.drivers {
      any car in cars_of(house, adult) { has_seat(house, car, child.seat_kind) }
    }
}

spec fn cars_of(house: Household, adult: Int) -> [Size] {
  driver = house.adults.get(adult) else return []
  driver.cars
}

spec fn has_seat(house: Household, car: Int, kind: Text) -> Bool {
  house.cars.get(car) is some(vehicle) and any seat in vehicle.seats { seat.fits.has(kind) }
}

spec fn could_go_alone(morning: Morning, who: Int) -> Bool {
  any adult, driver in morning.house.adults {
    any car in driver.cars {
      could_go_straight(morning, who, adult, car, driver.free_from)
    }
  }
}

pub fn obstacle_for(morning: Morning, who: Size) -> Obstacle {
  claim is_true_of(morning, who, result)

  // This comes first, since a child who couldn't go alone may fit by way of a sibling's school.
  party = parties.party_of(morning.house, who)
  children = morning.house.children
  if fits_an_empty_car(morning, who, party, insertion.any_route) {
    if party.all(other => children[other].home_alone_limit is none) { return :crowded_out }

    var judge = Judge.careful(:within_limits)
    fits = fits_an_empty_car(morning, who, party, run => judge.allows_by_itself(morning, run))
    return if fits { :crowded_out } else { :own_limits }
  }

  if obstacle_alone(morning, who) is some(own) { return own }
  if party.first_where(other => obstacle_alone(morning, other) is not none) is some(other) {
    return :sibling(other)
  }

  has_shared_driver =
    children[who].drivers.any(adult => party.all(other => children[other].drivers.has(adult)))
  if has_shared_driver { :not_together } else { :no_shared_driver }
}

fn obstacle_alone(morning: Morning, who: Size) -> Obstacle? {
  claim (result is none) == could_go_alone(morning, who)
  claim if result is some(obstacle) { is_true_of(morning, who, obstacle) }

  house = morning.house
  child = house.children[who]
  crews = crews_for(morning, who)
  minutes = morning.gap(child.from, child.to)

  if crews.is_empty() { return :no_driver }
  if not crews.any(crew => route.can_take(morning, crew, who)) { return :no_seat }
  if minutes > child.ride_limit { return :too_far(minutes) }
  if child.ready_at + minutes > child.due_by { return :ready_too_late(minutes) }
  for crew in crews {
    since = house.adults[crew.adult].free_from
    if can_go_straight(morning, who, crew.adult, crew.car, since) { return none }
  }

  :no_driver_free
}

fn crews_for(morning: Morning, who: Size) -> List<Crew> {
  spec house = morning.house
  claim every crew in result {
    house.children[who].drivers.has(crew.adult) and cars_of(house, crew.adult).has(crew.car)
  }

  claim every adult in house.children[who].drivers {
    every car in cars_of(house, adult) { result.has(Crew { adult, car }) }
  }

  var crews = List<Crew>()
  for adult in morning.house.children[who].drivers {
    for car in morning.house.adults[adult].cars { crews.push(Crew { adult, car }) }
  }

  crews
}

fn fits_an_empty_car(
  morning: Morning,
  who: Size,
  party: [Size],
  allows: fn(Route) -> Bool,
) -> Bool {
  crews_for(morning, who).any(crew => {
    weave.with_party_anywhere(morning, Route.empty(crew), party, allows) is not none
  })
}

// A family that's given one of these reasons needn't look for a better plan, since there's none.
pub proof fn no_plan_gets_round_it(plan: Plan, who: Size, obstacle: Obstacle) {
  require obstacle is :no_driver | :no_seat | :no_shared_driver
  require is_true_of(plan.morning, who, obstacle)
  claim plan.rides[who] is none
}
