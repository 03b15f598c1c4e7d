// Works out why a child has no ride, by trying them with everyone else left at home.
import ./morning { Morning }
import ./route { Crew, Route }

pub type Obstacle =
  | no_driver  // Nobody who's approved may drive a car.
  | no_seat  // No car that an approved driver may drive has the right kind of seat.
  | too_far(minutes: Int)  // The direct ride is over the limit.
  | ready_too_late(minutes: Int)  // The direct ride would end after the child is due.
  | no_driver_free  // The ride doesn't fit in the hours of any driver who could take it.
  | sibling(child: Size)  // This sibling couldn't go even alone.
  | no_shared_driver  // Each sibling could go alone, but nobody is approved for them all.
  | not_together  // Each sibling could go alone, but no run was found for them all.
  | crowded_out  // They could go, but no plan was found that takes the others too.

pub fn obstacle_for(morning: Morning, who: Size) -> Obstacle {
  if obstacle_alone(morning, who) is some(own) { return own }

  children = morning.house.children
  party = party_of(morning, who)
  if party.first_where(other => obstacle_alone(morning, other) is not none) is some(other) {
    return :sibling(other)
  }

  if not children[who].drivers.any(
    adult => party.all(other => children[other].drivers.has(adult))
  ) {
    return :no_shared_driver
  }

  if fits_an_empty_car(morning, who, party) { :crowded_out } else { :not_together }
}

// The child, and any siblings that they travel with.
pub fn party_of(morning: Morning, who: Size) -> List<Size> {
  children = morning.house.children
  var party = List<Size>()
  for at, other in children {
    if other.party == children[who].party { party.push(at) }
  }

  party
}

fn obstacle_alone(morning: Morning, who: Size) -> Obstacle? {
  child = morning.house.children[who]
  crews = crews_for(morning, who)
  minutes = morning.gap(child.from, child.to)

  if crews.is_empty() { return :no_driver }
  if not crews.any(crew => route.can_take(morning, crew, who)) { return :no_seat }
  if minutes > child.ride_limit { return :too_far(minutes) }
  if child.ready_at + minutes > child.due_by { return :ready_too_late(minutes) }
  if not fits_an_empty_car(morning, who, [who]) { return :no_driver_free }
  none
}

fn crews_for(morning: Morning, who: Size) -> List<Crew> {
  house = morning.house
  house.children[who].drivers.flat_map(adult => house.adults[adult].cars.map(car => Crew {
    adult,
    car,
  }))
}

fn fits_an_empty_car(morning: Morning, who: Size, party: [Size]) -> Bool {
  crews_for(morning, who).any(crew => {
    Route.empty(crew).with_party(morning, party, () => false) is not none
  })
}
