// One adult's run while it's being planned. insertion.stet and weave.stet add children to it.
import ./events { Event }
import ./morning { Morning }
import ./seating
import ./siblings
import ./timetable { Leeway }

pub data Crew { adult: Size, car: Size }

// Minutes of driving and of children's riding. Driving is compared first.
pub data Cost { driving: Int, riding: Int }
pub Cost is Ordered

// `times` and `seats` have an entry for each event.
pub type Route {
  pub readonly crew: Crew,
  pub readonly order: List<Event> = [],
  pub readonly times: List<Int> = [],
  pub readonly seats: List<Size> = [],
  pub readonly cost: Cost = Cost { driving: 0, riding: 0 },
}

pub fn Route.empty(crew: Crew) -> Route { Route { crew } }

// Returns none if the events can't be timed or seated, or split siblings.
pub fn Route.of(morning: Morning, crew: Crew, take order: List<Event>) -> Route? {
  house = morning.house
  times = try timetable.times(morning, house.adults[crew.adult], order)
  if not siblings.split_parties(house, order).is_empty() { return none }
  seats = try seating.seats(house, house.cars[crew.car], order)

  var riding = 0
  for at, event in order {
    riding += if event.action is :drop_off { times[at] } else { -times[at] }
  }

  cost = Cost { driving: events.driving(morning, order), riding }
  Route { crew, order, times, seats, cost }
}

pub fn Route.takes(self, child: Size) -> Bool { @order.any(event => event.child == child) }

pub fn Route.leeway(self, morning: Morning) -> Leeway {
  Leeway.of(morning, morning.house.adults[@crew.adult], @order) else panic("a route can be timed")
}

// Returns none in the rare case that the rest no longer fit, because a drive that the family timed
// is slower than the way round by a stop that's now gone.
pub fn Route.without(self, morning: Morning, children: [Size]) -> Route? {
  rest = @order.filter(event => not children.has(event.child))
  if rest.size == @order.size { self } else { Route.of(morning, @crew, rest) }
}

// Says whether the adult is approved for the child, and the car has their kind of seat.
pub fn can_take(morning: Morning, crew: Crew, who: Size) -> Bool {
  child = morning.house.children[who]
  child.drivers.has(crew.adult)
    and morning.house.cars[crew.car].seats.any(seat => seat.fits.has(child.seat_kind))
}
