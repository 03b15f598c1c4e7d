// One adult's run while it's being planned, and the ways to add children to it or take them off.
import ./events { Event }
import ./morning { Morning }
import ./notebook { Notebook, Trial }
import ./seating
import ./siblings
import ./timetable { Leeway }

pub data Crew { adult: Size, car: Size }

// Minutes of driving and of children's riding. Driving is compared first.
pub data Cost { driving: Int, riding: Int }
pub Cost is Ordered

// `times` and `seats` have an entry for each event.
pub type Route {
  pub readonly crew: Crew,
  pub readonly order: List<Event> = [],
  pub readonly times: List<Int> = [],
  pub readonly seats: List<Size> = [],
  pub readonly cost: Cost = Cost { driving: 0, riding: 0 },
}

// Siblings are added one at a time, and the best place for one may leave none for the next. So this
// many of the best routes are carried from each to the next.
const routes_kept = 6

// Even if no order can be dropped early, that's enough to try every way for five siblings in an
// empty car, or for seven who start at one place.
const most_steps = 50_000

pub fn Route.empty(crew: Crew) -> Route { Route { crew } }

// Returns none if the events can't be timed or seated, or split siblings.
pub fn Route.of(morning: Morning, crew: Crew, take order: List<Event>) -> Route? {
  house = morning.house
  times = try timetable.times(morning, house.adults[crew.adult], order)
  if not siblings.split_parties(house, order).is_empty() { return none }
  seats = try seating.seats(house, house.cars[crew.car], order)

  var riding = 0
  for at, event in order {
    riding += if event.action is :drop_off { times[at] } else { -times[at] }
  }

  cost = Cost { driving: events.driving(morning, order), riding }
  Route { crew, order, times, seats, cost }
}

pub fn Route.takes(self, child: Size) -> Bool { @order.any(event => event.child == child) }

pub fn Route.leeway(self, morning: Morning) -> Leeway {
  Leeway.of(morning, morning.house.adults[@crew.adult], @order) else panic("a route can be timed")
}

// Returns none in the rare case that the rest no longer fit, because a drive that the family timed
// is slower than the way round by a stop that's now gone.
pub fn Route.without(self, morning: Morning, children: [Size]) -> Route? {
  rest = @order.filter(event => not children.has(event.child))
  if rest.size == @order.size { self } else { Route.of(morning, @crew, rest) }
}

// Returns the cheapest route that it finds with all of these children added. It passes over a
// position whenever `overlook` returns true, which lets a search try second bests. `allows` is for
// rules that depend on more than this route.
pub fn Route.with_party(
  self,
  morning: Morning,
  party: [Size],
  edit notebook: Notebook,
  overlook: fn() -> Bool,
  allows: fn(Route) -> Bool = any_route,
) -> Route? {
  if not party.all(child => can_take(morning, @crew, child)) { return none }

  var best: List<Frozen<Route>> = [Frozen.of(self)]
  for at, child in party {
    wanted = if at == party.size - 1 { 1 } else { routes_kept }
    var next = List<Frozen<Route>>()
    for route in best {
      edit trials = notebook.trials_for(morning, route, child)
      next.append(route.with_child(morning, child, edit trials, wanted, overlook, allows))
    }

    next.sort_by(route => route.cost)
    next.truncate(wanted)
    best = next
  }

  (try best.pop()).into_owned()
}

pub fn any_route(_route: Route) -> Bool { true }

// Like `with_party`, but slower and harder to defeat. Adding siblings one at a time can miss their
// place, since one's school may be the only quick way to or from another's. So if that finds none,
// this tries every way to add them all, for up to `most_steps` steps.
pub fn Route.with_party_anywhere(
  self,
  morning: Morning,
  party: [Size],
  allows: fn(Route) -> Bool = any_route,
) -> Route? {
  if not party.all(child => can_take(morning, @crew, child)) { return none }
  var notebook = Notebook.forgetful()
  if @with_party(morning, party, edit notebook, () => false, allows) is some(found) { return found }
  if party.size == 1 { return none }

  children = morning.house.children
  pickups = party.map(child => Event { child, action: :pick_up })
  drop_offs = party
    .sorted_by(child => children[child].gate_opens)
    .map(child => Event { child, action: :drop_off })

  var weave = Weave { crew: @crew }
  weave.go_on(morning, @order, pickups + drop_offs, allows)

  // With someone aboard, the first and last stops at home say how long the adult is in.
  if weave.cheapest is none and weave.was_refused {
    weave = Weave { crew: @crew, reorders_at_home: true }
    weave.go_on(morning, @order, pickups + drop_offs, allows)
  }

  weave.cheapest
}

// A search for the ways to weave a party's events into a run's. It builds each order from its
// start, and drops it as soon as it breaks a rule, since nothing that comes later can mend that.
type Weave {
  crew: Crew,
  order: List<Event> = [],
  cheapest: Route? = none,
  steps_left: Size = most_steps,
  reorders_at_home: Bool = false,
  was_refused: Bool = false,  // A route that keeps its own rules wasn't allowed.
}

// Tries each way to go on from `order` with these events, keeping the run's in their order.
fn Weave.go_on(
  edit self,
  morning: Morning,
  run: [Event],
  party: [Event],
  allows: fn(Route) -> Bool,
) {
  if @steps_left == 0 { return }
  @steps_left -= 1

  if run.is_empty() and party.is_empty() {
    route = Route.of(morning, @crew, @order) else return
    if @cheapest is some(best) and best.cost <= route.cost { return }
    if allows(route) { @cheapest = route } else { @was_refused = true }
    return
  }

  if @is_dead_end(morning, run, party) { return }
  for at, event in party {
    any_order = @reorders_at_home and event.place(morning.house) == morning.house.home
    if party[..at].any(earlier => siblings.stays_ahead(morning.house, earlier, event, any_order)) {
      continue
    }

    @order.push(event)
    @go_on(morning, run, party[..at] + party[at + 1..], allows)
    _ = @order.pop()
  }

  @order.push(run.first() else return)
  @go_on(morning, run[1..], party, allows)
  _ = @order.pop()
}

fn Weave.is_dead_end(self, morning: Morning, run: [Event], party: [Event]) -> Bool {
  house = morning.house
  party.any(event => siblings.has_missed_stop(house, @order, event))
    or not timetable.can_begin(morning, house.adults[@crew.adult], @order, run + party)
    or seating.seats(house, house.cars[@crew.car], @order) is none
}

pub fn can_take(morning: Morning, crew: Crew, who: Size) -> Bool {
  child = morning.house.children[who]
  child.drivers.has(crew.adult)
    and morning.house.cars[crew.car].seats.any(seat => seat.fits.has(child.seat_kind))
}

// Returns the `wanted` routes that cost least, if there are so many, and maybe some others.
fn Route.with_child(
  self,
  morning: Morning,
  child: Size,
  edit trials: [Trial],
  wanted: Size,
  overlook: fn() -> Bool,
  allows: fn(Route) -> Bool,
) -> List<Frozen<Route>> {
  var found = List<Frozen<Route>>(), last_added = 0
  for edit trial in trials {
    opening = trial.opening
    if found.size >= wanted and opening.added > last_added { break }
    if overlook() { continue }

    riding = opening.least_riding else continue
    at_best = Cost { driving: @cost.driving + opening.added, riding }
    if found.count(other => other.cost <= at_best) >= wanted { continue }

    route = trial.outcome(morning, self, child) else continue
    if found.count(other => other.cost <= route.cost) >= wanted or not allows(route) { continue }
    found.push(route)
    last_added = opening.added
  }

  found
}
