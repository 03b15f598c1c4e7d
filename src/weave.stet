// Adds a party to a route by trying every way to weave their events among the route's own.
import ./events { Event }
import ./insertion { any_route }
import ./morning { Morning }
import ./notebook { Notebook }
import ./route { Crew, Route, can_take }
import ./seating
import ./siblings
import ./timetable

// Even if no order can be dropped early, this is enough to try every way for five siblings in an
// empty car, or for seven who start at one place.
const most_steps = 50_000

// Like `insertion.with_party`, but slower and harder to defeat. Adding siblings one at a time can
// miss their place, since one's school may be the only quick way to or from another's. So if that
// finds none, this tries every way to add them all, for up to `most_steps` steps.
pub fn with_party_anywhere(
  morning: Morning,
  route: Route,
  party: [Size],
  allows: fn(Route) -> Bool = any_route,
) -> Route? {
  if not party.all(child => can_take(morning, route.crew, child)) { return none }
  var notebook = Notebook.forgetful()
  inserted = insertion.with_party(morning, route, party, edit notebook, () => false, allows)
  if inserted is not none or party.size == 1 { return inserted }

  children = morning.house.children
  pickups = party.map(child => Event { child, action: :pick_up })
  drop_offs = party
    .sorted_by(child => children[child].gate_opens)
    .map(child => Event { child, action: :drop_off })

  var weave = Weave { crew: route.crew }
  weave.go_on(morning, route.order, pickups + drop_offs, allows)

  // With someone aboard, the first and last stops at home say how long the adult is in.
  if weave.cheapest is none and weave.was_refused {
    weave = Weave { crew: route.crew, reorders_at_home: true }
    weave.go_on(morning, route.order, pickups + drop_offs, allows)
  }

  weave.cheapest
}

// A search for the ways to weave a party's events into a run's. It builds each order from its
// start, and drops it as soon as it breaks a rule, since nothing that comes later can mend that.
type Weave {
  crew: Crew,
  order: List<Event> = [],
  cheapest: Route? = none,
  steps_left: Size = most_steps,
  reorders_at_home: Bool = false,
  was_refused: Bool = false,  // A route that keeps its own rules wasn't allowed.
}

// Tries each way to go on from `order` with these events, keeping the run's in their order.
fn Weave.go_on(
  edit self,
  morning: Morning,
  run: [Event],
  party: [Event],
  allows: fn(Route) -> Bool,
) {
  if @steps_left == 0 { return }
  @steps_left -= 1

  if run.is_empty() and party.is_empty() {
    route = Route.of(morning, @crew, @order) else return
    if @cheapest is some(best) and best.cost <= route.cost { return }
    if allows(route) { @cheapest = route } else { @was_refused = true }
    return
  }

  if @is_dead_end(morning, run, party) { return }
  for at, event in party {
    any_order = @reorders_at_home and event.place(morning.house) == morning.house.home
    if party[..at].any(earlier => siblings.stays_ahead(morning.house, earlier, event, any_order)) {
      continue
    }

    @order.push(event)
    @go_on(morning, run, party[..at] + party[at + 1..], allows)
    _ = @order.pop()
  }

  @order.push(run.first() else return)
  @go_on(morning, run[1..], party, allows)
  _ = @order.pop()
}

fn Weave.is_dead_end(self, morning: Morning, run: [Event], party: [Event]) -> Bool {
  house = morning.house
  party.any(event => siblings.has_missed_stop(house, @order, event))
    or not timetable.can_begin(morning, house.adults[@crew.adult], @order, run + party)
    or seating.seats(house, house.cars[@crew.car], @order) is none
}
