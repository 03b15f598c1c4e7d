// Remembers what came of adding a child to a route, so that it's only timed and seated once.
//
// A small household's search meets the same few runs again and again, whoever has the other car. A
// large one's seldom does, and keeping them would only slow it down.
import ./events { Event }
import ./household { Household }
import ./morning { Morning }
import ./openings { Opening }
import ./route { Crew, Route }

// An opening, and the route that it makes.
pub type Trial {
  pub readonly opening: Opening,
  // It's none until `work_out` is called, and stays none if the route would break a rule.
  pub readonly outcome: Frozen<Route>? = none,
  is_worked_out: Bool = false,
}

// Keeps one morning's trials.
pub type Notebook {
  is_worth_keeping: Bool,
  kept: Map<(Crew, List<Event>, Size), List<Trial>> = Map(),
  latest: List<Trial> = [],
}

const small_household = 6  // children who need a ride

// They're forgotten at this many lists of trials, which keeps the memory small.
const most_kept = 20_000

// It's forgetful unless the household is small.
pub fn Notebook.for_household(house: Household) -> Notebook {
  Notebook { is_worth_keeping: house.children.count(child => not child.is_off) <= small_household }
}

// It remembers nothing from one call of `trials_for` to the next.
pub fn Notebook.forgetful() -> Notebook { Notebook { is_worth_keeping: false } }

// Returns a trial for each of the child's openings in the route, by the driving that they add.
pub fn Notebook.trials_for(
  edit self,
  morning: Morning,
  route: Route,
  child: Size,
) -> edit List<Trial> {
  if not @is_worth_keeping {
    @latest = new_trials(morning, route, child)
    return @latest
  }

  if @kept.size == most_kept { @kept.clear() }
  @kept.get_or_insert_by((route.crew, route.order, child), () => new_trials(morning, route, child))
}

fn new_trials(morning: Morning, route: Route, child: Size) -> List<Trial> {
  (adult, car) = (morning.house.adults[route.crew.adult], morning.house.cars[route.crew.car])
  openings.list(morning, adult, car, route.order, child).map(opening => Trial { opening })
}

// Takes the route and child that the trial is for. Only the first call does any work.
pub inline fn Trial.work_out(edit self, morning: Morning, route: Route, child: Size) {
  if @is_worked_out { return }

  var order = List<Event>()
  order.reserve(route.order.size + 2)
  order.extend(route.order)
  order.insert(@opening.off, Event { child, action: :drop_off })
  order.insert(@opening.on, Event { child, action: :pick_up })
  if Route.of(morning, route.crew, order) is some(made) { @outcome = Frozen.of(made) }
  @is_worked_out = true
}
