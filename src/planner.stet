// Turns the search's routes into a checked Plan.
import ./morning { Morning }
import ./plan { Plan, Proposal }
import ./put_off
import ./route { Route }
import ./search
import ./spare_room { would_have_fitted }
import ./stops

pub fn make_plan(morning: Morning, rounds: Size) -> Plan {
  claim identical(result.morning, morning)
  claim every who, ride in result.rides { ride is not none or not would_have_fitted(result, who) }

  ignoring_limits = search.best_routes(morning, rounds)
  var proposal = Proposal {
    runs: [],
    rides: List.filled(morning.house.children.size, none),
    taken_ignoring_limits: ignoring_limits.sum(route => route.order.size / 2),
  }

  (routes, times) = within_limits(morning, rounds, ignoring_limits)
  for at, route in routes { stops.add_run(edit proposal, morning, route, times[at]) }

  plan = Plan.checked(morning, proposal) else panic("the search proposed a plan that breaks a rule")
  for who, ride in plan.rides {
    if ride is none and spare_room.has_room_for(plan, who) {
      panic("the search left out a child whose ride would have fitted")
    }
  }

  plan
}

// Takes the routes that were found with the limits on time alone ignored. Returns routes and their
// times, and only searches again if no waiting would make those keep the limits.
fn within_limits(morning: Morning, rounds: Size, found: [Route]) -> (List<Route>, List<List<Int>>) {
  if not morning.house.has_home_alone_limit() { return (found, found.map(route => route.times)) }
  if put_off.times(morning, found) is some(times) { return (found, times) }

  routes = search.best_routes(morning, rounds, :within_limits)
  (routes, put_off.times(morning, routes) else panic("the search's routes can keep the limits"))
}
