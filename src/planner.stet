// Turns the search's routes into a checked Plan.
import ./morning { Morning }
import ./plan { Plan, Proposal }
import ./search
import ./spare_room { would_have_fitted }
import ./stops

pub fn make_plan(morning: Morning, rounds: Size) -> Plan {
  claim identical(result.morning, morning)
  claim every who, ride in result.rides { ride is not none or not would_have_fitted(result, who) }

  var proposal = Proposal { runs: [], rides: List.filled(morning.house.children.size, none) }
  for route in search.best_routes(morning, rounds) {
    stops.add_run(edit proposal, morning, route.crew, route.order, route.times, route.seats)
  }

  plan = Plan.checked(morning, proposal) else panic("the search proposed a plan that breaks a rule")
  for who, ride in plan.rides {
    if ride is none and spare_room.has_room_for(plan, who) {
      panic("the search left out a child whose ride would have fitted")
    }
  }

  plan
}
