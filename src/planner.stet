// Turns the search's routes into a checked Plan.
import ./morning { Morning }
import ./plan { Plan, Proposal, Ride, Run, Stop }
import ./route { Route }
import ./search
import ./spare_room { would_have_fitted }
import ./events

pub fn make_plan(morning: Morning, rounds: Size) -> Plan {
  claim identical(result.morning, morning)
  claim every who, ride in result.rides { ride is not none or not would_have_fitted(result, who) }

  var proposal = Proposal { runs: [], rides: List.filled(morning.house.children.size, none) }
  for route in search.best_routes(morning, rounds) { add_run(edit proposal, morning, route) }
  plan = Plan.checked(morning, proposal) else panic("the search proposed a plan that breaks a rule")
  for who, ride in plan.rides {
    if ride is none and spare_room.has_room_for(plan, who) {
      panic("the search left out a child whose ride would have fitted")
    }
  }

  plan
}

// Events at the same place and time become one stop.
fn add_run(edit proposal: Proposal, morning: Morning, route: Route) {
  house = morning.house
  leaves = route.times[0] - morning.gap(house.home, route.order[0].place(house))
  var stops: List<Stop> = [Stop { place: house.home, time: leaves }], stop_of = List<Size>()
  for at, event in route.order {
    stop_of.push(stop_at(edit stops, Stop { place: event.place(house), time: route.times[at] }))
    if event.action is :drop_off {
      proposal.rides[event.child] = Ride {
        run: proposal.runs.size,
        seat: route.seats[at],
        on: stop_of[events.pickup_of(route.order, at)],
        off: stop_of[at],
      }
    }
  }

  last = stops[stops.size - 1]
  back = last.time + morning.gap(last.place, house.home)
  _ = stop_at(edit stops, Stop { place: house.home, time: back })
  proposal.runs.push(Run { adult: route.crew.adult, car: route.crew.car, stops })
}

// Adds the stop unless it's the last one already, and returns its position.
fn stop_at(edit stops: List<Stop>, stop: Stop) -> Size {
  if stops.last() != stop { stops.push(stop) }
  stops.size - 1
}
