// Turns timed events into the stops that a driver follows.
import ./clock { Minute }
import ./events { Event }
import ./morning { Morning }
import ./plan { Proposal, Ride, Run, Stop }
import ./route { Route }

// A run's stops, from home to home, and the position among them of each of its events.
pub data Itinerary { stops: List<Stop>, stop_of: List<Size> }

// Adds the route's run and rides. `times` has an entry for each event.
pub fn add_run(edit proposal: Proposal, morning: Morning, route: Route, times: [Int]) {
  (leaves, back) = leaving_and_return(morning, route.order, times)
  Itinerary { stops, stop_of } = Itinerary.of(morning, route.order, times, leaves, back)
  for at, event in route.order {
    if event.action is :pick_up { continue }
    proposal.rides[event.child] = Ride {
      run: proposal.runs.size,
      seat: route.seats[at],
      on: stop_of[events.pickup_of(route.order, at)],
      off: stop_of[at],
    }
  }

  proposal.runs.push(Run { adult: route.crew.adult, car: route.crew.car, stops })
}

// When the adult has to leave home for the first event, and when they're back from the last.
pub fn leaving_and_return(morning: Morning, order: [Event], times: [Int]) -> (Int, Int) {
  house = morning.house
  last = order.size - 1
  leaves = times[0] - morning.gap(house.home, order[0].place(house))
  back = times[last] + morning.gap(order[last].place(house), house.home)
  (leaves, back)
}

// Events at the same place and time become one stop.
pub fn Itinerary.of(
  morning: Morning,
  order: [Event],
  times: [Int],
  leaves: Minute,
  back: Minute,
) -> Itinerary {
  house = morning.house
  waits_at_home = house.has_home_alone_limit()
  var stops: List<Stop> = [Stop { place: house.home, time: leaves }], stop_of = List<Size>()
  var aboard = 0
  for at, event in order {
    stop = Stop { place: event.place(house), time: times[at] }
    if waits_at_home and aboard == 0 { wait_at_home(edit stops, morning, stop) }
    stop_of.push(stop_at(edit stops, stop))
    aboard += event.action.change_aboard
  }

  _ = stop_at(edit stops, Stop { place: house.home, time: back })
  Itinerary { stops, stop_of }
}

// If there's time to spare on a drive to or from home, adds a stop so that it's spent at home.
fn wait_at_home(edit stops: List<Stop>, morning: Morning, next: Stop) {
  home = morning.house.home
  last = stops[stops.size - 1]
  gap = morning.gap(last.place, next.place)
  if last.place == next.place or last.time + gap >= next.time { return }

  if last.place == home {
    stops.push(Stop { place: home, time: next.time - gap })
  } else if next.place == home {
    stops.push(Stop { place: home, time: last.time + gap })
  }
}

// Adds the stop unless it's the last one already, and returns its position.
fn stop_at(edit stops: List<Stop>, stop: Stop) -> Size {
  if stops.last() != stop { stops.push(stop) }
  stops.size - 1
}
