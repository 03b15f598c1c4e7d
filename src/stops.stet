// Turns timed events into the stops that a driver follows.
import ./clock { minutes_per_day }
import ./events { Event }
import ./morning { Morning }
import ./plan { Proposal, Ride, Run, Stop }
import ./route { Crew }

// `times` and `seats` have an entry for each event. Events at the same place and time become one
// stop.
pub fn add_run(
  edit proposal: Proposal,
  morning: Morning,
  crew: Crew,
  order: [Event],
  times: [Int],
  seats: [Size],
) {
  house = morning.house
  waits_at_home = house.has_home_alone_limit()

  // An old plan's run may overhang the day. No minute outside it is in any adult's hours.
  leaves = max(times[0] - morning.gap(house.home, order[0].place(house)), 0)
  var stops: List<Stop> = [Stop { place: house.home, time: leaves }], stop_of = List<Size>()
  var aboard = 0
  for at, event in order {
    stop = Stop { place: event.place(house), time: times[at] }
    if waits_at_home and aboard == 0 { wait_at_home(edit stops, morning, stop) }
    stop_of.push(stop_at(edit stops, stop))
    aboard += event.action.change_aboard
    if event.action is :drop_off {
      proposal.rides[event.child] = Ride {
        run: proposal.runs.size,
        seat: seats[at],
        on: stop_of[events.pickup_of(order, at)],
        off: stop_of[at],
      }
    }
  }

  last = stops[stops.size - 1]
  back = min(last.time + morning.gap(last.place, house.home), minutes_per_day - 1)
  _ = stop_at(edit stops, Stop { place: house.home, time: back })
  proposal.runs.push(Run { adult: crew.adult, car: crew.car, stops })
}

// If there's time to spare on a drive to or from home, adds a stop so that it's spent at home.
fn wait_at_home(edit stops: List<Stop>, morning: Morning, next: Stop) {
  home = morning.house.home
  last = stops[stops.size - 1]
  gap = morning.gap(last.place, next.place)
  if last.place == next.place or last.time + gap >= next.time { return }

  if last.place == home {
    stops.push(Stop { place: home, time: next.time - gap })
  } else if next.place == home {
    stops.push(Stop { place: home, time: last.time + gap })
  }
}

// Adds the stop unless it's the last one already, and returns its position.
fn stop_at(edit stops: List<Stop>, stop: Stop) -> Size {
  if stops.last() != stop { stops.push(stop) }
  stops.size - 1
}
