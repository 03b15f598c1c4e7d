// Times a plan's routes together, putting trips off as far as the limits on time alone need.
import ./minding { Errands, Patience }
import ./morning { Morning }
import ./route { Route }

// Returns a time for each event of each route, or none if no times keep the limits.
//
// The wishes are those of `timetable.times`, in the same order: each trip ends as early as it can,
// then pickups are as late as they can be, and then drop-offs as early. Each event in turn gets the
// best time that leaves some way to keep the limits.
pub fn times(morning: Morning, routes: [Route]) -> List<List<Int>>? {
  house = morning.house
  everyone: List<Size> = List.filled_by(house.children.size, who => who)
  staying = everyone.filter(who => not routes.any(route => route.takes(who)))
  staying_limit = minding.limit_of_staying(house, staying)
  var patience = Patience.endless()
  var leeways = routes.map(route => route.leeway(morning))
  var drivers = List.filled_by(routes.size, at => Errands.of(morning, routes[at], leeways[at]))
  if not minding.can_keep_limits(house, drivers, staying_limit, edit patience) { return none }

  for turn in turns(routes) {
    (route, leeway) = (routes[turn.route], leeways[turn.route])
    is_pickup = route.order[turn.event].action is :pick_up
    var time = if is_pickup { leeway.latest(turn.event) } else { leeway.earliest(turn.event) }
    loop {
      leeways[turn.route] = leeway.with_time(turn.event, time)
      drivers[turn.route] = Errands.of(morning, route, leeways[turn.route])
      if minding.can_keep_limits(house, drivers, staying_limit, edit patience) { break }
      time += if is_pickup { -1 } else { 1 }
    }
  }

  List.filled_by(routes.size, at => {
    List.filled_by(routes[at].order.size, event => leeways[at].earliest(event))
  })
}

type Wish = end_trip_early | pick_up_late | drop_off_early

data Turn { route: Size, event: Size, wish: Wish }

// Of two trips, the one that would end first has first choice.
fn turns(routes: [Route]) -> List<Turn> {
  var found = List<Turn>()
  for which, route in routes {
    var aboard = 0
    for at, event in route.order {
      aboard += event.action.change_aboard
      wish: Wish = match event.action {
        :pick_up => :pick_up_late
        :drop_off => if aboard == 0 { :end_trip_early } else { :drop_off_early }
      }

      found.push(Turn { route: which, event: at, wish })
    }
  }

  found.sorted_by(turn => (Int(turn.wish), routes[turn.route].times[turn.event]))
}
