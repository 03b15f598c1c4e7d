// The places in a run where one more child could get in and out. Timing and seating a run is most
// of the search's work, so this says which are plainly hopeless, and how good the rest could be.
import ./events { Event }
import ./household { Adult, Car, Household }
import ./morning { Morning }
import ./siblings

// The child gets in before event `on` and out before event `off`, for `added` minutes' driving.
// `least_riding` is what all the run's rides would add up to with no waiting. It's none if someone
// would surely be late, or without a seat, or parted from a sibling.
pub data Opening { on: Size, off: Size, added: Int, least_riding: Int? }

// The way to an event from the one before. A run's last leg is the way home.
data Leg {
  from: Size,
  to: Size,
  aboard: Int = 0,
  earliest_start: Int,
  latest_end: Int,
  joins_siblings: Bool = false,  // They get in or out at one visit, so the car can't go elsewhere.
}

// Lists the openings by the driving that they add, without those that are plainly over the limit.
pub fn list(morning: Morning, adult: Adult, car: Car, order: [Event], who: Size) -> List<Opening> {
  house = morning.house
  child = house.children[who]
  legs = legs_of(morning, adult, order)
  riding = legs.sum(leg => leg.aboard * morning.gap(leg.from, leg.to))
  (first_on, last_on) = siblings.legs_for(house, order, Event { child: who, action: :pick_up })
  (first_off, last_off) = siblings.legs_for(house, order, Event { child: who, action: :drop_off })

  var found = List<Opening>()
  found.reserve(legs.size * (legs.size + 1) / 2)
  for on, start in legs {
    to_pick_up = detour(morning, start.from, child.from, start.to)
    others = riding + start.aboard * delay(morning, start.from, child.from, start.to)
    var here = child.from, ride = 0
    var now = max(start.earliest_start + morning.gap(start.from, here), child.ready_at)
    var may_ride = first_on <= on <= last_on and start.may_call_at(here)
    for off in on..legs.size {
      leg = legs[off]
      if leg.aboard == car.seats.size { may_ride = false }

      last_drive = morning.gap(here, child.to)
      if ride + last_drive <= child.ride_limit {
        arrival = max(now + last_drive, child.gate_opens)
        may_fit = may_ride
          and first_off <= off <= last_off
          and leg.may_call_at(child.to)
          and arrival <= min(child.due_by, leg.latest_end - morning.gap(child.to, leg.to))
        added = to_pick_up + detour(morning, here, child.to, leg.to)
        least = others + leg.aboard * delay(morning, here, child.to, leg.to) + ride + last_drive
        found.push(Opening { on, off, added, least_riding: if may_fit { least } else { none } })
      }

      ride += morning.gap(here, leg.to)
      if ride > child.ride_limit or off == order.size { break }

      // The legs' own times don't hold here, since either new stop may be a shortcut.
      now = max(now + morning.gap(here, leg.to), order[off].earliest(house))
      if now > house.children[order[off].child].due_by { may_ride = false }
      here = leg.to
    }
  }

  found.sort_by_int(opening => opening.added)
  found
}

fn legs_of(morning: Morning, adult: Adult, order: [Event]) -> List<Leg> {
  house = morning.house
  var legs = List<Leg>()
  var leg = Leg {
    from: house.home,
    to: house.home,
    earliest_start: adult.free_from,
    latest_end: adult.back_by,
  }

  legs.reserve(order.size + 1)
  for at, event in order {
    to = event.place(house)
    joins_siblings = at > 0 and siblings.share_a_visit(house, order[at - 1], event)
    legs.push(Leg { ..leg, to, joins_siblings })

    leg.aboard += event.action.change_aboard
    leg.earliest_start = max(leg.earliest_start + morning.gap(leg.from, to), event.earliest(house))
    leg.from = to
  }

  legs.push(leg)
  for at, event in reverse order {
    next = legs[at + 1]
    leaves_by = next.latest_end - morning.gap(next.from, next.to)
    legs[at].latest_end = min(house.children[event.child].due_by, leaves_by)
  }

  legs
}

fn Leg.may_call_at(self, place: Size) -> Bool { place == @to or not @joins_siblings }

fn detour(morning: Morning, from: Size, by_way_of: Size, to: Size) -> Int {
  morning.drive(from, by_way_of) + morning.drive(by_way_of, to) - morning.drive(from, to)
}

// Like `detour`, but with the time that the stop takes.
fn delay(morning: Morning, from: Size, by_way_of: Size, to: Size) -> Int {
  morning.gap(from, by_way_of) + morning.gap(by_way_of, to) - morning.gap(from, to)
}
