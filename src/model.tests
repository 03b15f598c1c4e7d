// Slow, obvious answers, written from the rules in NOTES.md. They call nothing of the planner's.
import ./events { Event }
import ./morning { Morning }

fn place_of(morning: Morning, event: Event) -> Size {
  child = morning.house.children[event.child]
  if event.action is :pick_up { child.from } else { child.to }
}

// Says that moment `later` is at most `most` minutes after moment `earlier`.
pub data Bound { earlier: Size, later: Size, most: Int }

// Every rule about time. The moments are the events, then leaving home, getting back and midnight.
pub fn bounds(morning: Morning, adult: Size, order: [Event]) -> List<Bound> {
  house = morning.house
  (leave, back, midnight) = (order.size, order.size + 1, order.size + 2)
  var all: List<Bound> = [
    Bound { earlier: leave, later: midnight, most: -house.adults[adult].free_from },
    Bound { earlier: midnight, later: back, most: house.adults[adult].back_by },
  ]

  var path: List<(Size, Size)> = [(leave, house.home)]
  for at, event in order {
    path.push((at, place_of(morning, event)))
    child = house.children[event.child]
    if event.action is :pick_up {
      all.push(Bound { earlier: at, later: midnight, most: -child.ready_at })
      off = order.find(Event { ..event, action: :drop_off }) else panic("no drop-off")
      all.push(Bound { earlier: at, later: off, most: child.ride_limit })
    } else {
      all.push(Bound { earlier: at, later: midnight, most: -child.gate_opens })
      all.push(Bound { earlier: midnight, later: at, most: child.due_by })
    }
  }

  path.push((back, house.home))
  for step in 1..path.size {
    ((before, from), (after, to)) = (path[step - 1], path[step])
    needed = if from == to { 0 } else { house.stop_minutes + morning.drives[from][to] }
    all.push(Bound { earlier: after, later: before, most: -needed })
  }

  all
}

// By Bellman and Ford: the bounds can all be met unless they go on tightening for ever.
pub fn can_be_timed(morning: Morning, adult: Size, order: [Event]) -> Bool {
  all = bounds(morning, adult, order)
  var moments = List.filled(order.size + 3, 0)
  for _ in 0..moments.size {
    for b in all {
      moments[b.later] = min(moments[b.later], moments[b.earlier] + b.most)
    }
  }

  all.all(b => moments[b.later] - moments[b.earlier] <= b.most)
}

// Says whether these seats, one for each child, suit them and are never shared.
pub fn is_seated(morning: Morning, car: Size, order: [Event], seat_of: [Size]) -> Bool {
  house = morning.house
  var taken = List<Size>()
  for event in order {
    seat = seat_of[event.child]
    if event.action is :drop_off {
      taken.retain(other => other != seat)
      continue
    }

    if taken.has(seat) { return false }
    if not house.cars[car].seats[seat].fits.has(house.children[event.child].seat_kind) {
      return false
    }

    taken.push(seat)
  }

  true
}

pub fn can_be_seated(morning: Morning, car: Size, order: [Event]) -> Bool {
  seat_count = morning.house.cars[car].seats.size
  child_count = morning.house.children.size
  for code in 0..seat_count.pow(child_count) {
    seat_of: List<Size> =
      List.filled_by(child_count, who => code / seat_count.pow(who) % seat_count)
    if is_seated(morning, car, order, seat_of) { return true }
  }

  false
}
