// Slow, obvious answers, written from the rules in NOTES.md. They call nothing of the planner's.
import ./events { Event }
import ./morning { Morning }
import ./orderings

fn place_of(morning: Morning, event: Event) -> Size {
  child = morning.house.children[event.child]
  if event.action is :pick_up { child.from } else { child.to }
}

pub fn driving(morning: Morning, order: [Event]) -> Int {
  home = morning.house.home
  places = [home] + order.map(event => place_of(morning, event)) + [home]
  var total = 0
  for at in 1..places.size { total += morning.drives[places[at - 1]][places[at]] }
  total
}

// Says that moment `later` is at most `most` minutes after moment `earlier`.
pub data Bound { earlier: Size, later: Size, most: Int }

// Every rule about time. The moments are the events, then leaving home, getting back and midnight.
pub fn bounds(morning: Morning, adult: Size, order: [Event]) -> List<Bound> {
  house = morning.house
  (leave, back, midnight) = (order.size, order.size + 1, order.size + 2)
  var all: List<Bound> = [
    Bound { earlier: leave, later: midnight, most: -house.adults[adult].free_from },
    Bound { earlier: midnight, later: back, most: house.adults[adult].back_by },
  ]

  var path: List<(Size, Size)> = [(leave, house.home)]
  for at, event in order {
    path.push((at, place_of(morning, event)))
    child = house.children[event.child]
    if event.action is :pick_up {
      all.push(Bound { earlier: at, later: midnight, most: -child.ready_at })
      off = order.find(Event { ..event, action: :drop_off }) else panic("no drop-off")
      all.push(Bound { earlier: at, later: off, most: child.ride_limit })
    } else {
      all.push(Bound { earlier: at, later: midnight, most: -child.gate_opens })
      all.push(Bound { earlier: midnight, later: at, most: child.due_by })
    }
  }

  path.push((back, house.home))
  for step in 1..path.size {
    ((before, from), (after, to)) = (path[step - 1], path[step])
    needed = if from == to { 0 } else { house.stop_minutes + morning.drives[from][to] }
    all.push(Bound { earlier: after, later: before, most: -needed })
  }

  all
}

// By Bellman and Ford: the bounds can all be met unless they go on tightening for ever.
pub fn can_be_timed(morning: Morning, adult: Size, order: [Event]) -> Bool {
  all = bounds(morning, adult, order)
  var moments = List.filled(order.size + 3, 0)
  for _ in 0..moments.size {
    for b in all {
      moments[b.later] = min(moments[b.later], moments[b.earlier] + b.most)
    }
  }

  all.all(b => moments[b.later] - moments[b.earlier] <= b.most)
}

// Says whether these seats, one for each child, suit them and are never shared.
pub fn is_seated(morning: Morning, car: Size, order: [Event], seat_of: [Size]) -> Bool {
  house = morning.house
  var taken = List<Size>()
  for event in order {
    seat = seat_of[event.child]
    if event.action is :drop_off {
      taken.retain(other => other != seat)
      continue
    }

    if taken.has(seat) { return false }
    if not house.cars[car].seats[seat].fits.has(house.children[event.child].seat_kind) {
      return false
    }

    taken.push(seat)
  }

  true
}

pub fn can_be_seated(morning: Morning, car: Size, order: [Event]) -> Bool {
  var seat_of: List<Size> = List.filled(morning.house.children.size, 0)
  can_seat_rest(morning, car, order, 0, edit seat_of)
}

// Tries every seat for each child who gets in from event `at` on.
fn can_seat_rest(
  morning: Morning,
  car: Size,
  order: [Event],
  at: Size,
  edit seat_of: [Size],
) -> Bool {
  event = order.get(at) else return true
  if event.action is :drop_off {
    return can_seat_rest(morning, car, order, at + 1, edit seat_of)
  }

  for seat in 0..morning.house.cars[car].seats.size {
    seat_of[event.child] = seat
    if is_seated(morning, car, order[..at + 1], seat_of)
        and can_seat_rest(morning, car, order, at + 1, edit seat_of) {
      return true
    }
  }

  false
}

pub fn siblings_stay_together(morning: Morning, order: [Event]) -> Bool {
  children = morning.house.children

  // The number of each event's visit, which goes up whenever the car moves.
  var visits = List<Int>()
  for at in 0..order.size {
    moved = at > 0 and place_of(morning, order[at]) != place_of(morning, order[at - 1])
    visits.push((visits.last() else 0) + Int(moved))
  }

  for i, a in order {
    for j, b in order {
      if children[a.child].party != children[b.child].party { continue }
      if a.action is :pick_up and b.action is :drop_off and visits[i] >= visits[j] { return false }
      is_shared = a.action == b.action and place_of(morning, a) == place_of(morning, b)
      if is_shared and visits[i] != visits[j] { return false }
    }
  }

  true
}

// Says whether all these children can be put somewhere among a run's events.
pub fn could_join(morning: Morning, adult: Size, car: Size, order: [Event], party: [Size]) -> Bool {
  if not party.all(who => morning.house.children[who].drivers.has(adult)) { return false }
  if party.first() is some(who) {
    return orderings.ways_to_add(order, who)
      .any(way => could_join(morning, adult, car, way, party[1..]))
  }

  siblings_stay_together(morning, order)
    and can_be_timed(morning, adult, order)
    and can_be_seated(morning, car, order)
}

// A run's events, with a time for each.
pub data Timed { adult: Size, order: List<Event>, times: List<Int> }

// Says whether the run has its adult out for this minute. With an empty car, they leave home at
// the last moment and come straight back.
fn is_out(morning: Morning, run: Timed, minute: Int) -> Bool {
  home = morning.house.home
  var aboard = 0, here = home, since = -1
  for at, event in run.order {
    place = place_of(morning, event)
    var (from, until) = (since, run.times[at])
    if aboard == 0 and here == home { from = max(from, until - morning.gap(here, place)) }
    if aboard == 0 and place == home { until = min(until, from + morning.gap(here, place)) }
    if (here != home or place != home) and from <= minute < until { return true }
    aboard += if event.action is :pick_up { 1 } else { -1 }
    (here, since) = (place, run.times[at])
  }

  since <= minute < since + morning.gap(here, home)
}

// Each child's minutes at home with no adult.
pub fn minutes_alone(morning: Morning, runs: [Timed]) -> List<Int> {
  house = morning.house
  var alone = List.filled(house.children.size, 0)
  first = house.adults.map(adult => adult.free_from).min() else 0
  last = house.adults.map(adult => adult.back_by).max() else 0
  for minute in first..last {
    var is_counted = false, is_minded = false
    for who, adult in house.adults {
      if not (adult.free_from <= minute < adult.back_by) { continue }
      is_counted = true
      if not runs.any(run => run.adult == who and is_out(morning, run, minute)) { is_minded = true }
    }

    if is_minded or not is_counted { continue }
    for who, child in house.children {
      var is_home = child.from == house.home
      for run in runs {
        for at, event in run.order {
          if event.child != who or run.times[at] > minute { continue }
          is_home = event.action is :drop_off and child.to == house.home
        }
      }

      if is_home { alone[who] += 1 }
    }
  }

  alone
}

pub fn keeps_limits(morning: Morning, runs: [Timed]) -> Bool {
  alone = minutes_alone(morning, runs)
  every who, child in morning.house.children { alone[who] <= (child.home_alone_limit else 1440) }
}

// Every way to time the run, by trying each minute for each event in turn.
pub fn every_timing(morning: Morning, adult: Size, order: [Event]) -> List<Timed> {
  driver = morning.house.adults[adult]
  all = bounds(morning, adult, order)
  var starts: List<List<Int>> = [List.filled(order.size, 0) + [driver.free_from, driver.back_by, 0]]
  for at in 0..order.size {
    known =
      all.filter(b => [b.earlier, b.later].all(moment => moment <= at or moment >= order.size))
    var longer = List<List<Int>>()
    for edit moments in starts {
      for time in driver.free_from..=driver.back_by {
        moments[at] = time
        if known.all(b => moments[b.later] - moments[b.earlier] <= b.most) { longer.push(moments) }
      }
    }

    starts = longer
  }

  starts.map(moments => Timed { adult, order, times: moments[..order.size] })
}

// Takes an adult and their events for each of two runs.
pub fn can_keep_limits(morning: Morning, runs: [(Size, List<Event>)]) -> Bool {
  timings = runs.map(((adult, order)) => every_timing(morning, adult, order))
  timings[0].any(first => timings[1].any(second => keeps_limits(morning, [first, second])))
}

// The children who travel with this one, who is among them.
pub fn party_of(morning: Morning, who: Size) -> List<Size> {
  children = morning.house.children
  everyone: List<Size> = List.filled_by(children.size, other => other)
  everyone.filter(other => children[other].party == children[who].party)
}

// Tries every way to go on from `order`, and keeps the least driving for each set of children.
fn explore(morning: Morning, adult: Size, car: Size, order: [Event], edit least: Map<Int, Int>) {
  house = morning.house
  on = order.filter(event => event.action is :pick_up).map(event => event.child)
  if order.size == 2 * on.size {
    minutes = driving(morning, order)
    taken = on.sum(who => 1 << who)
    if minutes < (least.get(taken) else Int.max_value())
        and siblings_stay_together(morning, order)
        and can_be_timed(morning, adult, order)
        and can_be_seated(morning, car, order) {
      least[taken] = minutes
    }
  }

  for who, child in house.children {
    next = Event { child: who, action: if on.has(who) { :drop_off } else { :pick_up } }
    if child.is_off or order.has(next) or not child.drivers.has(adult) { continue }
    explore(morning, adult, car, order + [next], edit least)
  }
}

// The children left out and the minutes driven in the best plan there is, for two adults and cars.
pub fn best_possible(morning: Morning) -> (Int, Int) {
  children = morning.house.children
  var best = (children.size, 0)
  for first_car in 0..2 {
    options = [(0, first_car), (1, 1 - first_car)].map(((adult, car)) => {
      var least = Map.of_pairs([(0, 0)])
      if morning.house.adults[adult].cars.has(car) { explore(morning, adult, car, [], edit least) }
      least.retain((taken, _) => every a in 0..children.size {
        every b in 0..a {
          if children[a].party == children[b].party { ((taken >> a) & 1) == ((taken >> b) & 1) }
        }
      })

      least
    })

    for first, first_driving in options[0] {
      for second, second_driving in options[1] {
        if (first & second) != 0 { continue }
        left_out = children.size - Int(u64(first | second).count_ones())
        best = min(best, (left_out, first_driving + second_driving))
      }
    }
  }

  best
}

// A run that one adult could make, with a bit of `taken` for each of its children.
data Option { taken: Int, driving: Int, timings: List<Timed> }

fn options_for(morning: Morning, adult: Size, car: Size) -> List<Option> {
  house = morning.house
  var orders: List<List<Event>> = [[]]
  for who, child in house.children {
    if child.is_off { continue }
    if not child.drivers.has(adult) or not house.adults[adult].cars.has(car) { continue }
    orders.append(orders.flat_map(order => orderings.ways_to_add(order, who)))
  }

  orders.retain(order => {
    riders = order.map(event => event.child)
    riders.all(who => party_of(morning, who).all(sibling => riders.has(sibling)))
      and siblings_stay_together(morning, order)
      and can_be_timed(morning, adult, order)
      and can_be_seated(morning, car, order)
  })

  orders.map(order => Option {
    taken: order.sum(event => 1 << event.child) / 2,
    driving: driving(morning, order),
    timings: every_timing(morning, adult, order),
  })
}

// Like `best_possible`, but within the limits on time alone. It tries every time for every stop.
pub fn best_within_limits(morning: Morning) -> (Int, Int) {
  count = morning.house.children.size
  var best = (count, 0)
  for car in 0..2 {
    (firsts, seconds) = (options_for(morning, 0, car), options_for(morning, 1, 1 - car))
    for first in firsts {
      for second in seconds {
        left_out = count - Int(u64(first.taken | second.taken).count_ones())
        score = (left_out, first.driving + second.driving)
        if (first.taken & second.taken) != 0 or score >= best { continue }
        if first.timings.any(a => second.timings.any(b => keeps_limits(morning, [a, b]))) {
          best = score
        }
      }
    }
  }

  best
}
