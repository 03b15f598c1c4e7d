// Mornings that are drawn at random. The same seed always gives the same one.
import random
import ./events { Action, Event }
import ./household { Adult, Child, Household }
import ./model
import ./morning { Morning }
import ./off_school
import ./old_module { DriveMinutes }
import ./orderings { ways_to_add }
import ./samples { along_a_road, at, car, make_siblings, time_drive }

// A household of any shape. Its drives differ by direction, and some detours beat the direct way.
pub fn at_random(seed: Int, child_count: Size) -> Morning {
  var rng = random.new(seed), children = List<Child>()
  for number in 0..child_count {
    from = if rng.chance(0.75) { 0 } else { rng.below(5) }
    gate_opens = at(7, 50) + rng.below(45)
    children.push(Child {
      name: "Child {number}",
      from,
      to: (from + 1 + rng.below(4)) % 5,
      ready_at: at(7, 0) + rng.below(50),
      gate_opens,
      due_by: gate_opens + rng.below(45),
      ride_limit: rng.between(12, 50),
      seat_kind: ["belt", "belt", "belt", "booster", "toddler"][rng.below(5)],
      drivers: if rng.chance(0.7) { [0, 1] } else { [rng.below(2)] },
      party: 0,
    })
  }

  var morning = along_a_road(children)
  for number in 1..child_count {
    if rng.chance(0.2) { morning.house.children[number].party = rng.below(number) }
  }

  for edit adult in morning.house.adults {
    adult.free_from = at(7, 0) + rng.below(50)
    adult.back_by = at(8, 45) + rng.below(60)
    if rng.chance(0.2) { adult.cars = [rng.below(2)] }
  }

  morning.house.stop_minutes = rng.below(3)
  for from in 0..5 {
    for to in 0..5 {
      if from != to { morning.drives[from][to] = rng.between(4, 14) }
    }
  }

  morning
}

// Also varies what `at_random` holds still: where home is, the adults, the cars and the hour of the
// day. More of its children are siblings, some can't be taken, and some drives are very slow.
pub fn of_any_kind(seed: Int, child_count: Size) -> Morning {
  var rng = random.new(seed), morning = at_random(Int(rng.below(1 << 30)), child_count)
  edit house = morning.house
  kinds = ["belt", "belt", "booster belt", "toddler belt", "toddler booster"]
  house.cars = ["the van", "the mini"][..rng.between(1, 2)].map(name => {
    car(name, List.filled_by(rng.between(1, 4), _ => kinds[rng.below(kinds.size)]))
  })

  // The earliest shift starts the adults' day at midnight, and the latest ends it at 23:59.
  shift = [0, 0, -at(7, 0), at(14, 15)][rng.below(4)]
  house.adults = ["Ann", "Bob", "Cy"][..rng.between(1, 3)].map(name => Adult {
    name,
    cars: some_of(house.cars.size, edit rng),
    free_from: at(7, 0) + rng.below(50) + shift,
    back_by: at(8, 30) + rng.below(75) + shift,
  })

  house.home = rng.below(5)
  for number in 0..child_count {
    edit rider = house.children[number]
    rider.from = (rider.from + house.home) % 5
    rider.to = (rider.to + house.home) % 5
    rider.drivers = some_of(house.adults.size, edit rng)
    rider.ready_at += shift + if rng.chance(0.1) { 50 } else { 0 }
    rider.gate_opens += shift
    rider.due_by += shift
    if rng.chance(0.15) { rider.party = rng.below(number + 1) }
  }

  estimates = copy morning.drives
  for from in 0..5 {
    for to in 0..5 {
      if from == to { continue }
      estimate = estimates[from][to]
      time_drive(edit morning, from, to, estimate + if rng.chance(0.15) { 20 } else { 0 }, estimate)
    }
  }

  morning
}

// Limits the time that most children, and always the first, may be at home with no adult.
pub fn with_limits(take morning: Morning, seed: Int, longest: Size) -> Morning {
  var rng = random.new(seed)
  for who in 0..morning.house.children.size {
    if who > 0 and rng.chance(0.3) { continue }
    limit = if rng.chance(0.3) { 0 } else { rng.between(0, longest) }
    morning.house.children[who].home_alone_limit = limit
  }

  morning
}

// Cuts each adult's hours short, and adds two who only stay in, so that there are often gaps.
pub fn with_gaps(take morning: Morning, seed: Int) -> Morning {
  var rng = random.new(seed)
  usual = copy morning.house.adults[0]
  for name in ["Di", "Ed"] { morning.house.adults.push(Adult { ..usual, name, cars: [] }) }
  for edit adult in morning.house.adults {
    adult.free_from = rng.between(adult.free_from, adult.back_by)
    longest = if adult.cars.is_empty() { 5 } else { 60 }
    adult.back_by = min(adult.back_by, adult.free_from + rng.between(0, longest))
  }

  morning
}

// Has one child off school, if there are any, and often some others.
pub fn with_some_off(take morning: Morning, seed: Int) -> Morning {
  var rng = random.new(seed), names = morning.house.children.map(rider => rider.name)
  rng.shuffle(edit names)
  names.truncate(1 + rng.below(1 + names.size / 2))
  morning.house = off_school.mark(morning.house, names)
  morning
}

// A morning of about 20 minutes, so that a model can try every time for every stop. It has limits
// on time alone, many rides to home, and sometimes a third adult with no car.
pub fn brief(seed: Int, child_count: Size) -> Morning {
  var rng = random.new(seed), morning = at_random(Int(rng.below(1 << 30)), child_count)
  edit house = morning.house
  house.stop_minutes = rng.below(2)
  for edit rider in house.children {
    rider.from = if rng.chance(0.6) { 0 } else { rng.between(1, 3) }
    rider.to = if rider.from != 0 and rng.chance(0.6) { 0 } else { rider.from % 3 + 1 }
    if rider.from == 0 { rider.to = rng.between(1, 3) }
    rider.gate_opens = at(8, 2) + rng.below(12)
    rider.ready_at = rider.gate_opens - rng.between(1, 9)
    rider.due_by = rider.gate_opens + rng.below(8)
    rider.ride_limit = rng.between(3, 9)
  }

  for edit adult in house.adults {
    adult.free_from = at(7, 56) + if rng.chance(0.3) { rng.below(12) } else { 0 }
    adult.back_by = at(8, 22) - if rng.chance(0.3) { rng.below(14) } else { 0 }
  }

  if rng.chance(0.3) {
    free_from = at(8, 0) + rng.below(14)
    house.adults.push(Adult { name: "Cy", cars: [], free_from, back_by: free_from + rng.below(6) })
  }

  for from in 0..5 {
    for to in 0..5 {
      if from != to { morning.drives[from][to] = rng.between(1, 3) }
    }
  }

  with_limits(morning, Int(rng.below(1 << 30)), 5)
}

// Makes the first two children siblings, and often has one stay at home, or come back to it, while
// the only adult who's free drives the other.
pub fn brief_with_siblings(seed: Int, child_count: Size) -> Morning {
  var rng = random.new(seed), morning = brief(seed, child_count)
  make_siblings(edit morning, 0, 1)
  if rng.chance(0.5) { return morning }

  edit house = morning.house
  house.adults[1].back_by = rng.between(house.adults[1].free_from, at(8, 10))
  house.cars[0] = car("the van", List.filled(3, "belt booster toddler"))
  for edit rider in house.children[..2] { (rider.drivers, rider.ride_limit) = ([0, 1], 9) }
  (house.children[0].from, house.children[0].to) = if rng.chance(0.5) { (0, 1) } else { (1, 0) }
  (house.children[1].from, house.children[1].to) = (rng.between(1, 2), 3)
  morning
}

// Shares most of a brief morning's children between Ann and Bob. The runs are in about the order of
// the children's times, and any seat will do, so that many of them can be driven.
pub fn brief_runs(seed: Int) -> (Morning, List<List<Event>>) {
  var rng = random.new(seed), morning = brief(seed, rng.between(2, 5))
  morning.house.cars = List.filled(2, car("", ["belt", "belt", "belt"]))
  var runs = List.filled(2, List<(Int, Event)>())
  for who in 0..morning.house.children.size {
    edit rider = morning.house.children[who]
    (rider.seat_kind, rider.party) = ("belt", who)
    edit run = runs.get(rng.below(7) / 3) else continue
    off = rider.gate_opens + rng.below(3)
    run.push((off - rng.between(1, 6), Event { child: who, action: :pick_up }))
    run.push((off, Event { child: who, action: :drop_off }))
  }

  (morning, runs.map(run => run.sorted_by(((time, _)) => time).map(((_, event)) => event)))
}

// Puts a household on the map, and times some of its drives, at about the minutes that make one
// slow. Unlike the rest, this needs Python. Returns every drive's estimate too.
pub fn partly_timed(seed: Int, child_count: Size) -> (Household, List<List<DriveMinutes>>) {
  var rng = random.new(seed), house = of_any_kind(seed, child_count).house
  for edit place in house.places {
    (place.latitude, place.longitude) = (0.03 * rng.float(), 0.03 * rng.float())
  }

  var timed = replace(edit house.timed_drives, [])
  estimates = Morning.timed(house).drives
  rng.shuffle(edit timed)
  timed.truncate(rng.below(12))
  for edit drive in timed {
    drive.minutes = estimates[drive.from][drive.to] + [0, 5, 5, 6, 6, 20][rng.below(6)]
  }

  (Household { ..house, timed_drives: timed }, estimates)
}

// Makes up a run for the first adult and car, and then gives the children times, limits and seats
// that it only just keeps. The first few children are siblings. Returns none if the run splits
// them.
pub fn with_a_known_run(seed: Int, siblings: Size, others: Size) -> (Morning, List<Event>)? {
  var rng = random.new(seed), morning = of_any_kind(seed, siblings + others)
  for who in 0..siblings + others {
    morning.house.children[who].party = if who < siblings { 0 } else { who }
  }

  var places: List<Size> = [0, 1, 2, 3, 4], run = List<Event>()
  for action in Action.all {
    rng.shuffle(edit places)
    events = List.filled_by(siblings, who => Event { child: who, action })
    run.extend(
      places.flat_map(place => events.filter(event => event.place(morning.house) == place))
    )
  }

  for who in siblings..siblings + others {
    ways = ways_to_add(run, who).filter(way => model.siblings_stay_together(morning, way))
    run = try rng.choice(ways)
  }

  if not model.siblings_stay_together(morning, run) { return none }

  var here = morning.house.home, now = at(7, 0), since = List.filled(siblings + others, 0)
  for event in run {
    place = event.place(morning.house)
    now += morning.gap(here, place) + rng.below(3)
    here = place

    edit rider = morning.house.children[event.child]
    if event.action is :pick_up {
      (rider.ready_at, rider.drivers) = (now - rng.below(20), [0])
      since[event.child] = now
    } else {
      (rider.gate_opens, rider.due_by) = (now - rng.below(30), now + rng.below(30))
      rider.ride_limit = now - since[event.child] + rng.below(20)
    }
  }

  back_by = now + morning.gap(here, morning.house.home) + rng.below(20)
  morning.house.adults[0] = Adult { name: "Ann", cars: [0], free_from: at(7, 0), back_by }
  morning.house.cars[0] = car("the van", morning.house.children.map(rider => rider.seat_kind[..]))
  (morning, run)
}

// Most of the numbers below `count`, in any order.
fn some_of(count: Size, edit rng: random.Rng) -> List<Size> {
  var numbers: List<Size> = List.filled_by(count, n => n)
  numbers.retain(_ => rng.chance(0.85))
  rng.shuffle(edit numbers)
  numbers
}
