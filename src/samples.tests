// Mornings for tests, made without Python. Their places lie along one road, with home at 0.
import random
import ./events { Event }
import ./household { Adult, Car, Child, Household, Place, Seat }
import ./morning { Morning }

pub fn at(hour: Int, minute: Int) -> Int { hour * 60 + minute }

// A car with a seat for each entry, such as "booster belt" for a seat that serves as either.
pub fn car(name: Str, seats: [Str]) -> Car {
  var made = List<Seat>()
  for number, kinds in seats {
    made.push(Seat { name: "seat {number}", fits: kinds.words().map(kind => "{kind}") })
  }

  Car { name, seats: made }
}

// A child who is easy to please, whose party is set by `along_a_road`.
pub fn child(name: Str, to: Size) -> Child {
  Child {
    name,
    from: 0,
    to,
    ready_at: at(7, 0),
    gate_opens: at(8, 0),
    due_by: at(9, 0),
    ride_limit: 60,
    seat_kind: "belt",
    drivers: [0, 1],
    party: 0,
  }
}

// Place n is 10 * n minutes from home, and a stop takes 2. Ann and Bob may drive either car.
pub fn along_a_road(children: [Child]) -> Morning {
  var alone = copy children
  for number in 0..alone.size { alone[number].party = number }

  house = Household {
    places: List.filled_by(5, n => {
      Place { name: if n == 0 { "Home" } else { "School {n}" }, latitude: 0.0, longitude: 0.0 }
    }),
    home: 0,
    timed_drives: [],
    stop_minutes: 2,
    cars: [car("the van", ["booster belt", "belt", "toddler"]), car("the mini", ["belt", "belt"])],
    adults: [
      Adult { name: "Ann", cars: [0, 1], free_from: at(7, 0), back_by: at(10, 0) },
      Adult { name: "Bob", cars: [1, 0], free_from: at(7, 0), back_by: at(10, 0) },
    ],
    children: alone,
  }

  Morning { house, drives: List.filled_by(5, a => List.filled_by(5, b => 10 * (a - b).abs())) }
}

// Reads events such as "AaBb", where A picks up the first child and a drops them off.
pub fn order(letters: Str) -> List<Event> {
  letters.bytes.map(letter => Event {
    child: Int(letter.lower_ascii() - 'a'),
    action: if letter < 'a' { :pick_up } else { :drop_off },
  })
}

// A household of any shape. Its drives differ by direction, and some detours beat the direct way.
pub fn at_random(seed: Int, child_count: Size) -> Morning {
  var rng = random.new(seed), children = List<Child>()
  for number in 0..child_count {
    from = if rng.chance(0.75) { 0 } else { rng.below(5) }
    gate_opens = at(7, 50) + rng.below(45)
    children.push(Child {
      name: "Child {number}",
      from,
      to: (from + 1 + rng.below(4)) % 5,
      ready_at: at(7, 0) + rng.below(50),
      gate_opens,
      due_by: gate_opens + rng.below(45),
      ride_limit: rng.between(12, 50),
      seat_kind: ["belt", "belt", "belt", "booster", "toddler"][rng.below(5)],
      drivers: if rng.chance(0.7) { [0, 1] } else { [rng.below(2)] },
      party: 0,
    })
  }

  var morning = along_a_road(children)
  for number in 1..child_count {
    if rng.chance(0.2) { morning.house.children[number].party = rng.below(number) }
  }

  for edit adult in morning.house.adults {
    adult.free_from = at(7, 0) + rng.below(50)
    adult.back_by = at(8, 45) + rng.below(60)
    if rng.chance(0.2) { adult.cars = [rng.below(2)] }
  }

  morning.house.stop_minutes = rng.below(3)
  for from in 0..5 {
    for to in 0..5 {
      if from != to { morning.drives[from][to] = rng.between(4, 14) }
    }
  }

  morning
}

// The first few children's events, in any order that picks each up first.
pub fn shuffled_order(seed: Int, child_count: Size) -> List<Event> {
  var rng = random.new(seed), turns = List.filled_by(2 * child_count, turn => turn / 2)
  rng.shuffle(edit turns)
  List.filled_by(turns.size, turn => Event {
    child: turns[turn],
    action: if turns[..turn].has(turns[turn]) { :drop_off } else { :pick_up },
  })
}

// Every order of the first few children's events that picks each up first.
pub fn every_order(child_count: Size) -> List<List<Event>> {
  var orders: List<List<Event>> = [[]]
  for who in 0..child_count { orders = orders.flat_map(rest => ways_to_add(rest, who)) }
  orders
}

// Every way to put one more child's events among these.
pub fn ways_to_add(events: [Event], who: Size) -> List<List<Event>> {
  var ways = List<List<Event>>()
  for on in 0..=events.size {
    for off in on..=events.size {
      var way = copy events
      way.insert(off, Event { child: who, action: :drop_off })
      way.insert(on, Event { child: who, action: :pick_up })
      ways.push(way)
    }
  }

  ways
}
