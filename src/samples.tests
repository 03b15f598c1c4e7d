// Builds small mornings by hand, without Python. Their places lie along one road, with home at 0.
import ./household { Adult, Car, Child, Household, Place, Seat, TimedDrive }
import ./morning { Morning }

pub fn at(hour: Int, minute: Int) -> Int { hour * 60 + minute }

// A car with a seat for each entry, such as "booster belt" for a seat that serves as either.
pub fn car(name: Str, seats: [Str]) -> Car {
  var made = List<Seat>()
  for number, kinds in seats {
    made.push(Seat { name: "seat {number}", fits: kinds.words().map(kind => "{kind}") })
  }

  Car { name, seats: made }
}

// A child who is easy to please, whose party is set by `along_a_road`.
pub fn child(name: Str, to: Size) -> Child {
  Child {
    name,
    from: 0,
    to,
    ready_at: at(7, 0),
    gate_opens: at(8, 0),
    due_by: at(9, 0),
    ride_limit: 60,
    seat_kind: "belt",
    drivers: [0, 1],
    party: 0,
  }
}

// Place n is 10 * n minutes from home, and a stop takes 2. Ann and Bob may drive either car.
pub fn along_a_road(children: [Child]) -> Morning {
  var alone = copy children
  for number in 0..alone.size { alone[number].party = number }

  house = Household {
    places: List.filled_by(5, n => {
      Place { name: if n == 0 { "Home" } else { "School {n}" }, latitude: 0.0, longitude: 0.0 }
    }),
    home: 0,
    timed_drives: [],
    stop_minutes: 2,
    cars: [car("the van", ["booster belt", "belt", "toddler"]), car("the mini", ["belt", "belt"])],
    adults: [
      Adult { name: "Ann", cars: [0, 1], free_from: at(7, 0), back_by: at(10, 0) },
      Adult { name: "Bob", cars: [1, 0], free_from: at(7, 0), back_by: at(10, 0) },
    ],
    children: alone,
  }

  Morning {
    house,
    drives: List.filled_by(5, a => List.filled_by(5, b => 10 * (a - b).abs())),
    estimates: [],
  }
}

// Like `along_a_road`, but the children all travel together.
pub fn as_siblings(children: [Child]) -> Morning {
  var morning = along_a_road(children)
  make_all_siblings(edit morning)
  morning
}

pub fn make_all_siblings(edit morning: Morning) {
  for edit sibling in morning.house.children { sibling.party = 0 }
}

// Has one child travel with an earlier one, and with any siblings that the earlier one has.
pub fn make_siblings(edit morning: Morning, earlier: Size, later: Size) {
  morning.house.children[later].party = morning.house.children[earlier].party
}

// Has the family time a drive, which the old module had put at `estimate` minutes.
pub fn time_drive(edit morning: Morning, from: Size, to: Size, minutes: Int, estimate: Int) {
  var house = morning.house, drives = morning.drives
  drives[from][to] = minutes
  if not house.timed_drives.any(drive => drive.from == to and drive.to == from) {
    drives[to][from] = minutes
  }

  house.timed_drives.push(TimedDrive { from, to, minutes })
  morning = Morning { house, drives, estimates: morning.estimates + [estimate] }
}

// Siblings Mia and Leo are at schools 1 and 2. The roads to school 2 and back from school 1 are so
// slow that neither could be taken alone, but going round by both is quick.
pub fn each_others_shortcut() -> Morning {
  var morning = as_siblings([child("Mia", 1), child("Leo", 2)])
  morning.drives[0][2] = 120
  morning.drives[1][0] = 120
  morning
}
