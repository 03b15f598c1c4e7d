// Reads the JSON file that describes a household, and looks up the names in it.
import json { Json }
import unicode
import ./clock { Minute, Minutes }
import ./household { Adult, Car, Child, Household, Latitude, Longitude, Place, Seat, TimedDrive }

type Name = Text where is_name(it), "must be one line of text, and not blank"
type SomeMinutes = Int where 1 <= it <= clock.minutes_per_day
type CarEntries = List<CarEntry> where 1 <= it.size <= 2, "must list one car or two"

data PlaceEntry { name: Name, latitude: Latitude, longitude: Longitude }
data DriveEntry { from: Name, to: Name, minutes: SomeMinutes }
data SeatEntry { name: Name, fits: List<Name> }
data CarEntry { name: Name, seats: List<SeatEntry> }
data AdultEntry { name: Name, cars: List<Name>, free_from: Text, back_by: Text }

// Nothing that keeps a child safe on a ride has a default.
data ChildEntry {
  name: Name,
  from: Name?,
  to: Name,
  ready_at: Text,
  gate_opens: Text,
  due_by: Text,
  ride_limit_minutes: SomeMinutes,
  seat: Name,
  drivers: List<Name>,
  home_alone_minutes: Minutes?,
}

data File is Json {
  home: Name,
  places: List<PlaceEntry>,
  timed_drives: List<DriveEntry> = [],
  stop_minutes: Minutes = 2,
  cars: CarEntries,
  adults: List<AdultEntry>,
  children: List<ChildEntry>,
  travel_together: List<List<Name>> = [],
}

pub data Mistake { message: Text }

fn is_name(text: Str) -> Bool {
  not unicode.trim(text).is_empty() and not text.char_list().any(c => c.is_unsafe_to_print())
}

// What a file means, field by field. `read` is proved to return just this.
spec fn is_household(house: Household, file: File) -> Bool {
  places = file.places.map(place => place.name)
  cars = file.cars.map(car => car.name)
  adults = file.adults.map(adult => adult.name)
  children = file.children.map(child => child.name)

  refers_to(file.home, places, house.home)
    and house.stop_minutes == file.stop_minutes
    and house.places.size == file.places.size
    and every at, place in house.places { is_place(place, file.places[at]) }
    and house.timed_drives.size == file.timed_drives.size
    and every at, drive in house.timed_drives { is_drive(drive, file.timed_drives[at], places) }
    and house.cars.size == file.cars.size
    and every at, car in house.cars { is_car(car, file.cars[at]) }
    and house.adults.size == file.adults.size
    and every at, adult in house.adults { is_adult(adult, file.adults[at], cars) }
    and house.children.size == file.children.size
    and every at, child in house.children {
      is_child(child, file.children[at], house.home, places, adults)
    }
    and every a in 0..children.size {
      every b in 0..children.size {
        (house.children[a].party == house.children[b].party)
          == (a == b or are_grouped(file.travel_together, children, a, b))
      }
    }
    and nobody_is_grouped_alone(file.travel_together, children)
}

spec fn is_place(place: Place, entry: PlaceEntry) -> Bool {
  place.name == entry.name
    and identical(place.latitude, entry.latitude)
    and identical(place.longitude, entry.longitude)
}

spec fn is_drive(drive: TimedDrive, entry: DriveEntry, places: [Name]) -> Bool {
  refers_to(entry.from, places, drive.from)
    and refers_to(entry.to, places, drive.to)
    and drive.minutes == entry.minutes
}

spec fn is_car(car: Car, entry: CarEntry) -> Bool {
  car.name == entry.name and car.seats.size == entry.seats.size and every at, seat in car.seats {
    seat.name == entry.seats[at].name
      and seat.fits == entry.seats[at].fits.map(kind => unicode.name_key(kind))
  }
}

spec fn is_adult(adult: Adult, entry: AdultEntry, cars: [Name]) -> Bool {
  adult.name == entry.name
    and refer_to(entry.cars, cars, adult.cars)
    and clock.is_time(entry.free_from, adult.free_from)
    and clock.is_time(entry.back_by, adult.back_by)
}

spec fn is_child(
  child: Child,
  entry: ChildEntry,
  home: Int,
  places: [Name],
  adults: [Name],
) -> Bool {
  child.name == entry.name
    and refer_to(entry.drivers, adults, child.drivers)
    and child.seat_kind == unicode.name_key(entry.seat)
    and child.ride_limit == entry.ride_limit_minutes
    and child.home_alone_limit == entry.home_alone_minutes
    and refers_to(entry.to, places, child.to)
    and child.from != child.to
    and clock.is_time(entry.ready_at, child.ready_at)
    and clock.is_time(entry.gate_opens, child.gate_opens)
    and clock.is_time(entry.due_by, child.due_by)
    and if entry.from is some(from) {
      refers_to(from, places, child.from)
    } else {
      child.from == home
    }
}

spec fn are_grouped(groups: [List<Name>], children: [Name], a: Int, b: Int) -> Bool {
  any group in groups {
    mentions(group, children, a) and mentions(group, children, b)
  }
}

// Each group keeps two different children together, at least.
spec fn nobody_is_grouped_alone(groups: [List<Name>], children: [Name]) -> Bool {
  every group in groups {
    any a in 0..children.size {
      any b in 0..a {
        mentions(group, children, a) and mentions(group, children, b)
      }
    }
  }
}

// Of all the `known` names, `name` matches the one at this position, and no other.
spec fn refers_to(name: Str, known: [Name], position: Int) -> Bool {
  0 <= position < known.size and every at, other in known {
    (unicode.name_key(other) == unicode.name_key(name)) == (at == position)
  }
}

spec fn mentions(names: [Name], known: [Name], position: Int) -> Bool {
  any name in names { refers_to(name, known, position) }
}

// The positions are those of the names, in their order, and each name stands for a different one.
spec fn refer_to(names: [Name], known: [Name], positions: [Size]) -> Bool {
  positions.size == names.size and every at, position in positions {
    refers_to(names[at], known, position)
      and every earlier in 0..at { positions[earlier] != position }
  }
}

// The names of one kind of thing, such as the cars, with their positions.
type Names { kind: Text, known: List<Name>, positions: Map<Text, Size> }
  claim every at, name in @known { @positions.get(unicode.name_key(name)) == at }
  claim every key, at in @positions { at < @known.size and unicode.name_key(@known[at]) == key }

fn Names.new(kind: Str, names: [Name]) -> Names {
  claim if succeeds { result.known == names }

  var positions = Map<Text, Size>()
  for position, name in names {
    key = unicode.name_key(name)
    if positions.has(key) {
      fail Mistake { message: "more than one {kind} is named {name}" }
    }

    positions[key] = position
  }

  Names { kind, known: names, positions }
}

fn Names.find(self, name: Str, used_by: Str) -> Size {
  claim if succeeds { refers_to(name, @known, result) }

  @positions.get(unicode.name_key(name))
    else fail Mistake { message: "{used_by}: no {@kind} is named {name}" }
}

fn Names.find_all(self, names: [Name], used_by: Str) -> List<Size> {
  claim if succeeds { refer_to(names, @known, result) }

  var found = List<Size>()
  for name in names {
    position = @find(name, used_by)
    if found.has(position) {
      fail Mistake { message: "{used_by}: {name} is listed twice" }
    }

    found.push(position)
  }

  found
}

fn read_time(text: Str, owner: Str, field: Str) -> Minute {
  clock.parse(text) else fail Mistake { message: "{owner}: {field} must be a time such as 08:30" }
}

fn read_drives(entries: [DriveEntry], places: Names) -> List<TimedDrive> {
  claim if succeeds {
    result.size == entries.size
      and every at, drive in result { is_drive(drive, entries[at], places.known) }
  }

  var drives = List<TimedDrive>(), seen = Set<(Size, Size)>()
  for entry in entries {
    label = "the drive from {entry.from} to {entry.to}"
    from = places.find(entry.from, label)
    to = places.find(entry.to, label)
    if from == to { fail Mistake { message: "{label} goes nowhere" } }
    if not seen.add((from, to)) { fail Mistake { message: "{label} is timed twice" } }
    drives.push(TimedDrive { from, to, minutes: entry.minutes })
  }

  drives
}

fn read_car(entry: CarEntry) -> Car {
  claim if succeeds { is_car(result, entry) }

  _ = Names("seat in {entry.name}", entry.seats.map(seat => seat.name))
  seats = entry.seats.map(seat => {
    Seat { name: seat.name, fits: seat.fits.map(kind => unicode.name_key(kind)) }
  })

  Car { name: entry.name, seats }
}

fn read_adult(entry: AdultEntry, cars: Names) -> Adult {
  claim if succeeds { is_adult(result, entry, cars.known) }

  name = entry.name
  free_from = read_time(entry.free_from, name, "free_from")
  back_by = read_time(entry.back_by, name, "back_by")
  if back_by < free_from {
    fail Mistake { message: "{name}: back_by is before free_from" }
  }

  Adult { name, cars: cars.find_all(entry.cars, name), free_from, back_by }
}

fn read_child(entry: ChildEntry, party: Size, home: Size, places: Names, adults: Names) -> Child {
  claim if succeeds {
    is_child(result, entry, home, places.known, adults.known) and result.party == party
  }

  name = entry.name
  from = if entry.from is some(place) { places.find(place, name) } else { home }
  to = places.find(entry.to, name)
  if from == to {
    fail Mistake { message: "{name}: the ride starts and ends at {entry.to}" }
  }

  gate_opens = read_time(entry.gate_opens, name, "gate_opens")
  due_by = read_time(entry.due_by, name, "due_by")
  if due_by < gate_opens {
    fail Mistake { message: "{name}: due_by is before gate_opens" }
  }

  Child {
    name,
    from,
    to,
    ready_at: read_time(entry.ready_at, name, "ready_at"),
    gate_opens,
    due_by,
    ride_limit: entry.ride_limit_minutes,
    seat_kind: unicode.name_key(entry.seat),
    drivers: adults.find_all(entry.drivers, name),
    party,
    home_alone_limit: entry.home_alone_minutes,
  }
}

// Returns each child's party, which is numbered after the first child that's listed in it.
fn read_parties(file: File) -> List<Size> {
  spec names = file.children.map(child => child.name)
  claim if succeeds {
    result.size == names.size and every a in 0..names.size {
      every b in 0..names.size {
        (result[a] == result[b]) == (a == b or are_grouped(file.travel_together, names, a, b))
      }
    }
  }

  claim if succeeds { nobody_is_grouped_alone(file.travel_together, names) }

  children = Names("child", file.children.map(child => child.name))
  var parties = List<Size>(), grouped = Set<Size>()
  for child in 0..file.children.size {
    invariant parties.size == child and every a in 0..child { parties[a] == a }

    parties.push(child)
  }

  for done, group in file.travel_together {
    invariant nobody_is_grouped_alone(file.travel_together[..done], names)
    invariant parties.size == names.size
    invariant every a in 0..names.size {
      if grouped.has(a) { grouped.has(parties[a]) } else { parties[a] == a }
    }

    invariant every a in 0..names.size {
      every b in 0..names.size {
        (grouped.has(a) and parties[a] == parties[b])
          == are_grouped(file.travel_together[..done], names, a, b)
      }
    }

    members = children.find_all(group, "travel_together")
    if members.size < 2 {
      fail Mistake {
        message: `travel_together: a group needs two children or more, as in [["Mia", "Leo"]]`,
      }
    }

    prove mentions(group, names, members[0]) and mentions(group, names, members[1])
    spec earlier_parties = parties
    spec earlier_grouped = grouped
    prove every a in 0..names.size { members.has(a) == mentions(group, names, a) }
    for at, member in members {
      invariant parties.size == names.size
      invariant every a: Size {
        grouped.has(a) == (earlier_grouped.has(a) or members[..at].has(a))
      }

      invariant every a in members[..at] { not earlier_grouped.has(a) }
      invariant every a in 0..names.size {
        parties[a] == if members[..at].has(a) { members[0] } else { earlier_parties[a] }
      }

      if not grouped.add(member) {
        fail Mistake { message: "travel_together: {file.children[member].name} is in two groups" }
      }

      parties[member] = members[0]
    }

    prove every a in 0..names.size {
      every b in 0..names.size {
        are_grouped(file.travel_together[..done + 1], names, a, b)
          == (are_grouped(file.travel_together[..done], names, a, b)
            or (members.has(a) and members.has(b)))
      }
    }
  }

  parties
}

pub fn read(source: [u8]) -> Household {
  claim if succeeds {
    json.decode_strict<File>(source) returns file and is_household(result, file)
  }

  // A misspelled field is refused, since skipping `travel_together` would split siblings.
  file = json.decode_strict<File>(source) catch e { fail Mistake { message: "{e}" } }
  places = Names("place", file.places.map(place => place.name))
  cars = Names("car", file.cars.map(car => car.name))
  adults = Names("adult", file.adults.map(adult => adult.name))
  home = places.find(file.home, "home")
  parties = read_parties(file)

  var children = List<Child>()
  for at, entry in file.children {
    invariant children.size == at
    invariant every who, child in children {
      is_child(child, file.children[who], home, places.known, adults.known)
        and child.party == parties[who]
    }

    children.push(read_child(entry, parties[at], home, places, adults))
  }

  Household {
    places: file.places.map(place => {
      Place { name: place.name, latitude: place.latitude, longitude: place.longitude }
    }),
    home,
    timed_drives: read_drives(file.timed_drives, places),
    stop_minutes: file.stop_minutes,
    cars: file.cars.map(car => read_car(car)),
    adults: file.adults.map(adult => read_adult(adult, cars)),
    children,
  }
}
