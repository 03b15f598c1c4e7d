// Reads the JSON file that describes a household, and looks up the names in it.
import json { Json }
import unicode
import ./clock { Minute, Minutes }
import ./household { Adult, Car, Child, Household, Latitude, Longitude, Place, Seat, TimedDrive }

type Name = Text where is_name(it), "must be one line of text, and not blank"
type SomeMinutes = Int where 1 <= it <= clock.minutes_per_day
type CarEntries = List<CarEntry> where 1 <= it.size <= 2, "must list one car or two"

data PlaceEntry { name: Name, latitude: Latitude, longitude: Longitude }
data DriveEntry { from: Name, to: Name, minutes: SomeMinutes }
data SeatEntry { name: Name, fits: List<Name> }
data CarEntry { name: Name, seats: List<SeatEntry> }
data AdultEntry { name: Name, cars: List<Name>, free_from: Text, back_by: Text }

// Nothing that keeps a child safe has a default.
data ChildEntry {
  name: Name,
  from: Name?,
  to: Name,
  ready_at: Text,
  gate_opens: Text,
  due_by: Text,
  ride_limit_minutes: SomeMinutes,
  seat: Name,
  drivers: List<Name>,
}

data File is Json {
  home: Name,
  places: List<PlaceEntry>,
  timed_drives: List<DriveEntry> = [],
  stop_minutes: Minutes = 2,
  cars: CarEntries,
  adults: List<AdultEntry>,
  children: List<ChildEntry>,
  travel_together: List<List<Name>> = [],
}

pub data Mistake { message: Text }

fn is_name(text: Str) -> Bool {
  not unicode.trim(text).is_empty() and not text.char_list().any(c => c.is_unsafe_to_print())
}

// The names of one kind of thing, such as the cars, with their positions.
type Names { kind: Text, positions: Map<Text, Size> }

fn Names.new(kind: Str, names: [Name]) -> Names {
  var positions = Map<Text, Size>()
  for position, name in names {
    key = unicode.name_key(name)
    if positions.has(key) {
      fail Mistake { message: "more than one {kind} is named {name}" }
    }

    positions[key] = position
  }

  Names { kind, positions }
}

fn Names.find(self, name: Str, used_by: Str) -> Size {
  @positions.get(unicode.name_key(name))
    else fail Mistake { message: "{used_by}: no {@kind} is named {name}" }
}

fn Names.find_all(self, names: [Name], used_by: Str) -> List<Size> {
  var found = List<Size>()
  for name in names { found.push_unique(@find(name, used_by)) }
  found
}

fn read_time(text: Str, owner: Str, field: Str) -> Minute {
  clock.parse(text) else fail Mistake { message: "{owner}: {field} must be a time such as 08:30" }
}

fn read_drives(entries: [DriveEntry], places: Names) -> List<TimedDrive> {
  var drives = List<TimedDrive>(), seen = Set<(Size, Size)>()
  for entry in entries {
    label = "the drive from {entry.from} to {entry.to}"
    from = places.find(entry.from, label)
    to = places.find(entry.to, label)
    if from == to { fail Mistake { message: "{label} goes nowhere" } }
    if not seen.add((from, to)) { fail Mistake { message: "{label} is timed twice" } }
    drives.push(TimedDrive { from, to, minutes: entry.minutes })
  }

  drives
}

fn read_car(entry: CarEntry) -> Car {
  _ = Names("seat in {entry.name}", entry.seats.map(seat => seat.name))
  seats = entry.seats.map(seat => {
    Seat { name: seat.name, fits: seat.fits.map(kind => unicode.name_key(kind)) }
  })

  Car { name: entry.name, seats }
}

fn read_adult(entry: AdultEntry, cars: Names) -> Adult {
  name = entry.name
  free_from = read_time(entry.free_from, name, "free_from")
  back_by = read_time(entry.back_by, name, "back_by")
  if back_by < free_from {
    fail Mistake { message: "{name}: back_by is before free_from" }
  }

  Adult { name, cars: cars.find_all(entry.cars, name), free_from, back_by }
}

fn read_child(entry: ChildEntry, party: Size, home: Size, places: Names, adults: Names) -> Child {
  name = entry.name
  from = if entry.from is some(place) { places.find(place, name) } else { home }
  to = places.find(entry.to, name)
  if from == to {
    fail Mistake { message: "{name}: the ride starts and ends at {entry.to}" }
  }

  gate_opens = read_time(entry.gate_opens, name, "gate_opens")
  due_by = read_time(entry.due_by, name, "due_by")
  if due_by < gate_opens {
    fail Mistake { message: "{name}: due_by is before gate_opens" }
  }

  Child {
    name,
    from,
    to,
    ready_at: read_time(entry.ready_at, name, "ready_at"),
    gate_opens,
    due_by,
    ride_limit: entry.ride_limit_minutes,
    seat_kind: unicode.name_key(entry.seat),
    drivers: adults.find_all(entry.drivers, name),
    party,
  }
}

// Returns each child's party, which is numbered after the first child that's listed in it.
fn read_parties(file: File) -> List<Size> {
  children = Names("child", file.children.map(child => child.name))
  var parties = List<Size>(), grouped = Set<Size>()
  for child in 0..file.children.size { parties.push(child) }

  for group in file.travel_together {
    members = children.find_all(group, "travel_together")
    for member in members {
      if not grouped.add(member) {
        fail Mistake { message: "travel_together: {file.children[member].name} is in two groups" }
      }

      parties[member] = members[0]
    }
  }

  parties
}

pub fn read(source: [u8]) -> Household {
  // A misspelled field is refused, since skipping `travel_together` would split siblings.
  file = json.decode_strict<File>(source) catch e { fail Mistake { message: "{e}" } }
  places = Names("place", file.places.map(place => place.name))
  cars = Names("car", file.cars.map(car => car.name))
  adults = Names("adult", file.adults.map(adult => adult.name))
  home = places.find(file.home, "home")
  parties = read_parties(file)

  var children = List<Child>()
  for at, entry in file.children {
    children.push(read_child(entry, parties[at], home, places, adults))
  }

  Household {
    places: file.places.map(place => {
      Place { name: place.name, latitude: place.latitude, longitude: place.longitude }
    }),
    home,
    timed_drives: read_drives(file.timed_drives, places),
    stop_minutes: file.stop_minutes,
    cars: file.cars.map(car => read_car(car)),
    adults: file.adults.map(adult => read_adult(adult, cars)),
    children,
  }
}
