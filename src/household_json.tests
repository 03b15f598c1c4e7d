// Writes a household out as JSON, for the tests that start from a file.
import json
import ./clock
import ./household { Household }

// The file that a family would write, typing a name in capitals wherever it refers to one.
pub fn as_file(house: Household) -> Text {
  places = house.places.map(place => shouted(place.name))
  cars = house.cars.map(car => shouted(car.name))
  adults = house.adults.map(adult => shouted(adult.name))
  var groups = Map<Size, List<Text>>()
  for rider in house.children {
    groups.get_or_insert(rider.party, []).insert(0, shouted(rider.name))
  }

  object([
    ("home", places[house.home]),
    ("stop_minutes", "{house.stop_minutes}"),
    (
      "places",
      array(house.places.map(place => object([
        ("name", json.quote(place.name)),
        ("latitude", "{place.latitude}"),
        ("longitude", "{place.longitude}"),
      ]))),
    ),
    (
      "timed_drives",
      array(house.timed_drives.map(drive => object([
        ("from", places[drive.from]),
        ("to", places[drive.to]),
        ("minutes", "{drive.minutes}"),
      ]))),
    ),
    (
      "cars",
      array(house.cars.map(car => object([
        ("name", json.quote(car.name)),
        (
          "seats",
          array(car.seats.map(seat => object([
            ("name", json.quote(seat.name)),
            ("fits", array(seat.fits.map(kind => shouted(kind)))),
          ]))),
        ),
      ]))),
    ),
    (
      "adults",
      array(house.adults.map(adult => object([
        ("name", json.quote(adult.name)),
        ("cars", array(adult.cars.map(car => cars[car]))),
        ("free_from", json.quote(clock.show(adult.free_from))),
        ("back_by", json.quote(clock.show(adult.back_by))),
      ]))),
    ),
    (
      "children",
      array(house.children.map(rider => object([
        ("name", json.quote(rider.name)),
        ("from", if rider.from == house.home { "" } else { places[rider.from] }),
        ("to", places[rider.to]),
        ("seat", shouted(rider.seat_kind)),
        ("drivers", array(rider.drivers.map(adult => adults[adult]))),
        ("ready_at", json.quote(clock.show(rider.ready_at))),
        ("gate_opens", json.quote(clock.show(rider.gate_opens))),
        ("due_by", json.quote(clock.show(rider.due_by))),
        ("ride_limit_minutes", "{rider.ride_limit}"),
        ("home_alone_minutes", rider.home_alone_limit.map(limit => "{limit}") else ""),
      ]))),
    ),
    (
      "travel_together",
      array(groups.values().filter(group => group.size > 1).map(group => array(group))),
    ),
  ])
}

fn shouted(name: Str) -> Text { json.quote(name.upper_ascii()) }

fn array(items: [Text]) -> Text { "[{items.join(", ")}]" }

// Leaves out the fields that have no value.
fn object(fields: [(Text, Text)]) -> Text {
  given = fields.filter(((_, value)) => not value.is_empty())
  "\{{given.map(((name, value)) => "{json.quote(name)}: {value}").join(", ")}}"
}
