import ./generated
import ./household_json

const family: [u8] = embed "../examples/family.json"

// What's said of the example once `before` has been changed to `after`.
fn mistake(before: Str, after: Str) -> Text {
  _ = read(family.replace(before, after)) catch e { return e.message }
  "accepted"
}

test "names become positions, and times become minutes" {
  house = read(family)
  expect house.children[0] == Child {
    name: "Mia",
    from: 0,
    to: 1,
    ready_at: 465,
    gate_opens: 515,
    due_by: 530,
    ride_limit: 25,
    seat_kind: "booster",
    drivers: [1],
    party: 0,
  }

  expect house.children.map(child => child.party) == [0, 0, 2, 3, 4]
  expect house.adults[1] == Adult { name: "Ruth", cars: [1, 0], free_from: 435, back_by: 570 }
  expect house.cars[0].seats[3] == Seat { name: "rear right", fits: ["booster", "belt"] }
  expect house.timed_drives == [TimedDrive { from: 0, to: 3, minutes: 15 }]
  expect house.stop_minutes == 2
}

// The proof doesn't say that a file is accepted, or what its fields are called.
test "a household that's written out reads back the same" (seed: Int, size: u8) {
  morning = generated.of_any_kind(seed, Int(size % 13))
  var house = each(morning, generated.with_limits(morning, seed, 1440)).house
  for at, edit place in house.places { (place.latitude, place.longitude) = (F64(at), -F64(at)) }

  var got = read(household_json.as_file(house))
  expect got.children.size == house.children.size
  for a, first in house.children {
    for b, second in house.children {
      expect (got.children[a].party == got.children[b].party) == (first.party == second.party)
    }
  }

  // It doesn't matter which number a party has.
  for who, child in house.children { got.children[who].party = child.party }
  expect got == house
}

test "nothing that keeps a child safe can be left out or given twice" {
  field = each(
    `"seat": "booster", `,
    `, "drivers": ["Ruth"]`,
    `"ready_at": "07:45", `,
    `"gate_opens": "08:35", `,
    `"due_by": "08:50", `,
    `, "ride_limit_minutes": 25`,
  )

  name = field.split('"').get(1) else panic("a field has a name")
  expect mistake(field, each("", field.repeat(2))).contains(name)
}

test "capitals and spaces around a name don't matter" {
  retyped = family.replace(`["Ruth"]`, `[" ruth"]`).replace(`: "booster"`, `: "Booster "`)
  expect read(retyped).children == read(family).children
}

test "a name has to mean exactly one thing" {
  expect mistake(`["Ruth"]`, `["Ruht"]`) == "Mia: no adult is named Ruht"
  expect mistake(`"to": "Northgate High"`, `"to": "High"`) == "Kai: no place is named High"
  expect mistake(`["the estate",`, `["van",`) == "Dan: no car is named van"
  expect mistake(`"Kai"`, `"MIA"`) == "more than one child is named MIA"
  expect mistake("rear middle", "front") == "more than one seat in the estate is named front"
  expect mistake(`"Leo"]]`, `"Lea"]]`) == "travel_together: no child is named Lea"
  expect mistake(`"Leo"]]`, `"Leo"], ["Kai", "Leo"]]`) == "travel_together: Leo is in two groups"
  expect mistake(`"Kai"`, each(`" "`, `"K\nai"`)).contains("must be one line of text")
}

test "a group has at least two children" {
  expect mistake(`["Mia", "Leo"]`, each(`["Mia"], ["Leo"]`, `["Mia", "Leo"], []`))
    == `travel_together: a group needs two children or more, as in [["Mia", "Leo"]]`
}

test "no list has the same name twice" {
  expect mistake(`"Leo"]]`, each(`"Mia"]]`, `"Leo", "Mia"]]`))
    == "travel_together: Mia is listed twice"
  expect mistake(`["Ruth"]`, `["Ruth", "ruth"]`) == "Mia: ruth is listed twice"
  expect mistake(`"the hatchback"]`, `"the estate"]`) == "Dan: the estate is listed twice"
}

test "times and drives have to make sense" {
  expect mistake("08:25", "8.25") == "Kai: due_by must be a time such as 08:30"
  expect mistake("08:25", "07:59") == "Kai: due_by is before gate_opens"
  expect mistake("09:30", "07:00") == "Dan: back_by is before free_from"
  expect mistake(`"to": "Northgate High"`, `"to": "Home"`)
    == "Kai: the ride starts and ends at Home"
  expect mistake(`"Home", "to"`, `"Riverside Academy", "to"`).ends_with("goes nowhere")
  expect mistake(`15}`, `15}, {"from": "home", "to": "Riverside Academy", "minutes": 9}`)
    == "the drive from home to Riverside Academy is timed twice"
}

test "a field that's misspelled, missing or out of range is named" {
  expect mistake("travel_together", "travel_togther").contains("travel_togther")
  expect mistake(`, "drivers": ["Ruth"]`, "").contains("children[0].drivers")
  expect mistake(`minutes": 25`, `minutes": 0`).contains("children[0].ride_limit_minutes")
  expect mistake("52.600", "152.6").contains("places[0].latitude")
}

test "a limit on time at home with no adult is a whole number from 0 to 1440" {
  field = `25, "home_alone_minutes": `
  expect mistake("25}", field + each("0}", "1440}", "null}")) == "accepted"
  expect mistake("25}", field + each("-1}", "1441}", "2.5}", `"5"}`, "true}"))
    .contains("children[0].home_alone_minutes")
}

test "a damaged file is read or refused, and never panics" (position: u16, new_byte: u8?) {
  var source = copy family
  at = Int(position) % source.size
  if new_byte is some(byte) { source[at] = byte } else { source.truncate(at) }
  _ = read(source) catch _ { return }
}
