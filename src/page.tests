// Follows the printed runs as a driver would, and holds them to the rules in NOTES.md. It sees only
// the page and the household, so it covers all that lies between them.
import ./clock
import ./events { Event }
import ./household { Child }
import ./model
import ./morning { Morning }
import ./old_module { DriveMinutes }

// A line of a run. One that gives no time and place has those of the line above.
data Row { time: Int, place: Size, job: Text }

data Sitter { child: Size, seat: Size, since: Int }

// Returns the children who are taken.
pub fn expect_safe_runs(morning: Morning, page: Str) -> List<Size> {
  house = morning.house
  sections = page.split_text("\n\n").map(section => section.lines().map(line => "{line}"))
  var taken = List<Size>(), cars_used = Set<Size>()
  for adult, driver in house.adults {
    [lines] = sections.filter(lines => lines[0].starts_with(driver.name))
      else panic("each adult has one section")
    if lines == ["{driver.name} has no run."] { continue }

    car = house.cars.find_where(car => lines[0].starts_with("{driver.name}, in {car.name}: "))
      else panic("a run names its car")
    expect driver.cars.has(car) and cars_used.add(car)

    rows = read_rows(morning, lines[1..])
    driving = expect_drivable(morning, adult, rows)
    expect lines[0].ends_with(": {driving} minutes of driving")

    order = expect_safe_rides(morning, adult, car, rows)
    riders = order.filter(event => event.action is :pick_up).map(event => event.child)
    expect riders.all(who => model.party_of(morning, who).all(sibling => riders.has(sibling)))
    expect model.siblings_stay_together(morning, order)
    taken.extend(riders)
  }

  expect Set.of(taken).size == taken.size
  taken
}

// Works out the section TIME THESE DRIVES from the printed runs. It's empty if there should be
// none.
pub fn drives_to_time_section(
  morning: Morning,
  estimates: [List<DriveMinutes>],
  page: Str,
) -> Text {
  house = morning.house
  var known = Set<(Size, Size)>(), listed = ""
  for drive in house.timed_drives {
    known.extend([(drive.from, drive.to), (drive.to, drive.from)])
  }

  for section in page.split_text("\n\n") {
    lines = section.lines().map(line => "{line}")
    if not lines[0].ends_with(" of driving") { continue }

    var here = house.home
    for row in read_rows(morning, lines[1..]) {
      if row.place != here and not known.has((here, row.place)) {
        known.extend([(here, row.place), (row.place, here)])
        minutes = estimates[here][row.place]
        listed.add("    {house.places[here].name} to {house.places[row.place].name}: ")
        listed.add(if minutes == 1 { "1 minute\n" } else { "{minutes} minutes\n" })
      }

      here = row.place
    }
  }

  slow = house.timed_drives.filter(drive => drive.minutes > estimates[drive.from][drive.to] + 5)
  if slow.is_empty() or listed.is_empty() { return "" }

  worst = slow.sorted_by(drive => estimates[drive.from][drive.to] - drive.minutes)[0]
  "TIME THESE DRIVES\n"
    + "  You timed {house.places[worst.from].name} to {house.places[worst.to].name} at "
    + "{worst.minutes} minutes, and its estimate is {estimates[worst.from][worst.to]}.\n"
    + "  These drives are only estimated, so they may take longer too:\n{listed}\n"
}

// Holds the printed runs to the limits, and works out the section "At home with no adult" from
// them. It's empty if there should be none.
pub fn home_alone_section(morning: Morning, page: Str) -> Text {
  house = morning.house
  var section = ""
  for child in house.children {
    limit = child.home_alone_limit else continue
    (alone, in_gaps) = minutes_alone(morning, page, child)
    expect alone.size <= limit

    section.add(
      "  {child.name}: " + match alone.size {
        0 => if in_gaps.is_empty() { "never\n" } else { "0 minutes of the {limit} allowed\n" }
        1 => "1 minute of the {limit} allowed ({stretches(alone)})\n"
        else => "{alone.size} minutes of the {limit} allowed ({stretches(alone)})\n"
      }
    )

    if not in_gaps.is_empty() {
      section.add("    Also alone between the adults' hours, which isn't counted: ")
      section.add("{stretches(in_gaps)}\n")
    }
  }

  if section.is_empty() { "" } else { "At home with no adult\n" + section }
}

fn stretches(minutes: [Int]) -> Text {
  starts = minutes.filter(minute => not minutes.has(minute - 1))
  ends = minutes.filter(minute => not minutes.has(minute + 1))
  List
    .filled_by(starts.size, at => "{clock.show(starts[at])} to {clock.show(ends[at] + 1)}")
    .join(", ")
}

// Returns the minutes that count, and those in gaps between the adults' hours.
fn minutes_alone(morning: Morning, page: Str, child: Child) -> (List<Int>, List<Int>) {
  house = morning.house
  var counted = Set<Int>(), minded = Set<Int>()
  var (arrives, leaves) = (if child.from == house.home { 0 } else { 1440 }, 1440)
  for adult in house.adults {
    lines = page.split_text("\n\n").first_where(section => section.starts_with(adult.name))
      else panic("each adult has a section")
    rows = read_rows(morning, lines.lines()[1..].map(line => "{line}"))
    var out = Set<Int>(), last_at_home = 0
    for at, row in rows {
      if row.place != house.home { continue }
      if at > last_at_home + 1 {
        for minute in rows[last_at_home].time..row.time { _ = out.add(minute) }
      }

      last_at_home = at
      if row.job.starts_with("Pick up {child.name} (") { leaves = row.time }
      if row.job == "Drop off {child.name}" { arrives = row.time }
    }

    for minute in adult.free_from..adult.back_by {
      _ = counted.add(minute)
      if not out.has(minute) { _ = minded.add(minute) }
    }
  }

  first = house.adults.map(adult => adult.free_from).min() else 0
  last = house.adults.map(adult => adult.back_by).max() else 0
  alone = List
    .filled_by(last - first, at => first + at)
    .filter(minute => arrives <= minute < leaves and not minded.has(minute))
  (alone.filter(minute => counted.has(minute)), alone.filter(minute => not counted.has(minute)))
}

fn read_rows(morning: Morning, lines: [Text]) -> List<Row> {
  var rows = List<Row>()
  for line in lines {
    cells = line.split_text("  ").map(cell => "{cell.trim()}").filter(cell => not cell.is_empty())
    rows.push(match cells {
      [time, name, job] => Row {
        time: clock.parse(time) else panic("a time"),
        place: morning.house.places.find_where(place => place.name == name) else panic("a place"),
        job,
      }
      [job] => Row { ..rows[rows.size - 1], job }
      else => panic("a line has one cell or three")
    })
  }

  rows
}

// Returns the minutes of driving.
fn expect_drivable(morning: Morning, adult: Size, rows: [Row]) -> Int {
  house = morning.house
  (first, last) = (rows[0], rows[rows.size - 1])
  expect first.place == house.home and first.time >= house.adults[adult].free_from
  expect last.place == house.home and last.time <= house.adults[adult].back_by

  var driving = 0
  for at in 1..rows.size {
    (from, to) = (rows[at - 1], rows[at])
    minutes = morning.drives[from.place][to.place]
    expect to.time - from.time
      >= if from.place == to.place { 0 } else { house.stop_minutes + minutes }
    driving += minutes
  }

  driving
}

// Returns the order in which the children get in and out.
fn expect_safe_rides(morning: Morning, adult: Size, car: Size, rows: [Row]) -> List<Event> {
  children = morning.house.children
  seats = morning.house.cars[car].seats
  var order = List<Event>(), aboard = List<Sitter>()
  for at, row in rows {
    if children.find_where(child => row.job.starts_with("Pick up {child.name} (")) is some(who) {
      child = children[who]
      seat = seats.find_where(seat => row.job.ends_with("(seat: {seat.name})")) else panic("a seat")
      expect row.place == child.from and row.time >= child.ready_at
      expect child.drivers.has(adult) and seats[seat].fits.has(child.seat_kind)
      expect not aboard.any(other => other.seat == seat)
      aboard.push(Sitter { child: who, seat, since: row.time })
      order.push(Event { child: who, action: :pick_up })
    } else if children.find_where(child => row.job == "Drop off {child.name}") is some(who) {
      child = children[who]
      sitter = aboard.remove(aboard.find_where(other => other.child == who) else panic("aboard"))
      expect row.place == child.to and child.gate_opens <= row.time <= child.due_by
      expect row.time - sitter.since <= child.ride_limit
      order.push(Event { child: who, action: :drop_off })
    } else if 0 < at < rows.size - 1 {
      expect morning.house.has_home_alone_limit() and aboard.is_empty()
      expect_wait_at_home(morning, rows[at - 1], row, rows[at + 1])
    } else {
      expect (at, row.job) == (0, "Set off") or (at, row.job) == (rows.size - 1, "Back home")
    }

    // No time is spent on the road that could have been spent at home.
    if morning.house.has_home_alone_limit()
        and aboard.is_empty()
        and rows.get(at + 1) is some(next) {
      if (row.place == morning.house.home) != (next.place == morning.house.home) {
        expect next.time - row.time == morning.gap(row.place, next.place)
      }
    }
  }

  expect aboard.is_empty()
  order
}

// A line with no child in it, in the middle of a run, is part of a call at home for some child.
fn expect_wait_at_home(morning: Morning, before: Row, row: Row, after: Row) {
  home = morning.house.home
  expect row.place == home
  if row.job == "Back home" {
    expect before.place != home and after.place == home and after.time > row.time
    expect after.job.starts_with("Pick up")
  } else {
    expect row.job == "Set off" and before.job.starts_with("Drop off")
    expect before.place == home and after.place != home and before.time < row.time
  }
}
