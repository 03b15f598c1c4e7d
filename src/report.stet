// Words a plan for the family: each adult's run, the rides that couldn't be arranged, who's off
// school, any drives to time, and the time that children are at home with no adult.
import unicode
import ./clock
import ./home_alone { Stretch }
import ./household { Household }
import ./morning { Morning }
import ./obstacles
import ./plan { Plan }
import ./slow_drives { Drive }
import ./wording { listed, minutes, party_names, with_blank_lines }

// The child has no ride, and isn't off.
spec fn is_missing(plan: Plan, who: Int) -> Bool {
  child = plan.morning.house.children.get(who) else return false
  plan.rides.get(who) is some(none) and not child.is_off
}

pub spec fn has_missing_ride(plan: Plan) -> Bool {
  any who in 0..plan.rides.size { is_missing(plan, who) }
}

// If any ride wasn't arranged, the page begins by saying so, and names each such child and ride.
pub spec fn names_missing_rides(page: [u8], plan: Plan) -> Bool {
  every who in 0..plan.rides.size {
    if is_missing(plan, who) {
      page.starts_with("NOT ARRANGED\n") and page.contains(notice(plan.morning.house, who))
    }
  }
}

spec fn notice(house: Household, who: Int) -> [u8] {
  child = house.children.get(who) else return []
  from = house.places.get(child.from) else return []
  to = house.places.get(child.to) else return []
  "  {child.name} has no ride from {from.name} to {to.name}"
}

// If anyone is off, the page has the line that names just them, in order. It comes first unless a
// ride is missing.
pub spec fn names_those_off(page: [u8], plan: Plan) -> Bool {
  names = plan.morning.house.children.filter(child => child.is_off).map(child => child.name)
  line = "Off school today: {listed(names)}\n"
  if names.size > 0 {
    if has_missing_ride(plan) { page.contains(line) } else { page.starts_with(line) }
  }
}

// If any timed drive is slow, the page has a line for each drive of the runs that wasn't timed, in
// one direction or the other.
pub spec fn asks_for_times(page: [u8], plan: Plan) -> Bool {
  every from: Size {
    every to: Size {
      if slow_drives.has_slow_drive(plan.morning)
          and slow_drives.rests_on_estimate(plan, from, to) {
        page.contains(request(plan.morning, from, to))
          or page.contains(request(plan.morning, to, from))
      }
    }
  }
}

spec fn request(morning: Morning, from: Int, to: Int) -> [u8] {
  start = morning.house.places.get(from) else return []
  end = morning.house.places.get(to) else return []
  "    {start.name} to {end.name}: "
}

// Rides that weren't arranged come first, where they can't be missed.
pub fn describe(plan: Plan) -> Text {
  claim names_missing_rides(result, plan)
  claim names_those_off(result, plan)
  claim asks_for_times(result, plan)

  house = plan.morning.house
  var sections = List<Text>()
  if plan.misses_a_ride() { sections.push(not_arranged_section(plan)) }
  if off_school_section(house) is some(section) { sections.push(section) }
  if drives_to_time_section(plan) is some(section) { sections.push(section) }
  sections.append(List.filled_by(house.adults.size, adult => run_section(plan, adult)))
  if house.has_home_alone_limit() { sections.push(home_alone_section(plan)) }
  with_blank_lines(sections)
}

fn not_arranged_section(plan: Plan) -> Text {
  claim names_missing_rides(result, plan)

  house = plan.morning.house
  var text = "NOT ARRANGED\n"
  for who, child in house.children {
    invariant text.starts_with("NOT ARRANGED\n")
    invariant every earlier in 0..who {
      if is_missing(plan, earlier) { text.contains(notice(house, earlier)) }
    }

    if plan.rides[who] is not none or child.is_off { continue }
    (from, to) = (house.places[child.from].name, house.places[child.to].name)
    text.add("  {child.name} has no ride from {from} to {to}")
    text.add(", due by {clock.show(child.due_by)}.\n    {explain(plan.morning, who)}.\n")
  }

  taken = plan.rides.count(ride => ride is not none)
  if plan.taken_ignoring_limits > taken {
    more = plan.taken_ignoring_limits.with_noun("child", "children")
    text.add("  With another adult at home, {more} could go instead of {taken}.\n")
  }

  text
}

fn explain(morning: Morning, who: Size) -> Text {
  children = morning.house.children
  child = children[who]
  party = party_names(morning.house, who)
  match obstacles.obstacle_for(morning, who) {
    :no_driver => "No approved driver has a car to drive"
    :no_seat => "No car that an approved driver may use has a seat that fits \"{child.seat_kind}\""
    :too_far(ride) =>
      "Going straight there takes {minutes(ride)}, and the limit is {child.ride_limit}"
    :ready_too_late(ride) =>
      "Going straight there takes {minutes(ride)}, and {child.name} isn't ready until "
        + clock.show(child.ready_at)
    :no_driver_free => "No approved driver with a suitable car is free for long enough at that time"
    :sibling(other) => "{child.name} travels with {children[other].name}, who can't be taken"
    :no_shared_driver => "{party} travel together, and no one driver is approved for each of them"
    :not_together => "No run was found that takes {party} together"
    :own_limits => "No run was found that takes {party} together within their limits on time alone"
    :crowded_out => {
      minded = if morning.house.has_home_alone_limit() { " with an adult" } else { "" }
      "{party} could go if others stayed behind{minded}, but no plan was found for everyone"
    }
  }
}

fn off_school_section(house: Household) -> Text? {
  names = house.children.filter(child => child.is_off).map(child => child.name)
  if names.is_empty() { none } else { "Off school today: {listed(names)}\n" }
}

fn drives_to_time_section(plan: Plan) -> Text? {
  claim asks_for_times(result else "", plan)
  claim if not slow_drives.has_slow_drive(plan.morning) { result is none }

  morning = plan.morning
  slowest = try slow_drives.slowest(morning)
  drives = slow_drives.only_estimated(plan)
  if drives.is_empty() { return none }

  timed = morning.house.timed_drives[slowest]
  (from, to) = (morning.house.places[timed.from].name, morning.house.places[timed.to].name)
  var text = "TIME THESE DRIVES\n  You timed {from} to {to} at {minutes(timed.minutes)}"
  text.add(", and its estimate is {morning.estimates[slowest]}.\n")
  text.add("  These drives are only estimated, so they may take longer too:\n")
  for drive in drives { text.add(describe_drive(morning, drive)) }
  text
}

fn describe_drive(morning: Morning, drive: Drive) -> Text {
  (from, to) = (morning.house.places[drive.from].name, morning.house.places[drive.to].name)
  "    {from} to {to}: {minutes(morning.drive(drive.from, drive.to))}\n"
}

fn run_section(plan: Plan, adult: Size) -> Text {
  house = plan.morning.house
  driver = house.adults[adult].name
  which = plan.runs.find_where(run => run.adult == adult) else return "{driver} has no run.\n"
  run = plan.runs[which]
  var rows = List<List<Text>>()
  for at, stop in run.stops {
    for line, job in jobs_at(plan, which, at) {
      (time, place) = (clock.show(stop.time), house.places[stop.place].name)
      rows.push(if line == 0 { ["  {time}", place, job] } else { ["", "", job] })
    }
  }

  crew = "{driver}, in {house.cars[run.car].name}"
  "{crew}: {minutes(run.driving(plan.morning))} of driving\n" + unicode.format_table(rows, [])
}

// Drop-offs are listed first, since they may free a seat for a pickup.
fn jobs_at(plan: Plan, which: Size, stop: Size) -> List<Text> {
  house = plan.morning.house
  run = plan.runs[which]
  var drop_offs = List<Text>(), pickups = List<Text>()
  for who, entry in plan.rides {
    ride = entry else continue
    if ride.run != which { continue }

    name = house.children[who].name
    if ride.on == stop {
      pickups.push("Pick up {name} (seat: {house.cars[run.car].seats[ride.seat].name})")
    } else if ride.off == stop {
      drop_offs.push("Drop off {name}")
    }
  }

  jobs = drop_offs + pickups
  if not jobs.is_empty() { return jobs }
  if stop == 0 or run.stops[stop - 1].place == house.home { ["Set off"] } else { ["Back home"] }
}

fn home_alone_section(plan: Plan) -> Text {
  var text = "At home with no adult\n"
  for who, child in plan.morning.house.children {
    limit = child.home_alone_limit else continue
    text.add("  {child.name}: {describe_time_alone(plan, who, limit) else "never"}\n")
  }

  text
}

// Returns none just if the child is never left.
fn describe_time_alone(plan: Plan, who: Size, limit: Int) -> Text? {
  claim (result is not none)
    == home_alone.is_ever_left(plan.morning.house, plan.runs, who, plan.rides[who])

  house = plan.morning.house
  counted = home_alone.stretches(house, plan.runs, who, plan.rides[who])
  in_gaps = home_alone.in_gaps(house, plan.runs, who, plan.rides[who])
  if counted.is_empty() and in_gaps.is_empty() { return none }

  total = home_alone.total(house, plan.runs, who, plan.rides[who])
  var text = "{minutes(total)} of the {limit} allowed"
  if not counted.is_empty() { text.add(" ({describe_stretches(counted)})") }
  if not in_gaps.is_empty() {
    text.add("\n    Also alone between the adults' hours, which isn't counted: ")
    text.add(describe_stretches(in_gaps))
  }

  text
}

fn describe_stretches(stretches: [Stretch]) -> Text {
  stretches.map(stretch => "{clock.show(stretch.from)} to {clock.show(stretch.until)}").join(", ")
}
