// Sets the new plan's driving and ride times beside the old plan's.
import unicode
import ./morning { Morning }
import ./old_plan { Fault, OldPlan }
import ./plan { Plan, time_at_the_wheel }
import ./wording

pub fn describe(plan: Plan, before: OldPlan) -> Text {
  var sections: List<Text> = [table_section(plan, before)]
  if not before.faults.is_empty() { sections.push(faults_section(plan.morning, before.faults)) }
  wording.with_blank_lines(sections)
}

fn table_section(plan: Plan, before: OldPlan) -> Text {
  var text = "Compared with the old plan, in minutes\n"
  text.add(unicode.format_table(rows(plan, before), [:left, :right, :right, :right, :right]))

  if plan.rides.map(ride => ride is none) != before.rides.map(ride => ride is none) {
    text.add("  The plans take different children. \"All rides\" counts those who are in both.\n")
  }

  text
}

fn rows(plan: Plan, before: OldPlan) -> List<List<Text>> {
  var table_rows: List<List<Text>> = [
    ["", "Old", "New", "Change", "Limit"],
    row("Driving", before.driving, all_driving(plan)),
  ]

  for who, child in plan.morning.house.children {
    if child.is_off { continue }
    (was, now) = (before.rides[who]?.minutes, ride_minutes(plan, who))
    table_rows.push(row("{child.name}'s ride", was, now) + ["{child.ride_limit}"])
  }

  (old_total, new_total) = all_rides(plan, before)
  table_rows.push(row("All rides", old_total, new_total))
  table_rows
}

fn all_driving(plan: Plan) -> Int {
  claim result == plan.runs.sum(run => time_at_the_wheel(plan.morning, run.stops))

  var total = 0
  for run in plan.runs { total += run.driving(plan.morning) }
  total
}

// The child's minutes in the old plan and in the new, or zeros unless both take them.
spec fn counted(plan: Plan, before: OldPlan, who: Int) -> (Int, Int) {
  some(some(was)) = before.rides.get(who) else return (0, 0)
  now = time_in_car(plan, who) else return (0, 0)
  (was.minutes, now)
}

// Adds up the old rides and the new. It only counts children who are in both plans, or else leaving
// a child out would look like a saving.
fn all_rides(plan: Plan, before: OldPlan) -> (Int, Int) {
  claim result.0 == range_list(0, plan.rides.size).sum(who => counted(plan, before, who).0)
  claim result.1 == range_list(0, plan.rides.size).sum(who => counted(plan, before, who).1)

  var old_total = 0, new_total = 0
  for who in 0..plan.rides.size {
    if before.rides[who] is some(was) and ride_minutes(plan, who) is some(now) {
      old_total += was.minutes
      new_total += now
    }
  }

  (old_total, new_total)
}

fn row(label: Str, was: Int?, now: Int?) -> List<Text> {
  change = match (was, now) {
    (some(a), some(b)) => if b > a { "+{b - a}" } else { "{b - a}" }
    else => ""
  }

  ["  {label}", cell(was), cell(now), change]
}

fn cell(minutes: Int?) -> Text {
  if minutes is some(count) { "{count}" } else { "no ride" }
}

spec fn time_in_car(plan: Plan, who: Int) -> Int? {
  some(some(ride)) = plan.rides.get(who) else return none
  run = plan.runs.get(ride.run) else return none
  pickup = run.stops.get(ride.on) else return none
  drop_off = run.stops.get(ride.off) else return none
  drop_off.time - pickup.time
}

fn ride_minutes(plan: Plan, who: Size) -> Int? {
  claim result == time_in_car(plan, who)
  claim if result is some(minutes) { minutes <= plan.morning.house.children[who].ride_limit }

  ride = try plan.rides[who]
  stops = plan.runs[ride.run].stops
  stops[ride.off].time - stops[ride.on].time
}

fn faults_section(morning: Morning, faults: [Fault]) -> Text {
  var text = "The old plan breaks rules that the new one keeps\n"
  for fault in faults { text.add("  {describe_fault(morning, fault)}.\n") }
  text
}

fn describe_fault(morning: Morning, fault: Fault) -> Text {
  house = morning.house
  match fault {
    :too_long(who, minutes) => {
      child = house.children[who]
      "{child.name} rides for {wording.minutes(minutes)}, and the limit is {child.ride_limit}"
    }
    :not_approved(who, adult) =>
      "{house.adults[adult].name} isn't approved to drive {house.children[who].name}"
    :no_seats(car) => "Not every child in {house.cars[car].name} has a suitable seat"
    :split(who) => "{wording.party_names(house, who)} don't travel together"
    :left_alone(who, minutes) => {
      child = house.children[who]
      limit = child.home_alone_limit else panic("only a child with a limit can be over it")
      "{child.name} is at home with no adult for {wording.minutes(minutes)}, and the limit is {limit}"
    }
  }
}
