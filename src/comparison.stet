// Sets the new plan's driving and ride times beside the old plan's.
import unicode
import ./morning { Morning }
import ./old_plan { Fault, OldPlan }
import ./plan { Plan }
import ./report

pub fn describe(plan: Plan, before: OldPlan) -> Text {
  var text = "Compared with the old plan, in minutes\n"
  text.add(unicode.format_table(rows(plan, before), [:left, :right, :right, :right, :right]))

  if plan.rides.map(ride => ride is none) != before.rides.map(ride => ride is none) {
    text.add("  The plans take different children. \"All rides\" counts those who are in both.\n")
  }

  if not before.faults.is_empty() {
    text.add("\nThe old plan breaks rules that the new one keeps\n")
    for fault in before.faults { text.add("  {describe_fault(plan.morning, fault)}.\n") }
  }

  text
}

fn rows(plan: Plan, before: OldPlan) -> List<List<Text>> {
  driving = plan.runs.sum(run => report.driving(plan.morning, run))
  var table_rows: List<List<Text>> = [
    ["", "Old", "New", "Change", "Limit"],
    row("Driving", before.driving, driving),
  ]

  var old_total = 0, new_total = 0
  for who, child in plan.morning.house.children {
    (was, now) = (before.rides[who]?.minutes, ride_minutes(plan, who))
    table_rows.push(row("{child.name}'s ride", was, now) + ["{child.ride_limit}"])

    // Otherwise, leaving a child out would look like a saving.
    if was is some(old_minutes) and now is some(new_minutes) {
      old_total += old_minutes
      new_total += new_minutes
    }
  }

  table_rows.push(row("All rides", old_total, new_total))
  table_rows
}

fn row(label: Str, was: Int?, now: Int?) -> List<Text> {
  change = match (was, now) {
    (some(a), some(b)) => if b > a { "+{b - a}" } else { "{b - a}" }
    else => ""
  }

  ["  {label}", cell(was), cell(now), change]
}

fn cell(minutes: Int?) -> Text {
  if minutes is some(count) { "{count}" } else { "no ride" }
}

fn ride_minutes(plan: Plan, who: Size) -> Int? {
  ride = try plan.rides[who]
  stops = plan.runs[ride.run].stops
  stops[ride.off].time - stops[ride.on].time
}

fn describe_fault(morning: Morning, fault: Fault) -> Text {
  house = morning.house
  match fault {
    :too_long(who, minutes) => {
      child = house.children[who]
      "{child.name} rides for {report.minutes(minutes)}, and the limit is {child.ride_limit}"
    }
    :not_approved(who, adult) =>
      "{house.adults[adult].name} isn't approved to drive {house.children[who].name}"
    :no_seats(car) => "Not every child in {house.cars[car].name} has a suitable seat"
    :split(who) => "{report.party_names(morning, who)} don't travel together"
  }
}
