import ./generated
import ./household { Child }
import ./old_plan { OldRide }
import ./planner
import ./samples { along_a_road, as_siblings, child }

test "a child who's in only one plan isn't counted as a saving" {
  morning = along_a_road([child("Mia", 1), Child { ..child("Leo", 2), ride_limit: 20 }])
  expect describe(planner.make_plan(morning, 20), OldPlan.of(morning)) == """
    Compared with the old plan, in minutes
                  Old      New  Change  Limit
      Driving      40       20     -20
      Mia's ride   34       12     -22     60
      Leo's ride   22  no ride             20
      All rides    34       12     -22
      The plans take different children. "All rides" counts those who are in both.

    The old plan breaks rules that the new one keeps
      Leo rides for 22 minutes, and the limit is 20.

    """
}

test "a child who's off has no row, and doesn't make the plans differ" {
  morning = along_a_road([Child { ..child("Leo", 2), is_off: true }, child("Mia", 1)])
  expect describe(planner.make_plan(morning, 20), OldPlan.of(morning)) == """
    Compared with the old plan, in minutes
                  Old  New  Change  Limit
      Driving      20   20       0
      Mia's ride   12   12       0     60
      All rides    12   12       0

    """
}

test "the table shows where the new plan is worse" {
  before = OldPlan { driving: 20, rides: [OldRide { adult: 0, minutes: 9 }], faults: [] }
  expect describe(planner.make_plan(along_a_road([child("Mia", 1)]), 20), before) == """
    Compared with the old plan, in minutes
                  Old  New  Change  Limit
      Driving      20   20       0
      Mia's ride    9   12      +3     60
      All rides     9   12      +3

    """
}

test "each kind of fault names who it's about" {
  var morning = as_siblings([child("Mia", 1), child("Leo", 2)])
  expect describe_fault(morning, :split(0)) == "Mia and Leo don't travel together"
  expect describe_fault(morning, :not_approved(0, 1)) == "Bob isn't approved to drive Mia"
  expect describe_fault(morning, :no_seats(1)) == "Not every child in the mini has a suitable seat"

  morning.house.children[1].home_alone_limit = 0
  expect describe_fault(morning, :left_alone(1, 1))
    == "Leo is at home with no adult for 1 minute, and the limit is 0"
}

// The proofs stop at the numbers, so this checks that each lands in its own row and column.
test "the table and the faults are printed as they were worked out" (seed: Int, size: u8) {
  set_time_limit(120s)
  morning = generated.of_any_kind(seed, Int(size % 10))
  (plan, before) = (planner.make_plan(morning, 5), OldPlan.of(morning))

  var driving = 0
  for run in plan.runs {
    for at in 1..run.stops.size {
      driving += morning.drives[run.stops[at - 1].place][run.stops[at].place]
    }
  }

  var expected: List<Text> = [
    "Compared with the old plan, in minutes",
    "Old New Change Limit",
    "Driving {figures(before.driving, driving)}",
  ]

  var old_total = 0, new_total = 0, is_different = false
  for who, rider in morning.house.children {
    now: Int? = plan.rides[who].map(ride => {
      plan.runs[ride.run].stops[ride.off].time - plan.runs[ride.run].stops[ride.on].time
    })

    was = before.rides[who]?.minutes
    if was is some(a) and now is some(b) { (old_total, new_total) = (old_total + a, new_total + b) }
    if (was is none) != (now is none) { is_different = true }
    expected.push("{rider.name}'s ride {figures(was, now)} {rider.ride_limit}")
  }

  expected.push("All rides {figures(old_total, new_total)}")
  if is_different {
    expected.push(`The plans take different children. "All rides" counts those who are in both.`)
  }

  if not before.faults.is_empty() {
    expected.extend(["", "The old plan breaks rules that the new one keeps"])
    for fault in before.faults { expected.push("{describe_fault(morning, fault)}.") }
  }

  expect describe(plan, before).lines().map(line => line.words().list().join(" ")) == expected
}

fn figures(was: Int?, now: Int?) -> Text {
  match (was, now) {
    (some(a), some(b)) => "{a} {b} {if b > a { "+" } else { "" }}{b - a}"
    (some(a), none) => "{a} no ride"
    (none, some(b)) => "no ride {b}"
    (none, none) => "no ride no ride"
  }
}
