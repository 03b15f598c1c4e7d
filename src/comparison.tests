import ./household { Child }
import ./old_plan { OldRide }
import ./planner
import ./samples { along_a_road, child }

test "a child who's in only one plan isn't counted as a saving" {
  morning = along_a_road([child("Mia", 1), Child { ..child("Leo", 2), ride_limit: 20 }])
  expect describe(planner.make_plan(morning, 20), OldPlan.of(morning)) == """
    Compared with the old plan, in minutes
                  Old      New  Change  Limit
      Driving      40       20     -20
      Mia's ride   34       12     -22     60
      Leo's ride   22  no ride             20
      All rides    34       12     -22
      The plans take different children. "All rides" counts those who are in both.

    The old plan breaks rules that the new one keeps
      Leo rides for 22 minutes, and the limit is 20.

    """
}

test "where the new plan is worse, it says so" {
  before = OldPlan { driving: 20, rides: [OldRide { adult: 0, minutes: 9 }], faults: [] }
  expect describe(planner.make_plan(along_a_road([child("Mia", 1)]), 20), before) == """
    Compared with the old plan, in minutes
                  Old  New  Change  Limit
      Driving      20   20       0
      Mia's ride    9   12      +3     60
      All rides     9   12      +3

    """
}

test "each kind of fault names who it's about" {
  var morning = along_a_road([child("Mia", 1), child("Leo", 2)])
  morning.house.children[1].party = 0
  expect describe_fault(morning, :split(0)) == "Mia and Leo don't travel together"
  expect describe_fault(morning, :not_approved(0, 1)) == "Bob isn't approved to drive Mia"
  expect describe_fault(morning, :no_seats(1)) == "Not every child in the mini has a suitable seat"
}
