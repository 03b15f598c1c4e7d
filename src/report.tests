import ./household { Child }
import ./planner
import ./samples { along_a_road, at, child }

test "a run lists its stops in order, with drop-offs before pickups" {
  mia = Child { ..child("Mia", 2), from: 1, drivers: [0], seat_kind: "toddler", due_by: at(8, 0) }
  leo = Child { ..mia, name: "Leo", from: 2, to: 1, due_by: at(9, 0) }
  expect describe(planner.make_plan(along_a_road([leo, mia]), 20)) == """
    Ann, in the van: 40 minutes of driving
      07:36  Home      Set off
      07:48  School 1  Pick up Mia (seat: seat 2)
      08:00  School 2  Drop off Mia
                       Pick up Leo (seat: seat 2)
      08:12  School 1  Drop off Leo
      08:24  Home      Back home

    Bob has no run.

    """
}

test "rides that weren't arranged come first, with their reasons" {
  var morning = along_a_road([child("Mia", 1), Child { ..child("Leo", 4), ride_limit: 30 }])
  morning.house.children[1].party = 0
  expect describe(planner.make_plan(morning, 20)) == """
    NOT ARRANGED
      Mia has no ride from Home to School 1, due by 09:00.
        Mia travels with Leo, who can't be taken.
      Leo has no ride from Home to School 4, due by 09:00.
        Going straight there takes 42 minutes, and the limit is 30.

    Ann has no run.

    Bob has no run.

    """
}

// Reads the page as a family would, since the plan's check doesn't cover its wording.
test "each child is printed once, at the plan's times or as having no ride" (seed: Int, size: u8) {
  morning = samples.at_random(seed, Int(size % 10))
  house = morning.house
  plan = planner.make_plan(morning, 5)

  var mentions = List<Text>(), crew = "", stop = ""
  for line in describe(plan).lines() {
    if line.contains(", in ") { crew = line.cut(':').0 }
    if line.starts_with("  0") or line.starts_with("  1") { stop = line[2..17].trim() }
    if (line.find_bytes("Pick up") else line.find_bytes("Drop off")) is some(job) {
      mentions.push("{crew} {stop} {line[job..]}")
    }

    if line.contains(" has no ride") { mentions.push(line.cut_text(" has").0.trim()) }
  }

  for who, rider in house.children {
    expected: List<Text> = if plan.rides[who] is some(ride) {
      run = plan.runs[ride.run]
      driver = "{house.adults[run.adult].name}, in {house.cars[run.car].name}"
      (on, off) = (clock.show(run.stops[ride.on].time), clock.show(run.stops[ride.off].time))
      [
        "{driver} {on}  {house.places[rider.from].name} Pick up {rider.name} (seat: seat {ride.seat})",
        "{driver} {off}  {house.places[rider.to].name} Drop off {rider.name}",
      ]
    } else {
      [rider.name]
    }

    expect mentions.filter(mention => mention.contains(rider.name)) == expected
  }
}

expect listed(["Mia"]) == "Mia" and listed(["Mia", "Leo", "Kai"]) == "Mia, Leo and Kai"
