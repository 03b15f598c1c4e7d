import ./generated
import ./household { Child }
import ./model
import ./off_school
import ./planner
import ./samples { along_a_road, as_siblings, at, child }

test "a run lists its stops in order, with drop-offs before pickups" {
  mia = Child { ..child("Mia", 2), from: 1, drivers: [0], seat_kind: "toddler", due_by: at(8, 0) }
  leo = Child { ..mia, name: "Leo", from: 2, to: 1, due_by: at(9, 0) }
  expect describe(planner.make_plan(along_a_road([leo, mia]), 20)) == """
    Ann, in the van: 40 minutes of driving
      07:36  Home      Set off
      07:48  School 1  Pick up Mia (seat: seat 2)
      08:00  School 2  Drop off Mia
                       Pick up Leo (seat: seat 2)
      08:12  School 1  Drop off Leo
      08:24  Home      Back home

    Bob has no run.

    """
}

test "if any child has a limit, an adult with an empty car waits at home" {
  kai = Child { ..child("Kai", 0), from: 1, drivers: [0], gate_opens: 0, due_by: at(7, 24) }
  leo = Child { ..kai, name: "Leo", to: 2, gate_opens: at(8, 0), due_by: at(8, 0), ride_limit: 12 }
  mia = Child { ..child("Mia", 1), drivers: [0], ready_at: at(8, 40), home_alone_limit: 1440 }
  expect describe(planner.make_plan(along_a_road([kai, leo, mia]), 20)) == """
    Ann, in the van: 80 minutes of driving
      07:00  Home      Set off
      07:12  School 1  Pick up Kai (seat: seat 0)
      07:24  Home      Drop off Kai
      07:36  Home      Set off
      07:48  School 1  Pick up Leo (seat: seat 0)
      08:00  School 2  Drop off Leo
      08:22  Home      Back home
      08:40  Home      Pick up Mia (seat: seat 0)
      08:52  School 1  Drop off Mia
      09:04  Home      Back home

    Bob has no run.

    At home with no adult
      Mia: never

    """
}

test "each child with a limit is listed, with their minutes alone" {
  ivy = Child { ..child("Ivy", 1), seat_kind: "cot", home_alone_limit: 1440 }
  mia = Child { ..child("Mia", 1), drivers: [0], home_alone_limit: 0 }
  var morning = along_a_road([mia, child("Kai", 1), ivy])
  morning.house.adults[1].back_by = at(8, 11)
  expect home_alone_section(planner.make_plan(morning, 20)) == """
    At home with no adult
      Mia: never
      Ivy: 1 minute of the 1440 allowed (08:11 to 08:12)

    """
}

test "rides that weren't arranged come first, with their reasons" {
  morning = as_siblings([child("Mia", 1), Child { ..child("Leo", 4), ride_limit: 30 }])
  expect describe(planner.make_plan(morning, 20)) == """
    NOT ARRANGED
      Mia has no ride from Home to School 1, due by 09:00.
        Mia travels with Leo, who can't be taken.
      Leo has no ride from Home to School 4, due by 09:00.
        Going straight there takes 42 minutes, and the limit is 30.

    Ann has no run.

    Bob has no run.

    """
}

test "the family is told when another adult at home would let more children go" {
  ivy = Child { ..child("Ivy", 1), drivers: [], home_alone_limit: 23 }
  var morning = along_a_road([Child { ..child("Mia", 1), drivers: [0] }, ivy])
  morning.house.adults.truncate(1)
  expect not_arranged_section(planner.make_plan(morning, 20)) == """
    NOT ARRANGED
      Mia has no ride from Home to School 1, due by 09:00.
        Mia could go if others stayed behind with an adult, but no plan was found for everyone.
      Ivy has no ride from Home to School 1, due by 09:00.
        No approved driver has a car to drive.
      With another adult at home, 1 child could go instead of 0.

    """
}

test "the line about another adult counts the plan with no limits" (seed: Int, size: u8) {
  set_time_limit(120s)
  unlimited = generated.of_any_kind(seed, Int(size % 8))
  plan = planner.make_plan(generated.with_limits(unlimited, seed, 20), 5)
  more = planner.make_plan(unlimited, 5).rides.count(ride => ride is not none)
  taken = plan.rides.count(ride => ride is not none)
  expect describe(plan).count("With another adult") == Int(more > taken)
  if more > max(taken, 1) {
    expect describe(plan).contains(" home, {more} children could go instead of {taken}.\n\n")
  }
}

test "those who are off come after the missing rides, and no reason names them" {
  mia = Child { ..child("Mia", 1), drivers: [0] }
  var morning = as_siblings([child("Zoë", 1), mia, Child { ..mia, name: "Leo", drivers: [1] }])
  morning.house = off_school.mark(morning.house, ["ZOË"])
  expect describe(planner.make_plan(morning, 20)) == """
    NOT ARRANGED
      Mia has no ride from Home to School 1, due by 09:00.
        Mia and Leo travel together, and no one driver is approved for each of them.
      Leo has no ride from Home to School 1, due by 09:00.
        Mia and Leo travel together, and no one driver is approved for each of them.

    Off school today: Zoë

    Ann has no run.

    Bob has no run.

    """
}

test "with no adults, no blank line is left over after those who are off" {
  var morning = along_a_road([Child { ..child("Mia", 1), drivers: [], is_off: true }])
  morning.house.adults = []
  expect describe(planner.make_plan(morning, 20)) == "Off school today: Mia\n"
}

fn reason_for_mia(children: [Child], are_siblings: Bool = false) -> Text {
  explain(if are_siblings { as_siblings(children) } else { along_a_road(children) }, 0)
}

test "each reason is put in its own words" {
  mia = child("Mia", 2)
  leo = Child { ..mia, name: "Leo", seat_kind: "toddler", drivers: [1] }
  expect reason_for_mia([Child { ..mia, drivers: [] }]) == "No approved driver has a car to drive"
  expect reason_for_mia([Child { ..mia, seat_kind: "cot" }])
    == `No car that an approved driver may use has a seat that fits "cot"`
  expect reason_for_mia([Child { ..mia, ready_at: at(8, 39) }])
    == "Going straight there takes 22 minutes, and Mia isn't ready until 08:39"
  expect reason_for_mia([Child { ..mia, gate_opens: at(9, 39), due_by: at(11, 0) }])
    == "No approved driver with a suitable car is free for long enough at that time"
  expect reason_for_mia([Child { ..mia, drivers: [0] }, leo], true)
    == "Mia and Leo travel together, and no one driver is approved for each of them"
  expect reason_for_mia([Child { ..mia, seat_kind: "toddler" }, leo], true)
    == "No run was found that takes Mia and Leo together"
  expect reason_for_mia([mia, leo], true)
    == "Mia and Leo could go if others stayed behind, but no plan was found for everyone"
}

// Takes each reason at its word: it leaves the others behind with an adult, and tries every plan at
// every time for the rest.
test "children are only told that they could go if there's a plan that takes them all" {
  set_time_limit(120s)
  var promises = 0
  for seed in 0..1200 {
    count = 2 + seed % 3
    morning = if seed < 600 {
      generated.brief(seed, count)
    } else {
      generated.brief_with_siblings(seed, count)
    }

    for who, rider in morning.house.children {
      reason = explain(morning, who)
      if not reason.contains("could go") { continue }

      var only_them = copy morning
      only_them.house.children.retain(other => other.party == rider.party)
      (left_out, _) = model.best_within_limits(only_them)
      expect (seed, reason, left_out) == (seed, reason, 0)
      if only_them.house.children.size > 1 { promises += 1 }
    }
  }

  expect promises > 50
}

// The proof doesn't say that nobody else is named, or what follows each name.
test "just the missing rides are listed, each with its own reason" (seed: Int, size: u8) {
  set_time_limit(120s)
  morning = generated.of_any_kind(seed, Int(size % 10))
  plan = planner.make_plan(morning, 5)
  var expected = List<Text>()
  for who, rider in morning.house.children {
    if plan.rides[who] is not none { continue }
    (from, to) = (morning.house.places[rider.from].name, morning.house.places[rider.to].name)
    due = clock.show(rider.due_by)
    expected.push("  {rider.name} has no ride from {from} to {to}, due by {due}.")
    expected.push("    {explain(morning, who)}.")
  }

  (opening, rest) = describe(plan).cut_text("\n\n")
  if expected.is_empty() {
    expect not describe(plan).contains("NOT ARRANGED") and not describe(plan).contains("no ride")
  } else {
    expect opening == "NOT ARRANGED\n" + expected.join("\n")
    expect rest is some(runs) and not runs.contains("no ride")
  }
}

// Reads the page as a family would, since the plan's check doesn't cover its wording.
test "each child is printed once, at the plan's times or as having no ride" (seed: Int, size: u8) {
  morning = generated.at_random(seed, Int(size % 10))
  house = morning.house
  plan = planner.make_plan(morning, 5)

  var mentions = List<Text>(), crew = "", stop = ""
  for line in describe(plan).lines() {
    if line.contains(", in ") { crew = line.cut(':').0 }
    if line.starts_with("  0") or line.starts_with("  1") { stop = line[2..17].trim() }
    if (line.find_bytes("Pick up") else line.find_bytes("Drop off")) is some(job) {
      mentions.push("{crew} {stop} {line[job..]}")
    }

    if line.contains(" has no ride") { mentions.push(line.cut_text(" has").0.trim()) }
  }

  for who, rider in house.children {
    expected: List<Text> = if plan.rides[who] is some(ride) {
      run = plan.runs[ride.run]
      driver = "{house.adults[run.adult].name}, in {house.cars[run.car].name}"
      (on, off) = (clock.show(run.stops[ride.on].time), clock.show(run.stops[ride.off].time))
      [
        "{driver} {on}  {house.places[rider.from].name} Pick up {rider.name} (seat: seat {ride.seat})",
        "{driver} {off}  {house.places[rider.to].name} Drop off {rider.name}",
      ]
    } else {
      [rider.name]
    }

    expect mentions.filter(mention => mention.contains(rider.name)) == expected
  }
}
