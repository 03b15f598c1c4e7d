import ./clock
import ./household { Adult, Child }
import ./plan { Stop }
import ./samples { along_a_road, at, child }

// The adult leaves home and gets back at each pair of times, in minutes after 08:00.
fn out(adult: Size, outings: [(Int, Int)]) -> Run {
  stops = outings.flat_map(((from, until)) => [
    Stop { place: 0, time: at(8, from) },
    Stop { place: 1, time: at(8, from + 1) },
    Stop { place: 0, time: at(8, until) },
  ])

  Run { adult, car: adult, stops }
}

fn house_of(only: Child) -> Household { along_a_road([only]).house }

fn shown(house: Household, runs: [Run], ride: Ride? = none) -> Text {
  found = stretches(house, runs, 0, ride)
  expect total(house, runs, 0, ride) == found.sum(stretch => stretch.until - stretch.from)
  found.map(stretch => "{clock.show(stretch.from)}-{clock.show(stretch.until)}").join(" ")
}

test "a child is alone only while every adult is out" {
  house = house_of(child("Mia", 1))
  expect shown(house, [out(0, [(0, 16)])]) == ""
  expect shown(house, [out(0, [(0, 16)]), out(1, [(11, 30)])]) == "08:11-08:16"
  expect shown(house, [out(0, [(0, 16)]), out(1, [(16, 30)])]) == ""
}

test "stretches that touch are joined" {
  runs = [out(0, [(0, 10), (10, 20), (21, 30)]), out(1, [(0, 40)])]
  expect shown(house_of(child("Mia", 1)), runs) == "08:00-08:20 08:21-08:30"
}

test "a child is at home until their pickup there, or from their drop-off there" {
  runs = [out(0, [(0, 10), (20, 30)]), out(1, [(0, 40)])]
  homeward = house_of(Child { ..child("Mia", 0), from: 1 })
  expect shown(house_of(child("Mia", 1)), runs, Ride { run: 0, seat: 0, on: 3, off: 4 })
    == "08:00-08:10"
  expect shown(homeward, runs, Ride { run: 0, seat: 0, on: 1, off: 2 }) == "08:20-08:30"
  expect shown(homeward, runs) == ""
}

test "an adult with no car counts within their hours, and no minute outside everyone's counts" {
  var house = house_of(child("Mia", 1))
  house.adults[1] = Adult { name: "Gran", cars: [], free_from: at(8, 5), back_by: at(8, 10) }
  house.adults[0].back_by = at(8, 20)
  expect shown(house, [out(0, [(0, 30)])]) == "08:00-08:05 08:10-08:20"
}
