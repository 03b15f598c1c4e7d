import ./household { Place, TimedDrive }
import ./household_file

const family: [u8] = embed "../examples/family.json"

fn with_places(positions: [(F64, F64)]) -> Household {
  places = positions.map(((latitude, longitude)) => Place { name: "", latitude, longitude })
  Household { ..household_file.read(family), places, timed_drives: [] }
}

test "Python estimates a drive from the map" {
  // A tenth of a degree north is 11.12 km, or 14.46 km by road, which takes 28.9 minutes.
  morning = Morning.timed(with_places([(52.0, 0.0), (52.1, 0.0)]))
  expect morning.drives == [[0, 29], [29, 0]]
  expect morning.drive(0, 1) == 29 and morning.gap(0, 1) == 31 and morning.gap(1, 1) == 0
}

test "next door takes a minute, and the far side of the world still fits" {
  morning = Morning.timed(with_places([(10.0, 0.0), (10.0, 0.0), (-10.0, 180.0)]))
  expect morning.drives[0] == [0, 1, 52_040]
}

test "a timed drive replaces the estimate both ways, unless each way was timed" {
  var house = with_places([(52.0, 0.0), (52.1, 0.0)])
  house.timed_drives.push(TimedDrive { from: 0, to: 1, minutes: 40 })
  expect Morning.timed(house).drives == [[0, 40], [40, 0]]

  house.timed_drives.push(TimedDrive { from: 1, to: 0, minutes: 12 })
  expect Morning.timed(house).drives == [[0, 40], [12, 0]]
}

test "Python's times are refused if they leave out a drive" {
  OldModule.time_drives.answer_next(each([[0, 1]], [[0, 1], [1]]))
  expect Morning.timed(with_places([(52.0, 0.0), (52.1, 0.0)])) fails NotTimed { .. }
}

test "each timed drive has its estimate, in the file's order" {
  var house = with_places([(52.0, 0.0), (52.1, 0.0), (52.3, 0.0)])
  house.timed_drives = [
    TimedDrive { from: 2, to: 1, minutes: 70 },
    TimedDrive { from: 0, to: 1, minutes: 40 },
    TimedDrive { from: 1, to: 0, minutes: 12 },
  ]

  expect Morning.timed(house).estimates == [58, 29, 29]
}

test "Python's estimates are refused if there are too few or too many" {
  OldModule.estimate_timed_drives.answer_next(each([], [13, 13]))
  expect Morning.timed(household_file.read(family)) fails NotTimed { .. }
}
