import ./plan { Proposal, Run, Stop }
import ./samples { along_a_road, at, time_drive }

// Times a drive from home for each entry, which is its minutes above the estimate.
fn slowest_of(excesses: [Int]) -> Size? {
  var morning = along_a_road([])
  for number, excess in excesses {
    estimate = morning.drive(0, number + 1)
    time_drive(edit morning, 0, number + 1, estimate + excess, estimate)
  }

  slowest(morning)
}

test slowest_of {
  []           => none
  [5]          => none
  [6]          => 0
  [-9, 0, 5]   => none
  [-9, 6]      => 1
  [9, 6]       => 0
  [6, 9, 9, 8] => 1
}

// Each run is an adult and the places that they stop at. Nobody is aboard.
fn listed_for(morning: Morning, runs: [(Size, List<Size>)]) -> List<(Size, Size)> {
  proposal = Proposal {
    runs: runs.map(((adult, places)) => Run {
      adult,
      car: adult,
      stops: List.filled_by(places.size, n => Stop { place: places[n], time: at(7, 35 * n) }),
    }),
    rides: [],
  }

  plan = Plan.checked(morning, proposal) else panic("the runs can be driven")
  only_estimated(plan).map(drive => (drive.from, drive.to))
}

test "with no runs, there's nothing to time" { expect listed_for(along_a_road([]), []) == [] }

test "a pair of places is listed once, as it's first driven" {
  expect listed_for(along_a_road([]), [(0, [0, 2, 1, 2, 0])]) == [(0, 2), (2, 1)]
}

test "waiting at one place isn't a drive" {
  expect listed_for(along_a_road([]), [(0, [0, 0, 1, 1, 0])]) == [(0, 1)]
}

test "the runs are followed in the order of their adults" {
  expect listed_for(along_a_road([]), [(1, [0, 1, 3, 0]), (0, [0, 2, 1, 0])])
    == [(0, 2), (2, 1), (1, 0), (1, 3), (3, 0)]
}

test "a drive that was timed in either direction isn't listed, even at its estimate" {
  var morning = along_a_road([])
  (from, to) = each((1, 2), (2, 1))
  time_drive(edit morning, from, to, 10, 10)
  expect listed_for(morning, [(0, [0, 1, 2, 0])]) == [(0, 1), (2, 0)]
}
