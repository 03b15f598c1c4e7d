// A household with its drives timed, which is all that a plan is made from.
import ./household { Household }
import ./old_module { DriveMinutes, OldModule }

// `estimates` has the old module's estimate for each of the household's timed drives.
pub data Morning {
  house: Household,
  drives: List<List<DriveMinutes>>,
  estimates: List<DriveMinutes>,
}
  where drives.size == house.places.size
    and every row in drives { row.size == drives.size }
    and estimates.size == house.timed_drives.size

pub data NotTimed { why: Text }

// Has the old module time the drives.
pub fn Morning.timed(take house: Household) -> Morning {
  claim if succeeds { identical(result.house, old house) }
  claim if succeeds {
    any OldModule.time_drives(asked) returned drives {
      identical(asked, result.house) and drives == result.drives
    }
  }

  claim if succeeds {
    any OldModule.estimate_timed_drives(asked) returned estimates {
      identical(asked, result.house) and estimates == result.estimates
    }
  }

  drives = OldModule.time_drives(house) catch e { fail NotTimed { why: e.message } }
  count = house.places.size
  if drives.size != count or drives.any(row => row.size != count) {
    fail NotTimed { why: "it didn't give one time for each drive" }
  }

  estimates = OldModule.estimate_timed_drives(house) catch e { fail NotTimed { why: e.message } }
  if estimates.size != house.timed_drives.size {
    fail NotTimed { why: "it didn't give one estimate for each timed drive" }
  }

  Morning { house, drives, estimates }
}

// The minutes spent driving from one place to another.
pub fn Morning.drive(self, from: Size, to: Size) -> DriveMinutes {
  claim result == @minutes_driven(from, to)

  if from == to { 0 } else { @drives[from][to] }
}

// The least time between stopping at one place and stopping at another.
pub fn Morning.gap(self, from: Size, to: Size) -> Int {
  claim result == @least_minutes(from, to)

  if from == to { 0 } else { @house.stop_minutes + @drives[from][to] }
}

// The same for claims, which also have to give an answer for a place that doesn't exist.
pub spec fn Morning.least_minutes(self, from: Int, to: Int) -> Int {
  if from == to { 0 } else { @house.stop_minutes + @minutes_driven(from, to) }
}

pub spec fn Morning.minutes_driven(self, from: Int, to: Int) -> Int {
  row = @drives.get(from) else return 0
  if from == to { 0 } else { row.get(to) else 0 }
}
