// Finds a timed drive that shows the estimates to be too hopeful, and the estimates that a plan
// rests on.
import ./household { Household }
import ./morning { Morning }
import ./plan { Plan, Run }

// A timed drive may be this many minutes above its estimate without being slow.
const allowance = 5

pub data Drive { from: Size, to: Size }

spec fn above_estimate(morning: Morning, at: Int) -> Int {
  drive = morning.house.timed_drives.get(at) else return 0
  drive.minutes - (morning.estimates.get(at) else 0)
}

pub spec fn has_slow_drive(morning: Morning) -> Bool {
  any at in 0..morning.house.timed_drives.size { above_estimate(morning, at) > 5 }
}

// One of the runs goes straight from the first place to the second, and neither way was timed.
pub spec fn rests_on_estimate(plan: Plan, from: Int, to: Int) -> Bool {
  from != to
    and any run in plan.runs {
      any at in 1..run.stops.size {
        run.stops[at - 1].place == from and run.stops[at].place == to
      }
    }
    and not has_time(plan.morning.house, from, to)
}

spec fn has_time(house: Household, from: Int, to: Int) -> Bool {
  any timed in house.timed_drives {
    (timed.from, timed.to) == (from, to) or (timed.from, timed.to) == (to, from)
  }
}

spec fn is_listed(drives: [Drive], from: Int, to: Int) -> Bool {
  any drive in drives {
    (drive.from, drive.to) == (from, to) or (drive.from, drive.to) == (to, from)
  }
}

// Returns the position of the timed drive that's most minutes above its estimate, or of the first
// of those that tie. Returns none unless it's slow.
pub fn slowest(morning: Morning) -> Size? {
  claim (result is not none) == has_slow_drive(morning)
  claim if result is some(worst) {
    worst < morning.house.timed_drives.size
      and every at in 0..worst { above_estimate(morning, at) < above_estimate(morning, worst) }
      and every at in worst..morning.house.timed_drives.size {
        above_estimate(morning, at) <= above_estimate(morning, worst)
      }
  }

  var found: Size? = none, most: Int = allowance
  for at, drive in morning.house.timed_drives {
    invariant every earlier in 0..at { above_estimate(morning, earlier) <= most }
    invariant if found is some(worst) {
      worst < at
        and most > allowance
        and most == above_estimate(morning, worst)
        and every earlier in 0..worst { above_estimate(morning, earlier) < most }
    } else {
      most == allowance
    }

    excess = drive.minutes - morning.estimates[at]
    if excess > most { (found, most) = (at, excess) }
  }

  found
}

// Lists each pair of places once, as it's first driven. The runs are followed in the order of their
// adults, which is how they're printed.
pub fn only_estimated(plan: Plan) -> List<Drive> {
  claim every from: Size {
    every to: Size {
      if rests_on_estimate(plan, from, to) { is_listed(result, from, to) }
    }
  }

  claim every at, drive in result {
    rests_on_estimate(plan, drive.from, drive.to)
      and not is_listed(result[..at], drive.from, drive.to)
  }

  var found = List<Drive>()
  runs = plan.runs.sorted_by(run => run.adult)
  for done, run in runs {
    for at in 1..run.stops.size {
      invariant every earlier in runs[..done] { covers(found, plan.morning.house, earlier) }

      drive = Drive { from: run.stops[at - 1].place, to: run.stops[at].place }
      if drive.from == drive.to or was_timed(plan.morning.house, drive) { continue }
      if not found.any(other => drive.joins(other.from, other.to)) { found.push(drive) }
    }
  }

  found
}

// Each of the run's drives was timed, or is in the list.
spec fn covers(drives: [Drive], house: Household, run: Run) -> Bool {
  every at in 1..run.stops.size {
    (from, to) = (run.stops[at - 1].place, run.stops[at].place)
    from == to or has_time(house, from, to) or is_listed(drives, from, to)
  }
}

fn was_timed(house: Household, drive: Drive) -> Bool {
  house.timed_drives.any(timed => drive.joins(timed.from, timed.to))
}

// Says whether the drive is between these places, in either direction.
fn Drive.joins(self, a: Size, b: Size) -> Bool {
  (@from == a and @to == b) or (@from == b and @to == a)
}
