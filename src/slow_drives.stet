// Finds a timed drive that shows the estimates to be too hopeful, and the estimates that a plan
// rests on.
import ./household { Household }
import ./morning { Morning }
import ./plan { Plan }

// A timed drive may be this many minutes above its estimate without being slow.
const allowance = 5

pub data Drive { from: Size, to: Size }

// Returns the position of the timed drive that's most minutes above its estimate, or of the first
// of those that tie. Returns none unless it's slow.
pub fn slowest(morning: Morning) -> Size? {
  var found: Size? = none, most: Int = allowance
  for at, drive in morning.house.timed_drives {
    excess = drive.minutes - morning.estimates[at]
    if excess > most { (found, most) = (at, excess) }
  }

  found
}

// Lists each pair of places once, as it's first driven. The runs are followed in the order of their
// adults, which is how they're printed.
pub fn only_estimated(plan: Plan) -> List<Drive> {
  var found = List<Drive>()
  for run in plan.runs.sorted_by(run => run.adult) {
    for at in 1..run.stops.size {
      drive = Drive { from: run.stops[at - 1].place, to: run.stops[at].place }
      if drive.from == drive.to or was_timed(plan.morning.house, drive) { continue }
      if not found.any(other => drive.joins(other.from, other.to)) { found.push(drive) }
    }
  }

  found
}

fn was_timed(house: Household, drive: Drive) -> Bool {
  house.timed_drives.any(timed => drive.joins(timed.from, timed.to))
}

// Says whether the drive is between these places, in either direction.
fn Drive.joins(self, a: Size, b: Size) -> Bool {
  (@from == a and @to == b) or (@from == b and @to == a)
}
