// The family's old Python module, legacy/school_runs.py. old_module.py answers this port with it.
import glue
import ./clock { Minute }
import ./household { Household }

// The far side of the world is about 52,000 minutes away.
pub type DriveMinutes = Int where 0 <= it <= 100_000

pub data OldStop { child: Size, is_pickup: Bool, time: Minute }
pub data OldRun { adult: Size, car: Size, stops: List<OldStop> }

pub port OldModule {
  // Returns a row for each place, with the minutes that it takes to drive from there to each place.
  time_drives(house: Household) readonly -> List<List<DriveMinutes>> fails glue.LibraryError

  // Returns the minutes that each of the timed drives would have been given if it hadn't been
  // timed.
  estimate_timed_drives(house: Household) readonly -> List<DriveMinutes> fails glue.LibraryError

  // Plans by cheapest insertion, for the children who aren't off. The result is only for comparing,
  // and is never offered to drive.
  plan(house: Household, drives: [List<DriveMinutes>]) readonly -> List<OldRun>
    fails glue.LibraryError
}
