// The family, its cars and the places that it goes. Each refers to the others by their positions
// in the Household's lists.
import ./clock { Minute, Minutes }

pub type Latitude = F64 where -90.0 <= it <= 90.0
pub type Longitude = F64 where -180.0 <= it <= 180.0
pub data Place { name: Text, latitude: Latitude, longitude: Longitude }

// A drive that the family has timed itself.
pub data TimedDrive { from: Size, to: Size, minutes: Minutes }

// `fits` lists the kinds of seat that this one can serve as, such as a booster that lifts out.
pub data Seat { name: Text, fits: List<Text> }
pub data Car { name: Text, seats: List<Seat> }

// `cars` are those that the adult may drive, with the usual one first.
pub data Adult { name: Text, cars: List<Size>, free_from: Minute, back_by: Minute }

pub data Child {
  name: Text,
  from: Size,
  to: Size,
  ready_at: Minute,
  gate_opens: Minute,
  due_by: Minute,
  ride_limit: Minutes,
  seat_kind: Text,
  drivers: List<Size>,
  party: Size,  // Siblings who travel together share this number, and nobody else does.
  home_alone_limit: Minutes? = none,  // The most time in total at home with no adult.
  is_off: Bool = false,  // Off school today, and so has no ride and travels with nobody.
}

pub data Household {
  places: List<Place>,
  home: Size,
  timed_drives: List<TimedDrive>,
  stop_minutes: Minutes,  // The time that it takes to get going again after a stop.
  cars: List<Car>,
  adults: List<Adult>,
  children: List<Child>,
}

pub fn Household.has_home_alone_limit(self) -> Bool {
  @children.any(child => child.home_alone_limit is not none)
}
