// Gives each child on a run one suitable seat for the whole ride.
//
// Taking the first free seat isn't enough, since it may be the only one that suits a child who gets
// in later. So this goes back on its choices until everyone fits.
import ./events { Event }
import ./household { Car, Household }

// Returns the seat that's taken or left at each event, or none if the car can't seat everyone.
pub fn seats(house: Household, car: Car, order: [Event]) -> List<Size>? {
  if is_ever_short(house, car, order) { return none }

  var search = Search { sitters: List.filled(car.seats.size, none) }
  if search.seat_from(house, car, order) { search.chosen } else { none }
}

// Says whether the car runs out of seats, or of one kind. That's the usual reason for failing, and
// it's far quicker to count than to try every way of sitting.
fn is_ever_short(house: Household, car: Car, order: [Event]) -> Bool {
  var aboard = List<Size>()
  for event in order {
    if event.action is :drop_off {
      aboard.retain(child => child != event.child)
      continue
    }

    aboard.push(event.child)
    kind = house.children[event.child].seat_kind
    needed = aboard.count(child => house.children[child].seat_kind == kind)
    if aboard.size > car.seats.size or needed > car.seats.count(seat => seat.fits.has(kind)) {
      return true
    }
  }

  false
}

type Search {
  sitters: List<Size?>,     // The child in each seat.
  chosen: List<Size> = [],  // The seat for each event so far.
  // Events, with sitters that are known to fail there.
  dead_ends: Set<(Size, List<Size?>)> = Set(),
}

// Seats the events that aren't in `chosen` yet. If it can't, it leaves the seats as they were.
fn Search.seat_from(edit self, house: Household, car: Car, order: [Event]) -> Bool {
  at = @chosen.size
  event = order.get(at) else return true
  if not @dead_ends.is_empty() and @dead_ends.has((at, @sitters)) { return false }

  for seat in 0..car.seats.size {
    if not @is_worth_trying(house, car, event, seat) { continue }

    sitter: Size? = if event.action is :pick_up { event.child } else { none }
    before = replace(edit @sitters[seat], sitter)
    @chosen.push(seat)
    if @seat_from(house, car, order) { return true }
    @chosen.truncate(at)
    @sitters[seat] = before
  }

  _ = @dead_ends.add((at, @sitters))
  false
}

// Of several free seats that are alike, only the first is worth trying.
fn Search.is_worth_trying(self, house: Household, car: Car, event: Event, seat: Size) -> Bool {
  if event.action is :drop_off { return @sitters[seat] == event.child }

  fits = car.seats[seat].fits
  if @sitters[seat] is not none or not fits.has(house.children[event.child].seat_kind) {
    return false
  }

  every earlier in 0..seat {
    @sitters[earlier] is not none or car.seats[earlier].fits != fits
  }
}
