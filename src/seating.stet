// Gives each child on a run one suitable seat for the whole ride.
//
// Taking the first free seat isn't enough, since it may be the only one that suits a child who gets
// in later. So this goes back on its choices until everyone fits.
import ./events { Event }
import ./household { Car, Household }

// Returns the seat that's taken or left at each event, or none if the car can't seat everyone.
pub fn seats(house: Household, car: Car, order: [Event]) -> List<Size>? {
  var search = Search { sitters: List.filled(car.seats.size, none) }
  if not has_room(house, car, search.sitters, order) { return none }
  if search.seat_from(house, car, order) { search.chosen } else { none }
}

// Says whether the events to come could be seated around the present sitters, if those who get in
// later were allowed to change seats. That's quick to find out, and rules out most dead ends.
fn has_room(house: Household, car: Car, sitters: [Size?], to_come: [Event]) -> Bool {
  var trial = copy sitters, is_held = sitters.map(sitter => sitter is not none)
  var is_tried = List<Bool>()
  for event in to_come {
    if event.action is :drop_off {
      seat = trial.find(event.child) else panic("whoever gets out has a seat")
      trial[seat] = none
      is_held[seat] = false
      continue
    }

    is_tried.clear()
    is_tried.extend(is_held)
    if not squeeze_in(house, car, event.child, edit trial, edit is_tried) { return false }
  }

  true
}

// Seats the child in one of the untried seats, moving others along if that makes room.
fn squeeze_in(
  house: Household,
  car: Car,
  child: Size,
  edit sitters: [Size?],
  edit is_tried: [Bool],
) -> Bool {
  for at, seat in car.seats {
    if is_tried[at] or not seat.fits.has(house.children[child].seat_kind) { continue }
    is_tried[at] = true
    if sitters[at] is some(other)
        and not squeeze_in(house, car, other, edit sitters, edit is_tried) {
      continue
    }

    sitters[at] = child
    return true
  }

  false
}

type Search {
  sitters: List<Size?>,     // The child in each seat.
  chosen: List<Size> = [],  // The seat for each event so far.
  // Events, with sitters that are known to fail there.
  dead_ends: Set<(Size, List<Size?>)> = Set(),
}

// Seats the events that aren't in `chosen` yet. If it can't, it leaves the seats as they were.
fn Search.seat_from(edit self, house: Household, car: Car, order: [Event]) -> Bool {
  at = @chosen.size
  event = order.get(at) else return true

  // The first free seats usually work, so looking ahead only starts once they haven't.
  if not @dead_ends.is_empty() {
    if @dead_ends.has((at, @sitters)) { return false }
    if not has_room(house, car, @sitters, order[at..]) { return false }
  }

  for seat in 0..car.seats.size {
    if not @is_worth_trying(house, car, event, seat) { continue }

    sitter: Size? = if event.action is :pick_up { event.child } else { none }
    before = replace(edit @sitters[seat], sitter)
    @chosen.push(seat)
    if @seat_from(house, car, order) { return true }
    @chosen.truncate(at)
    @sitters[seat] = before
  }

  _ = @dead_ends.add((at, @sitters))
  false
}

// Of several free seats that are alike, only the first is worth trying.
fn Search.is_worth_trying(self, house: Household, car: Car, event: Event, seat: Size) -> Bool {
  if event.action is :drop_off { return @sitters[seat] == event.child }

  fits = car.seats[seat].fits
  if @sitters[seat] is not none or not fits.has(house.children[event.child].seat_kind) {
    return false
  }

  every earlier in 0..seat {
    @sitters[earlier] is not none or car.seats[earlier].fits != fits
  }
}
