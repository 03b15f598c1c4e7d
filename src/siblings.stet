// The search's side of the rule that siblings travel together. They all get in before any gets out,
// the car goes somewhere in between, and they get in or out at one visit wherever they share a
// place.
//
// `split_parties` is the rule, and has to mean the same as the check in plan.stet. The rest are
// shortcuts, which let the search skip an order before it's whole. They have to agree with the
// rule, since one that's stricter would lose plans and no check would notice. So change them
// together. plan.tests and siblings.tests hold them to it.
import ./events { Event }
import ./household { Household }
import ./parties { travel_together }

// Lists the parties that these events split.
pub fn split_parties(house: Household, events: [Event]) -> List<Size> {
  var split = List<Size>()
  for at, first in events {
    party = house.children[first.child].party
    place = first.place(house)
    var has_moved = false
    for second in events[at + 1..] {
      is_same_place = second.place(house) == place
      if not is_same_place { has_moved = true }
      if house.children[second.child].party != party { continue }

      is_allowed = match (first.action, second.action) {
        (:pick_up, :drop_off) => has_moved
        (:drop_off, :pick_up) => false
        (:pick_up, :pick_up) | (:drop_off, :drop_off) => not (is_same_place and has_moved)
      }

      if not is_allowed { split.push_unique(party) }
    }
  }

  split
}

// Says whether these are siblings who get in, or get out, at one place, and so at one visit.
pub fn share_a_visit(house: Household, one: Event, other: Event) -> Bool {
  one.action == other.action
    and one.place(house) == other.place(house)
    and travel_together(house, one.child, other.child)
}

// The first and last legs of the run on which the event could be added. Leg n leads to event n.
pub fn legs_for(house: Household, order: [Event], event: Event) -> (Int, Int) {
  place = event.place(house)
  var first = 0, last = order.size
  for at, other in order {
    if not travel_together(house, event.child, other.child) { continue }
    if other.action != event.action {
      if event.action is :pick_up { last = min(last, at) } else { first = max(first, at + 1) }
    } else if other.place(house) == place {
      var (from, until) = (at, at + 1)
      while from > 0 and order[from - 1].place(house) == place { from -= 1 }
      while until < order.size and order[until].place(house) == place { until += 1 }
      (first, last) = (max(first, from), min(last, until))
    }
  }

  (first, last)
}

// Says whether the car has moved on from the stop where this child had to get in or out with a
// sibling.
pub fn has_missed_stop(house: Household, order: [Event], event: Event) -> Bool {
  here = order.last()?.place(house) else return false
  here != event.place(house) and order.any(done => share_a_visit(house, done, event))
}

// Says whether two of a party's events need only be tried in this order. Its pickups are listed
// first, and then its drop-offs as their gates open. At a stop that they share, no other order can
// be timed better, so others are only tried with `any_order`.
pub fn stays_ahead(house: Household, earlier: Event, later: Event, any_order: Bool) -> Bool {
  earlier.action != later.action or (share_a_visit(house, earlier, later) and not any_order)
}
