// A run as the search sees it: the order in which children get in and out, with no times yet.
// In every list of events, a child gets in once and then gets out once.
import ./household { Household }
import ./morning { Morning }

// `change_aboard` is what it does to the number of children in the car.
pub table Action | change_aboard: Int {
  pick_up        | 1
  drop_off       | -1
}

pub data Event { child: Size, action: Action }

pub fn Event.place(self, house: Household) -> Size {
  match @action {
    :pick_up => house.children[@child].from
    :drop_off => house.children[@child].to
  }
}

// When the child is ready to get in, or their gate opens for them to get out.
pub fn Event.earliest(self, house: Household) -> Int {
  match @action {
    :pick_up => house.children[@child].ready_at
    :drop_off => house.children[@child].gate_opens
  }
}

// Returns where the child who gets out at this position got in.
pub fn pickup_of(events: [Event], drop_off: Size) -> Size {
  events[..drop_off].find_last_where(event => event.child == events[drop_off].child)
    else panic("a child is picked up before being dropped off")
}

// The minutes spent driving, from home and back again.
pub fn driving(morning: Morning, events: [Event]) -> Int {
  var total = 0, here = morning.house.home
  for event in events {
    next = event.place(morning.house)
    total += morning.drive(here, next)
    here = next
  }

  total + morning.drive(here, morning.house.home)
}

// Lists the parties that these events split. Siblings have to be in the car together for some of
// the way, and get in or out at one visit wherever they share a place.
pub fn split_parties(house: Household, events: [Event]) -> List<Size> {
  var split = List<Size>()
  for at, first in events {
    party = house.children[first.child].party
    place = first.place(house)
    var has_moved = false
    for second in events[at + 1..] {
      is_same_place = second.place(house) == place
      if not is_same_place { has_moved = true }
      if house.children[second.child].party != party { continue }

      is_allowed = match (first.action, second.action) {
        (:pick_up, :drop_off) => has_moved
        (:drop_off, :pick_up) => false
        (:pick_up, :pick_up) | (:drop_off, :drop_off) => not (is_same_place and has_moved)
      }

      if not is_allowed { split.push_unique(party) }
    }
  }

  split
}
