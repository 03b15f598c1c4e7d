// A run as the search sees it: the order in which children get in and out, with no times yet.
// In every list of events, a child gets in once and then gets out once.
import ./household { Household }
import ./morning { Morning }

// `change_aboard` is what it does to the number of children in the car.
pub table Action | change_aboard: Int {
  pick_up        | 1
  drop_off       | -1
}

pub data Event { child: Size, action: Action }

pub fn Event.place(self, house: Household) -> Size {
  match @action {
    :pick_up => house.children[@child].from
    :drop_off => house.children[@child].to
  }
}

// When the child is ready to get in, or their gate opens for them to get out.
pub fn Event.earliest(self, house: Household) -> Int {
  match @action {
    :pick_up => house.children[@child].ready_at
    :drop_off => house.children[@child].gate_opens
  }
}

// Returns where the child who gets out at this position got in.
pub fn pickup_of(events: [Event], drop_off: Size) -> Size {
  events[..drop_off].find_last_where(event => event.child == events[drop_off].child)
    else panic("a child is picked up before being dropped off")
}

// The minutes spent driving, from home and back again.
pub fn driving(morning: Morning, events: [Event]) -> Int {
  var total = 0, here = morning.house.home
  for event in events {
    next = event.place(morning.house)
    total += morning.drive(here, next)
    here = next
  }

  total + morning.drive(here, morning.house.home)
}
