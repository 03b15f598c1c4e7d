// Puts times to a run's events.
//
// Driving off at the first chance can break a ride limit, by leaving a child waiting in the car at
// a closed gate, when a later start would have kept it. So pickups are put off as far as needed.
import ./events { Event }
import ./household { Adult }
import ./morning { Morning }

// An event happens from `earliest` to `latest`, and at least `gap` after the one before.
data Slot { earliest: Int, latest: Int, gap: Int }

// A ride, by the positions of its two events.
data Span { on: Size, off: Size, limit: Int }

// Returns a time for each event, or none if no times keep the rules.
//
// Each trip, from an empty car to an empty car, ends as early as it can, which leaves room for
// traffic. Within that, children are picked up as late and dropped off as early as they can be.
pub fn times(morning: Morning, adult: Adult, order: [Event]) -> List<Int>? {
  var slots = try slots_with_way_home(morning, adult, order)
  spans = try spans_for(morning, order, slots)
  earliest = try earliest_times(slots, spans)

  var aboard = 0
  for at, event in order {
    aboard += event.action.change_aboard
    if aboard == 0 { slots[at].latest = earliest[at] }
  }

  latest = latest_times(slots, spans)
  for at, event in order {
    if event.action is :pick_up { slots[at].earliest = latest[at] }
  }

  earliest_times(slots, spans) else panic("the latest times still fit")
}

// Returns false only if no run that begins with `start` could be timed, whatever the order of
// `rest`.
pub fn can_begin(morning: Morning, adult: Adult, start: [Event], rest: [Event]) -> Bool {
  slots = slots_for(morning, adult, start) else return false
  spans = spans_for(morning, start, slots) else return false
  earliest = earliest_times(slots, spans) else return false
  now = earliest.last() else return true
  rest.all(event => now <= morning.house.children[event.child].due_by)
}

// All the times that a run's events could have. Each event can be at any time from its earliest to
// its latest, though choosing one may narrow the others.
pub type Leeway { slots: List<Slot>, spans: List<Span> }

// Returns none if no times keep the rules.
pub fn Leeway.of(morning: Morning, adult: Adult, order: [Event]) -> Leeway? {
  slots = try slots_with_way_home(morning, adult, order)
  spans = try spans_for(morning, order, slots)
  narrowed(slots, spans)
}

pub fn Leeway.earliest(self, event: Size) -> Int { @slots[event].earliest }

pub fn Leeway.latest(self, event: Size) -> Int { @slots[event].latest }

pub fn Leeway.with_time(self, event: Size, time: Int) -> Leeway {
  require @earliest(event) <= time <= @latest(event)

  var slots = @slots
  slots[event] = Slot { ..slots[event], earliest: time, latest: time }
  narrowed(slots, @spans) else panic("any time within an event's leeway fits")
}

fn narrowed(take slots: List<Slot>, take spans: List<Span>) -> Leeway? {
  earliest = try earliest_times(slots, spans)
  latest = latest_times(slots, spans)
  for at, edit slot in slots { (slot.earliest, slot.latest) = (earliest[at], latest[at]) }
  Leeway { slots, spans }
}

fn slots_with_way_home(morning: Morning, adult: Adult, order: [Event]) -> List<Slot>? {
  var slots = try slots_for(morning, adult, order)
  if order.last() is some(event) {
    way_home = morning.gap(event.place(morning.house), morning.house.home)
    edit last = slots[order.size - 1]
    last.latest = min(last.latest, adult.back_by - way_home)
  }

  slots
}

// Returns none if someone would be late even with no limits on rides.
fn slots_for(morning: Morning, adult: Adult, order: [Event]) -> List<Slot>? {
  house = morning.house
  var slots = List<Slot>(), here = house.home, now: Int = adult.free_from
  slots.reserve(order.size)
  for event in order {
    place = event.place(house)
    gap = morning.gap(here, place)
    earliest = max(event.earliest(house), now + gap)
    latest = house.children[event.child].due_by
    if earliest > latest { return none }
    slots.push(Slot { earliest, latest, gap })
    (here, now) = (place, earliest)
  }

  slots
}

// Returns none if a ride would be too long even with no waiting. One that hasn't ended counts as
// far as the last event.
fn spans_for(morning: Morning, order: [Event], slots: [Slot]) -> List<Span>? {
  var spans = List<Span>()
  for on, event in order {
    if event.action is :drop_off { continue }
    var off = on
    while off < order.size - 1 and order[off] != Event { ..event, action: :drop_off } { off += 1 }
    limit = morning.house.children[event.child].ride_limit
    if slots[on + 1..off + 1].sum(slot => slot.gap) > limit { return none }
    spans.push(Span { on, off, limit })
  }

  spans
}

// A time only moves later when it has to, so if one passes its `latest`, no times fit at all.
fn earliest_times(slots: [Slot], spans: [Span]) -> List<Int>? {
  var found = slots.map(slot => slot.earliest)
  loop {
    for at, slot in slots {
      if at > 0 { found[at] = max(found[at], found[at - 1] + slot.gap) }
      if found[at] > slot.latest { return none }
    }

    if spans.all(span => found[span.off] - found[span.on] <= span.limit) { return found }
    for span in spans {
      found[span.on] = max(found[span.on], found[span.off] - span.limit)
    }
  }
}

// The mirror image of `earliest_times`, for slots that are known to fit.
fn latest_times(slots: [Slot], spans: [Span]) -> List<Int> {
  var found = slots.map(slot => slot.latest)
  loop {
    for at in reverse 1..slots.size {
      found[at - 1] = min(found[at - 1], found[at] - slots[at].gap)
    }

    if spans.all(span => found[span.off] - found[span.on] <= span.limit) { return found }
    for span in spans {
      found[span.off] = min(found[span.off], found[span.on] + span.limit)
    }
  }
}
