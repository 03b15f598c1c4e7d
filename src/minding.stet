// Works out whether some runs can be timed so that no child is at home with no adult for too long.
//
// All that matters of a run is when its adult goes out and comes in. Waiting for one child's sake
// can cost another, and a limit is on a total, so no rule of thumb finds the times. This goes
// through the morning a minute at a time, and keeps each way of waiting that no other beats.
import ./clock { minutes_per_day }
import ./household { Household }
import ./morning { Morning }
import ./route { Route }
import ./timetable { Leeway }

// No morning is long enough to break this one.
pub const no_limit = minutes_per_day

// The work that a caller will still wait for, in comparisons of one way with another.
pub data Patience { left: Int }

pub fn Patience.endless() -> Patience { Patience { left: Int.max_value() } }

// Once that's gone, the ways that are followed, times the minutes that they're followed for, are at
// most this. It's enough for 32 ways over five hours.
const most_work_in_a_hurry = 10_000

// One adult going out or coming in. It's at least `gap` after the one before. `limit` is the least
// among the children who leave home with it, or who come home with it.
data Crossing { earliest: Int, latest: Int, gap: Int, limit: Int, ties: List<Tie> = [] }

// A child who stays in the car through a call at home can only wait so long. So a later crossing
// has to be `within` so many minutes.
data Tie { crossing: Size, within: Int }

// An adult's crossings, which are out and in by turns.
pub type Errands { adult: Size, crossings: List<Crossing> }

// Where a crossing is in its run: so many minutes after an event.
data Mark { event: Size, after: Int }

pub fn Errands.of(morning: Morning, route: Route, leeway: Leeway) -> Errands {
  house = morning.house
  var marks = List<Mark>(), crossings = List<Crossing>(), has_ties = false
  var here = house.home, aboard = 0, driven = 0, leaving = no_limit
  for at in 0..=route.order.size {
    place = route.order.get(at)?.place(house) else house.home
    gap = morning.gap(here, place)
    driven += gap

    // An adult with an empty car waits at home, and otherwise keeps to the stops there.
    if here == house.home and place != house.home {
      mark = if aboard == 0 {
        Mark { event: at, after: -gap }
      } else {
        Mark { event: at - 1, after: 0 }
      }

      marks.push(mark)
      crossings.push(crossing_at(leeway, mark, 0, replace(edit leaving, no_limit)))
    } else if here != house.home and place == house.home {
      mark = if aboard == 0 {
        Mark { event: at - 1, after: gap }
      } else {
        Mark { event: at, after: 0 }
      }

      marks.push(mark)
      crossings.push(crossing_at(leeway, mark, replace(edit driven, 0), no_limit))
      if aboard > 0 { has_ties = true }
    }

    here = place
    event = route.order.get(at) else break
    aboard += event.action.change_aboard
    if place != house.home { continue }

    limit = limit_of(house, event.child)
    if event.action is :pick_up {
      leaving = min(leaving, limit)
    } else {
      edit arrival = crossings[crossings.size - 1]
      arrival.limit = min(arrival.limit, limit)
    }
  }

  var errands = Errands { adult: route.crew.adult, crossings }
  if has_ties { errands.add_ties(leeway, marks) }
  errands
}

fn limit_of(house: Household, child: Size) -> Int {
  house.children[child].home_alone_limit else no_limit
}

fn crossing_at(leeway: Leeway, mark: Mark, gap: Int, limit: Int) -> Crossing {
  Crossing {
    earliest: leeway.earliest(mark.event) + mark.after,
    latest: leeway.latest(mark.event) + mark.after,
    gap,
    limit,
  }
}

// Holds each crossing to its earliest time in turn, and sees which later ones that holds back.
fn Errands.add_ties(edit self, leeway: Leeway, marks: [Mark]) {
  for at in reverse 0..marks.size {
    held = leeway.with_time(marks[at].event, leeway.earliest(marks[at].event))
    for later in at + 1..marks.size {
      latest = held.latest(marks[later].event) + marks[later].after
      if @may_wait(later) and latest < @crossings[later].latest {
        within = latest - @crossings[at].earliest
        @crossings[at].ties.push(Tie { crossing: later, within })
      }
    }
  }
}

// Coming in late can only help by letting something later be put off.
fn Errands.may_wait(self, crossing: Size) -> Bool {
  not is_out_before(crossing) or not @crossings[crossing].ties.is_empty()
}

fn is_out_before(crossing: Size) -> Bool { crossing % 2 == 1 }

// The least limit among those who are at home all morning, if these children have no ride. Those
// who are off never have one.
pub fn limit_of_staying(house: Household, children: [Size]) -> Int {
  var least = no_limit
  for who, child in house.children {
    if child.is_off and child.from == house.home { least = min(least, limit_of(house, who)) }
  }

  for child in children {
    if house.children[child].from == house.home { least = min(least, limit_of(house, child)) }
  }

  least
}

// One way for the morning to have gone so far. There are two cars at most, and so two drivers.
data Way {
  next: [Size; 2] = [0, 0],  // Each driver's next crossing,
  from: [Int; 2] = [0, 0],   // and the first minute that it could be made.
  deadlines: List<Deadline> = [],
  // The minutes with no adult in, while that matters to a child who started at home.
  alone: Int = 0,
  spare: Int = no_limit,  // The minutes more that the children who have come home may be alone.
  is_dropped: Bool = false,
}

data Deadline { driver: Size, crossing: Size, time: Int }

// Says whether there are times for these errands that keep their children's limits, and the limit
// of those who stay at home. It may miss some once the patience has run out, but it's never wrong
// to say that there are.
pub fn can_keep_limits(
  house: Household,
  drivers: [Errands],
  staying_limit: Int,
  edit patience: Patience,
) -> Bool {
  require drivers.size <= 2

  start = drivers.filter_map(errands => errands.crossings.first()?.earliest).min() else return true
  end = drivers.filter_map(errands => errands.crossings.last()?.latest).max() else return true
  if drivers.any(errands => errands.is_out_too_long(house, staying_limit)) { return false }

  // If there are times, following a few ways usually finds them, and is far quicker.
  var most_ways = 4
  while patience.left > 0 or most_ways * (end - start) <= most_work_in_a_hurry {
    if sweep(house, drivers, staying_limit, start, most_ways, edit patience) is some(answer) {
      return answer
    }

    most_ways *= 8
  }

  false
}

// A quick test, which counts only the minutes out that can't fall in another adult's hours.
fn Errands.is_out_too_long(self, house: Household, staying_limit: Int) -> Bool {
  var alone = 0, spare = staying_limit
  for at in 0..@crossings.size by 2 {
    (going, coming) = (@crossings[at], @crossings[at + 1])
    var unminded = coming.gap
    for who, adult in house.adults {
      overlap = min(adult.back_by, coming.latest) - max(adult.free_from, going.earliest)
      if who != @adult and overlap > 0 { unminded = max(unminded - overlap, 0) }
    }

    if alone > going.limit or unminded > spare { return true }
    alone += unminded
    spare = min(spare - unminded, coming.limit)
  }

  false
}

// Returns none if it found no times, but had to give up some ways to keep within `most_ways`.
fn sweep(
  house: Household,
  drivers: [Errands],
  staying_limit: Int,
  start: Int,
  most_ways: Int,
  edit patience: Patience,
) -> Bool? {
  // For each driver's next crossing, the least limit among the children who haven't left yet.
  limits = drivers.map(errands => limits_ahead(errands, staying_limit))
  var ways: List<Way> = [Way {}], has_given_up = false
  for driver, errands in drivers {
    ways[0].from[driver] = errands.crossings.first()?.earliest else 0
  }

  for now in start..minutes_per_day {
    for driver in 0..drivers.size { cross_or_wait(edit ways, drivers, driver, now) }
    patience.left -= ways.size * ways.size

    has_minder = any who, adult in house.adults {
      adult.free_from <= now < adult.back_by and not drivers.any(errands => errands.adult == who)
    }

    for edit way in ways {
      var is_over = true, is_anyone_out = false, is_anyone_in = has_minder, limit = no_limit
      for driver, errands in drivers {
        adult = house.adults[errands.adult]
        next = way.next[driver]
        limit = min(limit, limits[driver][next])
        if next < errands.crossings.size { is_over = false }
        if is_out_before(next) {
          is_anyone_out = true
        } else if adult.free_from <= now < adult.back_by {
          is_anyone_in = true
        }
      }

      if is_over { return true }
      if is_anyone_out and not is_anyone_in {
        way.alone += 1
        if way.spare < no_limit { way.spare -= 1 }
      }

      if limit == no_limit { way.alone = 0 }
      way.is_dropped = way.alone > limit or way.spare < 0
    }

    ways.retain(way => not way.is_dropped)
    if ways.is_empty() { break }
    if ways.size > most_ways {
      ways.sort_by(way => way.burden(drivers, now))
      ways.truncate(most_ways)
      has_given_up = true
    }
  }

  if has_given_up { none } else { false }
}

// A guess at how badly a way is going. A minute alone counts for more than a minute still to be
// out.
fn Way.burden(self, drivers: [Errands], now: Int) -> Int {
  var total = 2 * @alone
  for driver, errands in drivers {
    next = @next[driver]
    if is_out_before(next) {
      total += max(@from[driver] - now, 0) - errands.crossings[next].gap
    }

    total += errands.crossings[next..].sum(crossing => crossing.gap)
  }

  total
}

fn limits_ahead(errands: Errands, staying_limit: Int) -> List<Int> {
  var limits = List.filled(errands.crossings.size + 1, staying_limit)
  for at, crossing in reverse errands.crossings {
    limits[at] = if is_out_before(at) {
      limits[at + 1]
    } else {
      min(limits[at + 1], crossing.limit)
    }
  }

  limits
}

// Adds the ways in which the driver crosses now, and drops those in which they had to.
fn cross_or_wait(edit ways: List<Way>, drivers: [Errands], driver: Size, now: Int) {
  errands = drivers[driver]
  var at = 0
  while at < ways.size {
    at += 1
    edit way = ways[at - 1]
    next = way.next[driver]
    if way.is_dropped or next == errands.crossings.size or way.from[driver] > now { continue }

    way.is_dropped = not errands.may_wait(next)
      or errands.crossings[next].latest <= now
      or way.deadlines.has(Deadline { driver, crossing: next, time: now })

    crossed = way.after_crossing(driver, errands, now)
    if ways.any(other => other.beats(crossed, drivers, now)) { continue }
    for edit other in ways {
      if crossed.beats(other, drivers, now) { other.is_dropped = true }
    }

    ways.push(crossed)
  }

  ways.retain(way => not way.is_dropped)
}

fn Way.after_crossing(self, driver: Size, errands: Errands, now: Int) -> Way {
  at = @next[driver]
  crossing = errands.crossings[at]
  var way = Way { ..self, is_dropped: false }
  way.next[driver] += 1
  way.from[driver] = if errands.crossings.get(at + 1) is some(next) {
    max(next.earliest, now + next.gap)
  } else {
    0
  }

  if is_out_before(at) { way.spare = min(way.spare, crossing.limit) }
  way.deadlines.retain(deadline => deadline.driver != driver or deadline.crossing != at)
  for tie in crossing.ties {
    time = now + tie.within
    if time < errands.crossings[tie.crossing].latest {
      way.deadlines.push(Deadline { driver, crossing: tie.crossing, time })
    }
  }

  way
}

// Says whether this way could do all that the other could from now on, at no more cost. A driver
// who's further on, and is in, can wait at home for the other way to catch up.
fn Way.beats(self, other: Way, drivers: [Errands], now: Int) -> Bool {
  if @alone > other.alone { return false }

  var their_spare = other.spare
  for driver, errands in drivers {
    (own, theirs) = (@next[driver], other.next[driver])
    if own == theirs {
      if @from[driver] > max(other.from[driver], now) { return false }
    } else if own < theirs or is_out_before(own) {
      return false
    }

    for at in theirs..own {
      if is_out_before(at) { their_spare = min(their_spare, errands.crossings[at].limit) }
    }
  }

  @spare >= their_spare and @deadlines.all(own => other.deadlines.any(theirs => {
    (theirs.driver, theirs.crossing) == (own.driver, own.crossing) and theirs.time <= own.time
  }))
}
