// Finds the runs, by removing related rides and replanning them together, round after round.
//
// Adding children one at a time gets stuck: two schools that belong in the other car are each too
// costly to move alone. Taking both out at once lets them move.
import random { Rng }
import ./household { Household }
import ./insertion
import ./judge { Judge, Mode }
import ./morning { Morning }
import ./notebook { Notebook }
import ./parties { Party, parties_going }
import ./route { Cost, Crew, Route }
import ./weave

// `waiting` has the parties that need a ride and aren't on any route.
type Draft { routes: List<Route>, waiting: List<Party> }

// Taking one more child is worth any amount of driving.
data Score { left_out: Int, cost: Cost }
Score is Ordered

// What lasts from one way of sharing out the cars to the next. The search stops early if it reaches
// its `goal`.
type Search {
  morning: read Morning,
  parties: List<Party>,
  rounds: Size,
  goal: Score?,
  rng: Rng,
  judge: Judge,
  notebook: Notebook,
}

const most_removed = 12  // parties in one round
const chance_to_overlook = 0.1

// At first, a round's result is kept even if it drives up to this many minutes more, which lets
// the search climb out of a dead end. The allowance shrinks to nothing by the last round.
const first_allowance = 12

// Returns the best routes found in this many rounds for each way of sharing out the cars. The same
// household always gives the same routes. With `:within_limits`, they can be timed so that no child
// is at home with no adult for too long.
pub fn best_routes(morning: Morning, rounds: Size, mode: Mode = :ignoring_limits) -> List<Route> {
  var search = Search(morning, rounds, mode), drafts = List<Draft>()
  for crews in lineups(morning.house) {
    drafts.push(search.best_draft(crews))
    if drafts.last()?.score() == search.goal { break }
  }

  best = drafts.min_by(draft => draft.score()) else return []
  best.routes
}

fn Search.new(morning: Morning, rounds: Size, mode: Mode) -> Search {
  Search {
    morning,
    parties: parties_going(morning.house),
    rounds,
    goal: unbeatable_score(morning),
    rng: random.new(0),
    judge: Judge.hasty(mode),
    notebook: Notebook.for_household(morning.house),
  }
}

// If everyone goes from home to one school, nothing beats taking them straight there in full loads.
// Such a morning has the most ways to go that are equally good, and so would take longest.
fn unbeatable_score(morning: Morning) -> Score? {
  house = morning.house
  going = house.children.filter(child => not child.is_off)
  school = try going.first()?.to
  load = try house.cars.map(car => car.seats.size).max()
  if load == 0 or going.any(child => child.from != house.home or child.to != school) { return none }

  round_trip = morning.drive(house.home, school) + morning.drive(school, house.home)
  driving = going.size.ceil_div(load) * round_trip

  // A child has to wait at the gate if a sibling is due before it opens.
  var riding = going.size * morning.gap(house.home, school)
  for party in parties_going(house) {
    due_by = try party.map(who => house.children[who].due_by).min()
    riding += party.sum(who => max(house.children[who].gate_opens - due_by, 0))
  }

  Score { left_out: 0, cost: Cost { driving, riding } }
}

fn crews_of(house: Household) -> List<Crew> {
  var crews = List<Crew>()
  for at, adult in house.adults {
    for car in adult.cars { crews.push(Crew { adult: at, car }) }
  }

  crews
}

fn can_both_drive(one: Crew, other: Crew) -> Bool {
  one.adult != other.adult and one.car != other.car
}

// Lists the ways to put adults in the one or two cars. Since a crew may end up unused, it's only
// listed alone if no other can go with it.
fn lineups(house: Household) -> List<List<Crew>> {
  crews = crews_of(house)
  var found = List<List<Crew>>()
  for crew in crews {
    partners = crews.filter(other => can_both_drive(crew, other))
    if partners.is_empty() { found.push([crew]) }
    for partner in partners {
      if crew.adult < partner.adult { found.push([crew, partner]) }
    }
  }

  found
}

fn Search.best_draft(edit self, crews: [Crew]) -> Draft {
  if @parties.is_empty() { return Draft { routes: [], waiting: [] } }

  var best = @best_of_rounds(crews)
  @last_pass(edit best)
  best
}

fn Search.best_of_rounds(edit self, crews: [Crew]) -> Draft {
  var current = Draft { routes: crews.map(crew => Route.empty(crew)), waiting: @parties }
  @replan(edit current, 0.0, children_in(@parties))
  var best = current
  for round in 0..@rounds {
    if best.score() == @goal { break }

    next = @replan_related(current) else continue
    if next.score() < best.score() { best = next }

    allowance = @rng.below(1 + first_allowance * (@rounds - round) / @rounds)
    var passing = current.score()
    passing.cost.driving += allowance
    if next.score() <= passing { current = next }
  }

  best
}

// One round takes some related parties out, and replans them with those who were waiting. Returns
// none if the routes don't work without them, or if the result leaves a child alone too long.
fn Search.replan_related(edit self, draft: Draft) -> Draft? {
  var next = try draft.without(@morning, related_parties(@morning, @parties, edit @rng))
  staying: List<Size> = match @judge.mode {
    :within_limits => guess_who_stays(draft.waiting, edit @rng)
    :ignoring_limits => []
  }

  @replan(edit next, chance_to_overlook, staying)
  is_allowed = @judge.allows(@morning, next.routes[0], next.routes[1..], children_in(next.waiting))
  if is_allowed { next } else { none }
}

// Sees that nobody stays out just because their place was overlooked, or was hard to time. The
// hasty judge is put back afterward, since its patience is for the whole search.
fn Search.last_pass(edit self, edit draft: Draft) {
  careful = Judge.careful(@judge.mode)
  hasty = replace(edit @judge, careful)
  @replan(edit draft, 0.0, children_in(draft.waiting))
  draft.fill_up(@morning, edit @judge)
  while draft.make_way(@morning, @parties, edit @judge) { draft.fill_up(@morning, edit @judge) }
  @judge = hasty
}

fn children_in(parties: [Party]) -> List<Size> { parties.flat_map(party => party) }

// There are two cars at most, and so at most one other route.
fn others(routes: [Route], at: Size) -> [Route] {
  if at == 0 { routes[1..] } else { routes[..1] }
}

// Two children who can't be left alone may have to go together, and then neither fits while the
// other is counted as staying at home. But a plan made in hope is no use if one stays after all. So
// each round makes its own guess.
fn guess_who_stays(waiting: [Party], edit rng: Rng) -> List<Size> {
  chance = rng.float()
  children_in(waiting.filter(_ => rng.chance(chance)))
}

// Frees any crew that has nobody to take, and adds waiting parties until none fits. One pass isn't
// enough, since a stop that's added for one child can be a shortcut for another.
fn Draft.fill_up(edit self, morning: Morning, edit judge: Judge) {
  @routes.retain(route => not route.order.is_empty())
  @waiting.sort_by(party => -party.size)

  var at = 0
  while at < @waiting.size {
    staying = children_in(@waiting[..at]) + children_in(@waiting[at + 1..])
    if find_room(morning, edit @routes, @waiting[at], staying, edit judge) {
      _ = @waiting.remove(at)
      at = 0
    } else {
      at += 1
    }
  }
}

// Gives a crew to a waiting party that outnumbers its riders, who then wait instead. The rounds can
// miss that, since they only add siblings one at a time. Returns false if there's no such party.
fn Draft.make_way(edit self, morning: Morning, parties: [Party], edit judge: Judge) -> Bool {
  for at in 0..@routes.size {
    riders = parties.filter(party => @routes[at].order.any(event => party.has(event.child)))
    for which in 0..@waiting.size {
      if @waiting[which].size <= riders.sum(party => party.size) { continue }

      staying =
        children_in(@waiting[..which]) + children_in(@waiting[which + 1..]) + children_in(riders)
      emptied = Route.empty(@routes[at].crew)
      own = weave.with_party_anywhere(morning, emptied, @waiting[which], route => {
        judge.allows(morning, route, others(@routes, at), staying)
      })

      @routes[at] = own else continue
      _ = @waiting.remove(which)
      @waiting.extend(riders)
      return true
    }
  }

  false
}

// Adds the party to one of the routes, or else gives it a crew that's spare.
fn find_room(
  morning: Morning,
  edit routes: List<Route>,
  party: Party,
  staying: [Size],
  edit judge: Judge,
) -> Bool {
  for at in 0..routes.size {
    grown = weave.with_party_anywhere(morning, routes[at], party, route => {
      judge.allows(morning, route, others(routes, at), staying)
    })

    routes[at] = grown else continue
    return true
  }

  spare =
    crews_of(morning.house).filter(crew => routes.all(route => can_both_drive(crew, route.crew)))
  offers = spare.filter_map(crew => {
    weave.with_party_anywhere(morning, Route.empty(crew), party, route => {
      judge.allows(morning, route, routes, staying)
    })
  })

  routes.push(offers.min_by(route => route.cost) else return false)
  true
}

fn Draft.score(self) -> Score {
  Score {
    left_out: @waiting.sum(party => party.size),
    cost: Cost {
      driving: @routes.sum(route => route.cost.driving),
      riding: @routes.sum(route => route.cost.riding),
    },
  }
}

// Picks a party, and some that are like it. It may pick one that's waiting, to clear room for it.
fn related_parties(morning: Morning, parties: [Party], edit rng: Rng) -> List<Party> {
  count = rng.between(1, min(parties.size, most_removed))
  first = parties[rng.below(parties.size)]
  var by_likeness = parties.sorted_by(party => difference(morning, first, party))
  var picked: List<Party> = [by_likeness.remove(0)]
  while picked.size < count {
    // The least of three draws favors the closest, and still gives the others a chance.
    size = by_likeness.size
    picked.push(by_likeness.remove(min(rng.below(size), min(rng.below(size), rng.below(size)))))
  }

  picked
}

// How unlike two parties are, in minutes, going by their closest pair of rides.
fn difference(morning: Morning, first: Party, second: Party) -> Int {
  var least = Int.max_value()
  for one in first {
    for other in second {
      a = morning.house.children[one]
      b = morning.house.children[other]
      apart = morning.drive(a.from, b.from) + morning.drive(a.to, b.to)
      least = min(least, apart + (a.due_by - b.due_by).abs() / 2)
    }
  }

  least
}

fn Draft.without(self, morning: Morning, removed: [Party]) -> Draft? {
  children = children_in(removed)
  var routes = List<Route>(), waiting = @waiting
  for route in @routes { routes.push(try route.without(morning, children)) }
  for party in removed { waiting.push_unique(party) }
  Draft { routes, waiting }
}

// Takes the waiting parties in a random order, and puts each where it adds least, if it fits.
// Until a child's turn comes, their limit on time alone only counts if they're `staying`.
fn Search.replan(edit self, edit draft: Draft, overlooking: F64, take staying: List<Size>) {
  var parties = replace(edit draft.waiting, [])
  @rng.shuffle(edit parties)

  // Once a child who's left at home would be over their limit, there's no use in trying the rest.
  var is_hopeless = false
  for edit party in parties {
    if is_hopeless {
      draft.waiting.push(party)
      continue
    }

    @rng.shuffle(edit party)
    staying.retain(child => not party.has(child))
    var offers = List<(Size, Route)>()
    for at, route in draft.routes {
      grown = insertion.with_party(
        @morning,
        route,
        party,
        edit @notebook,
        () => @rng.chance(overlooking),
        offer => @judge.allows(@morning, offer, others(draft.routes, at), staying),
      )

      offers.push((at, grown else continue))
    }

    if offers.min_by(((at, grown)) => added_cost(draft.routes[at], grown)) is some((at, grown)) {
      draft.routes[at] = grown
    } else {
      draft.waiting.push(party.sorted())
      staying.extend(party)
      is_hopeless = not @judge.allows(@morning, draft.routes[0], draft.routes[1..], staying)
    }
  }
}

fn added_cost(before: Route, after: Route) -> Cost {
  Cost {
    driving: after.cost.driving - before.cost.driving,
    riding: after.cost.riding - before.cost.riding,
  }
}
