// Adds children to a route one at a time, each where they cost least. It's quick, but can miss a
// place for siblings that weave.stet would find.
import ./morning { Morning }
import ./notebook { Notebook, Trial }
import ./route { Cost, Route, can_take }

// Siblings are added one at a time, and the best place for one may leave none for the next. So this
// many of the best routes are carried from each to the next.
const routes_kept = 6

// Returns the cheapest route that it finds with all of these children added. It passes over a
// position whenever `overlook` returns true, which lets a search try second bests. `allows` is for
// rules that depend on more than this route.
pub fn with_party(
  morning: Morning,
  route: Route,
  party: [Size],
  edit notebook: Notebook,
  overlook: fn() -> Bool,
  allows: fn(Route) -> Bool = any_route,
) -> Route? {
  if not party.all(child => can_take(morning, route.crew, child)) { return none }

  var best: List<Frozen<Route>> = [Frozen.of(route)]
  for at, child in party {
    wanted = if at == party.size - 1 { 1 } else { routes_kept }
    var next = List<Frozen<Route>>()
    for so_far in best {
      edit trials = notebook.trials_for(morning, so_far, child)
      next.append(with_child(morning, so_far, child, edit trials, wanted, overlook, allows))
    }

    next.sort_by(grown => grown.cost)
    next.truncate(wanted)
    best = next
  }

  (try best.pop()).into_owned()
}

pub fn any_route(_route: Route) -> Bool { true }

// Returns the `wanted` routes that cost least, if there are so many, and maybe some others.
fn with_child(
  morning: Morning,
  route: Route,
  child: Size,
  edit trials: [Trial],
  wanted: Size,
  overlook: fn() -> Bool,
  allows: fn(Route) -> Bool,
) -> List<Frozen<Route>> {
  var found = List<Frozen<Route>>(), last_added = 0
  for edit trial in trials {
    opening = trial.opening
    if found.size >= wanted and opening.added > last_added { break }
    if overlook() { continue }

    riding = opening.least_riding else continue
    at_best = Cost { driving: route.cost.driving + opening.added, riding }
    if found.count(other => other.cost <= at_best) >= wanted { continue }

    trial.work_out(morning, route, child)
    grown = trial.outcome else continue
    if found.count(other => other.cost <= grown.cost) >= wanted or not allows(grown) { continue }
    found.push(grown)
    last_added = opening.added
  }

  found
}
