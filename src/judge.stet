// Tells the search which routes can keep the limits on time at home with no adult.
import ./minding { Errands, Patience }
import ./morning { Morning }
import ./route { Route }

// Whether the limits on time alone count. A judge that ignores them allows every route.
pub type Mode = ignoring_limits | within_limits

// Many orders of stops have the adults out at the same times, so the answers are remembered.
pub type Judge { pub readonly mode: Mode, patience: Patience, answers: Map<Question, Bool> = Map() }

data Question { drivers: List<Errands>, staying_limit: Int }

// They're forgotten at this many, which keeps a long search's memory small.
const most_answers = 100_000

// This takes a few seconds, and a small household seldom needs it all.
const patience_when_hasty = Patience { left: 3_000_000_000 }

// It takes as long as it needs to find a route's times.
pub fn Judge.careful(mode: Mode) -> Judge { Judge { mode, patience: Patience.endless() } }

// Once its patience has run out, it may turn down a route that's hard to time.
pub fn Judge.hasty(mode: Mode) -> Judge { Judge { mode, patience: patience_when_hasty } }

// Says whether the route can be timed beside the others. A child who's not on a route, not
// `staying` and not off is taken to have no limit, since their ride may be planned later.
pub fn Judge.allows(
  edit self,
  morning: Morning,
  route: Route,
  others: [Route],
  staying: [Size],
) -> Bool {
  if @mode is :ignoring_limits { return true }

  var drivers = others.map(other => Errands.of(morning, other, other.leeway(morning)))
  drivers.push(Errands.of(morning, route, route.leeway(morning)))
  staying_limit = minding.limit_of_staying(morning.house, staying)
  @answer(morning, Question { drivers, staying_limit })
}

// Says whether the route could be timed if there were no other, and only its riders' limits
// counted.
pub fn Judge.allows_by_itself(edit self, morning: Morning, route: Route) -> Bool {
  if @mode is :ignoring_limits { return true }

  errands = Errands.of(morning, route, route.leeway(morning))
  @answer(morning, Question { drivers: [errands], staying_limit: minding.no_limit })
}

fn Judge.answer(edit self, morning: Morning, take question: Question) -> Bool {
  if @answers.get(question) is some(known) { return known }

  if @answers.size == most_answers { @answers.clear() }
  answer =
    minding.can_keep_limits(morning.house, question.drivers, question.staying_limit, edit @patience)
  @answers[question] = answer
  answer
}
