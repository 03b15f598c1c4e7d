import ./generated
import ./household { Child }
import ./orderings { every_order, order }
import ./samples { along_a_road, as_siblings, child }

test "siblings share part of the way, and get in together" {
  same_home = as_siblings([child("Mia", 1), child("Leo", 2)]).house
  expect split_parties(same_home, order(each("ABab", "BAab", "ABba"))) == []
  expect split_parties(same_home, order("AaBb")) == [0]

  // Leo starts at Mia's school, so they'd never be driven anywhere together.
  in_turn = as_siblings([child("Mia", 1), Child { ..child("Leo", 2), from: 1 }]).house
  expect split_parties(in_turn, order("ABab")) == [0]

  var with_friend = along_a_road([child("Mia", 1), child("Leo", 1), child("Kai", 2)])
  samples.make_siblings(edit with_friend, 0, 1)
  expect split_parties(with_friend.house, order("ACBcab")) == []
  expect split_parties(with_friend.house, order(each("ACcBab", "ABCacb"))) == [0]
}

test "no shortcut rules out an order that keeps siblings together" (seed: Int) {
  var morning = generated.at_random(seed, 3)
  samples.make_siblings(edit morning, 0, each(1, 2))
  house = morning.house
  for run in every_order(3) {
    if not split_parties(house, run).is_empty() { continue }

    for at, event in run {
      rest = run.filter(other => other.child != event.child)
      (first, last) = legs_for(house, rest, event)
      expect first <= run[..at].count(other => other.child != event.child) <= last

      for later in at..run.size {
        next = run[later]
        expect not has_missed_stop(house, run[..at], next)
        if share_a_visit(house, event, next) {
          expect run[at..later].all(between => between.place(house) == event.place(house))
        }

        if travel_together(house, event.child, next.child) and event.action is :drop_off {
          expect not stays_ahead(house, next, event, any_order: true)
        }
      }
    }
  }
}
