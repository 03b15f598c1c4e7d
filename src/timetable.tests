import ./clock
import ./generated
import ./household { Child }
import ./model
import ./orderings { order }
import ./samples { along_a_road, at, child }

fn shown(children: [Child], letters: Str) -> Text? {
  morning = along_a_road(children)
  found = try times(morning, morning.house.adults[0], order(letters))
  found.map(time => clock.show(time)).join(" ")
}

test "a child is fetched just in time for the gate to open" {
  expect shown([child("Mia", 1)], "Aa") == "07:48 08:00"
}

test "an early drop-off is put off, so that nobody waits in the car for a late gate" {
  leo = Child { ..child("Leo", 2), gate_opens: at(8, 45) }
  expect shown([child("Mia", 1), leo], "ABab") == "08:21 08:21 08:33 08:45"
}

test "a wait that can't be avoided counts toward the limit" {
  mia = Child { ..child("Mia", 1), due_by: at(8, 10) }
  leo = Child { ..child("Leo", 2), gate_opens: at(8, 45), ride_limit: 47 }
  expect shown([mia, leo], "ABab") == "07:58 07:58 08:10 08:45"
  expect shown([mia, Child { ..leo, ride_limit: 46 }], "ABab") is none

  // On a second trip, the waiting is done at home.
  expect shown([mia, leo], "AaBb") == "07:48 08:00 08:23 08:45"
}

test "the driver has to get home in time" {
  late = Child { ..child("Mia", 1), gate_opens: at(9, 48), due_by: at(10, 30) }
  expect shown([late], "Aa") == "09:36 09:48"
  expect shown([Child { ..late, gate_opens: at(9, 49) }], "Aa") is none
}

test "times are found whenever there are any, and keep every rule" (seed: Int, size: u8) {
  count = Int(size % 5)
  morning = generated.at_random(seed, count)
  adult = morning.house.adults[0]
  for shuffle in 0..20 {
    steps = orderings.shuffled_order(shuffle, count)
    found = times(morning, adult, steps)
    expect (found is not none) == model.can_be_timed(morning, 0, steps)

    moments = (found else continue) + [adult.free_from, adult.back_by, 0]
    for b in model.bounds(morning, 0, steps) {
      expect moments[b.later] - moments[b.earlier] <= b.most
    }
  }
}
