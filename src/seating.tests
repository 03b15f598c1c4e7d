import random
import ./generated
import ./household { Child }
import ./model
import ./orderings { order }
import ./samples { along_a_road, child }

fn seated(car_seats: [Str], needs: [Str], letters: Str) -> List<Size>? {
  morning = along_a_road(needs.map(kind => Child { ..child("", 1), seat_kind: kind }))
  seats(morning.house, samples.car("", car_seats), order(letters))
}

test "the only booster is kept for the child who needs it" {
  expect seated(["booster belt", "belt"], ["belt", "booster"], "ABab") == [1, 0, 1, 0]
}

test "a seat is used again once it's free" {
  expect seated(["booster"], ["booster", "booster"], "AaBb") == [0, 0, 0, 0]
  expect seated(["booster", "belt"], ["booster", "booster"], "ABab") is none
  expect seated([], ["belt"], "Aa") is none
}

test "nobody changes seats on the way" {
  // There are always enough seats, but the first child would have to move.
  expect seated(["booster belt", "toddler belt"], ["belt", "booster", "toddler"], "ABbCca") is none
}

test "a clash on the last of many trips is found without trying every earlier choice" {
  morning = along_a_road(List.filled_by(63, who => Child {
    ..child("", 1),
    seat_kind: match who {
      61 => "booster"
      62 => "toddler"
      else => "belt"
    },
  }))

  var steps = List<Event>()
  for who in 0..60 {
    steps.extend([Event { child: who, action: :pick_up }, Event { child: who, action: :drop_off }])
  }

  steps.extend(order("ABbCca").map(event => Event { ..event, child: event.child + 60 }))
  expect seats(morning.house, samples.car("", ["booster belt", "toddler belt"]), steps) is none
}

test "a full minibus is seated, or found to be too full, without trying every way" {
  kinds = ["toddler booster belt", "booster belt", "toddler booster", "belt"]
  bus = List.filled_by(24, seat => kinds[seat % 4])
  everyone = "ABCDEFGHIJKLMNOPQRSTUVWXabcdefghijklmnopqrstuvwx"
  needs = List.filled_by(24, who => if who < 12 { "belt" } else { "toddler" })
  expect seated(bus, needs, everyone) is not none

  // Eighteen seats suit a toddler or a booster, and nineteen children need one.
  too_many = List.filled_by(24, who => if who < 5 {
    "belt"
  } else if who < 14 {
    "booster"
  } else {
    "toddler"
  })

  expect seated(bus, too_many, everyone) is none
}

test "seats are found whenever there are any, and suit everyone" (seed: Int) {
  var rng = random.new(seed), morning = generated.at_random(seed, 4)
  kinds = ["belt", "booster belt", "toddler belt", "toddler booster"]
  morning.house.cars[0] = samples.car("", List.filled_by(3, _ => kinds[rng.below(4)]))
  steps = orderings.shuffled_order(seed, 4)

  found = seats(morning.house, morning.house.cars[0], steps)
  expect (found is not none) == model.can_be_seated(morning, 0, steps)

  chosen = found else return
  var seat_of: List<Size> = List.filled(4, 0)
  for at, event in steps { seat_of[event.child] = chosen[at] }
  expect chosen == steps.map(event => seat_of[event.child])
  expect model.is_seated(morning, 0, steps, seat_of)
}
