import ./household { Child }
import ./samples { along_a_road, at, child }

fn mia() -> Child { child("Mia", 2) }

fn alone(who: Child) -> Obstacle { obstacle_for(along_a_road([who]), 0) }

fn with_sibling(first: Child, second: Child) -> Obstacle {
  var morning = along_a_road([first, second])
  morning.house.children[1].party = 0
  obstacle_for(morning, 0)
}

test "a child who couldn't go even alone is told why" {
  expect alone(Child { ..mia(), drivers: [] }) == :no_driver
  expect alone(Child { ..mia(), seat_kind: "wheelchair" }) == :no_seat
  expect alone(Child { ..mia(), ride_limit: 21 }) == :too_far(22)
  expect alone(Child { ..mia(), ready_at: at(8, 39) }) == :ready_too_late(22)
  expect alone(Child { ..mia(), gate_opens: at(9, 39), due_by: at(11, 0) }) == :no_driver_free
  expect alone(Child { ..mia(), ready_at: at(8, 38), ride_limit: 22 }) == :crowded_out
}

test "a seat in a car that the child's driver can't drive is no use" {
  var morning = along_a_road([Child { ..mia(), seat_kind: "toddler", drivers: [1] }])
  morning.house.adults[1].cars = [1]
  expect obstacle_for(morning, 0) == :no_seat
}

test "siblings are told what keeps them from going together" {
  toddler = Child { ..mia(), seat_kind: "toddler" }
  expect with_sibling(mia(), Child { ..mia(), ride_limit: 5 }) == :sibling(1)
  expect with_sibling(Child { ..mia(), drivers: [0] }, Child { ..mia(), drivers: [1] })
    == :no_shared_driver
  expect with_sibling(toddler, toddler) == :not_together
  expect with_sibling(toddler, mia()) == :crowded_out
}
