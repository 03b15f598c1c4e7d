import ./model
import ./samples { along_a_road, as_siblings, child }

fn three() -> Household {
  along_a_road([child("Mia", 1), child("Zoë", 2), child("Kai", 3)]).house
}

fn who_is_off(names: [Text]) -> List<Bool> { mark(three(), names).children.map(one => one.is_off) }

expect who_is_off([]) == [false, false, false]
expect who_is_off(["kai", "ZOË", "Kai"]) == [false, true, true]
expect mark(three(), ["Mia", "noah", "Ivy"]) fails NotAChild { name: "noah" }

test "only a child's whole name will do" {
  expect mark(three(), [each("Ann", "Home", "Mi", "Mia,Kai", "")]) fails NotAChild { .. }
}

test "the rest of a group stay together, whichever of them is off" {
  var morning = as_siblings(three().children)
  (off, rest) = each((0, [1, 2]), (1, [0, 2]), (2, [0, 1]))
  morning.house = mark(morning.house, [morning.house.children[off].name])
  expect model.party_of(morning, off) == [off] and model.party_of(morning, rest[0]) == rest
}
