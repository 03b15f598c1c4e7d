// Who travels with whom.
import ./household { Household }

// The children who travel as one: a group of siblings, or a child alone.
pub type Party = List<Size>

// A child counts as their own sibling.
pub spec fn are_siblings(house: Household, a: Int, b: Int) -> Bool {
  house.children.get(a) is some(first)
    and house.children.get(b) is some(second)
    and first.party == second.party
}

// The child, and any siblings that they travel with, in the file's order.
pub fn party_of(house: Household, who: Size) -> Party {
  claim every other: Size { result.has(other) == are_siblings(house, who, other) }

  var party = Party()
  for other in 0..house.children.size {
    if travel_together(house, who, other) { party.push(other) }
  }

  party
}

// The parties that need a ride, in the order of their first children.
pub fn parties_going(house: Household) -> List<Party> {
  var found = List<Party>()
  for who, child in house.children {
    if child.is_off { continue }
    party = party_of(house, who)
    if party[0] == who { found.push(party) }
  }

  found
}

pub fn travel_together(house: Household, one: Size, other: Size) -> Bool {
  house.children[one].party == house.children[other].party
}
