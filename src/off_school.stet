// Marks the children who are off school today. They stay in the household, since one who's at home
// all morning still has their limit on time there with no adult.
import unicode
import ./household { Child, Household }

pub data NotAChild { name: Text }

// Each child who's named is off, and leaves their party for one of their own.
pub fn mark(house: Household, names: [Text]) -> Household {
  keys = house.children.map(child => unicode.name_key(child.name))
  if names.first_where(name => not keys.has(unicode.name_key(name))) is some(name) {
    fail NotAChild { name }
  }

  off = names.map(name => unicode.name_key(name))
  unused_party = 1 + (house.children.map(child => child.party).max() else 0)
  var children = List<Child>()
  for who, child in house.children {
    is_off = off.has(keys[who])
    children.push(Child {
      ..child,
      is_off,
      party: if is_off { unused_party + who } else { child.party },
    })
  }

  Household { ..house, children }
}
