// Marks the children who are off school today. They stay in the household, since one who's at home
// all morning still has their limit on time there with no adult.
import unicode
import ./household { Child, Household }

pub data NotAChild { name: Text }

spec fn is_named(child: Child, names: [Text]) -> Bool {
  any name in names { unicode.name_key(name) == unicode.name_key(child.name) }
}

// Just those who are named are off, the rest of each group still travel together, and nothing else
// has changed.
pub spec fn is_marked(today: Household, usual: Household, names: [Text]) -> Bool {
  identical(today, Household { ..usual, children: today.children })
    and today.children.size == usual.children.size
    and every who, child in today.children {
      was = usual.children[who]
      child == Child { ..was, is_off: is_named(was, names), party: child.party }
    }
    and every a, first in today.children {
      every b, second in today.children {
        were_together = usual.children[a].party == usual.children[b].party
        (first.party == second.party)
          == (a == b or (were_together and not first.is_off and not second.is_off))
      }
    }
}

// Each child who's named is off, and leaves their party for one of their own.
pub fn mark(house: Household, names: [Text]) -> Household {
  claim if succeeds { is_marked(result, house, names) }
  claim succeeds == every name in names {
    any child in house.children { unicode.name_key(child.name) == unicode.name_key(name) }
  }

  keys = house.children.map(child => unicode.name_key(child.name))
  if names.first_where(name => not keys.has(unicode.name_key(name))) is some(name) {
    fail NotAChild { name }
  }

  off = names.map(name => unicode.name_key(name))
  unused_party = 1 + (house.children.map(child => child.party).max() else 0)
  var children = List<Child>()
  for who, child in house.children {
    is_off = off.has(keys[who])
    children.push(Child {
      ..child,
      is_off,
      party: if is_off { unused_party + who } else { child.party },
    })
  }

  Household { ..house, children }
}
