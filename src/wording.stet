// The phrases and layout that the runs and the comparison both use.
import ./household { Household }
import ./parties

pub fn minutes(count: Int) -> Text { count.with_noun("minute") }

// Names the child, and any siblings that they travel with.
pub fn party_names(house: Household, who: Size) -> Text {
  listed(parties.party_of(house, who).map(member => house.children[member].name))
}

// Joins names as in "Mia, Leo and Kai".
pub fn listed(names: [Text]) -> Text {
  claim every name in names { result.contains(name) }

  if names.size < 2 { return names.join("") }
  "{names[..names.size - 1].join(", ")} and {names[names.size - 1]}"
}

// Puts a blank line between sections, each of which ends its own last line.
pub fn with_blank_lines(sections: [Text]) -> Text {
  claim every section in sections { result.contains(section) }
  claim if sections.size > 0 { result.starts_with(sections[0]) }

  sections.join("\n")
}
