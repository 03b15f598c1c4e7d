import ./generated
import ./model

test "each child who needs a ride is in one party, with just their siblings" (seed: Int, size: u8) {
  everyone = generated.of_any_kind(seed, Int(size % 10))
  morning = each(everyone, generated.with_some_off(everyone, seed))
  var expected = List<Party>()
  for who, child in morning.house.children {
    if not child.is_off { expected.push_unique(model.party_of(morning, who)) }
  }

  expect parties_going(morning.house) == expected
}
