// Orders in which children could get in and out: spelled out, drawn at random, or all of them.
import random
import ./events { Event }

// Reads events such as "AaBb", where A picks up the first child and a drops them off.
pub fn order(letters: Str) -> List<Event> {
  letters.bytes.map(letter => Event {
    child: Int(letter.lower_ascii() - 'a'),
    action: if letter < 'a' { :pick_up } else { :drop_off },
  })
}

// The first few children's events, in any order that picks each up first.
pub fn shuffled_order(seed: Int, child_count: Size) -> List<Event> {
  var rng = random.new(seed), turns = List.filled_by(2 * child_count, turn => turn / 2)
  rng.shuffle(edit turns)
  List.filled_by(turns.size, turn => Event {
    child: turns[turn],
    action: if turns[..turn].has(turns[turn]) { :drop_off } else { :pick_up },
  })
}

// Every order of the first few children's events that picks each up first.
pub fn every_order(child_count: Size) -> List<List<Event>> {
  var orders: List<List<Event>> = [[]]
  for who in 0..child_count { orders = orders.flat_map(rest => ways_to_add(rest, who)) }
  orders
}

// Every way to put one more child's events among these.
pub fn ways_to_add(events: [Event], who: Size) -> List<List<Event>> {
  var ways = List<List<Event>>()
  for on in 0..=events.size {
    for off in on..=events.size {
      var way = copy events
      way.insert(off, Event { child: who, action: :drop_off })
      way.insert(on, Event { child: who, action: :pick_up })
      ways.push(way)
    }
  }

  ways
}
