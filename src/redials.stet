// Remembers the pairs that were turned away a moment ago, to tell a redial from new demand. What's
// remembered belongs to the pair, so it outlasts its callers' other calls and their connections.
import shared_state { KeyQueue, Table, Visitor }

// A pair that asks again this soon after being turned away is redialing.
const redial_time = 10s

// Each caller's name and city, in order, so it doesn't matter which of them rings.
pub type Pair { first: (Text, Text), second: (Text, Text) }

pub fn Pair.new(take one: (Text, Text), take other: (Text, Text)) -> Pair {
  if one < other { Pair { first: one, second: other } } else { Pair { first: other, second: one } }
}

pub type Redials {
  turned_away: Table<Pair, MonotonicTime> = Table(),
  oldest_first: KeyQueue<Pair> = KeyQueue(),
}

pub fn new() -> Redials { Redials {} }

pub fn Redials.visit_tables(edit self, edit visitor: Visitor) {
  @turned_away.visit(edit visitor)
  @oldest_first.visit(edit visitor)
}

pub fn Redials.is_redialing(self, pair: Pair, now: MonotonicTime) -> Bool {
  @turned_away.get(pair) is some(at) and now - at < redial_time
}

// Call this after each of a pair's tries.
pub fn Redials.record(edit self, pair: Pair, was_carried: Bool, now: MonotonicTime) {
  @forget(pair)
  if not was_carried {
    @turned_away.put(pair, now)
    @oldest_first.push_back(pair)
  }

  // Two may go for each one that comes, so a burst is cleared without holding up any one call.
  for _ in 0..2 {
    if @oldest_first.first() is some(oldest) and not @is_redialing(oldest, now) { @forget(oldest) }
  }
}

fn Redials.forget(edit self, pair: Pair) {
  @turned_away.remove(pair)
  @oldest_first.remove(pair)
}
