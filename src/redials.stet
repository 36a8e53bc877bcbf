// Remembers the pairs that were turned away a moment ago, to tell a redial from new demand. What's
// remembered belongs to the pair, so it outlasts its callers' other calls and their connections.
import shared_state { KeyQueue, Table, Visitor }
import ./refusals { Attempt }

// A pair that asks again this soon after being turned away is redialing.
const redial_time = 10s

// Each caller's name and city, in order, so it doesn't matter which of them rings.
pub type Pair { first: (Text, Text), second: (Text, Text) }

pub fn Pair.new(take one: (Text, Text), take other: (Text, Text)) -> Pair {
  if one < other { Pair { first: one, second: other } } else { Pair { first: other, second: one } }
}

data Failure { at: MonotonicTime, next: Attempt }

pub type Redials {
  turned_away: Table<Pair, Failure> = Table(),
  oldest_first: KeyQueue<Pair> = KeyQueue(),
}

pub fn new() -> Redials { Redials {} }

pub fn Redials.visit_tables(edit self, edit visitor: Visitor) {
  @turned_away.visit(edit visitor)
  @oldest_first.visit(edit visitor)
}

pub fn Redials.attempt(self, pair: Pair, now: MonotonicTime) -> Attempt {
  failure = @turned_away.get(pair) else return :first
  if now - failure.at < redial_time { failure.next } else { :first }
}

// Call this after each of a pair's tries, with what the next one would be.
pub fn Redials.record(edit self, pair: Pair, next: Attempt, now: MonotonicTime) {
  @forget(pair)
  if next is :redial(_) {
    @turned_away.put(pair, Failure { at: now, next })
    @oldest_first.push_back(pair)
  }

  // Two may go for each one that comes, so a burst is cleared without holding up any one call.
  for _ in 0..2 {
    if @oldest_first.first() is some(oldest) and @attempt(oldest, now) is :first { @forget(oldest) }
  }
}

fn Redials.forget(edit self, pair: Pair) {
  @turned_away.remove(pair)
  @oldest_first.remove(pair)
}
