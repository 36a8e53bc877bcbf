// Remembers the pairs that were turned away a moment ago, to tell a redial from new demand. What's
// remembered belongs to the pair, so it outlasts its callers' other calls and their connections.
import shared_state { KeyQueue, Table, Visitor }
import ./refusals { Attempt }

// A pair that asks again this soon after being turned away is redialing.
const redial_time = 10s

// A few callers can make very many pairs, so beyond this the oldest are forgotten early.
const max_pairs = 100_000

// Each caller's name and city, in order, so it doesn't matter which of them rings. They're joined
// to save memory, with spaces, which no name has.
pub type Pair { key: Text }

pub fn Pair.new(one: (Str, Str), other: (Str, Str)) -> Pair {
  (first, second) = if one < other { (one, other) } else { (other, one) }
  Pair { key: "{first.0} {first.1} {second.0} {second.1}" }
}

data Failure { at: MonotonicTime, next: Attempt }

pub type Redials {
  turned_away: Table<Pair, Failure> = Table(),
  oldest_first: KeyQueue<Pair> = KeyQueue(),
}

pub fn new() -> Redials { Redials {} }

pub fn Redials.visit_tables(edit self, edit visitor: Visitor) {
  @turned_away.visit(edit visitor)
  @oldest_first.visit(edit visitor)
}

pub fn Redials.attempt(self, pair: Pair, now: MonotonicTime) -> Attempt {
  failure = @turned_away.get(pair) else return :first
  if now - failure.at < redial_time { failure.next } else { :first }
}

// Call this after each of a pair's tries, with what the next one would be.
pub fn Redials.record(edit self, pair: Pair, next: Attempt, now: MonotonicTime) {
  @forget(pair)
  if next is :redial(_) {
    @turned_away.put(pair, Failure { at: now, next })
    @oldest_first.push_back(pair)
  }

  // Two may go for each one that comes, so a burst is cleared without holding up any one call.
  for _ in 0..2 {
    oldest = @oldest_first.first() else return
    if @attempt(oldest, now) is :first or @turned_away.size() > max_pairs { @forget(oldest) }
  }
}

fn Redials.forget(edit self, pair: Pair) {
  @turned_away.remove(pair)
  @oldest_first.remove(pair)
}
