fn at(time: Duration) -> MonotonicTime { Clock.monotonic() + time }

fn pair(number: Int) -> Pair { Pair(("ann", "A"), ("bob{number}", "B")) }

test "a burst of pairs is forgotten as other calls come, even behind one that keeps trying" {
  var redials = new()
  for number in 0..=100 { redials.record(pair(number), :redial(none), at(0s)) }
  for second in 1..60 { redials.record(pair(0), :redial(none), at(second * 1s)) }
  expect redials.turned_away.keys() == [pair(0)] and redials.oldest_first.size() == 1
}

test "only the latest 100,000 pairs are remembered" {
  set_time_limit(120s)
  var redials = new()
  for number in 0..=100_000 { redials.record(pair(number), :redial(none), at(0s)) }
  expect redials.turned_away.size() == 100_000 and redials.oldest_first.size() == 100_000
  expect redials.attempt(pair(0), at(1s)) == :first
  expect redials.attempt(pair(1), at(1s)) == :redial(none)
}
