fn at(time: Duration) -> MonotonicTime { Clock.monotonic() + time }

fn pair(number: Int) -> Pair { Pair(("ann", "A"), ("bob{number}", "B")) }

test "a burst of pairs is forgotten as other calls come, even behind one that keeps trying" {
  var redials = new()
  for number in 0..=100 { redials.record(pair(number), :redial(none), at(0s)) }
  for second in 1..60 { redials.record(pair(0), :redial(none), at(second * 1s)) }
  expect redials.turned_away.keys() == [pair(0)] and redials.oldest_first.size() == 1
}
