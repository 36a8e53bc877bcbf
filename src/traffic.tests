fn at(time: Duration) -> MonotonicTime { Clock.monotonic() + time }

test "arrivals count whether or not they're carried, and sessions count before they end" {
  var traffic = new(2, at(0s))
  for _ in 0..5 { traffic.arrive(0) }
  traffic.start(1, 0, at(0s))
  traffic.start(2, 0, at(2s))
  traffic.end(1, at(4s))
  expect traffic.estimate(0).load() == 0.0

  traffic.close_period(at(10s), 5m)
  expect traffic.estimate(0) == Estimate { arrivals_per_second: 0.5, mean_length: 6s }
  expect traffic.estimate(0).load() == 3.0
  expect traffic.estimate(1).load() == 0.0
}

test "a link with no sessions of its own borrows the backbone's mean length" {
  var traffic = new(2, at(0s))
  traffic.start(1, none, at(0s))
  traffic.start(2, 0, at(8s))
  traffic.arrive(1)
  traffic.close_period(at(10s), 5m)
  expect traffic.estimate(0).mean_length == 2s
  expect traffic.estimate(1) == Estimate { arrivals_per_second: 0.1, mean_length: 6s }
  expect traffic.refusal_length(0) == 2s and traffic.refusal_length(none) == 6s
}

test "a period is forgotten once thirty more have closed" {
  var traffic = new(1, at(0s))
  traffic.arrive(0)
  traffic.start(1, 0, at(0s))
  for period in 1..=30 { traffic.close_period(at(period * 1s), 5m) }
  expect traffic.estimate(0).load().to_fixed(6) == "1.000000"

  // The session goes on, but nobody else is asking for the link.
  traffic.close_period(at(31s), 5m)
  expect traffic.estimate(0) == Estimate { arrivals_per_second: 0.0, mean_length: 30s }
}

test "nothing is estimated before any time has passed" {
  var traffic = new(1, at(0s))
  traffic.arrive(0)
  traffic.close_period(at(0s), 5m)
  expect traffic.estimate(0) == Estimate {}
}

test "sessions that started before the window count when they end" {
  var traffic = new(1, at(0s))
  for session in 0..100 { traffic.start(session, 0, at(0s)) }
  for period in 1..=30 { traffic.close_period(at(period * 1s), 5m) }
  for session in 0..100 { traffic.end(session, at(31s)) }
  traffic.close_period(at(31s), 5m)
  expect traffic.estimate(0).mean_length == 30s and traffic.refusal_length(none) == 30s
}

test "an added link is measured from then on, without the sessions that were under way" {
  var traffic = new(1, at(0s))
  traffic.start(1, none, at(0s))
  traffic.close_period(at(10s), 5m)
  traffic.add_link(1, at(15s))
  traffic.arrive(1)
  traffic.start(2, 1, at(16s))
  traffic.end(1, at(18s))
  expect traffic.estimate(1) == Estimate {} and traffic.recent(1) == Estimate {}
  expect traffic.refusal_length(1) == 10s

  traffic.close_period(at(20s), 5m)
  expect traffic.estimate(1) == Estimate { arrivals_per_second: 0.2, mean_length: 4s }
  expect traffic.refusal_length(1) == 4s
}

test "an added link borrows the same mean length as any other, however new it is" {
  var traffic = new(1, at(0s))
  traffic.start(1, none, at(0s))
  for period in 1..=4 { traffic.close_period(at(period * 10s), 5m) }
  traffic.add_link(1, at(each(45s, 50s)))
  traffic.close_period(at(50s), 5m)
  expect traffic.estimate(1).mean_length == 50s and traffic.recent(1).mean_length == 30s
  expect traffic.estimate(1) == traffic.estimate(0) and traffic.recent(1) == traffic.recent(0)
}
