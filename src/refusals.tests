fn at(time: Duration) -> MonotonicTime { Clock.monotonic() + time }

// Refuses a ten-second detour over links 0 and 1, which have these numbers of free circuits.
fn Refusals.refuse(edit self, free: [Int; 2], time: Duration) {
  first = Leg { link: 0, free: free[0], reserve: 3, price: 0.6 }
  legs = [first, Leg { ..first, link: 1, free: free[1] }]
  _ = @record(Refusal { at: at(time), cities: ["A", "B", "C"], legs }, 10s)
}

fn Refusals.fates(self, id: RefusalId) -> [Fate; 2] {
  [first, second] = @get(id).legs
  [first.fate, second.fate]
}

test "a refusal protects the direct session that needed its circuit, on each link" {
  var log = new()
  log.refuse([2, 1], 0s)
  log.circuit_taken(0, 1, :protected(7), at(1s))  // This one would have fitted anyway.
  expect log.fates(1) == [:marked(at(10s)), :marked(at(10s))]

  log.circuit_taken(0, 0, :protected(8), at(2s))
  log.circuit_taken(1, 0, :protected(9), at(3s))
  log.circuit_taken(0, 0, :protected(10), at(4s))  // This one follows 8, which was counted.
  expect log.fates(1) == [:protected(8), :protected(9)]
  expect log.protected == 2
}

test "a refusal protects nobody once its session would have ended" {
  var log = new()
  log.refuse([1, 1], 0s)
  log.circuit_taken(0, 0, :protected(7), at(10s))
  expect log.protected == 0
}

test "a circuit that goes to another detour protects nobody" {
  var log = new()
  log.refuse([1, 1], 0s)
  log.circuit_taken(0, 0, :unused, at(1s))
  log.circuit_taken(0, 0, :protected(7), at(2s))
  expect log.fates(1)[0] == :unused and log.protected == 0
}

test "refusals can't share a circuit, and the oldest is credited first" {
  var log = new()
  for second in 0..3 { log.refuse([2, 5], second * 1s) }
  log.circuit_taken(0, 1, :protected(7), at(3s))
  log.circuit_taken(0, 0, :protected(8), at(4s))
  expect log.fates(1)[0] == :protected(7) and log.fates(2)[0] == :protected(8)
  expect log.fates(3) == [:unused, :unused]
}

test "a refusal that is no longer kept still counts in the totals" {
  var log = new()
  for _ in 0..100_001 { log.refuse([1, 1], 0s) }
  log.circuit_taken(0, 0, :protected(7), at(1s))
  expect log.count == 100_001 and log.protected == 1
  expect log.oldest_kept() == 2 and log.kept.size() == 100_000
}
