import random

fn at(time: Duration) -> MonotonicTime { Clock.monotonic() + time }

const cities: List<Text> = ["A", "B", "C", "D", "E", "F"]

type Policy = reserves | every_detour | no_detours

fn mesh(circuits: Int) -> Topology {
  var text = ""
  for i, one in cities {
    for other in cities[..i] { text.add("{one} {other} {circuits}\n") }
  }

  topology.parse(text)
}

fn exponential(edit rng: random.Rng, mean: Duration) -> Duration {
  seconds = -(1.0 - rng.float()).ln() * mean.float_seconds()
  Duration.from_float_seconds(seconds) else panic("the logarithm is finite")
}

// Random calls to fifteen links of 30 circuits. The backbone is quiet until `start`.
data Offer {
  load: Int,  // in erlangs, on each link
  mean_length: Duration = 20s,
  start: Duration = 0s,
  counted_from: Duration = 0s,
  stop: Duration = 10m,
}

fn losses(policy: Policy, load: Int) -> Int { losses_under(policy, Offer { load }) }

// Returns how many pairs in a thousand were turned away. Every policy sees the same calls.
fn losses_under(policy: Policy, offer: Offer) -> Int {
  var network = new(mesh(30), at(0s)), rng = random.new(offer.load)
  var endings = Heap<(Duration, SessionId)>(), time = offer.start, next_update = 10s
  var offered = 0, lost = 0
  while next_update <= offer.start {
    network.update_reserves(at(next_update))
    next_update += 10s
  }

  while time < offer.stop {
    time += exponential(edit rng, offer.mean_length / (15 * offer.load))
    pair = rng.sample(cities, 2)
    length = exponential(edit rng, offer.mean_length)
    while endings.peek() is some((end, session)) and end <= time {
      network.release(session, at(end))
      _ = endings.pop((a, b) => a < b)
    }

    // Reserves that are never worked out stay at zero.
    if policy is :reserves and time >= next_update {
      network.update_reserves(at(time))
      next_update += 10s
    }

    is_counted = time >= offer.counted_from
    offered += Int(is_counted)
    own_link = network.topology.link_between(pair[0], pair[1]) else panic("the mesh is full")
    may_try = policy is not :no_detours or network.circuits.link(own_link).free() > 0
    if may_try and network.connect(pair[0], pair[1], at(time)) is :carried(session, _) {
      endings.push((time + length, session), (a, b) => a < b)
    } else {
      lost += Int(is_counted)
    }
  }

  lost * 1000 / offered
}

test "under a light load, reserves leave detours free to save nearly every call" {
  expect losses(:no_detours, 22) > 10
  expect losses(:reserves, 22) <= 1
}

test "near capacity, reserves carry more than either extreme" {
  with_reserves = losses(:reserves, 24)
  expect 2 * with_reserves < losses(:no_detours, 24)
  expect 2 * with_reserves < losses(:every_detour, 24)
}

// The few detours that are granted before the first measurements cost a little.
test "in overload, free detours carry far less, and reserves prevent that" {
  load = each(30, 36)
  without_detours = losses(:no_detours, load)
  expect losses(:every_detour, load) > without_detours + 100
  expect losses(:reserves, load) <= without_detours + 5
}

test "after a quiet window, a surge loses under a fifth in its second and third minutes" {
  surge = Offer { load: 30, mean_length: 10s, start: 5m, counted_from: 6m, stop: 8m }
  expect losses_under(:reserves, surge) < 200
}

test "a steady load near capacity loses under 3% over half an hour" {
  expect losses_under(:reserves, Offer { load: 24, mean_length: 10s, stop: 30m }) < 30
}

test "a detour is timed for its own cities' link, and not for the links that it crosses" {
  var network = new(topology.parse("A B 1\nA C 1\nC B 1"), at(0s))
  expect network.connect("A", "B", at(0s)) is :carried(1, :direct(_))
  expect network.connect("A", "B", at(0s)) is :carried(2, :detour(_))
  network.release(1, at(2s))
  network.release(2, at(8s))
  expect network.connect("A", "C", at(8s)) is :carried(3, :direct(_))
  expect network.connect("C", "C", at(8s)) is :carried(4, :local)
  network.update_reserves(at(10s))

  // C to B has had no session of its own, so it uses the mean of the three that held circuits.
  expect [0, 1, 2].map(id => network.traffic.estimate(id).mean_length) == [5s, 2s, 4s]
}
