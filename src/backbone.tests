import random

fn at(time: Duration) -> MonotonicTime { Clock.monotonic() + time }

const cities: List<Text> = ["A", "B", "C", "D", "E", "F"]
const mean_length = 20s

type Policy = reserves | every_detour | no_detours

fn mesh(circuits: Int) -> Topology {
  var text = ""
  for i, one in cities {
    for other in cities[..i] { text.add("{one} {other} {circuits}\n") }
  }

  topology.parse(text)
}

fn exponential(edit rng: random.Rng, mean: Duration) -> Duration {
  seconds = -(1.0 - rng.float()).ln() * mean.float_seconds()
  Duration.from_float_seconds(seconds) else panic("the logarithm is finite")
}

// Offers `load` erlangs to each of fifteen links of 30 circuits, for ten minutes, and returns how
// many pairs in a thousand were turned away. Every policy sees the same calls.
fn losses(policy: Policy, load: Int) -> Int {
  var network = new(mesh(30), at(0s)), rng = random.new(load)
  var endings = Heap<(Duration, SessionId)>(), time = 0s, next_update = 10s, offered = 0, lost = 0
  while time < 10m {
    time += exponential(edit rng, mean_length / (15 * load))
    pair = rng.sample(cities, 2)
    length = exponential(edit rng, mean_length)
    while endings.peek() is some((end, session)) and end <= time {
      network.release(session, at(end))
      _ = endings.pop((a, b) => a < b)
    }

    // Reserves that are never worked out stay at zero.
    if policy is :reserves and time >= next_update {
      network.update_reserves(at(time))
      next_update += 10s
    }

    offered += 1
    own_link = network.topology.link_between(pair[0], pair[1]) else panic("the mesh is full")
    may_try = policy is not :no_detours or network.circuits.link(own_link).free() > 0
    if may_try and network.connect(pair[0], pair[1], at(time)) is :carried(session, _) {
      endings.push((time + length, session), (a, b) => a < b)
    } else {
      lost += 1
    }
  }

  lost * 1000 / offered
}

test "under a light load, reserves leave detours free to save nearly every call" {
  expect losses(:no_detours, 22) > 10
  expect losses(:reserves, 22) <= 1
}

test "near capacity, reserves carry more than either extreme" {
  with_reserves = losses(:reserves, 24)
  expect 2 * with_reserves < losses(:no_detours, 24)
  expect 2 * with_reserves < losses(:every_detour, 24)
}

// The few detours that are granted before the first measurements cost a little.
test "in overload, free detours carry far less, and reserves prevent that" {
  load = each(30, 36)
  without_detours = losses(:no_detours, load)
  expect losses(:every_detour, load) > without_detours + 100
  expect losses(:reserves, load) <= without_detours + 5
}

test "a detour is timed for its own cities' link, and not for the links that it crosses" {
  var network = new(topology.parse("A B 1\nA C 1\nC B 1"), at(0s))
  expect network.connect("A", "B", at(0s)) is :carried(1, :direct(_))
  expect network.connect("A", "B", at(0s)) is :carried(2, :detour(_))
  network.release(1, at(2s))
  network.release(2, at(8s))
  expect network.connect("A", "C", at(8s)) is :carried(3, :direct(_))
  expect network.connect("C", "C", at(8s)) is :carried(4, :local)
  network.update_reserves(at(10s))

  // C to B has had no session of its own, so it uses the mean of the three that held circuits.
  expect [0, 1, 2].map(id => network.traffic.estimate(id).mean_length) == [5s, 2s, 4s]
}
