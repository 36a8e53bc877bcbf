import random

fn at(time: Duration) -> MonotonicTime { Clock.monotonic() + time }

const cities: List<Text> = ["A", "B", "C", "D", "E", "F"]

type Policy = reserves | every_detour | no_detours

fn mesh(circuits: Int) -> Topology {
  var text = ""
  for i, one in cities {
    for other in cities[..i] { text.add("{one} {other} {circuits}\n") }
  }

  topology.parse(text)
}

fn exponential(edit rng: random.Rng, mean: Duration) -> Duration {
  seconds = -(1.0 - rng.float()).ln() * mean.float_seconds()
  Duration.from_float_seconds(seconds) else panic("the logarithm is finite")
}

// Random calls to fifteen links of 30 circuits. The backbone is quiet until `start`.
data Offer {
  load: Int,  // in erlangs, on each link
  mean_length: Duration = 20s,
  start: Duration = 0s,
  counted_from: Duration = 0s,
  stop: Duration = 10m,
}

fn losses(policy: Policy, load: Int) -> Int { losses_under(policy, Offer { load }) }

// Returns how many pairs in a thousand were turned away. Every policy sees the same calls.
fn losses_under(policy: Policy, offer: Offer) -> Int {
  var network = new(mesh(30), at(0s)), rng = random.new(offer.load)
  var endings = Heap<(Duration, SessionId)>(), time = offer.start, next_update = 10s
  var offered = 0, lost = 0
  while next_update <= offer.start {
    network.update_reserves(at(next_update), 5m)
    next_update += 10s
  }

  while time < offer.stop {
    time += exponential(edit rng, offer.mean_length / (15 * offer.load))
    pair = rng.sample(cities, 2)
    length = exponential(edit rng, offer.mean_length)
    while endings.peek() is some((end, session)) and end <= time {
      network.release(session, at(end))
      _ = endings.pop((a, b) => a < b)
    }

    // Reserves that are never worked out stay at zero.
    if policy is :reserves and time >= next_update {
      network.update_reserves(at(time), 5m)
      next_update += 10s
    }

    is_counted = time >= offer.counted_from
    offered += Int(is_counted)
    own_link = network.topology.link_between(pair[0], pair[1]) else panic("the mesh is full")
    may_try = policy is not :no_detours or network.circuits.link(own_link).free() > 0
    if may_try and network.connect(pair[0], pair[1], at(time)) is :carried(session, _) {
      endings.push((time + length, session), (a, b) => a < b)
    } else {
      lost += Int(is_counted)
    }
  }

  lost * 1000 / offered
}

test "under a light load, reserves leave detours free to save nearly every call" {
  expect losses(:no_detours, 22) > 10
  expect losses(:reserves, 22) <= 1
}

test "near capacity, reserves carry more than either extreme" {
  with_reserves = losses(:reserves, 24)
  expect 2 * with_reserves < losses(:no_detours, 24)
  expect 2 * with_reserves < losses(:every_detour, 24)
}

// The few detours that are granted before the first measurements cost a little.
test "in overload, free detours carry far less, and reserves prevent that" {
  load = each(30, 36)
  without_detours = losses(:no_detours, load)
  expect losses(:every_detour, load) > without_detours + 100
  expect losses(:reserves, load) <= without_detours + 5
}

test "the losses are those in README.md's table" {
  (load, row) =
    each((22, [18, 0, 1]), (24, [36, 41, 12]), (30, [127, 246, 126]), (36, [220, 398, 223]))

  expect [Policy.no_detours, :every_detour, :reserves].map(policy => losses(policy, load)) == row
}

test "after a quiet window, a surge loses under a fifth in its second and third minutes" {
  surge = Offer { load: 30, mean_length: 10s, start: 5m, counted_from: 6m, stop: 8m }
  expect losses_under(:reserves, surge) < 200
}

test "a steady load near capacity loses under 3% over half an hour" {
  expect losses_under(:reserves, Offer { load: 24, mean_length: 10s, stop: 30m }) < 30
}

test "a detour is timed for its own cities' link, and not for the links that it crosses" {
  var network = new(topology.parse("A B 1\nA C 1\nC B 1"), at(0s))
  expect network.connect("A", "B", at(0s)) is :carried(1, :direct(_))
  expect network.connect("A", "B", at(0s)) is :carried(2, :detour(_))
  network.release(1, at(2s))
  network.release(2, at(8s))
  expect network.connect("A", "C", at(8s)) is :carried(3, :direct(_))
  expect network.connect("C", "C", at(8s)) is :carried(4, :local)
  network.update_reserves(at(10s), 5m)

  // C to B has had no session of its own, so it uses the mean of the three that held circuits.
  expect [0, 1, 2].map(id => network.traffic.estimate(id).mean_length) == [5s, 2s, 4s]
}

type Percent = Int where 0 <= it <= 100
type Periods = Int where 0 <= it <= 40

// Offers evenly spaced calls of two seconds between A and B, period by period.
type Feed { network: Backbone, periods: Int = 0, endings: Deque<(Duration, SessionId)> = Deque() }

// Returns the reserve after the last of these periods.
fn Feed.offer(edit self, load: Int, periods: Int) -> Size {
  for _ in 0..periods {
    for call in 0..5 * load {
      time = @periods * 10s + 2s * call / load
      @release_until(time)
      if @network.connect("A", "B", at(time)) is :carried(session, _) {
        @endings.push_back((time + 2s, session))
      }
    }

    @periods += 1
    @release_until(@periods * 10s)
    @network.update_reserves(at(@periods * 10s), 5m)
  }

  @network.circuits.link(0).reserve
}

fn Feed.release_until(edit self, time: Duration) {
  while @endings.first() is some((end, session)) and end <= time {
    @network.release(session, at(end))
    _ = @endings.pop_front()
  }
}

// A surge offers one to two times what the link can carry. A tenth is allowed for the sessions
// that are cut short by the update, and in the lull another tenth for the quiet part of the window.
test "whatever came before, a surge has its reserve in 30 seconds, and keeps it through a lull" (
  size: Percent,
  excess: Percent,
  earlier: Percent,
  earlier_periods: Periods,
) {
  circuits = 2 + size / 10
  load = circuits + circuits * excess / 100
  var feed = Feed { network: new(topology.parse("A B {circuits}"), at(0s)) }
  _ = feed.offer(load * earlier / 100, earlier_periods)

  needed = erlang.reserve(0.9 * F64(load), circuits)
  expect feed.offer(load, 3) >= needed
  for _ in 3..30 { expect feed.offer(load, 1) >= needed }
  for _ in 0..3 {
    expect feed.offer(0, 1) >= erlang.reserve(0.8 * F64(load), circuits)
  }
}

// A model of the measurements, which remembers every call and has no running totals. A to D and B
// to D have no link at first, and A to B is narrow enough to be full of other cities' detours.
const plan: List<(Text, Text, Size)> = [("A", "B", 2), ("A", "C", 5), ("B", "C", 3), ("C", "D", 4)]

// `period` is how many updates there had been.
data Event { period: Int, time: Duration }
data Session { id: SessionId, link: LinkId?, start: Event, end: Event? = none }

data ModelLink { cities: [Text; 2], target: Size, added: Event = Event { period: 0, time: 0s } }

type History {
  network: Backbone,
  window: Duration,
  links: List<ModelLink> =
    plan.map(((one, other, target)) => ModelLink { cities: [one, other], target }),
  time: Duration = 0s,
  updates: List<Duration> = [],
  arrivals: List<(LinkId, Int)> = [],
  sessions: List<Session> = [],
}

fn History.now(self) -> Event { Event { period: @updates.size, time: @time } }

// The latest `periods` that have closed, or as many as have, run from the first to the second.
fn History.latest(self, periods: Int) -> (Event, Event) {
  first = max(@updates.size - periods, 0)
  times = [0s] + @updates
  (
    Event { period: first, time: times[first] },
    Event { period: @updates.size, time: times[@updates.size] },
  )
}

fn History.mean_length_of(self, sessions: [Session], periods: Int) -> Duration? {
  (from, to) = @latest(periods)
  var starts = 0, ends = 0, total = 0s
  for session in sessions {
    end = session.end else @now()
    starts += Int(from.period <= session.start.period < to.period)
    ends += Int(from.period <= end.period < to.period)
    total += max(min(end.time, to.time) - max(session.start.time, from.time), 0s)
  }

  if starts + ends == 0 and total == 0s { none } else { total / max(max(starts, ends), 1) }
}

fn History.is_measured(self, link: LinkId) -> Bool { @links[link].added.period < @updates.size }

fn History.mean_length(self, link: LinkId?, periods: Int) -> Duration {
  has_own = link is some(id) and @is_measured(id)
  own = @sessions.filter(session => has_own and session.link == link)
  whole = @mean_length_of(@sessions, periods) else 0s
  @mean_length_of(own, periods) else (if has_own { min(whole, @window) } else { whole })
}

fn History.load(self, link: LinkId, periods: Int) -> F64 {
  if not @is_measured(link) { return 0.0 }
  (from, to) = @latest(periods)
  arrivals = @arrivals.count(((id, period)) => id == link and from.period <= period < to.period)
  F64(arrivals) / (to.time - max(from.time, @links[link].added.time)).float_seconds()
    * @mean_length(link, periods).float_seconds()
}

fn History.larger_load(self, link: LinkId) -> F64 { max(@load(link, 30), @load(link, 3)) }

fn History.link_between(self, one: Str, other: Str) -> LinkId? {
  @links.find_where(link => link.cities.has(one) and link.cities.has(other))
}

fn History.call(edit self, from: Str, to: Str, attempt: Attempt) {
  link = @link_between(from, to)
  if link is some(id) and attempt is :first { @arrivals.push((id, @updates.size)) }
  match @network.connect(from, to, at(@time), attempt) {
    :carried(id, _) => @sessions.push(Session { id, link, start: @now() })
    :refused(id) => for leg in @network.refusals.get(id).legs {
      circuits = @links[leg.link].target
      expect leg.price == erlang.prices(@larger_load(leg.link), circuits)[circuits - leg.free]
      if leg.fate is :marked(until) { expect until == at(@time + @mean_length(link, 30)) }
    }
    :blocked => {}
  }
}

fn History.end(edit self, position: Int) {
  @network.release(@sessions[position].id, at(@time))
  @sessions[position].end = @now()
}

fn History.update(edit self) {
  @network.update_reserves(at(@time), @window)
  @updates.push(@time)
  @check_links()
}

fn History.resize(edit self, one: Str, other: Str, target: Target) {
  id = @link_between(one, other) else {
    @links.push(ModelLink { cities: [one, other], target, added: @now() })
    @network.add_link(one, other, at(@time))
  }

  @links[id].target = target
  @network.resize(id, target, at(@time))
  @check_links()
}

// The model has nothing to remember of this.
fn History.reroute(edit self, id: LinkId) {
  _ = @network.reroute(id, at(@time))
  @check_links()
}

fn History.check_links(self) {
  for id, link in @links {
    circuits = link.target
    reserve = @network.circuits.link(id).reserve
    expect @network.traffic.estimate(id).load() == @load(id, 30)
    expect @network.traffic.recent(id).load() == @load(id, 3)
    expect reserve == erlang.reserve(@larger_load(id), circuits)
    expect reserve >= erlang.reserve(@load(id, 30), circuits)
  }
}

// Surges and lulls come at random, and periods differ in length, as when an update is late.
// Returns how many detours were refused.
fn check_measurements(seed: u64, has_resizes: Bool = false, has_reroutes: Bool = false) -> Int {
  links = plan.map(((one, other, circuits)) => "{one} {other} {circuits}").join("\n")

  // A window that is short beside the sessions limits more of the mean lengths that links borrow.
  window = [5m, 30s, 5s][Int(seed % 3)]
  var history = History { network: new(topology.parse(links), at(0s)), window }
  var rng = random.new(seed), most_calls = 0
  for _ in 0..45 {
    if rng.below(4) == 0 { most_calls = [0, 0, 1, 4, 6][rng.below(5)] }
    for _ in 0..10 {
      history.time += rng.below(3) * 1s
      if has_resizes and rng.below(20) == 0 {
        pair = rng.sample(cities[..4], 2)
        history.resize(pair[0], pair[1], rng.below(7))
        if has_reroutes {
          for id in 0..history.links.size { history.reroute(id) }
        }
      }

      for _ in 0..rng.below(most_calls + 1) {
        pair = rng.sample(cities[..4], 2)
        history.call(pair[0], pair[1], if rng.below(4) == 0 { :redial(none) } else { :first })
      }

      for position in 0..history.sessions.size {
        if history.sessions[position].end is none and rng.below(12) == 0 { history.end(position) }
      }
    }

    history.time += 1s
    history.update()
  }

  history.network.refusals.count
}

test "reserves and prices follow the larger of the window's load and the last three periods'" (
  seed: u64,
) {
  _ = check_measurements(seed)
}

test "they follow each link's target too, while links are resized and added" (seed: u64) {
  _ = check_measurements(seed, has_resizes: true)
}

test "a session that is moved is measured as if it had stayed" (seed: u64) {
  _ = check_measurements(seed, has_resizes: true, has_reroutes: true)
}

test "the drawn surges lead to refusals" {
  expect check_measurements(each(u64(1), 2, 3), has_resizes: each(false, true)) > 5
}

test "a resize works the link's reserve out again at once, and an update keeps to its target" {
  var network = new(topology.parse("A B 4\nA C 4\nB C 1"), at(0s))
  for _ in 0..3 { _ = network.connect("A", "B", at(1s)) }
  network.update_reserves(at(20s), 5m)
  expect network.circuits.link(0).reserve == 1

  (target, reserve) = each((10_000, 0), (8, 0), (4, 1), (2, 2), (0, 0))
  network.resize(0, Target.of(target) else panic("it's in range"), at(22s))
  expect network.circuits.link(0).reserve == reserve and network.circuits.link(0).busy == 3
  network.update_reserves(at(30s), 5m)
  expect network.circuits.link(0).reserve == reserve
}

test "an added link serves direct sessions and detours once it has a target" {
  var network = new(topology.parse("A B 1\nC D 1"), at(0s))
  expect network.add_link("C", "B", at(1s)) == 2
  expect network.connect("A", "C", at(1s)) == :blocked

  network.resize(2, 2, at(1s))
  expect network.connect("A", "C", at(1s))
    == :carried(1, :detour(Detour { via: "B", first: 0, second: 2 }))
  expect network.connect("B", "C", at(1s)) == :carried(2, :direct(2))
  expect network.connect("B", "D", at(1s)) == :blocked
}

test "a circuit that one move takes and a later one gives back stays marked" {
  var network = new(topology.parse("A B 2\nB C 2\nA C 1\nC D 1"), at(0s))
  expect network.connect("A", "B", at(0s)) == :carried(1, :direct(0))
  expect network.connect("A", "C", at(0s)) == :carried(2, :direct(2))
  expect network.connect("A", "C", at(0s)) is :carried(3, :detour(_))
  for _ in 0..3 { _ = network.connect("C", "D", at(0s)) }
  network.update_reserves(at(10s), 5m)
  network.release(4, at(10s))
  expect network.connect("B", "D", at(10s)) == :refused(1)

  // Session 1 takes B to C's last circuit, and then session 3 leaves that link for its own.
  network.resize(2, 100, at(10s))
  network.resize(0, 0, at(10s))
  expect network.reroute(0, at(10s)) == 2
  expect network.circuits.route(1) is :detour(_) and network.circuits.route(3) == :direct(2)
  expect network.refusals.get(1).legs[0].link == 1
  expect network.refusals.get(1).legs[0].fate == :marked(at(20s))
}
