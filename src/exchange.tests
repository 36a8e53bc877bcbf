import random
import ./talk

// `links` is the text of a backbone file.
fn exchange_on(links: Str) -> Exchange {
  Exchange { backbone: backbone.new(topology.parse(links), Clock.monotonic()) }
}

// The models name a link by its two cities' letters, in order.
fn link_name(one: Str, other: Str) -> Text {
  if one < other { one + other } else { other + one }
}

fn backbone_file(links: [(Text, Int)]) -> Text {
  links.map(((link, circuits)) => "{link[..1]} {link[1..]} {circuits}").join("\n")
}

fn number(word: Str) -> Int { word.to_int() else panic("not a number: {word}") }

fn name_of(who: Int) -> Name { Name.of("{who}") else panic("digits are a name") }

fn operator() -> Operator {
  key = operators.parse_key("k".repeat(16)) catch _ { panic("it's a key") }
  operators.admit(key, "k".repeat(16)) else panic("it's the key")
}

// Has two callers ask for each other.
fn meet(edit state: Exchange, one: Int, other: Int) {
  var tx = Tx.for_test()
  state.call(edit tx, name_of(one), name_of(other))
  state.call(edit tx, name_of(other), name_of(one))
}

// A command that is rejected changes nothing, since its draft is dropped.
fn attempt(edit state: Exchange, command: fn(edit Exchange, edit Tx) fails Rejection) -> Bool {
  var draft = copy state, tx = Tx.for_test()
  command(edit draft, edit tx) catch _ { return false }
  state = draft
  true
}

// Callers are numbered, and these are their cities. There are enough to overload the links.
const callers = 40
const pattern: List<Text> = ["A", "B", "C", "A", "B", "C", "A", "D"]
const homes: List<Text> = List.filled_by(callers, who => pattern[who % pattern.size])
const plan: List<(Text, Int)> = [("AB", 1), ("AC", 2), ("BC", 1), ("CD", 1)]

type Who = Int where 0 <= it < callers
type SmallTarget = Int where 0 <= it <= 3

// A resize or a reroute is of the link between two callers' cities.
type Step =
  | ask(Who, Who)
  | meet(Who, Who)
  | say(Who)
  | hang_up(Who)
  | reattach(Who)
  | measure
  | resize(Who, Who, SmallTarget)
  | reroute(Who, Who)

// What the callers know from the lines that they're sent, and from nothing else.
type Observer {
  targets: Map<Text, Int> = Map.of_pairs(plan),  // The operator knows these.
  asking: Map<Int, Int> = Map(),
  partners: Map<Int, Int> = Map(),
  routes: Map<Int, List<Text>> = Map(),  // Each session's links, under its lower-numbered caller.
  sessions: Map<Int, Int> = Map(),       // The number of each caller's latest session.
  direct_sessions: Map<Int, Text> = Map(),
  refusal_numbers: List<Int> = [],
  moves: Int = 0,
}

fn Observer.busy(self, link: Str) -> Int { @routes.count((_, links) => links.has(link)) }

// `free` and `spare` have the links that had a free circuit before the step, and one beyond the
// reserve.
fn Observer.hear(edit self, who: Int, line: Str, free: [Text], spare: [Text]) {
  words = line.words().list()
  peer = number(words[1])
  if words[0] == "calling" { @asking[who] = peer }
  if words[0] == "calling" or words[0] == "ring" { return }
  if words[0] == "said" {
    expect @partners.get(who) == peer
    return
  }

  expect @asking.swap_remove(who) == peer or words[0] == "ended"
  if words[0] == "ended" {
    if @partners.swap_remove(who) is some(partner) { expect partner == peer }
    _ = @routes.swap_remove(who)
    return
  }

  if words[0] == "connected" {
    @partners[who] = peer
    @sessions[who] = number(words[2])
  }

  if who > peer { return }

  (from, to) = (homes[who], homes[peer])
  own = link_name(from, to)
  detours = ["A", "B", "C", "D"].map(via => [link_name(from, via), link_name(via, to)])
  expect (words.last() == "local") == (from == to)
  expect (words.last() == "direct") == free.has(own)
  match words {
    ["connected", _, _, "local"] => {}
    ["connected", _, session, "direct"] => {
      @routes[who] = [own]
      @direct_sessions[number(session)] = own
    }
    ["connected", _, _, "via", via] => {
      links: List<Text> = [link_name(from, via), link_name(via, to)]
      expect links.all(link => spare.has(link))
      @routes[who] = links
    }
    ["refused", _, id] => {
      expect detours.any(links => links.all(link => free.has(link)))
      expect not detours.any(links => links.all(link => spare.has(link)))
      @refusal_numbers.push(number(id))
    }
    ["blocked", _] => {
      expect not detours.any(links => links.all(link => free.has(link)))
    }
    else => panic("an unknown line: {line}")
  }
}

// Nobody is told of a move, so this works out where each session goes. Returns how many moved.
fn Observer.reroute(edit self, drained: Str, reserves: Map<Text, Int>) -> Int {
  var moved = 0
  for who in @routes.keys().sorted_by(caller => @sessions[caller]) {
    if not @routes[who].has(drained) or @busy(drained) <= @targets[drained] { continue }

    (from, to) = (homes[who], homes[@partners[who]])
    var best = List<Text>(), most_spare = 0
    for via in ["A", "B", "C", "D"] {
      links: List<Text> = [link_name(from, via), link_name(via, to)]
      if not links.all(link => @targets.has(link)) { continue }
      spare = links.map(link => @targets[link] - @busy(link) - reserves[link])
      if min(spare[0], spare[1]) > most_spare {
        best = links
        most_spare = min(spare[0], spare[1])
      }
    }

    own = link_name(from, to)
    if @targets.get(own) is some(target) and @busy(own) < target { best = [own] }
    if best.is_empty() { continue }
    @routes[who] = best
    moved += 1
  }

  moved
}

// The refusals that are pending on a link, oldest first.
fn pending_on(network: Backbone, link: LinkId) -> List<Int> {
  List.filled_by(network.refusals.count, i => i + 1).filter(id => {
    network.refusals.get(id).legs
      .any(leg => leg.link == link and leg.fate is :marked(until) and Clock.monotonic() < until)
  })
}

fn Observer.check_reroute(edit self, edit state: Exchange, one: Name, other: Name) {
  before = copy state.backbone
  links = @targets.keys()
  drained = links.find(link_name(one, other)) else {
    expect state.reroute(operator(), one, other) fails :same_city | :no_such_link
    return
  }

  var reserves = Map<Text, Int>()
  for id, link in links { reserves[link] = before.circuits.link(id).reserve }
  moved = @reroute(links[drained], reserves)
  expect state.reroute(operator(), one, other) == (drained, moved)
  @moves += moved

  after = state.backbone
  for who, route in @routes {
    taken: List<LinkId> = match after.circuits.route(@sessions[who]) {
      :local => []
      :direct(id) => [id]
      :detour(detour) => [detour.first, detour.second]
    }

    expect taken.map(id => links[id]).sorted() == route.sorted()
  }

  expect after.totals == before.totals and after.refusals.count == before.refusals.count
  expect after.refusals.protected == before.refusals.protected
  for id, link in links {
    expect after.circuits.link(id).reserve == reserves[link]
    expect pending_on(after, id)
      == pending_on(before, id).last_items(max(@targets[link] - @busy(link), 0))
  }
}

fn Observer.take_step(edit self, edit state: Exchange, step: Step) {
  var free = List<Text>(), spare = List<Text>(), tx = Tx.for_test()
  was_busy = Map.of(@targets.keys(), link => (link, @busy(link)))
  for id, link in @targets.keys() {
    target = @targets[link]
    if @busy(link) < target { free.push(link) }
    if @busy(link) + state.backbone.circuits.link(id).reserve < target { spare.push(link) }
  }

  var listeners = List<Int>()
  match step {
    :meet(who, peer) => {
      for part in [Step.hang_up(who), :hang_up(peer), :ask(who, peer), :ask(peer, who)] {
        @take_step(edit state, part)
      }
    }
    :ask(who, peer) => {
      if attempt(
        edit state,
        (edit draft, edit t) => draft.call(edit t, name_of(who), name_of(peer)),
      ) {
        @asking[who] = peer
      }
    }
    :say(who) => {
      _ = attempt(edit state, (edit draft, edit t) => draft.say(edit t, name_of(who), "{who}"))
      if @partners.get(who) is some(partner) { listeners.push(partner) }
    }
    :hang_up(who) => {
      _ = attempt(edit state, (edit draft, edit t) => draft.hang_up(edit t, name_of(who)))
      _ = @asking.swap_remove(who)
    }
    :reattach(who) => {
      state.detach(edit tx, name_of(who))
      state.attach(name_of(who), homes[who])
      @hear(who, "ended {@partners.get(who) else who}", free, spare)
    }
    :measure => {
      _ = tasks.sleep(10s)
      state.update_reserves(5m)
    }
    :resize(who, peer, target) => {
      (one, other) = (homes[who], homes[peer])
      was_done =
        attempt(edit state, (edit draft, _) => { _ = draft.resize(operator(), one, other, target) })

      expect was_done == (one != other)
      if was_done { @targets[link_name(one, other)] = target }
    }
    :reroute(who, peer) => @check_reroute(edit state, homes[who], homes[peer])
  }

  var heard_by = List<Int>()
  for who in 0..callers {
    for line in state.take_output(edit tx, name_of(who)).lines() {
      expect not (step is :measure | :resize(_, _, _) | :reroute(_, _))
      if line.starts_with("said") { heard_by.push(who) }
      @hear(who, line, free, spare)
    }
  }

  expect heard_by == listeners
  expect @partners.all((who, partner) => @partners.get(partner) == who)
  for id, link in @targets.keys() {
    shown = state.backbone.circuits.link(id)
    expect shown.busy == @busy(link) and shown.target == @targets[link]
    expect @busy(link) <= max(@targets[link], was_busy.get(link) else 0)
    expect shown.circuits() == max(@targets[link], @busy(link))
  }
}

// Returns how many direct sessions the refusals protected, and how many sessions were moved.
fn check_history(steps: [Step]) -> (Int, Int) {
  var state = exchange_on(backbone_file(plan))
  var observer = Observer {}
  for who, city in homes { state.attach(name_of(who), city) }
  for step in steps { observer.take_step(edit state, step) }

  log = state.backbone.refusals
  expect observer.refusal_numbers == List.filled_by(log.count, i => i + 1)
  var credited = Set<Int>()
  for id in observer.refusal_numbers {
    for leg in log.get(id).legs {
      :protected(session) = leg.fate else continue
      expect observer.direct_sessions.get(session) == observer.targets.keys()[leg.link]
      expect credited.add(session)
    }
  }

  expect log.protected == credited.size
  (credited.size, observer.moves)
}

test "what callers are told keeps every rule" (steps: List<Step>) { _ = check_history(steps) }

// Generated histories are mostly too short to build up a reserve.
test "the rules hold through a long, busy history" {
  var rng = random.new(each(1..=4)), steps = List<Step>()
  (has_resizes, has_reroutes) = each((false, false), (true, false), (true, true))
  for _ in 0..1500 {
    (who, peer) = (rng.below(callers), rng.below(callers))
    if has_resizes and rng.below(20) == 0 { steps.push(:resize(who, peer, rng.below(4))) }
    if has_reroutes and rng.below(10) == 0 {
      steps.extend([:resize(who, peer, rng.below(2)), :reroute(who, peer), :resize(who, peer, 3)])
    }

    steps.push(match rng.below(20) {
      0 => :measure
      1 => :reattach(who)
      2 => :ask(who, peer)
      3 | 4 => :say(who)
      5 => :hang_up(who)
      else => :meet(who, peer)
    })
  }

  (protected, moves) = check_history(steps)
  expect protected > 0 and (moves > 10) == has_reroutes
}

// A model of pairs that keep trying, which remembers every try that was ever made. A run of tries
// is one call, and stands for one session. The model pretends that a refused call was granted if it
// would have fitted, as a phantom. A session that finds its link full with them ousts the oldest.
const dialers = 24
const triangle: List<(Text, Int)> = [("AB", 1), ("AC", 4), ("BC", 3)]
const corners: List<Text> = ["A", "B", "C"]

// `pair` has each caller's number and city, in order. A call is numbered by its first try.
data Try { pair: List<(Int, Text)>, call: Int, at: Duration, was_carried: Bool }

data Phantom { call: Int, refusal: Int, link: LinkId, until: Duration }

fn link_id(one: Str, other: Str) -> LinkId {
  triangle.find_where(((link, _)) => link == link_name(one, other)) else panic("it's a triangle")
}

type Dialing {
  state: Exchange,
  cities: List<Text>,
  time: Duration = 0s,
  tries: List<Try> = [],
  arrivals: Map<Text, Int> = Map(),
  granted_calls: Set<Int> = Set(),
  phantoms: List<Phantom> = [],
  credits: Map<(Int, LinkId), SessionId> = Map(),
}

fn Dialing.new() -> Dialing {
  var state = exchange_on(backbone_file(triangle))
  cities = List.filled_by(dialers, who => corners[who % corners.size])
  for who, city in cities { state.attach(name_of(who), city) }
  Dialing { state, cities }
}

fn Dialing.hang_up(edit self, who: Int) {
  _ = attempt(edit @state, (edit draft, edit tx) => draft.hang_up(edit tx, name_of(who)))
}

fn Dialing.reattach(edit self, who: Int, city: Str) {
  var tx = Tx.for_test()
  @state.detach(edit tx, name_of(who))
  @cities[who] = city
  @state.attach(name_of(who), @cities[who])
}

// Both callers first end any session that they're in.
fn Dialing.dial(edit self, who: Int, peer: Int) {
  if who == peer { return }
  for one in [who, peer] { @hang_up(one) }

  meet(edit @state, who, peer)
  var tx = Tx.for_test()
  _ = @state.take_output(edit tx, name_of(peer))
  told = @state.take_output(edit tx, name_of(who))
  words = (told.lines().last() else panic("the caller is told")).words().list()

  pair = [min(who, peer), max(who, peer)].map(one => (one, @cities[one]))
  call = match @tries.last_where(earlier => earlier.pair == pair) {
    some(latest) if not latest.was_carried and @time - latest.at < 10s => latest.call
    else => @tries.size
  }

  is_redial = call < @tries.size
  @tries.push(Try { pair, call, at: @time, was_carried: words[0] == "connected" })
  (from, to) = (@cities[who], @cities[peer])
  if from == to { return }
  if not is_redial { @arrivals.increment(link_name(from, to)) }

  own = link_id(from, to)
  others = [0, 1, 2].filter(link => link != own)
  match words {
    ["connected", _, session, "direct"] => {
      if @oust(own) is some(phantom) { @credits[(phantom.refusal, own)] = number(session) }
    }
    ["connected", _, _, "via", _] => {
      // A call never needs two circuits of one link.
      @phantoms.retain(phantom => phantom.call != call)
      for link in others { _ = @oust(link) }
    }
    ["refused", _, id] => {
      expect (@state.backbone.refusals.get(number(id)).attempt is :redial(_)) == is_redial
      if others.all(link => @room(link) > 0) and @granted_calls.add(call) {
        until = @time + @state.backbone.traffic.estimate(own).mean_length
        for link in others {
          @phantoms.push(Phantom { call, refusal: number(id), link, until })
        }
      }
    }
    else => {}
  }
}

fn Dialing.room(self, link: LinkId) -> Int {
  @state.backbone.circuits.link(link).free()
    - @phantoms.count(phantom => phantom.link == link and phantom.until > @time)
}

fn Dialing.oust(edit self, link: LinkId) -> Phantom? {
  if @room(link) >= 0 { return none }
  oldest = @phantoms.find_where(phantom => phantom.link == link and phantom.until > @time)
  @phantoms.remove(oldest else panic("only a phantom can overfill a link"))
}

fn Dialing.wait(edit self, time: Duration) {
  _ = tasks.sleep(time)
  @time += time
}

// The window has to reach back to the start.
fn Dialing.measure(edit self) {
  @wait(1s)
  @state.update_reserves(5m)
  for id, (link, _) in triangle {
    measured = @state.backbone.traffic.estimate(id).arrivals_per_second * @time.float_seconds()
    expect measured.round() == F64(@arrivals.get(link) else 0)
  }
}

// Returns how many sessions were credited.
fn check_dialing(seed: u64) -> Int {
  var rng = random.new(seed), model = Dialing()
  for _ in 0..traffic.periods_per_window {
    for _ in 0..30 {
      who = rng.below(dialers)
      match rng.below(20) {
        0 => model.reattach(who, model.cities[who])
        1 => model.reattach(who, corners[rng.below(corners.size)])
        2 | 3 => model.wait(rng.below(4) * 1s)
        4 => model.hang_up(who)
        5..=14 => model.dial(who, rng.below(dialers))
        else => {
          recent = model.tries.filter(earlier => not earlier.was_carried)
          again = rng.choice(recent.last_items(4)) else continue
          side = rng.below(2)
          model.dial(again.pair[side].0, again.pair[1 - side].0)
        }
      }
    }

    model.measure()
  }

  log = model.state.backbone.refusals
  var credits = Map<(Int, LinkId), SessionId>()
  for id in 1..=log.count {
    for leg in log.get(id).legs {
      if leg.fate is :protected(session) { credits[(id, leg.link)] = session }
    }
  }

  expect credits == model.credits and log.protected == credits.size
  credits.size
}

test "a run of tries is one arrival, and is credited as one session" (seed: u64) {
  _ = check_dialing(seed)
}

test "the drawn tries lead to credits" { expect check_dialing(each(u64(2), 3, 8)) > 5 }

// Every table has at least 1,000 rows. Each spoke's link keeps its one circuit, so a pair from two
// spokes is refused. Each link to the rim carries a session.
fn large_exchange() -> Exchange {
  var state = exchange_on(List.filled_by(2000, i => "hub spoke{i} 1\nhub rim{i} 1\n").join(""))
  var tx = Tx.for_test()
  for i in 0..2000 {
    for at, city in ["spoke{i}", "hub", "spoke{i}", "hub", "rim{i}", "hub"] {
      state.attach(name_of(6 * i + at), city)
    }

    for at in 0..6 by 2 { meet(edit state, 6 * i + at, 6 * i + at + 1) }
  }

  _ = tasks.sleep(10s)
  state.update_reserves(5m)
  for i in 0..2000 { state.hang_up(edit tx, name_of(6 * i)) }
  for i in 0..2000 by 2 { meet(edit state, 6 * i, 6 * i + 6) }
  expect state.backbone.refusals.count == 1000
  state
}

// A table that `visit_tables` leaves out would be copied whole by every change.
test "a change takes little memory, however much the relay holds"
    with Shared = shared_state.new(large_exchange(), Exchange.visit_tables) {
  tasks.isolated(limits: tasks.Limits { memory: 32 << 10 }, () => {
    shared_state.change(Shared, (state, _) => meet(edit state, 0, 1))
    shared_state.change(Shared, (state, _) => meet(edit state, 6, 12))
  })
}

fn longest_name(who: Int) -> Name { Name.of(who.zero_pad(32)) else panic("digits are a name") }

// Every circuit of link 0, which is as large as a link may be, is marked for a refusal.
fn fully_marked_exchange() -> Exchange {
  (a, b, c) = (longest_name(0), longest_name(1), longest_name(2))
  var network = backbone.new(topology.parse("{a} {b} 1\n{b} {c} 10000"), Clock.monotonic())
  for _ in 0..30_000 { _ = network.connect(a, b, Clock.monotonic()) }
  _ = tasks.sleep(10s)

  now = Clock.monotonic()
  network.update_reserves(now, 5m)
  network.release(1, now)
  network.resize(0, 10_000, now)
  for _ in 0..10_000 { _ = network.connect(a, c, now) }
  expect network.refusals.mark_count(0) == 10_000
  Exchange { backbone: network }
}

test "a connection has the memory to drain a link with 10,000 pending refusals"
    with Shared = shared_state.new(fully_marked_exchange(), Exchange.visit_tables) {
  tasks.isolated(limits: tasks.Limits { memory: talk.options.limits.memory }, () => {
    _ = shared_state.change(
      Shared,
      (state, _) => state.resize(operator(), longest_name(0), longest_name(1), 0),
    )
  })

  shared_state.read(Shared, state => {
    log = state.backbone.refusals
    for id in 1..=10_000 { expect log.get(id).legs[0].fate is :unused }
    expect log.mark_count(1) == 10_000
  })
}

// Link 0 carries as many sessions as a link may. They have one detour, over links 1 and 2, and
// every circuit of those is marked for a different refusal.
fn exchange_with_marked_detour() -> Exchange {
  [a, b, via, near_a, near_b] = [0, 1, 2, 3, 4].map(longest_name) else panic("there are five")
  links = "{a} {b} 10000\n{a} {via} 10000\n{via} {b} 10000\n{near_a} {a} 1\n{near_b} {b} 1"
  var network = backbone.new(topology.parse(links), Clock.monotonic())
  for (from, to) in [(near_a, a), (near_b, b)] {
    for _ in 0..30_000 { _ = network.connect(from, to, Clock.monotonic()) }
  }

  for _ in 0..10_000 { _ = network.connect(a, b, Clock.monotonic()) }
  _ = tasks.sleep(10s)

  now = Clock.monotonic()
  network.update_reserves(now, 5m)
  network.resize(0, 0, now)
  for (session, link, from) in [(1, 3, near_a), (2, 4, near_b)] {
    network.release(session, now)
    network.resize(link, 10_000, now)
    for _ in 0..10_000 { _ = network.connect(from, via, now) }
  }

  expect network.refusals.mark_count(1) == 10_000 and network.refusals.mark_count(2) == 10_000
  Exchange { backbone: network }
}

test "a connection has the memory to move 10,000 sessions past 20,000 pending refusals"
    with Shared = shared_state.new(exchange_with_marked_detour(), Exchange.visit_tables) {
  tasks.isolated(limits: tasks.Limits { memory: talk.options.limits.memory }, () => {
    outcome = shared_state.change(
      Shared,
      (state, _) => state.reroute(operator(), longest_name(0), longest_name(1)),
    )
    expect outcome == (0, 10_000)
  })

  shared_state.read(Shared, state => {
    log = state.backbone.refusals
    for id in 1..=20_000 { expect log.get(id).legs[1].fate is :unused }
    expect log.mark_count(3) == 10_000 and log.mark_count(4) == 10_000
  })
}
