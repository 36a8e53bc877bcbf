// The state that all connections share: the callers, what each is doing, and the backbone that
// carries them. A change runs on a draft, so if it fails or panics, the state stays as it was and
// the other connections carry on.
import shared_state { SharedState, Table, Tx, Visitor }
import tasks
import ./backbone { Backbone, Outcome }
import ./circuits { Route, SessionId }
import ./names { Name }
import ./operators { Operator }
import ./redials { Pair, Redials }
import ./rejections { Rejection }
import ./topology { LinkId, LinkPlan, Target, Topology }
import ./traffic

part outboxes

pub shared port Shared = SharedState<Exchange>

type Stage = asking | asked | talking(SessionId)

data Call { peer: Name, stage: Stage }

data Caller { city: Name, call: Call? = none, outbox: Outbox = Outbox {} }

type Callers = Table<Text, Caller>

// Whether a caller that was attached still is, to the same city, and has lost none of its output.
spec fn keeps_caller(name: Str, callers: Callers, earlier: Callers) -> Bool {
  was = earlier.get(name) else return true
  callers.get(name) is some(now)
    and now.city == was.city
    and was.outbox.text.is_prefix_of(now.outbox.text)
}

spec fn changes_only(name: Str, callers: Callers, earlier: Callers) -> Bool {
  every other: Text {
    other == name or identical(callers.get(other), earlier.get(other))
  }
}

pub type Exchange {
  pub readonly backbone: Backbone,
  callers: Callers = Table(),
  redials: Redials = redials.new(),
}
  // The two callers of a call name each other, and agree on how far it has got.
  claim every one: Text, other: Text {
    if @names(one, other) {
      one != other and @names(other, one) and agree(@stage_of(one), @stage_of(other))
    }
  }

  // The sessions that hold circuits are exactly those whose callers are talking.
  claim every session: SessionId {
    if @route_of(session) is not none {
      any name: Text { @talks_in(name, session) }
    }
  }
  claim every name: Text, session: SessionId {
    if @talks_in(name, session) { @route_of(session) is not none }
  }

  // A session has only two callers, and its route joins their cities.
  claim every one: Text, other: Text, session: SessionId {
    if one != other and @talks_in(one, session) and @talks_in(other, session) {
      @names(one, other)
        and (@runs_between(session, one, other) or @runs_between(session, other, one))
    }
  }

  // Only a resize adds a link or changes a target, and no session puts a link over its target.
  claim every method except [resize] {
    identical(@backbone.topology, old @backbone.topology)
      and @backbone.circuits.has_targets_of(old @backbone.circuits)
  }
  claim every method {
    @backbone.circuits.grows_within_targets(old @backbone.circuits)
  }

  // Only an update or a resize changes a reserve, and only a call is refused, once at most.
  claim every method except [update_reserves, resize] {
    @backbone.circuits.has_reserves_of(old @backbone.circuits)
  }
  claim every method except [call, connect] {
    @backbone.refusals.count == old @backbone.refusals.count
  }
  claim every method {
    0 <= @backbone.refusals.count - old @backbone.refusals.count <= 1
  }

  // Nobody comes to ask for a peer, or to talk with one, except by a `call` of its own.
  claim every method except [call, connect] {
    every one: Text, other: Text {
      if @has_asked_for(one, other) { (old self).has_asked_for(one, other) }
    }
  }

  // While a caller is attached it stays in its city, and output is only added after what's there.
  claim every method except [detach, take_output] {
    every name: Text { keeps_caller(name, @callers, old @callers) }
  }

  // Only a hangup or a disconnection ends a session, and only a reroute moves one.
  claim every method except [hang_up, detach, end_any_call, reroute] {
    every name: Text, session: SessionId {
      if (old self).talks_in(name, session) {
        @talks_in(name, session) and @route_of(session) == (old self).route_of(session)
      }
    }
  }

// Whether `one` is in a call, at any stage, with `other` as its peer.
spec fn Exchange.names(self, one: Str, other: Str) -> Bool {
  @callers.get(one) is some(caller) and caller.call is some(call) and call.peer == other
}

spec fn Exchange.stage_of(self, name: Str) -> Stage? { @callers.get(name)?.call?.stage }

spec fn Exchange.outbox_of(self, name: Str) -> [u8] {
  if @callers.get(name) is some(caller) { caller.outbox.text.bytes } else { [] }
}

spec fn Exchange.has_asked_for(self, one: Str, other: Str) -> Bool {
  @names(one, other) and @stage_of(one) != :asked
}

spec fn agree(one: Stage?, other: Stage?) -> Bool {
  match one {
    some(:asking) => other == :asked
    some(:asked) => other == :asking
    else => other == one
  }
}

spec fn Exchange.talks_in(self, name: Str, session: SessionId) -> Bool {
  @stage_of(name) == :talking(session)
}

spec fn Exchange.route_of(self, session: SessionId) -> Route? {
  @backbone.circuits.routes.get(session)
}

spec fn Exchange.has_free_link(self, one: Str, other: Str) -> Bool {
  @callers.get(one) is some(from)
    and @callers.get(other) is some(to)
    and @backbone.has_free_link(from.city, to.city)
}

spec fn Exchange.has_open_detour(self, one: Str, other: Str) -> Bool {
  @callers.get(one) is some(from)
    and @callers.get(other) is some(to)
    and @backbone.has_open_detour(from.city, to.city)
}

spec fn Exchange.talks_directly(self, name: Str) -> Bool {
  @stage_of(name) is some(:talking(session)) and @route_of(session) is some(:direct(_))
}

spec fn Exchange.runs_between(self, session: SessionId, one: Str, other: Str) -> Bool {
  @route_of(session) is some(route)
    and @callers.get(one) is some(from)
    and @callers.get(other) is some(to)
    and circuits.joins(@backbone.topology, route, from.city, to.city)
}

// Whether this caller's call is over for both of its callers, and every other caller is as it was.
spec fn Exchange.has_ended_call(self, name: Str, earlier: Exchange) -> Bool {
  every other: Text {
    if other == name or earlier.names(name, other) {
      @stage_of(other) is none
    } else {
      identical(@callers.get(other), earlier.callers.get(other))
    }
  }
}

// Whether this caller's session holds no circuit any more, and every other is on its route.
spec fn Exchange.has_released(self, name: Str, earlier: Exchange) -> Bool {
  every session: SessionId {
    if earlier.talks_in(name, session) {
      @route_of(session) is none and every id: LinkId { not @backbone.circuits.holds(session, id) }
    } else {
      @route_of(session) == earlier.route_of(session)
    }
  }
}

fn Exchange.visit_tables(edit self, edit visitor: Visitor) {
  @backbone.visit_tables(edit visitor)
  @callers.visit(edit visitor)
  @redials.visit_tables(edit visitor)
}

pub fn new(take topology: Topology) -> SharedState<Exchange> {
  claim before backbone.new(given, _) { given.links == topology.links }

  start = Exchange { backbone: backbone.new(topology, Clock.monotonic()) }
  shared_state.new(start, Exchange.visit_tables)
}

pub fn Exchange.update_reserves(edit self, window: Duration) {
  claim identical(@callers, old @callers)
  claim @backbone.circuits.has_sessions_of(old @backbone.circuits)
  claim Backbone.update_reserves called
  claim @backbone.traffic.borrows_at_most(window)

  @backbone.update_reserves(Clock.monotonic(), window)
}

// Sets the target of the link between two cities, which is first added if they have none.
pub fn Exchange.resize(edit self, _: Operator, one: Name, other: Name, target: Target) -> LinkId
    fails Rejection {
  // This is README.md's limit. It isn't `topology.max_links`, so that a slip there fails the proof.
  spec promised_links = 5000
  spec before = (old @backbone).topology
  claim succeeds
    == (before.has_city(one)
      and before.has_city(other)
      and one != other
      and (before.link_between(one, other) is not none or before.links.size < promised_links))
  claim if fails { identical(self, old self) }
  claim if succeeds {
    @backbone.topology.joins(result, one, other)
      and @backbone.circuits.target(result) == target
      and @backbone.suits_loads(result)
      and @backbone.circuits.changes_only_link(result, old @backbone.circuits)
  }

  // A new link is named in the order given, and comes last.
  claim if succeeds and before.link_between(one, other) is none {
    @backbone.topology.links == before.links + [LinkPlan { ends: (one, other), circuits: 0 }]
  } else {
    identical(@backbone.topology, before) and identical(@backbone.traffic, old @backbone.traffic)
  }

  // It cuts off or moves no session, and adds no city.
  claim identical(@callers, old @callers)
  claim @backbone.circuits.has_sessions_of(old @backbone.circuits)
  claim every city: Text { @backbone.topology.has_city(city) == before.has_city(city) }

  layout = @backbone.topology
  now = Clock.monotonic()
  id = find_link(layout, one, other) else {
    if layout.links.size >= topology.max_links { fail Rejection.too_many_links }
    @backbone.add_link(one, other, now)
  }

  @backbone.resize(id, target, now)
  id
}

// Moves sessions off the link between two cities. Returns the link, and how many were moved.
pub fn Exchange.reroute(edit self, _: Operator, one: Name, other: Name) -> (LinkId, Int)
    fails Rejection {
  spec before = old @backbone
  claim succeeds == (before.topology.link_between(one, other) is not none)
  claim if fails { identical(self, old self) }

  // It moves sessions only off that link, and only until the link is within its target.
  claim if succeeds {
    (id, moved) = result
    before.topology.joins(id, one, other)
      and @backbone.circuits.has_moved_off(id, before.circuits, before.topology)
      and @backbone.circuits.busy(id) == before.circuits.busy(id) - moved
      and (moved == 0 or not @backbone.circuits.has_free(id, 1))
      and (moved > 0 or not before.circuits.could_relieve(id, before.topology))
  }

  claim @backbone.circuits.spares_reserves(before.circuits)

  // It cuts off no session, loses no text and sends nobody a line.
  claim identical(@callers, old @callers)

  // Nothing is measured, counted or credited.
  claim identical(@backbone.traffic, before.traffic) and @backbone.totals == before.totals
  claim @backbone.refusals.protected == before.refusals.protected

  id = find_link(@backbone.topology, one, other) else fail Rejection.no_such_link
  (id, @backbone.reroute(id, Clock.monotonic()))
}

// This is none if the two cities could have a link, but don't.
fn find_link(layout: Topology, one: Str, other: Str) -> LinkId? fails Rejection {
  claim fails == (not layout.has_city(one) or not layout.has_city(other) or one == other)
  claim if succeeds { result == layout.link_between(one, other) }
  claim if fails { layout.link_between(one, other) is none }

  prove if layout.link_between(one, other) is some(id) {
    layout.joins(id, one, other) and layout.link_between(other, one) == id and one != other
  }

  if not layout.has_city(one) or not layout.has_city(other) { fail Rejection.no_such_city }
  if one == other { fail Rejection.same_city }
  layout.link_between(one, other)
}

pub fn Exchange.attach(edit self, name: Name, city: Name) fails Rejection {
  claim succeeds == (@backbone.topology.has_city(city) and not (old @callers).has(name))

  // A new caller gets nothing that was meant for an earlier one of the same name.
  claim if succeeds {
    @callers.get(name) is some(caller) and caller.city == city and caller.outbox == Outbox {}
  }

  if not @backbone.topology.has_city(city) { fail Rejection.no_such_city }
  if @callers.has(name) { fail Rejection.name_taken }
  @callers.put(name, Caller { city })
}

pub fn Exchange.detach(edit self, edit tx: Tx, name: Name) {
  require @callers.has(name)

  // Nothing would try again, so a panic here would keep the session's circuits for good.
  claim never panics except [shared_state.Table.remove, traffic.too_many_ends]

  claim @has_ended_call(name, old self) and @has_released(name, old self)
  claim not @callers.has(name)
  claim every other: Text { other == name or keeps_caller(other, @callers, old @callers) }

  @end_any_call(edit tx, name)
  @callers.remove(name)
}

// Rings `peer`, or connects the two if `peer` has already asked for this caller.
pub fn Exchange.call(edit self, edit tx: Tx, name: Name, peer: Name) fails Rejection {
  claim every one: Text, other: Text {
    if @has_asked_for(one, other) {
      (old self).has_asked_for(one, other) or (one == name and other == peer)
    }
  }

  // A caller who is free can ring any other who is free and has kept up with its output.
  claim if (old self).stage_of(name) is none
      and peer != name
      and (old @callers).get(peer) is some(callee)
      and callee.call is none
      and callee.outbox.text.size < backlog_size {
    succeeds and @has_asked_for(name, peer)
  }

  // Calling back connects the two if there's a way, and over their own link if it has room.
  spec is_calling_back = (old self).names(peer, name) and (old self).stage_of(peer) == :asking
  claim if is_calling_back and (old self).has_free_link(peer, name) {
    succeeds and @names(name, peer) and @talks_directly(name)
  }

  claim if is_calling_back and (old self).has_open_detour(peer, name) {
    succeeds and @names(name, peer) and @stage_of(name) is some(:talking(_))
  }

  if @callers.at(name).call is some(call) {
    if call.stage is not :asked { fail Rejection.already_in_call }
    if call.peer == peer { return @connect(edit tx, peer, name) }
  }

  callee = @callers.get(peer) else fail Rejection.no_such_caller
  if peer == name or callee.call is not none or callee.outbox.is_behind() { fail Rejection.busy }

  // Calling someone else declines a ring, so that nobody can keep a caller from calling out.
  @end_any_call(edit tx, name)
  set_call(edit @callers, edit tx, name, Call { peer, stage: :asking }, "calling {peer}")
  set_call(edit @callers, edit tx, peer, Call { peer: name, stage: :asked }, "ring {name}")
}

fn Exchange.connect(edit self, edit tx: Tx, caller: Name, callee: Name) {
  proved require @names(caller, callee) and @stage_of(caller) == :asking
  claim if (old self).has_free_link(caller, callee) {
    @names(callee, caller) and @talks_directly(callee)
  }

  claim if (old self).has_open_detour(caller, callee) {
    @names(callee, caller) and @stage_of(callee) is some(:talking(_))
  }

  claim every one: Text, other: Text {
    if @has_asked_for(one, other) {
      (old self).has_asked_for(one, other) or (one == callee and other == caller)
    }
  }

  now = Clock.monotonic()
  (from, to) = (@callers.at(caller).city, @callers.at(callee).city)
  pair = Pair((caller, from), (callee, to))
  attempt = @redials.attempt(pair, now)
  outcome = @backbone.connect(from, to, now, attempt)
  @redials.record(pair, @backbone.next_attempt(attempt, outcome), now)
  announce(edit @callers, edit tx, caller, callee, outcome)
  announce(edit @callers, edit tx, callee, caller, outcome)
  prove every name: Text, session: SessionId {
    if (old self).talks_in(name, session) { @talks_in(name, session) }
  }

  prove if outcome is :carried(session, _) { @talks_in(caller, session) }
}

// Gives one caller of a pair the outcome of their call.
fn announce(edit callers: Callers, edit tx: Tx, name: Name, peer: Name, outcome: Outcome) {
  claim (old callers).has(name) and keeps_caller(name, callers, old callers)
  claim changes_only(name, callers, old callers)
  claim callers.get(name) is some(told) and match outcome {
    :carried(session, _) =>
      told.call is some(call) and call.peer == peer and call.stage == :talking(session)
    :refused(_) | :blocked => told.call is none
  }

  match outcome {
    :carried(session, route) => {
      call = Call { peer, stage: :talking(session) }
      set_call(edit callers, edit tx, name, call, "connected {peer} {session} {describe(route)}")
    }
    :refused(refusal) => set_call(edit callers, edit tx, name, none, "refused {peer} {refusal}")
    :blocked => set_call(edit callers, edit tx, name, none, "blocked {peer}")
  }
}

fn describe(route: Route) -> Text {
  match route {
    :local => "local"
    :direct(_) => "direct"
    :detour(detour) => "via {detour.via}"
  }
}

// The other caller of this one's session.
fn Exchange.partner(self, name: Str) -> Name? {
  call = try @callers.at(name).call
  if call.stage is :talking(_) { call.peer } else { none }
}

pub fn Exchange.say(edit self, edit tx: Tx, name: Name, bytes: [u8]) fails Rejection {
  claim succeeds
    == ((old self).stage_of(name) is some(:talking(_))
      and is_utf8(bytes)
      and every byte in bytes { byte == '\t' or (byte >= 0x20 and byte != 0x7f) })

  // The whole text goes to the end of the partner's outbox, and nowhere else.
  claim every other: Text {
    if succeeds and (old self).names(name, other) {
      @outbox_of(other) == (old self).outbox_of(other) + "said " + bytes + "\n"
    } else {
      @outbox_of(other) == (old self).outbox_of(other)
    }
  }

  // Nobody hears from a caller that it didn't ask for, or gets a line that the caller forged.
  claim every other: Text {
    if @outbox_of(other) != (old self).outbox_of(other) {
      @has_asked_for(name, other)
        and @has_asked_for(other, name)
        and not bytes.has('\n')
        and not bytes.has('\r')
    }
  }

  partner = @partner(name) else fail Rejection.not_connected

  // With a control character, such as CR, the text could pass for a line of the relay's own.
  if bytes.any(byte => (byte < ' ' and byte != '\t') or byte == 0x7f) { fail Rejection.bad_text }
  text = bytes.utf8() else fail Rejection.bad_text
  tell(edit @callers, edit tx, partner, "said {text}\n")
}

// Ends a session, withdraws a call or declines a ring.
pub fn Exchange.hang_up(edit self, edit tx: Tx, name: Name) fails Rejection {
  claim fails == ((old self).stage_of(name) is none)
  claim @has_ended_call(name, old self) and @has_released(name, old self)

  if @callers.at(name).call is none { fail Rejection.no_call }
  @end_any_call(edit tx, name)
}

fn Exchange.end_any_call(edit self, edit tx: Tx, name: Name) {
  claim @has_ended_call(name, old self) and @has_released(name, old self)

  call = @callers.at(name).call else return
  prove @names(name, call.peer) and @callers.has(call.peer)
  if call.stage is :talking(session) { @backbone.release(session, Clock.monotonic()) }
  set_call(edit @callers, edit tx, name, none, "ended {call.peer}")
  set_call(edit @callers, edit tx, call.peer, none, "ended {name}")
}

// Changes one side of a call, and tells that caller so. Exchange's claims hold again only once the
// other side has been changed too, which is why this isn't one of its methods.
fn set_call(edit callers: Callers, edit tx: Tx, name: Str, take call: Call?, line: Str) {
  claim (old callers).has(name) and keeps_caller(name, callers, old callers)
  claim changes_only(name, callers, old callers)
  claim callers.get(name) is some(told) and told.call == call

  callers.at_to_edit(name).call = call
  tell(edit callers, edit tx, name, "{line}\n")
}
