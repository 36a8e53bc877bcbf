// The modeled network, which carries sessions between cities and knows nothing of callers.
import shared_state { Visitor }
import ./circuits { Circuits, Route, SessionId }
import ./erlang
import ./names { Name }
import ./refusals { Attempt, Leg, Refusal, RefusalId, Refusals }
import ./topology { Detour, LinkId, LinkPlan, Target, Topology }
import ./traffic { Traffic }

// What has become of the pairs that asked, since the relay started. Refusals has the rest.
pub data Totals { direct: Int = 0, detoured: Int = 0, local: Int = 0, blocked: Int = 0 }

pub type Backbone {
  pub readonly topology: Frozen<Topology>,
  pub readonly circuits: Circuits,
  pub readonly traffic: Traffic,
  pub readonly refusals: Refusals = refusals.new(),
  pub readonly totals: Totals = Totals {},
}
  // Each link has a target, which only a resize changes. No new or moved session puts a link over
  // it.
  claim every id: LinkId {
    (@circuits.target(id) is none) == (@topology.links.get(id) is none)
  }
  claim every method except [resize, add_link] { @circuits.has_targets_of(old @circuits) }
  claim every method { @circuits.grows_within_targets(old @circuits) }
  claim every method except [add_link] { identical(@topology, old @topology) }
  claim every method except [update_reserves, resize, add_link] {
    @circuits.has_reserves_of(old @circuits)
  }

  // The sessions that are being timed are exactly those that hold circuits. Otherwise releasing one
  // could panic, and its circuits would never be freed.
  claim every session: SessionId {
    @traffic.is_timing(session)
      == (@circuits.routes.get(session) is some(route) and route != :local)
  }

  // A link never has more marks than free circuits.
  claim every id: LinkId { @refusals.mark_count(id) <= @circuits.free(id) }

  // A session is only credited to a refusal as it starts, so a new one can't have been already.
  claim every method except [connect, start] {
    every session: SessionId {
      @refusals.has_credited(session) == (old @refusals).has_credited(session)
    }
  }

  claim every session: SessionId {
    if @refusals.has_credited(session) { session <= @circuits.last_session }
  }

pub type Outcome = carried(session: SessionId, route: Route) | refused(RefusalId) | blocked

pub fn new(take topology: Topology, now: MonotonicTime) -> Backbone {
  claim result.topology.links == topology.links
  claim every id: LinkId {
    result.circuits.target(id) == topology.links.get(id)?.circuits
  }

  claim every session: SessionId { not result.circuits.routes.has(session) }

  Backbone {
    circuits: circuits.new(topology.links),
    traffic: traffic.new(topology.links.size, now),
    topology: Frozen.of(topology),
  }
}

pub fn Backbone.visit_tables(edit self, edit visitor: Visitor) {
  @circuits.visit_tables(edit visitor)
  @traffic.visit_tables(edit visitor)
  @refusals.visit_tables(edit visitor)
}

// Whether the two cities have a link between them with a free circuit.
pub spec fn Backbone.has_free_link(self, from: Str, to: Str) -> Bool {
  any id: LinkId { @topology.joins(id, from, to) and @circuits.has_free(id, 1) }
}

// Whether the reserves allow some detour between the two cities.
pub spec fn Backbone.has_open_detour(self, from: Str, to: Str) -> Bool {
  any detour: Detour {
    @topology.leads(detour, from, to) and @circuits.allows(detour)
  }
}

// A redial is routed like any other call, but it isn't new demand. If it were counted, one
// impatient pair could make a link look overloaded, and close it to detours.
pub fn Backbone.connect(
  edit self,
  from: Str,
  to: Str,
  now: MonotonicTime,
  attempt: Attempt = :first,
) -> Outcome {
  // A pair that is carried gets a new session, on a route between its own cities.
  claim if result is :carried(session, route) {
    circuits.joins(@topology, route, from, to)
      and not (old @circuits).routes.has(session)
      and @circuits.routes.get(session) == route
      and @circuits.changes_only(session, old @circuits)
  } else {
    identical(@circuits, old @circuits)
  }

  claim if result is :carried(_, :detour(detour)) {
    @circuits.keeps_reserve(detour.first, 0) and @circuits.keeps_reserve(detour.second, 0)
  }

  // Each refusal is recorded once, and only a direct session is credited to one, as it starts.
  claim @refusals.count == old @refusals.count + Int(result is :refused(_))
  claim if result is :refused(id) { id == @refusals.count }
  claim every session: SessionId {
    if @refusals.has_credited(session) and not (old @refusals).has_credited(session) {
      result is :carried(started, :direct(_)) and started == session
    }
  }

  // That refusal had wanted the session's link, and would still have been on it.
  claim every id: RefusalId, position: Int, session: SessionId {
    if @refusals.protects(id, position, session) and not (old @refusals).has_credited(session) {
      result is :carried(_, :direct(link)) and (old @refusals).is_pending(id, position, link, now)
    }
  }

  claim if from == to { result is :carried(_, :local) }
  claim if (old self).has_free_link(from, to) { result is :carried(_, :direct(_)) }
  claim if (old self).has_open_detour(from, to) { result is :carried(_, _) }

  // A pair is turned away only if the reserves allow no detour, and blocked only if none has room.
  claim every detour: Detour {
    if @topology.leads(detour, from, to) and result is not :carried(_, _) {
      not @circuits.allows(detour) and (result is :refused(_) or not @circuits.fits(detour))
    }
  }

  if from == to { return :carried(@start(:local, none, now), :local) }

  paths = @topology.paths(from, to)
  if paths.direct is some(id) and attempt is :first { @traffic.arrive(id) }
  match @circuits.decide(paths) {
    :carry(route) => {
      // A pair that gets the detour that it was refused holds those circuits either way.
      if route is :detour(detour) and attempt.marked_by() is some(refusal) {
        @refusals.unmark(refusal, detour.first)
        @refusals.unmark(refusal, detour.second)
      }

      :carried(@start(route, paths.direct, now), route)
    }
    :refuse(detour) => {
      legs = [@leg(detour.first), @leg(detour.second)]
      refusal = Refusal { at: now, cities: [from, detour.via, to], legs, attempt }
      :refused(@refusals.record(refusal, @traffic.refusal_length(paths.direct)))
    }
    :block => {
      @totals.blocked += 1
      :blocked
    }
  }
}

// What the pair's next try will be, if it comes soon. Call this straight after `connect`.
pub fn Backbone.next_attempt(self, attempt: Attempt, outcome: Outcome) -> Attempt {
  match outcome {
    :carried(_, _) => :first
    :refused(id) if @refusals.get(id).legs[0].fate is :marked(_) => :redial(id)
    :refused(_) | :blocked => :redial(attempt.marked_by())
  }
}

// `own_link` is the link between the pair's cities, if they have one.
fn Backbone.start(edit self, route: Route, own_link: LinkId?, now: MonotonicTime) -> SessionId {
  proved require @circuits.may_take(route)
  claim not (old @circuits).routes.has(result) and @circuits.routes.get(result) == route
  claim @circuits.changes_only(result, old @circuits)
  claim if route is :detour(detour) {
    @circuits.keeps_reserve(detour.first, 0) and @circuits.keeps_reserve(detour.second, 0)
  }

  claim @refusals.count == old @refusals.count
  claim every session: SessionId {
    if @refusals.has_credited(session) and not (old @refusals).has_credited(session) {
      route is :direct(_) and session == result
    }
  }

  claim every id: RefusalId, position: Int {
    if route is :direct(link) and @refusals.protects(id, position, result) {
      (old @refusals).is_pending(id, position, link, now)
    }
  }

  session = @circuits.start(route)
  if route is not :local { @traffic.start(session, own_link, now) }
  match route {
    :local => @totals.local += 1
    :direct(id) => {
      @totals.direct += 1
      @refusals.circuit_taken(id, @circuits.link(id).free(), :protected(session), now)
    }
    :detour(detour) => {
      @totals.detoured += 1
      @refusals.circuit_taken(detour.first, @circuits.link(detour.first).free(), :unused, now)
      @refusals.circuit_taken(detour.second, @circuits.link(detour.second).free(), :unused, now)
    }
  }

  session
}

// The link has to have a free circuit.
fn Backbone.leg(self, id: LinkId) -> Leg {
  link = @circuits.link(id)
  price = erlang.prices(@traffic.larger_load(id), link.target)[link.busy]
  Leg { link: id, free: link.free(), reserve: link.reserve, price }
}

pub fn Backbone.release(edit self, session: SessionId, now: MonotonicTime) {
  claim not @circuits.routes.has(session) and every id: LinkId { not @circuits.holds(session, id) }
  claim @circuits.changes_only(session, old @circuits)

  if @circuits.route(session) is not :local { @traffic.end(session, now) }
  @circuits.end(session)
}

// Whether the link's reserve is the one that suits its target and the larger of its two loads.
pub spec fn Backbone.suits_loads(self, id: LinkId) -> Bool {
  load = max(@traffic.estimate(id).load(), @traffic.recent(id).load())
  @circuits.target(id) is some(target) and @circuits.reserve(id) == erlang.reserve(load, target)
}

// Closes a period of measurement, and sets every link's reserve to suit its loads.
pub fn Backbone.update_reserves(edit self, now: MonotonicTime, window: Duration) {
  claim @circuits.has_sessions_of(old @circuits)
  claim every id in 0..@topology.links.size { @suits_loads(id) }
  claim @traffic.borrows_at_most(window)

  @traffic.close_period(now, window)
  for id in 0..@topology.links.size {
    invariant every done in 0..id { @suits_loads(done) }

    link = @circuits.link(id)
    reserve = erlang.reserve(@traffic.larger_load(id), link.target)
    if reserve != link.reserve { @circuits.set_reserve(id, reserve) }
  }
}

pub fn Backbone.resize(edit self, id: LinkId, target: Target, now: MonotonicTime) {
  claim @circuits.target(id) == target and @suits_loads(id)
  claim @circuits.has_sessions_of(old @circuits)
  claim @circuits.changes_only_link(id, old @circuits)
  claim identical(@traffic, old @traffic)

  @circuits.set_target(id, target)
  @circuits.set_reserve(id, erlang.reserve(@traffic.larger_load(id), target))
  @refusals.limit_marks(id, @circuits.link(id).free(), now)
}

// Moves sessions off a link that is over its target, and returns how many were moved.
pub fn Backbone.reroute(edit self, id: LinkId, now: MonotonicTime) -> Int {
  claim @circuits.has_moved_off(id, old @circuits, @topology)
  claim @circuits.busy(id) == (old @circuits).busy(id) - result
  claim result >= 0 and (result == 0 or not @circuits.has_free(id, 1))
  claim if (old @circuits).could_relieve(id, @topology) { result > 0 }
  claim @circuits.spares_reserves(old @circuits)
  claim identical(@traffic, old @traffic) and @totals == old @totals
  claim @refusals.count == old @refusals.count and @refusals.protected == old @refusals.protected

  moved = @circuits.reroute(id, @topology)

  // This waits for the last move, which may give back a circuit that an earlier one took.
  for link in 0..@topology.links.size {
    invariant every done in 0..link { @refusals.mark_count(done) <= @circuits.free(done) }
    invariant every other: LinkId {
      @refusals.mark_count(other) <= (old @refusals).mark_count(other)
    }

    free = @circuits.link(link).free()
    if @refusals.mark_count(link) > free { @refusals.limit_marks(link, free, now) }
  }

  moved
}

// The link has no circuits until it's resized. This copies the topology, which other changes share.
pub fn Backbone.add_link(edit self, one: Name, other: Name, now: MonotonicTime) -> LinkId {
  proved require @topology.has_room_for(one, other)
  claim result == old @topology.links.size
  claim @topology.links == old @topology.links + [LinkPlan { ends: (one, other), circuits: 0 }]
  claim @circuits.has_sessions_of(old @circuits)
  claim @circuits.changes_only_link(result, old @circuits)

  id = @topology.links.size
  @topology.edit_value(layout => layout.push(LinkPlan { ends: (one, other), circuits: 0 }))
  @circuits.add_link(id)
  @traffic.add_link(id, now)
  id
}
