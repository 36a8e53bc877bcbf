// Which session holds a circuit on which link, and who may take one. Only this module can take or
// free a circuit, so its claims cover the whole relay.
import shared_state { Table, Visitor }
import ./names { Name }
import ./topology { Detour, LinkId, LinkPlan, Paths, Target, Topology }

pub type SessionId = Int

pub type Link {
  pub readonly target: Target,
  pub readonly reserve: Size = 0,
  pub readonly busy: Size = 0,

  // Only the proofs need this. A real Set would be copied whole by every change to the link.
  sessions: ProofOnly<SpecSet<SessionId>> = proof_only(SpecSet<SessionId>()),
}
  claim @busy == @sessions.size()

fn Link.add(edit self, session: SessionId) {
  proved require @busy < @target and not @sessions.has(session)

  @busy += 1
  @sessions = proof_only(@sessions.with_key(session))
}

fn Link.remove(edit self, session: SessionId) {
  proved require @sessions.has(session)

  @busy -= 1
  @sessions = proof_only(@sessions.without(session))
}

// A link that is over its target gives up a circuit as each session ends.
pub fn Link.circuits(self) -> Int { max(@target, @busy) }

pub fn Link.free(self) -> Int { @circuits() - @busy }

// How many circuits detours may still take. It's negative once direct sessions use the reserve.
pub fn Link.spare(self) -> Int { @free() - @reserve }

pub type Route = local | direct(LinkId) | detour(Detour)

// The claims use `includes` for this. The two are kept apart on purpose, so that a slip in one
// fails a proof. If they were merged, it would change the code and its claims alike.
fn Route.is_over(self, id: LinkId) -> Bool {
  self == :direct(id) or (self is :detour(detour) and (detour.first == id or detour.second == id))
}

// Whether the route leads from one city to the other, over the topology's links.
pub spec fn joins(topology: Topology, route: Route, from: Str, to: Str) -> Bool {
  match route {
    :local => from == to
    :direct(id) => topology.joins(id, from, to)
    :detour(detour) => topology.leads(detour, from, to)
  }
}

pub type Decision =
  | carry(Route)
  | refuse(Detour)  // This was the best detour that had free circuits, but some were reserved.
  | block           // No path has a free circuit on each of its links.

pub type Circuits {
  links: Table<LinkId, Link> = Table(),
  pub readonly routes: Table<SessionId, Route> = Table(),
  pub readonly last_session: SessionId = 0,
}
  // A link's circuits are held by exactly the sessions that are routed over it. With Link's claim,
  // that means its busy count is the number of those sessions.
  claim every id: LinkId, session: SessionId { @holds(session, id) == @crosses(session, id) }
  claim every session: SessionId {
    if @routes.has(session) { session <= @last_session }
  }

  // This is why no link carries more sessions than it has circuits: it gains one only within its
  // target. It can be over its target only because that was lowered, and then it can only shrink.
  claim every method { @grows_within_targets(old self) }

  // No session can make room for itself by raising a target, or by lowering a reserve.
  claim every method except [set_target, add_link] { @has_targets_of(old self) }
  claim every method except [set_reserve, add_link] { @has_reserves_of(old self) }

// This is none if there's no such link.
pub spec fn Circuits.target(self, id: LinkId) -> Target? { @links.get(id)?.target }

pub spec fn Circuits.reserve(self, id: LinkId) -> Size? { @links.get(id)?.reserve }

pub spec fn Circuits.busy(self, id: LinkId) -> Int { @links.get(id)?.busy else 0 }

pub spec fn Circuits.free(self, id: LinkId) -> Int {
  if @links.get(id) is some(link) { max(link.target - link.busy, 0) } else { 0 }
}

pub spec fn Circuits.has_targets_of(self, earlier: Circuits) -> Bool {
  every id: LinkId { @target(id) == earlier.target(id) }
}

// Whether each link that has gained a session is within its target.
pub spec fn Circuits.grows_within_targets(self, earlier: Circuits) -> Bool {
  every id: LinkId, session: SessionId {
    if @holds(session, id) and not earlier.holds(session, id) { @has_free(id, 0) }
  }
}

pub spec fn Circuits.has_reserves_of(self, earlier: Circuits) -> Bool {
  every id: LinkId { @reserve(id) == earlier.reserve(id) }
}

// This is kept apart from `Route.is_over`, which it checks.
spec fn includes(route: Route, id: LinkId) -> Bool {
  match route {
    :local => false
    :direct(link) => id == link
    :detour(detour) => id == detour.first or id == detour.second
  }
}

spec fn Circuits.crosses(self, session: SessionId, id: LinkId) -> Bool {
  @routes.get(session) is some(route) and includes(route, id)
}

pub spec fn Circuits.holds(self, session: SessionId, id: LinkId) -> Bool {
  @links.get(id) is some(link) and link.sessions.has(session)
}

pub spec fn Circuits.has_free(self, id: LinkId, count: Int) -> Bool {
  @links.get(id) is some(link) and link.busy + count <= link.target
}

// Whether the link's whole reserve is free, with `extra` free circuits beyond it.
pub spec fn Circuits.keeps_reserve(self, id: LinkId, extra: Int) -> Bool {
  @links.get(id) is some(link) and link.busy + link.reserve + extra <= link.target
}

pub spec fn Circuits.fits(self, detour: Detour) -> Bool {
  @has_free(detour.first, 1) and @has_free(detour.second, 1)
}

pub spec fn Circuits.allows(self, detour: Detour) -> Bool {
  @keeps_reserve(detour.first, 1) and @keeps_reserve(detour.second, 1)
}

// Whether every session but this one is as it was, on the same route.
pub spec fn Circuits.changes_only(self, session: SessionId, earlier: Circuits) -> Bool {
  every other: SessionId {
    other == session or @routes.get(other) == earlier.routes.get(other)
  }
}

// Whether every link but this one has the target, the reserve and the sessions that it had.
pub spec fn Circuits.changes_only_link(self, id: LinkId, earlier: Circuits) -> Bool {
  every other: LinkId {
    other == id or identical(@links.get(other), earlier.links.get(other))
  }
}

pub fn new(plans: [LinkPlan]) -> Circuits {
  claim every id: LinkId { result.target(id) == plans.get(id)?.circuits }
  claim every session: SessionId { not result.routes.has(session) }

  var links = Table<LinkId, Link>()
  for id, plan in plans {
    invariant every other: LinkId { links.get(other)?.target == plans[..id].get(other)?.circuits }

    links.put(id, Link { target: plan.circuits })
  }

  Circuits { links }
}

pub fn Circuits.visit_tables(edit self, edit visitor: Visitor) {
  @links.visit(edit visitor)
  @routes.visit(edit visitor)
}

pub fn Circuits.link(self, id: LinkId) -> read Link { @links.at(id) }

pub fn Circuits.route(self, session: SessionId) -> read Route { @routes.at(session) }

// Prefers the direct link, and then the detour with the most to spare on its tighter link.
pub fn Circuits.decide(self, paths: Paths) -> Decision {
  // A direct caller may take any free circuit, whatever the reserve.
  claim if paths.direct is some(id) and @has_free(id, 1) { result == :carry(:direct(id)) }

  // A call that isn't carried had no detour that the reserves allow.
  claim if result is not :carry(_) {
    every detour in paths.detours { not @allows(detour) }
  }

  claim if result is :block {
    every detour in paths.detours { not @fits(detour) }
  }

  claim if result is :refuse(detour) { paths.detours.has(detour) and @fits(detour) }
  claim if result is :carry(route) { @may_take(route) }

  // A call is only carried over one of its own paths.
  claim if result is :carry(:detour(detour)) { paths.detours.has(detour) }
  claim if result is :carry(:direct(id)) { paths.direct == id }
  claim result is not :carry(:local)

  if paths.direct is some(id) and @link(id).free() > 0 { return :carry(:direct(id)) }
  best = @roomiest(paths.detours) else return :block
  if @spare_on(best) > 0 { :carry(:detour(best)) } else { :refuse(best) }
}

// Considers only the detours that have a free circuit on both links. The first wins a tie.
fn Circuits.roomiest(self, detours: [Detour]) -> Detour? {
  var best: Detour? = none
  for at, detour in detours {
    invariant if best is some(found) { detours.has(found) and @fits(found) }
    invariant every seen in detours[..at] {
      if @fits(seen) {
        best is some(found) and (@allows(found) or not @allows(seen))
      }
    }

    if @link(detour.first).free() == 0 or @link(detour.second).free() == 0 { continue }
    if best is some(found) and @spare_on(found) >= @spare_on(detour) { continue }
    best = detour
  }

  best
}

fn Circuits.spare_on(self, detour: Detour) -> Int {
  min(@link(detour.first).spare(), @link(detour.second).spare())
}

pub spec fn Circuits.may_take(self, route: Route) -> Bool {
  match route {
    :local => true
    :direct(id) => @has_free(id, 1)
    :detour(detour) => @allows(detour)
  }
}

pub fn Circuits.start(edit self, route: Route) -> SessionId {
  proved require @may_take(route)
  claim not (old self).routes.has(result) and @routes.get(result) == route
  claim @changes_only(result, old self)
  claim every id: LinkId { @free(id) == (old self).free(id) - Int(includes(route, id)) }

  // Both links of a detour keep their reserves free afterward.
  claim if route is :detour(detour) {
    @keeps_reserve(detour.first, 0) and @keeps_reserve(detour.second, 0)
  }

  @last_session += 1
  session = @last_session
  @place(session, route)
  session
}

// The only way that a session comes to hold a circuit, whether it's new or being moved.
fn Circuits.place(edit self, session: SessionId, route: Route) {
  proved require @may_take(route) and not @routes.has(session) and session <= @last_session
  claim @routes.get(session) == route and @changes_only(session, old self)
  claim every id: LinkId { @busy(id) == (old self).busy(id) + Int(includes(route, id)) }
  claim if route is :detour(detour) {
    @keeps_reserve(detour.first, 0) and @keeps_reserve(detour.second, 0)
  }

  @routes.put(session, route)
  match route {
    :local => {}
    :direct(id) => @links.at_to_edit(id).add(session)
    :detour(detour) => {
      @links.at_to_edit(detour.first).add(session)
      @links.at_to_edit(detour.second).add(session)
    }
  }
}

pub fn Circuits.end(edit self, session: SessionId) {
  require @routes.has(session)
  claim not @routes.has(session) and every id: LinkId { not @holds(session, id) }
  claim @changes_only(session, old self)

  claim every id: LinkId {
    @busy(id) == (old self).busy(id) - Int((old self).crosses(session, id))
  }

  // Each of its circuits is free again, unless that link was over its target.
  claim every id: LinkId {
    @free(id)
      == (old self).free(id) + Int((old self).crosses(session, id) and (old self).has_free(id, 0))
  }

  match @routes.at(session) {
    :local => {}
    :direct(id) => @links.at_to_edit(id).remove(session)
    :detour(detour) => {
      @links.at_to_edit(detour.first).remove(session)
      @links.at_to_edit(detour.second).remove(session)
    }
  }

  @routes.remove(session)
}

// Whether the same sessions are under way, and each is either on the route that it had, or has left
// this link for another route between the same two cities.
pub spec fn Circuits.has_moved_off(
  self,
  id: LinkId,
  earlier: Circuits,
  topology: Topology,
) -> Bool {
  every session: SessionId {
    @routes.get(session) == earlier.routes.get(session)
      or (earlier.routes.get(session) is some(was)
        and @routes.get(session) is some(route)
        and includes(was, id)
        and not includes(route, id)
        and route != :local
        and has_same_cities(route, was, topology))
  }
}

// Whether the session is on this link, and a new one between its cities could be carried.
spec fn Circuits.could_leave(self, session: SessionId, id: LinkId, topology: Topology) -> Bool {
  @routes.get(session) is some(was)
    and includes(was, id)
    and any from: Text, to: Text, route: Route {
      joins(topology, was, from, to)
        and joins(topology, route, from, to)
        and route != :local
        and @may_take(route)
    }
}

pub spec fn Circuits.could_relieve(self, id: LinkId, topology: Topology) -> Bool {
  not @has_free(id, 0) and any session: SessionId { @could_leave(session, id, topology) }
}

// Whether each link that has gained a session has its reserve free, unless it gained a direct one.
pub spec fn Circuits.spares_reserves(self, earlier: Circuits) -> Bool {
  every id: LinkId, session: SessionId {
    if @holds(session, id) and not earlier.holds(session, id) {
      @keeps_reserve(id, 0) or any other: SessionId {
        @routes.get(other) == :direct(id) and not earlier.holds(other, id)
      }
    }
  }
}

spec fn has_same_cities(route: Route, was: Route, topology: Topology) -> Bool {
  every from: Text, to: Text {
    if joins(topology, was, from, to) {
      joins(topology, route, from, to) or joins(topology, route, to, from)
    }
  }
}

// Tries each of the link's sessions once, lowest number first, until the link is within its target.
// A session is routed as a new one would be, so a detour has to leave the reserves free. Returns
// how many were moved.
pub fn Circuits.reroute(edit self, id: LinkId, topology: Topology) -> Int {
  // No session ends or starts. One that moves was on the link, has left it and keeps its cities.
  claim @has_moved_off(id, old self, topology)

  // It counts the moves, stops as soon as the link is within its target, and makes one if it can.
  claim @busy(id) == (old self).busy(id) - result
  claim result >= 0 and (result == 0 or not @has_free(id, 1))
  claim if (old self).could_relieve(id, topology) { result > 0 }

  // No detour that it makes takes a reserved circuit.
  claim @spares_reserves(old self)

  // Many sessions may join the same two cities, and finding their paths is most of the work.
  var moved = 0, known_paths = Map<(Name, Name), Paths>()
  sessions = @sessions_in_order()
  for at, session in sessions {
    // The claims above hold of the moves so far, as does Circuits' own on targets.
    invariant @has_moved_off(id, old self, topology) and @grows_within_targets(old self)
    invariant @spares_reserves(old self)
    invariant @busy(id) == (old self).busy(id) - moved
    invariant moved >= 0 and (moved == 0 or not @has_free(id, 1))

    // A remembered answer is as good as a new one.
    invariant every ends, paths in known_paths { topology.offers(paths, ends.0, ends.1) }

    // Until the first move, a session is passed over only because it can't leave.
    invariant if moved == 0 {
      identical(self, old self)
        and every tried in sessions[..at] { not @could_leave(tried, id, topology) }
    }

    if @link(id).busy <= @link(id).target { break }
    if not @route(session).is_over(id) { continue }

    (from, to) = cities_of(@route(session), topology)
    paths = known_paths.get_or_insert_by((from, to), () => topology.paths(from, to))
    proof offers_way_back(topology, paths, from, to)
    :carry(route) = @decide(paths) else continue
    @move(session, route)
    moved += 1
  }

  moved
}

fn Circuits.sessions_in_order(self) -> List<SessionId> {
  claim every session: SessionId { result.has(session) == @routes.has(session) }

  @routes.keys().sorted()
}

// A session may have been asked for from either end, and the paths from one end cover both.
proof fn offers_way_back(topology: Topology, paths: Paths, from: Str, to: Str) {
  require topology.offers(paths, from, to)
  claim every detour: Detour {
    if topology.leads(detour, to, from) {
      paths.detours.has(Detour { via: detour.via, first: detour.second, second: detour.first })
    }
  }
}

fn Circuits.move(edit self, session: SessionId, route: Route) {
  proved require @routes.has(session) and @may_take(route)
  claim if route is :detour(detour) {
    @keeps_reserve(detour.first, 0) and @keeps_reserve(detour.second, 0)
  }

  claim @routes.get(session) == route and @changes_only(session, old self)
  claim every id: LinkId {
    @busy(id)
      == (old self).busy(id) - Int((old self).crosses(session, id)) + Int(includes(route, id))
  }

  // So a link that an earlier move filled is still within its target.
  claim every id: LinkId {
    if (old self).has_free(id, 0) { @has_free(id, 0) }
  }

  @end(session)
  @place(session, route)
}

// The two cities that a route joins.
fn cities_of(route: Route, topology: Topology) -> (Name, Name) {
  claim every from: Text, to: Text {
    if joins(topology, route, from, to) {
      (result.0 == from and result.1 == to) or (result.0 == to and result.1 == from)
    }
  }

  match route {
    :local => panic("a local session is on no link")
    :direct(id) => topology.links[id].ends
    :detour(detour) =>
      (topology.far_end(detour.first, detour.via), topology.far_end(detour.second, detour.via))
  }
}

// Whether the same sessions are under way, over the same circuits.
pub spec fn Circuits.has_sessions_of(self, earlier: Circuits) -> Bool {
  identical(@routes, earlier.routes)
    and every id: LinkId, session: SessionId { @holds(session, id) == earlier.holds(session, id) }
}

// A reserve may be larger than what's free. Detours then wait for sessions to end by themselves.
pub fn Circuits.set_reserve(edit self, id: LinkId, reserve: Size) {
  claim @links.get(id) is some(link) and link.reserve == reserve
  claim @changes_only_link(id, old self)
  claim @has_sessions_of(old self)
  claim every other: LinkId { @free(other) == (old self).free(other) }

  @links.at_to_edit(id).reserve = reserve
}

// A target may be below what's busy. The link then shrinks as its sessions end by themselves.
pub fn Circuits.set_target(edit self, id: LinkId, target: Target) {
  claim @target(id) == target
  claim @changes_only_link(id, old self)
  claim @has_sessions_of(old self)

  @links.at_to_edit(id).target = target
}

// The link has no circuits until it's given a target.
pub fn Circuits.add_link(edit self, id: LinkId) {
  proved require @target(id) is none
  claim @target(id) == 0 and @reserve(id) == 0
  claim @changes_only_link(id, old self) and @has_sessions_of(old self)

  @links.put(id, Link { target: 0 })
}
