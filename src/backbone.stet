// The modeled network, which carries sessions between cities and knows nothing of callers.
import shared_state { Visitor }
import ./circuits { Circuits, Route, SessionId }
import ./erlang
import ./topology { Topology }
import ./traffic { Traffic }

// What has become of the pairs that asked, since the relay started.
pub data Totals {
  direct: Int = 0,
  detoured: Int = 0,
  local: Int = 0,
  refused: Int = 0,
  blocked: Int = 0,
}

pub type Backbone {
  pub readonly topology: Frozen<Topology>,
  pub readonly circuits: Circuits,
  pub readonly traffic: Traffic,
  pub readonly totals: Totals = Totals {},
}

pub type Outcome = carried(session: SessionId, route: Route) | refused | blocked

pub fn new(take topology: Topology, now: MonotonicTime) -> Backbone {
  Backbone {
    circuits: circuits.new(topology.links),
    traffic: traffic.new(topology.links.size, now),
    topology: Frozen.of(topology),
  }
}

pub fn Backbone.visit_tables(edit self, edit visitor: Visitor) {
  @circuits.visit_tables(edit visitor)
  @traffic.visit_tables(edit visitor)
}

pub fn Backbone.connect(edit self, from: Str, to: Str, now: MonotonicTime) -> Outcome {
  if from == to {
    @totals.local += 1
    return :carried(@circuits.start(:local), :local)
  }

  paths = @topology.paths(from, to)
  if paths.direct is some(id) { @traffic.arrive(id) }
  match @circuits.decide(paths) {
    :carry(route) => {
      session = @circuits.start(route)
      @traffic.start(session, paths.direct, now)
      if route is :direct(_) { @totals.direct += 1 } else { @totals.detoured += 1 }
      :carried(session, route)
    }
    :refuse(_) => {
      @totals.refused += 1
      :refused
    }
    :block => {
      @totals.blocked += 1
      :blocked
    }
  }
}

pub fn Backbone.release(edit self, session: SessionId, now: MonotonicTime) {
  if @circuits.route(session) is not :local { @traffic.end(session, now) }
  @circuits.end(session)
}

// Closes a period of measurement, and sets every link's reserve to suit its load.
pub fn Backbone.update_reserves(edit self, now: MonotonicTime) {
  claim @circuits.has_sessions_of(old @circuits)

  @traffic.close_period(now)
  for id in 0..@topology.links.size {
    invariant @circuits.has_sessions_of(old @circuits)

    link = @circuits.link(id)
    reserve = erlang.reserve(@traffic.estimate(id).load(), link.circuits)
    if reserve != link.reserve { @circuits.set_reserve(id, reserve) }
  }
}
