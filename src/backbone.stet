// The modeled network, which carries sessions between cities and knows nothing of callers.
import shared_state { Visitor }
import ./circuits { Circuits, Route, SessionId }
import ./topology { Topology }

pub type Backbone { pub readonly topology: Frozen<Topology>, pub readonly circuits: Circuits }

pub type Outcome = carried(session: SessionId, route: Route) | refused | blocked

pub fn new(take topology: Topology) -> Backbone {
  Backbone { circuits: circuits.new(topology.links), topology: Frozen.of(topology) }
}

pub fn Backbone.visit_tables(edit self, edit visitor: Visitor) {
  @circuits.visit_tables(edit visitor)
}

pub fn Backbone.connect(edit self, from: Str, to: Str) -> Outcome {
  if from == to { return :carried(@circuits.start(:local), :local) }
  match @circuits.decide(@topology.paths(from, to)) {
    :carry(route) => :carried(@circuits.start(route), route)
    :refuse(_) => :refused
    :block => :blocked
  }
}

pub fn Backbone.release(edit self, session: SessionId) { @circuits.end(session) }
