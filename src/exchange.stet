// The state that all connections share: who is attached, and where. A change runs on a draft, so if
// it fails or panics, the state stays as it was and the other connections carry on.
import shared_state { SharedState, Table, Visitor }
import ./names { Name }
import ./topology { Topology }

pub shared port Shared = SharedState<Exchange>

// Why a command wasn't carried out. The client is told the case's name.
pub type Rejection = no_such_city | name_taken | already_attached

data Caller { city: Name }

pub type Exchange {
  pub readonly topology: Frozen<Topology>,
  callers: Table<Text, Caller> = Table(),
}

fn Exchange.visit_tables(edit self, edit visitor: Visitor) { @callers.visit(edit visitor) }

pub fn new(take topology: Topology) -> SharedState<Exchange> {
  shared_state.new(Exchange { topology: Frozen.of(topology) }, Exchange.visit_tables)
}

pub fn Exchange.attach(edit self, name: Name, city: Name) fails Rejection {
  if not @topology.has_city(city) { fail Rejection.no_such_city }
  if @callers.has(name) { fail Rejection.name_taken }
  @callers.put(name, Caller { city })
}

pub fn Exchange.detach(edit self, name: Str) { @callers.remove(name) }
