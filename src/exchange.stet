// The state that all connections share: the callers, what each is doing, and the backbone that
// carries them. A change runs on a draft, so if it fails or panics, the state stays as it was and
// the other connections carry on.
import shared_state { SharedState, Table, Tx, Visitor }
import tasks
import ./backbone { Backbone }
import ./circuits { Route, SessionId }
import ./names { Name }
import ./topology { Topology }

// Once a caller has this many bytes unsent, its peer has to wait and nobody can ring it.
const backlog_size = 16 << 10

// A pair that asks again this soon after being turned away is redialing.
const redial_time = 10s

const caller_changed = tasks.Notify.new()

pub shared port Shared = SharedState<Exchange>

// Why a command wasn't carried out. The client is told the case's name.
pub type Rejection =
  | no_such_city
  | name_taken
  | already_attached
  | not_attached
  | no_such_caller
  | busy
  | already_in_call
  | no_call
  | not_connected
  | bad_text

type Stage = asking | asked | talking(SessionId)

// The two callers of a call always name each other as their peers.
data Call { peer: Name, stage: Stage }

data FailedCall { peer: Name, at: MonotonicTime }

// The outbox has the lines that the caller's own task has yet to send.
data Caller { city: Name, call: Call? = none, last_failure: FailedCall? = none, outbox: Text = "" }

fn Caller.is_redialing(self, peer: Name, now: MonotonicTime) -> Bool {
  @last_failure is some(failure) and failure.peer == peer and now - failure.at < redial_time
}

fn Caller.is_behind(self) -> Bool { @outbox.size >= backlog_size }

pub type Exchange { pub readonly backbone: Backbone, callers: Table<Text, Caller> = Table() }
  claim every method { identical(@backbone.topology, old @backbone.topology) }

fn Exchange.visit_tables(edit self, edit visitor: Visitor) {
  @backbone.visit_tables(edit visitor)
  @callers.visit(edit visitor)
}

pub fn new(take topology: Topology) -> SharedState<Exchange> {
  start = Exchange { backbone: backbone.new(topology, Clock.monotonic()) }
  shared_state.new(start, Exchange.visit_tables)
}

pub fn Exchange.update_reserves(edit self) {
  claim identical(@callers, old @callers)
  claim @backbone.circuits.has_sessions_of(old @backbone.circuits)

  @backbone.update_reserves(Clock.monotonic())
}

// Wakes this caller's task when it has something to do.
pub fn signal_for(name: Str) -> tasks.Notify { caller_changed.derive_from_text(name) }

pub fn Exchange.attach(edit self, name: Name, city: Name) fails Rejection {
  if not @backbone.topology.has_city(city) { fail Rejection.no_such_city }
  if @callers.has(name) { fail Rejection.name_taken }
  @callers.put(name, Caller { city })
}

pub fn Exchange.detach(edit self, edit tx: Tx, name: Name) {
  @end_any_call(edit tx, name)
  @callers.remove(name)
}

// Rings `peer`, or connects the two if `peer` has already asked for this caller.
pub fn Exchange.call(edit self, edit tx: Tx, name: Name, peer: Name) fails Rejection {
  if @callers.at(name).call is some(call) {
    if call.stage is not :asked { fail Rejection.already_in_call }
    if call.peer == peer { return @connect(edit tx, peer, name) }
  }

  callee = @callers.get(peer) else fail Rejection.no_such_caller
  if peer == name or callee.call is not none or callee.is_behind() { fail Rejection.busy }

  // Calling someone else declines a ring, so that nobody can keep a caller from calling out.
  @end_any_call(edit tx, name)
  @update(edit tx, name, Call { peer, stage: :asking }, "calling {peer}")
  @update(edit tx, peer, Call { peer: name, stage: :asked }, "ring {name}")
}

fn Exchange.connect(edit self, edit tx: Tx, caller: Name, callee: Name) {
  now = Clock.monotonic()
  is_redial = @callers.at(caller).is_redialing(callee, now)
  outcome = @backbone.connect(@callers.at(caller).city, @callers.at(callee).city, now, is_redial)
  for (name, peer) in [(caller, callee), (callee, caller)] {
    @callers.at_to_edit(name).last_failure = if outcome is :carried(_, _) {
      none
    } else {
      FailedCall { peer, at: now }
    }

    match outcome {
      :carried(session, route) => {
        call = Call { peer, stage: :talking(session) }
        @update(edit tx, name, call, "connected {peer} {session} {describe(route)}")
      }
      :refused(refusal) => @update(edit tx, name, none, "refused {peer} {refusal}")
      :blocked => @update(edit tx, name, none, "blocked {peer}")
    }
  }
}

fn describe(route: Route) -> Text {
  match route {
    :local => "local"
    :direct(_) => "direct"
    :detour(detour) => "via {detour.via}"
  }
}

// The other caller of this one's session.
fn Exchange.partner(self, name: Str) -> Name? {
  call = try @callers.at(name).call
  if call.stage is :talking(_) { call.peer } else { none }
}

pub fn Exchange.say(edit self, edit tx: Tx, name: Name, bytes: [u8]) fails Rejection {
  partner = @partner(name) else fail Rejection.not_connected

  // With a control character, such as CR, the text could pass for a line of the relay's own.
  if bytes.any(byte => (byte < ' ' and byte != '\t') or byte == 0x7f) { fail Rejection.bad_text }
  text = bytes.utf8() else fail Rejection.bad_text
  @tell(edit tx, partner, "said {text}")
}

// Whether this caller's input has to wait until its partner catches up.
pub fn Exchange.must_wait(self, name: Str) -> Bool {
  @partner(name) is some(partner) and @callers.at(partner).is_behind()
}

// Ends a session, withdraws a call or declines a ring.
pub fn Exchange.hang_up(edit self, edit tx: Tx, name: Name) fails Rejection {
  if @callers.at(name).call is none { fail Rejection.no_call }
  @end_any_call(edit tx, name)
}

fn Exchange.end_any_call(edit self, edit tx: Tx, name: Name) {
  call = @callers.at(name).call else return
  if call.stage is :talking(session) { @backbone.release(session, Clock.monotonic()) }
  @update(edit tx, name, none, "ended {call.peer}")
  @update(edit tx, call.peer, none, "ended {name}")
}

// Changes a caller's call, and tells the caller so.
fn Exchange.update(edit self, edit tx: Tx, name: Str, take call: Call?, line: Str) {
  @callers.at_to_edit(name).call = call
  @tell(edit tx, name, line)
}

fn Exchange.tell(edit self, edit tx: Tx, name: Str, line: Str) {
  @callers.at_to_edit(name).outbox.add("{line}\n")
  tx.wake_all(signal_for(name))
}

pub fn Exchange.has_output(self, name: Str) -> Bool { not @callers.at(name).outbox.is_empty() }

pub fn Exchange.take_output(edit self, edit tx: Tx, name: Str) -> Text {
  if @callers.at(name).is_behind() and @partner(name) is some(partner) {
    tx.wake_all(signal_for(partner))
  }

  replace(edit @callers.at_to_edit(name).outbox, "")
}
