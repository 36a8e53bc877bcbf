// Handles one connection: it reads each line, parses it, and sends the reply.
import net
import shared_state
import tasks
import server/listener
import ./exchange { Action, Exchange, Shared }
import ./names { Name }
import ./operators { Key, Operator }
import ./rejections { Rejection }
import ./report
import ./topology { Target }

const max_line_size = 4096

// An operator's change copies each refusal whose mark it takes back. For every circuit of its link,
// a resize may copy one, and a reroute may copy two and a route.
const change_memory = topology.max_circuits * 3 * 1024
const max_memory = (1 << 20) + max(report.memory_needed(topology.max_links), change_memory)

pub const options: listener.Options = listener.Options {
  shutdown_timeout: 4s,
  limits: tasks.Limits { cpu: :per_slice(10s), memory: max_memory },
  files_per_connection: 0,
  memory_per_connection: 64 << 10,
}

type Command =
  | cities
  | attach(name: Name, city: Name)
  | call(Name)
  | say(List<u8>)
  | hang_up
  | report
  | refusals(from: Int)
  | operator(key: Text)
  | resize(one: Name, other: Name, target: Target)
  | reroute(one: Name, other: Name)
  | quit

fn parse_command(line: [u8]) -> Command? {
  claim if line.starts_with("say ") { result is some(:say(text)) and text == line[4..] }

  if line.strip_prefix("say ") is some(text) { return :say(text) }
  match (try line.utf8()).words().list() {
    ["cities"] => :cities
    ["attach", name, city] => :attach(try Name.of(name), try Name.of(city))
    ["call", name] => :call(try Name.of(name))
    ["say"] => :say([])
    ["hangup"] => :hang_up
    ["report"] => :report
    ["refusals"] => :refusals(1)
    ["refusals", from] => :refusals(try from.parse_digits(10))
    ["operator", key] => :operator(key)
    ["resize", one, other, number] =>
      :resize(try Name.of(one), try Name.of(other), try Target.of(try number.parse_digits(10)))
    ["reroute", one, other] => :reroute(try Name.of(one), try Name.of(other))
    ["quit"] => :quit
    else => none
  }
}

// However the connection ends, even in a panic, this is dropped. That detaches the caller, and
// frees the circuits of its session.
unique type Attachment { name: Name } cleanup detach(name)

fn detach(name: Name) {
  shared_state.change(Shared, (state, tx) => state.detach(edit tx, name))
}

type Client { attachment: Attachment? = none, operator: Operator? = none }

fn Client.name(self) -> Name fails Rejection { @attachment?.name else fail Rejection.not_attached }

pub fn handle_connection(edit connection: listener.Connection, key: Key?) {
  claim never uses Exchange.call except [Client.run]
  claim never uses Exchange.say except [Client.run]
  claim never uses Exchange.hang_up except [Client.run]
  claim never uses Exchange.resize except [Client.run]
  claim never uses Exchange.reroute except [Client.run]
  claim never uses operators.admit except [Client.run]
  claim never uses Exchange.reply except [Client.reply]
  claim never uses Exchange.owe_error except [Client.owe_error]
  claim never uses Exchange.take_output except [Client.serve_caller]

  var client = Client {}
  loop {
    if client.attachment?.name is some(name) {
      return client.serve_caller(edit connection, name, key)
    }

    if client.serve_line(edit connection, key) is some(farewell) {
      return connection.send(farewell)
    }
  }
}

// A caller's output is written by a second task, so that neither direction waits for the other.
fn Client.serve_caller(edit self, edit connection: listener.Connection, name: Name, key: Key?) {
  proved require @attachment?.name == name
  claim before Exchange.take_output(_, _, owner) { owner == name }

  connection.flush()
  socket = connection.socket
  (ending, unsent) =
    tasks.race(() => @serve_input(edit connection, key), () => write_output(socket, name))
  var rest = unsent else fail listener.EndReason.aborted
  rest.extend(take_output(name))
  @attachment = none  // The partner needn't wait while this caller reads the rest.

  if ending is :farewell(line) { rest.extend(line) }
  connection.send(rest)
  connection.flush()
  connection.mark_idle()
  if ending is :failure(reason) { fail reason }
}

type Ending = farewell(Text) | failure(listener.EndReason)

// Once this returns, the caller's outbox has all that it's owed.
fn Client.serve_input(edit self, edit connection: listener.Connection, key: Key?) -> Ending {
  ending = Ending.farewell(@serve_lines(edit connection, key)) catch reason { :failure(reason) }
  @wait_to(:close) catch reason { return :failure(reason) }
  ending
}

fn Client.serve_lines(edit self, edit connection: listener.Connection, key: Key?) -> Text {
  loop {
    if @serve_line(edit connection, key) is some(farewell) { return farewell }
  }
}

// Sends the caller's outbox until it's canceled, and returns what it had taken but not sent.
// Returns none if the caller has to be dropped.
fn write_output(socket: net.ConnId, name: Name) -> List<u8>? {
  while exchange.signal_for(name).wait_until(forever, () => has_output(name)) {
    output = take_output(name)
    (outcome, sent) = net.write_counted(socket, output, options.write_timeout)
    match outcome {
      // A caller that has gone gets no output, but its input is still read to the end.
      :sent | :closed | :malformed => {}
      :canceled => return copy output.bytes[sent..]
      :timed_out => {
        Log.line("a caller was dropped, as it accepted no output for {options.write_timeout}")
        return none
      }
    }
  }

  some([])
}

fn has_output(name: Str) -> Bool { shared_state.read(Shared, state => state.has_output(name)) }

fn take_output(name: Str) -> Text {
  shared_state.change(Shared, (state, tx) => state.take_output(edit tx, name))
}

// Reads a line and acts on it. If the connection should then close, returns the last line to send.
fn Client.serve_line(edit self, edit connection: listener.Connection, key: Key?) -> Text? {
  connection.mark_idle()  // A shutdown doesn't wait for a connection that is between requests.

  // A caller may only be waiting for a ring, and an operator for a link to drain. TCP keepalive
  // drops a dead one.
  if @attachment is not none or @operator is not none { connection.idle_timeout = forever }
  @wait_to(:read_line)
  line = connection.read_line(max_line_size)
  if line.trim().is_empty() { return none }

  // A bad line closes the connection, since the client may be speaking some other protocol.
  command = parse_command(line) else return Rejection.bad_command.line()

  // Text adds nothing to the caller's own outbox, unless it's rejected.
  if command is not :say(_) { @wait_to(:answer) }
  if command is :cities | :report | :refusals(_) { reserve_memory_for_listing(edit connection) }
  reply = @run(command, key) catch rejection {
    error = rejection.line()
    if rejection is :wrong_key { return error }
    if rejection is :not_connected and @owe_error() { return none }
    @wait_to(:answer)
    error
  }

  if command is :quit { return reply }
  if not reply.is_empty() { @reply(edit connection, reply) }
  none
}

fn reserve_memory_for_listing(edit connection: listener.Connection) {
  links = shared_state.read(Shared, state => state.backbone.topology.links.size)
  connection.reserve_memory(report.memory_needed(links))
}

// outboxes.stet says who has to wait. The socket isn't watched meanwhile, since a caller that has
// gone may have left text in it.
fn Client.wait_to(self, action: Action) {
  name = @attachment?.name else return
  signal = exchange.signal_for(name)

  // A shutdown doesn't end this wait, which is why it's short.
  while not signal.wait_until(
    1s,
    () => not shared_state.read(Shared, state => state.must_wait(name, action)),
  ) {
    if listener.is_draining() { fail listener.EndReason.draining }
    if tasks.is_canceled() { fail listener.EndReason.aborted }
  }
}

// Only a caller has an outbox.
fn Client.reply(self, edit connection: listener.Connection, text: Str) {
  claim before Exchange.reply(_, _, name, _) { @attachment?.name == name }

  name = @attachment?.name else return connection.send(text)
  shared_state.change(Shared, (state, tx) => state.reply(edit tx, name, text))
}

fn Client.owe_error(self) -> Bool {
  claim before Exchange.owe_error(_, name) { @attachment?.name == name }

  name = @attachment?.name else return false
  shared_state.change(Shared, (state, _) => state.owe_error(name))
}

// Returns the reply, which is empty for a command that answers through the outbox.
fn Client.run(edit self, command: Command, key: Key?) -> Text fails Rejection {
  // A connection acts only in its own name, and passes on just what its client sent.
  claim before Exchange.say(_, _, name, bytes) {
    old @attachment?.name == name and command is :say(text) and text == bytes
  }

  claim before Exchange.call(_, _, name, peer) {
    old @attachment?.name == name and command == :call(peer)
  }

  claim before Exchange.hang_up(_, _, name) {
    old @attachment?.name == name and command is :hang_up
  }

  // And it passes on all of it, once it has attached.
  spec is_attached = old @attachment is not none
  claim if is_attached and command is :say(_) { Exchange.say called }
  claim if is_attached and command is :call(_) { Exchange.call called }
  claim if is_attached and command is :hang_up { Exchange.hang_up called }

  // The name that it holds is the one that it attached under.
  claim if succeeds and command is :attach(name, city) {
    @attachment?.name == name and Exchange.attach(_, name, city) returned _
  } else {
    @attachment?.name == old @attachment?.name
  }

  // It becomes an operator by giving the key, and in no other way.
  spec gives_key = command is :operator(given) and key is some(known) and known.is_exactly(given)
  claim (@operator is not none) == (old @operator is not none or gives_key)
  claim if command is :operator(_) { succeeds == gives_key }

  // Only an operator resizes a link, and just as it asked.
  claim before Exchange.resize(_, _, one, other, target) {
    old @operator is not none and command == :resize(one, other, target)
  }

  claim if old @operator is not none and command is :resize(_, _, _) { Exchange.resize called }

  // The same goes for moving sessions.
  claim before Exchange.reroute(_, _, one, other) {
    old @operator is not none and command == :reroute(one, other)
  }

  claim if old @operator is not none and command is :reroute(_, _) { Exchange.reroute called }

  match command {
    :cities => {
      cities = shared_state.read(Shared, state => state.backbone.topology.cities())
      return "cities {cities.join(" ")}\n"
    }
    :attach(name, city) => {
      if @attachment is not none { fail Rejection.already_attached }
      shared_state.change(Shared, (state, _) => state.attach(name, city))
      @attachment = Attachment { name }
      return "attached {name} {city}\n"
    }
    :call(peer) => {
      name = @name()
      shared_state.change(Shared, (state, tx) => state.call(edit tx, name, peer))
    }
    :say(text) => {
      name = @name()
      shared_state.change(Shared, (state, tx) => state.say(edit tx, name, text))
    }
    :hang_up => {
      name = @name()
      shared_state.change(Shared, (state, tx) => state.hang_up(edit tx, name))
    }
    :report => {
      return shared_state.read(Shared, state => report.summary(state.backbone, Clock.monotonic()))
    }
    :refusals(from) => {
      return shared_state.read(
        Shared,
        state => report.page(state.backbone, from, Clock.monotonic()),
      )
    }
    :operator(given) => {
      @operator = operators.admit(key, given) else fail Rejection.wrong_key
      return "operator ok\n"
    }
    :resize(one, other, target) => {
      operator = @operator else fail Rejection.not_operator
      return shared_state.change(Shared, (state, _) => {
        id = state.resize(operator, one, other, target)
        report.resized(state.backbone, id)
      })
    }
    :reroute(one, other) => {
      operator = @operator else fail Rejection.not_operator
      return shared_state.change(Shared, (state, _) => {
        (id, moved) = state.reroute(operator, one, other)
        report.rerouted(state.backbone, id, moved)
      })
    }
    :quit => return "bye\n"
  }

  ""
}

// The listener calls this whenever a connection ends, unless handle_connection returned normally.
pub fn send_goodbye(socket: net.Conn, reason: listener.EndReason) {
  match reason {
    :full => _ = Net.write(socket, "error relay_full\n")
    :too_long => _ = Net.write(socket, "error line_too_long\n")
    :draining | :idle | :stopped(_) | :closed | :aborted => {}
  }
}
