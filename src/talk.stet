// Drives one connection: when it reads a line, when it writes, and how it ends.
import net
import shared_state
import tasks
import server/listener
import ./clients { Client, Ending, Response }
import ./commands { Command }
import ./exchange { Action, Exchange, Shared }
import ./names { Name }
import ./operators { Key }
import ./rejections { Rejection }
import ./report
import ./topology

const max_line_size = 4096

// An operator's change copies each refusal whose mark it takes back. For every circuit of its link,
// a resize may copy one, and a reroute may copy two and a route.
const change_memory = topology.max_circuits * 3 * 1024
const max_memory = (1 << 20) + max(report.memory_needed(topology.max_links), change_memory)

pub const options: listener.Options = listener.Options {
  shutdown_timeout: 4s,
  limits: tasks.Limits { cpu: :per_slice(10s), memory: max_memory },
  files_per_connection: 0,
  memory_per_connection: 64 << 10,
}

pub fn handle_connection(edit connection: listener.Connection, key: Key?) {
  claim never uses Exchange.call except [Client.run]
  claim never uses Exchange.say except [Client.run]
  claim never uses Exchange.hang_up except [Client.run]
  claim never uses Exchange.resize except [Client.run]
  claim never uses Exchange.reroute except [Client.run]
  claim never uses operators.admit except [Client.run]
  claim never uses Exchange.reply except [Client.reply]
  claim never uses Exchange.owe_error except [Client.owe_error]
  claim never uses Exchange.take_output except [serve_caller]

  var client = Client()
  loop {
    if client.attachment?.name is some(name) {
      return serve_caller(edit client, edit connection, name, key)
    }

    match handle_line(edit client, edit connection, key) {
      none => {}
      some(:farewell(line)) => return connection.send(line)
      some(:failure(reason)) => fail reason
    }
  }
}

// A caller's output is written by a second task, so that neither direction waits for the other.
fn serve_caller(edit client: Client, edit connection: listener.Connection, name: Name, key: Key?) {
  proved require client.attachment?.name == name
  claim before Exchange.take_output(_, _, owner) { owner == name }

  connection.flush()
  socket = connection.socket
  (ending, unsent) = tasks.race(
    () => read_input(edit client, edit connection, key),
    () => write_output(socket, name),
  )
  var rest = unsent else fail listener.EndReason.aborted
  rest.extend(take_output(name))
  client.detach()  // The partner needn't wait while this caller reads the rest.

  if ending is :farewell(line) { rest.extend(line) }
  connection.send(rest)
  connection.flush()
  connection.mark_idle()
  if ending is :failure(reason) { fail reason }
}

// Handles the caller's lines until they end. Its outbox then has all that it's owed.
fn read_input(edit client: Client, edit connection: listener.Connection, key: Key?) -> Ending {
  loop {
    ending = handle_line(edit client, edit connection, key) else continue
    wait_to(client, :close) catch reason { return :failure(reason) }
    return ending
  }
}

// Sends the caller's outbox until it's canceled, and returns what it had taken but not sent.
// Returns none if the caller has to be dropped.
fn write_output(socket: net.ConnId, name: Name) -> List<u8>? {
  while exchange.signal_for(name).wait_until(forever, () => has_output(name)) {
    output = take_output(name)
    (outcome, sent) = net.write_counted(socket, output, options.write_timeout)
    match outcome {
      // A caller that has gone gets no output, but its input is still read to the end.
      :sent | :closed | :malformed => {}
      :canceled => return copy output.bytes[sent..]
      :timed_out => {
        Log.line("a caller was dropped, as it accepted no output for {options.write_timeout}")
        return none
      }
    }
  }

  some([])
}

fn has_output(name: Str) -> Bool { shared_state.read(Shared, state => state.has_output(name)) }

fn take_output(name: Str) -> Text {
  shared_state.change(Shared, (state, tx) => state.take_output(edit tx, name))
}

// Reads one line and answers it. Returns none if the connection goes on.
fn handle_line(edit client: Client, edit connection: listener.Connection, key: Key?) -> Ending? {
  {
    line = read_line(client, edit connection)
    if line.trim().is_empty() { return none }
    response = carry_out(edit client, edit connection, line, key) catch Rejection(rejection) {
      reject(client, rejection)
    }

    match response {
      :nothing => {}
      :reply(text) => client.reply(edit connection, text)
      :close(ending) => return ending
    }
  } catch reason {
    return :failure(reason)
  }

  none
}

fn read_line(client: Client, edit connection: listener.Connection) -> List<u8> {
  connection.mark_idle()  // A shutdown doesn't wait for a connection that is between requests.

  // A caller may only be waiting for a ring, and an operator for a link to drain. TCP keepalive
  // drops a dead one.
  if client.attachment is not none or client.operator is not none {
    connection.idle_timeout = forever
  }

  wait_to(client, :read_line)
  connection.read_line(max_line_size)
}

fn carry_out(
  edit client: Client,
  edit connection: listener.Connection,
  line: [u8],
  key: Key?,
) -> Response {
  command = commands.parse(line) else fail Rejection.bad_command
  make_room_for_answer(client, edit connection, command)
  client.run(command, key)
}

fn make_room_for_answer(client: Client, edit connection: listener.Connection, command: Command) {
  match command {
    :say(_) => {}  // It has no answer unless it's rejected.
    :cities | :report | :refusals(_) => {
      wait_to(client, :answer)
      links = shared_state.read(Shared, state => state.backbone.topology.links.size)
      connection.reserve_memory(report.memory_needed(links))
    }
    else => wait_to(client, :answer)
  }
}

fn reject(client: Client, rejection: Rejection) -> Response {
  if rejection.closes_connection() { return :close(:farewell(rejection.line())) }
  if rejection is :not_connected and client.owe_error() { return :nothing }
  wait_to(client, :answer)
  :reply(rejection.line())
}

// outboxes.stet says who has to wait. The socket isn't watched meanwhile, since a caller that has
// gone may have left text in it.
fn wait_to(client: Client, action: Action) {
  name = client.attachment?.name else return
  signal = exchange.signal_for(name)

  // A shutdown doesn't end this wait, which is why it's short.
  while not signal.wait_until(
    1s,
    () => not shared_state.read(Shared, state => state.must_wait(name, action)),
  ) {
    if listener.is_draining() { fail listener.EndReason.draining }
    if tasks.is_canceled() { fail listener.EndReason.aborted }
  }
}

// The listener calls this whenever a connection ends, unless handle_connection returned normally.
pub fn send_goodbye(socket: net.Conn, reason: listener.EndReason) {
  match reason {
    :full => _ = Net.write(socket, "error relay_full\n")
    :too_long => _ = Net.write(socket, "error line_too_long\n")
    :draining | :idle | :stopped(_) | :closed | :aborted => {}
  }
}
