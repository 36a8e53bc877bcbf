// Handles one connection: it reads each line, parses it, and sends the reply.
import net
import shared_state
import tasks
import server/listener
import ./exchange { Rejection, Shared }
import ./names { Name }

const max_line_size = 4096

pub const options: listener.Options = listener.Options {
  shutdown_timeout: 4s,
  limits: tasks.Limits { cpu: :per_slice(10s), memory: (1 << 20) + 16 * max_line_size },
  files_per_connection: 0,
}

type Command = cities | attach(name: Name, city: Name) | quit

fn parse_command(line: [u8]) -> Command? {
  match (try line.utf8()).words().list() {
    ["cities"] => :cities
    ["attach", name, city] => :attach(try Name.of(name), try Name.of(city))
    ["quit"] => :quit
    else => none
  }
}

// However the connection ends, even in a panic, this is dropped, and that detaches the caller.
unique type Attachment { name: Name } cleanup detach(name)

fn detach(name: Str) {
  shared_state.change(Shared, (exchange, _) => exchange.detach(name))
}

pub fn handle_connection(edit connection: listener.Connection) {
  var attachment: Attachment? = none
  loop {
    connection.mark_idle()  // A shutdown doesn't wait for a connection that is between requests.
    line = connection.read_line(max_line_size)

    // A bad line closes the connection, since the client may be speaking some other protocol.
    command = parse_command(line) else return connection.send("error bad_command\n")
    if command is :quit { return connection.send("bye\n") }
    run_command(edit connection, edit attachment, command) catch Rejection(rejection) {
      connection.send("error {rejection.name}\n")
    }
  }
}

fn run_command(
  edit connection: listener.Connection,
  edit attachment: Attachment?,
  command: Command,
) {
  match command {
    :cities => {
      cities = shared_state.read(Shared, exchange => exchange.topology.cities())
      connection.send("cities {cities.join(" ")}\n")
    }
    :attach(name, city) => {
      if attachment is not none { fail Rejection.already_attached }
      shared_state.change(Shared, (exchange, _) => exchange.attach(name, city))
      attachment = Attachment { name }
      connection.idle_timeout = forever  // A caller may only wait. TCP keepalive drops a dead one.
      connection.send("attached {name} {city}\n")
    }
    :quit => {}
  }
}

// The listener calls this whenever a connection ends, unless handle_connection returned normally.
pub fn send_goodbye(socket: net.Conn, reason: listener.EndReason) {
  match reason {
    :full => _ = Net.write(socket, "error relay_full\n")
    :too_long => _ = Net.write(socket, "error line_too_long\n")
    :draining | :idle | :stopped(_) | :closed | :aborted => {}
  }
}
