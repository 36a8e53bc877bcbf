// relay --listen HOST:PORT --backbone FILE [--window DURATION] [--operator-key FILE]
//
// Carries sessions between callers over a modeled backbone. README.md has the protocol.

import cli
import io
import net
import shared_state
import tasks
import server/listener
import ./exchange { Exchange, Shared }
import ./operators { Key }
import ./talk
import ./topology
import ./traffic

data Options {
  listen: net.Address,      // where callers connect
  backbone: cli.File,       // the links, one on each line as CITY CITY CIRCUITS
  window: Duration = 5m,    // how much of the past the reserves are worked out from
  operator_key: cli.File?,  // holds the key that lets a connection change links
} where window >= 1s, "--window has to be at least 1s"

Options is cli.Cli {
  backbone as "--backbone"
  operator_key as "--operator-key"
}

fn read_key(file: cli.File?) -> Key? {
  claim before operators.parse_key(given) { last io.read returned contents and contents == given }
  claim if file is none { succeeds and result is none }

  operators.parse_key(io.read((try file).path()))
}

fn keep_reserves_current(window: Duration) {
  claim before Exchange.update_reserves(_, length) { length == window }

  while tasks.sleep(window / traffic.periods_per_window) is :woke {
    // A panic here would otherwise end the process, and every session with it.
    tasks.isolated(
      () => shared_state.change(Shared, (state, _) => state.update_reserves(window))
    ) catch why {
      Log.line("the reserves weren't updated: {why}")
    }
  }
}

// The exit code is 2 for a bad option, and 1 for any other failure.
pub fn main() {
  // The relay starts from what the file says.
  claim before topology.parse(text) { last io.read_text returned contents and contents == text }
  claim before exchange.new(given) {
    last topology.parse returned parsed and identical(parsed, given)
  }

  // Every update goes through the one function that outlives its panic.
  claim never uses Exchange.update_reserves except [keep_reserves_current]

  // The only key is the one in the operator's file, and only a connection can give it.
  claim never uses operators.parse_key except [read_key]
  claim never uses operators.admit except [talk.handle_connection]

  options = cli.read<Options>("relay")
  address = options.listen
  key = read_key(options.operator_key)
  with Shared = exchange.new(topology.parse(io.read_text(options.backbone.path()))) {
    has_listened = listener.serve(
      address.host,
      address.port,
      talk.options,
      port => Console.line("listening on {address.line_with_port(port)}"),
      connection => talk.handle_connection(edit connection, key),
      talk.send_goodbye,
      background: () => keep_reserves_current(options.window),
    )
    if not has_listened { tasks.quit(1) }
  }
}
