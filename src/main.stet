// relay --listen HOST:PORT --backbone FILE
//
// Carries sessions between callers over a modeled backbone. README.md has the protocol.

import cli
import io
import net
import tasks
import server/listener
import ./exchange { Shared }
import ./talk
import ./topology

data Options {
  listen: net.Address,  // where callers connect
  backbone: cli.File,   // the links, one on each line as CITY CITY CIRCUITS
}

Options is cli.Cli { backbone as "--backbone" }

// The exit code is 2 for a bad option, and 1 for any other failure.
fn main() {
  options = cli.read<Options>("relay")
  address = options.listen
  with Shared = exchange.new(topology.parse(io.read_text(options.backbone.path()))) {
    has_listened = listener.serve(
      address.host,
      address.port,
      talk.options,
      port => Console.line("listening on {address.line_with_port(port)}"),
      connection => talk.handle_connection(edit connection),
      talk.send_goodbye,
    )
    if not has_listened { tasks.quit(1) }
  }
}
