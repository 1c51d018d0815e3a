// bender --listen HOST:PORT [--seed N]
//
// A simulated three-roll plate bender, which operator consoles drive over TCP. README.md lists the
// commands.

import cli
import net
import tasks
import server/listener
import ./state { Shared }
import ./talk

data Options is cli.Cli {
  listen: net.Address,  // where consoles connect
  seed: Int?,           // repeats the same hidden strengths on every run
}

// The exit code is 2 for a bad option, and 1 for any other failure.
fn main() {
  Options { listen: address, seed } = cli.read<Options>("bender")
  with Shared = state.new(seed else Random.below(Int.max_value())) {
    has_listened = listener.serve(
      address.host,
      address.port,
      talk.options,
      port => Console.line("listening on {address.line_with_port(port)}"),
      connection => talk.handle_connection(edit connection),
      talk.send_goodbye,
    )
    if not has_listened { tasks.quit(1) }
  }
}
