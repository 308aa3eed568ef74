// infusion --listen HOST:PORT
//
// Simulates the vacuum infusion of wind turbine blades. README.md describes the protocol.

import cli
import net
import tasks
import server/listener
import ./clock
import ./flow
import ./mold { Mold }
import ./resin { Resin }
import ./state { Shared }
import ./talk

// Resin enters and leaves the cloth only in the one function whose claims tie that to the valves.
claim never uses Resin.draw except [Mold.move_resin]
claim never uses Resin.bleed except [Mold.move_resin]

// It goes from cell to cell only in the one whose claim says that they touch.
claim never uses Resin.seep except [flow.spread]

data Options is cli.Cli {
  listen: net.Address,  // where clients connect
}

// The exit code is 2 for a bad option, and 1 for any other failure.
fn main() {
  Options { listen: address } = cli.read<Options>("infusion")
  with Shared = state.new() {
    has_listened = listener.serve(
      address.host,
      address.port,
      talk.options,
      port => Console.line("listening on {address.line_with_port(port)}"),
      connection => talk.handle_connection(edit connection),
      talk.send_goodbye,
      background: clock.keep_pace,
    )
    if not has_listened { tasks.quit(1) }
  }
}
