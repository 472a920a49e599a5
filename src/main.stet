// polka --listen HOST:PORT [--turn-time 90s]
//
// Serves The Polka and the Plates to players who connect with a line-by-line client.

import cli
import net
import tasks
import server/listener
import ./state { Shared }
import ./talk

type TurnTime = Duration where it >= 1s

data Options is cli.Cli {
  listen: net.Address,        // where players connect
  turn_time: TurnTime = 90s,  // how long a player may take over a turn
}

// The exit code is 2 for a bad option, and 1 for any other failure.
fn main() {
  Options { listen: address, turn_time } = cli.read<Options>("polka")
  with Shared = state.new(turn_time) {
    has_listened = listener.serve(
      address.host,
      address.port,
      talk.options,
      port => Console.line("listening on {address.line_with_port(port)}"),
      connection => talk.handle_connection(edit connection),
      talk.send_goodbye,
      background: state.keep_time,
    )
    if not has_listened { tasks.quit(1) }
  }
}
