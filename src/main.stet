// bench-supply --listen HOST:PORT
//
// A simulated three-channel power supply, which takes SCPI-style commands over TCP.

import cli
import net
import shared_state
import tasks
import server/listener
import ./instrument { Instrument }
import ./talk { Bench }

// Only these two functions run the instrument, and they decide what happens if that's stopped.
claim never uses Bench except [talk.run_lines, talk.queue_error]

data Options is cli.Cli {
  listen: net.Address,  // where clients connect
}

// The exit code is 2 for a bad option, and 1 for any other failure.
fn main() {
  Options { listen: address } = cli.read<Options>("bench-supply")
  with Bench = shared_state.new(Instrument(Clock.monotonic())) {
    has_listened = listener.serve(
      address.host,
      address.port,
      talk.options,
      port => Console.line("listening on {address.line_with_port(port)}"),
      connection => talk.handle_connection(edit connection),
      talk.handle_end,
    )
    if not has_listened { tasks.quit(1) }
  }
}
