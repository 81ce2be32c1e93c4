// geometry-link --listen HOST:PORT
//
// Shares one ruler-and-compass construction among graphing calculators.

import cli
import net
import tasks
import server/listener
import ./classroom { Classroom }
import ./session

data Options is cli.Cli {
  listen: net.Address,  // where calculators connect
}

// The exit code is 2 for a bad option, and 1 for any other failure.
fn main() {
  Options { listen: address } = cli.read<Options>("geometry-link")
  with Classroom = classroom.new() {
    has_listened = listener.serve(
      address.host,
      address.port,
      session.options,
      port => Console.line("listening on {address.line_with_port(port)}"),
      connection => session.handle_connection(edit connection),
      session.send_goodbye,
    )
    if not has_listened { tasks.quit(1) }
  }
}
