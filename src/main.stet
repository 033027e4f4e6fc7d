// pricer --listen HOST:PORT --promotions FILE
//
// Prices shopping carts under competing promotions. README.md describes the protocol.

import cli
import net
import tasks
import server/listener
import ./live_list { Promotions }
import ./talk

data Options is cli.Cli {
  listen: net.Address,   // where clients connect
  promotions: cli.File,  // the promotion list, which is read again whenever it changes
}

// The exit code is 2 for a bad option or promotion list, and 1 for any other failure.
fn main() {
  options = cli.read<Options>("pricer")
  address = options.listen
  file = options.promotions.path()
  with Promotions = live_list.open(file) {
    has_listened = listener.serve(
      address.host,
      address.port,
      talk.options,
      port => Console.line("listening on {address.line_with_port(port)}"),
      connection => talk.handle_connection(edit connection),
      talk.send_goodbye,
      background: () => live_list.follow(file),
    )
    if not has_listened { tasks.quit(1) }
  }
}
