// pricer --listen HOST:PORT --promotions FILE
//
// Prices shopping carts under competing promotions. README.md describes the protocol.

import cli
import cores
import net
import tasks
import server/listener
import ./desk { Board, Desk }
import ./live_list { Promotions }
import ./protocol
import ./talk
import ./worker

// Only a search writes a receipt into a reply, so no cart is priced without one.
claim never uses protocol.receipt_reply except [worker.Running.run_slice]

// Only a worker can end a call before it's due.
claim never uses Desk.report except [worker.work]

data Options is cli.Cli {
  listen: net.Address,   // where clients connect
  promotions: cli.File,  // the promotion list, which is read again whenever it changes
}

// The exit code is 2 for a bad option or promotion list, and 1 for any other failure.
fn main() {
  options = cli.read<Options>("pricer")
  file = options.promotions.path()
  with Promotions = live_list.open(file), Desk = Board.new() {
    // The core that frees lists is nearly always asleep, so it doesn't need a processor to itself.
    cores.each((cores.count() + 1).clamp(3, 256), core => match core {
      0 => serve(options.listen, file)
      1 => live_list.free_replaced()
      else => worker.run(core)
    })
  }
}

fn serve(address: net.Address, file: Path) {
  has_listened = listener.serve(
    address.host,
    address.port,
    talk.options,
    port => Console.line("listening on {address.line_with_port(port)}"),
    connection => talk.handle_connection(edit connection),
    talk.send_goodbye,
    background: () => live_list.follow(file),
  )
  if not has_listened { tasks.quit(1) }
  Desk.close()
}
