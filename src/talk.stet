// Handles one connection: it reads each call, and sends the reply.
import net
import tasks
import server/listener
import ./live_list { Promotions }
import ./protocol { Refusal, max_line_size }
import ./search { Search }

// A checkout keeps its connection open through quiet hours. TCP keepalive drops a dead one.
pub const options: listener.Options = listener.Options {
  idle_timeout: forever,
  read_timeout: 60s,
  shutdown_timeout: 4s,
  files_per_connection: 0,
  limits: tasks.Limits { cpu: :per_slice(10s), memory: 256 << 20 },
}

pub fn handle_connection(edit connection: listener.Connection) {
  loop {
    connection.mark_idle()
    connection.send(answer(connection.read_line(max_line_size)))
  }
}

// Every shopper shares the connection, so a bad call doesn't close it.
fn answer(line: [u8]) -> Text {
  call = protocol.parse_call(line) catch refusal { return refusal.reply() }
  protocol.receipt_reply(call.id, Search.new(Promotions.current(), call.cart).receipt())
}

pub fn send_goodbye(socket: net.Conn, reason: listener.EndReason) {
  match reason {
    :full => _ = Net.write(socket, Refusal { error: :busy, message: "the server is full" }.reply())
    :draining | :idle | :too_long | :stopped(_) | :closed | :aborted => {}
  }
}
