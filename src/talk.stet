// Handles one connection: it hands each call to the workers, and sends each reply as soon as its
// search ends or its deadline is near. It never searches, so no cart can make it late.
import net
import tasks
import server/config
import server/listener { Connection }
import ./desk { Answer, ClientId, Desk, Job, Ticket, replies_for }
import ./live_list { Promotions }
import ./protocol { Call, Refusal, max_line_size }

const batch_size = 64 << 10      // how much is read or written between looks at the clock
const max_read_ahead = 16 << 20  // how much a client may send while it isn't reading
const shutdown_grace = 1s        // how much longer calls are searched after SIGTERM

// A checkout keeps its connection open through quiet hours. TCP keepalive drops a dead one.
pub const options: listener.Options = listener.Options {
  idle_timeout: forever,
  read_timeout: 60s,
  shutdown_timeout: 4s,
  files_per_connection: 0,
  limits: tasks.Limits { cpu: :per_slice(10s), memory: 256 << 20 },
}

// However the connection ends, its cleanup abandons the searches that nobody is waiting for.
unique type Client { id: ClientId } cleanup Desk.leave(id)

type Session {
  client: ClientId,
  calls_read: Int = 0,
  is_skipping_line: Bool = false,
  output: Text = "",
}

pub fn handle_connection(edit connection: Connection) fails listener.EndReason {
  client = Client { id: Desk.join() }
  var session = Session { client: client.id }
  session.serve(edit connection) catch reason {
    // A client that has only closed its sending side is still owed its replies.
    if reason is not :closed { fail reason }
  }

  session.finish(edit connection)
}

fn Session.serve(edit self, edit connection: Connection) fails listener.EndReason {
  client = @client
  loop {
    // A shutdown ends an idle connection at once, so one that's owed a reply mustn't be marked.
    wait = @time_to_wait()
    if wait is none { connection.mark_idle() }
    event = connection.wait_for_more_input_or(
      replies_for(client),
      wait else forever,
      () => Desk.has_ended_calls(client),
    )
    if event is :input { connection.skip(@read_calls(connection.buffered())) }
    @send_replies(edit connection, Clock.monotonic())
    if listener.is_draining() and not connection.buffered().has('\n') { return }
  }
}

// Answers the calls that are still open, once no more will be read.
fn Session.finish(edit self, edit connection: Connection) fails listener.EndReason {
  client = @client
  var cutoff: MonotonicTime? = none
  loop {
    now = Clock.monotonic()
    if cutoff is none and listener.is_draining() { cutoff = now + shutdown_grace }
    is_cut_off = cutoff is some(time) and now >= time
    @send_replies(edit connection, if is_cut_off { now + forever } else { now })

    wait = @time_to_wait() else return
    _ = replies_for(client).wait_until(wait, () => Desk.has_ended_calls(client))
    if tasks.is_canceled() { fail :aborted }
  }
}

// Returns none if the client isn't owed a reply. SIGTERM doesn't end these waits, so they're short.
fn Session.time_to_wait(self) -> Duration? {
  due = Desk.next_due(@client) else return if Desk.has_ended_calls(@client) { 0s } else { none }
  (due - Clock.monotonic()).clamp(0s, 100ms)
}

// ## Reading

// Takes a batch of whole lines from the input, and returns how many bytes it consumed. Every
// shopper shares the connection, so a bad line is refused without closing it.
fn Session.read_calls(edit self, input: [u8]) -> Size {
  received = Clock.monotonic()
  var consumed: Size = 0
  while consumed < batch_size {
    (line, rest) = input[consumed..].cut('\n')
    if line.size > max_line_size and not @is_skipping_line {
      @output.add(Refusal { error: :too_long, message: "a line can't be over 1 MiB" }.reply())
      @is_skipping_line = true
    }

    if rest is none {
      return if @is_skipping_line { input.size } else { consumed }
    }

    consumed += line.size + 1
    if replace(edit @is_skipping_line, false) { continue }
    @submit(protocol.parse_call(line), received) catch refusal { @output.add(refusal.reply()) }
  }

  consumed
}

fn Session.submit(edit self, take call: Call, received: MonotonicTime) fails Refusal {
  // The job has the call's own id, cart and deadline, and the list that's in effect now.
  claim before Desk.submit(submitted) {
    submitted.id == old call.id
      and submitted.cart == old call.cart
      and submitted.ticket.due == received + search_time(Duration.from_ms(old call.deadline_ms))
      and last Promotions.lend(submitted.ticket.due) returned list
      and identical(submitted.list, list)
  }

  @calls_read += 1
  due = received + search_time(Duration.from_ms(call.deadline_ms))
  ticket = Ticket { due, client: @client, number: @calls_read }
  job = Job { ticket, id: call.id, list: Promotions.lend(due), cart: take call.cart }
  if not (config.has_memory_for_growth() and Desk.submit(Frozen.of(job))) {
    fail Refusal { id: call.id, error: :busy, message: "too many calls are in progress" }
  }
}

// Leaves some of the deadline for a late timer, and for sending the reply.
fn search_time(deadline: Duration) -> Duration {
  // For every deadline that a call can have, it leaves 2 to 50 ms, and at most 2 ms and a tenth.
  claim if 1ms <= deadline <= 60s {
    2ms <= deadline - result <= 50ms and deadline - result <= 2ms + deadline / 10
  }

  deadline - min(2ms + deadline / 10, 50ms)
}

// ## Writing

// Sends the refusals so far, and the replies to calls that have ended or are due by `time`.
fn Session.send_replies(edit self, edit connection: Connection, time: MonotonicTime)
    fails listener.EndReason {
  for answer in Desk.collect(@client, time) {
    add_reply(edit @output, answer)
    if @output.size >= batch_size { @flush(edit connection) }
  }

  if not @output.is_empty() { @flush(edit connection) }
}

fn Session.flush(edit self, edit connection: Connection) fails listener.EndReason {
  connection.send_while_reading(replace(edit @output, ""), max_read_ahead)
}

fn add_reply(edit output: Text, answer: Answer) {
  match answer {
    :reply(text) => output.add(text.value)
    :unpriced(job) => {
      message = "the call was due before its cart could be priced"
      output.add(Refusal { id: job.id, error: :no_time, message }.reply())
    }
  }
}

pub fn send_goodbye(socket: net.Conn, reason: listener.EndReason) {
  match reason {
    :full => _ = Net.write(socket, Refusal { error: :busy, message: "the server is full" }.reply())
    :draining | :idle | :too_long | :stopped(_) | :closed | :aborted => {}
  }
}
