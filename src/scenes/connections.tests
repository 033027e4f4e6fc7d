// Clients that are slow, quiet or gone.
import net
import server/scenarios { close, wait, write_bytes }
import ../samples { cart_of }
import ../worker { Pace }
import ./checkout {
  FaultList, Faults, SlowPace, call, ids, lunch, lunch_call, replies_in, with_example, ask,
  hard_call, tea_call, with_server,
}

with scenarios, Faults = FaultList(), Pace = SlowPace {}

test "half a line doesn't hold back a reply" {
  with_server(() => {
    next = tea_call("next", 1)
    expect ask(hard_call("hard", 300) + next[..20]).id == "hard"
    expect ask(next[20..]).id == "next"
  })
}

test "a client that leaves doesn't disturb another" {
  with_server(() => {
    expect ask(hard_call("abandoned", 500) + tea_call("a", 1)).id == "a"
    close("till")
    wait(1s)
    expect ask(tea_call("b", 1)).id == "b"
  })
}

test "a client that stops sending gets a reply to each whole line, even under one id" {
  with_example(() => {
    socket = net.connect("127.0.0.1", 8090)
    socket.add(lunch_call("ann", 100) + call("ann", 100, cart_of(lunch)))
    socket.add(lunch_call("bob", 100).trim_end())
    Net.shutdown(socket)

    var received = List<u8>()
    while socket.next() is some(bytes) { received.extend(bytes) }

    replies = replies_in(received)
    expect ids(replies) == ["ann", "ann"] and replies.all(reply => reply.finished)
    expect replies.map(reply => reply.priced().total_cents).sorted() == [840, 900]
  })
}

test "a quiet connection stays open" {
  with_server(() => {
    expect ask(tea_call("a", 1)).id == "a"
    wait(10m)
    expect ask(tea_call("b", 1)).id == "b"
  })
}

test "a client that stalls in the middle of a line is dropped" {
  with_server(() => {
    expect not write_bytes("till", tea_call("a", 1)[..20], 59s).is_closed()
    expect write_bytes("till", "", 5s).is_closed()
  })
}
