// When replies go out, and how a worker's time is shared among its calls.
import json
import net
import sim
import tasks
import server/scenarios { checkpoint, write_bytes }
import ../model
import ../samples { cart_of, hard_case, shirt_bundles }
import ../worker { Pace }
import ./checkout {
  FaultList, Faults, SlowPace, Reply, ask, ask_on, call, hard_call, hard_calls, ids, lunch_call,
  promotions_with, replies_within, send, tea_call, with_example, with_list, with_server,
}

with scenarios, Faults = FaultList(), Pace = SlowPace {}

// ## One call

test "a hard cart gets its best receipt so far, just before its deadline" {
  with_server(() => {
    start = checkpoint().at
    expect write_bytes("till", hard_call("hard", 1000), 900ms).bytes().is_empty()
    time_left = 1s - Duration.from_ms(checkpoint().at - start)
    reply = json.decode<Reply>(write_bytes("till", "", time_left).bytes())

    receipt = reply.priced()
    expect not reply.finished and receipt.discount_cents > 0
    model.audit(hard_case().0, promotions_with(sale: 50), receipt)
  })
}

// Returns a call's reply, and how long that took. The scene's own connections only look for a reply
// now and then, so this opens one itself. A first call makes sure that it has been accepted.
fn timed(text: Str) -> (Reply, Duration) {
  socket = net.connect("127.0.0.1", 8090)
  _ = ask_on(socket, tea_call("first", 1))
  start = Clock.monotonic()
  reply = ask_on(socket, text)
  (reply, Clock.monotonic() - start)
}

test "every deadline is kept, and most of it is spent searching" {
  // Each is a deadline, and how long before it NOTES.md has the reply go out.
  (deadline_ms, margin_ms) =
    each((10, 3), (20, 4), (50, 7), (100, 12), (200, 22), (290, 31), (600, 50), (3000, 50))
  sim.set_max_delay(0ms)
  with_server(() => {
    (reply, took) = timed(hard_call("hard", deadline_ms))
    expect took.ms() < deadline_ms
    expect 0 <= took.ms() - (deadline_ms - margin_ms) <= 2  // Timers are rounded up.
    expect not reply.finished and reply.discount() > 0
  })
}

test "a call that there's no time to search is refused, and can be sent again" {
  with_example(() => {
    for deadline_ms in [1, 2] {
      reply = ask(lunch_call("ann", deadline_ms))
      expect reply.id == "ann" and reply.is_no_time()
    }

    again = ask(lunch_call("ann", 100))
    expect again.id == "ann" and again.finished and again.discount() == 360 and again.total() == 840
  })
}

test "a search that finds nothing to save still gives a receipt" {
  with_example(() => {
    soap = ask(call("soap", 100, cart_of([("soap", 1, 200)])))
    expect soap.finished and soap.discount() == 0 and soap.total() == 200
    empty = ask(call("empty", 100, cart_of([])))
    expect empty.finished and empty.total() == 0
  })
}

// ## Calls that compete

test "a short deadline is kept behind longer ones, while the workers are busy" {
  deadline_ms = each(20, 100, 200)
  with_server(() => {
    expect replies_within(100ms, hard_calls("slow", 100, 5000)).is_empty()
    (reply, took) = timed(hard_call("rushed", deadline_ms))
    expect took.ms() < deadline_ms and reply.discount() > 0
  })
}

test "an easy cart overtakes hard ones" {
  with_server(() => {
    calls = hard_call("slow", 800) + hard_call("sooner", 400) + tea_call("easy", 2)
    replies = send("till", calls, 3)
    expect replies.map(reply => reply.id) == ["easy", "sooner", "slow"]
    expect replies.map(reply => reply.finished) == [true, false, false]
  })
}

test "a worker with over 256 searches answers none early, and still serves a short deadline" {
  set_time_limit(120s)
  with_server(workers: 1, () => {
    expect replies_within(4s, hard_calls("hard", 300, 6000)).is_empty()
    bread = replies_within(100ms, call("bread", 100, cart_of([("bread", 1, 400)])))
    expect bread.map(reply => (reply.id, reply.finished)) == [("bread", true)]
    expect replies_within(1700ms).is_empty()

    hard = replies_within(300ms)
    expect ids(hard) == List.filled_by(300, index => "hard{index}")
    expect hard.all(reply => not reply.finished and reply.discount() > 0)
  })
}

// Its search takes a few slices, and saves 1,000,500 in the last of them.
fn shirts_call(id: Str, deadline_ms: Int) -> Text {
  call(id, deadline_ms, cart_of([("shirt", 2002, 2000)]))
}

test "in a rush, every call that has the time is finished" {
  set_time_limit(120s)
  with_list(shirt_bundles(), workers: 1, () => {
    calls = List.filled_by(400, index => shirts_call("{index}", 60_000)).join("")
    replies = replies_within(30s, calls)
    expect replies.size == 400
    expect replies.all(reply => reply.finished and reply.discount() == 1_000_500)
  })
}

test "a stream of easy calls doesn't keep a rush starting over" {
  set_time_limit(120s)
  with_list(shirt_bundles(), workers: 1, () => {
    rush = List.filled_by(300, index => shirts_call("{index}", 60_000)).join("")
    expect replies_within(10ms, rush).is_empty()
    socket = net.connect("127.0.0.1", 8090)
    for _ in 0..1500 {
      expect ask_on(socket, tea_call("tea", 1)).finished
      _ = tasks.sleep(15ms)
    }

    expect replies_within(10ms).count(reply => reply.finished) == 300
  })
}

test "a call that was set aside gets more turns while hard ones fill its worker" {
  set_time_limit(120s)
  with_list(shirt_bundles() + hard_case().1, workers: 1, () => {
    replies = replies_within(50s, shirts_call("shirts", 60_000) + hard_calls("hard", 300, 60_000))
    expect replies.map(reply => (reply.id, reply.finished)) == [("shirts", true)]
  })
}

test "a short deadline gets the slices that it needs in the middle of a rush" {
  set_time_limit(120s)
  with_list(shirt_bundles() + hard_case().1, workers: 1, () => {
    expect replies_within(100ms, hard_calls("hard", 600, 60_000)).is_empty()
    for _ in 0..10 {
      replies = replies_within(400ms, shirts_call("shirts", 200))
      expect replies.map(reply => (reply.id, reply.finished)) == [("shirts", true)]
    }
  })
}

test "each of 4,000 rushed calls gets its right price or is refused" {
  set_time_limit(120s)
  with_example(() => {
    sent = List.filled_by(4000, index => "{index}")
    replies = send("till", sent.map(id => lunch_call(id, 5)).join(""), 4000)
    expect ids(replies).sorted() == sent.sorted()
    expect replies.all(reply => reply.total() == 840 or reply.is_no_time())
    expect ask(lunch_call("after", 100)).total() == 840
  })
}
