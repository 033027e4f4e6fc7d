// What calls get when a worker panics.
import net
import sim
import tasks
import server/scenarios { checkpoint, send_sigterm, write_bytes_until }
import ../model
import ../samples { cart_of, hard_case }
import ../worker { Pace }
import ./checkout {
  FaultList, Faults, SlowPace, ask, ask_on, call, hard_call, hard_calls, ids, lunch_call,
  promotions_with, replies_in, replies_within, tea_call, with_example, with_server,
}

with scenarios, Faults = FaultList(), Pace = SlowPace {}

test "after a worker panics, each call still gets one reply in time, and new calls are searched" {
  workers = each(1, 3)
  sim.allow_panics(workers)
  with_server(workers: workers, () => {
    since = checkpoint()
    expect replies_within(300ms, hard_calls("lost", 6, 2000)).is_empty()
    Faults.add(:after_slice, workers)
    expect replies_within(100ms).is_empty()
    expect Sim.panic_count() == workers and since.was_logged("a worker lost its searches")

    later = ask(tea_call("later", 4))
    expect later.id == "later" and later.finished and later.total() == 600

    // The lost calls get the last receipt that was reported for them.
    lost = replies_within(2s - Duration.from_ms(checkpoint().at - since.at))
    expect ids(lost) == List.filled_by(6, index => "lost{index}")
    for reply in lost {
      expect not reply.finished and reply.discount() > 0
      model.audit(hard_case().0, promotions_with(sale: 50), reply.priced())
    }

    expect replies_within(3s).is_empty()
    send_sigterm()
    expect since.exit_codes() == [0]
  })
}

test "calls from several clients that race with panics are each answered once" {
  sim.allow_panics(4)
  with_server(workers: 2, () => {
    Faults.add(:after_slice, 4)
    replies = simulate(only: [], () => tasks.map_index(3, client => {
      calls = hard_calls("hard{client}-", 2, 300) + tea_call("tea{client}", 4)
      replies_in(write_bytes_until("till-{client}", calls, 1s, _ => false).bytes())
    }))

    expect Sim.panic_count() == 4
    for client, own in replies {
      expect ids(own).sorted() == ["hard{client}-0", "hard{client}-1", "tea{client}"]
      expect own.all(reply => reply.discount() > 0)
    }
  })
}

test "a call whose search is lost before its first receipt is refused when it's due" {
  sim.allow_panics(1)
  sim.set_max_delay(0ms)
  with_example(() => {
    socket = net.connect("127.0.0.1", 8090)
    expect ask_on(socket, lunch_call("first", 100)).total() == 840

    Faults.add(:before_search, 1)
    start = Clock.monotonic()
    lost = ask_on(socket, lunch_call("lost", 100))
    expect lost.id == "lost" and lost.is_no_time() and Sim.panic_count() == 1
    expect 88 <= (Clock.monotonic() - start).ms() <= 90

    next = ask_on(socket, lunch_call("next", 100))
    expect next.id == "next" and next.finished and next.total() == 840
  })
}

// Calls that are sent at once, and how many of their searches are lost at each stage.
data Rush { deadlines: Deadlines, lost_at_once: Few, lost_later: Few, is_shut_down: Bool }
type Deadlines = List<ShortDeadline> where 1 <= it.size <= 12
type ShortDeadline = Int where 1 <= it <= 60
type Few = Int where 0 <= it <= 2

test "whatever keeps a call from being searched, it isn't priced in full" (rush: Rush) {
  set_time_limit(120s)
  sim.allow_panics(rush.lost_at_once + rush.lost_later)
  with_server(workers: 1, () => {
    Faults.add(:before_search, rush.lost_at_once)
    Faults.add(:after_slice, rush.lost_later)
    var calls = hard_call("hard", 2000), sent: List<Text> = ["hard"]
    for index, deadline_ms in rush.deadlines {
      sent.push("tea{index}")
      calls.add(call("tea{index}", deadline_ms, cart_of([("tea", 4, 300)])))
    }

    var replies = replies_within(10ms, calls)
    if rush.is_shut_down { send_sigterm() }
    replies.append(replies_within(3s))

    expect ids(replies).sorted() == sent.sorted()
    for reply in replies.filter(each => not each.is_no_time()) {
      expect if reply.id == "hard" { reply.discount() > 0 } else { reply.total() == 600 }
    }
  })
}
