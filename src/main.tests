// These tests run the real main on a simulated network and clock.
import json
import net
import sim
import tasks
import server/scenarios {
  checkpoint, close, reload_config, run_command, send_sigterm, wait, write_bytes, write_bytes_until,
  write_file,
}
import ./cart { Cart }
import ./model
import ./promotions { ListFile, Promotion, PromotionGroup }
import ./protocol { Call }
import ./receipt { Receipt, Saving }
import ./samples {
  at_most, bundle, cart_of, coupon, group, hard_case, rival_tiers, shirt_bundles,
  three_and_six_case, threshold, up_to, wines, with_floors,
}
import ./worker { Pace }

// A test sets this to have workers panic.
locked port Faults = FaultList { add, take_one }

type Stage = before_search | after_slice
type FaultList { left: List<Stage> = [] }

fn FaultList.add(edit self, stage: Stage, count: Size) { @left.grow_by(count, stage) }

fn FaultList.take_one(edit self, stage: Stage) -> Bool {
  _ = @left.swap_remove(@left.find(stage) else return false)
  true
}

data SlowPace {}

SlowPace is Pace {
  fn before_search(self) -> Pace.before_search {
    if Faults.take_one(:before_search) { panic("a bug in the first guess") }
    :go_on
  }

  fn after_slice(self) -> Pace.after_slice {
    _ = tasks.sleep(10ms)
    if Faults.take_one(:after_slice) { panic("a bug in the search") }
    :go_on
  }
}

with scenarios, Faults = FaultList {}, Pace = SlowPace {}

const arguments = ["--listen", "127.0.0.1:8090", "--promotions", "list.json"]

// A sale on $6 or more of tea, and the promotions that make `hard_call` hard.
fn promotions_with(sale: Int) -> List<Promotion> {
  [threshold("sale", 600, :percent(sale), "tea")] + hard_case().1
}

fn list_file(version: Str, promotions: [Promotion], groups: [PromotionGroup] = []) -> Text {
  json.encode(ListFile { version, promotions: copy promotions, groups: copy groups })
}

// `workers` is how many cores search, besides the one that keeps the deadlines.
fn with_file(list: [u8], workers: Int? = none, scene: fn()) {
  var settings = arguments.map(argument => Text(argument))
  if workers is some(count) { settings.insert(0, "STET_CORES={count + 1}") }
  scenarios.run(main, settings: settings, files: [("list.json", list)], scene)
}

fn with_list(
  promotions: [Promotion],
  groups: [PromotionGroup] = [],
  workers: Int? = none,
  scene: fn(),
) {
  with_file(list_file("first", promotions, groups), workers, scene)
}

// Its list is called "half", after its sale on tea.
fn with_server(workers: Int? = none, scene: fn()) {
  with_file(list_file("half", promotions_with(sale: 50)), workers, scene)
}

const example_list: [u8] = embed "../example/promotions.json"

fn with_example(scene: fn()) { with_file(example_list, scene) }

// Replaces the list, and makes sure that the new one is in effect.
fn switch_to(version: Str, promotions: [Promotion], groups: [PromotionGroup] = []) {
  expect finished_receipt(cart_of([])).list != version
  reload_config([("list.json", list_file(version, promotions, groups))])
  expect finished_receipt(cart_of([])).list == version
}

fn call(id: Str, deadline_ms: Int, cart: Cart) -> Text {
  json.encode(Call { id, deadline_ms, cart }) + "\n"
}

fn tea_call(id: Str, quantity: Int) -> Text { call(id, 500, cart_of([("tea", quantity, 300)])) }

// Each code goes between quotes as it is, so it may be any string that JSON can write.
fn call_with_codes(lines: [(Str, Int, Int)], codes: [Text]) -> Text {
  quoted = codes.map(code => "\"{code}\"").join(",")
  call("typed", 100, cart_of(lines)).replace(`"coupons":[]`, "\"coupons\":[{quoted}]")
}

// README.md's cart, which costs 840 under the example's list with TEA20, and 1200 at full price.
const lunch: List<(Str, Int, Int)> = [("wrap", 1, 600), ("tea", 2, 300)]

fn lunch_call(id: Str, deadline_ms: Int) -> Text {
  call(id, deadline_ms, cart_of(lunch, ["TEA20"]))
}

fn hard_call(id: Str, deadline_ms: Int) -> Text { call(id, deadline_ms, hard_case().0) }

// Their ids are the prefix and a number.
fn hard_calls(prefix: Str, count: Size, deadline_ms: Int) -> Text {
  List.filled_by(count, index => hard_call("{prefix}{index}", deadline_ms)).join("")
}

data Reply is json.Json {
  id: Text = "",
  error: Text = "",
  message: Text = "",
  finished: Bool = false,
  receipt: Receipt?,
}

fn Reply.is_no_time(self) -> Bool {
  @error == "no_time" and not @message.is_empty() and @receipt is none
}

fn Reply.total(self) -> Int? { @receipt?.total_cents }

fn Reply.list(self) -> Text { @receipt?.list else "" }

fn Reply.priced(self) -> Receipt { @receipt else panic("it has no receipt") }

fn Reply.discount(self) -> Int { @priced().discount_cents }

fn replies_in(bytes: [u8]) -> List<Reply> {
  bytes.utf8_lossy().lines().map(line => json.decode<Reply>(line))
}

// Sends text on the named connection, which stays open, and returns the next `count` replies.
fn send(connection: Str, text: Str, count: Size = 1) -> List<Reply> {
  received = write_bytes_until(
    connection,
    text,
    2s,
    reply => reply.bytes().count(byte => byte == '\n') >= count,
  )
  replies = replies_in(received.bytes())
  expect replies.size == count
  replies
}

fn ask(text: Str) -> Reply { send("till", text)[0] }

// Sends text, and returns all the replies that arrive in that time.
fn replies_within(time: Duration, text: Str = "") -> List<Reply> {
  replies_in(write_bytes_until("till", text, time, _ => false).bytes())
}

fn ids(replies: [Reply]) -> List<Text> { replies.map(reply => reply.id) }

// What a cart gets at a checkout's usual deadline, by which its search has to finish.
fn finished_receipt(cart: Cart) -> Receipt {
  reply = ask(call("cart", 100, cart))
  expect reply.finished
  reply.priced()
}

fn by_line(receipt: Receipt) -> List<Int> { receipt.lines.map(line => line.discount_cents) }

fn by_promotion(receipt: Receipt) -> Text {
  receipt.promotions.map(saving => "{saving.id} {saving.discount_cents}").join(", ")
}

test "a cart gets the promotions that it has earned" {
  with_server(() => {
    expect ask(tea_call("a", 1)).total() == 300
    reply = ask(tea_call("b", 4))
    expect reply.id == "b" and reply.finished and reply.total() == 600
  })
}

test "a hard cart gets its best receipt so far, just before its deadline" {
  with_server(() => {
    start = checkpoint().at
    expect write_bytes("till", hard_call("hard", 1000), 900ms).bytes().is_empty()
    time_left = 1s - Duration.from_ms(checkpoint().at - start)
    reply = json.decode<Reply>(write_bytes("till", "", time_left).bytes())

    receipt = reply.priced()
    expect not reply.finished and receipt.discount_cents > 0
    model.audit(hard_case().0, promotions_with(sale: 50), receipt)
  })
}

// Returns a call's reply, and how long that took. The scene's own connections only look for a reply
// now and then, so this opens one itself. A first call makes sure that it has been accepted.
fn timed(text: Str) -> (Reply, Duration) {
  socket = net.connect("127.0.0.1", 8090)
  _ = ask_on(socket, tea_call("first", 1))
  start = Clock.monotonic()
  reply = ask_on(socket, text)
  (reply, Clock.monotonic() - start)
}

fn ask_on(socket: net.Conn, text: Str) -> Reply {
  socket.add(text)
  var received = List<u8>()
  while not received.has('\n') {
    received.append(socket.next() else panic("it wasn't answered"))
  }

  json.decode<Reply>(received)
}

test "every deadline is kept, and most of it is spent searching" {
  // Each is a deadline, and how long before it NOTES.md has the reply go out.
  (deadline_ms, margin_ms) =
    each((10, 3), (20, 4), (50, 7), (100, 12), (200, 22), (290, 31), (600, 50), (3000, 50))
  sim.set_max_delay(0ms)
  with_server(() => {
    (reply, took) = timed(hard_call("hard", deadline_ms))
    expect took.ms() < deadline_ms
    expect 0 <= took.ms() - (deadline_ms - margin_ms) <= 2  // Timers are rounded up.
    expect not reply.finished and reply.discount() > 0
  })
}

test "a short deadline is kept behind longer ones, while the workers are busy" {
  deadline_ms = each(20, 100, 200)
  with_server(() => {
    expect replies_within(100ms, hard_calls("slow", 100, 5000)).is_empty()
    (reply, took) = timed(hard_call("rushed", deadline_ms))
    expect took.ms() < deadline_ms and reply.discount() > 0
  })
}

test "an easy cart overtakes hard ones" {
  with_server(() => {
    calls = hard_call("slow", 800) + hard_call("sooner", 400) + tea_call("easy", 2)
    replies = send("till", calls, 3)
    expect replies.map(reply => reply.id) == ["easy", "sooner", "slow"]
    expect replies.map(reply => reply.finished) == [true, false, false]
  })
}

test "a worker with over 256 searches answers none early, and still serves a short deadline" {
  set_time_limit(120s)
  with_server(workers: 1, () => {
    expect replies_within(4s, hard_calls("hard", 300, 6000)).is_empty()
    bread = replies_within(100ms, call("bread", 100, cart_of([("bread", 1, 400)])))
    expect bread.map(reply => (reply.id, reply.finished)) == [("bread", true)]
    expect replies_within(1700ms).is_empty()

    hard = replies_within(300ms)
    expect ids(hard) == List.filled_by(300, index => "hard{index}")
    expect hard.all(reply => not reply.finished and reply.discount() > 0)
  })
}

// Its search takes a few slices, and saves 1,000,500 in the last of them.
fn shirts_call(id: Str, deadline_ms: Int) -> Text {
  call(id, deadline_ms, cart_of([("shirt", 2002, 2000)]))
}

test "in a rush, every call that has the time is finished" {
  set_time_limit(120s)
  with_list(shirt_bundles(), workers: 1, () => {
    calls = List.filled_by(400, index => shirts_call("{index}", 60_000)).join("")
    replies = replies_within(30s, calls)
    expect replies.size == 400
    expect replies.all(reply => reply.finished and reply.discount() == 1_000_500)
  })
}

test "a stream of easy calls doesn't keep a rush starting over" {
  set_time_limit(120s)
  with_list(shirt_bundles(), workers: 1, () => {
    rush = List.filled_by(300, index => shirts_call("{index}", 60_000)).join("")
    expect replies_within(10ms, rush).is_empty()
    socket = net.connect("127.0.0.1", 8090)
    for _ in 0..1500 {
      expect ask_on(socket, tea_call("tea", 1)).finished
      _ = tasks.sleep(15ms)
    }

    expect replies_within(10ms).count(reply => reply.finished) == 300
  })
}

test "a call that was set aside gets more turns while hard ones fill its worker" {
  set_time_limit(120s)
  with_list(shirt_bundles() + hard_case().1, workers: 1, () => {
    replies = replies_within(50s, shirts_call("shirts", 60_000) + hard_calls("hard", 300, 60_000))
    expect replies.map(reply => (reply.id, reply.finished)) == [("shirts", true)]
  })
}

test "a short deadline gets the slices that it needs in the middle of a rush" {
  set_time_limit(120s)
  with_list(shirt_bundles() + hard_case().1, workers: 1, () => {
    expect replies_within(100ms, hard_calls("hard", 600, 60_000)).is_empty()
    for _ in 0..10 {
      replies = replies_within(400ms, shirts_call("shirts", 200))
      expect replies.map(reply => (reply.id, reply.finished)) == [("shirts", true)]
    }
  })
}

test "after a worker panics, each call still gets one reply in time, and new calls are searched" {
  workers = each(1, 3)
  sim.allow_panics(workers)
  with_server(workers: workers, () => {
    since = checkpoint()
    expect replies_within(300ms, hard_calls("lost", 6, 2000)).is_empty()
    Faults.add(:after_slice, workers)
    expect replies_within(100ms).is_empty()
    expect Sim.panic_count() == workers and since.was_logged("a worker lost its searches")

    later = ask(tea_call("later", 4))
    expect later.id == "later" and later.finished and later.total() == 600

    // The lost calls get the last receipt that was reported for them.
    lost = replies_within(2s - Duration.from_ms(checkpoint().at - since.at))
    expect ids(lost) == List.filled_by(6, index => "lost{index}")
    for reply in lost {
      expect not reply.finished and reply.discount() > 0
      model.audit(hard_case().0, promotions_with(sale: 50), reply.priced())
    }

    expect replies_within(3s).is_empty()
    send_sigterm()
    expect since.exit_codes() == [0]
  })
}

test "calls from several clients that race with panics are each answered once" {
  sim.allow_panics(4)
  with_server(workers: 2, () => {
    Faults.add(:after_slice, 4)
    replies = simulate(only: [], () => tasks.map_index(3, client => {
      calls = hard_calls("hard{client}-", 2, 300) + tea_call("tea{client}", 4)
      replies_in(write_bytes_until("till-{client}", calls, 1s, _ => false).bytes())
    }))

    expect Sim.panic_count() == 4
    for client, own in replies {
      expect ids(own).sorted() == ["hard{client}-0", "hard{client}-1", "tea{client}"]
      expect own.all(reply => reply.discount() > 0)
    }
  })
}

test "a call that there's no time to search is refused, and can be sent again" {
  with_example(() => {
    for deadline_ms in [1, 2] {
      reply = ask(lunch_call("ann", deadline_ms))
      expect reply.id == "ann" and reply.is_no_time()
    }

    again = ask(lunch_call("ann", 100))
    expect again.id == "ann" and again.finished and again.discount() == 360 and again.total() == 840
  })
}

test "each of 4,000 rushed calls gets its right price or is refused" {
  set_time_limit(120s)
  with_example(() => {
    sent = List.filled_by(4000, index => "{index}")
    replies = send("till", sent.map(id => lunch_call(id, 5)).join(""), 4000)
    expect ids(replies).sorted() == sent.sorted()
    expect replies.all(reply => reply.total() == 840 or reply.is_no_time())
    expect ask(lunch_call("after", 100)).total() == 840
  })
}

test "a search that finds nothing to save still gives a receipt" {
  with_example(() => {
    soap = ask(call("soap", 100, cart_of([("soap", 1, 200)])))
    expect soap.finished and soap.discount() == 0 and soap.total() == 200
    empty = ask(call("empty", 100, cart_of([])))
    expect empty.finished and empty.total() == 0
  })
}

test "a call whose search is lost before its first receipt is refused when it's due" {
  sim.allow_panics(1)
  sim.set_max_delay(0ms)
  with_example(() => {
    socket = net.connect("127.0.0.1", 8090)
    expect ask_on(socket, lunch_call("first", 100)).total() == 840

    Faults.add(:before_search, 1)
    start = Clock.monotonic()
    lost = ask_on(socket, lunch_call("lost", 100))
    expect lost.id == "lost" and lost.is_no_time() and Sim.panic_count() == 1
    expect 88 <= (Clock.monotonic() - start).ms() <= 90

    next = ask_on(socket, lunch_call("next", 100))
    expect next.id == "next" and next.finished and next.total() == 840
  })
}

test "a shutdown refuses an open call that has no receipt" {
  sim.allow_panics(1)
  with_example(() => {
    Faults.add(:before_search, 1)
    expect replies_within(100ms, lunch_call("lost", 60_000)).is_empty()
    since = checkpoint()
    send_sigterm()
    expect since.exit_codes() == [0]
    reply = ask("")
    expect reply.id == "lost" and reply.is_no_time()
  })
}

// Calls that are sent at once, and how many of their searches are lost at each stage.
data Rush { deadlines: Deadlines, lost_at_once: Few, lost_later: Few, is_shut_down: Bool }
type Deadlines = List<ShortDeadline> where 1 <= it.size <= 12
type ShortDeadline = Int where 1 <= it <= 60
type Few = Int where 0 <= it <= 2

test "whatever keeps a call from being searched, it isn't priced in full" (rush: Rush) {
  set_time_limit(120s)
  sim.allow_panics(rush.lost_at_once + rush.lost_later)
  with_server(workers: 1, () => {
    Faults.add(:before_search, rush.lost_at_once)
    Faults.add(:after_slice, rush.lost_later)
    var calls = hard_call("hard", 2000), sent: List<Text> = ["hard"]
    for index, deadline_ms in rush.deadlines {
      sent.push("tea{index}")
      calls.add(call("tea{index}", deadline_ms, cart_of([("tea", 4, 300)])))
    }

    var replies = replies_within(10ms, calls)
    if rush.is_shut_down { send_sigterm() }
    replies.append(replies_within(3s))

    expect ids(replies).sorted() == sent.sorted()
    for reply in replies.filter(each => not each.is_no_time()) {
      expect if reply.id == "hard" { reply.discount() > 0 } else { reply.total() == 600 }
    }
  })
}

test "a new list is for new calls, while older ones finish under theirs" {
  with_server(() => {
    expect ask(hard_call("old", 1500) + tea_call("before", 4)).total() == 600
    reload_config([("list.json", list_file("tenth", [threshold("sale", 600, :percent(10))]))])
    replies = send("till", tea_call("after", 4), 2)
    expect replies.map(reply => (reply.id, reply.list())) == [("after", "tenth"), ("old", "half")]
    expect replies[0].total() == 1080
    model.audit(hard_case().0, promotions_with(sale: 50), replies[1].priced())
  })
}

test "calls that race with each other and a new list are each priced under one list" {
  with_server(() => {
    replies = simulate(only: [], () => tasks.map_index(4, client => {
      if client == 3 {
        reload_config([("list.json", list_file("tenth", promotions_with(sale: 10)))])
        return List<Reply>()
      }

      send("till-{client}", tea_call("a{client}", 4) + tea_call("b{client}", 4), 2)
    }))

    for client, own in replies[..3] {
      expect own.map(reply => reply.id).sorted() == ["a{client}", "b{client}"]
      for reply in own {
        expect reply.total() == if reply.list() == "half" { 600 } else { 1080 }
      }
    }
  })
}

test "a changed file is noticed without a signal, and a bad one leaves the last list in place" {
  with_server(() => {
    write_file("list.json", list_file("empty", []))
    wait(3s)
    expect ask(tea_call("a", 1)).list() == "empty"

    since = checkpoint()
    reload_config([("list.json", list_file("bad", [coupon("a", :cents(1), excludes: "b")]))])
    expect ask(tea_call("b", 1)).list() == "empty"
    expect since.was_logged("a excludes b")
  })
}

test "the server doesn't start with a bad list" {
  list = list_file("bad", [coupon("a", :cents(1), excludes: "b")])
  scenarios.run(main, autostart: false, files: [("list.json", list)], () => {
    ended = run_command(arguments.join(" "))
    expect ended.exit_code == 2
    expect ended.stderr.contains("a excludes b, which isn't listed")
  })
}

test "a bad call is refused, and the connection carries on" {
  with_server(() => {
    bad = tea_call("bad", 1).replace("300", "-300")
    replies = send("till", bad + "nonsense\n" + tea_call("good", 1), 3)
    expect replies.map(reply => (reply.id, reply.error))
      == [("bad", "bad_call"), ("", "bad_call"), ("good", "")]
  })
}

test "a code that's empty or too long is ignored" {
  with_example(() => {
    for size in [0, 65, 500_000] {
      reply = ask(call_with_codes(lunch, ["x".repeat(size), "TEA20"]))
      expect reply.finished and reply.total() == 840
    }

    alone = ask(call_with_codes(lunch, [""]))
    expect alone.finished and alone.total() == 900
    expect alone.priced().promotions == [
      Saving { id: "lunch", discount_cents: 200 },
      Saving { id: "spend-10", discount_cents: 100 },
    ]
  })
}

test "an ignored code still counts toward the limits, and has to be a string" {
  with_example(() => {
    expect ask(call_with_codes(lunch, List.filled(15, Text("")) + ["TEA20"])).total() == 840
    expect ask(call_with_codes(lunch, List.filled(16, Text("")) + ["TEA20"])).error == "bad_call"
    expect ask(call_with_codes(lunch, ["x".repeat(1 << 20), "TEA20"])).error == "too_long"
    expect ask(lunch_call("number", 100).replace(`"TEA20"`, "7")).error == "bad_call"
    expect ask(lunch_call("no-sku", 100).replace("wrap", "")).error == "bad_call"
  })
}

test "a long code isn't shortened to match another" {
  with_list([coupon("x".repeat(64), :cents(50))], () => {
    expect ask(call_with_codes([("soap", 1, 200)], ["x".repeat(64)])).total() == 150
    expect ask(call_with_codes([("soap", 1, 200)], ["x".repeat(65)])).total() == 200
  })
}

// What a typed code may be made of, as it's written in JSON. A checkout that cuts a code inside an
// emoji sends half of it, which a lenient reader takes for the replacement character.
table Piece   | written: Str | repeats: Size {
  tea20       | "TEA20"      | 1
  longest     | "x"          | 64
  replacement | `\ufffd`     | 1
  half_emoji  | `\ud83d`     | 1
  space       | " "          | 1
  nul         | `\u0000`     | 1
  quote       | `\"`         | 1
  accents     | "é"          | 33
  pasted      | "x"          | 5000
}

type TypedCode = List<Piece> where it.size <= 3
type TypedCodes = List<TypedCode> where it.size <= 16

fn expect_only_exact_matches(codes: TypedCodes) {
  offers: [(Piece, Text, Int); 3] = [
    (:tea20, "TEA20", 1),
    (:longest, "x".repeat(64), 10),
    (:replacement, "\u{fffd}", 100),
  ]
  with_list(offers.map(((_, code, cents)) => coupon(code, :cents(cents))), () => {
    written = codes.map(code => code.map(piece => piece.written.repeat(piece.repeats)).join(""))
    reply = ask(call_with_codes(lunch, written))
    earned =
      offers.sum(((piece, _, cents)) => if codes.any(code => code == [piece]) { cents } else { 0 })
    expect reply.finished and reply.total() == 1200 - earned
  })
}

test "a code that the list doesn't have never changes what a cart costs" (codes: TypedCodes) {
  set_time_limit(120s)
  expect_only_exact_matches(codes)
}

test "an odd code by itself earns a coupon only if it's that coupon's exact code" {
  expect_only_exact_matches([[each(Piece.all)]])
}

test "a line that's too long is refused once, and the longest is read" {
  with_server(() => {
    longest = tea_call("fits", 1).pad_start((1 << 20) + 1)
    expect ask(longest).total() == 300
    expect ask(" " + longest).error == "too_long"
    expect ask(" ".repeat(3 << 19)).error == "too_long"
    expect ask("the end of it\n" + tea_call("next", 1)).id == "next"
  })
}

test "half a line doesn't hold back a reply" {
  with_server(() => {
    next = tea_call("next", 1)
    expect ask(hard_call("hard", 300) + next[..20]).id == "hard"
    expect ask(next[20..]).id == "next"
  })
}

test "a client that leaves doesn't disturb another" {
  with_server(() => {
    expect ask(hard_call("abandoned", 500) + tea_call("a", 1)).id == "a"
    close("till")
    wait(1s)
    expect ask(tea_call("b", 1)).id == "b"
  })
}

test "a quiet connection stays open" {
  with_server(() => {
    expect ask(tea_call("a", 1)).id == "a"
    wait(10m)
    expect ask(tea_call("b", 1)).id == "b"
  })
}

test "a client that stalls in the middle of a line is dropped" {
  with_server(() => {
    expect not write_bytes("till", tea_call("a", 1)[..20], 59s).is_closed()
    expect write_bytes("till", "", 5s).is_closed()
  })
}

test "a shutdown answers the open calls early" {
  with_server(() => {
    expect ask(tea_call("a", 1)).id == "a"
    expect write_bytes("till", hard_call("open", 60_000), 100ms).bytes().is_empty()
    since = checkpoint()
    send_sigterm()
    expect since.exit_codes() == [0]
    reply = ask("")
    expect reply.id == "open" and reply.receipt?.discount_cents != 0
  })
}

test "a shutdown doesn't wait for an idle client" {
  with_server(() => {
    expect ask(tea_call("a", 1)).total() == 300
    since = checkpoint()
    send_sigterm()
    expect since.exit_codes() == [0]
    expect checkpoint().at - since.at < 1000
  })
}

// ## Limits on what one cart gets

test "a cart gets only its best tiers, whether or not they exclude each other" {
  (excludes, with_two) = each(("", 4000), ("t5 t15 t25", 3000))
  with_list(rival_tiers(excludes), [group("t5 t15 t25", 1)], () => {
    for (quantity, saved) in [(4, 0), (5, 500), (14, 1500), (15, 2500), (30, 2500)] {
      expect finished_receipt(cart_of([("a", quantity, 1000)])).discount_cents == saved
    }

    many = finished_receipt(cart_of(List.filled_by(60, index => ("a", 1, 306 + 6 * index))))
    expect many.subtotal_cents == 28_980 and by_promotion(many) == "t25 2500"

    switch_to("best-two", rival_tiers(excludes), [group("t5 t15 t25", 2)])
    expect finished_receipt(cart_of([("a", 20, 1000)])).discount_cents == with_two
  })
}

test "a coupon for one television is for one, however the cart is written" {
  with_list([at_most(1, coupon("HALF", :percent(50), "tv"))], () => {
    expect finished_receipt(cart_of([("tv", 40, 50_000)], ["HALF"])).discount_cents == 25_000
    forty = List.filled_by(40, _ => ("tv", 1, 50_000))
    expect finished_receipt(cart_of(forty, ["HALF", "HALF"])).discount_cents == 25_000

    two = cart_of([("tv", 1, 30_000), ("tv", 1, 50_000)], ["HALF"])
    expect by_line(finished_receipt(two)) == [0, 25_000]
    with_minimum = coupon("HALF", :percent(50), "tv", min_cents: 60_000)
    switch_to("one-with-minimum", [at_most(1, with_minimum)])
    expect by_line(finished_receipt(two)) == [0, 0]
    switch_to("two-with-minimum", [at_most(2, with_minimum)])
    expect by_line(finished_receipt(two)) == [15_000, 25_000]
  })
}

test "a limited bundle leaves the other items to its rival" {
  three = bundle("three", [("cola", 3)], 500)
  (limited, expected) = each(
    (at_most(2, three), "three 800, tenth 120"),
    (up_to(500, three), "three 500, tenth 120"),
    (at_most(1, up_to(500, three)), "three 400, tenth 210"),
  )
  with_list([limited, threshold("tenth", 0, :percent(10), excludes: "three")], () => {
    expect by_promotion(finished_receipt(cart_of([("cola", 10, 300)]))) == expected
  })
}

test "a capped coupon is spread by price, and leaves the other items to its rival" {
  fifth = up_to(1000, coupon("FIFTH", :percent(20)))
  with_list([fifth], () => {
    outfit = cart_of([("coat", 1, 4500), ("hat", 1, 1500)], ["FIFTH"])
    expect by_line(finished_receipt(outfit)) == [750, 250]

    switch_to("rivals", [fifth, threshold("tenth", 0, :percent(10), excludes: "FIFTH")])
    receipt = finished_receipt(cart_of([("a", 10, 1000)], ["FIFTH"]))
    expect by_promotion(receipt) == "FIFTH 1000, tenth 500"
    expect receipt.lines[0].items.map(items => (items.quantity, items.promotions.size))
      == [(5, 1), (5, 1)]
  })
}

test "a group's place goes by what really comes off, and not by face value" {
  coupons = [coupon("SOAP", :cents(2000), "soap"), coupon("TENTH", :percent(10))]
  with_list(coupons, [group("SOAP TENTH", 1)], () => {
    dear = finished_receipt(cart_of([("soap", 1, 500), ("pan", 1, 9500)], ["SOAP", "TENTH"]))
    expect by_line(dear) == [50, 950] and by_promotion(dear) == "TENTH 1000"
    cheap = finished_receipt(cart_of([("soap", 1, 500), ("pan", 1, 1500)], ["SOAP", "TENTH"]))
    expect by_line(cheap) == [500, 0] and by_promotion(cheap) == "SOAP 500"
  })
}

fn three_coupons() -> List<Promotion> {
  [coupon("A", :cents(500)), coupon("B", :cents(400)), coupon("C", :cents(300))]
}

fn pan_with(codes: [Str]) -> Text {
  by_promotion(finished_receipt(cart_of([("pan", 1, 5000)], codes)))
}

test "overlapping groups all hold, and stay in effect when a list's limits are bad" {
  with_list(three_coupons(), [group("A B", 1), group("A C", 1)], () => {
    expect pan_with(["A", "B", "C"]) == "B 400, C 300"
    expect pan_with(["B", "A"]) == "A 500"

    promotions = three_coupons() + [at_most(7, up_to(9, bundle("pair", [("x", 2)], 1)))]
    good = list_file("bad", promotions, [group("A B", 1)])
    for (list, message) in [
      (list_file("bad", promotions, [group("A D", 1)]), "groups[0] names D, which isn't listed"),
      (list_file("bad", promotions, [group("A A", 1)]), "groups[0] names A twice"),
      (good.replace(`["A","B"]`, "[]"), "can't be empty"),
      (good.replace(`"max_per_cart":1`, `"max_per_cart":0`), "groups[0].max_per_cart"),
      (good.replace(`"max_cents":9`, `"max_cents":0`), "promotions[3].max_cents"),
      (good.replace(`"code":"A"`, `"code":"A","max_sets":1`), "A has max_sets"),
      (good.replace("max_sets", "max_items"), "pair has max_items"),
      (list_file("bad", promotions, List.filled(1001, group("A B", 1))), "over 1000 groups"),
    ] {
      since = checkpoint()
      reload_config([("list.json", list)])
      expect pan_with(["A", "B", "C"]) == "B 400, C 300"
      expect ask(tea_call("tea", 1)).list() == "first" and since.was_logged(message)
    }

    expect list_file("no-groups", three_coupons()).contains(`"groups":[]`)
    switch_to("no-groups", three_coupons())
    expect pan_with(["A", "B", "C"]) == "A 500, B 400, C 300"
  })
}

const small_print: [u8] = embed "../example/small-print.json"

test "README.md's small print does what it says" {
  with_file(small_print, () => {
    lines = [("tv", 3, 50_000), ("cola", 10, 300)]
    (codes, coupon_saving) = each(("HALF FIFTH", "half 50000"), ("FIFTH", "fifth 1000"))
    expect by_promotion(finished_receipt(cart_of(lines, codes.words().list())))
      == "t25 2500, three 800, {coupon_saving}"
  })
}

// ## Floors

// The floor is sent as it's written.
fn whisky_and_bread(floor: Str) -> Reply {
  sent = call("whisky", 100, cart_of([("whisky", 1, 2000), ("bread", 1, 400)]))
  ask(sent.replace(`"unit_cents":2000`, "\"unit_cents\":2000,\"floor_cents\":{floor}"))
}

test "what a floor keeps a percentage from taking off one item doesn't come off another" {
  with_list([threshold("quarter", 0, :percent(25))], () => {
    for (floor, saved) in [("1900", 100), ("1501", 499), ("1500", 500), ("0", 500), ("null", 500)] {
      reply = whisky_and_bread(floor)
      expect reply.finished and reply.total() == 2400 - saved - 100
      expect by_line(reply.priced()) == [saved, 100]
    }

    bottles = cart_of([("whisky", 3, 2000)])
    expect finished_receipt(with_floors(bottles, [1900])).discount_cents == 300
    nothing = finished_receipt(with_floors(bottles, [2000]))
    expect nothing.discount_cents == 0 and nothing.promotions == [] and nothing.lines[0].items == []
  })
}

test "what would take an item below its floor moves to the others, or is lost" {
  with_list([threshold("ten", 4000, :cents(1000))], () => {
    cart = cart_of([("whisky", 1, 3000), ("cheese", 1, 1000)])
    expect by_line(finished_receipt(with_floors(cart, [2800]))) == [200, 800]
    expect by_line(finished_receipt(with_floors(cart, [3000]))) == [0, 1000]
    both = finished_receipt(with_floors(cart, [3000, 700]))
    expect by_line(both) == [0, 300] and by_promotion(both) == "ten 300"
  })
}

test "a bundle stops at its items' floors" {
  (floor, saved, total) = each((600, 600, 1800), (500, 900, 1500))
  with_list([bundle("three", [("wine", 3)], 1500)], () => {
    receipt = finished_receipt(with_floors(cart_of([("wine", 3, 800)]), [floor]))
    expect receipt.discount_cents == saved and receipt.total_cents == total
  })
}

test "stacked promotions stop at a floor together" {
  with_list([coupon("FIFTH", :percent(20)), threshold("tenth", 0, :percent(10))], () => {
    gin = cart_of([("gin", 2, 1000)], ["FIFTH"])
    expect finished_receipt(with_floors(gin, [750])).discount_cents == 500
    expect finished_receipt(with_floors(gin, [700])).discount_cents == 600
  })
}

test "an item whose floor is above its shelf price costs that price, and completes a bundle" {
  with_list([bundle("pair", [("whisky", 1), ("bread", 1)], 2100)], () => {
    cart = cart_of([("whisky", 1, 2000), ("bread", 1, 400)])
    receipt = finished_receipt(with_floors(cart, [each(2001, 10_000_000_000)]))
    expect receipt.lines.map(line => line.total_cents) == [2000, 100]
  })
}

test "a bad floor is refused by name, and the next call is priced" {
  with_list([threshold("quarter", 0, :percent(25))], () => {
    for floor in ["-1", "10000000001", "1.5", `"1900"`] {
      reply = whisky_and_bread(floor)
      expect reply.id == "whisky" and reply.error == "bad_call"
      expect reply.message.contains("floor_cents")
      expect whisky_and_bread("null").total() == 1800
    }
  })
}

// ## Stacked percentages

test "stacked percentages that reach one item's floor take no more off another" {
  with_list([threshold("quarter", 0, :percent(25)), threshold("tenth", 0, :percent(10))], () => {
    for bottles in [1, 4] {
      cart = with_floors(cart_of([("whisky", bottles, 2000), ("bread", 1, 400)]), [1900])
      expect by_line(finished_receipt(cart)) == [100 * bottles, 140]
    }
  })
}

test "a percentage, capped or not, takes no more off one item when another is made free" {
  (sale, saved) = each(
    (threshold("sale", 0, :percent(10)), 40),
    (up_to(300, threshold("sale", 0, :percent(20))), 80),
  )
  with_list([coupon("FREE", :percent(100), "tea"), sale], () => {
    receipt = finished_receipt(cart_of([("tea", 1, 2000), ("bread", 1, 400)], ["FREE"]))
    expect by_line(receipt) == [2000, saved]
  })
}

test "cents off and bundles still move, or make a percentage give way" {
  quarter = threshold("quarter", 0, :percent(25))
  with_list([quarter, threshold("five", 0, :cents(500))], () => {
    whisky = with_floors(cart_of([("whisky", 1, 2000), ("cheese", 1, 2000)]), [1900])
    expect by_line(finished_receipt(whisky)) == [100, 1000]

    switch_to("wine", [quarter, bundle("three", [("wine", 3)], 1500)])
    wine = with_floors(cart_of([("wine", 3, 800), ("bread", 1, 400)]), [500])
    expect by_line(finished_receipt(wine)) == [900, 100]
  })
}

// ## Ordinary carts get their best price

test "with floors, one more bundle on the list costs the shopper nothing" {
  quantity = each(12, 36)
  (cart, promotions) = three_and_six_case(quantity)
  with_list(promotions, () => {
    expect finished_receipt(cart).discount_cents == 1000 * quantity
  })
}

test "shirts get the best mix of their multi-buy prices, on one line or many" {
  with_list(shirt_bundles(), () => {
    expect finished_receipt(cart_of([("shirt", 32, 2000)])).discount_cents == 15_500
    one_by_one = cart_of(List.filled_by(32, _ => ("shirt", 1, 2000)))
    expect finished_receipt(one_by_one).discount_cents == 15_500
    expect finished_receipt(cart_of([("shirt", 152, 2000)])).discount_cents == 75_500

    switch_to("pairs-too", shirt_bundles() + [bundle("shirts2", [("shirt", 2)], 3400)])
    expect finished_receipt(cart_of([("shirt", 61, 2000)])).discount_cents == 30_000
  })
}

test "wines at their floors are priced as quickly beside a loaf, or beside shirts" {
  (other, saved) = each((("bread", 1, 400), 2400), (("shirt", 12, 2000), 7900))
  (cart, skus) = wines(24, above_floor: 100)
  bundles = [bundle("three", [(skus, 3)], 2400), bundle("six", [(skus, 6)], 4500)]
  with_list(bundles + shirt_bundles(), () => {
    fuller = Cart { lines: cart.lines + cart_of([other]).lines }
    expect finished_receipt(fuller).discount_cents == saved
  })
}

test "wines that a bundle and a coupon make free are priced as quickly beside a loaf" {
  (cart, skus) = wines(36)
  with_list([bundle("three", [(skus, 3)], 2000), coupon("HALF", :percent(50), skus)], () => {
    fuller = Cart { lines: cart.lines + cart_of([("bread", 1, 400)]).lines, coupons: ["HALF"] }
    expect finished_receipt(fuller).discount_cents == 67_500 and fuller.subtotal() == 67_500 + 400
  })
}
