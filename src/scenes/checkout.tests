// What the scenes share. Each runs the real main on a simulated network and clock, and calls it as
// a checkout would.
import json
import net
import tasks
import server/scenarios { reload_config, write_bytes_until }
import ../cart { Cart }
import ../main
import ../promotions { ListFile, Promotion, PromotionGroup }
import ../protocol { Call }
import ../receipt { Receipt }
import ../samples { cart_of, hard_case, threshold }
import ../worker { Pace }

// A test sets this to have workers panic.
pub locked port Faults = FaultList { add, take_one }

pub type Stage = before_search | after_slice
pub type FaultList { left: List<Stage> = [] }

pub fn FaultList.new() -> FaultList { FaultList {} }

pub fn FaultList.add(edit self, stage: Stage, count: Size) { @left.grow_by(count, stage) }

pub fn FaultList.take_one(edit self, stage: Stage) -> Bool {
  _ = @left.swap_remove(@left.find(stage) else return false)
  true
}

// Each slice of a search takes 10 ms.
pub data SlowPace {}

pub SlowPace is Pace {
  fn before_search(self) -> Pace.before_search {
    if Faults.take_one(:before_search) { panic("a bug in the first guess") }
    :go_on
  }

  fn after_slice(self) -> Pace.after_slice {
    _ = tasks.sleep(10ms)
    if Faults.take_one(:after_slice) { panic("a bug in the search") }
    :go_on
  }
}

pub const arguments = ["--listen", "127.0.0.1:8090", "--promotions", "list.json"]

// A sale on $6 or more of tea, and the promotions that make `hard_call` hard.
pub fn promotions_with(sale: Int) -> List<Promotion> {
  [threshold("sale", 600, :percent(sale), "tea")] + hard_case().1
}

pub fn list_file(version: Str, promotions: [Promotion], groups: [PromotionGroup] = []) -> Text {
  json.encode(ListFile { version, promotions: copy promotions, groups: copy groups })
}

// `workers` is how many cores search, besides the one that keeps the deadlines.
pub fn with_file(list: [u8], workers: Int? = none, scene: fn()) {
  var settings = arguments.map(argument => Text(argument))
  if workers is some(count) { settings.insert(0, "STET_CORES={count + 1}") }
  scenarios.run(main.main, settings: settings, files: [("list.json", list)], scene)
}

pub fn with_list(
  promotions: [Promotion],
  groups: [PromotionGroup] = [],
  workers: Int? = none,
  scene: fn(),
) {
  with_file(list_file("first", promotions, groups), workers, scene)
}

// Its list is called "half", after its sale on tea.
pub fn with_server(workers: Int? = none, scene: fn()) {
  with_file(list_file("half", promotions_with(sale: 50)), workers, scene)
}

const example_list: [u8] = embed "../../example/promotions.json"

pub fn with_example(scene: fn()) { with_file(example_list, scene) }

// Replaces the list, and makes sure that the new one is in effect.
pub fn switch_to(version: Str, promotions: [Promotion], groups: [PromotionGroup] = []) {
  expect finished_receipt(cart_of([])).list != version
  reload_config([("list.json", list_file(version, promotions, groups))])
  expect finished_receipt(cart_of([])).list == version
}

pub fn call(id: Str, deadline_ms: Int, cart: Cart) -> Text {
  json.encode(Call { id, deadline_ms, cart }) + "\n"
}

pub fn tea_call(id: Str, quantity: Int) -> Text { call(id, 500, cart_of([("tea", quantity, 300)])) }

// README.md's cart, which costs 840 under the example's list with TEA20, and 1200 at full price.
pub const lunch: List<(Str, Int, Int)> = [("wrap", 1, 600), ("tea", 2, 300)]

pub fn lunch_call(id: Str, deadline_ms: Int) -> Text {
  call(id, deadline_ms, cart_of(lunch, ["TEA20"]))
}

pub fn hard_call(id: Str, deadline_ms: Int) -> Text { call(id, deadline_ms, hard_case().0) }

// Their ids are the prefix and a number.
pub fn hard_calls(prefix: Str, count: Size, deadline_ms: Int) -> Text {
  List.filled_by(count, index => hard_call("{prefix}{index}", deadline_ms)).join("")
}

pub data Reply is json.Json {
  id: Text = "",
  error: Text = "",
  message: Text = "",
  finished: Bool = false,
  receipt: Receipt?,
}

pub fn Reply.is_no_time(self) -> Bool {
  @error == "no_time" and not @message.is_empty() and @receipt is none
}

pub fn Reply.total(self) -> Int? { @receipt?.total_cents }

pub fn Reply.list(self) -> Text { @receipt?.list else "" }

pub fn Reply.priced(self) -> Receipt { @receipt else panic("it has no receipt") }

pub fn Reply.discount(self) -> Int { @priced().discount_cents }

pub fn replies_in(bytes: [u8]) -> List<Reply> {
  bytes.utf8_lossy().lines().map(line => json.decode<Reply>(line))
}

// Sends text on the named connection, which stays open, and returns the next `count` replies.
pub fn send(connection: Str, text: [u8], count: Size = 1) -> List<Reply> {
  received = write_bytes_until(
    connection,
    text,
    2s,
    reply => reply.bytes().count(byte => byte == '\n') >= count,
  )
  replies = replies_in(received.bytes())
  expect replies.size == count
  replies
}

pub fn ask(text: [u8]) -> Reply { send("till", text)[0] }

// Sends text, and returns all the replies that arrive in that time.
pub fn replies_within(time: Duration, text: Str = "") -> List<Reply> {
  replies_in(write_bytes_until("till", text, time, _ => false).bytes())
}

pub fn ids(replies: [Reply]) -> List<Text> { replies.map(reply => reply.id) }

// What a cart gets at a checkout's usual deadline, by which its search has to finish.
pub fn finished_receipt(cart: Cart) -> Receipt {
  reply = ask(call("cart", 100, cart))
  expect reply.finished
  reply.priced()
}

pub fn by_line(receipt: Receipt) -> List<Int> { receipt.lines.map(line => line.discount_cents) }

pub fn by_promotion(receipt: Receipt) -> Text {
  receipt.promotions.map(saving => "{saving.id} {saving.discount_cents}").join(", ")
}

pub fn ask_on(socket: net.Conn, text: Str) -> Reply {
  socket.add(text)
  var received = List<u8>()
  while not received.has('\n') {
    received.append(socket.next() else panic("it wasn't answered"))
  }

  json.decode<Reply>(received)
}

// The floor is sent as it's written.
pub fn whisky_and_bread(floor: Str) -> Reply {
  sent = call("whisky", 100, cart_of([("whisky", 1, 2000), ("bread", 1, 400)]))
  ask(sent.replace(`"unit_cents":2000`, "\"unit_cents\":2000,\"floor_cents\":{floor}"))
}
