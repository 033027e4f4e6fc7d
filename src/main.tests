// The server as a whole: how it starts and stops, and README.md's examples. The other tests that
// run it are in scenes/, by subject.
import sim
import server/scenarios { checkpoint, run_command, send_sigterm, write_bytes }
import ./samples { cart_of, coupon }
import ./scenes/checkout {
  FaultList, Faults, SlowPace, arguments, ask, by_promotion, finished_receipt, hard_call, list_file,
  lunch_call, replies_within, tea_call, with_example, with_file, with_server,
}
import ./worker { Pace }

with scenarios, Faults = FaultList(), Pace = SlowPace {}

test "README.md's lunch gets exactly the reply that it shows" {
  sent = `{"id":"ann","deadline_ms":100,"cart":{"lines":[`
    + `{"sku":"wrap","quantity":1,"unit_cents":600},{"sku":"tea","quantity":2,"unit_cents":300}`
    + `],"coupons":["TEA20"]}}`
  shown = `{"id":"ann","finished":true,"receipt":{`
    + `"list":"week-1","subtotal_cents":1200,"discount_cents":360,"total_cents":840,"promotions":[`
    + `{"id":"lunch","discount_cents":200},{"id":"tea-time","discount_cents":60},`
    + `{"id":"spend-10","discount_cents":100}],"lines":[`
    + `{"sku":"wrap","quantity":1,"subtotal_cents":600,"discount_cents":183,"total_cents":417,`
    + `"items":[{"quantity":1,"promotions":[`
    + `{"id":"lunch","discount_cents":133},{"id":"spend-10","discount_cents":50}]}]},`
    + `{"sku":"tea","quantity":2,"subtotal_cents":600,"discount_cents":177,"total_cents":423,`
    + `"items":[{"quantity":1,"promotions":[`
    + `{"id":"lunch","discount_cents":67},{"id":"spend-10","discount_cents":25}]},`
    + `{"quantity":1,"promotions":[`
    + `{"id":"tea-time","discount_cents":60},{"id":"spend-10","discount_cents":25}]}]}]}}`
  with_example(() => {
    expect write_bytes("till", sent + "\n", 1s).bytes().utf8_lossy() == shown + "\n"
  })
}

const small_print: [u8] = embed "../example/small-print.json"

test "README.md's small print does what it says" {
  with_file(small_print, () => {
    lines = [("tv", 3, 50_000), ("cola", 10, 300)]
    (codes, coupon_saving) = each(("HALF FIFTH", "half 50000"), ("FIFTH", "fifth 1000"))
    expect by_promotion(finished_receipt(cart_of(lines, codes.words().list())))
      == "t25 2500, three 800, {coupon_saving}"
  })
}

test "the server doesn't start with a bad list" {
  list = list_file("bad", [coupon("a", :cents(1), excludes: "b")])
  scenarios.run(main, autostart: false, files: [("list.json", list)], () => {
    ended = run_command(arguments.join(" "))
    expect ended.exit_code == 2
    expect ended.stderr.contains("a excludes b, which isn't listed")
  })
}

test "a shutdown answers the open calls early" {
  with_server(() => {
    expect ask(tea_call("a", 1)).id == "a"
    expect write_bytes("till", hard_call("open", 60_000), 100ms).bytes().is_empty()
    since = checkpoint()
    send_sigterm()
    expect since.exit_codes() == [0]
    reply = ask("")
    expect reply.id == "open" and reply.receipt?.discount_cents != 0
  })
}

test "a shutdown doesn't wait for an idle client" {
  with_server(() => {
    expect ask(tea_call("a", 1)).total() == 300
    since = checkpoint()
    send_sigterm()
    expect since.exit_codes() == [0]
    expect checkpoint().at - since.at < 1000
  })
}

test "a shutdown refuses an open call that has no receipt" {
  sim.allow_panics(1)
  with_example(() => {
    Faults.add(:before_search, 1)
    expect replies_within(100ms, lunch_call("lost", 60_000)).is_empty()
    since = checkpoint()
    send_sigterm()
    expect since.exit_codes() == [0]
    reply = ask("")
    expect reply.id == "lost" and reply.is_no_time()
  })
}
