// Which calls are accepted, and what's made of the codes that shoppers type.
import server/scenarios
import ../receipt { Saving }
import ../samples { cart_of, coupon, threshold }
import ../worker { Pace }
import ./checkout {
  FaultList, Faults, SlowPace, finished_receipt, ask, call, lunch, lunch_call, send, tea_call,
  whisky_and_bread, with_example, with_list, with_server,
}

with scenarios, Faults = FaultList(), Pace = SlowPace {}

test "a bad call is refused, and the connection carries on" {
  with_server(() => {
    bad = tea_call("bad", 1).replace("300", "-300")
    replies = send("till", bad + "nonsense\n" + tea_call("good", 1), 3)
    expect replies.map(reply => (reply.id, reply.error))
      == [("bad", "bad_call"), ("", "bad_call"), ("good", "")]
  })
}

test "a line that isn't UTF-8 is refused without its id, and one may end in a carriage return" {
  with_example(() => {
    sent = lunch_call("ann", 100)
    refused = ask(sent.bytes.replace("TEA20", concat(["TEA", [u8(0xFF)], "20"])))
    expect refused.error == "bad_call" and refused.id == ""
    next = ask(sent.replace("\n", "\r\n"))
    expect next.id == "ann" and next.finished and next.total() == 840
  })
}

test "codes and SKUs are case-sensitive" {
  with_example(() => {
    expect finished_receipt(cart_of(lunch, ["tea20"])).total_cents == 900
    capitalized = cart_of([("wrap", 1, 600), ("Tea", 2, 300)], ["TEA20"])
    expect finished_receipt(capitalized).total_cents == 1100
  })
}

test "a line that's too long is refused once, and the longest is read" {
  with_server(() => {
    longest = tea_call("fits", 1).pad_start((1 << 20) + 1)
    expect ask(longest).total() == 300
    expect ask(" " + longest).error == "too_long"
    expect ask(" ".repeat(3 << 19)).error == "too_long"
    expect ask("the end of it\n" + tea_call("next", 1)).id == "next"
  })
}

test "a bad floor is refused by name, and the next call is priced" {
  with_list([threshold("quarter", 0, :percent(25))], () => {
    for floor in ["-1", "10000000001", "1.5", `"1900"`] {
      reply = whisky_and_bread(floor)
      expect reply.id == "whisky" and reply.error == "bad_call"
      expect reply.message.contains("floor_cents")
      expect whisky_and_bread("null").total() == 1800
    }
  })
}

// ## Coupon codes

// Each code goes between quotes as it is, so it may be any string that JSON can write.
fn call_with_codes(lines: [(Str, Int, Int)], codes: [Text]) -> Text {
  quoted = codes.map(code => "\"{code}\"").join(",")
  call("typed", 100, cart_of(lines)).replace(`"coupons":[]`, "\"coupons\":[{quoted}]")
}

test "a code that's empty or too long is ignored" {
  with_example(() => {
    for size in [0, 65, 500_000] {
      reply = ask(call_with_codes(lunch, ["x".repeat(size), "TEA20"]))
      expect reply.finished and reply.total() == 840
    }

    alone = ask(call_with_codes(lunch, [""]))
    expect alone.finished and alone.total() == 900
    expect alone.priced().promotions == [
      Saving { id: "lunch", discount_cents: 200 },
      Saving { id: "spend-10", discount_cents: 100 },
    ]
  })
}

test "an ignored code still counts toward the limits, and has to be a string" {
  with_example(() => {
    expect ask(call_with_codes(lunch, List.filled(15, Text("")) + ["TEA20"])).total() == 840
    expect ask(call_with_codes(lunch, List.filled(16, Text("")) + ["TEA20"])).error == "bad_call"
    expect ask(call_with_codes(lunch, ["x".repeat(1 << 20), "TEA20"])).error == "too_long"
    expect ask(lunch_call("number", 100).replace(`"TEA20"`, "7")).error == "bad_call"
    expect ask(lunch_call("no-sku", 100).replace("wrap", "")).error == "bad_call"
  })
}

test "a long code isn't shortened to match another" {
  with_list([coupon("x".repeat(64), :cents(50))], () => {
    expect ask(call_with_codes([("soap", 1, 200)], ["x".repeat(64)])).total() == 150
    expect ask(call_with_codes([("soap", 1, 200)], ["x".repeat(65)])).total() == 200
  })
}

// What a typed code may be made of, as it's written in JSON. A checkout that cuts a code inside an
// emoji sends half of it, which a lenient reader takes for the replacement character.
table Piece   | written: Str | repeats: Size {
  tea20       | "TEA20"      | 1
  longest     | "x"          | 64
  replacement | `\ufffd`     | 1
  half_emoji  | `\ud83d`     | 1
  space       | " "          | 1
  nul         | `\u0000`     | 1
  quote       | `\"`         | 1
  accents     | "é"          | 33
  pasted      | "x"          | 5000
}

type TypedCode = List<Piece> where it.size <= 3
type TypedCodes = List<TypedCode> where it.size <= 16

fn expect_only_exact_matches(codes: TypedCodes) {
  offers: [(Piece, Text, Int); 3] = [
    (:tea20, "TEA20", 1),
    (:longest, "x".repeat(64), 10),
    (:replacement, "\u{fffd}", 100),
  ]
  with_list(offers.map(((_, code, cents)) => coupon(code, :cents(cents))), () => {
    written = codes.map(code => code.map(piece => piece.written.repeat(piece.repeats)).join(""))
    reply = ask(call_with_codes(lunch, written))
    earned =
      offers.sum(((piece, _, cents)) => if codes.any(code => code == [piece]) { cents } else { 0 })
    expect reply.finished and reply.total() == 1200 - earned
  })
}

test "a code that the list doesn't have never changes what a cart costs" (codes: TypedCodes) {
  set_time_limit(120s)
  expect_only_exact_matches(codes)
}

test "an odd code by itself earns a coupon only if it's that coupon's exact code" {
  expect_only_exact_matches([[each(Piece.all)]])
}
