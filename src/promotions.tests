import ./samples { bundle, cart_of, coupon, list_of, threshold }

test "each kind of promotion is read from JSON" {
  file = json.decode_strict<ListFile>(
    `{"version":"v","promotions":[`
      + `{"id":"a","kind":"bundle","parts":[{"skus":["x","y"],"quantity":2}],"price_cents":5},`
      + `{"id":"b","kind":"coupon","code":"b","off":{"percent":10},"skus":["x"],"excludes":["a"]},`
      + `{"id":"c","kind":"threshold","min_cents":50,"off":{"cents":5}}]}`
  )
  expect file.promotions == [
    bundle("a", [("x y", 2)], 5),
    coupon("b", :percent(10), "x", excludes: "a"),
    threshold("c", 50, :cents(5)),
  ]
}

// If it were skipped, the promotion would stack with everything.
expect json.decode_strict<Promotion>(
  `{"id":"c","kind":"threshold","min_cents":50,"off":{"cents":5},"exclude":["a"]}`
) fails _

test "a coupon's code has to be a name" {
  code = each("", "x".repeat(65), `\ud83d`)
  listed = json.encode(coupon("a", :cents(1))).replace(`"code":"a"`, "\"code\":\"{code}\"")
  expect json.decode_strict<Promotion>(listed) fails json.Error { .. }
}

test "exclusion goes both ways, and bundles always exclude each other" {
  list = list_of([
    bundle("a", [("x", 2)], 5),
    bundle("b", [("x", 3)], 6),
    coupon("c", :cents(1), excludes: "a c"),
  ])
  expect list.are_rivals(0, 1) and list.are_rivals(0, 2) and list.are_rivals(2, 0)
  expect not list.are_rivals(1, 2) and not list.are_rivals(2, 2)
}

test "an item has a role in the promotions that cover it, and a coupon needs its code" {
  list = list_of([
    coupon("A", :cents(1), "x"),
    bundle("b", [("y", 1), ("x x", 1)], 5),
    threshold("c", 0, :cents(1)),
    coupon("D", :cents(1)),
    threshold("e", 0, :cents(1), "y y"),
  ])
  cart = cart_of([], ["A", "A", "d", "unknown"])
  expect list.roles(cart, "x").map(role => (role.promotion, role.part)) == [(0, 0), (1, 1), (2, 0)]
  expect list.roles(cart, "y").map(role => role.promotion) == [1, 2, 4]
}

fn why_refused(promotions: [Promotion]) -> Text {
  _ = list_of(promotions) catch e { return e.reason }
  "accepted"
}

fn many(count: Size, skus: Str) -> List<Promotion> {
  List.filled_by(count, i => threshold("t{skus}{i}", 0, :cents(1), skus))
}

test "a list that's ambiguous or too large is refused" {
  one = coupon("a", :cents(1))
  expect why_refused([one, one]) == "a is listed twice"
  expect why_refused([one, Promotion { ..one, id: "b" }]) == "b has another coupon's code"
  expect why_refused([coupon("a", :cents(1), excludes: "z")]) == "a excludes z, which isn't listed"
  expect why_refused([bundle("a", [("x", 1), ("y x", 1)], 1)]) == "x is in two parts of a"
  expect why_refused(many(24, "") + many(24, "x") + many(24, "y")) == "accepted"
  expect why_refused(many(24, "") + many(25, "x")) == "over 48 bundles and thresholds cover x"
  expect why_refused(many(49, "")) == "over 48 thresholds cover the whole store"
  expect why_refused(many(20_001, "")) == "there are over 20000 promotions"
}

// Reads a list of a coupon and a bundle, with more fields for each of them and for the list.
fn why_bad(of_coupon: Str = "", of_bundle: Str = "", of_list: Str = "") -> Text {
  text = `{"version":"v","promotions":[{"id":"a","kind":"coupon","code":"a","off":{"cents":1}`
    + of_coupon
    + `},{"id":"b","kind":"bundle","parts":[{"skus":["x"],"quantity":2}],"price_cents":5`
    + of_bundle
    + "}]"
    + of_list
    + "}"
  _ = PromotionList.new(json.decode_strict<ListFile>(text)) catch e { return "{e}" }
  "accepted"
}

fn why_groups_are_bad(groups: Str) -> Text { why_bad(of_list: ",\"groups\":[{groups}]") }

test "a group needs both fields, and names listed promotions once each" {
  expect why_groups_are_bad("") == "accepted"
  expect why_groups_are_bad(`{"promotions":["a","b"],"max_per_cart":10000}`) == "accepted"
  count = each(0, 10_001)
  expect why_groups_are_bad(`{"promotions":["a"],"max_per_cart":` + "{count}}")
    == `"groups[0].max_per_cart": must be 1 to 10000`
  expect why_groups_are_bad(`{"promotions":["a"]}`) == `"groups[0].max_per_cart": is needed`
  expect why_groups_are_bad(`{"max_per_cart":1}`) == `"groups[0].promotions": is needed`
  expect why_groups_are_bad(`{"promotions":[],"max_per_cart":1}`)
    == `"groups[0].promotions": can't be empty`

  one = `{"promotions":["a"],"max_per_cart":1},`
  expect why_groups_are_bad(one + `{"promotions":["a","z"],"max_per_cart":1}`)
    == "groups[1] names z, which isn't listed"
  expect why_groups_are_bad(one + `{"promotions":["a","b","a"],"max_per_cart":1}`)
    == "groups[1] names a twice"
  expect why_groups_are_bad(one.repeat(1000).trim_suffix(",")) == "accepted"
  expect why_groups_are_bad(one.repeat(1001).trim_suffix(",")) == "there are over 1000 groups"
}

test "a limit has to be in range, and on its own kind" {
  expect why_bad(`,"max_items":1,"max_cents":1`, `,"max_sets":1,"max_cents":1`) == "accepted"
  expect why_bad(`,"max_items":10000,"max_cents":10000000000`, `,"max_sets":10000`) == "accepted"
  expect why_bad(`,"max_items":null,"max_cents":null`, `,"max_sets":null`) == "accepted"
  (count, cents) = each((0, 0), (10_001, 10_000_000_001))
  expect why_bad(",\"max_items\":{count}") == `"promotions[0].max_items": must be 1 to 10000`
  expect why_bad("", ",\"max_sets\":{count}") == `"promotions[1].max_sets": must be 1 to 10000`
  expect why_bad(",\"max_cents\":{cents}") == `"promotions[0].max_cents": must be 1 to 10000000000`
  expect why_bad(`,"max_sets":1`) == "a has max_sets, which is only for bundles"
  expect why_bad("", `,"max_items":1`)
    == "b has max_items, which is only for coupons and thresholds"
}
