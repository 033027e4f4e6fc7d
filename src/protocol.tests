fn call_with(cart: Str, deadline_ms: Int = 100) -> Text {
  "\{\"id\":\"a\",\"deadline_ms\":{deadline_ms},\"cart\":{cart}}"
}

fn cart_of(count: Size, quantity: Int, unit_cents: Int) -> Text {
  line = "\{\"sku\":\"tea\",\"quantity\":{quantity},\"unit_cents\":{unit_cents}}"
  "\{\"lines\":[{List.filled(count, line).join(",")}]}"
}

test "the largest cart is read" {
  call = parse_call(call_with(cart_of(500, 20, 10_000_000_000), 60_000))
  expect call.cart.lines.sum(line => line.subtotal()) == 100_000_000_000_000
}

test "a call that's out of range is refused by its id" {
  line = each(
    call_with(cart_of(501, 1, 1)),
    call_with(cart_of(2, 5_001, 1)),
    call_with(cart_of(1, 0, 1)),
    call_with(cart_of(1, 1, -1)),
    call_with(cart_of(1, 1, 10_000_000_001)),
    call_with(cart_of(1, 1, 1), 0),
    call_with(cart_of(1, 1, 1), 60_001),
    call_with(`{"lines":[],"coupon":["SAVE"]}`),
    call_with("\{\"lines\":[],\"coupons\":{json.encode(List.filled_by(17, i => "C{i}"))}}"),
  )
  expect parse_call(line) fails Refusal { id: some("a"), error: :bad_call, .. }
}

test "a code that isn't a string is refused" {
  code = each("7", "null", "true", `["A"]`, `{"code":"A"}`)
  expect parse_call(call_with("\{\"lines\":[],\"coupons\":[\"A\",{code}]}")) fails Refusal {
    id: some("a"),
    error: :bad_call,
    ..,
  }
}

test "an id and a SKU have to be names" {
  name = each("", "x".repeat(65), `\ud83d`)
  line = call_with(cart_of(1, 1, 1)).replace(each(`"a"`, `"tea"`), "\"{name}\"")
  expect parse_call(line) fails Refusal { error: :bad_call, .. }
}

test "a line without a readable id is refused without one" {
  expect parse_call(each("", "hello", "[]", `{"id":7}`, `{"id":""}`)) fails Refusal { id: none, .. }
}
