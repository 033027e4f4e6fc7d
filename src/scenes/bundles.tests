// What bundles save, and on which lines.
import server/scenarios
import ../cart { Cart }
import ../samples {
  at_most, bundle, cart_of, coupon, shirt_bundles, subtotal, three_and_six_case, threshold, up_to,
  wines, with_floors,
}
import ../worker { Pace }
import ./checkout {
  FaultList, Faults, SlowPace, by_line, by_promotion, finished_receipt, switch_to, with_list,
}

with scenarios, Faults = FaultList(), Pace = SlowPace {}

test "shirts get the best mix of their multi-buy prices, on one line or many" {
  with_list(shirt_bundles(), () => {
    expect finished_receipt(cart_of([("shirt", 32, 2000)])).discount_cents == 15_500
    one_by_one = cart_of(List.filled_by(32, _ => ("shirt", 1, 2000)))
    expect finished_receipt(one_by_one).discount_cents == 15_500
    expect finished_receipt(cart_of([("shirt", 152, 2000)])).discount_cents == 75_500

    switch_to("pairs-too", shirt_bundles() + [bundle("shirts2", [("shirt", 2)], 3400)])
    expect finished_receipt(cart_of([("shirt", 61, 2000)])).discount_cents == 30_000
  })
}

test "a limited bundle leaves the other items to its rival" {
  three = bundle("three", [("cola", 3)], 500)
  (limited, expected) = each(
    (at_most(2, three), "three 800, tenth 120"),
    (up_to(500, three), "three 500, tenth 120"),
    (at_most(1, up_to(500, three)), "three 400, tenth 210"),
  )
  with_list([limited, threshold("tenth", 0, :percent(10), excludes: "three")], () => {
    expect by_promotion(finished_receipt(cart_of([("cola", 10, 300)]))) == expected
  })
}

test "a bundle stops at its items' floors" {
  (floor, saved, total) = each((600, 600, 1800), (500, 900, 1500))
  with_list([bundle("three", [("wine", 3)], 1500)], () => {
    receipt = finished_receipt(with_floors(cart_of([("wine", 3, 800)]), [floor]))
    expect receipt.discount_cents == saved and receipt.total_cents == total
  })
}

test "what floors keep off one of a bundle's sets moves to its other sets" {
  with_list([bundle("three", [("red white", 3)], 1500)], () => {
    expect finished_receipt(cart_of([("white", 3, 500)])).discount_cents == 0
    both = with_floors(cart_of([("red", 3, 800), ("white", 3, 500)]), [800])
    expect by_line(finished_receipt(both)) == [0, 900]
  })
}

test "an item whose floor is above its shelf price costs that price, and completes a bundle" {
  with_list([bundle("pair", [("whisky", 1), ("bread", 1)], 2100)], () => {
    cart = cart_of([("whisky", 1, 2000), ("bread", 1, 400)])
    receipt = finished_receipt(with_floors(cart, [each(2001, 10_000_000_000)]))
    expect receipt.lines.map(line => line.total_cents) == [2000, 100]
  })
}

test "with floors, one more bundle on the list costs the shopper nothing" {
  quantity = each(12, 36)
  (cart, promotions) = three_and_six_case(quantity)
  with_list(promotions, () => {
    expect finished_receipt(cart).discount_cents == 1000 * quantity
  })
}

test "wines at their floors are priced as quickly beside a loaf, or beside shirts" {
  (other, saved) = each((("bread", 1, 400), 2400), (("shirt", 12, 2000), 7900))
  (cart, skus) = wines(24, above_floor: 100)
  bundles = [bundle("three", [(skus, 3)], 2400), bundle("six", [(skus, 6)], 4500)]
  with_list(bundles + shirt_bundles(), () => {
    fuller = Cart { lines: cart.lines + cart_of([other]).lines }
    expect finished_receipt(fuller).discount_cents == saved
  })
}

test "wines that a bundle and a coupon make free are priced as quickly beside a loaf" {
  (cart, skus) = wines(36)
  with_list([bundle("three", [(skus, 3)], 2000), coupon("HALF", :percent(50), skus)], () => {
    fuller = Cart { lines: cart.lines + cart_of([("bread", 1, 400)]).lines, coupons: ["HALF"] }
    expect finished_receipt(fuller).discount_cents == 67_500 and subtotal(fuller) == 67_500 + 400
  })
}
