import ./promotions { Promotion }
import ./samples { bundle, cart_of, coupon, list_of, threshold }

fn first_guess(cart: Cart, promotions: [Promotion]) -> Int {
  Search.new(Frozen.of(list_of(promotions)), cart).discount
}

test "the first guess bundles the dearest items, while that saves something" {
  cart = cart_of([("a", 3, 100), ("b", 3, 400), ("c", 2, 300)])
  expect first_guess(cart, [bundle("pair", [("a b c", 2)], 500)]) == 300 + 200
}

test "the first guess gives an item to the rival that saves more" {
  cart = cart_of([("a", 1, 1000), ("b", 1, 500)], ["TEN", "HALF"])
  rivals = [coupon("TEN", :percent(10)), coupon("HALF", :percent(50), "a", excludes: "TEN")]
  expect first_guess(cart, rivals) == 500 + 50
}

test "a threshold leaves what it doesn't need to its rival" {
  tiers = [
    threshold("low", 5000, :cents(500)),
    threshold("high", 10000, :cents(1500), excludes: "low"),
  ]
  expect first_guess(cart_of([("a", 14, 1000)]), tiers) == 1500
  expect first_guess(cart_of([("a", 15, 1000)]), tiers) == 2000
}

test "an empty cart and a free item have nothing to save" {
  cart = each(cart_of([], ["A"]), cart_of([("a", 2, 0)], ["A"]))
  expect first_guess(cart, [coupon("A", :cents(5)), bundle("b", [("a", 1)], 0)]) == 0
}
