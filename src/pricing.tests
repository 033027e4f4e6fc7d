import ./receipt
import ./samples { at_most, bundle, cart_of, coupon, group, list_of, threshold, up_to, with_floors }

// Each pick is (line, quantity, promotions). Returns each line's discount.
fn discounts(picks: [(Size, Int, List<Size>)]) -> List<Int> {
  list = list_of([
    bundle("lunch", [("wrap", 1), ("tea", 2)], 800),
    coupon("TEN", :percent(10), excludes: "lunch"),
    threshold("big", 1000, :cents(100)),
    coupon("UNSEEN", :cents(1)),
    bundle("dear", [("mint", 1)], 9),
  ])
  cart = cart_of([("wrap", 2, 600), ("tea", 5, 200), ("mint", 3, 5)], ["TEN"])
  chosen = picks.map(((line, quantity, promotions)) => Pick { line, quantity, promotions })
  price(list, cart, chosen).lines.map(line => line.discount())
}

test "each kind of promotion is worth what it says" {
  expect discounts([]) == [0, 0, 0]
  expect discounts([(0, 2, [0]), (1, 4, [0])]) == [240, 160, 0]
  expect discounts([(0, 1, [1]), (2, 3, [1])]) == [60, 0, 3]  // Each mint's half cent rounds up.
  expect discounts([(1, 5, [2])]) == [0, 100, 0]
}

test "promotions stack on shelf prices, and rivals may share a line" {
  expect discounts([(0, 1, [0, 2]), (1, 2, [0, 2]), (1, 3, [1])]) == [180, 180, 0]
}

test "a bundle never raises a price" { expect discounts([(2, 1, [4])]) == [0, 0, 0] }

test "an invalid combination is refused" {
  expect discounts([(0, 2, [1]), (0, 1, [2])]) fails :too_many_items
  expect discounts([(0, 1, [0, 1]), (1, 2, [0])]) fails :rivals
  expect discounts([(0, 1, [0]), (1, 3, [0])]) fails :incomplete_bundle
  expect discounts([(1, 2, [0])]) fails :incomplete_bundle
  expect discounts([(1, 4, [2])]) fails :too_little_spent
  expect discounts([(2, 1, [0])]) fails :not_covered
  expect discounts([(0, 1, [3])]) fails :not_covered
  expect discounts([(0, 1, [1, 1])]) fails :not_covered
}

test "a meal deal is accepted only in whole sets, whichever part is short or over" {
  list = list_of([bundle("meal", [("main", 1), ("side", 2), ("drink", 1), ("sweet", 1)], 700)])
  cart = cart_of([("main", 9, 500), ("side", 9, 150), ("drink", 9, 120), ("sweet", 9, 80)])
  counts = [each(0..3), each(0..5), each(0..3), each(0..3)]
  var picks = List<Pick>()
  for line, quantity in counts {
    if quantity > 0 { picks.push(Pick { line, quantity, promotions: [0] }) }
  }

  sets = counts[0]
  if counts == [sets, 2 * sets, sets, sets] {
    expect price(list, cart, picks).discount() == 300 * sets
  } else {
    expect price(list, cart, picks) fails :incomplete_bundle
  }
}

test "a minimum is met to the cent, by a coupon as by a threshold" {
  list = list_of([coupon("C", :cents(70), min_cents: 1000), threshold("t", 1000, :percent(7))])
  cart = cart_of([("enough", 1, 1000), ("short", 1, 999)], ["C"])
  promotions: List<Size> = [each(0..2)]
  expect price(list, cart, [Pick { line: 0, quantity: 1, promotions }]).discount() == 70
  expect price(list, cart, [Pick { line: 1, quantity: 1, promotions }]) fails :too_little_spent
}

test "a coupon that saves nothing isn't on the receipt" {
  list = list_of([coupon("FREE", :percent(100)), coupon("SPARE", :cents(50))])
  cart = cart_of([("tea", 1, 200)], ["FREE", "SPARE"])
  paper = receipt.of(list, price(list, cart, [Pick { line: 0, quantity: 1, promotions: [0, 1] }]))
  expect paper.total_cents == 0
  expect paper.promotions == [receipt.Saving { id: "FREE", discount_cents: 200 }]
  expect paper.lines[0].items == [receipt.Items { quantity: 1, promotions: paper.promotions }]
}

test "a cap is spread by the items' prices, as far as each one's own percentage" {
  // By itself, the coupon takes a cent off each mint and 100 off the tea.
  (max_cents, expected) = each((200, [100, 100]), (199, [99, 100]), (150, [50, 100]), (3, [1, 2]))
  list = list_of([up_to(max_cents, coupon("TEN", :percent(10)))])
  cart = cart_of([("mint", 100, 5), ("tea", 1, 1000)], ["TEN"])
  picks = [
    Pick { line: 0, quantity: 100, promotions: [0] },
    Pick { line: 1, quantity: 1, promotions: [0] },
  ]
  expect price(list, cart, picks).lines.map(line => line.discount()) == expected
}

test "what a floor keeps off a capped percentage doesn't pile up on one other item" {
  // By itself, the coupon takes 100 off the whisky, 100 off the bread and 1,000 off the ham.
  (max_cents, expected) = each((1200, [100, 100, 1000]), (650, [100, 50, 500]), (61, [50, 1, 10]))
  list = list_of([up_to(max_cents, coupon("QUARTER", :percent(25)))])
  lines = [("whisky", 1, 20_000), ("bread", 1, 400), ("ham", 1, 4000)]
  cart = with_floors(cart_of(lines, ["QUARTER"]), [19_900])
  picks = List.filled_by(3, line => Pick { line, quantity: 1, promotions: [0] })
  expect price(list, cart, picks).lines.map(line => line.discount()) == expected
}

test "a limit on sets or items holds across lines" {
  listed = each(
    at_most(1, bundle("pair", [("tea", 2)], 300)),
    at_most(2, coupon("C", :percent(25))),
    at_most(2, threshold("t", 0, :percent(25))),
  )
  list = list_of([listed])
  cart = cart_of([("tea", 2, 200), ("tea", 2, 200)], ["C"])
  picks = [
    Pick { line: 0, quantity: 2, promotions: [0] },
    Pick { line: 1, quantity: 2, promotions: [0] },
  ]
  expect price(list, cart, picks[..1]).discount() == 100
  expect price(list, cart, picks) fails :over_limit
}

test "a group's places go to the members that save something, on any items" {
  list =
    list_of([coupon("FREE", :percent(100)), coupon("SPARE", :cents(50))], [group("FREE SPARE", 1)])
  cart = cart_of([("tea", 1, 200), ("jam", 1, 300)], ["FREE", "SPARE"])
  expect price(list, cart, [Pick { line: 0, quantity: 1, promotions: [0, 1] }]).discount() == 200
  apart = [
    Pick { line: 0, quantity: 1, promotions: [0] },
    Pick { line: 1, quantity: 1, promotions: [1] },
  ]
  expect price(list, cart, apart) fails :over_limit
}
