// What coupons and thresholds save, and on which lines.
import server/scenarios
import ../promotions { Promotion }
import ../samples {
  at_most, bundle, cart_of, coupon, group, rival_tiers, threshold, up_to, with_floors,
}
import ../worker { Pace }
import ./checkout {
  FaultList, Faults, SlowPace, ask, by_line, by_promotion, finished_receipt, switch_to, tea_call,
  whisky_and_bread, with_list, with_server,
}

with scenarios, Faults = FaultList(), Pace = SlowPace {}

// ## One at a time

test "a cart gets the promotions that it has earned" {
  with_server(() => {
    expect ask(tea_call("a", 1)).total() == 300
    reply = ask(tea_call("b", 4))
    expect reply.id == "b" and reply.finished and reply.total() == 600
  })
}

test "a coupon for one television is for one, however the cart is written" {
  with_list([at_most(1, coupon("HALF", :percent(50), "tv"))], () => {
    expect finished_receipt(cart_of([("tv", 40, 50_000)], ["HALF"])).discount_cents == 25_000
    forty = List.filled_by(40, _ => ("tv", 1, 50_000))
    expect finished_receipt(cart_of(forty, ["HALF", "HALF"])).discount_cents == 25_000

    two = cart_of([("tv", 1, 30_000), ("tv", 1, 50_000)], ["HALF"])
    expect by_line(finished_receipt(two)) == [0, 25_000]
    with_minimum = coupon("HALF", :percent(50), "tv", min_cents: 60_000)
    switch_to("one-with-minimum", [at_most(1, with_minimum)])
    expect by_line(finished_receipt(two)) == [0, 0]
    switch_to("two-with-minimum", [at_most(2, with_minimum)])
    expect by_line(finished_receipt(two)) == [15_000, 25_000]
  })
}

test "a capped coupon is spread by price, and leaves the other items to its rival" {
  fifth = up_to(1000, coupon("FIFTH", :percent(20)))
  with_list([fifth], () => {
    outfit = cart_of([("coat", 1, 4500), ("hat", 1, 1500)], ["FIFTH"])
    expect by_line(finished_receipt(outfit)) == [750, 250]

    switch_to("rivals", [fifth, threshold("tenth", 0, :percent(10), excludes: "FIFTH")])
    receipt = finished_receipt(cart_of([("a", 10, 1000)], ["FIFTH"]))
    expect by_promotion(receipt) == "FIFTH 1000, tenth 500"
    expect receipt.lines[0].items.map(items => (items.quantity, items.promotions.size))
      == [(5, 1), (5, 1)]
  })
}

test "what a floor keeps a percentage from taking off one item doesn't come off another" {
  with_list([threshold("quarter", 0, :percent(25))], () => {
    for (floor, saved) in [("1900", 100), ("1501", 499), ("1500", 500), ("0", 500), ("null", 500)] {
      reply = whisky_and_bread(floor)
      expect reply.finished and reply.total() == 2400 - saved - 100
      expect by_line(reply.priced()) == [saved, 100]
    }

    bottles = cart_of([("whisky", 3, 2000)])
    expect finished_receipt(with_floors(bottles, [1900])).discount_cents == 300
    nothing = finished_receipt(with_floors(bottles, [2000]))
    expect nothing.discount_cents == 0 and nothing.promotions == [] and nothing.lines[0].items == []
  })
}

test "what would take an item below its floor moves to the others, or is lost" {
  with_list([threshold("ten", 4000, :cents(1000))], () => {
    cart = cart_of([("whisky", 1, 3000), ("cheese", 1, 1000)])
    expect by_line(finished_receipt(with_floors(cart, [2800]))) == [200, 800]
    expect by_line(finished_receipt(with_floors(cart, [3000]))) == [0, 1000]
    both = finished_receipt(with_floors(cart, [3000, 700]))
    expect by_line(both) == [0, 300] and by_promotion(both) == "ten 300"
  })
}

// ## Stacked

test "stacked promotions stop at a floor together" {
  with_list([coupon("FIFTH", :percent(20)), threshold("tenth", 0, :percent(10))], () => {
    gin = cart_of([("gin", 2, 1000)], ["FIFTH"])
    expect finished_receipt(with_floors(gin, [750])).discount_cents == 500
    expect finished_receipt(with_floors(gin, [700])).discount_cents == 600
  })
}

test "stacked percentages that reach one item's floor take no more off another" {
  with_list([threshold("quarter", 0, :percent(25)), threshold("tenth", 0, :percent(10))], () => {
    for bottles in [1, 4] {
      cart = with_floors(cart_of([("whisky", bottles, 2000), ("bread", 1, 400)]), [1900])
      expect by_line(finished_receipt(cart)) == [100 * bottles, 140]
    }
  })
}

test "a percentage, capped or not, takes no more off one item when another is made free" {
  (sale, saved) = each(
    (threshold("sale", 0, :percent(10)), 40),
    (up_to(300, threshold("sale", 0, :percent(20))), 80),
  )
  with_list([coupon("FREE", :percent(100), "tea"), sale], () => {
    receipt = finished_receipt(cart_of([("tea", 1, 2000), ("bread", 1, 400)], ["FREE"]))
    expect by_line(receipt) == [2000, saved]
  })
}

test "cents off and bundles still move, or make a percentage give way" {
  quarter = threshold("quarter", 0, :percent(25))
  with_list([quarter, threshold("five", 0, :cents(500))], () => {
    whisky = with_floors(cart_of([("whisky", 1, 2000), ("cheese", 1, 2000)]), [1900])
    expect by_line(finished_receipt(whisky)) == [100, 1000]

    switch_to("wine", [quarter, bundle("three", [("wine", 3)], 1500)])
    wine = with_floors(cart_of([("wine", 3, 800), ("bread", 1, 400)]), [500])
    expect by_line(finished_receipt(wine)) == [900, 100]
  })
}

fn wine_and_socks() -> List<Promotion> {
  [bundle("wines", [("wine", 3)], 1500), bundle("socks", [("sock", 2)], 500)]
}

test "an item at its floor counts toward a storewide minimum, over goods that share nothing else" {
  (price, saved) = each((1800, [0, 1140, 380]), (1799, [0, 900, 300]))
  with_list([threshold("tenth", 5000, :percent(10))] + wine_and_socks(), () => {
    cart = cart_of([("whisky", 1, price), ("wine", 3, 800), ("sock", 2, 400)])
    expect by_line(finished_receipt(with_floors(cart, [price]))) == saved
  })
}

// ## In a group

test "a cart gets only its best tiers, whether or not they exclude each other" {
  (excludes, with_two) = each(("", 4000), ("t5 t15 t25", 3000))
  with_list(rival_tiers(excludes), [group("t5 t15 t25", 1)], () => {
    for (quantity, saved) in [(4, 0), (5, 500), (14, 1500), (15, 2500), (30, 2500)] {
      expect finished_receipt(cart_of([("a", quantity, 1000)])).discount_cents == saved
    }

    many = finished_receipt(cart_of(List.filled_by(60, index => ("a", 1, 306 + 6 * index))))
    expect many.subtotal_cents == 28_980 and by_promotion(many) == "t25 2500"

    switch_to("best-two", rival_tiers(excludes), [group("t5 t15 t25", 2)])
    expect finished_receipt(cart_of([("a", 20, 1000)])).discount_cents == with_two
  })
}

test "a group's place goes by what really comes off, and not by face value" {
  coupons = [coupon("SOAP", :cents(2000), "soap"), coupon("TENTH", :percent(10))]
  with_list(coupons, [group("SOAP TENTH", 1)], () => {
    dear = finished_receipt(cart_of([("soap", 1, 500), ("pan", 1, 9500)], ["SOAP", "TENTH"]))
    expect by_line(dear) == [50, 950] and by_promotion(dear) == "TENTH 1000"
    cheap = finished_receipt(cart_of([("soap", 1, 500), ("pan", 1, 1500)], ["SOAP", "TENTH"]))
    expect by_line(cheap) == [500, 0] and by_promotion(cheap) == "SOAP 500"
  })
}

test "a group's place goes to the member that adds most, even on goods that share nothing else" {
  (socks, saved) = each((4, [900, 600]), (6, [0, 2100]))
  half = threshold("half", 0, :percent(50), "sock")
  with_list(wine_and_socks() + [half], [group("wines half", 1)], () => {
    expect by_line(finished_receipt(cart_of([("wine", 3, 800), ("sock", socks, 400)]))) == saved
  })
}
