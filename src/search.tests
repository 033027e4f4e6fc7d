import random
import ./cart { Line }
import ./contest { Contest }
import ./model
import ./promotions { Promotion, PromotionGroup, Reward }
import ./samples {
  Store, at_most, bulk_case, bundle, cart_of, coupon, grocery_case, group, hard_case, list_of,
  meal_case, random_case, random_groups, random_multi_buys, rival_tiers, shirt_bundles, subtotal,
  three_and_six_case, threshold, up_to, wines, with_floors, with_giveaways, with_limits,
  with_random_floors,
}

fn start(cart: Cart, promotions: [Promotion], groups: [PromotionGroup] = []) -> Search {
  Search.new(Frozen.of(list_of(promotions, groups)), cart)
}

fn first_guess(cart: Cart, promotions: [Promotion]) -> Int { start(cart, promotions).discount }

// How to run a search. By default its slices are a worker's.
data Run {
  slice_work: Int = 30_000,
  memory: Size = 32 << 20,
  max_slices: Int = Int.max_value(),
  audits_each_receipt: Bool = false,
}

// The best receipt and its discount, and how many slices it took to be sure of it.
data Finished { receipt: Receipt, discount: Int, slices: Int }

fn finish(
  cart: Cart,
  promotions: [Promotion],
  groups: [PromotionGroup] = [],
  run: Run = Run {},
) -> Finished {
  var search = start(cart, promotions, groups), slices = 0, is_new = true
  loop {
    if is_new and run.audits_each_receipt {
      model.audit(cart, promotions, search.receipt(), groups)
    }

    if search.is_finished() { break }
    expect slices < run.max_slices
    before = search.discount
    search.advance(run.slice_work, run.memory)
    slices += 1
    expect search.discount >= before
    is_new = search.discount > before
  }

  receipt = search.receipt()
  Finished { discount: receipt.discount_cents, receipt, slices }
}

fn finish_within(
  max_slices: Int,
  cart: Cart,
  promotions: [Promotion],
  groups: [PromotionGroup] = [],
) -> Finished {
  finish(cart, promotions, groups, Run { max_slices })
}

// Small slices show the receipts that come before the best.
const audited: Run = Run { slice_work: 500, memory: 1 << 20, audits_each_receipt: true }

fn audited_discount(cart: Cart, promotions: [Promotion], groups: [PromotionGroup] = []) -> Int {
  finish(cart, promotions, groups, audited).discount
}

fn expect_best(store: Store) {
  expect audited_discount(store.cart, store.promotions, store.groups)
    == model.best_discount(store.cart, store.promotions, store.groups)
}

// ## The first guess

test "the first guess bundles the dearest items, while that saves something" {
  cart = cart_of([("a", 3, 100), ("b", 3, 400), ("c", 2, 300)])
  expect first_guess(cart, [bundle("pair", [("a b c", 2)], 500)]) == 300 + 200
}

test "the first guess gives an item to the rival that saves more" {
  cart = cart_of([("a", 1, 1000), ("b", 1, 500)], ["TEN", "HALF"])
  rivals = [coupon("TEN", :percent(10)), coupon("HALF", :percent(50), "a", excludes: "TEN")]
  expect first_guess(cart, rivals) == 500 + 50
}

test "a threshold leaves what it doesn't need to its rival" {
  tiers = [
    threshold("low", 5000, :cents(500)),
    threshold("high", 10000, :cents(1500), excludes: "low"),
  ]
  expect first_guess(cart_of([("a", 14, 1000)]), tiers) == 1500
  expect first_guess(cart_of([("a", 15, 1000)]), tiers) == 2000
}

test "a capped promotion leaves what it doesn't need to its rival" {
  tenth = threshold("tenth", 0, :percent(10), excludes: "capped")
  cart = cart_of([("cola", 10, 300)], ["capped"])
  expect first_guess(cart, [up_to(500, bundle("capped", [("cola", 3)], 500)), tenth]) == 500 + 120
  expect first_guess(cart, [up_to(400, coupon("capped", :percent(50))), tenth]) == 400 + 210
}

test "a promotion that can only take so many items takes the dearest" {
  cart = cart_of([("a", 3, 100), ("b", 1, 400), ("c", 2, 300)], ["HALF"])
  expect first_guess(cart, [at_most(2, coupon("HALF", :percent(50)))]) == 200 + 150
  expect first_guess(cart, [at_most(1, bundle("pair", [("a b c", 2)], 100))]) == 600
}

test "with floors, an offer for a few items takes those that save most, if they meet its minimum" {
  cart = with_floors(cart_of([("whisky", 1, 2000), ("bread", 1, 400)], ["HALF"]), [1900])
  (min_cents, saved) = each((400, 200), (401, 100))
  expect first_guess(cart, [at_most(1, coupon("HALF", :percent(50), min_cents: min_cents))])
    == saved
}

test "the first guess allows for floors in what a bundle or cents off can save" {
  cart = with_floors(cart_of([("wine", 3, 800), ("bread", 1, 400)]), [790])
  tenth = threshold("tenth", 0, :percent(10), excludes: "other")
  expect first_guess(cart, [threshold("other", 800, :cents(300)), tenth]) == 300
  expect first_guess(cart, [
    bundle("other", [("wine", 3)], 1500),
    threshold("sale", 2800, :cents(200), excludes: "other"),
  ]) == 200
}

test "the first guess at a bundle looks past sets that have no room" {
  (cart, bundles) = three_and_six_case(each(12, 36))
  expect first_guess(cart, bundles) == cart.room()
}

test "an empty cart and a free item have nothing to save" {
  cart = each(cart_of([], ["A"]), cart_of([("a", 2, 0)], ["A"]))
  expect first_guess(cart, [coupon("A", :cents(5)), bundle("b", [("a", 1)], 0)]) == 0
}

// ## What a finished search finds

test "lines of alike items are searched as one, and the first of them get the discount" {
  cart = cart_of([("a", 1, 500), ("b", 4, 500), ("c", 1, 400), ("a", 2, 500)])
  promotions = [bundle("three", [("a b c", 3)], 1440)]
  list = list_of(promotions)
  expect Contest.new(list, cart, list.roles_by_line(cart)).rows.map(row => row.quantity) == [7, 1]
  expect finish(cart, promotions).receipt.lines.map(line => line.discount_cents) == [20, 80, 0, 20]
}

test "offers that a sale leaves no room for stay off the receipt, and within their group" {
  cart = with_floors(cart_of([("whisky", 1, 2000), ("gin", 1, 2000)]), [1700, 1700])
  off = each(Reward.percent(5), Reward.cents(50))
  promotions = ["whisky", "gin"].map(sku => threshold(sku, 1000, off, sku))
    + [threshold("sale", 0, :percent(25))]
  receipt = finish(cart, promotions, [group("whisky gin", 1)]).receipt
  expect receipt.promotions.map(saving => saving.id) == ["sale"]
}

test "two small bundles beat the large one that overlaps them" {
  cart = cart_of([("a", 1, 500), ("b", 1, 500), ("c", 1, 500), ("d", 1, 500)])
  bundles = [
    bundle("middle", [("b", 1), ("c", 1)], 700),
    bundle("left", [("a", 1), ("b", 1)], 800),
    bundle("right", [("c", 1), ("d", 1)], 800),
  ]
  expect first_guess(cart, bundles) == 300
  expect audited_discount(cart, bundles) == 400
}

test "a limited coupon goes to the item where it takes most off, and not to the dearest" {
  cart = cart_of([("tv", 1, 1000), ("radio", 1, 800)], ["HALF"])
  promotions = [at_most(1, coupon("HALF", :percent(50))), threshold("sale", 0, :cents(700), "tv")]
  expect first_guess(cart, promotions) == 1000
  expect audited_discount(cart, promotions) == 700 + 400

  // The first guess already allows for a percentage that has no rival.
  expect first_guess(cart, [promotions[0], threshold("sale", 0, :percent(70), "tv")]) == 700 + 400
}

test "a finished search of a small cart finds what trying everything finds" {
  set_time_limit(120s)
  for seed in 0..1500 {
    (cart, promotions) = random_case(seed, items: 1 + seed % 5, promotion_count: 2 + seed % 3)
    expect (seed, audited_discount(cart, promotions))
      == (seed, model.best_discount(cart, promotions))
  }
}

// More items than above, or else more promotions.
fn larger_case(seed: Int, is_long: Bool) -> Store {
  Store(if is_long { random_case(seed, 7, 2) } else { random_case(seed, 3, 5) })
}

test "a search of more items or more promotions finds the best" (seed: u32, is_long: Bool) {
  set_time_limit(120s)
  expect_best(larger_case(seed, is_long))
}

test "a search at any price, or of long lines, finds the best" (seed: u32, is_bulk: Bool) {
  set_time_limit(120s)
  case = if is_bulk {
    bulk_case(seed, [40, 20])
  } else {
    random_case(seed, 6, 3, tops: [1000, 100_000, 5_000_000_000])
  }

  expect_best(Store(case))
}

test "a search for a meal deal finds the best" (seed: u32) { expect_best(Store(meal_case(seed))) }

test "a search within limits finds the best" (seed: u32, is_long: Bool) {
  set_time_limit(120s)
  expect_best(larger_case(seed, is_long).limited(seed).grouped(seed))
}

test "a search with floors finds the best" (seed: u32, is_long: Bool, has_limits: Bool) {
  set_time_limit(120s)
  store = larger_case(seed, is_long).floored(seed)
  expect_best(store.limited(seed, when: has_limits).grouped(seed, when: has_limits))
}

// In each of these departments the first guess is wrong, as in the test of two small bundles.
test "a cart of 500 lines gets the best of each of its 125 departments" {
  set_time_limit(120s)
  var skus = List<Text>(), bundles = List<Promotion>()
  for department in 0..125 {
    [a, b, c, d] = ["a{department}", "b{department}", "c{department}", "d{department}"]
    skus.extend([a, b, c, d])
    bundles.push(bundle("middle{department}", [(b, 1), (c, 1)], 700))
    bundles.push(bundle("left{department}", [(a, 1), (b, 1)], 800))
    bundles.push(bundle("right{department}", [(c, 1), (d, 1)], 800))
  }

  cart = cart_of(skus.map(sku => (sku[..], 1, 500)))
  expect first_guess(cart, bundles) == 125 * 300
  expect finish(cart, bundles).discount == 125 * 400
}

test "the answer doesn't depend on memory, or on the order of lines and promotions" (seed: u32) {
  set_time_limit(120s)
  (cart, promotions) = random_case(seed, 9, 5)
  turned = Cart { ..cart, lines: cart.lines.reversed() }
  forgetful = finish(turned, promotions.reversed(), run: Run { ..audited, memory: 0 })
  expect audited_discount(cart, promotions) == forgetful.discount
}

test "limits that are too high to be reached don't change a receipt" (seed: u32) {
  set_time_limit(120s)
  (cart, promotions) = random_case(seed, 9, 5)
  limited = promotions.map(listed => at_most(10_000, up_to(10_000_000_000, listed)))
  expect finish(cart, limited, [group("p0 p1 p2 p3 p4", 5)]).receipt
    == finish(cart, promotions).receipt
}

test "under limits, the answer doesn't depend on how a cart is cut into lines" (seed: u32) {
  set_time_limit(120s)
  (cart, plain) = random_case(seed, 8, 4)
  promotions = with_limits(seed, cart, plain)
  groups = random_groups(seed, promotions)
  lines =
    cart.lines.reversed().flat_map(line => List.filled(line.quantity, Line { ..line, quantity: 1 }))
  cut_up = Cart { lines, coupons: cart.coupons + cart.coupons }
  expect audited_discount(cart, promotions, groups)
    == audited_discount(cut_up, promotions.reversed(), groups)
}

// ## How much work it takes

test "an easy cart still finishes when a coupon gives away an item that's on sale" {
  departments =
    List.filled_by(8, department => List.filled_by(6, flavor => "{department}-{flavor}"))
  promotions = departments.map(skus => bundle(skus[0], [(skus.join(" "), 4)], 300))
    + [coupon("FREE", :percent(100), "tea"), threshold("sale", 0, :percent(10), "tea")]
  cart = cart_of(departments.flatten().map(sku => (sku[..], 1, 100)) + [("tea", 1, 300)], ["FREE"])
  expect finish_within(10, cart, promotions).discount == 8 * 100 + 300
}

test "items that offers make free cost no other savings, and little more work" {
  set_time_limit(120s)
  for seed in 0..100 {
    (cart, promotions) = grocery_case(seed)
    Finished { discount, slices, .. } = finish_within(1000, cart, promotions)
    (fuller, more) = with_giveaways(seed, cart, promotions)
    gifts = subtotal(fuller) - subtotal(cart)
    expect (seed, finish_within(10 * slices + 10, fuller, more).discount)
      == (seed, discount + gifts)
  }
}

test "rival tiers in a group of one take little more work than no tiers" {
  set_time_limit(120s)
  tiers = rival_tiers(each("", "t5 t15 t25"))
  for seed in 0..40 {
    (cart, promotions) = grocery_case(seed)
    Finished { discount, slices, .. } = finish_within(1000, cart, promotions)
    best_tier = if subtotal(cart) >= 15_000 {
      2500
    } else if subtotal(cart) >= 10_000 {
      1500
    } else {
      500
    }

    expect (
      seed,
      finish_within(3 * slices + 3, cart, promotions + tiers, [group("t5 t15 t25", 1)]).discount,
    ) == (seed, discount + best_tier)
  }
}

test "tiers in each of a cart's departments take little more work than no tiers" {
  set_time_limit(120s)
  for seed in 0..40 {
    (cart, promotions) = grocery_case(seed)
    Finished { discount, slices, .. } = finish_within(1000, cart, promotions)
    var tiers = List<Promotion>(), groups = List<PromotionGroup>()
    for department in 0..10 {
      skus = List.filled_by(6, flavor => "{department}-{flavor}").join(" ")
      ids = List.filled_by(3, tier => "tier{department}-{tier}")
      for tier, id in ids {
        tiers.push(threshold(id, 100 * (tier + 1), :cents(10 * (tier + 1)), skus))
      }

      groups.push(group(ids.join(" "), 1))
    }

    expect (seed, finish_within(5 * slices + 5, cart, promotions + tiers, groups).discount)
      == (seed, discount + 10 * 30)
  }
}

test "a coupon for up to ten items that no rival wants takes little more work" {
  set_time_limit(120s)
  ten = at_most(10, coupon("TEN", :cents(100), min_cents: 2000))
  for seed in 0..40 {
    (cart, promotions) = grocery_case(seed)
    Finished { discount, slices, .. } = finish_within(1000, cart, promotions)
    expect (
      seed,
      finish_within(
        10 * slices + 10,
        Cart { ..cart, coupons: ["TEN"] },
        promotions + [ten],
      ).discount,
    ) == (seed, discount + 100)
  }
}

test "a coupon for ten items takes little more work when a floor makes the dearest the worst" {
  set_time_limit(120s)
  ten = at_most(10, coupon("TEN", :cents(100), min_cents: 2000))
  whisky = Line { sku: "whisky", quantity: 1, unit_cents: 2000, floor_cents: 1990 }
  for seed in 0..20 {
    (cart, promotions) = grocery_case(seed)
    Finished { discount, slices, .. } = finish_within(1000, cart, promotions)
    fuller = Cart { lines: cart.lines + [whisky], coupons: ["TEN"] }
    expect (seed, finish_within(10 * slices + 10, fuller, promotions + [ten]).discount)
      == (seed, discount + 100)
  }
}

test "groups of promotions on 500 different lines get their best members" {
  set_time_limit(120s)
  skus = List.filled_by(500, index => "s{index}")
  cart = cart_of(skus.map(sku => (sku[..], 1, 1000)))
  promotions =
    List.filled_by(500, index => threshold(skus[index], 0, :cents(index + 1), skus[index]))
  pairs = List.filled_by(250, index => group("s{index} s{index + 250}", 1))
  expect finish_within(10, cart, promotions, pairs).discount == (251 + 500) * 125
  expect finish_within(10, cart, promotions, [group(skus.join(" "), 10)]).discount
    == (491 + 500) * 5
}

test "a coupon for any one free item costs little more work when the dearest is on sale" {
  set_time_limit(120s)
  more = [at_most(1, coupon("FREE", :percent(100))), threshold("sale", 0, :percent(40), "roast")]
  for seed in 0..40 {
    (cart, promotions) = grocery_case(seed)
    Finished { discount, slices, .. } = finish_within(1000, cart, promotions)
    fuller = Cart { lines: cart.lines + cart_of([("roast", 1, 2000)]).lines, coupons: ["FREE"] }
    expect (seed, finish_within(10 * slices + 10, fuller, promotions + more).discount)
      == (seed, discount + 2000)
  }
}

test "floors that hold back a weekly shop's promotions still let its search finish" {
  set_time_limit(120s)
  for seed in 0..20 {
    (cart, promotions) = grocery_case(seed)
    Finished { discount, slices, .. } = finish_within(1000, cart, promotions)
    floored = with_floors(cart, cart.lines.map(line => line.unit_cents * 3 / 4))
    expect finish_within(20 * slices + 20, floored, promotions).discount <= discount
  }
}

test "thirty departments that each lose something to floors are searched one by one" {
  set_time_limit(120s)
  var lines = List<Line>(), promotions = List<Promotion>()
  for department in 0..30 {
    skus = List.filled_by(4, bottle => "{department}-{bottle}")
    for sku in skus {
      lines.push(Line { sku, quantity: 1, unit_cents: 800, floor_cents: 600 })
    }

    promotions.push(bundle("three{department}", [(skus.join(" "), 3)], 1500))
    promotions.push(threshold("sale{department}", 0, :percent(10), skus[..2].join(" ")))
  }

  // The bundle fills three bottles, and leaves one of the sale's, which gets just its own share.
  expect finish_within(200, Cart { lines }, promotions).discount == 30 * (600 + 80)
}

test "a search ends once every item is at its floor" {
  (cart, promotions) = hard_case()
  floored = with_floors(cart, cart.lines.map(line => line.unit_cents - 7))
  expect finish_within(1, floored, promotions).discount == 40 * 7
}

test "a capped bundle and its rival finish on a line of 10,000 items" {
  promotions = [
    up_to(500, bundle("three", [("cola", 3)], 500)),
    threshold("tenth", 0, :percent(10), excludes: "three"),
  ]
  expect finish_within(300, cart_of([("cola", 10_000, 300)]), promotions).discount
    == 500 + 9994 * 30
}

test "thousands of shirts finish under their multi-buy prices" {
  expect finish_within(100, cart_of([("shirt", 9997, 2000)]), shirt_bundles()).discount == 4_998_000
  expect finish_within(100, cart_of([("shirt", 1002, 2000)]), shirt_bundles()[..2]).discount
    == 450_600
}

test "any quantity of one item gets its best mix of multi-buys, with little work for each item" {
  set_time_limit(120s)
  for seed in 0..120 {
    var rng = random.new(seed)
    quantity = 1 + rng.below([40, 400, 10_000][seed % 3])
    floor_cents = [0, 1500][rng.below(2)]
    whole = Line { sku: "shirt", quantity, unit_cents: 2000, floor_cents }
    bundles = random_multi_buys(seed, "shirt", 2000)
      .map(listed => if rng.below(4) == 0 { at_most(1 + rng.below(9), listed) } else { listed })

    count = 1 + rng.below(min(quantity, 40))
    lines = List.filled_by(count, at => Line { ..whole, quantity: (quantity + at) / count })
    expect (seed, finish_within(2 + quantity / 100, Cart { lines }, bundles).discount)
      == (seed, model.best_of_multi_buys(whole, bundles))
  }
}

test "at any quantity of three goods with floors, two bundles finish and beat either by itself" {
  set_time_limit(120s)
  (cart, bundles) = three_and_six_case(each(1..=40))
  both = finish_within(100, cart, bundles).discount
  for listed in bundles { expect finish_within(100, cart, [listed]).discount <= both }
}

test "two dozen wines with floors finish under any two bundles" {
  set_time_limit(120s)
  for seed in 0..30 {
    (cart, skus) = wines(20 + seed % 7, above_floor: 100 + 50 * (seed % 3))
    bundles = random_multi_buys(seed, skus, 1200)[..2]
    both = finish_within(100, cart, bundles).discount
    for listed in bundles { expect finish_within(100, cart, [listed]).discount <= both }
  }
}

test "goods that share no promotion or group take about as long together as apart" {
  set_time_limit(120s)
  for seed in 0..100 {
    var together = Store {}, discount = 0, slices = 0
    for department in 0..4 {
      own = 4 * seed + department
      store = Store(random_case(own, 8, 4))
        .floored(own, when: own % 2 == 1)
        .limited(own, when: own % 3 == 0)
        .grouped(own, when: own % 5 == 0)
      apart = finish_within(1000, store.cart, store.promotions, store.groups)
      discount += apart.discount
      slices += apart.slices
      together.add_department("{department}-", store)
    }

    expect (
      seed,
      finish_within(2 * slices + 1, together.cart, together.promotions, together.groups).discount,
    ) == (seed, discount)
  }
}

test "a storewide percentage without rivals adds no more work than floors that high" {
  set_time_limit(120s)
  half = threshold("half", 2000, :percent(50))
  for seed in 0..20 {
    (cart, promotions) = grocery_case(seed)
    floored = with_floors(cart, cart.lines.map(line => line.unit_cents / 2))
    Finished { discount, slices, .. } = finish_within(1000, floored, promotions[1..])
    expect finish_within(slices, cart, promotions[1..] + [half]).discount
      == discount + subtotal(cart) / 2
  }
}

test "a cap that all the cart's items wouldn't pass adds no work" {
  set_time_limit(120s)
  for seed in 0..20 {
    (cart, promotions) = grocery_case(seed)
    floored = with_floors(cart, cart.lines.map(line => line.unit_cents * 3 / 4))
    fifth = threshold("fifth", 0, :percent(20))
    Finished { discount, slices, .. } = finish_within(1000, floored, promotions[1..] + [fifth])
    expect finish_within(
      slices,
      floored,
      promotions[1..] + [up_to(subtotal(cart) / 5, fifth)],
    ).discount == discount
  }
}

// ## Carts that are too hard to finish

test "goods that are too hard to finish don't keep the others from their best price" {
  var store = Store {}
  store.add_department("", Store(hard_case()))
  store.add_department("", Store {
    cart: cart_of([("shirt", 32, 2000)]),
    promotions: shirt_bundles(),
  })

  cart = Cart { ..store.cart, lines: each(store.cart.lines, store.cart.lines.reversed()) }
  var search = start(cart, store.promotions)
  for _ in 0..3 { search.advance(30_000, 1 << 20) }

  expect not search.is_finished()
  expect search.receipt().lines.first_where(line => line.sku == "shirt")?.discount_cents == 15_500
}

test "a cart that's too hard to finish still improves on its first guess" {
  (cart, promotions) = hard_case()
  rival = coupon("ALL", :percent(16), "gem", "GEMS low middle high")
  var search = start(Cart { ..cart, coupons: ["ALL"] }, [rival] + promotions)
  expect search.receipt().promotions.map(saving => saving.id) == ["ALL"]
  for _ in 0..5 { search.advance(30_000, 1 << 20) }

  expect not search.is_finished()
  expect search.receipt().promotions.map(saving => saving.id) == ["ALL", "low", "middle", "high"]
}
