// These run the exhaustive search by itself. On a small cart the climb would often find the best
// combination first, and hide one that this search had missed.
import ./climb
import ./model
import ./pricing
import ./samples {
  Store, at_most, bulk_case, cart_of, coupon, ladder_case, list_of, meal_case, random_case,
  subtotal, threshold,
}

// With `forgets`, it takes one step at a time and remembers no ceilings or losses.
fn best_found(store: Store, forgets: Bool = false) -> Int {
  list = list_of(store.promotions, store.groups)
  contest = Contest.new(list, store.cart, list.roles_by_line(store.cart))
  var search = Exhaustive.new(contest), best = 0
  while not search.is_finished() {
    var work = if forgets { 1 } else { 10_000 }
    found = search.next(contest, best, edit work, if forgets { 0 } else { 1 << 20 }) else continue
    priced = pricing.price(list, store.cart, contest.picks(found.lots))
    if not forgets {
      search.learn(contest.loss(found, priced.discount(), priced.out_of_room()))
    }

    best = max(best, priced.discount())
  }

  best
}

type Judge = model | forgetful_search

// Draws a case from each seed, and expects the search to find the same discount as the judge.
fn compare(seeds: Int, judge: Judge, draw: fn(Int) -> Store) {
  for seed in 0..seeds {
    store = draw(seed)
    expected = match judge {
      :model => model.best_discount(store.cart, store.promotions, store.groups)
      :forgetful_search => best_found(store, forgets: true)
    }

    expect (seed, best_found(store)) == (seed, expected)
  }
}

// ## Against a model that tries everything

fn small_case(seed: Int, least_promotions: Size = 2) -> Store {
  Store(random_case(seed, items: 1 + seed % 5, promotion_count: least_promotions + seed % 3))
}

// Any price, long lines or a meal deal.
fn varied_case(seed: Int) -> Store {
  Store(match seed % 3 {
    0 => random_case(seed, 6, 3, tops: [1000, 5_000_000_000])
    1 => bulk_case(seed, [20, 10, 3])
    else => meal_case(seed)
  })
}

test "it finds the best discount of a small cart" {
  set_time_limit(120s)
  compare(3000, :model, seed => small_case(seed))
}

test "it finds the best discount at every scale of price" {
  set_time_limit(120s)

  // Amounts that are multiples of a large power of two all look alike if their high bits are lost.
  (top, step) = each((1000, 1), (5_000_000_000, 1), (20, 1 << 8), (20, 1 << 16), (4, 1 << 30))
  compare(600, :model, seed => {
    Store(random_case(seed, items: 4 + seed % 4, promotion_count: 3, tops: [top], step: step))
  })
}

test "it finds the best discount with up to 40 of an item, at up to $10 each" {
  set_time_limit(120s)
  compare(300, :model, seed => {
    Store(if seed % 2 == 0 { bulk_case(seed, [40, 20]) } else { bulk_case(seed, [40, 5, 5]) })
  })
}

test "it finds the best discount with bundles of three and four parts" {
  set_time_limit(120s)
  compare(300, :model, seed => Store(meal_case(seed)))
}

test "it finds the best discount within limits" {
  set_time_limit(120s)
  compare(3000, :model, seed => small_case(seed).limited(seed))
}

test "it finds the best discount within limits at any price, on long lines and on meal deals" {
  set_time_limit(120s)
  compare(900, :model, seed => varied_case(seed).limited(seed))
}

test "it finds the best discount within groups, with or without other limits" {
  set_time_limit(120s)
  compare(3000, :model, seed => {
    small_case(seed, least_promotions: 3).limited(seed, when: seed % 2 == 1).grouped(seed)
  })
}

// Positions leave out lone contenders, which have no rivals, and those are rare above.
test "it finds the best discount within limits when no promotion names another" {
  set_time_limit(120s)
  compare(1000, :model, seed => {
    var store = Store(random_case(seed, items: 4 + seed % 3, promotion_count: 3, tops: [12, 1000]))
    for edit listed in store.promotions { listed.excludes = [] }
    store.limited(seed).grouped(seed)
  })
}

test "it finds the best discount with floors, with or without limits and groups" {
  set_time_limit(120s)
  has_limits = each(false, true)
  compare(2500, :model, seed => {
    small_case(seed).floored(seed).limited(seed, when: has_limits).grouped(seed, when: has_limits)
  })
}

test "it finds the best discount with floors at any price, on long lines and on meal deals" {
  set_time_limit(120s)
  compare(600, :model, seed => varied_case(seed).floored(seed).limited(seed, when: seed % 2 == 1))
}

// The dearest items meet a minimum, and others save more, so the best choice may have some of each.
test "it finds the best discount when floors leave a percentage torn between items" {
  set_time_limit(120s)
  compare(600, :model, seed => {
    store = Store(random_case(seed, items: 6, promotion_count: 1 + seed % 2, tops: [1000]))
    half = threshold("half", subtotal(store.cart) * (seed % 5) / 7, :percent(50))
    store.floored(seed).plus(at_most(1 + seed % 3, half))
  })
}

test "it finds the best discount when others fill the items of a percentage that takes only a few" {
  set_time_limit(120s)
  compare(600, :model, seed => {
    store = Store(random_case(seed, items: 5, promotion_count: 2, tops: [100]))
    few = at_most(1 + seed % 3, threshold("few", 0, :percent(30 + seed % 71)))
    store.floored(seed, when: seed % 2 == 1).plus(few)
  })
}

test "it finds the best discount when floors hold back more promotions than it can watch" {
  set_time_limit(120s)
  compare(100, :model, seed => {
    Store(random_case(seed, items: 2, promotion_count: 9, tops: [12, 100])).floored(seed)
  })
}

test "it finds the best discount under bundles of the same goods, with floors, limits or neither" {
  set_time_limit(120s)
  compare(600, :model, seed => {
    Store(ladder_case(seed)).floored(seed, when: seed % 2 == 1).limited(seed, when: seed % 3 == 0)
  })
}

// ## Against answers worked out by hand

test "it finds the best two of 64 promotions on one item, wherever they're listed" {
  best = each(0..64)
  ids = List.filled_by(64, index => "p{index}")

  // Each excludes all the others in its half of the list, and the last 16 are coupons.
  promotions = List.filled_by(64, index => {
    rivals = (if index < 32 { ids[..32] } else { ids[32..] }).join(" ")
    cents = if index == best { 300 } else { 100 }
    if index < 48 {
      threshold(ids[index], 0, :cents(cents), excludes: rivals)
    } else {
      coupon(ids[index], :cents(cents), excludes: rivals)
    }
  })

  cart = cart_of([("a", 1, 1000)], ids[48..].map(id => id[..]))
  expect best_found(Store { cart, promotions }) == 300 + 100
}

test "a loss on one item doesn't hide a cent more on another" {
  (first, second) = each((100, 101), (101, 100))
  cart = cart_of([("tea", 1, 300), ("jam", 1, 500)], ["FREE"])
  promotions = [
    coupon("FREE", :percent(100), "tea"),
    threshold("sale", 0, :percent(10), "tea"),
    threshold("first", 0, :cents(first), "jam"),
    threshold("second", 0, :cents(second), "jam", excludes: "first"),
  ]
  expect best_found(Store { cart, promotions }) == 300 + 101
}

// ## Against a search that remembers nothing
// These carts are too large for the model, but a position that's mistaken for another shows here.

test "remembering changes nothing with up to 40 of every item" {
  set_time_limit(120s)
  compare(300, :forgetful_search, seed => Store(bulk_case(seed, [40, 40, 40])))
}

test "remembering changes nothing on larger carts" {
  set_time_limit(120s)
  compare(500, :forgetful_search, seed => Store(random_case(seed, items: 8, promotion_count: 5)))
}

test "remembering changes nothing on larger carts with limits" {
  set_time_limit(120s)
  compare(300, :forgetful_search, seed => {
    Store(random_case(seed, items: 8, promotion_count: 4)).limited(seed).grouped(seed)
  })
}

test "remembering changes nothing on larger carts with floors" {
  set_time_limit(120s)
  compare(300, :forgetful_search, seed => {
    store = Store(random_case(seed, items: 8, promotion_count: 4))
    store.floored(seed).limited(seed, when: seed % 2 == 1).grouped(seed)
  })
}

// ## Against the climb

test "the climb never does better on larger carts" {
  set_time_limit(120s)
  for seed in 0..500 {
    (cart, promotions) = random_case(seed, items: 8, promotion_count: 5)
    best = best_found(Store { cart, promotions })
    list = list_of(promotions)
    contest = Contest.new(list, cart, list.roles_by_line(cart))
    var rival = climb.start(contest).0
    for _ in 0..10 {
      proposal = rival.next(contest) else break
      expect pricing.price(list, cart, contest.picks(proposal.lots)).discount() <= best
    }
  }
}
