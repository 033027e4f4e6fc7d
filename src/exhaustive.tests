// These run the exhaustive search by itself. On a small cart the climb would often find the best
// combination first, and hide one that this search had missed.
import ./cart { Cart }
import ./climb
import ./model
import ./pricing
import ./promotions { Promotion, PromotionGroup }
import ./samples {
  at_most, bulk_case, cart_of, coupon, ladder_case, list_of, meal_case, random_case, random_groups,
  threshold, with_limits, with_random_floors,
}

// With `forgets`, it takes one step at a time and remembers no ceilings or losses.
fn best_found(
  cart: Cart,
  promotions: [Promotion],
  groups: [PromotionGroup] = [],
  forgets: Bool = false,
) -> Int {
  list = list_of(promotions, groups)
  contest = Contest.new(list, cart, list.roles_by_line(cart))
  var search = Exhaustive.new(contest), best = 0
  while not search.is_finished() {
    var work = if forgets { 1 } else { 10_000 }
    found = search.next(contest, best, edit work, if forgets { 0 } else { 1 << 20 }) else continue
    priced = pricing.price(list, cart, contest.picks(found.lots))
    if not forgets {
      search.learn(contest.loss(found, priced.discount(), priced.out_of_room()))
    }

    best = max(best, priced.discount())
  }

  best
}

test "it finds what trying everything finds" {
  set_time_limit(120s)
  for seed in 0..3000 {
    (cart, promotions) = random_case(seed, items: 1 + seed % 5, promotion_count: 2 + seed % 3)
    expect (seed, best_found(cart, promotions)) == (seed, model.best_discount(cart, promotions))
  }
}

test "so it does at every scale of price" {
  set_time_limit(120s)

  // Amounts that are multiples of a large power of two all look alike if their high bits are lost.
  (top, step) = each((1000, 1), (5_000_000_000, 1), (20, 1 << 8), (20, 1 << 16), (4, 1 << 30))
  for seed in 0..600 {
    (cart, promotions) =
      random_case(seed, items: 4 + seed % 4, promotion_count: 3, tops: [top], step: step)
    expect (seed, best_found(cart, promotions)) == (seed, model.best_discount(cart, promotions))
  }
}

test "so it does with up to 40 of an item, at up to $10 each" {
  set_time_limit(120s)
  for seed in 0..300 {
    (cart, promotions) = if seed % 2 == 0 {
      bulk_case(seed, [40, 20])
    } else {
      bulk_case(seed, [40, 5, 5])
    }

    expect (seed, best_found(cart, promotions)) == (seed, model.best_discount(cart, promotions))
  }
}

test "so it does with bundles of three and four parts" {
  set_time_limit(120s)
  for seed in 0..300 {
    (cart, promotions) = meal_case(seed)
    expect (seed, best_found(cart, promotions)) == (seed, model.best_discount(cart, promotions))
  }
}

test "so it does within limits" {
  set_time_limit(120s)
  for seed in 0..3000 {
    (cart, plain) = random_case(seed, items: 1 + seed % 5, promotion_count: 2 + seed % 3)
    promotions = with_limits(seed, cart, plain)
    expect (seed, best_found(cart, promotions)) == (seed, model.best_discount(cart, promotions))
  }
}

test "so it does within limits at any price, on long lines and on meal deals" {
  set_time_limit(120s)
  for seed in 0..900 {
    (cart, plain) = match seed % 3 {
      0 => random_case(seed, 6, 3, tops: [1000, 5_000_000_000])
      1 => bulk_case(seed, [20, 10, 3])
      else => meal_case(seed)
    }

    promotions = with_limits(seed, cart, plain)
    expect (seed, best_found(cart, promotions)) == (seed, model.best_discount(cart, promotions))
  }
}

test "so it does within groups, with or without other limits" {
  set_time_limit(120s)
  for seed in 0..3000 {
    (cart, plain) = random_case(seed, items: 1 + seed % 5, promotion_count: 3 + seed % 3)
    promotions = if seed % 2 == 0 { plain } else { with_limits(seed, cart, plain) }
    groups = random_groups(seed, promotions)
    if groups.is_empty() { continue }
    expect (seed, best_found(cart, promotions, groups))
      == (seed, model.best_discount(cart, promotions, groups))
  }
}

// Positions leave out a limited promotion that has no rivals, and those are rare above.
test "so it does within limits when no promotion names another" {
  set_time_limit(120s)
  for seed in 0..1000 {
    (cart, plain) = random_case(seed, items: 4 + seed % 3, promotion_count: 3, tops: [12, 1000])
    promotions = with_limits(seed, cart, plain).map(listed => Promotion { ..listed, excludes: [] })
    groups = random_groups(seed, promotions)
    expect (seed, best_found(cart, promotions, groups))
      == (seed, model.best_discount(cart, promotions, groups))
  }
}

test "so it does with floors, with or without limits and groups" {
  set_time_limit(120s)
  has_limits = each(false, true)
  for seed in 0..2500 {
    (unfloored, plain) = random_case(seed, items: 1 + seed % 5, promotion_count: 2 + seed % 3)
    cart = with_random_floors(seed, unfloored)
    promotions = if has_limits { with_limits(seed, cart, plain) } else { plain }
    groups = if has_limits { random_groups(seed, promotions) } else { [] }
    expect (seed, best_found(cart, promotions, groups))
      == (seed, model.best_discount(cart, promotions, groups))
  }
}

test "so it does with floors at any price, on long lines and on meal deals" {
  set_time_limit(120s)
  for seed in 0..600 {
    (unfloored, plain) = match seed % 3 {
      0 => random_case(seed, 6, 3, tops: [1000, 5_000_000_000])
      1 => bulk_case(seed, [20, 10, 3])
      else => meal_case(seed)
    }

    cart = with_random_floors(seed, unfloored)
    promotions = if seed % 2 == 0 { plain } else { with_limits(seed, cart, plain) }
    expect (seed, best_found(cart, promotions)) == (seed, model.best_discount(cart, promotions))
  }
}

// The dearest items meet a minimum, and others save more, so the best choice may have some of each.
test "so it does when floors leave a percentage torn between items" {
  set_time_limit(120s)
  for seed in 0..600 {
    (unfloored, others) = random_case(seed, items: 6, promotion_count: 1 + seed % 2, tops: [1000])
    cart = with_random_floors(seed, unfloored)
    half = threshold("half", cart.subtotal() * (seed % 5) / 7, :percent(50))
    promotions = others + [at_most(1 + seed % 3, half)]
    expect (seed, best_found(cart, promotions)) == (seed, model.best_discount(cart, promotions))
  }
}

test "so it does when a percentage for a few items shares them with others that fill them" {
  set_time_limit(120s)
  for seed in 0..600 {
    (unfloored, others) = random_case(seed, items: 5, promotion_count: 2, tops: [100])
    cart = if seed % 2 == 0 { unfloored } else { with_random_floors(seed, unfloored) }
    promotions = others + [at_most(1 + seed % 3, threshold("few", 0, :percent(30 + seed % 71)))]
    expect (seed, best_found(cart, promotions)) == (seed, model.best_discount(cart, promotions))
  }
}

test "so it does when floors hold back more promotions than it can watch" {
  set_time_limit(120s)
  for seed in 0..100 {
    (unfloored, promotions) = random_case(seed, items: 2, promotion_count: 9, tops: [12, 100])
    cart = with_random_floors(seed, unfloored)
    expect (seed, best_found(cart, promotions)) == (seed, model.best_discount(cart, promotions))
  }
}

test "so it does under bundles of the same goods, with or without floors and limits" {
  set_time_limit(120s)
  for seed in 0..600 {
    (unfloored, plain) = ladder_case(seed)
    cart = if seed % 2 == 0 { unfloored } else { with_random_floors(seed, unfloored) }
    promotions = if seed % 3 == 0 { with_limits(seed, cart, plain) } else { plain }
    expect (seed, best_found(cart, promotions)) == (seed, model.best_discount(cart, promotions))
  }
}

test "it finds the best two of 64 promotions on one item, wherever they're listed" {
  best = each(0..64)
  ids = List.filled_by(64, index => "p{index}")

  // Each excludes all the others in its half of the list, and the last 16 are coupons.
  promotions = List.filled_by(64, index => {
    rivals = (if index < 32 { ids[..32] } else { ids[32..] }).join(" ")
    cents = if index == best { 300 } else { 100 }
    if index < 48 {
      threshold(ids[index], 0, :cents(cents), excludes: rivals)
    } else {
      coupon(ids[index], :cents(cents), excludes: rivals)
    }
  })

  cart = cart_of([("a", 1, 1000)], ids[48..].map(id => id[..]))
  expect best_found(cart, promotions) == 300 + 100
}

test "a loss on one item doesn't hide a cent more on another" {
  (first, second) = each((100, 101), (101, 100))
  cart = cart_of([("tea", 1, 300), ("jam", 1, 500)], ["FREE"])
  promotions = [
    coupon("FREE", :percent(100), "tea"),
    threshold("sale", 0, :percent(10), "tea"),
    threshold("first", 0, :cents(first), "jam"),
    threshold("second", 0, :cents(second), "jam", excludes: "first"),
  ]
  expect best_found(cart, promotions) == 300 + 101
}

// These carts are too large for the model, but a position that's mistaken for another shows here.
test "remembering changes nothing with up to 40 of every item" {
  set_time_limit(120s)
  for seed in 0..300 {
    (cart, promotions) = bulk_case(seed, [40, 40, 40])
    expect (seed, best_found(cart, promotions))
      == (seed, best_found(cart, promotions, forgets: true))
  }
}

test "on larger carts with limits, remembering changes nothing" {
  set_time_limit(120s)
  for seed in 0..300 {
    (cart, plain) = random_case(seed, items: 8, promotion_count: 4)
    promotions = with_limits(seed, cart, plain)
    groups = random_groups(seed, promotions)
    expect (seed, best_found(cart, promotions, groups))
      == (seed, best_found(cart, promotions, groups, forgets: true))
  }
}

test "on larger carts with floors, remembering changes nothing" {
  set_time_limit(120s)
  for seed in 0..300 {
    (unfloored, plain) = random_case(seed, items: 8, promotion_count: 4)
    cart = with_random_floors(seed, unfloored)
    promotions = if seed % 2 == 0 { plain } else { with_limits(seed, cart, plain) }
    groups = random_groups(seed, promotions)
    expect (seed, best_found(cart, promotions, groups))
      == (seed, best_found(cart, promotions, groups, forgets: true))
  }
}

test "on larger carts, remembering changes nothing, and the climb never does better" {
  set_time_limit(120s)
  for seed in 0..500 {
    (cart, promotions) = random_case(seed, items: 8, promotion_count: 5)
    best = best_found(cart, promotions)
    expect (seed, best) == (seed, best_found(cart, promotions, forgets: true))

    list = list_of(promotions)
    contest = Contest.new(list, cart, list.roles_by_line(cart))
    var rival = climb.start(contest).0
    for _ in 0..10 {
      proposal = rival.next(contest) else break
      expect pricing.price(list, cart, contest.picks(proposal.lots)).discount() <= best
    }
  }
}
