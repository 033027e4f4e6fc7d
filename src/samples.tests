// Short ways to write carts and promotions in tests.
import format
import random
import ./cart { Cart, Cents, Line, Name }
import ./promotions {
  Bundle, Coupon, Deal, ListFile, Part, Promotion, PromotionGroup, PromotionList, Reward, Skus,
  Threshold,
}

// Each line is (SKU, quantity, unit price).
pub fn cart_of(lines: [(Str, Int, Int)], coupons: [Str] = []) -> Cart {
  Cart {
    lines: lines.map(((sku, quantity, unit_cents)) => Line { sku, quantity, unit_cents }),
    coupons: coupons.map(code => Name(code)),
  }
}

pub fn subtotal(cart: Cart) -> Int { cart.lines.sum(line => line.subtotal()) }

// Gives the cart's first lines these floors.
pub fn with_floors(take cart: Cart, floors: [Int]) -> Cart {
  var lines: List<Line> = take cart.lines
  for at, floor in floors { lines[at].floor_cents = floor }

  Cart { lines, coupons: take cart.coupons }
}

// Most lines get a floor, which may be at or above the shelf price.
pub fn with_random_floors(seed: Int, cart: Cart) -> Cart {
  var rng = random.new(seed + 3)
  with_floors(cart, cart.lines.map(line => match rng.below(8) {
    0 | 1 => 0
    2 => line.unit_cents + rng.below(2)
    3 | 4 => line.unit_cents - rng.below(1 + line.unit_cents / 4)
    else => rng.below(1 + line.unit_cents)
  }))
}

pub fn list_of(promotions: [Promotion], groups: [PromotionGroup] = []) -> PromotionList {
  PromotionList.new(ListFile { version: "test", promotions: copy promotions, groups: copy groups })
}

fn names(words: Str) -> List<Name> { words.words().map(word => Name(word)) }

fn scope(skus: Str) -> Skus? {
  if skus.is_empty() { none } else { names(skus) }
}

fn promotion(id: Str, excludes: Str, take deal: Deal) -> Promotion {
  Promotion { id, excludes: names(excludes), deal: format.Flat(deal) }
}

// Each part is (SKUs, quantity). Here and below, spaces separate several names.
pub fn bundle(id: Str, parts: [(Str, Int)], price_cents: Int, excludes: Str = "") -> Promotion {
  listed = parts.map(((skus, quantity)) => Part { skus: names(skus), quantity })
  promotion(id, excludes, :bundle(Bundle { parts: listed, price_cents }))
}

// Its code is its id.
pub fn coupon(
  id: Str,
  off: Reward,
  skus: Str = "",
  excludes: Str = "",
  min_cents: Int = 0,
) -> Promotion {
  promotion(id, excludes, :coupon(Coupon { code: id, off, min_cents, skus: scope(skus) }))
}

pub fn threshold(
  id: Str,
  min_cents: Int,
  off: Reward,
  skus: Str = "",
  excludes: Str = "",
) -> Promotion {
  promotion(id, excludes, :threshold(Threshold { min_cents, off, skus: scope(skus) }))
}

pub fn group(ids: Str, max_per_cart: Int) -> PromotionGroup {
  PromotionGroup { promotions: names(ids), max_per_cart }
}

pub fn up_to(max_cents: Int, take listed: Promotion) -> Promotion {
  Promotion { ..listed, max_cents }
}

// Limits a bundle's sets, or another promotion's items.
pub fn at_most(count: Int, take listed: Promotion) -> Promotion {
  if listed.deal.value is :bundle(_) {
    Promotion { ..listed, max_sets: count }
  } else {
    Promotion { ..listed, max_items: count }
  }
}

// $5 off $50, $15 off $100 and $25 off $150, which each exclude these.
pub fn rival_tiers(excludes: Str = "") -> List<Promotion> {
  [
    threshold("t5", 5000, :cents(500), "", excludes),
    threshold("t15", 10_000, :cents(1500), "", excludes),
    threshold("t25", 15_000, :cents(2500), "", excludes),
  ]
}

// For shirts at $20.
pub fn shirt_bundles() -> List<Promotion> {
  [(3, 4800), (4, 6200), (5, 7500)].map(
    ((size, price_cents)) => bundle("shirts{size}", [("shirt", size)], price_cents)
  )
}

// That many each of three goods, whose floors leave $10 in all to come off one of each.
pub fn three_and_six_case(quantity: Int) -> (Cart, List<Promotion>) {
  cart = cart_of([("a", quantity, 1600), ("b", quantity, 800), ("c", quantity, 1000)])
  (
    with_floors(cart, [1400, 0, 1000]),
    [bundle("three", [("a b c", 3)], 3600), bundle("six", [("a b c", 6)], 4800)],
  )
}

// One each of different wines, at $10, $10.50 and so on. Also returns their SKUs.
pub fn wines(count: Size, above_floor: Int? = none) -> (Cart, Text) {
  lines = List.filled_by(count, index => {
    unit_cents = 1000 + 50 * index
    floor_cents = above_floor.map(cents => Cents(unit_cents - cents))
    Line { sku: "wine{index}", quantity: 1, unit_cents, floor_cents }
  })

  (Cart { lines }, lines.map(line => Text(line.sku)).join(" "))
}

// Gives most of the promotions limits, which are low enough that the cart often reaches them.
pub fn with_limits(seed: Int, cart: Cart, promotions: [Promotion]) -> List<Promotion> {
  var rng = random.new(seed + 1), limited = copy promotions
  items = cart.lines.sum(line => line.quantity)
  for edit listed in limited {
    if rng.below(2) == 0 { listed = at_most(1 + rng.below(1 + items / 2), listed) }
    if rng.below(2) == 0 {
      listed.max_cents = 1 + rng.below(1 + min(subtotal(cart) / 3, 9_999_999_999))
    }
  }

  limited
}

// Up to three groups, which may overlap.
pub fn random_groups(seed: Int, promotions: [Promotion]) -> List<PromotionGroup> {
  var rng = random.new(seed + 2)
  var ids = promotions.map(listed => listed.id)
  var groups = List<PromotionGroup>()
  for _ in 0..rng.below(4) {
    rng.shuffle(edit ids)
    size = 2 + rng.below(ids.size - 1)
    groups.push(PromotionGroup {
      promotions: copy ids[..size],
      max_per_cart: 1 + rng.below(size - 1),
    })
  }

  groups
}

// A cart and promotions over a few SKUs. Each amount is a number of `step`s, below one of the
// `tops`. By default they're so low that ties and caps are common.
pub fn random_case(
  seed: Int,
  items: Size,
  promotion_count: Size,
  tops: [Int] = [4, 12, 100],
  step: Int = 1,
) -> (Cart, List<Promotion>) {
  var rng = random.new(seed), lines = List<(Str, Int, Int)>(), left: Int = items
  skus = ["a", "b", "c", "d"]
  top = tops[rng.below(tops.size)]
  while left > 0 {
    quantity = 1 + rng.below(min(left, 4))
    lines.push((skus[rng.below(4)], quantity, step * rng.below(top)))
    left -= quantity
  }

  var promotions = List<Promotion>()
  for index in 0..promotion_count {
    id = "p{index}"
    var excludes = "", shuffled = copy skus
    for other in 0..index {
      if rng.below(2) == 0 { excludes.add(" p{other}") }
    }

    rng.shuffle(edit shuffled)
    covered = shuffled[..rng.below(4)].join(" ")
    off: Reward = if rng.below(2) == 0 {
      :percent(1 + rng.below(100))
    } else {
      :cents(step * rng.below(top))
    }

    promotions.push(match rng.below(5) {
      0 => bundle(
        id,
        [(shuffled[..3].join(" "), 1 + rng.below(3))],
        step * rng.below(top),
        excludes,
      )
      1 => {
        first = shuffled[..2].join(" ")
        second = shuffled[2..].join(" ")
        bundle(id, [(first, 1 + rng.below(2)), (second, 1)], step * rng.below(top), excludes)
      }
      2 => coupon(id, off, covered, excludes, rng.below(2) * step * rng.below(top))
      else => threshold(id, step * rng.below(2 * top), off, covered, excludes)
    })
  }

  (cart_of(lines, ["p0", "p2", "p3", "p4"]), promotions)
}

// Two or three long lines at up to $10 an item, and rivals that all want them. The best combination
// meets a minimum with as little to spare as it can, so every cent matters.
pub fn bulk_case(seed: Int, max_quantities: [Int]) -> (Cart, List<Promotion>) {
  var rng = random.new(seed), lines = List<(Str, Int, Int)>()
  for index, most in max_quantities {
    lines.push((["a", "b", "c"][index], 1 + rng.below(most), 1 + rng.below(1000)))
  }

  rng.shuffle(edit lines)
  cents = lines.sum(((_, quantity, unit_cents)) => quantity * unit_cents)
  min_cents = rng.below(cents)
  tier = threshold("tier", min_cents, :cents(min_cents / 2 + rng.below(100)))
  rival = match rng.below(4) {
    0 => bundle("rival", [("a b c", 2 + rng.below(2))], rng.below(1000), "tier")
    1 => threshold("rival", max(cents - min_cents - rng.below(300), 0), :cents(500), "", "tier")
    else => coupon("rival", :percent(5 + rng.below(40)), "", "tier")
  }

  (cart_of(lines, ["rival"]), [tier, rival])
}

// Two to six bundles of any of these SKUs, for up to 12 items that cost about `unit_cents`. Their
// prices are round, so they often tie.
pub fn random_multi_buys(seed: Int, skus: Str, unit_cents: Int) -> List<Promotion> {
  var rng = random.new(seed)
  List.filled_by(2 + rng.below(5), index => {
    size = 2 + rng.below(11)
    bundle("p{index}", [(skus, size)], size * unit_cents * (12 + rng.below(8)) / 20 - rng.below(2))
  })
}

// Up to seven items under two or three bundles of them all, and one more promotion of any kind.
pub fn ladder_case(seed: Int) -> (Cart, List<Promotion>) {
  var rng = random.new(seed + 4)
  top = [12, 100][rng.below(2)]
  (cart, others) = random_case(seed, items: 4 + rng.below(4), promotion_count: 1, tops: [top])
  rungs = List.filled_by(2 + rng.below(2), index => {
    size = 1 + rng.below(4)
    bundle("rung{index}", [("a b c d", size)], rng.below(size * top / 2), ["", "p0"][rng.below(2)])
  })

  (cart, others + rungs)
}

// A meal deal of three or four parts, and rivals that want some of the same items.
pub fn meal_case(seed: Int) -> (Cart, List<Promotion>) {
  var rng = random.new(seed), skus: List<Str> = ["main", "side", "drink", "sweet"]
  cart = cart_of(skus.map(sku => (sku, 1 + rng.below(4), rng.below(800))), ["off"])
  rng.shuffle(edit skus)
  parts = skus[..3 + rng.below(2)].map(sku => (sku, 1 + rng.below(2)))
  rng.shuffle(edit skus)
  promotions: List<Promotion> = [
    bundle("meal", parts, rng.below(1500)),
    bundle("pair", [(skus[..2].join(" "), 2)], rng.below(800)),
    coupon("off", :percent(1 + rng.below(60)), skus[1..3].join(" "), excludes: "meal pair"),
  ]

  (cart, promotions)
}

// A cart and a list.
pub data Store {
  cart: Cart = Cart { lines: [] },
  promotions: List<Promotion> = [],
  groups: List<PromotionGroup> = [],
}

pub fn Store.new(take case: (Cart, List<Promotion>)) -> Store {
  Store { cart: take case.0, promotions: take case.1 }
}

// These three add what a seed draws, or with `when: false`, leave the store as it is.
pub fn Store.floored(self, seed: Int, when: Bool = true) -> Store {
  if when { Store { ..self, cart: with_random_floors(seed, @cart) } } else { self }
}

pub fn Store.limited(self, seed: Int, when: Bool = true) -> Store {
  if when {
    Store { ..self, promotions: with_limits(seed, @cart, @promotions) }
  } else {
    self
  }
}

pub fn Store.grouped(self, seed: Int, when: Bool = true) -> Store {
  if when { Store { ..self, groups: random_groups(seed, @promotions) } } else { self }
}

pub fn Store.plus(self, take listed: Promotion) -> Store {
  Store { ..self, promotions: @promotions + [listed] }
}

// Adds goods and promotions that have nothing to do with the others. It puts `name` before every
// SKU, id and code, and keeps storewide offers to the department's goods.
pub fn Store.add_department(edit self, name: Str, other: Store) {
  own = other.cart.lines.map(line => line.sku)
  @cart = Cart {
    lines: @cart.lines + other.cart.lines.map(line => Line { ..line, sku: "{name}{line.sku}" }),
    coupons: @cart.coupons + renamed(name, other.cart.coupons),
  }

  for listed in other.promotions {
    deal: Deal = match listed.deal.value {
      :bundle(terms) => :bundle(Bundle {
        ..terms,
        parts: terms.parts.map(part => Part { ..part, skus: renamed(name, part.skus) }),
      })
      :coupon(terms) => :coupon(Coupon {
        ..terms,
        code: "{name}{terms.code}",
        skus: renamed(name, terms.skus else own),
      })
      :threshold(terms) =>
        :threshold(Threshold { ..terms, skus: renamed(name, terms.skus else own) })
    }

    @promotions.push(Promotion {
      ..listed,
      id: "{name}{listed.id}",
      excludes: renamed(name, listed.excludes),
      deal: format.Flat(deal),
    })
  }

  for each in other.groups {
    @groups.push(PromotionGroup { ..each, promotions: renamed(name, each.promotions) })
  }
}

fn renamed(prefix: Str, words: [Name]) -> List<Name> { words.map(word => Name("{prefix}{word}")) }

// A weekly shop. Flavors mostly share a price, so many combinations tie, and meal deals link some
// departments to the next.
pub fn grocery_case(seed: Int) -> (Cart, List<Promotion>) {
  var rng = random.new(seed), lines = List<Line>(), previous = ""
  var promotions: List<Promotion> = [threshold("big-shop", 2000, :cents(500))]
  for department in 0..10 {
    skus = List.filled_by(3 + rng.below(4), flavor => "{department}-{flavor}")
    price = 100 + 50 * rng.below(6)
    for sku in skus {
      unit_cents = if rng.below(6) == 0 { price + 50 } else { price }
      lines.push(Line { sku, quantity: 1, unit_cents })
    }

    size = 2 + rng.below(3)
    flavors = skus.join(" ")
    promotions.push(bundle("any{department}", [(flavors, size)], size * price - 100))
    promotions.push(threshold("sale{department}", 0, :percent(10), skus[0]))
    if department > 0 and rng.below(4) > 0 {
      promotions.push(bundle("meal{department}", [(previous, 1), (flavors, 1)], price + 150))
    }

    previous = flavors
  }

  (Cart { lines }, promotions)
}

// Adds up to three products, each on a line or two, whose offers come to more than they cost.
pub fn with_giveaways(
  seed: Int,
  take cart: Cart,
  take promotions: List<Promotion>,
) -> (Cart, List<Promotion>) {
  var rng = random.new(seed), lines: List<Line> = take cart.lines, codes = List<Name>()
  for index in 0..1 + rng.below(3) {
    sku = "gift{index}"
    for _ in 0..1 + rng.below(2) {
      lines.push(Line { sku, quantity: 1 + rng.below(2), unit_cents: 100 + rng.below(400) })
    }

    offs: [Reward; 3] = [:percent(100), :cents(2000), :percent(70)]
    codes.push("GIFT{index}")
    promotions.push(coupon("GIFT{index}", offs[rng.below(3)], sku))
    promotions.push(threshold("{sku}-sale", 0, :percent(40), sku))
  }

  rng.shuffle(edit lines)
  rng.shuffle(edit promotions)
  (Cart { lines, coupons: codes }, promotions)
}

// Rival thresholds that each want to take as little as they can from a coupon. That's a partition
// problem, which no search finishes within a deadline.
pub fn hard_case() -> (Cart, List<Promotion>) {
  var rng = random.new(1)
  cart = cart_of(List.filled_by(40, _ => ("gem", 1, 1_000_000 + rng.below(1_000_000))), ["GEMS"])
  (
    cart,
    [
      coupon("GEMS", :percent(10), "gem"),
      threshold("low", 9_000_000, :cents(2_000_000), "gem", excludes: "GEMS"),
      threshold("middle", 12_000_000, :cents(3_000_000), "gem", excludes: "GEMS low"),
      threshold("high", 15_000_000, :cents(4_000_000), "gem", excludes: "GEMS low middle"),
    ],
  )
}
