// The rules of NOTES.md, in terms of the promotions as the operator wrote them. Only claims use
// these. They call none of the code that they judge, so keep them apart from it.
part proofs/rules

import ./cart { Cart, Line, Name }
import ./promotions {
  Coupon, Deal, Part, Promotion, PromotionGroup, PromotionList, Reward, Skus, Threshold,
}
import ./proofs/sums
import ./receipt { Items, Receipt, ReceiptLine, Saving }

// What has to be true of a receipt before it can be written into a reply.
pub spec fn is_valid(list: PromotionList, cart: Cart, receipt: Receipt) -> Bool {
  receipt.list == list.version
    and matches_cart(cart, receipt)
    and (every at, line in cart.lines { has_no_item_below_floor(line, receipt.lines[at]) })
    and (every line in receipt.lines { keeps_to_percentages(list.promotions, line) })
    and keeps_exclusions(list.promotions, receipt)
    and has_only_listed(list.promotions, receipt)
    and (every group in list.groups { keeps_to(group, receipt) })
    and every promotion in list.promotions { is_earned(promotion, cart, receipt) }
}

// The receipt has the cart's lines, in their order and at their shelf prices.
pub spec fn matches_cart(cart: Cart, receipt: Receipt) -> Bool {
  receipt.lines.size == cart.lines.size and every at, line in cart.lines {
    printed = receipt.lines[at]
    printed.sku == line.sku
      and printed.quantity == line.quantity
      and printed.subtotal_cents == line.quantity * line.unit_cents
  }
}

// Items either pay their floor or more, or have nothing taken off. A floor is never below zero.
pub spec fn has_no_item_below_floor(line: Line, printed: ReceiptLine) -> Bool {
  every items in printed.items {
    saved = items.promotions.sum(saving => saving.discount_cents)
    saved == 0 or items.quantity * line.unit_cents - saved >= items.quantity * floor_of(line)
  }
}

pub spec fn floor_of(line: Line) -> Int { line.floor_cents else 0 }

pub spec fn unit_cents(line: ReceiptLine) -> Int { line.subtotal_cents / line.quantity }

// ## Percentages

// No percentage takes more than that percentage off any items, whatever else they count toward.
pub spec fn keeps_to_percentages(promotions: [Promotion], line: ReceiptLine) -> Bool {
  every items in line.items {
    every promotion in promotions {
      is_within_percent(
        promotion.deal.value,
        saved_in(items.promotions, promotion),
        items.quantity,
        unit_cents(line),
      )
    }
  }
}

pub spec fn is_within_percent(deal: Deal, cents: Int, quantity: Int, unit_cents: Int) -> Bool {
  if percent_off(deal) is some(percent) { cents <= quantity * rounded_percent(percent, unit_cents) }
}

pub spec fn percent_off(deal: Deal) -> Int? {
  match deal {
    :coupon(Coupon { off: :percent(percent), .. }) => percent
    :threshold(Threshold { off: :percent(percent), .. }) => percent
    else => none
  }
}

// ## Exclusions

pub spec fn keeps_exclusions(promotions: [Promotion], receipt: Receipt) -> Bool {
  every line in receipt.lines {
    every items in line.items { is_free_of_rivals(promotions, items) }
  }
}

pub spec fn is_free_of_rivals(promotions: [Promotion], items: Items) -> Bool {
  every a in promotions {
    every b in promotions {
      if count_toward(items, a) and count_toward(items, b) { not exclude_each_other(a, b) }
    }
  }
}

pub spec fn count_toward(items: Items, promotion: Promotion) -> Bool {
  any saving in items.promotions { saving.id == promotion.id }
}

pub spec fn exclude_each_other(a: Promotion, b: Promotion) -> Bool {
  are_bundles = a.deal.value is :bundle(_) and b.deal.value is :bundle(_)
  a.id != b.id and (a.excludes.has(b.id) or b.excludes.has(a.id) or are_bundles)
}

// ## Earning a promotion

pub spec fn has_only_listed(promotions: [Promotion], receipt: Receipt) -> Bool {
  are_listed(promotions, receipt.promotions) and every line in receipt.lines {
    every items in line.items { are_listed(promotions, items.promotions) }
  }
}

pub spec fn are_listed(promotions: [Promotion], savings: [Saving]) -> Bool {
  every saving in savings {
    saving.discount_cents >= 0 and any promotion in promotions { promotion.id == saving.id }
  }
}

// The receipt's total for a promotion is what that takes off the lines, and the items that are
// shown to count toward it have earned that much. One that saves nothing has no items.
pub spec fn is_earned(promotion: Promotion, cart: Cart, receipt: Receipt) -> Bool {
  cents = receipt.lines.sum(line => saved_on(line, promotion))
  tallies = tallies_on(cart, receipt.lines, promotion)
  saved_in(receipt.promotions, promotion) == cents
    and if cents == 0 {
      every tally in tallies { tally.quantity == 0 }
    } else {
      earn(tallies, promotion, cart.coupons, cents)
    }
}

pub spec fn saved_on(line: ReceiptLine, promotion: Promotion) -> Int {
  line.items.sum(items => saved_in(items.promotions, promotion))
}

pub spec fn saved_in(savings: [Saving], promotion: Promotion) -> Int {
  savings.sum(saving => if saving.id == promotion.id { saving.discount_cents } else { 0 })
}

// A receipt doesn't show floors, so they come from the cart.
pub spec fn tallies_on(cart: Cart, lines: [ReceiptLine], promotion: Promotion) -> [Tally] {
  require lines.size == cart.lines.size
  claim result.size == lines.size and every at, tally in result {
    tally == tally_of(lines[at], floor_of(cart.lines[at]), promotion)
  }

  range_list(0, lines.size).map(at => tally_of(lines[at], floor_of(cart.lines[at]), promotion))
}

pub spec fn tally_of(line: ReceiptLine, floor_cents: Int, promotion: Promotion) -> Tally {
  Tally {
    sku: line.sku,
    unit_cents: unit_cents(line),
    above_floor: max(unit_cents(line) - floor_cents, 0),
    quantity: line.items.sum(items => counted_in(items, promotion)),
  }
}

pub spec fn counted_in(items: Items, promotion: Promotion) -> Int {
  if count_toward(items, promotion) { items.quantity } else { 0 }
}

// How many of a line's items count toward some promotion.
pub spec data Tally { sku: Name, unit_cents: Int, above_floor: Int, quantity: Int }

// Whether these items earn a discount of `cents` from the promotion, within its limits.
pub spec fn earn(tallies: [Tally], promotion: Promotion, codes: [Name], cents: Int) -> Bool {
  deal = promotion.deal.value
  (every tally in tallies { tally.quantity == 0 or covers(deal, codes, tally.sku) })
    and meet_terms(tallies, deal)
    and cents <= worth(tallies, deal)
    and keep_limits(tallies, promotion, cents)
}

// A bundle's items make whole sets, and an offer's reach its minimum.
pub spec fn meet_terms(tallies: [Tally], deal: Deal) -> Bool {
  match deal {
    :bundle(bundle) => every part in bundle.parts {
      count_in(tallies, part) == sets(tallies, bundle.parts[0]) * part.quantity
    }
    :coupon(coupon) => spent(tallies) >= coupon.min_cents
    :threshold(threshold) => spent(tallies) >= threshold.min_cents
  }
}

pub spec fn worth(tallies: [Tally], deal: Deal) -> Int {
  match deal {
    :bundle(bundle) => max(spent(tallies) - sets(tallies, bundle.parts[0]) * bundle.price_cents, 0)
    :coupon(coupon) => reward(tallies, coupon.off)
    :threshold(threshold) => reward(tallies, threshold.off)
  }
}

pub spec fn reward(tallies: [Tally], off: Reward) -> Int {
  match off {
    :cents(cents) => cents
    :percent(percent) => tallies.sum(
      tally => tally.quantity * min(rounded_percent(percent, tally.unit_cents), tally.above_floor)
    )
  }
}

// To the nearest cent, and half a cent rounds up.
pub spec fn rounded_percent(percent: Int, cents: Int) -> Int { (2 * cents * percent + 100) / 200 }

pub spec fn spent(tallies: [Tally]) -> Int {
  tallies.sum(tally => tally.quantity * tally.unit_cents)
}

pub spec fn count_in(tallies: [Tally], part: Part) -> Int {
  tallies.sum(tally => if part.skus.has(tally.sku) { tally.quantity } else { 0 })
}

pub spec fn sets(tallies: [Tally], part: Part) -> Int { count_in(tallies, part) / part.quantity }

// Whether an item of this SKU may count toward the deal, in a cart that has these coupon codes.
pub spec fn covers(deal: Deal, codes: [Name], sku: Name) -> Bool {
  match deal {
    :bundle(bundle) => any part in bundle.parts { part.skus.has(sku) }
    :coupon(coupon) => codes.has(coupon.code) and is_among(coupon.skus, sku)
    :threshold(threshold) => is_among(threshold.skus, sku)
  }
}

pub spec fn is_among(skus: Skus?, sku: Name) -> Bool {
  if skus is some(listed) { listed.has(sku) } else { true }
}

// ## Limits

pub spec fn keeps_to(group: PromotionGroup, receipt: Receipt) -> Bool {
  group.promotions.count(id => any saving in receipt.promotions { saving.id == id })
    <= group.max_per_cart
}

pub spec fn keep_limits(tallies: [Tally], promotion: Promotion, cents: Int) -> Bool {
  is_within(cents, promotion.max_cents)
    and is_within(item_count(tallies), promotion.max_items)
    and if promotion.deal.value is :bundle(bundle) {
      is_within(sets(tallies, bundle.parts[0]), promotion.max_sets)
    }
}

pub spec fn is_within(amount: Int, limit: Int?) -> Bool {
  if limit is some(most) { amount <= most }
}

pub spec fn item_count(tallies: [Tally]) -> Int { tallies.sum(tally => tally.quantity) }

// ## What a store is spared
// These follow from `is_valid`. They check the rules' wording against the harm that they're for.

// A line never costs less than its floor price, unless its shelf price was already less, and then
// it costs just that.
pub proof fn never_sold_below_its_floor(
  list: PromotionList,
  cart: Cart,
  receipt: Receipt,
  at: Size,
  floor: Int,
) {
  require is_valid(list, cart, receipt), at < cart.lines.size, cart.lines[at].floor_cents == floor
  claim receipt.lines[at].total_cents
    >= cart.lines[at].quantity * min(floor, cart.lines[at].unit_cents)

  sums.fit_together(
    receipt.lines[at].items,
    items => items.promotions.sum(saving => saving.discount_cents),
    items => items.quantity,
    max(cart.lines[at].unit_cents - floor, 0),
  )
}

// Whatever else is in the cart, a percentage never takes more off a line than it advertises.
pub proof fn never_more_than_advertised(
  list: PromotionList,
  cart: Cart,
  receipt: Receipt,
  at: Size,
  promotion: Promotion,
  percent: Int,
) {
  require is_valid(list, cart, receipt), at < cart.lines.size, list.promotions.has(promotion)
  require percent_off(promotion.deal.value) == percent
  claim saved_on(receipt.lines[at], promotion)
    <= cart.lines[at].quantity * rounded_percent(percent, cart.lines[at].unit_cents)

  sums.fit_together(
    receipt.lines[at].items,
    items => saved_in(items.promotions, promotion),
    items => items.quantity,
    rounded_percent(percent, cart.lines[at].unit_cents),
  )
}

// Rival tiers in a group of one never both take something off a cart's lines.
pub proof fn only_one_comes_off(
  list: PromotionList,
  cart: Cart,
  receipt: Receipt,
  group: PromotionGroup,
  a: Promotion,
  b: Promotion,
) {
  require is_valid(list, cart, receipt), list.groups.has(group), group.max_per_cart == 1
  require list.promotions.has(a), list.promotions.has(b), a.id != b.id
  require group.promotions.has(a.id), group.promotions.has(b.id)
  claim receipt.lines.sum(line => saved_on(line, a)) == 0
    or receipt.lines.sum(line => saved_on(line, b)) == 0

  prove is_earned(a, cart, receipt) and is_earned(b, cart, receipt)

  is_shown_if_it_saves(receipt.promotions, a)

  // If both saved something, both would be on the receipt, and the group would count two.
  is_shown_if_it_saves(receipt.promotions, b)
  two_count(group.promotions, a.id, b.id, id => any saving in receipt.promotions {
    saving.id == id
  })
}

// A percentage that's for a few items never takes off more than it would on that many of the
// dearest, however many the cart has and however they're cut into lines.
pub proof fn never_more_than_its_items(
  list: PromotionList,
  cart: Cart,
  receipt: Receipt,
  promotion: Promotion,
  percent: Int,
  items: Int,
  top_price: Int,
) {
  require is_valid(list, cart, receipt),
    list.promotions.has(promotion),
    promotion.max_items == items
  require percent_off(promotion.deal.value) == percent
  require top_price >= 0, every line in cart.lines { line.unit_cents <= top_price }
  claim saved_in(receipt.promotions, promotion) <= items * rounded_percent(percent, top_price)

  prove is_earned(promotion, cart, receipt)

  tallies = tallies_on(cart, receipt.lines, promotion)
  no_more_than_the_dearest(tallies, percent, top_price)
}
