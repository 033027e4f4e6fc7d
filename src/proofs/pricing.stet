// The code works out a discount from a promotion's items, pick by pick, and the rules count those
// items line by line. This shows that the two agree.
part of pricing

spec fn items_for(counted: Map<Size, List<Counted>>, promotion: Size) -> [Counted] {
  if counted.get(promotion) is some(items) { items } else { [] }
}

spec fn count_at(items: [Counted], line: Int) -> Int {
  items.sum(item => if item.address.line == line { item.quantity } else { 0 })
}

// Each item is what its address says, and its promotion covers it.
spec fn are_at_addresses(
  list: PromotionList,
  cart: Cart,
  lines: [PricedLine],
  counted: Map<Size, List<Counted>>,
) -> Bool {
  every promotion, items in counted {
    every item in items {
      spreading.is_address_of(lines, promotion, item.address)
        and cart.lines.get(item.address.line) is some(line)
        and item.sku == line.sku
        and item.unit_cents == line.unit_cents
        and item.unit_room == line.unit_room()
        and is_role(list.promotions, cart.coupons, line.sku, Role { promotion, part: item.part })
    }
  }
}

// `counted` has just the items that the lines' batches count toward each promotion.
spec fn are_counted_in(
  list: PromotionList,
  cart: Cart,
  lines: [PricedLine],
  counted: Map<Size, List<Counted>>,
) -> Bool {
  are_at_addresses(list, cart, lines, counted) and every promotion: Size {
    every at, line in lines {
      count_at(items_for(counted, promotion), at) == line.count_toward(promotion)
    }
  }
}

// The line has one more batch, which has just the pick's items and promotions.
spec fn has_added(priced: PricedLine, before: PricedLine, pick: Pick) -> Bool {
  priced.batches.size == before.batches.size + 1
    and (every at, batch in before.batches { priced.batches[at] == batch })
    and priced.batches[before.batches.size].shares.size == pick.promotions.size
    and (every at, promotion in pick.promotions {
      priced.batches[before.batches.size].shares[at].promotion == promotion
    })
    and every promotion: Size {
      added = if pick.promotions.has(promotion) { pick.quantity } else { 0 }
      priced.count_toward(promotion) == before.count_toward(promotion) + added
    }
}

spec fn are_earned(
  list: PromotionList,
  cart: Cart,
  lines: [PricedLine],
  discounts: Map<Size, Discount>,
) -> Bool {
  every position, discount in discounts {
    list.promotions.get(position) is some(promotion)
      and rules.earn(tallies_by_line(lines, position), promotion, cart.coupons, discount.cents)
  }
}

spec fn are_tallied_in(items: [Counted], tallies: [Tally]) -> Bool {
  (every at, tally in tallies { tally.quantity == count_at(items, at) }) and every item in items {
    tallies.get(item.address.line) is some(tally)
      and tally.sku == item.sku
      and tally.unit_cents == item.unit_cents
      and tally.above_floor == item.unit_room
  }
}

proof fn earned_by_line(
  items: [Counted],
  tallies: [Tally],
  promotion: Promotion,
  codes: [Name],
  cents: Int,
) {
  require are_tallied_in(items, tallies), rules.earn(tallies_of(items), promotion, codes, cents)
  claim rules.earn(tallies, promotion, codes, cents)

  deal = promotion.deal.value
  prove every at, tally in tallies {
    tally.quantity == 0 or rules.covers(deal, codes, tally.sku)
  } by {
    prove tally.quantity == 0 or any item in items { item.address.line == at }
  }

  same_total(items, tallies, (_, unit_cents, _) => unit_cents)
  same_total(items, tallies, (_, _, _) => 1)
  match deal {
    :bundle(bundle) => {
      prove every part in bundle.parts {
        rules.count_in(tallies, part) == rules.count_in(tallies_of(items), part)
      } by {
        same_count(items, tallies, part)
      }
    }
    :coupon(coupon) => same_reward(items, tallies, coupon.off)
    :threshold(threshold) => same_reward(items, tallies, threshold.off)
  }
}

proof fn same_count(items: [Counted], tallies: [Tally], part: Part) {
  require are_tallied_in(items, tallies)
  claim rules.count_in(tallies, part) == rules.count_in(tallies_of(items), part)

  same_total(items, tallies, (sku, _, _) => if part.skus.has(sku) { 1 } else { 0 })
}

proof fn same_reward(items: [Counted], tallies: [Tally], off: Reward) {
  require are_tallied_in(items, tallies)
  claim rules.reward(tallies, off) == rules.reward(tallies_of(items), off)

  if off is :percent(percent) {
    same_total(
      items,
      tallies,
      (_, unit_cents, room) => min(rules.rounded_percent(percent, unit_cents), room),
    )
  }
}

// Any amount that an item has by its SKU, its price and its room adds up the same either way.
proof fn same_total(items: [Counted], tallies: [Tally], amount: fn(Name, Int, Int) -> Int) {
  require are_tallied_in(items, tallies)
  claim tallies.sum(
    tally => tally.quantity * amount(tally.sku, tally.unit_cents, tally.above_floor)
  )
    == tallies_of(items)
      .sum(tally => tally.quantity * amount(tally.sku, tally.unit_cents, tally.above_floor))

  if items.last() is some(item) {
    at = item.address.line
    less = Tally { ..tallies[at], quantity: tallies[at].quantity - item.quantity }
    same_total(items[..items.size - 1], tallies.with_item_at(at, less), amount)
  }
}

// Spreading changes no item's promotions, and gives no more than was earned.
proof fn still_earned(
  list: PromotionList,
  cart: Cart,
  before: [PricedLine],
  lines: [PricedLine],
  discounts: Map<Size, Discount>,
) {
  require are_earned(list, cart, before, discounts), spreading.are_arranged_alike(lines, before)
  require every each: Size {
    spreading.given_by(lines, each) <= spreading.worth_of(discounts, each)
  }

  claim every position, promotion in list.promotions {
    cents = spreading.given_by(lines, position)
    cents == 0 or rules.earn(tallies_by_line(lines, position), promotion, cart.coupons, cents)
  }

  prove every position in 0..list.promotions.size {
    tallies_by_line(lines, position) == tallies_by_line(before, position)
  } by {
    prove every at, line in lines {
      line.count_toward(position) == before[at].count_toward(position)
    } by {
      same_items(line, before[at], position)
    }
  }
}

proof fn same_items(line: PricedLine, other: PricedLine, promotion: Int) {
  require line.is_arranged_like(other)
  claim line.count_toward(promotion) == other.count_toward(promotion)
}

// ## Percentages

spec fn are_right_allowances(
  promotions: [Promotion],
  allowed: [Allowance],
  quantity: Int,
  unit_cents: Int,
) -> Bool {
  every position, promotion in promotions {
    cents = allowed.sum(each => if each.promotion == position { each.cents } else { 0 })
    rules.is_within_percent(promotion.deal.value, cents, quantity, unit_cents)
  }
}

spec fn allowance_in(batch: Batch, promotion: Int) -> Int {
  batch.shares.sum(share => if share.promotion == promotion { share.allowance } else { 0 })
}

spec fn has_right_allowances(promotions: [Promotion], priced: PricedLine) -> Bool {
  every batch in priced.batches {
    every position, promotion in promotions {
      rules.is_within_percent(
        promotion.deal.value,
        allowance_in(batch, position),
        batch.quantity,
        priced.line.unit_cents,
      )
    }
  }
}

// Spreading changes no allowance, and takes no share past its own.
proof fn within_allowances(promotions: [Promotion], line: PricedLine, before: PricedLine) {
  require has_right_allowances(promotions, before), line.is_arranged_like(before)
  claim keeps_to_percentages(promotions, line)
}
