// A slow, plain account of README.md's pricing rules. It calls nothing of the real code.
import ./cart { Cart, Line, Name }
import ./promotions { Promotion, PromotionGroup, Skus }
import ./receipt { Receipt }

// Some of a line's items, and the promotions that they count toward, with a bit for each.
data Batch { line: Line, quantity: Int, toward: u64 }

fn Batch.cents(self) -> Int { @quantity * @line.unit_cents }

// What lies between the items' shelf price and their floor.
fn Batch.above_floor(self) -> Int {
  floor = @line.floor_cents else 0
  if floor < @line.unit_cents { @cents() - @quantity * floor } else { 0 }
}

fn has_bit(bits: u64, index: Int) -> Bool { ((bits >> index) & 1) == 1 }

fn exclude_each_other(a: Promotion, b: Promotion) -> Bool {
  a.excludes.has(b.id)
    or b.excludes.has(a.id)
    or (a.deal.value is :bundle(_) and b.deal.value is :bundle(_))
}

fn covers(skus: Skus?, sku: Str) -> Bool { skus?.any(each => each == sku) else true }

fn may_count(cart: Cart, promotions: [Promotion], sku: Str, toward: u64) -> Bool {
  for index, promotion in promotions {
    if not has_bit(toward, index) { continue }
    is_covered = match promotion.deal.value {
      :bundle(bundle) => bundle.parts.any(part => covers(part.skus, sku))
      :coupon(coupon) => cart.coupons.has(coupon.code) and covers(coupon.skus, sku)
      :threshold(threshold) => covers(threshold.skus, sku)
    }

    if not is_covered { return false }
    for other in 0..index {
      if has_bit(toward, other) and exclude_each_other(promotion, promotions[other]) {
        return false
      }
    }
  }

  true
}

// Returns none if the items don't earn the promotion, or are too many for it.
fn worth(promotion: Promotion, batches: [Batch]) -> Int? {
  otherwise = try uncapped_worth(promotion, batches)
  if promotion.max_cents is some(cap) and cap < otherwise { cap } else { otherwise }
}

fn uncapped_worth(promotion: Promotion, batches: [Batch]) -> Int? {
  if batches.is_empty() { return 0 }
  spent = batches.sum(batch => batch.cents())
  (min_cents, off) = match promotion.deal.value {
    :coupon(coupon) => (coupon.min_cents, coupon.off)
    :threshold(threshold) => (threshold.min_cents, threshold.off)
    :bundle(bundle) => {
      sets = batches.sum(batch => batch.quantity) / bundle.parts.sum(part => part.quantity)
      is_whole = bundle.parts.all(part => {
        batches.sum(batch => if covers(part.skus, batch.line.sku) { batch.quantity } else { 0 })
          == sets * part.quantity
      })

      if promotion.max_sets is some(most) and sets > most { return none }
      return if is_whole { max(spent - sets * bundle.price_cents, 0) } else { none }
    }
  }

  if spent < min_cents { return none }
  if promotion.max_items is some(most) and batches.sum(batch => batch.quantity) > most {
    return none
  }

  match off {
    :cents(cents) => cents
    :percent(_) => batches.sum(batch => most_off(promotion, batch))
  }
}

// The most that a promotion may take off these items.
fn most_off(promotion: Promotion, batch: Batch) -> Int {
  off = match promotion.deal.value {
    :coupon(coupon) => coupon.off
    :threshold(threshold) => threshold.off
    :bundle(_) => return batch.above_floor()
  }

  :percent(percent) = off else return batch.above_floor()
  min(batch.quantity * ((2 * batch.line.unit_cents * percent + 100) / 200), batch.above_floor())
}

// No set of promotions can take more off its items than each of them may, or than those have above
// their floors. The tightest such limit is the discount. That's the max-flow min-cut theorem.
fn discount(promotions: [Promotion], batches: [Batch]) -> Int? {
  var worths = List<Int>()
  for index, promotion in promotions {
    worths.push(try worth(promotion, batches.filter(batch => has_bit(batch.toward, index))))
  }

  var least = worths.sum()
  for capped in u64(0)..(u64(1) << promotions.size) {
    var limit = batches.sum(batch => {
      var allowed = 0
      for index, promotion in promotions {
        if has_bit(batch.toward & capped, index) { allowed += most_off(promotion, batch) }
      }

      min(allowed, batch.above_floor())
    })

    for index, cents in worths {
      if not has_bit(capped, index) { limit += cents }
    }

    least = min(least, limit)
  }

  least
}

fn keep_to(groups: [PromotionGroup], ids: [Name]) -> Bool {
  groups.all(group => ids.count(id => group.promotions.has(id)) <= group.max_per_cart)
}

// Tries every choice of promotions that the groups allow.
pub fn best_discount(cart: Cart, promotions: [Promotion], groups: [PromotionGroup] = []) -> Int {
  if keep_to(groups, promotions.map(promotion => promotion.id)) {
    return best_with_all(cart, promotions)
  }

  var best = 0
  for bits in u64(0)..(u64(1) << promotions.size) {
    var chosen = List<Promotion>()
    for index, promotion in promotions {
      if has_bit(bits, index) { chosen.push(promotion) }
    }

    if keep_to(groups, chosen.map(promotion => promotion.id)) {
      best = max(best, best_with_all(cart, chosen))
    }
  }

  best
}

// Tries every way of dividing each line's items among the sets of promotions that they may count
// toward.
fn best_with_all(cart: Cart, promotions: [Promotion]) -> Int {
  var choices = List<(Size, u64)>(), chosen = List<Batch>()
  for index, line in cart.lines {
    for toward in u64(1)..(u64(1) << promotions.size) {
      if may_count(cart, promotions, line.sku, toward) { choices.push((index, toward)) }
    }
  }

  var left = cart.lines.map(line => Int(line.quantity))
  best_from(cart, promotions, choices, edit left, edit chosen)
}

// Each choice is a line and a set of promotions. `left` has how many items each line has left.
fn best_from(
  cart: Cart,
  promotions: [Promotion],
  choices: [(Size, u64)],
  edit left: [Int],
  edit chosen: List<Batch>,
) -> Int {
  (line, toward) = choices.first() else return discount(promotions, chosen) else 0
  var best = best_from(cart, promotions, choices[1..], edit left, edit chosen)
  for quantity in 1..=left[line] {
    left[line] -= quantity
    chosen.push(Batch { line: cart.lines[line], quantity, toward })
    best = max(best, best_from(cart, promotions, choices[1..], edit left, edit chosen))
    _ = chosen.pop()
    left[line] += quantity
  }

  best
}

// The same for any quantity of one item, under bundles of one part that all cover it.
pub fn best_of_multi_buys(line: Line, bundles: [Promotion]) -> Int {
  var best = List.filled(line.quantity + 1, 0)  // by quantity, under the bundles so far
  for listed in bundles {
    :bundle(bundle) = listed.deal.value else panic("it's not a bundle")
    set = Batch { line, quantity: bundle.parts[0].quantity, toward: 1 }
    saving = discount([listed], [set]) else panic("one set is allowed")
    if listed.max_sets is some(most) {
      for _ in 0..most {
        for count in reverse set.quantity..best.size {
          best[count] = max(best[count], best[count - set.quantity] + saving)
        }
      }
    } else {
      for count in set.quantity..best.size {
        best[count] = max(best[count], best[count - set.quantity] + saving)
      }
    }
  }

  best[line.quantity]
}

// Checks rules 1 to 4 of NOTES.md from the receipt alone, for up to 64 promotions.
pub fn audit(cart: Cart, promotions: [Promotion], receipt: Receipt, groups: [PromotionGroup] = []) {
  expect keep_to(groups, receipt.promotions.map(saving => saving.id))
  var batches = List<Batch>(), given = Map<Text, Int>()
  expect receipt.lines.size == cart.lines.size
  for index, line in cart.lines {
    printed = receipt.lines[index]
    expect printed.sku == line.sku and printed.quantity == line.quantity
    expect printed.total_cents == line.quantity * line.unit_cents - printed.discount_cents
    expect printed.items.sum(items => items.quantity) <= line.quantity
    expect printed.items.sum(items => items.promotions.sum(each => each.discount_cents))
      == printed.discount_cents
    for items in printed.items {
      var batch = Batch { line, quantity: items.quantity, toward: 0 }
      for saving in items.promotions {
        at = promotions.find_where(each => each.id == saving.id) else panic("it's not listed")
        expect 0 <= saving.discount_cents <= most_off(promotions[at], batch)
        batch.toward |= u64(1) << at
        given.get_or_insert(saving.id, 0) += saving.discount_cents
      }

      expect may_count(cart, promotions, line.sku, batch.toward)
      expect items.promotions.sum(each => each.discount_cents) <= batch.above_floor()
      batches.push(batch)
    }
  }

  expect receipt.lines.sum(line => line.discount_cents) == receipt.discount_cents
  expect Map.of(receipt.promotions, each => (Text(each.id), each.discount_cents)) == given
  for index, promotion in promotions {
    earned = worth(promotion, batches.filter(batch => has_bit(batch.toward, index)))
    expect earned is some(cents) and (given.get(promotion.id) else 0) <= cents
  }
}
