// The rules of NOTES.md, in terms of the promotions as the operator wrote them. Only claims use
// these. They call none of the code that they judge, so keep them apart from it.
import ./cart { Cart, Name }
import ./promotions { Deal, Promotion, PromotionList, Skus }
import ./receipt { Items, Receipt }

// What has to be true of a receipt before it can be written into a reply.
pub spec fn is_valid(list: PromotionList, cart: Cart, receipt: Receipt) -> Bool {
  receipt.list == list.version
    and matches_cart(cart, receipt)
    and keeps_exclusions(list.promotions, receipt)
}

// The receipt has the cart's lines, in their order and at their shelf prices.
pub spec fn matches_cart(cart: Cart, receipt: Receipt) -> Bool {
  receipt.lines.size == cart.lines.size and every at, line in cart.lines {
    printed = receipt.lines[at]
    printed.sku == line.sku
      and printed.quantity == line.quantity
      and printed.subtotal_cents == line.quantity * line.unit_cents
  }
}

// ## Exclusions

pub spec fn keeps_exclusions(promotions: [Promotion], receipt: Receipt) -> Bool {
  every line in receipt.lines {
    every items in line.items { is_free_of_rivals(promotions, items) }
  }
}

pub spec fn is_free_of_rivals(promotions: [Promotion], items: Items) -> Bool {
  every a in promotions {
    every b in promotions {
      if count_toward(items, a) and count_toward(items, b) { not exclude_each_other(a, b) }
    }
  }
}

pub spec fn count_toward(items: Items, promotion: Promotion) -> Bool {
  any saving in items.promotions { saving.id == promotion.id }
}

pub spec fn exclude_each_other(a: Promotion, b: Promotion) -> Bool {
  are_bundles = a.deal.value is :bundle(_) and b.deal.value is :bundle(_)
  a.id != b.id and (a.excludes.has(b.id) or b.excludes.has(a.id) or are_bundles)
}

// ## Earning a promotion

// Whether an item of this SKU may count toward the deal, in a cart that has these coupon codes.
pub spec fn covers(deal: Deal, codes: [Name], sku: Name) -> Bool {
  match deal {
    :bundle(bundle) => any part in bundle.parts { part.skus.has(sku) }
    :coupon(coupon) => codes.has(coupon.code) and is_among(coupon.skus, sku)
    :threshold(threshold) => is_among(threshold.skus, sku)
  }
}

pub spec fn is_among(skus: Skus?, sku: Name) -> Bool {
  if skus is some(listed) { listed.has(sku) } else { true }
}
