// The rules of NOTES.md, in terms of the promotions as the operator wrote them. Only claims use
// these. They call none of the code that they judge, so keep them apart from it.
import ./cart { Cart }
import ./promotions { Promotion }
import ./receipt { Receipt }

pub spec fn exclude_each_other(a: Promotion, b: Promotion) -> Bool {
  are_bundles = a.deal.value is :bundle(_) and b.deal.value is :bundle(_)
  a.id != b.id and (a.excludes.has(b.id) or b.excludes.has(a.id) or are_bundles)
}

// The receipt has the cart's lines, in their order and at their shelf prices.
pub spec fn matches_cart(cart: Cart, receipt: Receipt) -> Bool {
  receipt.lines.size == cart.lines.size and every at, line in cart.lines {
    printed = receipt.lines[at]
    printed.sku == line.sku
      and printed.quantity == line.quantity
      and printed.subtotal_cents == line.quantity * line.unit_cents
  }
}
