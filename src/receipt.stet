// A priced cart as the checkout sees it. The types' claims hold for every receipt that's sent.
import json { Json }
import ./cart { Cart, Name, Quantity }
import ./priced_line { Group, PricedLine }
import ./pricing { Pricing, is_free_of_rivals }
import ./promotions { PromotionList }
import ./rules

pub data Saving is Json { id: Name, discount_cents: Int }

// Some of a line's items, and every promotion that they count toward.
pub data Items is Json { quantity: Quantity, promotions: List<Saving> }

pub type ReceiptLine {
  pub readonly sku: Name,
  pub readonly quantity: Quantity,
  pub readonly subtotal_cents: Int,
  pub readonly discount_cents: Int,
  pub readonly total_cents: Int,
  pub readonly items: List<Items>,
}
  claim @total_cents == @subtotal_cents - @discount_cents
  claim 0 <= @total_cents <= @subtotal_cents
  claim @discount_cents
    == @items.sum(items => items.promotions.sum(saving => saving.discount_cents))
  // No item is listed twice.
  claim @items.sum(items => items.quantity) <= @quantity

pub type Receipt {
  pub readonly list: Name,
  pub readonly subtotal_cents: Int,
  pub readonly discount_cents: Int,
  pub readonly total_cents: Int,
  pub readonly promotions: List<Saving>,
  pub readonly lines: List<ReceiptLine>,
}
  claim @subtotal_cents == @lines.sum(line => line.subtotal_cents)
  claim @discount_cents == @lines.sum(line => line.discount_cents)
  claim @discount_cents == @promotions.sum(saving => saving.discount_cents)
  claim @total_cents == @subtotal_cents - @discount_cents

pub ReceiptLine is Json
pub Receipt is Json

pub fn of(list: PromotionList, pricing: Pricing) -> Receipt {
  claim result.list == list.version and result.discount_cents == pricing.all_shares()
  claim every cart: Cart {
    if pricing.is_valid(list, cart) { rules.is_valid(list, cart, result) }
  }

  savings = savings_by_promotion(pricing)
  lines = pricing.lines.map(line => receipt_line(list, savings, line))
  subtotal_cents = lines.sum(line => line.subtotal_cents)
  discount_cents = lines.sum(line => line.discount_cents)
  Receipt {
    list: list.version,
    subtotal_cents,
    discount_cents,
    total_cents: subtotal_cents - discount_cents,
    promotions: in_list_order(list, savings),
    lines,
  }
}

fn in_list_order(list: PromotionList, savings: Map<Size, Int>) -> List<Saving> {
  claim result.sum(each => each.discount_cents) == savings.entry_list().sum(entry => entry.value)

  entries = savings.entry_list().sorted_by(entry => entry.key)
  proof permutation_sum(entries, savings.entry_list(), entry => entry.value)
  entries.map(entry => saving(list, entry.key, entry.value))
}

// A promotion that saves nothing is left off the receipt, so that a coupon isn't spent in vain.
fn savings_by_promotion(pricing: Pricing) -> Map<Size, Int> {
  claim result.entry_list().sum(entry => entry.value) == pricing.all_shares()
  claim every line in pricing.lines { has_all_that_save(result, line) }

  var savings = Map<Size, Int>()
  for line in pricing.lines { add_savings(edit savings, line) }

  savings
}

fn add_savings(edit savings: Map<Size, Int>, line: PricedLine) {
  claim savings.entry_list().sum(entry => entry.value)
    == (old savings).entry_list().sum(entry => entry.value) + line.all_shares()
  claim every promotion, _ in old savings { savings.has(promotion) }
  claim has_all_that_save(savings, line)

  for group in line.groups {
    for share in group.shares {
      if share.cents > 0 { savings.get_or_insert(share.promotion, 0) += share.cents }
    }
  }
}

spec fn has_all_that_save(savings: Map<Size, Int>, line: PricedLine) -> Bool {
  every group in line.groups {
    every share in group.shares { share.cents == 0 or savings.has(share.promotion) }
  }
}

fn receipt_line(list: PromotionList, savings: Map<Size, Int>, priced: PricedLine) -> ReceiptLine {
  proved require has_all_that_save(savings, priced)
  claim result.sku == priced.line.sku and result.quantity == priced.line.quantity
  claim result.subtotal_cents == priced.line.quantity * priced.line.unit_cents
  claim result.discount_cents == priced.all_shares()
  claim if every group in priced.groups { is_free_of_rivals(list.promotions, group) } {
    every items in result.items { rules.is_free_of_rivals(list.promotions, items) }
  }

  subtotal_cents = priced.line.subtotal()
  discount_cents = priced.discount()
  var items = priced.groups.map(group => items_of(list, savings, group))
  items.retain(each => not each.promotions.is_empty())
  ReceiptLine {
    sku: priced.line.sku,
    quantity: priced.line.quantity,
    subtotal_cents,
    discount_cents,
    total_cents: subtotal_cents - discount_cents,
    items: items,
  }
}

fn items_of(list: PromotionList, savings: Map<Size, Int>, group: Group) -> Items {
  proved require every share in group.shares { share.cents == 0 or savings.has(share.promotion) }
  claim result.quantity == group.quantity
  claim result.promotions.sum(each => each.discount_cents) == group.shares.sum(share => share.cents)
  claim every position, promotion in list.promotions {
    rules.count_toward(result, promotion)
      == (group.counts_toward(position) and savings.has(position))
  }

  shares = group.shares.filter(share => savings.has(share.promotion))
  Items {
    quantity: group.quantity,
    promotions: shares.map(share => saving(list, share.promotion, share.cents)),
  }
}

fn saving(list: PromotionList, promotion: Size, discount_cents: Int) -> Saving {
  Saving { id: list.promotions[promotion].id, discount_cents }
}
