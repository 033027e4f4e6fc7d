// A priced cart as the checkout sees it. The types' claims hold for every receipt that's sent.
import json { Json }
import ./cart { Name, Quantity }
import ./priced_line { Group, PricedLine }
import ./pricing { Pricing }
import ./promotions { PromotionList }

pub data Saving is Json { id: Name, discount_cents: Int }

// Some of a line's items, and every promotion that they count toward.
pub data Items is Json { quantity: Quantity, promotions: List<Saving> }

pub type ReceiptLine {
  pub readonly sku: Name,
  pub readonly quantity: Quantity,
  pub readonly subtotal_cents: Int,
  pub readonly discount_cents: Int,
  pub readonly total_cents: Int,
  pub readonly items: List<Items>,
}
  claim @total_cents == @subtotal_cents - @discount_cents
  claim 0 <= @total_cents <= @subtotal_cents

pub type Receipt {
  pub readonly list: Name,
  pub readonly subtotal_cents: Int,
  pub readonly discount_cents: Int,
  pub readonly total_cents: Int,
  pub readonly promotions: List<Saving>,
  pub readonly lines: List<ReceiptLine>,
}
  claim @subtotal_cents == @lines.sum(line => line.subtotal_cents)
  claim @discount_cents == @lines.sum(line => line.discount_cents)
  claim @total_cents == @subtotal_cents - @discount_cents

pub ReceiptLine is Json
pub Receipt is Json

pub fn of(list: PromotionList, pricing: Pricing) -> Receipt {
  claim result.list == list.version and result.discount_cents == pricing.all_shares()

  savings = savings_by_promotion(pricing)
  lines = pricing.lines.map(line => receipt_line(list, savings, line))
  subtotal_cents = lines.sum(line => line.subtotal_cents)
  discount_cents = lines.sum(line => line.discount_cents)
  Receipt {
    list: list.version,
    subtotal_cents,
    discount_cents,
    total_cents: subtotal_cents - discount_cents,
    promotions: savings.entry_list()
      .sorted_by(entry => entry.key)
      .map(entry => saving(list, entry.key, entry.value)),
    lines,
  }
}

// A promotion that saves nothing is left off the receipt, so that a coupon isn't spent in vain.
fn savings_by_promotion(pricing: Pricing) -> Map<Size, Int> {
  var savings = Map<Size, Int>()
  for line in pricing.lines {
    for group in line.groups {
      for share in group.shares {
        if share.cents > 0 { savings.get_or_insert(share.promotion, 0) += share.cents }
      }
    }
  }

  savings
}

fn receipt_line(list: PromotionList, savings: Map<Size, Int>, priced: PricedLine) -> ReceiptLine {
  claim result.subtotal_cents == priced.line.quantity * priced.line.unit_cents
  claim result.discount_cents == priced.all_shares()

  subtotal_cents = priced.line.subtotal()
  discount_cents = priced.discount()
  ReceiptLine {
    sku: priced.line.sku,
    quantity: priced.line.quantity,
    subtotal_cents,
    discount_cents,
    total_cents: subtotal_cents - discount_cents,
    items: priced.groups.filter_map(group => items_of(list, savings, group)),
  }
}

fn items_of(list: PromotionList, savings: Map<Size, Int>, group: Group) -> Items? {
  shares = group.shares.filter(share => savings.has(share.promotion))
  if shares.is_empty() { return none }
  Items {
    quantity: group.quantity,
    promotions: shares.map(share => saving(list, share.promotion, share.cents)),
  }
}

fn saving(list: PromotionList, promotion: Size, discount_cents: Int) -> Saving {
  Saving { id: list.promotions[promotion].id, discount_cents }
}
