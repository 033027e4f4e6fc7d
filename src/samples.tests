// Short ways to write carts and promotions in tests.
import format
import ./cart { Cart, Line, Name }
import ./promotions {
  Bundle, Coupon, Deal, ListFile, Part, Promotion, PromotionList, Reward, Skus, Threshold,
}

// Each line is (SKU, quantity, unit price).
pub fn cart_of(lines: [(Str, Int, Int)], coupons: [Str] = []) -> Cart {
  Cart {
    lines: lines.map(((sku, quantity, unit_cents)) => Line { sku, quantity, unit_cents }),
    coupons: coupons.map(code => Name(code)),
  }
}

pub fn list_of(promotions: [Promotion]) -> PromotionList {
  PromotionList.new(ListFile { version: "test", promotions: copy promotions })
}

fn names(words: Str) -> List<Name> { words.words().map(word => Name(word)) }

fn scope(skus: Str) -> Skus? {
  if skus.is_empty() { none } else { names(skus) }
}

fn promotion(id: Str, excludes: Str, take deal: Deal) -> Promotion {
  Promotion { id, excludes: names(excludes), deal: format.Flat(deal) }
}

// Each part is (SKUs, quantity). Here and below, spaces separate several names.
pub fn bundle(id: Str, parts: [(Str, Int)], price_cents: Int, excludes: Str = "") -> Promotion {
  listed = parts.map(((skus, quantity)) => Part { skus: names(skus), quantity })
  promotion(id, excludes, :bundle(Bundle { parts: listed, price_cents }))
}

// Its code is its id.
pub fn coupon(
  id: Str,
  off: Reward,
  skus: Str = "",
  excludes: Str = "",
  min_cents: Int = 0,
) -> Promotion {
  promotion(id, excludes, :coupon(Coupon { code: id, off, min_cents, skus: scope(skus) }))
}

pub fn threshold(
  id: Str,
  min_cents: Int,
  off: Reward,
  skus: Str = "",
  excludes: Str = "",
) -> Promotion {
  promotion(id, excludes, :threshold(Threshold { min_cents, off, skus: scope(skus) }))
}
