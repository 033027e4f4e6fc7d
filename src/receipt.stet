// A priced cart.
import json { Json }
import ./cart { Cart, Name, Quantity }
import ./promotions { PromotionList }

pub data ReceiptLine is Json { sku: Name, quantity: Quantity, total_cents: Int }
pub data Receipt is Json { list: Name, total_cents: Int, lines: List<ReceiptLine> }

pub fn at_full_price(list: PromotionList, cart: Cart) -> Receipt {
  lines = cart.lines.map(line => ReceiptLine {
    sku: line.sku,
    quantity: line.quantity,
    total_cents: line.subtotal(),
  })

  Receipt { list: list.version, total_cents: cart.subtotal(), lines }
}
