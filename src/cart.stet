// What a shopper brings to the checkout. These types' limits are tested as a call is read.
import json { Json }

pub const max_lines = 500
pub const max_items = 10_000
pub const max_coupons = 16

// A SKU, a coupon code or an id. Names are compared byte for byte.
pub type Name = Text where 1 <= it.size <= 64, "must be 1 to 64 bytes"
pub type Cents = Int where 0 <= it <= 10_000_000_000
pub type Quantity = Int where 1 <= it <= max_items

pub data Line is Json {
  sku: Name,
  quantity: Quantity,
  unit_cents: Cents,
  floor_cents: Cents? = none,
}

pub type Lines = List<Line>
  where it.size <= max_lines and it.sum(line => line.quantity) <= max_items,
    "must have at most 500 lines and 10,000 items"

pub type Coupons = List<Name> where it.size <= max_coupons

pub data Cart is Json { lines: Lines, coupons: Coupons = [] }

pub fn Line.subtotal(self) -> Int { @quantity * @unit_cents }

// The most that can come off one item. A floor above the shelf price doesn't raise it.
pub fn Line.unit_room(self) -> Cents { max(@unit_cents - (@floor_cents else 0), 0) }

pub fn Cart.room(self) -> Int { @lines.sum(line => line.quantity * line.unit_room()) }
