// The messages on a connection. Each is one line of JSON.
import json { Json }
import ./cart { Cart, Name }
import ./receipt { Receipt }

pub const max_line_size = 1 << 20

pub type DeadlineMs = Int where 1 <= it <= 60_000
pub data Call is Json { id: Name, deadline_ms: DeadlineMs, cart: Cart }

pub type ErrorCode = bad_call | too_long | busy

// A call that won't be priced. It has no id if none could be read.
pub data Refusal is Json { id: Name? = none, error: ErrorCode, message: Text }

data Priced is Json { id: Name, finished: Bool, receipt: Receipt }
data OnlyId is Json { id: Name }

// An unknown field is refused, or a misspelled "coupons" would quietly overcharge a shopper.
pub fn parse_call(line: [u8]) -> Call fails Refusal {
  json.decode_strict<Call>(line) catch e {
    id: Name? = json.decode<OnlyId>(line).id catch _ { none }
    fail Refusal { id, error: :bad_call, message: "{e}" }
  }
}

pub fn receipt_reply(id: Name, finished: Bool, take receipt: Receipt) -> Text {
  json.encode(Priced { id, finished, receipt }) + "\n"
}

pub fn Refusal.reply(self) -> Text { json.encode(self) + "\n" }
