// The messages on a connection. Each is one line of JSON.
import json { Json }
import ./cart { Cart, Name }
import ./desk { Job }
import ./receipt { Receipt }
import ./rules

pub const max_line_size = 1 << 20

pub type DeadlineMs = Int where 1 <= it <= 60_000
pub data Call is Json { id: Name, deadline_ms: DeadlineMs, cart: Cart }

pub type ErrorCode = bad_call | too_long | busy | no_time

// A call that won't be priced. It has no id if none could be read.
pub data Refusal is Json { id: Name? = none, error: ErrorCode, message: Text }

data Priced is Json { id: Name, finished: Bool, receipt: Receipt }
data OnlyId is Json { id: Name }

// An unknown field is refused, or a misspelled "coupons" would quietly overcharge a shopper.
pub fn parse_call(line: [u8]) -> Call fails Refusal {
  json.decode_strict<Call>(line) catch e {
    id: Name? = json.decode<OnlyId>(line).id catch _ { none }
    fail Refusal { id, error: :bad_call, message: "{e}" }
  }
}

// Every receipt that's sent is written here, so its callers have to prove that it keeps the rules,
// for the job's own cart and list.
pub fn receipt_reply(job: Job, finished: Bool, take receipt: Receipt) -> Text {
  proved require rules.is_valid(job.list.value, job.cart, receipt)
  claim json.means(result, Priced { id: job.id, finished, receipt: old receipt })

  json.encode(Priced { id: job.id, finished, receipt }) + "\n"
}

pub fn Refusal.reply(self) -> Text { json.encode(self) + "\n" }
