// The messages on a connection. Each is one line of JSON.
import json { Json }
import ./cart { Cart, Lines, Name, max_coupons }
import ./desk { Job }
import ./receipt { Receipt }
import ./rules

pub const max_line_size = 1 << 20

pub type DeadlineMs = Int where 1 <= it <= 60_000
pub data Call is Json { id: Name, deadline_ms: DeadlineMs, cart: Cart }

// A call as it's sent. A shopper types its codes, so they may be any strings. They're kept as JSON,
// since one that was cut inside an emoji can't be read as Text.
data SentCall is Json { id: Name, deadline_ms: DeadlineMs, cart: SentCart }
data SentCart { lines: Lines, coupons: TypedCodes = [] }
type TypedCodes = List<TypedCode> where it.size <= max_coupons, "must have at most 16 codes"
type TypedCode = json.RawJson where it.text().starts_with(`"`), "must be a string"

pub type ErrorCode = bad_call | too_long | busy | no_time

// A call that won't be priced. It has no id if none could be read.
pub data Refusal is Json { id: Name? = none, error: ErrorCode, message: Text }

data Priced is Json { id: Name, finished: Bool, receipt: Receipt }
data OnlyId is Json { id: Name }

// An unknown field is refused, or a misspelled "coupons" would quietly overcharge a shopper.
pub fn parse_call(line: [u8]) -> Call fails Refusal {
  sent = json.decode_strict<SentCall>(line) catch e {
    id: Name? = json.decode<OnlyId>(line).id catch _ { none }
    fail Refusal { id, error: :bad_call, message: "{e}" }
  }

  coupons = sent.cart.coupons.filter_map(code => as_name(code))
  Call {
    id: sent.id,
    deadline_ms: sent.deadline_ms,
    cart: Cart { lines: take sent.cart.lines, coupons },
  }
}

// No list has a code that isn't a name, so it's dropped before a search can spend any time on it.
fn as_name(code: TypedCode) -> Name? {
  if json.has_lone_surrogate(code.text()) { none } else { json.try_decode<Name>(code.text()) }
}

// Every receipt that's sent is written here, so its callers have to prove that it keeps the rules,
// for the job's own cart and list.
pub fn receipt_reply(job: Job, finished: Bool, take receipt: Receipt) -> Text {
  proved require rules.is_valid(job.list.value, job.cart, receipt)
  claim json.means(result, Priced { id: job.id, finished, receipt: old receipt })

  json.encode(Priced { id: job.id, finished, receipt }) + "\n"
}

pub fn Refusal.reply(self) -> Text { json.encode(self) + "\n" }
