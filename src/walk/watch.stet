// Picks the contenders whose losses to floors the exhaustive search works out as it goes. It only
// learns what the others lose by pricing whole combinations, which is far slower.
import ../contest { Contest, Row }
import ../lineup { Contender }
import ../overflow { Bits, max_open }
import ./schedule { Schedule }

// An offer that covers more rows than this nearly always has room on one of them.
const max_watched_rows = 8

pub data Watch {
  bits: List<Bits>,        // by contender, and 0 for one that isn't watched
  is_crowded: List<Bool>,  // by row, whether the search works out any loss on its items
}

pub fn Watch.new(contest: Contest, order: Schedule, at_risk: [Bool]) -> Watch {
  bits = hand_out_bits(order, at_risk)
  Watch { is_crowded: contest.rows.map(row => is_crowded(contest, row, bits)), bits }
}

// The watched contenders whose last row this is.
pub fn Watch.closed_by(self, contest: Contest, order: Schedule, row: Size) -> Bits {
  var closed: Bits = 0
  for slot in contest.rows[row].slots {
    if order.spans[slot.contender].last < order.row_ends[row] { closed |= @bits[slot.contender] }
  }

  closed
}

// Each contender that's at risk has a bit for the span of its steps, if one is free.
fn hand_out_bits(order: Schedule, at_risk: [Bool]) -> List<Bits> {
  var bits = List.filled(at_risk.size, Bits(0)), free_from: [Int; max_open] = [0; max_open]
  for contender in order.decided {
    if not at_risk[contender] { continue }
    span = order.spans[contender]
    free = free_from.find_where(step => step <= span.first) else continue
    bits[contender] = u8(1) << free
    free_from[free] = span.last + 1
  }

  bits
}

// Whether it has a watched contender, or several itemwise ones that can come to more than its room.
fn is_crowded(contest: Contest, row: Row, bits: [Bits]) -> Bool {
  if row.slots.any(slot => bits[slot.contender] != 0) { return true }
  if row.slots.count(slot => contest.contenders[slot.contender].is_itemwise()) < 2 { return false }
  shares = row.slots.map(slot => {
    if contest.contenders[slot.contender].is_itemwise() { Int(slot.most_off) } else { 0 }
  })

  row.most_stacked(shares) > row.unit_room
}

// For each contender, whether it has an item that may have too little room for all its shares.
pub fn find_at_risk(contest: Contest) -> List<Bool> {
  var at_risk = List.filled(contest.contenders.size, false)
  for row in contest.rows {
    if row.floor() == 0 { continue }
    shares = row.slots.map(slot => likely_share(row, contest.contenders[slot.contender]))
    if row.most_stacked(shares) <= row.unit_room { continue }
    for slot in row.slots {
      contender = contest.contenders[slot.contender]
      if not is_wide(contender) and not contender.is_itemwise() { at_risk[slot.contender] = true }
    }
  }

  at_risk
}

fn is_wide(contender: Contender) -> Bool {
  contender.terms is :offer(_, _) and contender.needs[0].entries.size > max_watched_rows
}

// The most that a contender puts on an item, unless some of its discount has to move. A wide one
// counts for nothing if it's free to use other items.
fn likely_share(row: Row, contender: Contender) -> Int {
  if is_wide(contender) and not contender.takes_every_item() { return 0 }
  (contender.top_rate * F64(row.unit_cents)).ceil().to_int() else panic("a rate is from 0 to 1")
}
