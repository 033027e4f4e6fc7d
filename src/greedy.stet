// Builds a combination quickly, by letting each contender in turn take the items that it wants.
import ./cart { Cents }
import ./contest { Contender, Contest, Entry, Lot, Part, Proposal, capped, only }
import ./promotions { Reward, percent_of }

pub fn propose(contest: Contest, order: [Size]) -> Proposal {
  var draft = Draft.new(contest), worth = 0, offers = List<Size>()
  for index in order {
    gain = draft.apply(contest.contenders[index])
    worth += gain
    if gain > 0 and contest.contenders[index].terms is :offer(_, _) { offers.push(index) }
  }

  // Offers that took only what they needed are now spread over whatever no rival wanted.
  for index in offers {
    for entry in contest.contenders[index].parts[0].entries {
      draft.count(entry, draft.free(entry))
    }
  }

  Proposal { lots: draft.lots.flatten(), worth }
}

type Draft { contest: read Contest, lots: List<List<Lot>> }

fn Draft.new(contest: Contest) -> Draft {
  Draft { contest, lots: List.filled_by(contest.rows.size, row => untouched(contest, row)) }
}

fn Draft.price(self, entry: Entry) -> Cents { @contest.rows[entry.row].unit_cents }

fn Draft.is_open(self, lot: Lot, entry: Entry) -> Bool {
  (lot.slots & (@contest.rows[entry.row].slots[entry.slot].rivals | only(entry.slot))) == 0
}

// How many more of the row's items could count toward the entry's slot.
fn Draft.free(self, entry: Entry) -> Int {
  @lots[entry.row].sum(lot => if @is_open(lot, entry) { lot.quantity } else { 0 })
}

// Counts that many of the free items toward the entry's slot.
fn Draft.count(edit self, entry: Entry, quantity: Int) {
  var left = quantity
  for index in 0..@lots[entry.row].size {
    lot = @lots[entry.row][index]
    if left == 0 or not @is_open(lot, entry) { continue }
    taken = min(left, lot.quantity)
    left -= taken
    @lots[entry.row][index] = Lot { ..lot, quantity: taken, slots: lot.slots | only(entry.slot) }
    if taken < lot.quantity {
      @lots[entry.row].push(Lot { ..lot, quantity: lot.quantity - taken })
    }
  }
}

// Returns what the contender is worth on the items that it took.
fn Draft.apply(edit self, contender: Contender) -> Int {
  match contender.terms {
    :bundle(price_cents) => @apply_bundle(contender, price_cents)
    :offer(min_cents, off) => @apply_offer(contender, min_cents, off)
  }
}

// Makes sets from the dearest items, for as long as another set saves something.
fn Draft.apply_bundle(edit self, contender: Contender, price_cents: Cents) -> Int {
  parts = contender.parts
  var sets = 0
  var limit = parts.map(part => part.entries.sum(entry => @free(entry)) / part.quantity).min()
    else panic("a bundle has parts")
  while sets < limit {
    middle = (sets + limit + 1) / 2
    is_saving = @worth_of_sets(contender, price_cents, middle)
      > @worth_of_sets(contender, price_cents, middle - 1)
    if is_saving { sets = middle } else { limit = middle - 1 }
  }

  worth = @worth_of_sets(contender, price_cents, sets)
  for part in parts {
    var left = sets * part.quantity
    for entry in part.entries {
      taken = min(left, @free(entry))
      @count(entry, taken)
      left -= taken
    }
  }

  worth
}

fn Draft.worth_of_sets(self, contender: Contender, price_cents: Cents, sets: Int) -> Int {
  var value = 0
  for part in contender.parts {
    var left = sets * part.quantity
    for entry in part.entries {
      taken = min(left, @free(entry))
      value += taken * @price(entry)
      left -= taken
    }
  }

  capped(value - sets * price_cents, contender.max_cents)
}

fn Draft.apply_offer(edit self, contender: Contender, min_cents: Cents, off: Reward) -> Int {
  entries = contender.parts[0].entries
  available = entries.sum(entry => @free(entry) * @price(entry))
  if available < min_cents { return 0 }
  match off {
    :percent(percent) => {
      worth = entries.sum(entry => @free(entry) * percent_of(percent, @price(entry)))
      if contender.max_cents is some(cap) and worth > cap {
        spent = @take_just_enough(entries, cap, price => percent_of(percent, price))
        _ = @take_just_enough(entries, max(min_cents - spent, 0), price => price)
        return cap
      }

      for entry in entries { @count(entry, @free(entry)) }

      worth
    }
    :cents(cents) => {
      most = capped(cents, contender.max_cents)
      _ = @take_just_enough(entries, max(min_cents, most), price => price)
      min(most, available)
    }
  }
}

// Takes items whose amounts reach the target with little to spare, or all of them if they don't
// reach it. Returns what they cost.
fn Draft.take_just_enough(
  edit self,
  entries: [Entry],
  target: Int,
  amount: fn(Cents) -> Int,
) -> Int {
  var short = target, spent = 0
  for entry in entries {
    each = amount(@price(entry))
    if each == 0 { continue }
    taken = min(@free(entry), short / each)
    @count(entry, taken)
    short -= taken * each
    spent += taken * @price(entry)
  }

  // Each free item now brings more than what's missing, so the cheapest will do.
  if short > 0
      and entries.last_where(entry => amount(@price(entry)) > 0 and @free(entry) > 0)
        is some(entry) {
    @count(entry, 1)
    spent += @price(entry)
  }

  spent
}

// The contenders in order of what each would save by itself, most first.
pub fn first_order(contest: Contest) -> List<Size> {
  var draft = Draft.new(contest), worths = List<Int>()
  for contender in contest.contenders {
    worths.push(draft.apply(contender))
    for part in contender.parts {
      for entry in part.entries { draft.lots[entry.row] = untouched(contest, entry.row) }
    }
  }

  List.filled_by(worths.size, index => Size(index)).sorted_by(index => -worths[index])
}

fn untouched(contest: Contest, row: Size) -> List<Lot> {
  [Lot { row, quantity: contest.rows[row].quantity, slots: 0 }]
}
