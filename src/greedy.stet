// Builds a combination quickly, by letting each contender in turn take the items that it wants.
import ./cart { Cents, max_items }
import ./contest { Contest, Entry, Lot, Places, Proposal, Row, Slot, only }
import ./lineup { Contender, Need, capped }
import ./promotions { Reward }

pub fn propose(contest: Contest, order: [Size]) -> Proposal {
  var draft = Draft.new(contest), places = Places.new(contest), worth = 0
  for index in order {
    contender = contest.contenders[index]
    if not places.has_one_for(contender) { continue }
    gain = draft.apply(contender)
    if gain > 0 { places.occupy(contender) }
    worth += gain
  }

  // Offers that took only what they needed are now spread over whatever no rival wanted.
  for items in replace(edit draft.unneeded, []) { _ = draft.count(items.entry, items.quantity) }

  Proposal { lots: draft.lots.flatten(), worth }
}

// Some of a row's items, which an offer could take.
data FreeItems { entry: Entry, quantity: Int }

type Draft { contest: read Contest, lots: List<List<Lot>>, unneeded: List<FreeItems> = [] }

fn Draft.new(contest: Contest) -> Draft {
  Draft { contest, lots: List.filled_by(contest.rows.size, row => untouched(contest, row)) }
}

fn Draft.row(self, entry: Entry) -> read Row { @contest.rows[entry.row] }

fn Draft.slot(self, entry: Entry) -> read Slot { @contest.rows[entry.row].slots[entry.slot] }

fn Draft.price(self, entry: Entry) -> Cents { @contest.rows[entry.row].unit_cents }

fn Draft.is_open(self, lot: Lot, entry: Entry) -> Bool {
  (lot.slots & (@slot(entry).rivals | only(entry.slot))) == 0
}

// How many more of the row's items could count toward the entry's slot.
fn Draft.free(self, entry: Entry) -> Int {
  @lots[entry.row].sum(lot => if @is_open(lot, entry) { lot.quantity } else { 0 })
}

// Counts up to that many of the free items toward the entry's slot, and returns how many it did.
fn Draft.count(edit self, entry: Entry, quantity: Int) -> Int {
  var left = quantity
  for index in 0..@lots[entry.row].size {
    lot = @lots[entry.row][index]
    if left == 0 or not @is_open(lot, entry) { continue }
    taken = min(left, lot.quantity)
    left -= taken
    @lots[entry.row][index] = Lot { ..lot, quantity: taken, slots: lot.slots | only(entry.slot) }
    if taken < lot.quantity {
      @lots[entry.row].push(Lot { ..lot, quantity: lot.quantity - taken })
    }
  }

  quantity - left
}

// Returns what the contender is worth on the items that it took.
fn Draft.apply(edit self, contender: Contender) -> Int {
  match contender.terms {
    :bundle(price_cents) => @apply_bundle(contender, price_cents)
    :offer(min_cents, off) => @apply_offer(contender, min_cents, off)
  }
}

// Makes sets from the dearest items, and as few as will save the most.
fn Draft.apply_bundle(edit self, contender: Contender, price_cents: Cents) -> Int {
  needs = contender.needs
  most_sets = needs
      .map(need => capped(need.entries.sum(entry => @free(entry)), need.max_items) / need.quantity)
      .min()
    else panic("a bundle has parts")

  // A set of items that are at their floors adds nothing, but later sets may have room for it.
  var sets = last_where(most_sets, count => {
    @sets(contender, price_cents, count).face_value
      > @sets(contender, price_cents, count - 1).worth()
  })

  made = @sets(contender, price_cents, sets)
  worth = made.worth()
  if made.room < made.face_value {
    sets = last_where(sets, count => @sets(contender, price_cents, count - 1).worth() < worth)
  }

  fill_sets(needs, sets, (entry, wanted) => @count(entry, wanted))
  worth
}

// Goes through each need's entries, dearest first, until it has the items for that many sets.
// `supply` is told how many are still wanted, and returns how many of them the entry has.
fn fill_sets(needs: [Need], sets: Int, supply: fn(Entry, Int) -> Int) {
  for need in needs {
    var wanted = sets * need.quantity
    for entry in need.entries {
      if wanted == 0 { break }
      wanted -= supply(entry, wanted)
    }
  }
}

// The last number from 1 to `most` that passes a test, or 0. Those that pass have to come first.
fn last_where(most: Int, passes: fn(Int) -> Bool) -> Int {
  var low = 0, high = most
  while low < high {
    middle = (low + high + 1) / 2
    if passes(middle) { low = middle } else { high = middle - 1 }
  }

  low
}

// What some sets of a bundle would save if all of it fitted, and how much fits.
data Sets { face_value: Int, room: Int }

fn Sets.worth(self) -> Int { min(@face_value, @room) }

fn Draft.sets(self, contender: Contender, price_cents: Cents, sets: Int) -> Sets {
  var value = 0, room = 0
  fill_sets(contender.needs, sets, (entry, wanted) => {
    taken = min(wanted, @free(entry))
    value += taken * @price(entry)
    room += taken * @row(entry).unit_room
    taken
  })

  Sets { face_value: capped(value - sets * price_cents, contender.max_cents), room }
}

fn Draft.apply_offer(edit self, contender: Contender, min_cents: Cents, off: Reward) -> Int {
  need = contender.needs[0]
  var pool = @free_items(need, need.best_first())
  if not @meets(pool, min_cents) {
    if need.by_gain is none { return 0 }
    pool = @free_items(need, need.entries)
    if not @meets(pool, min_cents) { return 0 }
  }

  available = pool.sum(items => items.quantity * @slot(items.entry).most_off)
  worth = capped(
    if off is :cents(cents) { min(cents, available) } else { available },
    contender.max_cents,
  )

  // It takes no place in its groups then, so it mustn't have items that could put it on a receipt.
  if worth == 0 { return 0 }

  match off {
    :percent(_) => {
      if worth < available {
        spent = @take_just_enough(edit pool, worth, :most_off)
        _ = @take_just_enough(edit pool, max(min_cents - spent, 0), :price)
      } else {
        for edit items in pool { @take_from(edit items, items.quantity) }
      }
    }
    :cents(_) => {
      _ = @take_just_enough(edit pool, max(min_cents, worth), :price)

      // Floors may leave those items too little room for it.
      room = available - pool.sum(items => items.quantity * @slot(items.entry).most_off)
      if room < worth { _ = @take_just_enough(edit pool, worth - room, :most_off) }
    }
  }

  for items in pool {
    if items.quantity > 0 { @unneeded.push(items) }
  }

  worth
}

// As many of the free items as the need may have, in that order.
fn Draft.free_items(self, need: Need, order: [Entry]) -> List<FreeItems> {
  var pool = List<FreeItems>(), left = need.max_items else max_items
  pool.reserve(need.entries.size)
  for entry in order {
    quantity = min(@free(entry), left)
    if quantity > 0 { pool.push(FreeItems { entry, quantity }) }
    left -= quantity
  }

  pool
}

// Stops adding up the items as soon as they reach the minimum.
fn Draft.meets(self, pool: [FreeItems], min_cents: Cents) -> Bool {
  var short: Int = min_cents
  for items in pool {
    if short <= 0 { break }
    short -= items.quantity * @price(items.entry)
  }

  short <= 0
}

fn Draft.take_from(edit self, edit items: FreeItems, quantity: Int) {
  items.quantity -= @count(items.entry, quantity)
}

type Measure = price | most_off

fn Draft.amount(self, entry: Entry, measure: Measure) -> Int {
  match measure {
    :price => @price(entry)
    :most_off => @slot(entry).most_off
  }
}

// Takes items whose amounts reach the target with little to spare, or all of them if they don't
// reach it. Returns what they cost.
fn Draft.take_just_enough(edit self, edit pool: [FreeItems], target: Int, measure: Measure) -> Int {
  var short = target, spent = 0
  for edit items in pool {
    apiece = @amount(items.entry, measure)
    if apiece == 0 { continue }
    taken = min(items.quantity, short / apiece)
    @take_from(edit items, taken)
    short -= taken * apiece
    spent += taken * @price(items.entry)
  }

  // Each item that's left now brings more than what's missing, so the cheapest will do.
  if short > 0
      and pool.find_last_where(items => items.quantity > 0 and @amount(items.entry, measure) > 0)
        is some(at) {
    @take_from(edit pool[at], 1)
    spent += @price(pool[at].entry)
  }

  spent
}

// The contenders in order of what each would save by itself, most first.
pub fn first_order(contest: Contest) -> List<Size> {
  var draft = Draft.new(contest), worths = List<Int>()
  for contender in contest.contenders {
    worths.push(draft.apply(contender))
    for need in contender.needs {
      for entry in need.entries { draft.lots[entry.row] = untouched(contest, entry.row) }
    }
  }

  List.filled_by(worths.size, index => Size(index)).sorted_by(index => -worths[index])
}

fn untouched(contest: Contest, row: Size) -> List<Lot> {
  [Lot { row, quantity: contest.rows[row].quantity, slots: 0 }]
}
