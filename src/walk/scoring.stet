// Turns contenders into goals to collect items for, and works out what each choice gains. The gains
// of a whole combination add up to its promotions' worths.
import ../contest { Contest, Row, Slot }
import ../lineup { Contender, Need, capped }
import ../overflow { Bits }
import ../promotions { Reward }
import ./kinds { Kind }
import ./schedule { Schedule }

// What one of a contender's needs has to collect, in items for a bundle and in cents for an offer.
pub data Goal {
  contender: Size,
  kind: Kind,
  is_bundle: Bool,
  is_itemwise: Bool,
  bit: Bits,  // its contender's, if that's watched
  max_items: Int?,
  target: Int,      // for each use
  spare: Int,       // how far short of the target an offer can end, and still apply
  cents_off: Int,   // earned a cent at a time, as a plain offer collects
  head_start: Int,  // what an offer collects from items that it's sure to get
  supply: Int,      // what it could collect from all the other items
  last_step: Size,
}

// What it does to count one item toward a slot.
pub data Effect { goal: Size, progress: Int, gain: Int, most_off: Int }

// What it does to use a contender. Its goals are consecutive.
pub data Use {
  kind: Kind,
  step: Size,
  last_step: Size,
  first_goal: Size,
  charge: Int,      // the part of a bundle's price that its items' gains leave out
  head_gain: Int,   // what a pooled offer gains from its head start
  max_cents: Int?,  // a cap on all its gains together
}

pub data Scoring {
  goals: List<Goal>,            // in the order that their contenders are decided
  uses: List<Use>,              // by contender
  effects: List<List<Effect>>,  // by row and slot
}

// `kinds` and `bits` are by contender.
pub fn Scoring.new(contest: Contest, order: Schedule, kinds: [Kind], bits: [Bits]) -> Scoring {
  first_goals = number_goals(contest, order)
  formulas = List.filled_by(kinds.size, index => Formula(contest, index, kinds[index]))
  effects = contest.rows.map(row => row.slots.map(slot => {
    formulas[slot.contender].effect(row, slot, first_goals[slot.contender] + slot.need)
  }))

  var goals = List<Goal>()
  for index in order.decided {
    contender = contest.contenders[index]
    for need in contender.needs {
      aim = formulas[index].aim(need)
      collected = collect(contest, effects, need)
      goals.push(Goal {
        contender: index,
        kind: kinds[index],
        is_bundle: contender.terms is :bundle(_),
        is_itemwise: contender.is_itemwise(),
        bit: bits[index],
        max_items: need.max_items,
        target: aim.target,
        spare: aim.spare,
        cents_off: aim.cents_off,
        head_start: collected.head_start,
        supply: collected.supply,
        last_step: schedule.last_step(order.row_ends, need),
      })
    }
  }

  uses = List.filled_by(kinds.size, index => Use {
    kind: kinds[index],
    step: order.spans[index].first,
    last_step: order.spans[index].last,
    first_goal: first_goals[index],
    charge: formulas[index].charge(),
    head_gain: formulas[index].head_gain(contest, contest.contenders[index]),
    max_cents: formulas[index].max_cents(contest.contenders[index]),
  })

  Scoring { goals, uses, effects }
}

// The position of each contender's first goal.
fn number_goals(contest: Contest, order: Schedule) -> List<Size> {
  var first_goals = List.filled(contest.contenders.size, Size(0)), next: Size = 0
  for index in order.decided {
    first_goals[index] = next
    next += contest.contenders[index].needs.size
  }

  first_goals
}

data Collected { head_start: Int = 0, supply: Int = 0 }

// An item that brings no progress is one that the need is sure to get, or else is free.
fn collect(contest: Contest, effects: [List<Effect>], need: Need) -> Collected {
  var collected = Collected {}
  for entry in need.entries {
    row = contest.rows[entry.row]
    progress = effects[entry.row][entry.slot].progress
    collected.supply += row.quantity * progress
    if progress == 0 { collected.head_start += row.quantity * row.unit_cents }
  }

  collected
}

// ## Formulas

// How a contender's worth is divided into gains.
type Formula =
  // A bundle's item gains its price, less its need's charge, and each set is charged the `rest`.
  | shared_price(charges: List<Int>, rest: Int)
  // Floors keep every set from getting down to the bundle's price, so each item gains its room.
  | filling
  // A percentage is gained from each item, and cents off as the offer collects.
  | plain_offer(min_cents: Int, off: Reward)
  // Each item gains all that may come off it, and cents off are a cap on that. It `takes_all` the
  // items that it can get, unless it has a `max_items`.
  | pooled_offer(min_cents: Int, off: Reward, takes_all: Bool)

fn Formula.new(contest: Contest, index: Size, kind: Kind) -> Formula {
  contender = contest.contenders[index]
  match contender.terms {
    :bundle(price_cents) if not kind.is_pooled() and is_filling(contest, contender, price_cents) =>
      :filling
    :bundle(price_cents) => share_price(contest.rows, contender.needs, price_cents)
    :offer(min_cents, off) if kind.is_pooled() =>
      :pooled_offer(min_cents, off, contender.needs[0].max_items is none)
    :offer(min_cents, off) => :plain_offer(min_cents, off)
  }
}

fn is_filling(contest: Contest, contender: Contender, price_cents: Int) -> Bool {
  [need] = contender.needs else return false
  need.entries.all(entry => need.quantity * contest.rows[entry.row].floor() > price_cents)
}

// Any way of sharing a bundle's price among its items gives the same total. The ceilings are lowest
// if only the scarcest need gains, so the others are charged their top price.
fn share_price(rows: [Row], needs: [Need], price_cents: Int) -> Formula {
  scarcest = needs.find_min_by(
    need => need.entries.sum(entry => rows[entry.row].quantity) / need.quantity
  ) else panic("a bundle has parts")

  var charges: List<Int> = needs.map(need => Int(rows[need.entries[0].row].unit_cents))
  var rest = price_cents
  for index, need in needs {
    if index != scarcest { rest -= need.quantity * charges[index] }
  }

  charges[scarcest] = rest.floor_div(needs[scarcest].quantity)
  :shared_price(charges, rest.floor_mod(needs[scarcest].quantity))
}

// An offer is sure of the items that no rival contests, unless it can only take so many. Those are
// its head start, so they bring no more progress.
fn Formula.effect(self, row: Row, slot: Slot, goal: Size) -> Effect {
  (progress, gain): (Int, Int) = match self {
    :shared_price(charges, _) => (1, row.unit_cents - charges[slot.need])
    :filling => (1, row.unit_room)
    :plain_offer(_, off) => (
      if slot.is_contested { row.unit_cents } else { 0 },
      if off is :percent(_) { slot.most_off } else { 0 },
    )
    :pooled_offer(_, _, takes_all) if takes_all and not slot.is_contested => (0, 0)
    :pooled_offer(_, _, _) => (row.unit_cents, slot.most_off)
  }

  Effect { goal, progress, gain, most_off: slot.most_off }
}

data Aim { target: Int, spare: Int = 0, cents_off: Int = 0 }

fn Formula.aim(self, need: Need) -> Aim {
  match self {
    :shared_price(_, _) | :filling => Aim { target: need.quantity }
    :plain_offer(min_cents, :cents(cents_off)) => {
      target = max(min_cents, cents_off)
      Aim { target, spare: target - min_cents, cents_off }
    }
    :plain_offer(min_cents, :percent(_)) | :pooled_offer(min_cents, _, _) => Aim {
      target: min_cents,
    }
  }
}

fn Formula.charge(self) -> Int {
  if self is :shared_price(_, rest) { rest } else { 0 }
}

fn Formula.head_gain(self, contest: Contest, contender: Contender) -> Int {
  if self is not :pooled_offer(_, _, true) { return 0 }
  contender.needs[0].entries.sum(entry => {
    row = contest.rows[entry.row]
    slot = row.slots[entry.slot]
    if slot.is_contested { 0 } else { row.quantity * slot.most_off }
  })
}

fn Formula.max_cents(self, contender: Contender) -> Int? {
  :pooled_offer(_, :cents(cents), _) = self else return contender.max_cents
  capped(cents, contender.max_cents)
}
