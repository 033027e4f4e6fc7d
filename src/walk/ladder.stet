// Bundles of one part that cover the same rows, such as "3 for $48" and "5 for $75", are the rungs
// of a ladder, which may have just one. Counting each item at its best rung's rate would hide what
// a poor choice of sets costs, so the exhaustive search takes their ceiling from a table of the
// best mix for each quantity.
import ../contest { Contest, Slots }
import ../lineup { capped }
import ../overflow { Bits, Overflow }
import ./ceilings
import ./schedule { Schedule }
import ./scoring { Scoring }

// The members of each ladder. No row is in two, and those with most rungs have first choice.
pub fn find(contest: Contest) -> List<List<Size>> {
  var by_rows = Map<List<Size>, List<Size>>()
  for index, contender in contest.contenders {
    if contender.terms is :bundle(_)
        and contender.needs.size == 1
        and contender.max_cents is none
        and contender.groups.is_empty() {
      by_rows.get_or_insert(contender.needs[0].entries.map(entry => entry.row), []).push(index)
    }
  }

  var ladders = List<List<Size>>(), taken = Set<Size>()
  for each in by_rows.entry_list().sorted_by(entry => -entry.value.size) {
    if each.key.any(row => taken.has(row)) { continue }
    taken.extend(each.key)
    ladders.push(each.value)
  }

  ladders
}

// An item gains at most its row's `gain` from the ladder, less the `lag` of the rung that has it.
pub data Rung {
  goal: Size,
  step: Size,  // at which its sets are chosen
  size: Int,
  most_sets: Int,
  lag: Int,
  charge: Int,  // for each set
  bit: Bits,
}

fn Rung.set_cost(self) -> Int { @size * @lag + @charge }

// A row that a ladder covers, whose items are the steps up to `end`. Its `gain` and its `room` are
// both beyond what an item could gain without the ladder.
data Stretch { quantity: Int, end: Size, gain: Int, room: Int }

pub type Ladder {
  pub readonly rungs: List<Rung>,  // in the order of their steps
  pub readonly end: Size,          // the step after its last item
  by_gain: List<Stretch>,
  by_room: List<Stretch>,

  // `ceilings[rung][owed]` is the most that the ladder can gain before that rung is decided, if the
  // earlier ones are owed that many items and have no lag. The last is for after them all.
  ceilings: List<List<Int>>,
}

// `by_item` has what one item of each row can gain without it.
pub fn build(
  contest: Contest,
  order: Schedule,
  scored: Scoring,
  by_item: [Int],
  members: [Size],
) -> Ladder {
  by_rung = members.map(member => contest.contenders[member].needs[0].entries[..])
  var stretches = List<Stretch>(), lags = List.filled(members.size, Int.max_value())
  for at, first in by_rung[0] {
    row = contest.rows[first.row]
    gains = by_rung.map(entries => scored.effects[first.row][entries[at].slot].gain)
    best = gains.max() else panic("a ladder has rungs")
    var rivals: Slots = ~0
    for index, entries in by_rung {
      lags[index] = min(lags[index], best - gains[index])
      rivals &= row.slots[entries[at].slot].rivals
    }

    // An item that the ladder takes can't also gain from its rivals.
    beside = ceilings.of_item(contest, scored, first.row, without: rivals)
    stretches.push(Stretch {
      quantity: row.quantity,
      end: order.row_ends[first.row],
      gain: best + beside - by_item[first.row],
      room: row.unit_room - by_item[first.row],
    })
  }

  rungs = List.filled_by(members.size, index => {
    use = scored.uses[members[index]]
    goal = scored.goals[use.first_goal]
    Rung {
      goal: use.first_goal,
      step: use.step,
      size: goal.target,
      most_sets: capped(goal.supply, goal.max_items) / goal.target,
      lag: lags[index],
      charge: use.charge,
      bit: goal.bit,
    }
  })

  Ladder(rungs, stretches)
}

fn Ladder.new(take rungs: List<Rung>, stretches: [Stretch]) -> Ladder {
  rungs.sort_by(rung => rung.step)
  by_gain = stretches.sorted_by(stretch => -stretch.gain)
  var best: List<Int> = [0]
  for stretch in by_gain {
    for _ in 0..stretch.quantity { best.push(best[best.size - 1] + stretch.gain) }
  }

  var ceilings: List<List<Int>> = [best]
  for _, rung in reverse rungs {
    allow_sets(edit best, rung)
    ceilings.push(best)
  }

  ceilings.reverse()
  end = stretches.map(stretch => stretch.end).max() else panic("a ladder has rows")
  Ladder { rungs, end, by_gain, by_room: stretches.sorted_by(stretch => -stretch.room), ceilings }
}

// Raises each ceiling to the best that it can be with some sets of one more rung.
fn allow_sets(edit best: [Int], rung: Rung) {
  if (rung.most_sets + 1) * rung.size >= best.size {
    for owed in reverse 0..best.size - rung.size {
      best[owed] = max(best[owed], best[owed + rung.size] - rung.set_cost())
    }

    return
  }

  // Blocks of 1, 2, 4 and so on, each taken or not, make every number of sets up to the limit.
  var left = rung.most_sets, block = 1
  while left > 0 {
    sets = min(block, left)
    for owed in 0..best.size - sets * rung.size {
      best[owed] = max(best[owed], best[owed + sets * rung.size] - sets * rung.set_cost())
    }

    left -= sets
    block *= 2
  }
}

// What it adds to the work of its own steps.
pub fn Ladder.work(self) -> Int { 1 + @by_gain.size / 4 }

// The most that it can gain from that step on, or none if its rungs are owed more items than are
// left. `short` gives how many a decided rung's goal still needs.
pub fn Ladder.ceiling(self, step: Size, short: fn(Size) -> Int, overflow: Overflow) -> Int? {
  var owed = 0, lags = 0, watched: Bits = 0
  for at, rung in @rungs {
    if rung.step >= step { return (try @ceilings[at].get(owed)) - lags }
    owed += short(rung.goal)
    lags += short(rung.goal) * rung.lag
    watched |= rung.bit
  }

  gain = (try sum_ahead(@by_gain, owed, step, stretch => stretch.gain)) - lags
  if @rungs.any(rung => rung.bit == 0) { return gain }

  // Whatever the rungs are worth, they can't save more than their items have room for.
  min(
    gain,
    (try sum_ahead(@by_room, owed, step, stretch => stretch.room)) - overflow.excess_of(watched),
  )
}

// Adds up the first `count` of the items from that step on, if there are that many.
fn sum_ahead(stretches: [Stretch], count: Int, step: Size, amount: fn(Stretch) -> Int) -> Int? {
  var left = count, total = 0
  for stretch in stretches {
    if left == 0 { break }
    taken = (stretch.end - step).clamp(0, min(stretch.quantity, left))
    total += taken * amount(stretch)
    left -= taken
  }

  if left == 0 { total } else { none }
}

// The most that it can gain before any rung is decided.
pub fn Ladder.first_ceiling(self) -> Int { @ceilings[0][0] }

// The number of sets to try after `previous`, for the rung that's decided at that step. The numbers
// that are in a best mix come first, and then the others, each from the highest down.
pub fn Ladder.next_sets(self, step: Size, short: fn(Size) -> Int, previous: Int?) -> Int? {
  at = @rungs.find_where(rung => rung.step == step) else panic("it's a rung's step")
  owed = @rungs[..at].sum(rung => short(rung.goal))
  most = min(@rungs[at].most_sets, (@ceilings[at].size - 1 - owed) / @rungs[at].size)
  var below = previous else (most + 1)
  if previous is none or @is_best(at, owed, below) {
    for sets in reverse 0..below {
      if @is_best(at, owed, sets) { return sets }
    }

    below = most + 1
  }

  for sets in reverse 0..below {
    if not @is_best(at, owed, sets) { return sets }
  }

  none
}

fn Ladder.is_best(self, at: Size, owed: Int, sets: Int) -> Bool {
  rung = @rungs[at]
  @ceilings[at + 1][owed + sets * rung.size] - sets * rung.set_cost() == @ceilings[at][owed]
}
