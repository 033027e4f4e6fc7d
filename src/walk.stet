// Lays a contest out as a sequence of choices, for the exhaustive search.
//
// Just before a contender's first row comes a choice of how many times to use it. Then each item of
// a row has a choice of slots. Every choice has a gain, and the gains of a whole combination add up
// to its promotions' worths, less what its itemwise contenders have no room for.
import ./contest { Contest, Entry, Row, Slots, has, only }
import ./ladder { Ladder, Rung, Stretch }
import ./lineup { Contender, Need, capped }
import ./overflow { Bits }
import ./promotions { Reward }
import ./walk/kinds
import ./walk/schedule { Schedule, Span }
import ./walk/scoring { Effect, Goal, Scoring, Use }
import ./walk/watch { Watch }

pub type Choice = uses(contender: Size) | item(row: Size, is_first: Bool)

pub data Step {
  choice: Choice,
  goals_begun: Size,  // how many goals belong to the contenders that were decided before this step
  // the most that the steps from here on can gain, apart from those goals' cents off, pooled
  // gains and ladders
  ceiling: Int = 0,
  closing: Bits = 0,  // the watched contenders whose last step this is
}

// What some items would add to a goal.
pub data Haul { progress: Int = 0, gain: Int = 0, is_crowded: Bool = false }

pub data Walk {
  steps: List<Step> = [],
  goals: List<Goal> = [],
  uses: List<Use>,              // by contender
  effects: List<List<Effect>>,  // by row and slot
  row_ends: List<Size>,         // the step after each row's last item
  group_spans: List<Span>,
  pooled: List<Size> = [],  // the pooled contenders, in the order that they're decided
  ladders: List<Ladder> = [],
  is_crowded: List<Bool>,  // by row
}

// The rows of the `first` contenders come before all others, unless their losses will be watched.
pub fn Walk.new(contest: Contest, first: Set<Size>) -> Walk {
  at_risk = watch.find_at_risk(contest)
  order = Schedule(contest, first.filter(index => not at_risk[index]))
  watched = Watch(contest, order, at_risk)
  ladders = ladder.find(contest)
  Scoring { goals, uses, effects } =
    take Scoring(contest, order, kinds.of(contest, ladders, watched), watched.bits)
  var walk = Walk {
    pooled: order.decided.filter(index => uses[index].kind.is_pooled()),
    goals,
    uses,
    effects,
    is_crowded: watched.is_crowded,
    row_ends: order.row_ends,
    group_spans: order.group_spans(contest),
  }

  var goals_begun: Size = 0
  for turn in order.turns {
    match turn {
      :contender(index) => {
        walk.steps.push(Step { choice: :uses(index), goals_begun })
        goals_begun += contest.contenders[index].needs.size
      }
      :row(row) => for item in 0..contest.rows[row].quantity {
        walk.steps.push(Step { choice: :item(row, item == 0), goals_begun })
      }
    }
  }

  for index, span in order.spans { walk.steps[span.last].closing |= watched.bits[index] }
  for members in ladders { walk.add_ladder(contest, members) }

  walk.add_ceilings(contest)
  walk
}

// What a part would get from the first `count` of these items, at that step or later. The rest of
// the step's own row can't go to the `passed` slots.
pub fn Walk.haul(
  self,
  contest: Contest,
  entries: [Entry],
  count: Int,
  step: Size,
  passed: Slots = 0,
) -> Haul {
  var haul = Haul {}, left = count
  for entry in entries {
    if left == 0 { break }
    quantity = contest.rows[entry.row].quantity
    ahead = min(quantity, @row_ends[entry.row] - step)
    if ahead <= 0 or (ahead < quantity and has(passed, entry.slot)) { continue }
    taken = min(left, ahead)
    effect = @effects[entry.row][entry.slot]
    haul.progress += taken * effect.progress
    haul.gain += taken * effect.gain
    if @is_crowded[entry.row] { haul.is_crowded = true }
    left -= taken
  }

  haul
}

// The most that a pooled contender could gain, with the cart to itself.
fn Walk.pooled_ceiling(self, contest: Contest, index: Size) -> Int {
  gain = contest.contenders[index].needs.sum(need => {
    // Only a bundle's cheapest items can have gains below zero.
    worth_taking = need.entries.sum(entry => {
      if @effects[entry.row][entry.slot].gain >= 0 { contest.rows[entry.row].quantity } else { 0 }
    })

    @haul(contest, need.best_first(), capped(worth_taking, need.max_items), 0).gain
  })

  capped(@uses[index].head_gain + gain, @uses[index].max_cents)
}

fn Walk.add_ladder(edit self, contest: Contest, members: [Size]) {
  needs = members.map(member => contest.contenders[member].needs[0].entries[..])
  var stretches = List<Stretch>(), lags = List.filled(members.size, Int.max_value())
  for at, first in needs[0] {
    row = contest.rows[first.row]
    gains = needs.map(entries => @effects[first.row][entries[at].slot].gain)
    best = gains.max() else panic("a ladder has rungs")
    var rivals: Slots = ~0
    for index, entries in needs {
      lags[index] = min(lags[index], best - gains[index])
      rivals &= row.slots[entries[at].slot].rivals
    }

    // An item that the ladder takes can't also gain from its rivals.
    otherwise = @item_ceiling(contest, first.row)
    stretches.push(Stretch {
      quantity: row.quantity,
      end: @row_ends[first.row],
      gain: best + @item_ceiling(contest, first.row, without: rivals) - otherwise,
      room: row.unit_room - otherwise,
    })
  }

  rungs = List.filled_by(members.size, index => {
    use = @uses[members[index]]
    goal = @goals[use.first_goal]
    Rung {
      goal: use.first_goal,
      step: use.step,
      size: goal.target,
      most_sets: capped(goal.supply, goal.max_items) / goal.target,
      lag: lags[index],
      charge: use.charge,
      bit: goal.bit,
    }
  })

  @ladders.push(Ladder(rungs, stretches))
}

// The most that one of a row's items can gain, apart from what's allowed for as a whole.
fn Walk.item_ceiling(self, contest: Contest, index: Size, without: Slots = 0) -> Int {
  row = contest.rows[index]
  var gains = List.filled(row.slots.size, 0), best_bundle = 0
  for slot, effect in @effects[index] {
    goal = @goals[effect.goal]
    if goal.kind is not :plain or has(without, slot) { continue }
    gains[slot] = effect.gain
    if goal.is_bundle { best_bundle = max(best_bundle, effect.gain) }
  }

  // Only a bundle's gain can be more than the item has room for.
  min(row.most_stacked(gains), row.unit_room + best_bundle)
}

fn Walk.add_ceilings(edit self, contest: Contest) {
  item_ceilings = List.filled_by(contest.rows.size, row => @item_ceiling(contest, row))
  var ceiling = 0, best_members = contest.groups.map(_ => Heap<Int>())
  for index in reverse 0..@steps.size {
    ceiling += match @steps[index].choice {
      :item(row, _) => item_ceilings[row]
      :uses(contender) =>
        compete(contest, contender, @use_ceiling(contest, contender), edit best_members)
    }

    @steps[index].ceiling = ceiling
  }
}

// The most that a contender can gain, beyond what's in its items' ceilings.
fn Walk.use_ceiling(self, contest: Contest, contender: Size) -> Int {
  use = @uses[contender]
  if use.kind is :rung(index) {
    return if use.step == @ladders[index].rungs[0].step {
      @ladders[index].first_ceiling()
    } else {
      0
    }
  }

  goal = @goals[use.first_goal]
  if use.kind.is_pooled() { return @pooled_ceiling(contest, contender) }
  min(goal.cents_off, goal.head_start + goal.supply)
}

// A ceiling only needs to count as many of a group's gains as it has places. This offers a gain to
// one of the contender's groups, and returns what that adds to the best ones.
fn compete(contest: Contest, contender: Size, gain: Int, edit best_by_group: [Heap<Int>]) -> Int {
  group = contest.contenders[contender].groups.min_by(each => contest.groups[each].places)
    else return gain
  edit best = best_by_group[group]
  best.push(gain, (a, b) => a < b)
  if best.size <= contest.groups[group].places { return gain }
  gain - (best.pop((a, b) => a < b) else panic("one was just pushed"))
}
