// The terms that a step's ceiling adds up. kinds.stet says why they're safe.
import ../cart { max_items }
import ../contest { Contest, Slots, has }
import ../lineup { Need, capped }
import ./ladder { Ladder }
import ./schedule { Schedule }
import ./scoring { Scoring }

// The most that one of a row's items can gain from plain contenders, apart from those slots.
pub fn of_item(contest: Contest, scored: Scoring, index: Size, without: Slots = 0) -> Int {
  row = contest.rows[index]
  var gains = List.filled(row.slots.size, 0), best_bundle = 0
  for slot, effect in scored.effects[index] {
    goal = scored.goals[effect.goal]
    if goal.kind is not :plain or has(without, slot) { continue }
    gains[slot] = effect.gain
    if goal.is_bundle { best_bundle = max(best_bundle, effect.gain) }
  }

  // Only a bundle's gain can be more than the item has room for.
  min(row.most_stacked(gains), row.unit_room + best_bundle)
}

// What each contender adds to the terms of those that are decided after it.
pub fn of_contenders(
  contest: Contest,
  order: Schedule,
  scored: Scoring,
  ladders: [Ladder],
) -> List<Int> {
  var terms = List.filled_by(scored.uses.size, index => of_one(contest, scored, ladders, index))
  var best_members = contest.groups.map(_ => Heap<Int>())
  for _, index in reverse order.decided {
    terms[index] = compete(contest, index, terms[index], edit best_members)
  }

  terms
}

// The most that a contender can gain with the cart to itself, beyond what's in its items' terms.
fn of_one(contest: Contest, scored: Scoring, ladders: [Ladder], index: Size) -> Int {
  use = scored.uses[index]
  match use.kind {
    :plain => {
      goal = scored.goals[use.first_goal]
      min(goal.cents_off, goal.head_start + goal.supply)
    }
    :rung(at) => if use.step == ladders[at].rungs[0].step { ladders[at].first_ceiling() } else { 0 }
    :pooled | :lone => {
      gain = contest.contenders[index].needs.sum(need => best_gains(contest, scored, need))
      capped(use.head_gain + gain, use.max_cents)
    }
  }
}

// What a need gains from as many of its best items as it may take. A bundle's cheapest items can
// have gains below zero, and are left out.
fn best_gains(contest: Contest, scored: Scoring, need: Need) -> Int {
  var gain = 0, left = need.max_items else max_items
  for entry in need.best_first() {
    if left == 0 { break }
    taken = min(left, contest.rows[entry.row].quantity)
    gain += taken * max(scored.effects[entry.row][entry.slot].gain, 0)
    left -= taken
  }

  gain
}

// A ceiling only needs to count as many of a group's gains as it has places. This offers a gain to
// one of the contender's groups, and returns what that adds to the best ones.
fn compete(contest: Contest, contender: Size, gain: Int, edit best_by_group: [Heap<Int>]) -> Int {
  group = contest.contenders[contender].groups.min_by(each => contest.groups[each].places)
    else return gain
  edit best = best_by_group[group]
  best.push(gain, (a, b) => a < b)
  if best.size <= contest.groups[group].places { return gain }
  gain - (best.pop((a, b) => a < b) else panic("one was just pushed"))
}
