// Lays a contest out as a sequence of choices, for the exhaustive search.
//
// Just before a contender's first row comes a choice of how many times to use it. Then each item of
// a row has a choice of slots. Every choice has a gain, and the gains of a whole combination add up
// to its promotions' worths, less what its itemwise contenders have no room for.
//
// The modules in walk/ each work out one thing, from those that `Walk.new` passes them. Begin with
// walk/kinds.stet, which has the kinds of contender, and why each one's ceiling is safe.
import ./contest { Contest }
import ./overflow { Bits }
import ./walk/ceilings
import ./walk/kinds
import ./walk/ladder { Ladder }
import ./walk/schedule { Schedule, Span }
import ./walk/scoring { Effect, Goal, Scoring, Use }
import ./walk/watch { Watch }

pub type Choice = uses(contender: Size) | item(row: Size, is_first: Bool)

// Its `ceiling` is the most that the steps from here on can gain. That leaves out the terms of the
// contenders that were decided before it, which the search works out from how their goals stand.
pub data Step {
  choice: Choice,
  goals_begun: Size,  // how many goals belong to those contenders
  ceiling: Int,
  closing: Bits,  // the watched contenders whose last step this is
}

pub data Walk {
  steps: List<Step>,
  goals: List<Goal>,
  uses: List<Use>,              // by contender
  effects: List<List<Effect>>,  // by row and slot
  row_ends: List<Size>,         // the step after each row's last item
  group_spans: List<Span>,
  pooled: List<Size>,  // the pooled contenders, in the order that they're decided
  ladders: List<Ladder>,
  is_crowded: List<Bool>,  // by row
}

// The rows of the `first` contenders come before all others, unless their losses will be watched.
pub fn Walk.new(contest: Contest, first: Set<Size>) -> Walk {
  at_risk = watch.find_at_risk(contest)
  order = Schedule(contest, first.filter(index => not at_risk[index]))
  watched = Watch(contest, order, at_risk)
  rungs = ladder.find(contest)
  scored = Scoring(contest, order, kinds.of(contest, rungs, watched), watched.bits)
  by_item = List.filled_by(contest.rows.size, row => ceilings.of_item(contest, scored, row))
  ladders = rungs.map(members => ladder.build(contest, order, scored, by_item, members))
  by_contender = ceilings.of_contenders(contest, order, scored, ladders)

  Walk {
    steps: lay_out(contest, order, watched, by_item, by_contender),
    pooled: order.decided.filter(index => scored.uses[index].kind.is_pooled()),
    group_spans: order.group_spans(contest),
    goals: take scored.goals,
    uses: take scored.uses,
    effects: take scored.effects,
    row_ends: take order.row_ends,
    is_crowded: take watched.is_crowded,
    ladders,
  }
}

// A step's ceiling adds up the terms from there on. `by_item` has those of each row's items.
fn lay_out(
  contest: Contest,
  order: Schedule,
  watched: Watch,
  by_item: [Int],
  by_contender: [Int],
) -> List<Step> {
  var ceiling = by_contender.sum()
  for index, row in contest.rows { ceiling += row.quantity * by_item[index] }

  var steps = List<Step>(), goals_begun: Size = 0
  steps.reserve(order.row_ends.max() else 0)
  for turn in order.turns {
    match turn {
      :contender(index) => {
        steps.push(Step { choice: :uses(index), goals_begun, ceiling, closing: 0 })
        goals_begun += contest.contenders[index].needs.size
        ceiling -= by_contender[index]
      }
      :row(row) => {
        quantity = contest.rows[row].quantity
        for item in 0..quantity {
          closing = if item == quantity - 1 { watched.closed_by(contest, order, row) } else { 0 }
          steps.push(Step { choice: :item(row, item == 0), goals_begun, ceiling, closing })
          ceiling -= by_item[row]
        }
      }
    }
  }

  steps
}
