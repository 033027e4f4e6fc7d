// Puts the exhaustive search's choices in order. A contender has a step just before its first row,
// and then a row has a step for each of its items.
import ../contest { Contest }
import ../lineup { Need }

pub type Turn = contender(Size) | row(Size)

// Some steps, from the first to the last.
pub data Span { first: Size, last: Size }

pub data Schedule {
  turns: List<Turn>,
  decided: List<Size>,   // the contenders, in the order of their turns
  spans: List<Span>,     // by contender, from its own step to its last item's
  row_ends: List<Size>,  // by row, the step after its last item
}

// The rows of the `first` contenders come before all others.
pub fn Schedule.new(contest: Contest, first: Set<Size>) -> Schedule {
  var turns = List<Turn>(), decided = List<Size>(), step: Size = 0
  var own_steps: List<Size?> = contest.contenders.map(_ => none)
  var row_ends = List.filled(contest.rows.size, Size(0))
  for row in row_order(contest, first) {
    for contender in decision_order(contest, row) {
      if own_steps[contender] is not none { continue }
      turns.push(:contender(contender))
      decided.push(contender)
      own_steps[contender] = step
      step += 1
    }

    turns.push(:row(row))
    step += contest.rows[row].quantity
    row_ends[row] = step
  }

  spans = List.filled_by(own_steps.size, index => {
    own_step = own_steps[index] else panic("a contender has rows")
    var last = own_step
    for need in contest.contenders[index].needs { last = max(last, last_step(row_ends, need)) }
    Span { first: own_step, last }
  })

  Schedule { turns, decided, spans, row_ends }
}

// The step of the last item that a need covers.
pub fn last_step(row_ends: [Size], need: Need) -> Size {
  var end: Size = 0
  for entry in need.entries { end = max(end, row_ends[entry.row]) }
  end - 1
}

// For each group, the steps at which its first and last members are decided.
pub fn Schedule.group_spans(self, contest: Contest) -> List<Span> {
  contest.groups.map(group => {
    steps = group.members.map(member => @spans[member].first).sorted()
    Span { first: steps[0], last: steps[steps.size - 1] }
  })
}

// The search merges paths whose unfinished goals agree, so it does best when few are unfinished at
// once. So this finishes a contender that it has begun before it begins another, and takes the one
// with the fewest rows left. One that covers most of the cart would be unfinished in any order.
// Groups are finished in the same way, smallest first.
fn row_order(contest: Contest, first: Set<Size>) -> List<Size> {
  widths = contest.contenders.map(each => each.needs.sum(need => need.entries.size))
  var rows = Set<Size>(), rows_left = copy widths
  var unfinished = List.filled_by(widths.size, index => Size(index))
  var groups = BegunGroups { smallest: List.filled(widths.size, Int.max_value()) }
  while unfinished.min_by(index => {
    is_narrow = 2 * widths[index] <= contest.rows.size
    is_urgent = rows_left[index] < widths[index] and is_narrow
    group_size = if is_narrow { groups.smallest[index] } else { Int.max_value() }

    // One that takes just a few items is settled by those, and needs no more of its rows first.
    is_first =
      first.has(index) and (is_narrow or contest.contenders[index].needs[0].max_items is none)
    (not is_first, not is_urgent, group_size, rows_left[index])
  }) is some(next) {
    for need in contest.contenders[next].needs {
      for entry in need.entries {
        if not rows.add(entry.row) { continue }
        for slot in contest.rows[entry.row].slots {
          if rows_left[slot.contender] == widths[slot.contender] {
            groups.begin(contest, slot.contender)
          }

          rows_left[slot.contender] -= 1
        }
      }
    }

    unfinished.retain(index => rows_left[index] > 0)
  }

  rows.keys()
}

// `smallest` has, for each contender, the size of the smallest of these that it's in.
data BegunGroups { begun: Set<Size> = Set(), smallest: List<Int> }

fn BegunGroups.begin(edit self, contest: Contest, contender: Size) {
  for group in contest.contenders[contender].groups {
    if not @begun.add(group) { continue }
    members = contest.groups[group].members
    for member in members { @smallest[member] = min(@smallest[member], members.size) }
  }
}

// A group's places go first to the members that are decided first, so those should be its best.
fn decision_order(contest: Contest, row: Size) -> List<Size> {
  var order = contest.rows[row].slots.map(slot => slot.contender)
  order.sort_by(index => {
    contender = contest.contenders[index]
    if contender.groups.is_empty() { 0 } else { -contender.most_cents }
  })

  order
}
