// How the exhaustive search keeps to the list's limits, and allows for them in its ceilings.
part of exhaustive

// `uncapped` is what a contender would have gained on the current path, if it had no cap.
data Cap { max_cents: Int?, uncapped: Int = 0 }

// How much of a further gain the cap allows.
fn Cap.allows(self, gain: Int) -> Int {
  capped(@uncapped + gain, @max_cents) - capped(@uncapped, @max_cents)
}

// Returns how much of the gain was allowed.
fn Cap.add(edit self, gain: Int) -> Int {
  allowed = @allows(gain)
  @uncapped += gain
  allowed
}

// What limits add to the work of each step.
fn work_for_limits(contest: Contest) -> Int {
  contest.groups.size + contest.contenders.sum(each => {
    if each.is_limited() { each.parts.sum(part => 1 + part.entries.size / 4) } else { 0 }
  })
}

// What a limited contender would gain from the dearest items that are left, or none if even those
// wouldn't meet its terms.
fn Exhaustive.limited_ceiling(self, contest: Contest, contender: Size) -> Int? {
  var gain = 0
  for index, part in contest.contenders[contender].parts {
    goal = @walk.uses[contender].first_goal + index
    progress = @progress[goal]
    if not progress.is_used or progress.supply == 0 { continue }
    count = if @walk.goals[goal].is_bundle {
      progress.short
    } else {
      (part.max_items else max_items) - progress.items
    }

    haul = @walk.dearest(contest, part, count, @path.size)
    if haul.progress < progress.short { return none }
    gain += haul.gain
  }

  @caps[contender].allows(gain)
}

// Adds to the position what a limited contender's goal has left.
fn Exhaustive.describe_limits(edit self, contender: Size, goal: Size) {
  is_bundle = @walk.goals[goal].is_bundle
  if not is_bundle and @walk.goals[goal].max_items is not none {
    @position.push(@progress[goal].items)
  }

  max_cents = @caps[contender].max_cents else return
  left = max_cents - @caps[contender].uncapped

  // A bundle's cheap items have gains below zero, so it matters how far over its cap it is.
  @position.push(if is_bundle { left } else { max(left, 0) })
}
