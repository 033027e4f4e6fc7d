// How the exhaustive search keeps count of pooled contenders' gains, and finds their ceilings.
part of exhaustive

// `uncapped` is what a contender would have gained on the current path, if it had no cap.
data Cap { max_cents: Int?, uncapped: Int = 0 }

// How much of a further gain the cap allows.
fn Cap.allows(self, gain: Int) -> Int {
  capped(@uncapped + gain, @max_cents) - capped(@uncapped, @max_cents)
}

// Returns how much of the gain was allowed.
fn Cap.add(edit self, gain: Int) -> Int {
  allowed = @allows(gain)
  @uncapped += gain
  allowed
}

// What pooled contenders add to the work of each step. One that's sure of all its items adds none.
fn work_for_pools(contest: Contest, walk: Walk) -> Int {
  walk.pooled.sum(index => {
    if walk.goals[walk.uses[index].first_goal].supply == 0 { return 0 }
    contest.contenders[index].needs.sum(need => 1 + need.entries.size / 4)
  })
}

// A lone contender can always have the best items that are left, whatever the others do. So what
// it can gain is known exactly, and positions that differ only in it can share a ceiling for the
// rest. That's not so within a row, where one item's choice narrows the next one's, or while one is
// torn.
fn is_undescribed(goal: Goal, step: Step, is_torn: Bool) -> Bool {
  goal.kind is :lone and not is_torn and step.choice is not :item(_, false)
}

// The most that the pooled contenders in use can still gain, and how much of that is for goals
// that the position leaves out. Floors can leave an offer torn between the items that gain most and
// dearer ones that meet its minimum, and then its gain may be out of reach. So it may for a
// percentage whose best items may not have room for it.
data Prospect { gain: Int = 0, undescribed: Int = 0, is_torn: Bool = false }

// Returns none if one of them can't meet its terms.
fn Exhaustive.pooled_prospect(self, contest: Contest) -> Prospect? {
  step = @walk.steps[@path.size]
  var prospect = Prospect {}
  for contender in @walk.pooled {
    goal = @walk.uses[contender].first_goal
    if goal >= step.goals_begun { break }
    if @walk.uses[contender].last_step < @path.size { continue }
    own = try @pooled_ceiling(contest, contender)
    prospect.gain += own.gain
    if is_undescribed(@walk.goals[goal], step, false) {
      prospect.undescribed += own.gain
      if own.is_torn { prospect.is_torn = true }
    }
  }

  if prospect.is_torn { prospect.undescribed = 0 }
  prospect
}

// What a pooled contender would gain from the best items that are left, or none if even the
// dearest wouldn't meet its terms.
fn Exhaustive.pooled_ceiling(self, contest: Contest, contender: Size) -> Prospect? {
  is_within_row = @walk.steps[@path.size].choice is :item(_, false)
  passed = if is_within_row { passed_by(@path[@path.size - 1].taken) } else { 0 }
  var gain = 0, is_torn = false
  for index, need in contest.contenders[contender].needs {
    goal = @walk.uses[contender].first_goal + index
    progress = @progress[goal]
    if not progress.is_used or progress.supply == 0 { continue }
    count = if @walk.goals[goal].is_bundle {
      progress.short
    } else {
      (need.max_items else max_items) - progress.items
    }

    var haul = @haul(contest, need.entries, count, passed)
    if haul.progress < progress.short { return none }
    if need.by_gain is some(entries) {
      sure = @caps[contender].allows(haul.gain)
      haul = @haul(contest, entries, count, passed)
      is_torn = haul.progress < progress.short and @caps[contender].allows(haul.gain) > sure
    }

    if haul.is_crowded and @walk.goals[goal].is_itemwise { is_torn = true }
    gain += haul.gain
  }

  Prospect { gain: @caps[contender].allows(gain), is_torn }
}

// What some items would add to a goal.
data Haul { progress: Int = 0, gain: Int = 0, is_crowded: Bool = false }

// What a need would get from the first `count` of these items that are still to come. The rest of
// the current row can't go to the `passed` slots.
fn Exhaustive.haul(self, contest: Contest, entries: [Entry], count: Int, passed: Slots) -> Haul {
  var haul = Haul {}, left = count
  for entry in entries {
    if left == 0 { break }
    quantity = contest.rows[entry.row].quantity
    ahead = min(quantity, @walk.row_ends[entry.row] - @path.size)
    if ahead <= 0 or (ahead < quantity and has(passed, entry.slot)) { continue }
    taken = min(left, ahead)
    effect = @walk.effects[entry.row][entry.slot]
    haul.progress += taken * effect.progress
    haul.gain += taken * effect.gain
    if @walk.is_crowded[entry.row] { haul.is_crowded = true }
    left -= taken
  }

  haul
}

// Adds to the position what a pooled contender's goal has left.
fn Exhaustive.describe_pool(edit self, contender: Size, goal: Size) {
  is_bundle = @walk.goals[goal].is_bundle
  if not is_bundle and @walk.goals[goal].max_items is not none {
    @position.push(@progress[goal].items)
  }

  max_cents = @caps[contender].max_cents else return
  left = max_cents - @caps[contender].uncapped

  // A bundle's cheap items have gains below zero, so it matters how far over its cap it is.
  @position.push(if is_bundle { left } else { max(left, 0) })
}

// The step of a whole path after which a contender's items can't change.
fn Exhaustive.settled_at(self, contender: Size) -> Size {
  use = @walk.uses[contender]
  goal = @walk.goals[use.first_goal]
  progress = @progress[use.first_goal]
  if not goal.is_bundle and progress.items == goal.max_items {
    progress.latest_step
  } else {
    use.last_step
  }
}
