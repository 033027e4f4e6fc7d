// How the exhaustive search keeps count of pooled contenders' gains, and finds their ceilings.
part of exhaustive

// `uncapped` is what a contender would have gained on the current path, if it had no cap.
data Cap { max_cents: Int?, uncapped: Int = 0 }

// How much of a further gain the cap allows.
fn Cap.allows(self, gain: Int) -> Int {
  capped(@uncapped + gain, @max_cents) - capped(@uncapped, @max_cents)
}

// Returns how much of the gain was allowed.
fn Cap.add(edit self, gain: Int) -> Int {
  allowed = @allows(gain)
  @uncapped += gain
  allowed
}

// What pooled contenders add to the work of each step. One that's sure of all its items adds none.
fn work_for_pools(contest: Contest, walk: Walk) -> Int {
  walk.pooled.sum(index => {
    if walk.goals[walk.uses[index].first_goal].supply == 0 { return 0 }
    contest.contenders[index].needs.sum(need => 1 + need.entries.size / 4)
  })
}

// The most that the pooled contenders in use can still gain.
//
// A lone contender's term is what it will really gain. So a position can omit the lone goals, and
// remember a ceiling for everything else, which then serves however those goals stand. But it has
// to describe them within a row, where one item's choice narrows the next one's, and whenever one
// of their terms isn't exact.
data Prospect { gain: Int, omits_lone: Bool, omitted_gain: Int }

// Returns none if one of them can't meet its terms.
fn Exhaustive.prospect(self, contest: Contest) -> Prospect? {
  var gain = 0, lone_gain = 0, omits_lone = not @is_within_row()
  for contender in @walk.pooled {
    use = @walk.uses[contender]
    if use.step >= @path.size { break }
    if use.last_step < @path.size { continue }
    own = try @outlook(contest, contender)
    gain += own.gain
    if use.kind is :lone {
      lone_gain += own.gain
      if not own.is_exact() { omits_lone = false }
    }
  }

  Prospect { gain, omits_lone, omitted_gain: if omits_lone { lone_gain } else { 0 } }
}

// A pooled contender's term, and the two ways in which it can be too high even for a lone one.
data Outlook {
  gain: Int,
  // The items that gain most don't meet its minimum, so it will have to take some dearer ones.
  misses_minimum: Bool,
  // It's an itemwise percentage, and its best items may not have room for it beside the others.
  may_lack_room: Bool,
}

fn Outlook.is_exact(self) -> Bool { not @misses_minimum and not @may_lack_room }

// What a pooled contender would gain from the best items that are left, or none if even the
// dearest wouldn't meet its terms.
fn Exhaustive.outlook(self, contest: Contest, contender: Size) -> Outlook? {
  passed = if @is_within_row() { passed_by(@path[@path.size - 1].taken) } else { 0 }
  cap = @caps[contender]
  var gain = 0, misses_minimum = false, may_lack_room = false
  for index, need in contest.contenders[contender].needs {
    goal = @walk.uses[contender].first_goal + index
    progress = @progress[goal]
    if not progress.is_used or progress.supply == 0 { continue }
    count = if @walk.goals[goal].is_bundle {
      progress.short
    } else {
      (need.max_items else max_items) - progress.items
    }

    dearest = @haul(contest, need.entries, count, passed)
    if dearest.progress < progress.short { return none }
    best = if need.by_gain is some(entries) {
      @haul(contest, entries, count, passed)
    } else {
      dearest
    }

    gain += best.gain

    // Missing the minimum costs nothing if the dearest items gain as much.
    if best.progress < progress.short and cap.allows(best.gain) > cap.allows(dearest.gain) {
      misses_minimum = true
    }

    if best.is_crowded and @walk.goals[goal].is_itemwise { may_lack_room = true }
  }

  Outlook { gain: cap.allows(gain), misses_minimum, may_lack_room }
}

// What some items would add to a goal.
data Haul { progress: Int = 0, gain: Int = 0, is_crowded: Bool = false }

// What a need would get from the first `count` of these items that are still to come. The rest of
// the current row can't go to the `passed` slots.
fn Exhaustive.haul(self, contest: Contest, entries: [Entry], count: Int, passed: Slots) -> Haul {
  var haul = Haul {}, left = count
  for entry in entries {
    if left == 0 { break }
    quantity = contest.rows[entry.row].quantity
    ahead = min(quantity, @walk.row_ends[entry.row] - @path.size)
    if ahead <= 0 or (ahead < quantity and has(passed, entry.slot)) { continue }
    taken = min(left, ahead)
    effect = @walk.effects[entry.row][entry.slot]
    haul.progress += taken * effect.progress
    haul.gain += taken * effect.gain
    if @walk.is_crowded[entry.row] { haul.is_crowded = true }
    left -= taken
  }

  haul
}

// Adds to the position what a pooled contender's goal has left.
fn Exhaustive.describe_pool(edit self, contender: Size, goal: Size) {
  is_bundle = @walk.goals[goal].is_bundle
  if not is_bundle and @walk.goals[goal].max_items is not none {
    @position.push(@progress[goal].items)
  }

  max_cents = @caps[contender].max_cents else return
  left = max_cents - @caps[contender].uncapped

  // A bundle's cheap items have gains below zero, so it matters how far over its cap it is.
  @position.push(if is_bundle { left } else { max(left, 0) })
}

// The step of a whole path after which a contender's items can't change.
fn Exhaustive.settled_at(self, contender: Size) -> Size {
  use = @walk.uses[contender]
  goal = @walk.goals[use.first_goal]
  progress = @progress[use.first_goal]
  if not goal.is_bundle and progress.items == goal.max_items {
    progress.latest_step
  } else {
    use.last_step
  }
}
