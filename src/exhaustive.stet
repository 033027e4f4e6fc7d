// A branch-and-bound search of every combination, which can stop at any point and carry on later.
//
// It goes depth first through the walk's steps. What the remaining steps can gain depends only on
// the unfinished goals, groups and overflow, so it remembers a ceiling for each such position that
// it has explored.
//
// Gains and ceilings count all that the promotions are worth, though some of that may not fit on
// their items. So it's told what each proposal lost, and allows for that wherever the loss recurs.
// Floors make losses too common for that, so the walk has it watch the contenders that they hold
// back. What those lose comes off the gain of the step that closes them, and what itemwise
// contenders lose comes off each item's.
part pooled_gains

import ./cart { max_items }
import ./contest { Contest, Entry, Loss, Lot, Places, Proposal, Slots, has, only }
import ./lineup { capped }
import ./overflow { Allowances, Bits, Overflow, max_open }
import ./slot_sets { SlotSets, passed_by }
import ./walk { Walk }
import ./walk/scoring { Goal }

const bytes_per_position = 96  // besides the numbers in its key

// How a goal stands on the current path. `short` goes below zero when an offer has more than
// enough. Only a pooled contender's goals count their `items`, and note the step of the latest.
data Progress {
  is_used: Bool = false,
  short: Int = 0,
  supply: Int,
  items: Int = 0,
  latest_step: Size = 0,
}

// The choice that the path takes at a step: a number of uses, or a set of slots. `ceiling` covers
// the choices that were tried before it, and is none if they were all dead ends. Every
// combination that begins with the path up to here loses at least `lost`.
data Frame { taken: u64, gain: Int, ceiling: Int?, lost: Int }

type Direction = down | up(ceiling: Int?) | finished

pub type Exhaustive {
  walk: Walk,
  progress: List<Progress>,
  caps: List<Cap>,  // by contender, and only used for the pooled ones
  places: Places,
  overflow: Overflow = Overflow(),
  before_closing: List<Overflow> = [],  // for each step of the path that closes a contender
  step_work: Int,
  path: List<Frame> = [],
  gained: Int = 0,
  direction: Direction = :down,
  ceilings: Map<List<Int>, Int?> = Map(),
  ceilings_size: Int = 0,
  position: List<Int> = [],  // kept here so that a lookup needn't allocate
}

// A loss only rules out what comes after its contenders' steps, so those of a likely one go first.
pub fn Exhaustive.new(contest: Contest, likely: Loss = Loss {}) -> Exhaustive {
  plan = Walk.new(contest, likely.contenders)
  Exhaustive {
    progress: plan.goals.map(goal => Progress { supply: goal.supply }),
    caps: plan.uses.map(use => Cap { max_cents: use.max_cents }),
    places: Places.new(contest),
    step_work: step_work(contest, plan),
    walk: plan,
  }
}

// Most of what a step looks at is finished or not yet begun, and is soon passed over.
fn step_work(contest: Contest, plan: Walk) -> Int {
  passed_over = plan.goals.size + plan.group_spans.size + plan.pooled.size + plan.ladders.size
  20
    + passed_over / 4
    + work_for_pools(contest, plan)
    + (plan.ladders.map(each => each.work()).max() else 0)
}

pub fn Exhaustive.is_finished(self) -> Bool { @direction is :finished }

// Returns the next combination that's worth more than `to_beat`, which must never go down. Returns
// none if it has finished or has used up `work`.
pub fn Exhaustive.next(
  edit self,
  contest: Contest,
  to_beat: Int,
  edit work: Int,
  memory: Size,
) -> Proposal? {
  if to_beat >= (@walk.steps.first()?.ceiling else 0) { @direction = :finished }
  if @ceilings_size > memory {
    @ceilings = Map()
    @ceilings_size = 0
  }

  while work > 0 {
    work -= @step_work + @overflow.work()
    match @direction {
      :finished => break
      :up(ceiling) => @back_up(contest, ceiling)
      :down => {
        ceiling = @ceiling(contest)
        if not (ceiling is some(most) and @gained + most - @lost() > to_beat) {
          @direction = :up(ceiling)
        } else if @path.size < @walk.steps.size {
          @go_down(contest, @first_choice(contest), none)
        } else {
          @direction = :up(ceiling)
          return Proposal { lots: @lots(), worth: @gained }
        }
      }
    }
  }

  none
}

// Takes in the loss of the proposal that `next` has just returned.
pub fn Exhaustive.learn(edit self, loss: Loss) {
  last_steps = loss.contenders.map(contender => @settled_at(contender))
  settled_at = last_steps.max() else return
  for edit frame in @path[settled_at..] { frame.lost = max(frame.lost, loss.cents) }
}

fn Exhaustive.lost(self) -> Int { @path.last()?.lost else 0 }

// Whether the next step is an item that follows another of its row.
fn Exhaustive.is_within_row(self) -> Bool { @walk.steps[@path.size].choice is :item(_, false) }

// The most that the remaining steps can gain, or none if some goal is out of reach.
fn Exhaustive.ceiling(edit self, contest: Contest) -> Int? {
  step = @walk.steps.get(@path.size)
  var ceiling = step?.ceiling else 0
  for index in 0..(step?.goals_begun else @progress.size) {
    goal = @walk.goals[index]
    progress = @progress[index]
    if not progress.is_used { continue }
    if progress.short - goal.spare > progress.supply { return none }
    ceiling += earned(goal, progress.short - progress.supply) - earned(goal, progress.short)
  }

  if step is none { return ceiling }
  if @has_passed_a_goal_by() { return none }
  for each in @walk.ladders {
    if each.rungs[0].step < @path.size < each.end {
      ceiling += try each.ceiling(@path.size, goal => @progress[goal].short, @overflow)
    }
  }

  prospect = try @prospect(contest)
  ceiling += prospect.gain
  @describe_position(prospect.omits_lone)
  known = @ceilings.get(@position) else return ceiling
  min(ceiling, (try known) + prospect.omitted_gain)
}

// Whether a goal needs more of the current row's items, which can no longer go to it.
fn Exhaustive.has_passed_a_goal_by(self) -> Bool {
  :item(row, false) = @walk.steps[@path.size].choice else return false
  passed = passed_by(@path[@path.size - 1].taken)
  for slot, effect in @walk.effects[row] {
    if not has(passed, slot) { break }
    progress = @progress[effect.goal]
    later = progress.supply - (@walk.row_ends[row] - @path.size) * effect.progress
    if progress.is_used and progress.short - @walk.goals[effect.goal].spare > later { return true }
  }

  false
}

// An offer's cents off, when it's `short` of its target.
fn earned(goal: Goal, short: Int) -> Int {
  if goal.is_bundle { 0 } else { min(goal.cents_off, goal.target - short) }
}

// Writes down all that the remaining choices and their gains depend on, apart from any lone goals
// that it omits.
fn Exhaustive.describe_position(edit self, omits_lone: Bool) {
  step = @walk.steps[@path.size]
  @position.clear()
  if @is_within_row() {
    @position.push(@path.size)
    @position.push(Int.wrap(@path[@path.size - 1].taken))
  } else {
    // This marks a position that has its lone goals, so it's never taken for one that omits them.
    if not omits_lone { @position.push(-1) }
    @position.push(@path.size)
  }

  for index in 0..step.goals_begun {
    goal = @walk.goals[index]
    if goal.last_step < @path.size or (omits_lone and goal.kind is :lone) { continue }
    if @wants_items(index) {
      @position.push(max(@progress[index].short, 0))
      if goal.kind.is_pooled() { @describe_pool(goal.contender, index) }
    } else {
      @position.push(-1)
    }
  }

  for group, span in @walk.group_spans {
    if span.first < @path.size <= span.last { @position.push(@places.left[group]) }
  }

  if @overflow.open != 0 { @overflow.describe(edit @position) }
}

fn Exhaustive.wants_items(self, goal: Size) -> Bool {
  progress = @progress[goal]
  if @walk.goals[goal].is_bundle { return progress.short > 0 }
  progress.is_used and progress.items != @walk.goals[goal].max_items
}

// ## Choices

fn Exhaustive.first_choice(self, contest: Contest) -> u64 {
  match @walk.steps[@path.size].choice {
    :uses(contender) => {
      if @walk.uses[contender].kind is :rung(index) {
        return @next_sets(index, none) else panic("some number of sets is best")
      }

      if not @places.has_one_for(contest.contenders[contender]) { return 0 }
      first = @walk.uses[contender].first_goal
      goals = @walk.goals[first..first + contest.contenders[contender].needs.size]
      if not goals[0].is_bundle { return 1 }
      u64(
        goals.map(goal => capped(goal.supply, goal.max_items) / goal.target).min()
          else panic("a bundle has parts")
      )
    }
    :item(row, true) => @slot_sets(contest, row).first()
    :item(row, false) => @slot_sets(contest, row).first_from(@path[@path.size - 1].taken)
  }
}

fn Exhaustive.choice_after(self, contest: Contest, taken: u64) -> u64? {
  match @walk.steps[@path.size].choice {
    :uses(contender) => {
      if @walk.uses[contender].kind is :rung(index) { return @next_sets(index, Int(taken)) }

      // An offer that applies without any contested item is never worth leaving out, unless it
      // takes up a place.
      goal = @walk.goals[@walk.uses[contender].first_goal]
      is_certain = not goal.is_bundle
        and goal.head_start >= goal.target - goal.spare
        and contest.contenders[contender].groups.is_empty()
      if taken == 0 or is_certain { none } else { taken - 1 }
    }
    :item(row, _) => @slot_sets(contest, row).after(taken)
  }
}

fn Exhaustive.next_sets(self, index: Size, previous: Int?) -> u64? {
  u64(try @walk.ladders[index].next_sets(@path.size, goal => @progress[goal].short, previous))
}

fn Exhaustive.slot_sets(self, contest: Contest, row: Size) -> SlotSets {
  var wanted: Slots = 0, optional: Slots = 0
  for slot, effect in @walk.effects[row] {
    if @wants_items(effect.goal) { wanted |= only(slot) }
    goal = @walk.goals[effect.goal]
    if goal.is_bundle or goal.max_items is not none { optional |= only(slot) }
  }

  SlotSets { row: contest.rows[row], wanted, optional }
}

// ## Moving along the path

fn Exhaustive.go_down(edit self, contest: Contest, taken: u64, ceiling: Int?) {
  var gain = match @walk.steps[@path.size].choice {
    :uses(contender) => @set_uses(contest, contender, Int(taken))
    :item(row, _) => @count_items(contest, row, taken, 1)
  }

  closing = @walk.steps[@path.size].closing
  if closing != 0 {
    @before_closing.push(@overflow)
    gain -= @overflow.close(closing)
  }

  @gained += gain
  @path.push(Frame { taken, gain, ceiling, lost: @lost() })
  @direction = :down
}

// Undoes the last choice, below which at most `below` could be gained, and tries the next.
fn Exhaustive.back_up(edit self, contest: Contest, below: Int?) {
  frame = @path.pop() else {
    @direction = :finished
    return
  }

  if @walk.steps[@path.size].closing != 0 {
    @overflow = @before_closing.pop() else panic("it was saved on the way down")
  }

  // Nothing looks at a contender's goals until its uses are set again, so those need no undoing.
  @gained -= frame.gain
  match @walk.steps[@path.size].choice {
    :uses(contender) => if frame.taken > 0 {
      @places.vacate(contest.contenders[contender])
      @overflow.cancel(@walk.goals[@walk.uses[contender].first_goal].bit)
    }
    :item(row, _) => _ = @count_items(contest, row, frame.taken, -1)
  }

  ceiling = higher(frame.ceiling, below.map(most => frame.gain + most))
  if @choice_after(contest, frame.taken) is some(next) { return @go_down(contest, next, ceiling) }

  prospect = @prospect(contest) else panic("the path only goes where its goals are in reach")
  @describe_position(prospect.omits_lone)
  known_before = @ceilings.size
  @ceilings[@position] = ceiling.map(most => most - prospect.omitted_gain)
  if @ceilings.size > known_before { @ceilings_size += bytes_per_position + 8 * @position.size }
  @direction = :up(ceiling)
}

fn higher(a: Int?, b: Int?) -> Int? { max(a else return b, b else return a) }

// Returns the gain.
fn Exhaustive.set_uses(edit self, contest: Contest, contender: Size, uses: Int) -> Int {
  if uses > 0 { @places.occupy(contest.contenders[contender]) }
  use = @walk.uses[contender]
  for index in use.first_goal..use.first_goal + contest.contenders[contender].needs.size {
    @progress[index].is_used = uses > 0
    @progress[index].short = uses * @walk.goals[index].target - @walk.goals[index].head_start
  }

  goal = @walk.goals[use.first_goal]
  gain = if use.kind.is_pooled() {
    @caps[contender].uncapped = 0
    @caps[contender].add(uses * (use.head_gain - use.charge))
  } else {
    uses * (min(goal.cents_off, goal.head_start) - use.charge)
  }

  if goal.bit != 0 and uses > 0 { @overflow.begin(goal.bit, gain) }
  gain
}

// Counts an item toward the slots and returns the gain, or with a `count` of -1, undoes that.
fn Exhaustive.count_items(edit self, contest: Contest, row: Size, slots: Slots, count: Int) -> Int {
  var gain = 0, room: Int = contest.rows[row].unit_room
  var watched: Bits = 0, allowances: Allowances = [0; max_open]
  for slot, effect in @walk.effects[row] {
    edit progress = @progress[effect.goal]
    progress.supply -= count * effect.progress
    if not has(slots, slot) { continue }

    goal = @walk.goals[effect.goal]
    before = progress.short
    progress.short -= count * effect.progress
    own_gain = if goal.kind.is_pooled() {
      progress.items += count
      progress.latest_step = @path.size
      @caps[goal.contender].add(count * effect.gain)
    } else {
      count * effect.gain + earned(goal, progress.short) - earned(goal, before)
    }

    gain += own_gain
    if goal.is_itemwise { room -= effect.most_off }
    if goal.bit != 0 {
      watched |= goal.bit
      allowances[goal.bit.trailing_zeros()] = effect.most_off
      @overflow.add(goal.bit, own_gain)
    }
  }

  if watched != 0 {
    @overflow.add_items(watched, allowances, max(room, 0), count)
  }

  gain + count * min(room, 0)
}

// The combination at the end of the path. A row's items that took the same slots are adjacent.
fn Exhaustive.lots(self) -> List<Lot> {
  var lots = List<Lot>()
  for index, frame in @path {
    :item(row, is_first) = @walk.steps[index].choice else continue
    if not is_first and lots[lots.size - 1].slots == frame.taken {
      lots[lots.size - 1].quantity += 1
    } else {
      lots.push(Lot { row, quantity: 1, slots: frame.taken })
    }
  }

  lots
}
