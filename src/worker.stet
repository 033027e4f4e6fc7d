// A worker has a core to itself, and advances many searches a slice at a time. The one that has had
// the fewest slices goes next, so an easy cart never waits for the hard ones to end.
//
// It only has memory for so many searches. Beyond that it sets calls aside, with their best replies
// still on the desk, and later searches them again from the start.
import tasks
import ./desk { Desk, Job, work_changed }
import ./protocol
import ./search { Search }

const slice_work = 30_000  // about a quarter of a millisecond
const max_searches = 256
const max_resumed = 192  // This leaves room for new calls, or each would set another aside.
const turn_growth = 4    // Each turn is this much longer than the last, so little work is repeated.
const memory_per_search = 32 << 20
const memory_per_worker = 128 << 20

// Work takes no time in a simulation, so tests provide a Pace that makes it take some, or panic.
pub port Pace {
  before_search() within forever -> go_on
  after_slice() within forever -> go_on
}

pub data FullSpeed {}

pub FullSpeed is Pace {
  fn before_search(self) -> Pace.before_search { :go_on }

  fn after_slice(self) -> Pace.after_slice { :go_on }
}

default Pace = FullSpeed {}

// A call that a worker has taken. `time_allowed` is how long it had left then. Its `due` is
// the job's, and is kept here because every call's is looked at between slices.
data Taken {
  job: Frozen<Job>,
  due: MonotonicTime,
  time_allowed: Duration,
  reported_discount: Int? = none,
}

type Running { call: Taken, search: Search, slices: Int = 0 }
  claim identical(@search.list, @call.job.list) and @search.cart == @call.job.cart

// It's searched again when there's room, or once every running search has had `turn` slices.
data SetAside { call: Taken, turn: Int }

type Load { running: List<Running> = [], set_aside: List<SetAside> = [] }

// Works until the desk closes. After a panic, the calls that it had are still answered when they're
// due, with what it last reported, or else with a refusal.
pub fn run(worker: Int) {
  while not Desk.is_closed() and tasks.may_wait() {
    tasks.isolated(() => work(worker)) catch tasks.StopReport(report) {
      Log.line("a worker lost its searches: {report}")
    }
  }
}

fn work(worker: Int) {
  // It never ends a call unless a search has just been found to be finished.
  claim before Desk.report(_, _, is_last) {
    if is_last { last Search.is_finished(_) returned true }
  }

  var load = Load {}
  while not Desk.is_closed() and tasks.yield_now() {
    now = Clock.monotonic()
    load.drop_overdue(now)
    if Desk.next_job(worker, load.is_empty()) is some(job) {
      load.start(Taken { due: job.ticket.due, time_allowed: job.ticket.due - now, job })
    } else if load.next_to_resume() is some(call) {
      load.start(call)
    }

    next = load.next_to_run() else {
      _ = work_changed.wait_until(forever, () => Desk.should_wake_worker())
      continue
    }

    time_allowed = load.running[next].call.time_allowed
    load.give_slice(next)

    // A short deadline can't wait for a whole rush of longer ones to catch up with it.
    if load.next_allowed_under(time_allowed / 2) is some(hurried) { load.give_slice(hurried) }
  }
}

fn Load.is_empty(self) -> Bool { @running.is_empty() and @set_aside.is_empty() }

// Such a call would hold its list until its next turn, which newer ones can put off for long.
fn Load.drop_overdue(edit self, now: MonotonicTime) {
  @running.retain(each => each.call.due > now)
  @set_aside.retain(each => each.call.due > now)
}

fn Load.start(edit self, take call: Taken) {
  if @running.size == max_searches { @make_room() }
  _ = Pace.before_search()
  @running.push(Running { search: Search.new(call.job.list, call.job.cart), call })
}

// Sets aside the call that has been searched longest, and can best afford to wait.
fn Load.make_room(edit self) {
  at = @running.find_max_by(each => each.call.time_allowed * each.slices) else return
  longest = @running.swap_remove(at)
  @set_aside.push(SetAside { turn: turn_growth * longest.slices, call: take longest.call })
}

// Makes room for the call that it returns, and passes over those that are no longer open.
fn Load.next_to_resume(edit self) -> Taken? {
  while @set_aside.find_min_by(each => (each.turn, each.call.due)) is some(at) {
    turn = @set_aside[at].turn
    is_full = @running.size >= max_resumed
    if is_full and @running.any(each => each.slices < turn) { break }
    call = @set_aside.swap_remove(at).call
    if not Desk.is_open(call.job.ticket) { continue }
    if is_full { @make_room() }
    return call
  }

  none
}

// The search with the lowest rank goes next.
fn Running.rank(self) -> (Int, MonotonicTime) { (@slices, @call.due) }

fn Load.next_to_run(self) -> Size? { @running.find_min_by(each => each.rank()) }

// The same, among the calls that were allowed less than that time.
fn Load.next_allowed_under(self, time: Duration) -> Size? {
  next = try @running.find_min_by(each => (each.call.time_allowed >= time, each.rank()))
  if @running[next].call.time_allowed < time { next } else { none }
}

fn Load.give_slice(edit self, at: Size) {
  memory = min(memory_per_search, memory_per_worker / @running.size)
  if not @running[at].run_slice(memory) { _ = @running.swap_remove(at) }
  _ = Pace.after_slice()
}

// Returns whether the search should go on. The reply is written here, and not when it's due, so
// that many calls with one deadline can all be answered at once.
fn Running.run_slice(edit self, memory: Size) -> Bool {
  // The receipt is one that a search of the job's own cart gave.
  claim before protocol.receipt_reply(job, _, receipt) {
    any Search.receipt(search) returned given { given == receipt and search.cart == job.cart }
  }

  @search.advance(slice_work, memory)
  @slices += 1
  is_finished = @search.is_finished()
  if not is_finished and @call.reported_discount is some(cents) and cents >= @search.discount {
    return Desk.is_open(@call.job.ticket)
  }

  @call.reported_discount = @search.discount
  reply = protocol.receipt_reply(@call.job.value, is_finished, @search.receipt())
  Desk.report(@call.job.ticket, Frozen.of(reply), is_finished)
}
