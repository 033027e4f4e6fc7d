// A worker has a core to itself, and advances many searches a slice at a time. The one that has had
// the fewest slices goes next, so an easy cart never waits for the hard ones to end.
import tasks
import ./desk { Desk, Job, work_changed }
import ./protocol
import ./search { Search }

const slice_work = 30_000  // about a quarter of a millisecond
const max_searches = 256
const memory_per_search = 32 << 20
const memory_per_worker = 128 << 20

// Work takes no time in a simulation, so tests provide a Pace that makes it take some, or panic.
pub port Pace {
  before_search() within forever -> go_on
  after_slice() within forever -> go_on
}

pub data FullSpeed {}

pub FullSpeed is Pace {
  fn before_search(self) -> Pace.before_search { :go_on }

  fn after_slice(self) -> Pace.after_slice { :go_on }
}

default Pace = FullSpeed {}

type Running { job: Frozen<Job>, search: Search, slices: Int = 0, reported_discount: Int? = none }
  claim identical(@search.list, @job.list) and @search.cart == @job.cart

// Works until the desk closes. After a panic, the calls that it had are still answered when they're
// due, with what it last reported, or else with a refusal.
pub fn run(worker: Int) {
  while not Desk.is_closed() and tasks.may_wait() {
    tasks.isolated(() => work(worker)) catch tasks.StopReport(report) {
      Log.line("a worker lost its searches: {report}")
    }
  }
}

fn work(worker: Int) {
  // It never ends a call unless a search has just been found to be finished.
  claim before Desk.report(_, _, is_last) {
    if is_last { last Search.is_finished(_) returned true }
  }

  var running = List<Running>()
  while not Desk.is_closed() and tasks.yield_now() {
    drop_overdue(edit running)
    if Desk.next_job(worker, running.is_empty()) is some(job) {
      if running.size == max_searches { end_longest(edit running) }
      _ = Pace.before_search()
      running.push(Running { search: Search.new(job.list, job.cart), job })
    }

    next = running.find_min_by(each => (each.slices, each.job.ticket.due)) else {
      _ = work_changed.wait_until(forever, () => Desk.should_wake_worker())
      continue
    }

    memory = min(memory_per_search, memory_per_worker / running.size)
    if not running[next].run_slice(memory) { _ = running.swap_remove(next) }
    _ = Pace.after_slice()
  }
}

// Such a search would hold its list until its next turn, which newer ones can put off for long.
fn drop_overdue(edit running: List<Running>) {
  now = Clock.monotonic()
  while running.find_where(each => each.job.ticket.due <= now) is some(at) {
    _ = running.swap_remove(at)
  }
}

// Makes room by answering the call that has been searched the longest, which has the least to gain.
fn end_longest(edit running: List<Running>) {
  longest = running.find_max_by(each => each.slices) else return
  _ = Desk.report(running.swap_remove(longest).job.ticket, none, true)
}

// Returns whether the search should go on. The reply is written here, and not when it's due, so
// that many calls with one deadline can all be answered at once.
fn Running.run_slice(edit self, memory: Size) -> Bool {
  // The receipt is one that a search of the job's own cart gave.
  claim before protocol.receipt_reply(job, _, receipt) {
    any Search.receipt(search) returned given { given == receipt and search.cart == job.cart }
  }

  @search.advance(slice_work, memory)
  @slices += 1
  is_finished = @search.is_finished()
  if not is_finished and @reported_discount == @search.discount {
    return Desk.report(@job.ticket, none, false)
  }

  @reported_discount = @search.discount
  reply = protocol.receipt_reply(@job.value, is_finished, @search.receipt())
  Desk.report(@job.ticket, Frozen.of(reply), is_finished)
}
