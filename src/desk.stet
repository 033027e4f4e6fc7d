// The calls in progress, which connections and workers share. A worker leaves its best reply so far
// here, so a connection can always answer on time without waiting for one.
//
// A panic in these methods would end the process, so they only move pointers about.
must only panic explicitly

import sorted { SortedMap }
import tasks
import ./cart { Cart, Name }
import ./promotions { PromotionList }

pub const max_calls_per_client = 4096

pub const work_changed = tasks.Notify.new()
pub const closing = tasks.Notify.new()
const reply_ready = tasks.Notify.new()

pub type ClientId = distinct Int

// When a call has to be answered, and its number among its connection's calls.
pub data Ticket { due: MonotonicTime, client: ClientId, number: Int }

Ticket is Ordered

// A job holds the list that was in effect when its call was read, and is priced under no other.
pub data Job { ticket: Ticket, id: Name, list: Frozen<PromotionList>, cart: Cart }

// The best reply to a call so far, or its job if no worker has reported on it.
pub type Answer = reply(Frozen<Text>) | unpriced(Frozen<Job>)

data Calls { open: SortedMap<Ticket, Answer> = SortedMap.new(), ended: List<Answer> = [] }

pub locked port Desk = Board {
  join,
  leave,
  submit,
  next_due,
  has_ended_calls,
  collect,
  next_job,
  should_wake_worker,
  is_open,
  report,
  close,
  is_closed,
}

pub type Board {
  last_client: Int = 0,
  clients: Map<ClientId, Calls> = Map(),
  unstarted: SortedMap<Ticket, Frozen<Job>> = SortedMap.new(),
  idle_workers: Set<Int> = Set(),
  closed: Bool = false,
}

pub fn Board.new() -> Board { Board {} }

// ## For connections

// It's woken when one of the client's calls ends before it's due.
pub fn replies_for(client: ClientId) -> tasks.Notify { reply_ready.derive(Int(client)) }

pub fn Board.join(edit self) -> ClientId {
  @last_client += 1
  @clients[ClientId(@last_client)] = Calls {}
  ClientId(@last_client)
}

pub fn Board.leave(edit self, client: ClientId) {
  calls = @clients.swap_remove(client) else return
  for ticket in calls.open.keys() { _ = @unstarted.remove(ticket) }
}

// Returns false if the client has too many calls in progress.
pub fn Board.submit(edit self, take job: Frozen<Job>) -> Bool {
  ticket = job.ticket
  edit calls = @clients.get(ticket.client) else return false
  if calls.open.size >= max_calls_per_client - calls.ended.size { return false }
  _ = calls.open.put(ticket, :unpriced(job))
  _ = @unstarted.put(ticket, job)
  work_changed.wake_all()
  true
}

pub fn Board.next_due(self, client: ClientId) -> MonotonicTime? {
  (try (try @clients.get(client)).open.first()).key.due
}

pub fn Board.has_ended_calls(self, client: ClientId) -> Bool {
  @clients.get(client) is some(calls) and not calls.ended.is_empty()
}

// Removes the client's calls that have ended or are due by `time`, and returns their answers.
pub fn Board.collect(edit self, client: ClientId, time: MonotonicTime) -> List<Answer> {
  edit calls = @clients.get(client) else return []
  var answers = replace(edit calls.ended, [])
  while calls.open.first() is some(first) and first.key.due <= time {
    call = calls.open.pop_first() else break
    _ = @unstarted.remove(call.key)
    answers.push(call.value)
  }

  answers
}

// ## For workers

// Hands out the job that's due soonest. A search stays with its worker, so a busy worker gets none
// while another is idle.
pub fn Board.next_job(edit self, worker: Int, is_idle: Bool) -> Frozen<Job>? {
  _ = @idle_workers.swap_remove(worker)
  if not is_idle and not @idle_workers.is_empty() { return none }
  job = @unstarted.pop_first()?.value
  if is_idle and job is none { @idle_workers.add(worker) }
  job
}

pub fn Board.should_wake_worker(self) -> Bool { @closed or not @unstarted.is_empty() }

// Whether a call is still waiting for its reply, and so worth searching.
pub fn Board.is_open(self, ticket: Ticket) -> Bool {
  @clients.get(ticket.client) is some(calls) and calls.open.has(ticket)
}

// Records a job's better reply, and ends the call if `is_last`. Returns whether it's still open.
pub fn Board.report(edit self, ticket: Ticket, take reply: Frozen<Text>, is_last: Bool) -> Bool {
  edit calls = @clients.get(ticket.client) else return false
  edit answer = calls.open.get(ticket) else return false
  answer = :reply(reply)
  if not is_last { return true }

  calls.ended.push(calls.open.remove(ticket) else panic("the call was just found"))
  replies_for(ticket.client).wake_all()
  false
}

// Tells the other cores to stop.
pub fn Board.close(edit self) {
  @closed = true
  work_changed.wake_all()
  closing.wake_all()
}

pub fn Board.is_closed(self) -> Bool { @closed }
