import ./samples { cart_of, list_of }

fn job_for(client: ClientId, number: Int, due: MonotonicTime) -> Frozen<Job> {
  ticket = Ticket { due, client, number }
  Frozen.of(Job { ticket, id: "call-{number}", list: Frozen.of(list_of([])), cart: cart_of([]) })
}

fn texts(answers: [Answer]) -> List<Text> {
  answers.map(answer => match answer {
    :reply(text) => text.value
    :unpriced(job) => "unpriced {job.id}"
  })
}

test "a call is answered once, when it ends or is due, with the latest reply" {
  var board = Board.new()
  now = Clock.monotonic()
  client = board.join()
  jobs = List.filled_by(3, number => job_for(client, number, now + 1s * (number + 1)))
  for job in jobs { expect board.submit(job) }

  expect board.report(jobs[1].ticket, Frozen.of(Text("good")), false)
  expect board.report(jobs[1].ticket, Frozen.of(Text("better")), false)
  expect board.is_open(jobs[1].ticket)
  expect not board.report(jobs[2].ticket, Frozen.of(Text("best")), true)
  expect texts(board.collect(client, now)) == ["best"]
  expect board.next_due(client) == now + 1s
  expect texts(board.collect(client, now + 2s)) == ["unpriced call-0", "better"]

  expect not jobs.any(job => board.is_open(job.ticket))
  expect not board.report(jobs[1].ticket, Frozen.of(Text("late")), true)
  expect board.collect(client, now + 1h).is_empty()
}

test "a job that a worker took and never reported on is still answered when it's due" {
  var board = Board.new()
  now = Clock.monotonic()
  client = board.join()
  expect board.submit(job_for(client, 0, now + 1s))
  expect board.next_job(1, is_idle: true)?.id == "call-0"
  expect board.next_due(client) == now + 1s
  expect texts(board.collect(client, now + 1s)) == ["unpriced call-0"]
  expect board.collect(client, now + 1h).is_empty()
}

test "the job that's due soonest goes first, to an idle worker if there is one" {
  var board = Board.new()
  now = Clock.monotonic()
  client = board.join()
  expect board.next_job(1, is_idle: true) is none
  expect board.submit(job_for(client, 0, now + 2s)) and board.submit(job_for(client, 1, now + 1s))
  expect board.next_job(2, is_idle: false) is none
  expect board.next_job(1, is_idle: true)?.id == "call-1"
  expect board.next_job(2, is_idle: false)?.id == "call-0"
}

test "a client's quota is its own, and its calls go when it leaves" {
  var board = Board.new()
  now = Clock.monotonic()
  (greedy, other) = (board.join(), board.join())
  for number in 0..4096 { expect board.submit(job_for(greedy, number, now)) }

  expect not board.submit(job_for(greedy, 4096, now))
  expect board.submit(job_for(other, 7, now + 1s))
  started = board.next_job(1, is_idle: true) else panic("there are jobs")
  board.leave(greedy)
  expect not board.is_open(started.ticket)
  expect not board.report(started.ticket, Frozen.of(Text("late")), false)
  expect board.next_job(1, is_idle: true)?.id == "call-7"
}
