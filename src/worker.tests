import ./desk { Answer, Board, Ticket }
import ./samples { hard_case, list_of, subtotal }

test "a search that begins again doesn't replace a better reply" with Desk = Board.new() {
  (cart, promotions) = hard_case()
  client = Desk.join()
  due = Clock.monotonic() + 1s
  job = Frozen.of(Job {
    ticket: Ticket { due, client, number: 1 },
    id: "a",
    list: Frozen.of(list_of(promotions)),
    cart,
  })

  expect Desk.submit(job) and Desk.report(job.ticket, Frozen.of(Text("the best")), false)

  var load = Load {}
  load.start(Taken { job, due, time_allowed: 1s, reported_discount: subtotal(cart) })
  load.make_room()
  load.start(load.next_to_resume() else panic("there's room for it"))
  next = load.next_to_run() else panic("it was resumed")
  expect load.running[next].call.time_allowed == 1s
  load.give_slice(next)
  expect Desk.collect(client, due) is [:reply(text)] and text.value == "the best"
}
