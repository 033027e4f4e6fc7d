// Runs the built server on real sockets, with many clients at once.
import exec
import io
import json
import net
import settings

const call =
  `{"id":"a","deadline_ms":30000,"cart":{"lines":[{"sku":"tea","quantity":3,"unit_cents":300}]}}`

fn main() {
  program = Env.get("PROGRAM") else panic("PROGRAM isn't set")
  port = settings.port("PORT") else panic("PORT isn't set")
  io.save("list.json", `{"version":"empty","promotions":[]}`)
  command = exec.any_program(program, ["--listen", "127.0.0.1:{port}", "--promotions", "list.json"])
  :started(server) = exec.start(command, exec.Start { output: :pipe, error: :inherit })
    else panic("the server didn't start")
  if Exec.stream(server, :output)?.next() is none { panic("the server didn't start") }

  var clients = List<net.Conn>()
  for _ in 0..100 { clients.push(net.connect("127.0.0.1", port)) }
  for client in clients { client.add("{call}\n".bytes) }
  for client in clients {
    reply = json.parse(client.next() else panic("no reply"))
    if reply.at("receipt").at("total_cents").int() != 900 { panic("wrong total") }
  }

  if exec.stop(server, :term, 10s) is not :exited(0) { panic("the server didn't stop cleanly") }
}
