// These tests run the real main on a simulated network and clock.
import json
import server/scenarios {
  checkpoint, reload_config, run_command, send_sigterm, wait, write_bytes, write_file,
}

with scenarios

const arguments = ["--listen", "127.0.0.1:8090", "--promotions", "list.json"]
const half_off_tea = tea_list("half", 50)

fn tea_list(version: Str, percent: Int) -> Text {
  sale =
    "\{\"id\":\"sale\",\"kind\":\"threshold\",\"min_cents\":600,\"off\":\{\"percent\":{percent}}}"
  "\{\"version\":\"{version}\",\"promotions\":[{sale}]}"
}

fn with_server(scenario: fn()) {
  scenarios.run(main, settings: arguments, files: [("list.json", half_off_tea)], scenario)
}

// Sends text on the named connection, which stays open, and returns what arrives within a second.
fn send(connection: Str, text: Str) -> Text {
  write_bytes(connection, text, 1s).bytes().utf8_lossy()
}

// A call for some tea at $3.
fn tea_call(id: Str, quantity: Int) -> Text {
  line = "\{\"sku\":\"tea\",\"quantity\":{quantity},\"unit_cents\":300}"
  "\{\"id\":\"{id}\",\"deadline_ms\":500,\"cart\":\{\"lines\":[{line}]}}\n"
}

fn total_of(reply: Str) -> Int { json.parse(reply).at("receipt").at("total_cents").int() }

fn list_of(reply: Str) -> Text { json.parse(reply).at("receipt").at("list").text() }

test "a cart gets the promotions that it has earned" {
  with_server(() => {
    expect total_of(send("till", tea_call("a", 1))) == 300
    expect total_of(send("till", tea_call("b", 4))) == 600
  })
}

test "a new list takes effect, and a bad one leaves the last in place" {
  with_server(() => {
    expect list_of(send("till", tea_call("a", 1))) == "half"
    write_file("list.json", tea_list("tenth", 10))
    wait(3s)
    expect list_of(send("till", tea_call("b", 1))) == "tenth"

    since = checkpoint()
    reload_config([("list.json", tea_list("too-much", 101))])
    expect list_of(send("till", tea_call("c", 1))) == "tenth"
    expect since.was_logged("must be 1 to 100")
  })
}

test "the server doesn't start with a bad list" {
  list = `{"version":"v","promotions":[{"id":"a","excludes":["b"],"kind":"threshold","min_cents":0,"off":{"cents":1}}]}`
  scenarios.run(main, autostart: false, files: [("list.json", list)], () => {
    ended = run_command(arguments.join(" "))
    expect ended.exit_code == 2
    expect ended.stderr.contains("a excludes b, which isn't listed")
  })
}

test "a bad call is refused, and the connection carries on" {
  with_server(() => {
    refusal = json.parse(send("till", tea_call("a", 0)))
    expect refusal.at("id").text() == "a" and refusal.at("error").text() == "bad_call"
    expect total_of(send("till", tea_call("b", 1))) == 300
  })
}

test "a shutdown doesn't wait for an idle client" {
  with_server(() => {
    expect total_of(send("till", tea_call("a", 1))) == 300
    since = checkpoint()
    send_sigterm()
    expect since.exit_codes() == [0]
    expect checkpoint().at - since.at < 1000
  })
}
