// These tests run the real main on a simulated network and clock.
import json
import server/scenarios { checkpoint, send_sigterm, write_bytes }

with scenarios

fn with_server(scenario: fn()) {
  scenarios.run(main, settings: ["--listen", "127.0.0.1:8090"], scenario)
}

// Sends text on the named connection, which stays open, and returns what arrives within a second.
fn send(connection: Str, text: Str) -> Text {
  write_bytes(connection, text, 1s).bytes().utf8_lossy()
}

// A call for some tea at $3.
fn tea_call(id: Str, quantity: Int) -> Text {
  line = "\{\"sku\":\"tea\",\"quantity\":{quantity},\"unit_cents\":300}"
  "\{\"id\":\"{id}\",\"deadline_ms\":500,\"cart\":\{\"lines\":[{line}]}}\n"
}

fn total_of(reply: Str) -> Int { json.parse(reply).at("receipt").at("total_cents").int() }

test "a bad call is refused, and the connection carries on" {
  with_server(() => {
    refusal = json.parse(send("till", tea_call("a", 0)))
    expect refusal.at("id").text() == "a" and refusal.at("error").text() == "bad_call"
    expect total_of(send("till", tea_call("b", 1))) == 300
  })
}

test "a shutdown doesn't wait for an idle client" {
  with_server(() => {
    expect total_of(send("till", tea_call("a", 1))) == 300
    since = checkpoint()
    send_sigterm()
    expect since.exit_codes() == [0]
    expect checkpoint().at - since.at < 1000
  })
}
