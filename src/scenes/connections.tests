// Clients that are slow, quiet or gone.
import server/scenarios { close, wait, write_bytes }
import ../worker { Pace }
import ./checkout { FaultList, Faults, SlowPace, ask, hard_call, tea_call, with_server }

with scenarios, Faults = FaultList(), Pace = SlowPace {}

test "half a line doesn't hold back a reply" {
  with_server(() => {
    next = tea_call("next", 1)
    expect ask(hard_call("hard", 300) + next[..20]).id == "hard"
    expect ask(next[20..]).id == "next"
  })
}

test "a client that leaves doesn't disturb another" {
  with_server(() => {
    expect ask(hard_call("abandoned", 500) + tea_call("a", 1)).id == "a"
    close("till")
    wait(1s)
    expect ask(tea_call("b", 1)).id == "b"
  })
}

test "a quiet connection stays open" {
  with_server(() => {
    expect ask(tea_call("a", 1)).id == "a"
    wait(10m)
    expect ask(tea_call("b", 1)).id == "b"
  })
}

test "a client that stalls in the middle of a line is dropped" {
  with_server(() => {
    expect not write_bytes("till", tea_call("a", 1)[..20], 59s).is_closed()
    expect write_bytes("till", "", 5s).is_closed()
  })
}
