// Replacing the promotion list while the server runs.
import io
import tasks
import server/scenarios { checkpoint, reload_config, remove_file, wait, write_file }
import ../model
import ../promotions { Promotion }
import ../samples { at_most, bundle, cart_of, coupon, group, hard_case, threshold, up_to }
import ../worker { Pace }
import ./checkout {
  FaultList, Faults, SlowPace, lunch, with_example, Reply, ask, by_promotion, finished_receipt,
  hard_call, list_file, promotions_with, send, switch_to, tea_call, with_list, with_server,
}

with scenarios, Faults = FaultList(), Pace = SlowPace {}

test "a new list is for new calls, while older ones finish under theirs" {
  with_server(() => {
    expect ask(hard_call("old", 1500) + tea_call("before", 4)).total() == 600
    reload_config([("list.json", list_file("tenth", [threshold("sale", 600, :percent(10))]))])
    replies = send("till", tea_call("after", 4), 2)
    expect replies.map(reply => (reply.id, reply.list())) == [("after", "tenth"), ("old", "half")]
    expect replies[0].total() == 1080
    model.audit(hard_case().0, promotions_with(sale: 50), replies[1].priced())
  })
}

test "calls that race with each other and a new list are each priced under one list" {
  with_server(() => {
    replies = simulate(only: [], () => tasks.map_index(4, client => {
      if client == 3 {
        reload_config([("list.json", list_file("tenth", promotions_with(sale: 10)))])
        return List<Reply>()
      }

      send("till-{client}", tea_call("a{client}", 4) + tea_call("b{client}", 4), 2)
    }))

    for client, own in replies[..3] {
      expect own.map(reply => reply.id).sorted() == ["a{client}", "b{client}"]
      for reply in own {
        expect reply.total() == if reply.list() == "half" { 600 } else { 1080 }
      }
    }
  })
}

test "a changed file is noticed without a signal, and a bad one leaves the last list in place" {
  with_server(() => {
    write_file("list.json", list_file("empty", []))
    wait(3s)
    expect ask(tea_call("a", 1)).list() == "empty"

    since = checkpoint()
    reload_config([("list.json", list_file("bad", [coupon("a", :cents(1), excludes: "b")]))])
    expect ask(tea_call("b", 1)).list() == "empty"
    expect since.was_logged("a excludes b")
  })
}

test "the last list stays while its file is missing, and a new file is noticed without a signal" {
  with_example(() => {
    remove_file("list.json")
    wait(3s)
    kept = finished_receipt(cart_of(lunch, ["TEA20"]))
    expect kept.list == "week-1" and kept.total_cents == 840

    write_file("list.new", list_file("week-2", []))
    io.rename("list.new", "list.json")
    wait(3s)
    changed = finished_receipt(cart_of(lunch, ["TEA20"]))
    expect changed.list == "week-2" and changed.total_cents == 1200
  })
}

fn three_coupons() -> List<Promotion> {
  [coupon("A", :cents(500)), coupon("B", :cents(400)), coupon("C", :cents(300))]
}

fn pan_with(codes: [Str]) -> Text {
  by_promotion(finished_receipt(cart_of([("pan", 1, 5000)], codes)))
}

test "overlapping groups all hold, and stay in effect when a list's limits are bad" {
  with_list(three_coupons(), [group("A B", 1), group("A C", 1)], () => {
    expect pan_with(["A", "B", "C"]) == "B 400, C 300"
    expect pan_with(["B", "A"]) == "A 500"

    promotions = three_coupons() + [at_most(7, up_to(9, bundle("pair", [("x", 2)], 1)))]
    good = list_file("bad", promotions, [group("A B", 1)])
    for (list, message) in [
      (list_file("bad", promotions, [group("A D", 1)]), "groups[0] names D, which isn't listed"),
      (list_file("bad", promotions, [group("A A", 1)]), "groups[0] names A twice"),
      (good.replace(`["A","B"]`, "[]"), "can't be empty"),
      (good.replace(`"max_per_cart":1`, `"max_per_cart":0`), "groups[0].max_per_cart"),
      (good.replace(`"max_cents":9`, `"max_cents":0`), "promotions[3].max_cents"),
      (good.replace(`"code":"A"`, `"code":"A","max_sets":1`), "A has max_sets"),
      (good.replace("max_sets", "max_items"), "pair has max_items"),
      (list_file("bad", promotions, List.filled(1001, group("A B", 1))), "over 1000 groups"),
    ] {
      since = checkpoint()
      reload_config([("list.json", list)])
      expect pan_with(["A", "B", "C"]) == "B 400, C 300"
      expect ask(tea_call("tea", 1)).list() == "first" and since.was_logged(message)
    }

    expect list_file("no-groups", three_coupons()).contains(`"groups":[]`)
    switch_to("no-groups", three_coupons())
    expect pan_with(["A", "B", "C"]) == "A 500, B 400, C 300"
  })
}
