#!/usr/bin/env python3
"""Runs the built server with the largest inputs and under overload, and audits every receipt.

The simulated tests check deadlines exactly. Here a checkout's usual deadlines get no slack. In a
burst a reply may be SLACK late, counted from when the burst began, since calls wait to be read and
other tests share the machine. Each part prints how close it came.
"""
import collections
import json
import os
import random
import signal
import socket
import subprocess
import threading
import time

SLACK = 2.0
PORT = int(os.environ["PORT"])
rng = random.Random(1)


def line(sku, quantity, unit_cents):
    return {"sku": sku, "quantity": quantity, "unit_cents": unit_cents}


def with_floors(cart):
    """Gives each line a floor from a tenth of its price to a little over it."""
    floors = random.Random(2)
    lines = [
        {**each, "floor_cents": min(each["unit_cents"] * floors.randrange(10, 105) // 100, 10**10)}
        for each in cart["lines"]
    ]
    return {**cart, "lines": lines}


def offer(id, off, min_cents=0, **more):
    kind = {"kind": "coupon", "code": id} if id.isupper() else {"kind": "threshold"}
    return {"id": id, "off": off, "min_cents": min_cents, **kind, **more}


def bundle(id, skus, quantity, price_cents):
    parts = [{"skus": skus, "quantity": quantity}]
    return {"id": id, "kind": "bundle", "parts": parts, "price_cents": price_cents}


def save_list(version, promotions, groups=()):
    with open("list.new", "w") as file:
        json.dump({"version": version, "promotions": promotions, "groups": groups}, file)
    os.rename("list.new", "list.json")


def audit(cart, promotions, receipt):
    assert sum(each["discount_cents"] for each in receipt["lines"]) == receipt["discount_cents"]
    assert sum(each["discount_cents"] for each in receipt["promotions"]) == receipt["discount_cents"]
    assert len(receipt["lines"]) == len(cart["lines"])
    for sent, priced in zip(cart["lines"], receipt["lines"]):
        subtotal = sent["quantity"] * sent["unit_cents"]
        assert 0 <= priced["total_cents"] == subtotal - priced["discount_cents"] <= subtotal
        assert sum(items["quantity"] for items in priced["items"]) <= sent["quantity"]
        for items in priced["items"]:
            saved = sum(each["discount_cents"] for each in items["promotions"])
            assert saved <= items["quantity"] * max(sent["unit_cents"] - sent.get("floor_cents", 0), 0)
            ids = {each["id"] for each in items["promotions"]}
            assert sum(promotions[id]["kind"] == "bundle" for id in ids) <= 1
            assert all((ids - {id}).isdisjoint(promotions[id].get("excludes", [])) for id in ids)


def audit_limits(promotions, groups, receipt):
    saved = {each["id"]: each["discount_cents"] for each in receipt["promotions"]}
    counted = collections.Counter()
    for priced in receipt["lines"]:
        for items in priced["items"]:
            counted.update({each["id"]: items["quantity"] for each in items["promotions"]})

    for promotion in promotions:
        assert saved.get(promotion["id"], 0) <= promotion["max_cents"]
        if promotion["kind"] == "bundle":
            assert counted[promotion["id"]] <= promotion["max_sets"] * promotion["parts"][0]["quantity"]
        else:
            assert counted[promotion["id"]] <= promotion["max_items"]

    for group in groups:
        assert len(saved.keys() & group["promotions"]) <= group["max_per_cart"]


def exchange(title, promotions, calls, meanwhile=lambda: None):
    """Sends (cart, deadline) calls on one connection and closes its sending side.

    Returns the replies in the calls' order, each with the seconds that had `elapsed`.
    """
    text = "".join(
        json.dumps({"id": str(id), "deadline_ms": deadline_ms, "cart": cart}) + "\n"
        for id, (cart, deadline_ms) in enumerate(calls)
    ).encode()

    with socket.create_connection(("127.0.0.1", PORT), timeout=60) as connection:

        def send():
            connection.sendall(text)
            connection.shutdown(socket.SHUT_WR)
            meanwhile()

        sender = threading.Thread(target=send)
        start = time.monotonic()
        sender.start()
        received = [(reply, time.monotonic() - start) for reply in connection.makefile("rb")]
        sender.join()

    by_id = {promotion["id"]: promotion for promotion in promotions}
    replies, lateness = [None] * len(calls), []
    for text, elapsed in received:
        reply = json.loads(text)
        id = int(reply["id"])
        assert replies[id] is None, "a call was answered twice"
        replies[id] = {**reply, "elapsed": elapsed}
        cart, deadline_ms = calls[id]
        lateness.append(elapsed - deadline_ms / 1000)
        if "receipt" in reply:
            audit(cart, by_id, reply["receipt"])

    print(f"{title}: took {received[-1][1]:.3f} s, closest to a deadline {max(lateness):+.3f} s")
    assert None not in replies, "a call wasn't answered"
    assert max(lateness) < SLACK
    return replies


def switch_to(version, promotions, groups=()):
    save_list(version, promotions, groups)
    server.send_signal(signal.SIGHUP)
    for _ in range(300):
        time.sleep(0.1)
        [reply] = exchange("waiting for the list", [], [({"lines": []}, 1000)])
        if not had_no_time(reply) and reply["receipt"]["list"] == version:
            return
    raise AssertionError("the list didn't take effect")


def discount(reply):
    return reply["receipt"]["discount_cents"]


def had_no_time(reply):
    return reply.get("error") == "no_time" and "receipt" not in reply


# Rival tiers make the gems a partition problem, which doesn't finish.
SHOP = [
    bundle("three-teas", ["tea"], 3, 600),
    offer("GEMS", {"percent": 10}, skus=["gem"]),
    offer("low", {"cents": 2_000_000}, 9_000_000, skus=["gem"], excludes=["GEMS"]),
    offer("middle", {"cents": 3_000_000}, 12_000_000, skus=["gem"], excludes=["GEMS", "low"]),
    offer("high", {"cents": 4_000_000}, 15_000_000, skus=["gem"], excludes=["GEMS", "low", "middle"]),
]
EASY = {"lines": [line("tea", 4, 300)]}
HARD = {"lines": [line("gem", 1, rng.randrange(10**6, 2 * 10**6)) for _ in range(40)], "coupons": ["GEMS"]}


def on_time(deadline_ms, count):
    """Sends hard calls 2 ms apart on one connection, and returns how many were answered in time."""
    sent = []
    with socket.create_connection(("127.0.0.1", PORT), timeout=60) as connection:
        connection.setsockopt(socket.IPPROTO_TCP, socket.TCP_NODELAY, 1)

        def send():
            for id in range(count):
                call = json.dumps({"id": str(id), "deadline_ms": deadline_ms, "cart": HARD}) + "\n"
                sent.append(time.monotonic())
                connection.sendall(call.encode())
                time.sleep(0.002)
            connection.shutdown(socket.SHUT_WR)

        sender = threading.Thread(target=send)
        sender.start()
        received = [(reply, time.monotonic()) for reply in connection.makefile("rb")]
        sender.join()

    replies = [(json.loads(text), at) for text, at in received]
    assert sorted(int(reply["id"]) for reply, _ in replies) == list(range(count))

    # A refusal doesn't count, or a server that never searched would pass.
    priced = [(reply, at) for reply, at in replies if not had_no_time(reply)]
    for reply, _ in priced:
        audit(HARD, {promotion["id"]: promotion for promotion in SHOP}, reply["receipt"])
        assert discount(reply) > 0

    return sum(at - sent[int(reply["id"])] <= deadline_ms / 1000 for reply, at in priced)


def usual_deadlines():
    # Nine calls in ten have to be on time in some round.
    # A busy machine can spoil a round, but a server that's late by itself spoils them all.
    for deadline_ms in [200, 100, 50, 20]:
        rounds = []
        while max(rounds, default=0) < 45:
            assert len(rounds) < 40, f"no round kept a deadline of {deadline_ms} ms: {rounds}"
            time.sleep(0.05 * len(rounds))
            rounds.append(on_time(deadline_ms, 50))
        print(f"deadlines of {deadline_ms} ms: on time out of 50, by round: {rounds}")


def many_calls():
    replies = exchange("4,000 easy calls", SHOP, [(EASY, 30_000)] * 4000)
    assert all(reply["finished"] and discount(reply) == 300 for reply in replies)

    calls = [(HARD, 3000)] * 3000 + [(EASY, 30_000)] * 500
    replies = exchange("3,000 hard calls, then easy ones", SHOP, calls)
    assert all(had_no_time(reply) or (not reply["finished"] and discount(reply) > 0) for reply in replies[:3000])
    assert all(reply["finished"] and discount(reply) == 300 for reply in replies[3000:])

    replies = exchange("10,000 hard calls", SHOP, [(HARD, 3000)] * 10_000)
    assert all(had_no_time(reply) or discount(reply) > 0 for reply in replies[:4096])
    assert all(reply.get("error") == "busy" or had_no_time(reply) or discount(reply) > 0 for reply in replies)


def rush():
    for deadline_ms in [1, 2, 5]:
        replies = exchange(f"4,000 easy calls at {deadline_ms} ms", SHOP, [(EASY, deadline_ms)] * 4000)
        assert all(had_no_time(reply) or discount(reply) == 300 for reply in replies)

    replies = exchange("3,000 hard calls at 50 ms", SHOP, [(HARD, 50)] * 3000)
    assert all(had_no_time(reply) or discount(reply) > 0 for reply in replies)


def nobody_is_cut_short():
    promotions = SHOP + [bundle(f"shirts-{size}", ["shirt"], size, price) for size, price in [(3, 4800), (4, 6200), (5, 7500)]]
    switch_to("shirts", promotions)
    for quantity, saved in [(12, 5500), (9997, 4_998_000)]:
        calls = [({"lines": [line("shirt", quantity, 2000)]}, 60_000)] * 2000
        replies = exchange(f"2,000 calls for {quantity} shirts", promotions, calls)
        assert all(reply["finished"] and discount(reply) == saved for reply in replies)

    # As with the usual deadlines, a busy machine can spoil a round for the short calls.
    short = [({"lines": [line("bread", 1, 400)]}, 100), ({"lines": [line("shirt", 9997, 2000)]}, 100)]
    for _ in range(10):
        served = []

        def send_short_calls():
            time.sleep(1.5)
            served.extend(exchange("short calls meanwhile", promotions, short))

        replies = exchange("2,000 hard calls", promotions, [(HARD, 3000)] * 2000, send_short_calls)
        assert all(reply["elapsed"] > 2.9 and (had_no_time(reply) or discount(reply) > 0) for reply in replies)
        if len(served) == 2 and all(reply.get("finished") and reply["elapsed"] < 0.1 for reply in served):
            assert [discount(reply) for reply in served] == [0, 4_998_000]
            return
    raise AssertionError("no round served the short calls")


def largest_inputs():
    # Every line has 64 promotions, and those that stack are worth more than some items cost.
    skus = [f"sku-{i}" for i in range(500)]
    offers = [offer(f"C{i}", {"percent": 3 + i}, skus=rng.sample(skus, 500 - 20 * i)) for i in range(16)]
    offers += [offer(f"t{i}", {"cents": 10**10}, 10**10) for i in range(24)]
    for each in offers:
        each["excludes"] = [other["id"] for other in rng.sample(offers, 2)]
    promotions = offers + [bundle(f"b{i}", skus, 2 + i, 10**10) for i in range(12)]
    promotions += [bundle(f"{sku}-{i}", [sku], 2 + i, 10**10) for sku in skus for i in range(12)]
    promotions += [bundle(f"other-{i}", [f"other-{i}"], 2, 1) for i in range(20_000 - len(promotions))]
    switch_to("largest", promotions)

    lines = [line(sku, 20, rng.randrange(10**10 + 1)) for sku in skus]
    cart = {"lines": lines, "coupons": [f"C{i}" for i in range(16)]}
    one_line = {**cart, "lines": [line("sku-0", 10_000, 10**10)]}
    # At lower prices, the promotions can't make everything free, so the search has to go on.
    cheaper = {"lines": [line(sku, 20, rng.randrange(10**9)) for sku in skus]}
    replies = exchange("the largest carts", promotions, [(cart, 4000), (one_line, 4000), (cheaper, 4000)])
    assert all(discount(reply) > 0 for reply in replies)

    floored = [(with_floors(each), 4000) for each in (cart, one_line, cheaper)]
    assert all(discount(reply) > 0 for reply in exchange("the largest carts, with floors", promotions, floored))

    # Codes that fill the rest of a call's 1 MiB mustn't change the price, or slow the search.
    def with_codes(codes):
        return {"lines": [line(f"other-{i}", 2, 300) for i in range(500)], "coupons": codes}

    calls = [(with_codes(codes), 4000) for codes in ([], ["x" * 1_000_000], ["x" * 63_000] * 16)]
    replies = exchange("the longest codes", promotions, calls * 20)
    assert all(reply["finished"] and discount(reply) == 500 * 599 for reply in replies)

    exchange("200 of the largest carts", promotions, [(cart, 2000), (cheaper, 2000)] * 100)

    # Now every promotion has both of its limits, and the most groups compete for the carts' promotions.
    for each in promotions:
        each["max_sets" if each["kind"] == "bundle" else "max_items"] = rng.choice([1, 3, 100, 10_000])
        each["max_cents"] = rng.choice([10**7, 10**9, 10**10])
    ids = [each["id"] for each in promotions]
    groups = [{"promotions": ids, "max_per_cart": 300}]
    groups += [{"promotions": rng.sample(ids[:6052], 100), "max_per_cart": 1 + i % 9} for i in range(999)]
    switch_to("limited", promotions, groups)

    calls = [(cart, 4000), (one_line, 4000), (cheaper, 4000)]
    replies = exchange("the largest carts, with limits", promotions, calls)
    replies += exchange("the largest carts, with limits and floors", promotions, floored)
    for reply in replies:
        assert discount(reply) > 0
        audit_limits(promotions, groups, reply["receipt"])


def shutdown():
    switch_to("shop", SHOP)

    def stop():
        time.sleep(1)
        server.terminate()

    replies = exchange("a shutdown", SHOP, [(HARD, 60_000)] * 20, stop)
    assert all(discount(reply) > 0 for reply in replies)
    assert server.wait(10) == 0


save_list("shop", SHOP)
command = [os.environ["PROGRAM"], "--listen", f"127.0.0.1:{PORT}", "--promotions", "list.json"]
with open("server.log", "w") as log:
    server = subprocess.Popen(command, stdout=subprocess.PIPE, stderr=log)
try:
    assert server.stdout.readline().startswith(b"listening")
    many_calls()
    rush()
    usual_deadlines()
    nobody_is_cut_short()
    largest_inputs()
    shutdown()
    assert "lost its searches" not in open("server.log").read()
finally:
    server.kill()
    print(open("server.log").read())
