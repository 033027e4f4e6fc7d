#!/usr/bin/env python3
"""Runs the built server with the largest inputs and under overload, and audits every receipt.

The simulated tests check deadlines exactly. Here a checkout's usual deadlines get no slack. In a
burst a reply may be SLACK late, counted from when the burst began, since calls wait to be read and
other tests share the machine. Each part prints how close it came.
"""
import collections
import json
import random
import socket
import threading
import time

from harness import (
    GEM_OFFERS, HARD, bundle, call, connect, had_no_time, line, offer, running_server, save_list, switch_to
)

SLACK = 2.0
SHOP = [bundle("three-teas", ["tea"], 3, 600)] + GEM_OFFERS
EASY = {"lines": [line("tea", 4, 300)]}


def audit(cart, promotions, receipt):
    assert sum(each["discount_cents"] for each in receipt["lines"]) == receipt["discount_cents"]
    assert sum(each["discount_cents"] for each in receipt["promotions"]) == receipt["discount_cents"]
    assert len(receipt["lines"]) == len(cart["lines"])
    for sent, priced in zip(cart["lines"], receipt["lines"]):
        subtotal = sent["quantity"] * sent["unit_cents"]
        assert 0 <= priced["total_cents"] == subtotal - priced["discount_cents"] <= subtotal
        assert sum(items["quantity"] for items in priced["items"]) <= sent["quantity"]
        for items in priced["items"]:
            saved = sum(each["discount_cents"] for each in items["promotions"])
            assert saved <= items["quantity"] * max(sent["unit_cents"] - sent.get("floor_cents", 0), 0)
            ids = {each["id"] for each in items["promotions"]}
            assert sum(promotions[id]["kind"] == "bundle" for id in ids) <= 1
            assert all((ids - {id}).isdisjoint(promotions[id].get("excludes", [])) for id in ids)


def audit_limits(promotions, groups, receipt):
    saved = {each["id"]: each["discount_cents"] for each in receipt["promotions"]}
    counted = collections.Counter()
    for priced in receipt["lines"]:
        for items in priced["items"]:
            counted.update({each["id"]: items["quantity"] for each in items["promotions"]})

    for promotion in promotions:
        assert saved.get(promotion["id"], 0) <= promotion["max_cents"]
        if promotion["kind"] == "bundle":
            assert counted[promotion["id"]] <= promotion["max_sets"] * promotion["parts"][0]["quantity"]
        else:
            assert counted[promotion["id"]] <= promotion["max_items"]

    for group in groups:
        assert len(saved.keys() & group["promotions"]) <= group["max_per_cart"]


def exchange(title, promotions, calls, meanwhile=lambda: None):
    """Sends (cart, deadline) calls on one connection and closes its sending side.

    Returns the replies in the calls' order, each with the seconds that had `elapsed`.
    """
    text = b"".join(call(id, deadline_ms, cart) for id, (cart, deadline_ms) in enumerate(calls))

    with connect() as connection:

        def send():
            connection.sendall(text)
            connection.shutdown(socket.SHUT_WR)
            meanwhile()

        sender = threading.Thread(target=send)
        start = time.monotonic()
        sender.start()
        received = [(reply, time.monotonic() - start) for reply in connection.makefile("rb")]
        sender.join()

    by_id = {promotion["id"]: promotion for promotion in promotions}
    replies, lateness = [None] * len(calls), []
    for text, elapsed in received:
        reply = json.loads(text)
        id = int(reply["id"])
        assert replies[id] is None, "a call was answered twice"
        replies[id] = {**reply, "elapsed": elapsed}
        cart, deadline_ms = calls[id]
        lateness.append(elapsed - deadline_ms / 1000)
        if "receipt" in reply:
            audit(cart, by_id, reply["receipt"])

    print(f"{title}: took {received[-1][1]:.3f} s, closest to a deadline {max(lateness):+.3f} s")
    assert None not in replies, "a call wasn't answered"
    assert max(lateness) < SLACK
    return replies


def use_list(version, promotions, groups=()):
    save_list(version, promotions, groups)
    switch_to(server, version)


def discount(reply):
    return reply["receipt"]["discount_cents"]


def on_time(deadline_ms, count):
    """Sends hard calls 2 ms apart on one connection, and returns how many were answered in time."""
    sent = []
    with connect() as connection:

        def send():
            for id in range(count):
                text = call(id, deadline_ms, HARD)
                sent.append(time.monotonic())
                connection.sendall(text)
                time.sleep(0.002)
            connection.shutdown(socket.SHUT_WR)

        sender = threading.Thread(target=send)
        sender.start()
        received = [(reply, time.monotonic()) for reply in connection.makefile("rb")]
        sender.join()

    replies = [(json.loads(text), at) for text, at in received]
    assert sorted(int(reply["id"]) for reply, _ in replies) == list(range(count))

    # A refusal doesn't count, or a server that never searched would pass.
    priced = [(reply, at) for reply, at in replies if not had_no_time(reply)]
    for reply, _ in priced:
        audit(HARD, {promotion["id"]: promotion for promotion in SHOP}, reply["receipt"])
        assert discount(reply) > 0

    return sum(at - sent[int(reply["id"])] <= deadline_ms / 1000 for reply, at in priced)


def usual_deadlines():
    # Nine calls in ten have to be on time in some round.
    # A busy machine can spoil a round, but a server that's late by itself spoils them all.
    for deadline_ms in [200, 100, 50, 20]:
        rounds = []
        while max(rounds, default=0) < 45:
            assert len(rounds) < 40, f"no round kept a deadline of {deadline_ms} ms: {rounds}"
            time.sleep(0.05 * len(rounds))
            rounds.append(on_time(deadline_ms, 50))
        print(f"deadlines of {deadline_ms} ms: on time out of 50, by round: {rounds}")


def many_calls():
    replies = exchange("4,000 easy calls", SHOP, [(EASY, 30_000)] * 4000)
    assert all(reply["finished"] and discount(reply) == 300 for reply in replies)

    calls = [(HARD, 3000)] * 3000 + [(EASY, 30_000)] * 500
    replies = exchange("3,000 hard calls, then easy ones", SHOP, calls)
    assert all(had_no_time(reply) or (not reply["finished"] and discount(reply) > 0) for reply in replies[:3000])
    assert all(reply["finished"] and discount(reply) == 300 for reply in replies[3000:])

    replies = exchange("10,000 hard calls", SHOP, [(HARD, 3000)] * 10_000)
    assert all(had_no_time(reply) or discount(reply) > 0 for reply in replies[:4096])
    assert all(reply.get("error") == "busy" or had_no_time(reply) or discount(reply) > 0 for reply in replies)


def rush():
    for deadline_ms in [1, 2, 5]:
        replies = exchange(f"4,000 easy calls at {deadline_ms} ms", SHOP, [(EASY, deadline_ms)] * 4000)
        assert all(had_no_time(reply) or discount(reply) == 300 for reply in replies)

    replies = exchange("3,000 hard calls at 50 ms", SHOP, [(HARD, 50)] * 3000)
    assert all(had_no_time(reply) or discount(reply) > 0 for reply in replies)


def nobody_is_cut_short():
    promotions = SHOP + [bundle(f"shirts-{size}", ["shirt"], size, price) for size, price in [(3, 4800), (4, 6200), (5, 7500)]]
    use_list("shirts", promotions)
    for quantity, saved in [(12, 5500), (9997, 4_998_000)]:
        calls = [({"lines": [line("shirt", quantity, 2000)]}, 60_000)] * 2000
        replies = exchange(f"2,000 calls for {quantity} shirts", promotions, calls)
        assert all(reply["finished"] and discount(reply) == saved for reply in replies)

    # As with the usual deadlines, a busy machine can spoil a round for the short calls.
    short = [({"lines": [line("bread", 1, 400)]}, 100), ({"lines": [line("shirt", 9997, 2000)]}, 100)]
    for _ in range(10):
        served = []

        def send_short_calls():
            time.sleep(1.5)
            served.extend(exchange("short calls meanwhile", promotions, short))

        replies = exchange("2,000 hard calls", promotions, [(HARD, 3000)] * 2000, send_short_calls)
        assert all(reply["elapsed"] > 2.9 and (had_no_time(reply) or discount(reply) > 0) for reply in replies)
        if len(served) == 2 and all(reply.get("finished") and reply["elapsed"] < 0.1 for reply in served):
            assert [discount(reply) for reply in served] == [0, 4_998_000]
            return
    raise AssertionError("no round served the short calls")


SKUS = [f"sku-{i}" for i in range(500)]


def largest_list():
    """Every line has 64 promotions, and those that stack are worth more than some items cost."""
    rng = random.Random(1)
    offers = [offer(f"C{i}", {"percent": 3 + i}, skus=rng.sample(SKUS, 500 - 20 * i)) for i in range(16)]
    offers += [offer(f"t{i}", {"cents": 10**10}, 10**10) for i in range(24)]
    for each in offers:
        each["excludes"] = [other["id"] for other in rng.sample(offers, 2)]
    promotions = offers + [bundle(f"b{i}", SKUS, 2 + i, 10**10) for i in range(12)]
    promotions += [bundle(f"{sku}-{i}", [sku], 2 + i, 10**10) for sku in SKUS for i in range(12)]
    return promotions + [bundle(f"other-{i}", [f"other-{i}"], 2, 1) for i in range(20_000 - len(promotions))]


def largest_carts():
    rng = random.Random(3)
    lines = [line(sku, 20, rng.randrange(10**10 + 1)) for sku in SKUS]
    dear = {"lines": lines, "coupons": [f"C{i}" for i in range(16)]}
    one_line = {**dear, "lines": [line("sku-0", 10_000, 10**10)]}
    # At lower prices, the promotions can't make everything free, so the search has to go on.
    cheaper = {"lines": [line(sku, 20, rng.randrange(10**9)) for sku in SKUS]}
    return dear, one_line, cheaper


def with_floors(cart):
    """Gives each line a floor from a tenth of its price to a little over it."""
    floors = random.Random(2)
    lines = [
        {**each, "floor_cents": min(each["unit_cents"] * floors.randrange(10, 105) // 100, 10**10)}
        for each in cart["lines"]
    ]
    return {**cart, "lines": lines}


def price_largest_carts(title, promotions):
    """Returns their receipts, without floors and with them."""
    replies = exchange(title, promotions, [(cart, 4000) for cart in largest_carts()])
    replies += exchange(f"{title}, with floors", promotions, [(with_floors(cart), 4000) for cart in largest_carts()])
    assert all(discount(reply) > 0 for reply in replies)
    return [reply["receipt"] for reply in replies]


def largest_carts_get_discounts():
    promotions = largest_list()
    use_list("largest", promotions)
    price_largest_carts("the largest carts", promotions)


def largest_carts_keep_to_limits():
    # Every promotion has both of its limits, and the most groups compete for the carts' promotions.
    rng, promotions = random.Random(4), largest_list()
    for each in promotions:
        each["max_sets" if each["kind"] == "bundle" else "max_items"] = rng.choice([1, 3, 100, 10_000])
        each["max_cents"] = rng.choice([10**7, 10**9, 10**10])
    ids = [each["id"] for each in promotions]
    groups = [{"promotions": ids, "max_per_cart": 300}]
    groups += [{"promotions": rng.sample(ids[:6052], 100), "max_per_cart": 1 + i % 9} for i in range(999)]
    use_list("limited", promotions, groups)

    for receipt in price_largest_carts("the largest carts under limits", promotions):
        audit_limits(promotions, groups, receipt)


def many_of_the_largest_carts_are_answered():
    promotions = largest_list()
    use_list("crowded", promotions)
    dear, _, cheaper = largest_carts()
    exchange("200 of the largest carts", promotions, [(dear, 2000), (cheaper, 2000)] * 100)


def longest_codes_change_nothing():
    # Codes that fill the rest of a call's 1 MiB mustn't change the price, or slow the search.
    promotions = largest_list()
    use_list("codes", promotions)
    lines = [line(f"other-{i}", 2, 300) for i in range(500)]
    calls = [({"lines": lines, "coupons": codes}, 4000) for codes in ([], ["x" * 1_000_000], ["x" * 63_000] * 16)]
    replies = exchange("the longest codes", promotions, calls * 20)
    assert all(reply["finished"] and discount(reply) == 500 * 599 for reply in replies)


def shutdown():
    switch_to(server, "shop")

    def stop():
        time.sleep(1)
        server.terminate()

    replies = exchange("a shutdown", SHOP, [(HARD, 60_000)] * 20, stop)
    assert all(discount(reply) > 0 for reply in replies)
    assert server.wait(10) == 0


save_list("shop", SHOP)
with running_server("shop") as server:
    many_calls()
    rush()
    usual_deadlines()
    nobody_is_cut_short()
    largest_carts_get_discounts()
    longest_codes_change_nothing()
    many_of_the_largest_carts_are_answered()
    largest_carts_keep_to_limits()
    shutdown()
