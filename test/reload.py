#!/usr/bin/env python3
"""Replaces a large list on the built server, while a checkout sends it easy calls.

Every one of those has to be finished and on time. The server has just one searching core, so that
no other can cover for it. A busy machine can spoil a round, but a server that stalls spoils them all.
"""
import json
import os
import random
import signal
import socket
import subprocess
import threading
import time

PORT = int(os.environ["PORT"])
DEADLINE_MS = 50
EASY = {"lines": [{"sku": "tea", "quantity": 1, "unit_cents": 300}]}

# Rival tiers make the gems a partition problem, which doesn't finish.
rng = random.Random(1)
HARD = {
    "lines": [{"sku": "gem", "quantity": 1, "unit_cents": rng.randrange(10**6, 2 * 10**6)} for _ in range(40)],
    "coupons": ["GEMS"],
}


def coupon(id, skus):
    return {"id": id, "kind": "coupon", "code": id, "off": {"percent": 10}, "skus": skus}


def tier(id, min_cents):
    terms = {"min_cents": min_cents, "off": {"cents": min_cents // 4}, "skus": ["gem"]}
    return {"id": id, "kind": "threshold", "excludes": ["GEMS", "low", "middle", "high"], **terms}


def save(version, others):
    tiers = [tier("low", 9_000_000), tier("middle", 12_000_000), tier("high", 15_000_000)]
    promotions = [coupon("GEMS", ["gem"])] + tiers + others
    with open(f"{version}.json", "w") as file:
        file.write(json.dumps({"version": version, "promotions": promotions}))


def connect():
    connection = socket.create_connection(("127.0.0.1", PORT), timeout=60)
    connection.setsockopt(socket.IPPROTO_TCP, socket.TCP_NODELAY, 1)
    return connection


def call(id, deadline_ms, cart):
    return json.dumps({"id": str(id), "deadline_ms": deadline_ms, "cart": cart}).encode() + b"\n"


def had_no_time(reply):
    return reply.get("error") == "no_time"


def list_in_effect():
    with connect() as connection:
        connection.sendall(call(0, DEADLINE_MS, EASY))
        reply = json.loads(connection.makefile("rb").readline())
        return None if had_no_time(reply) else reply["receipt"]["list"]


def switch_to(version):
    os.link(f"{version}.json", "list.new")
    os.rename("list.new", "list.json")
    server.send_signal(signal.SIGHUP)
    for _ in range(3000):
        if list_in_effect() == version:
            return
        time.sleep(0.01)
    raise AssertionError("the list didn't take effect")


def spoiled_during(action):
    """Sends easy calls 5 ms apart while it acts, and returns how many were late, refused or unfinished."""
    sent, received, is_over = [], [], threading.Event()
    with connect() as connection:

        def send():
            while not is_over.wait(0.005):
                sent.append(time.monotonic())
                connection.sendall(call(len(sent) - 1, DEADLINE_MS, EASY))
            connection.shutdown(socket.SHUT_WR)

        def receive():
            received.extend((json.loads(text), time.monotonic()) for text in connection.makefile("rb"))

        threads = [threading.Thread(target=each, daemon=True) for each in (send, receive)]
        for thread in threads:
            thread.start()
        action()
        is_over.set()
        for thread in threads:
            thread.join()

    assert sorted(int(reply["id"]) for reply, _ in received) == list(range(len(sent)))
    return sum(
        at - sent[int(reply["id"])] > DEADLINE_MS / 1000 or had_no_time(reply) or not reply["finished"]
        for reply, at in received
    )


# Each of these replaces the large list, and leaves something else as the last to use it.


def with_no_call_open():
    switch_to("small")


def during_a_search(meanwhile=lambda: None):
    with connect() as connection:
        connection.sendall(call(0, 1000, HARD))
        time.sleep(0.5)
        switch_to("small")
        meanwhile()
        assert json.loads(connection.makefile("rb").readline())["receipt"]["list"] == "large"


def during_a_search_that_newer_ones_crowd_out():
    def crowd():
        with connect() as connection:
            for id in range(150):
                connection.sendall(call(id, 100, HARD))
                time.sleep(0.025)
            connection.shutdown(socket.SHUT_WR)
            assert len(connection.makefile("rb").readlines()) == 150

    during_a_search(crowd)


def check(replace):
    def there_and_back():
        switch_to("large")
        replace()
        time.sleep(3)  # The server may put off some of the work.

    rounds = []
    while 0 not in rounds:
        assert len(rounds) < 6, f"{replace.__name__}: every round had spoiled calls: {rounds}"
        rounds.append(spoiled_during(there_and_back))
    print(f"{replace.__name__}: spoiled calls by round: {rounds}")


skus = [f"sku-{i:08}" for i in range(100_000)]
save("small", [])
save("large", [coupon(f"C{i}", rng.sample(skus, 200)) for i in range(19_000)])
os.link("small.json", "list.json")

command = [os.environ["PROGRAM"], "--listen", f"127.0.0.1:{PORT}", "--promotions", "list.json"]
server = subprocess.Popen(command, stdout=subprocess.PIPE, env={**os.environ, "STET_CORES": "2"})
try:
    assert server.stdout.readline().startswith(b"listening")
    check(with_no_call_open)
    check(during_a_search)
    check(during_a_search_that_newer_ones_crowd_out)
finally:
    server.kill()
