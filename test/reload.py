#!/usr/bin/env python3
"""Replaces a large list on the built server, while a checkout sends it easy calls.

Every one of those has to be finished and on time. The server has just one searching core, so that
no other can cover for it. A busy machine can spoil a round, but a server that stalls spoils them all.
"""
import json
import random
import socket
import threading
import time

from harness import GEM_OFFERS, HARD, call, connect, had_no_time, line, offer, running_server, save_list, switch_to

DEADLINE_MS = 50
EASY = {"lines": [line("tea", 1, 300)]}


def spoiled_during(action):
    """Sends easy calls 5 ms apart while it acts, and returns how many were late, refused or unfinished."""
    sent, received, is_over = [], [], threading.Event()
    with connect() as connection:

        def send():
            while not is_over.wait(0.005):
                sent.append(time.monotonic())
                connection.sendall(call(len(sent) - 1, DEADLINE_MS, EASY))
            connection.shutdown(socket.SHUT_WR)

        def receive():
            received.extend((json.loads(text), time.monotonic()) for text in connection.makefile("rb"))

        threads = [threading.Thread(target=each, daemon=True) for each in (send, receive)]
        for thread in threads:
            thread.start()
        action()
        is_over.set()
        for thread in threads:
            thread.join()

    assert sorted(int(reply["id"]) for reply, _ in received) == list(range(len(sent)))
    return sum(
        at - sent[int(reply["id"])] > DEADLINE_MS / 1000 or had_no_time(reply) or not reply["finished"]
        for reply, at in received
    )


# Each of these replaces the large list, and leaves something else as the last to use it.


def with_no_call_open():
    switch_to(server, "small")


def during_a_search(meanwhile=lambda: None):
    with connect() as connection:
        connection.sendall(call(0, 1000, HARD))
        time.sleep(0.5)
        switch_to(server, "small")
        meanwhile()
        assert json.loads(connection.makefile("rb").readline())["receipt"]["list"] == "large"


def during_a_search_that_newer_ones_crowd_out():
    def crowd():
        with connect() as connection:
            for id in range(150):
                connection.sendall(call(id, 100, HARD))
                time.sleep(0.025)
            connection.shutdown(socket.SHUT_WR)
            assert len(connection.makefile("rb").readlines()) == 150

    during_a_search(crowd)


def check(replace):
    def there_and_back():
        switch_to(server, "large")
        replace()
        time.sleep(3)  # The server may put off some of the work.

    rounds = []
    while 0 not in rounds:
        assert len(rounds) < 6, f"{replace.__name__}: every round had spoiled calls: {rounds}"
        rounds.append(spoiled_during(there_and_back))
    print(f"{replace.__name__}: spoiled calls by round: {rounds}")


rng = random.Random(1)
skus = [f"sku-{i:08}" for i in range(100_000)]
save_list("small", GEM_OFFERS)
save_list("large", GEM_OFFERS + [offer(f"C{i}", {"percent": 10}, skus=rng.sample(skus, 200)) for i in range(19_000)])

with running_server("small", STET_CORES="2") as server:
    check(with_no_call_open)
    check(during_a_search)
    check(during_a_search_that_newer_ones_crowd_out)
