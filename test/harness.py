"""What the scripts share: running the built server, writing its calls and lists, and a hard cart."""
import contextlib
import json
import os
import random
import signal
import socket
import subprocess
import time

PORT = int(os.environ["PORT"])


def line(sku, quantity, unit_cents):
    return {"sku": sku, "quantity": quantity, "unit_cents": unit_cents}


def offer(id, off, min_cents=0, **more):
    """It's a coupon if its id, which is then also its code, is in capitals."""
    kind = {"kind": "coupon", "code": id} if id.isupper() else {"kind": "threshold"}
    return {"id": id, "off": off, "min_cents": min_cents, **kind, **more}


def bundle(id, skus, quantity, price_cents):
    parts = [{"skus": skus, "quantity": quantity}]
    return {"id": id, "kind": "bundle", "parts": parts, "price_cents": price_cents}


def gems():
    rng = random.Random(1)
    return [line("gem", 1, rng.randrange(10**6, 2 * 10**6)) for _ in range(40)]


# Rival tiers make the gems a partition problem, which doesn't finish.
HARD = {"lines": gems(), "coupons": ["GEMS"]}
GEM_OFFERS = [
    offer("GEMS", {"percent": 10}, skus=["gem"]),
    offer("low", {"cents": 2_000_000}, 9_000_000, skus=["gem"], excludes=["GEMS"]),
    offer("middle", {"cents": 3_000_000}, 12_000_000, skus=["gem"], excludes=["GEMS", "low"]),
    offer("high", {"cents": 4_000_000}, 15_000_000, skus=["gem"], excludes=["GEMS", "low", "middle"]),
]


def connect():
    connection = socket.create_connection(("127.0.0.1", PORT), timeout=60)
    connection.setsockopt(socket.IPPROTO_TCP, socket.TCP_NODELAY, 1)
    return connection


def call(id, deadline_ms, cart):
    return json.dumps({"id": str(id), "deadline_ms": deadline_ms, "cart": cart}).encode() + b"\n"


def had_no_time(reply):
    return reply.get("error") == "no_time" and "receipt" not in reply


def save_list(version, promotions, groups=()):
    """Writes a list to a file of its own, so that putting it in effect later takes no time."""
    with open(f"{version}.json", "x") as file:
        file.write(json.dumps({"version": version, "promotions": promotions, "groups": groups}))


def list_in_effect():
    with connect() as connection:
        connection.sendall(call(0, 50, {"lines": []}))
        reply = json.loads(connection.makefile("rb").readline())
        return None if had_no_time(reply) else reply["receipt"]["list"]


def switch_to(server, version):
    """Puts a saved list in effect."""
    os.link(f"{version}.json", "list.new")
    os.rename("list.new", "list.json")
    server.send_signal(signal.SIGHUP)
    for _ in range(3000):
        if list_in_effect() == version:
            return
        time.sleep(0.01)
    raise AssertionError("the list didn't take effect")


@contextlib.contextmanager
def running_server(version, **variables):
    """Runs the server with a saved list, and fails if one of its workers loses its searches."""
    os.link(f"{version}.json", "list.json")
    command = [os.environ["PROGRAM"], "--listen", f"127.0.0.1:{PORT}", "--promotions", "list.json"]
    with open("server.log", "w") as log:
        server = subprocess.Popen(command, stdout=subprocess.PIPE, stderr=log, env={**os.environ, **variables})
    try:
        assert server.stdout.readline().startswith(b"listening")
        yield server
        assert "lost its searches" not in open("server.log").read()
    finally:
        server.kill()
        print(open("server.log").read())
