"""Prices one cart: python3 example/client.py PORT"""
import json
import socket
import sys

cart = {
    "lines": [
        {"sku": "wrap", "quantity": 1, "unit_cents": 600},
        {"sku": "tea", "quantity": 2, "unit_cents": 300},
    ],
    "coupons": ["TEA20"],
}
with socket.create_connection(("127.0.0.1", int(sys.argv[1]))) as connection:
    connection.sendall(json.dumps({"id": "ann", "deadline_ms": 100, "cart": cart}).encode() + b"\n")
    print(connection.makefile().readline(), end="")
