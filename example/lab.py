#!/usr/bin/env python3
"""Releases a batch, and plays the laboratory with the values that it's given.

    TOKEN=... lab.py PORT BATCH PRODUCT TEST=VALUE,VALUE,... ...
"""
import json
import os
import socket
import sys

port, batch, product, *tests = sys.argv[1:]
values = {name: listed.split(",") for name, listed in (test.split("=") for test in tests)}
connection = socket.create_connection(("127.0.0.1", int(port)))


def send(**message):
    connection.sendall(json.dumps({"jsonrpc": "2.0", **message}).encode() + b"\n")


def measure(callback_id, params):
    known = values.get(params["test"], [])
    if params["sample"] <= len(known):
        send(id=callback_id, result=known[params["sample"] - 1])
    else:
        send(id=callback_id, error={"code": 1, "message": "no such sample"})


send(id=1, method="sign_in", params={"token": os.environ["TOKEN"]})
send(id=2, method="release", params={"batch": batch, "product": product})
for message in map(json.loads, connection.makefile()):
    if message.get("method") == "measure":
        measure(message["id"], message["params"])
    elif "error" in message:
        sys.exit(message["error"]["message"])
    elif message.get("id") == 2:
        print(json.dumps(message["result"], indent=2))
        break
else:
    sys.exit("the server closed the connection")
