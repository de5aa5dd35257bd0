#!/usr/bin/env python3
"""Releases a batch, sends every value that it's given, and prints the report that then stands.

    TOKEN=... lab.py PORT BATCH PRODUCT TEST=VALUE,VALUE,... ...
"""
import json
import os
import socket
import sys

port, batch, product, *tests = sys.argv[1:]
values = {}
for test in tests:
    name, equals, listed = test.partition("=")
    if not equals:
        sys.exit(f"{name} has no =, so it has no values")
    if name in values:
        sys.exit(f"{name} is named twice")
    values[name] = listed.split(",")

connection = socket.create_connection(("127.0.0.1", int(port)))
incoming = map(json.loads, connection.makefile(encoding="utf-8"))
asked, receipts = [], {}


def send(*messages):
    lines = (json.dumps({"jsonrpc": "2.0", **message}) + "\n" for message in messages)
    connection.sendall("".join(lines).encode())


def report_after(*messages):
    """Sends the messages, and returns the report once the server has dealt with them all."""
    send(*messages, {"id": 3, "method": "report", "params": {"batch": batch}})
    for message in incoming:
        if message.get("method") == "measure":
            asked.append(message["id"])
        elif message.get("method") == "receipt":
            receipts[message["params"]["id"]] = message["params"]["status"]
        elif "error" in message:
            sys.exit(message["error"]["message"])
        elif message.get("id") == 3:
            return message["result"]
    sys.exit("the server closed the connection")


def replies(name):
    return [
        {"id": f"{batch}/{name}/{sample}", "result": value}
        for sample, value in enumerate(values[name], 1)
    ]


report = report_after(
    {"id": 1, "method": "sign_in", "params": {"token": os.environ["TOKEN"]}},
    {"id": 2, "method": "release", "params": {"batch": batch, "product": product}},
)
samples_so_far = {test["name"]: test["stages"][-1]["sample_size"] for test in report["tests"]}
for name in values:
    if name not in samples_so_far:
        sys.exit(f"{name} isn't a test of {product}")

# A report doesn't show the stages that are still to come, so the last value goes first. If there are
# too many, the server refuses that one, and none of them has been saved.
for name in values:
    if len(values[name]) > samples_so_far[name]:
        last = replies(name)[-1]
        report_after(last)
        if receipts[last["id"]] == "not_requested":
            sys.exit(f"{name} has more values than samples")

# These go in one write, so that the call can't pass on just some of them.
report_after(*(reply for name in values for reply in replies(name) if reply["id"] not in receipts))

no_sample = {"code": 1, "message": "no such sample"}
report = report_after(*({"id": sample, "error": no_sample} for sample in asked if sample not in receipts))
print(json.dumps(report, indent=2))
