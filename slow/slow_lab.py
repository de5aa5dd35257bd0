#!/usr/bin/env python3
"""Plays slow laboratories on real sockets and in real time, which takes over ten minutes.

Run it in an empty folder, with the built server's path in PROGRAM and a free port in PORT.
"""
import sys
import time
from concurrent.futures import ThreadPoolExecutor
from pathlib import Path

sys.path.insert(0, str(Path(__file__).parent.parent / "test"))
from harness import EXAMPLE, Client, running_server


def measure(params):
    if (params["batch"], params["test"]) == ("A1", "appearance"):
        return "does not comply"
    return {"impurity": "ND", "uniformity": 100}.get(params["test"], "complies")


def open_calls(letter, count):
    lab = Client()
    for number in range(1, count + 1):
        lab.release(f"{letter}{number}", "coated")
    return lab


def finish(lab, count):
    """Goes on at full speed. Returns each call's verdict, and the ids of the receipts."""
    verdicts, receipts = {}, []
    while len(verdicts) < count:
        message = lab.receive()
        if message.get("method") == "measure":
            lab.send(id=message["id"], result=measure(message["params"]))
        elif message.get("method") == "receipt":
            receipts.append(message["params"]["id"])
        elif "method" not in message:
            verdicts[message["id"]] = message["result"]["verdict"]
    return verdicts, receipts


def check_one_a_second():
    lab, other, sent = open_calls("A", 150), Client(), []
    for _ in range(130):
        callback = lab.receive()
        lab.send(id=callback["id"], result=measure(callback["params"]))
        sent.append(callback["params"])
        time.sleep(1)
        if len(sent) >= 5:
            tests = other.report(sent[-5]["batch"])["tests"]
            results = next(test["results"] for test in tests if test["name"] == sent[-5]["test"])
            assert results[sent[-5]["sample"] - 1] is not None
            assert other.report("A1")["verdict"] == "reject"

    verdicts, receipts = finish(lab, 150)
    assert len(receipts) == len(set(receipts)) == 150 * 19
    assert verdicts.pop("A1") == "reject" and set(verdicts.values()) == {"pass"}


def check_ten_minutes_away():
    lab = open_calls("B", 256)
    time.sleep(600)
    assert set(finish(lab, 256)[0].values()) == {"pass"}


with running_server(EXAMPLE):
    with ThreadPoolExecutor() as pool:
        list(pool.map(lambda check: check(), [check_one_a_second, check_ten_minutes_away]))

    lab = open_calls("C", 256)
    lab.send(id="C1/appearance/1", result="does not comply")
    time.sleep(5)

with running_server(EXAMPLE):
    lab = open_calls("C", 1)
    assert lab.receive()["result"]["verdict"] == "reject"
