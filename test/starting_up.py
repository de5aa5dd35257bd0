#!/usr/bin/env python3
"""Starts the built server on stores that earlier versions wrote, and with settings that it refuses."""
import json
import tarfile
from pathlib import Path

from harness import EXAMPLE, PORT, Client, product, refused_start, running_server, stop_cleanly

# store.tar.xz was written when every result was a number, and reports.jsonl is what the server gave
# then. untested.tar.xz was written before there were withdrawals.
EARLIER = Path(__file__).parent / "earlier"
SMALL = product("small", [{"sample_size": 2, "pass_if": [{"of": "mean", "min": 50}]}])


def unpack(name):
    with tarfile.open(EARLIER / f"{name}.tar.xz") as store:
        store.extractall(name)
    return name


def expect_earlier_batches(client):
    """One has water "ND", one was widened and one has an extra value."""
    for earlier in map(json.loads, (EARLIER / "reports.jsonl").read_text().splitlines()):
        assert client.report(earlier["batch"]) == earlier
        assert client.withdraw(earlier["batch"])["error"]["code"] == 9


def check_earlier_store():
    """It also takes a new batch, and keeps both kinds through a crash."""
    data = unpack("store")
    with running_server([SMALL], data):
        client = Client()
        expect_earlier_batches(client)
        client.release("NEW", "small")
        report = client.next_response(lambda params: 50)["result"]

    with running_server([SMALL], data) as server:
        client = Client()
        expect_earlier_batches(client)
        assert client.report("NEW") == report
        stop_cleanly(server)


def check_earlier_untested_batch():
    """W7 was saved as capsules, with no replies."""
    with running_server(EXAMPLE, unpack("untested")) as server:
        client = Client()
        assert client.withdraw("W7")["result"] == {"batch": "W7", "product": "capsules"}
        client.release("W7", "coated")
        assert all(client.receive()["params"]["product"] == "coated" for _ in range(19))
        stop_cleanly(server)


def check_test_without_stages():
    assert refused_start([product("untested", [])]) == 2


def check_data_that_is_in_use_or_missing():
    with running_server(EXAMPLE) as server:
        client = Client()
        client.release("T8", "tablets")
        client.next_response(lambda params: {"assay": 100, "water": 0.9}[params["test"]])
        report = client.report("T8")
        assert report["verdict"] == "reject"

        assert refused_start(EXAMPLE, port=PORT + 1) == 3
        assert client.report("T8") == report
        assert refused_start(EXAMPLE, "mistyped", port=PORT + 1, DATA_THERE="1") == 2
        assert not Path("mistyped").exists()
        stop_cleanly(server)

    with running_server(EXAMPLE, DATA_THERE="1"):
        assert Client().report("T8") == report


check_earlier_store()
check_earlier_untested_batch()
check_test_without_stages()
check_data_that_is_in_use_or_missing()
