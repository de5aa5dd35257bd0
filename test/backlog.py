#!/usr/bin/env python3
"""Runs the built server on real sockets, with as much waiting on one connection as it allows."""
import signal
import socket
import threading
import time
from contextlib import suppress

from harness import EXAMPLE, Client, line, product, release_line, running_server

STAGES = [{"sample_size": 2000, "pass_if": [{"of": "mean", "min": 50}]}]
LONGEST = product("p" * 100, STAGES, "n" * 100)
WORDY = product("wordy", STAGES, unit="u" * 1000)


def releases(name, count, width=64):
    return b"".join(release_line(f"{name[0].upper()}{number:0{width - 1}}", name) for number in range(count))


def wait_for_rejection(batch):
    other, deadline = Client(), time.monotonic() + 60
    while (other.report(batch) or {}).get("verdict") != "reject":
        assert time.monotonic() < deadline, f"{batch}'s bad result wasn't saved"
        time.sleep(0.05)


def send_bad_result_behind(lines, batch):
    """The laboratory reads nothing."""
    lab = Client()
    lab.socket.sendall(release_line(batch, "tablets") + lines + line(id=f"{batch}/water/1", result=0.9))
    wait_for_rejection(batch)
    return lab


def check_most_callbacks():
    lab = send_bad_result_behind(releases(LONGEST["name"], 255), "MOST")
    assert all('"measure"' in lab.lines.readline() for _ in range(3 + 255 * 2000))
    assert lab.receive()["params"] == {"id": "MOST/water/1", "status": "recorded"}
    assert lab.next_response(None)["result"]["verdict"] == "reject"


def check_too_much_unread(name):
    lab = send_bad_result_behind(releases(name, 255, width=8), "CUT")
    try:
        while lab.lines.readline():
            pass
    except ConnectionResetError:
        return
    raise AssertionError("the connection wasn't reset")


def check_reset(server):
    """Closing with unread input resets the connection, before the server has read the replies."""
    lab = Client()
    lab.socket.sendall(release_line("RESET", "tablets") + releases("wordy", 8))
    lab.receive()
    server.send_signal(signal.SIGSTOP)
    lab.socket.sendall(line(id="RESET/assay/1", result=100) * 200 + line(id="RESET/water/1", result=0.9))
    lab.close()
    server.send_signal(signal.SIGCONT)
    wait_for_rejection("RESET")


def good_results(batch):
    samples = {"assay/1": 100, "assay/2": 100, "water/1": 0.2}
    return b"".join(line(id=f"{batch}/{sample}", result=value) for sample, value in samples.items())


def check_bad_result_far_behind_a_pass(server):
    """The server is paused, so that it finds more waiting than it reads at a time."""
    lab = Client()
    lab.release("FAR", "tablets")
    assert all(lab.receive()["method"] == "measure" for _ in range(3))
    again = line(id="FAR/water/1", result=0.2) * 1500
    server.send_signal(signal.SIGSTOP)
    lab.socket.sendall(good_results("FAR") + again)
    lab.send(id="FAR/water/1", result=0.9)
    server.send_signal(signal.SIGCONT)
    assert lab.next_response(None)["result"]["verdict"] == "reject"


def check_flood_behind_a_pass():
    """The laboratory sends far faster than its replies can be saved, until it has its verdict."""
    lab = Client()
    again = line(id="FLOOD/water/1", result=0.2) * 1000

    def flood():
        with suppress(OSError):
            lab.socket.sendall(release_line("FLOOD", "tablets") + good_results("FLOOD") + again)
            while True:
                lab.socket.sendall(again)

    threading.Thread(target=flood, daemon=True).start()
    heard = (lab.receive() for _ in range(100_000))
    assert next(message for message in heard if "result" in message)["result"]["verdict"] == "pass"
    lab.socket.shutdown(socket.SHUT_RDWR)


def check_client_that_answers_as_it_reads():
    """There are more callbacks than the sockets can hold."""
    lab = Client()
    lab.socket.sendall(releases(LONGEST["name"], 16, width=8))
    for _ in range(16 * 2000):
        lab.send(id=lab.receive()["id"], result=50)
    assert lab.receive()["params"]["status"] == "recorded"
    lab.close()


def check_timeout():
    lab = Client()
    began = time.monotonic()
    lab.release("SILENT", "tablets", timeout_seconds=1)
    assert [lab.receive()["method"] for _ in range(3)] == ["measure"] * 3
    assert lab.receive()["result"]["verdict"] == "hold"
    assert time.monotonic() - began >= 1


with running_server(EXAMPLE + [LONGEST, WORDY]) as server:
    check_most_callbacks()
    check_too_much_unread("wordy")
    check_reset(server)
    check_bad_result_far_behind_a_pass(server)
    check_flood_behind_a_pass()
    check_client_that_answers_as_it_reads()
    check_timeout()  # The server is still saving that client's replies.

with running_server(EXAMPLE + [LONGEST], data="tight", STET_MEMORY="128M"):
    check_too_much_unread(LONGEST["name"])
