#!/usr/bin/env python3
"""Runs the built server on real sockets. The test runner sets PROGRAM and PORT."""
import json
import os
import socket
import subprocess

PORT = int(os.environ["PORT"])
TOKEN = os.urandom(16).hex()

stage = {"sample_size": 1, "pass_if": [{"of": "individual", "max": 1}]}
with open("products.json", "w") as file:
    json.dump({"products": [{"name": "tablets", "tests": [{"name": "water", "unit": "%", "stages": [stage]}]}]}, file)

command = [os.environ["PROGRAM"], "--listen", f"127.0.0.1:{PORT}", "--products", "products.json"]
server = subprocess.Popen(command, env={**os.environ, "TOKENS": f"lab:{TOKEN}"}, stdout=subprocess.PIPE)
try:
    assert server.stdout.readline().startswith(b"listening")
    lines = socket.create_connection(("127.0.0.1", PORT), timeout=60).makefile("rw")
    print(json.dumps({"jsonrpc": "2.0", "id": 0, "method": "sign_in", "params": {"token": TOKEN}}), file=lines, flush=True)
    assert json.loads(lines.readline())["result"]["name"] == "lab"
    params = {"batch": "A1", "product": "tablets", "timeout_seconds": 1}
    print(json.dumps({"jsonrpc": "2.0", "id": 1, "method": "release", "params": params}), file=lines, flush=True)
    assert json.loads(lines.readline())["method"] == "measure"
    assert json.loads(lines.readline())["result"]["verdict"] == "hold"
finally:
    server.kill()
