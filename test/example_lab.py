#!/usr/bin/env python3
"""Runs example/lab.py against the built server."""
import json
import os
import re
import subprocess
import sys

from harness import EXAMPLE, PORT, ROOT, TOKEN, Client, start_server


def run(batch, product, *tests):
    command = [sys.executable, ROOT / "example/lab.py", str(PORT), batch, product, *tests]
    environment = {**os.environ, "TOKEN": TOKEN}
    return subprocess.run(command, env=environment, capture_output=True, text=True, timeout=60)


def printed_report(*arguments):
    done = run(*arguments)
    assert done.returncode == 0, (arguments, done.stderr)
    return json.loads(done.stdout)


def expect_refusal(done, test):
    assert done.returncode != 0 and done.stdout == "", done.args[3:]
    assert test in done.stderr and "Traceback" not in done.stderr, done.stderr


def check_refusals():
    faults = {"water=0.9 water=0.2": "water", "water=0,9": "water", "water": "water", "water=0.2 watr=0.9": "watr"}
    for number, (tests, at_fault) in enumerate(faults.items()):
        expect_refusal(run(f"R{number}", "tablets", "assay=100,100", *tests.split()), at_fault)
        report = Client().report(f"R{number}")
        assert report is None or (report["verdict"], report["tests"][1]["results"]) == ("hold", [None])


def check_values_that_are_not_asked_for():
    report = printed_report("U1", "tablets", "assay=100,100,10", "water=0.2")
    assert report["verdict"] == "pass"
    assert report["tests"][0]["incidents"] == ["sample 3 has the value 10 but is not counted"]
    assert printed_report("U1", "tablets", "water=0.9")["verdict"] == "reject"


def check_readme():
    text = (ROOT / "README.md").read_text().replace("\\\n", "")
    runs = re.findall(r"example/lab\.py 7400 (.*?) +# (?:still )?(\w+)", text)
    assert len(runs) == 5
    verdicts = {"passes": "pass", "held": "hold", "rejected": "reject"}
    for arguments, outcome in runs:
        assert printed_report(*arguments.split())["verdict"] == verdicts[outcome]


server = start_server(EXAMPLE)
try:
    check_readme()
    check_refusals()
    check_values_that_are_not_asked_for()
finally:
    server.kill()
