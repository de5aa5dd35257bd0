#!/usr/bin/env python3
"""Runs example/lab.py against the built server."""
import json
import os
import random
import re
import subprocess
import sys
import textwrap

from harness import EXAMPLE, PORT, ROOT, TOKEN, Client, running_server


def run(batch, product, *tests):
    command = [sys.executable, ROOT / "example/lab.py", str(PORT), batch, product, *tests]
    environment = {**os.environ, "TOKEN": TOKEN}
    return subprocess.run(command, env=environment, capture_output=True, text=True, timeout=60)


def printed_report(*arguments):
    done = run(*arguments)
    assert done.returncode == 0, (arguments, done.stderr)
    return json.loads(done.stdout)


def expect_refusal(done, test):
    assert done.returncode != 0 and done.stdout == "", done.args[3:]
    assert test in done.stderr and "Traceback" not in done.stderr, done.stderr


def check_refusals():
    faults = {"water=0.9 water=0.2": "water", "water=0,9": "water", "water": "water", "water=0.2 watr=0.9": "watr"}
    for number, (tests, at_fault) in enumerate(faults.items()):
        expect_refusal(run(f"R{number}", "tablets", "assay=100,100", *tests.split()), at_fault)
        report = Client().report(f"R{number}")
        assert report is None or (report["verdict"], report["tests"][1]["results"]) == ("hold", [None])


def check_values_that_are_not_asked_for():
    report = printed_report("U1", "tablets", "assay=100,100,10", "water=0.2")
    assert report["verdict"] == "pass"
    assert report["tests"][0]["incidents"] == ["sample 3 has the value 10 but is not counted"]
    assert printed_report("U1", "tablets", "water=0.9")["verdict"] == "reject"


def saved_values(report):
    """Each test, sample and value that a report has, whether or not it counts."""
    found = set()
    for test in report["tests"] if report else []:
        found |= {(test["name"], at, value) for at, value in enumerate(test["results"], 1) if value}
        for incident in test["incidents"]:
            if match := re.match(r"sample (\d+) has the (?:disputed )?value (\S+)", incident):
                found.add((test["name"], int(match[1]), match[2].strip('"')))
    return found


def check_drawn_runs():
    """A run either saves every value or is refused, on a new batch or on one that has results."""
    rng, server = random.Random(1), Client()
    samples = {"assay": 4, "water": 1, "watr": 0}
    values = {"assay": ["100", "100", "97", "80", "n/a"], "water": ["0.2", "0.2", "0.9"], "watr": ["0.9"]}
    for number in range(120):
        batch = f"D{number // 3}"
        names = rng.sample(["assay", "water"], rng.randint(0, 2))
        if rng.random() < 0.2:
            names.insert(rng.randint(0, len(names)), rng.choice(list(samples)))
        counts = [rng.choices([0, rng.randint(1, samples[name] or 1), samples[name] + 1], [1, 16, 2])[0] for name in names]
        tests = [(name, rng.choices(values[name], k=count)) for name, count in zip(names, counts)]
        at_fault = {name for name, listed in tests if names.count(name) > 1 or not 1 <= len(listed) <= samples[name]}
        given = {(name, at, value) for name, listed in tests for at, value in enumerate(listed, 1)}

        before = saved_values(server.report(batch))
        done = run(batch, "tablets", *(f"{name}={','.join(listed)}" if listed else name for name, listed in tests))
        standing = server.report(batch)
        if at_fault:
            expect_refusal(done, next((name for name in at_fault if name in done.stderr), "its test"))
            assert not any(name in at_fault for name, _, _ in saved_values(standing) - before), tests
        else:
            assert done.returncode == 0 and json.loads(done.stdout) == standing, (tests, done.stderr)
            assert saved_values(standing) == before | given, tests


def check_readme():
    text = (ROOT / "README.md").read_text().replace("\\\n", "")
    first_run = re.search(r"example/lab\.py 7400 (.*)", text)[1]
    shown = textwrap.dedent(re.search(r"^    \{$.*?^    \}\n", text, re.M | re.S)[0])
    assert run(*first_run.split()).stdout == shown

    runs = re.findall(r"example/lab\.py 7400 (.*?) +# (?:still )?(\w+)", text)
    assert len(runs) == 5
    verdicts = {"passes": "pass", "held": "hold", "rejected": "reject"}
    for arguments, outcome in runs:
        assert printed_report(*arguments.split())["verdict"] == verdicts[outcome]


with running_server(EXAMPLE):
    check_readme()
    check_drawn_runs()
    check_refusals()
    check_values_that_are_not_asked_for()
