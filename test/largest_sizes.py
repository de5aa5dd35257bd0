#!/usr/bin/env python3
"""Runs the built server on real sockets, with the largest batches and the most calls that it allows."""
import random
from concurrent.futures import ThreadPoolExecutor
from fractions import Fraction

from harness import Client, product, running_server, stop_cleanly

HIGHEST = "9223372036.854775807"


def ten_stages(limits_for):
    return [{"sample_size": size, "pass_if": limits_for(size)} for size in range(200, 2001, 200)]


# Only the last of ten stages allows any spread, so a batch takes all 2,000 samples.
LARGEST = product("largest", ten_stages(lambda size: [
    {"of": "mean", "max": HIGHEST},
    {"of": "individual", "min": 0},
    {"of": "range", "max": HIGHEST},
    {"of": "sd", "max": HIGHEST},
    {"of": "rsd", "max": 100 if size == 2000 else 0},
]))
# Nor do these pass before their last stage.
UNIFORM = product("uniform", ten_stages(lambda size: [{
    "of": "acceptance_value",
    "k": 2,
    "max": HIGHEST if size == 2000 else 0,
    "reference": {"min": 9_000_000_000, "max": HIGHEST},
    "each_within": 100,
}]))
PURE = product("pure", ten_stages(lambda size: [
    {"of": "mean", "max": 2 if size == 2000 else 1},
]), reporting_limit=1)
SOUND = product("sound", ten_stages(lambda size: [
    {"of": "complies", "allowed_outside": size // 200 - (size < 2000)},
]))
SMALL = product("small", [{"sample_size": 2, "pass_if": [{"of": "mean", "min": 50}]}])
WIDE = product("wide", [{"sample_size": 2000, "pass_if": [{"of": "mean", "min": 50}]}], "n" * 100)


def review_largest_stage(stage, sample):
    """Works out both sides of each comparison, from the textbook's variance."""
    n, total, highest = len(sample), sum(sample), Fraction(HIGHEST)
    assert Fraction(stage["sum"]) == total
    assert Fraction(stage["sum_of_squares"]) == sum(value * value for value in sample)

    variance = sum((value - total / n) ** 2 for value in sample) / (n - 1)
    most_rsd = 100 if n == 2000 else 0
    comparisons = [
        (total, n * highest),
        (0, 0),
        (max(sample) - min(sample), highest),
        (variance * n * (n - 1), highest**2 * n * (n - 1)),
        (100**2 * variance * n * n * (n - 1), most_rsd**2 * total**2 * (n - 1)),
    ]
    assert len(stage["pass_if"]) == len(comparisons)
    for check, (observed, allowed) in zip(stage["pass_if"], comparisons):
        sign = "<" if observed < allowed else "=" if observed == allowed else ">"
        sides = check["arithmetic"][-1].split(f" {sign} ")
        assert [Fraction(side.split(" = ")[-1].split()[0]) for side in sides] == [observed, allowed]
        assert check["status"] == ("met" if observed <= allowed else "broken")


def largest_values():
    rng = random.Random(1)
    return [f"{rng.randrange(9_223_372_036)}.{rng.randrange(10**9):09}" for _ in range(1999)] + [HIGHEST]


def check_largest_batch():
    values = largest_values()
    client = Client()
    client.release("LARGEST", "largest")
    report = client.next_response(lambda params: values[params["sample"] - 1])["result"]

    stages = report["tests"][0]["stages"]
    assert report["verdict"] == "pass" and len(stages) == 10
    for stage in stages:
        review_largest_stage(stage, [Fraction(value) for value in values[:stage["sample_size"]]])
    return report


def check_largest_disputed_batch():
    """Its results come last first, so most are early, and then it's judged both ways."""
    values = largest_values()
    client = Client()

    def reply(sample, value):
        client.send(id=f"BACKWARD/assay/{sample}", result=value)
        return client.receive()["params"]["status"]

    client.release("BACKWARD", "largest")
    assert all(client.receive()["params"]["stage"] == 1 for _ in range(200))
    assert reply(2001, 1) == "not_requested"
    assert all(reply(sample, values[sample - 1]) == "recorded" for sample in range(2000, 1, -1))
    assert sum("not counted" in line for line in client.report("BACKWARD")["tests"][0]["incidents"]) == 1800
    assert reply(1, values[0]) == "recorded"
    assert client.receive()["result"]["verdict"] == "pass"

    assert reply(2000, -1) == "disputed"
    rejection = client.report("BACKWARD")
    assert rejection["reasons"][0] == "assay failed at stage 10"
    assert rejection["tests"][0]["results"][-1] == "-1"
    assert rejection["tests"][0]["incidents"] == [f"sample 2000 has the disputed value {HIGHEST}"]


def last_of_ten_stages(name, measure):
    client = Client()
    client.release(name.upper(), name)
    report = client.next_response(lambda params: measure(params["sample"]))["result"]
    assert report["verdict"] == "pass" and len(report["tests"][0]["stages"]) == 10
    return report["tests"][0]["stages"][-1]


def check_largest_acceptance_value():
    values = [f"{4_000_000_000 + Fraction(value) // 2}.{value[-9:]}" for value in largest_values()]
    lines = last_of_ten_stages("uniform", lambda sample: values[sample - 1])["pass_if"][0]["arithmetic"]

    sample, n = [Fraction(value) for value in values], 2000
    mean = sum(sample) / n
    variance = sum((value - mean) ** 2 for value in sample) / (n - 1)
    room = Fraction(HIGHEST) - (9_000_000_000 - mean)
    sides = [Fraction(side.split(" = ")[-1]) for side in lines[8].split(" < ")]
    assert sides == [2**2 * variance * n * n * (n - 1), room**2 * n * n * (n - 1)]


def check_largest_in_words():
    stage = last_of_ten_stages("pure", lambda sample: "ND" if sample > 1 else 2)
    assert stage["sum"] == "2001"
    stage = last_of_ten_stages("sound", lambda sample: "complies" if sample % 200 else "does not comply")
    assert stage["pass_if"][0]["arithmetic"] == ["10 not complying = 10 allowed"]


def check_most_calls(number):
    client = Client()
    for value in range(257):
        client.release(f"{number}-{value}", "small")
    for _ in range(257):
        response = client.next_response(lambda params: params["batch"].split("-")[1])
        value = int(response["id"].split("-")[1])
        if value == 256:
            assert response["error"]["code"] == 6
        else:
            assert response["result"]["verdict"] == ("pass" if value >= 50 else "reject")


def check_largest_withdrawals():
    """The laboratory reads nothing until each number has a new batch."""
    lab, other = Client(), Client()
    batches = [f"WRONG-{number}" for number in range(16)]
    for batch in batches:
        lab.release(batch, "wide")
    asked = {lab.receive()["id"] for _ in range(16 * 2000)}

    for batch in batches:
        assert other.withdraw(batch)["result"] == {"batch": batch, "product": "wide"}
        other.release(batch, "small")
        assert other.next_response(lambda params: 50)["result"]["verdict"] == "pass"

    ended = []
    for _ in batches:
        cancels = [lab.receive() for _ in range(2000)]
        end = lab.receive()
        assert end["error"]["code"] == 3
        for cancel in cancels:
            assert cancel["method"] == "cancel" and cancel["params"]["id"].startswith(end["id"] + "/")
            asked.remove(cancel["params"]["id"])
        ended.append(end["id"])
    assert not asked and sorted(ended) == sorted(batches)


with running_server([LARGEST, UNIFORM, PURE, SOUND, SMALL, WIDE]):
    largest_report = check_largest_batch()
    check_largest_disputed_batch()
    check_largest_acceptance_value()
    check_largest_in_words()
    with ThreadPoolExecutor(8) as pool:
        list(pool.map(check_most_calls, range(8)))
    check_largest_withdrawals()

# A batch outlives both the process and its product's place in the file.
with running_server([SMALL]) as server:
    client = Client()
    client.release("LARGEST", "largest")
    assert client.receive()["result"] == largest_report
    stop_cleanly(server)
