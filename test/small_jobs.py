#!/usr/bin/env python3
"""Times the built program on clusters that are full of small jobs, with 10,000 more waiting."""
import json
import os
import subprocess
import time
from datetime import datetime, timedelta
from pseudo_terminal import Program

os.environ["TZ"] = "UTC"
DOWN, END = "\x1b[B", "\x1b[F"
QUEUE_LENGTH = 10_000
SECONDS_TO_LOAD = {6_000: 5, 20_000: 60}
SECONDS_FOR_KEY = 1


def at(minutes):
    return (datetime(2027, 1, 8, 9) + timedelta(minutes=minutes)).isoformat() + "Z"


def check(name, machines, running, waiting, maintenance=()):
    """Times --print and the keys, and returns the printed lines."""
    waiting = [{"id": f"w{n}", "user": "ann", **job} for n, job in enumerate(waiting, 1)]
    with open("small.json", "w") as file:
        lists = dict(running=running, waiting=waiting, maintenance=maintenance)
        json.dump(dict(taken="2027-01-08T08:59:01Z", machines=machines, **lists), file)

    began = time.monotonic()
    lines = subprocess.run(
        [os.environ["PROGRAM"], "--replay", "--print", "ann", "small.json"],
        capture_output=True,
        check=True,
        encoding="utf-8",
        timeout=SECONDS_TO_LOAD[machines],
    ).stdout.splitlines()
    printing = time.monotonic() - began
    assert len(lines) == QUEUE_LENGTH

    slowest = 0
    with Program("--replay", "small.json") as program:
        program.wait_for("w1 start:")
        for key, shown in [
            (DOWN, "w2 start:"),
            (END, "w10000 start:"),
            ("t", "by typical run times"),
            ("g", "Gap opens"),
        ]:
            began = time.monotonic()
            program.type(key)
            program.wait_for(shown)
            slowest = max(slowest, time.monotonic() - began)
        program.quit()

    print(f"{name}, {machines} machines: {printing:.1f} s to print, {slowest:.2f} s for a key")
    assert slowest < SECONDS_FOR_KEY
    return lines


def one_each(machines, limit):
    """Machine N runs rN, which started N minutes ago."""
    return [dict(id=f"r{n}", on=f"{n}", started=at(-n), limit=limit) for n in range(1, machines + 1)]


lines = check("alike", 6_000, one_each(6_000, "7d"), [dict(machines=1, limit="7d")] * QUEUE_LENGTH)
assert lines[-1] == "w10000\t1 × 7d\tJan 20 23:39\tJan 20 23:39\tbehind w4000"
check("alike", 20_000, one_each(20_000, "14d"), [dict(machines=1, limit="14d")] * QUEUE_LENGTH)
