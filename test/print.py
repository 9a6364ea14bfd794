#!/usr/bin/env python3
"""Runs the built program, $PROGRAM, with --print, as a script would."""
import json
import os
import subprocess
import time


def run(*arguments, stdout=subprocess.PIPE):
    return subprocess.run(
        [os.environ["PROGRAM"], *arguments],
        stdin=subprocess.DEVNULL,
        stdout=stdout,
        env={**os.environ, "TZ": "UTC"},
        encoding="utf-8",
        timeout=60,
    )


def printed(machines, jobs, taken="2027-01-08T08:59:01Z"):
    """Gives ann these jobs, each of 1 × 1h, and returns her lines."""
    waiting = [{"user": "ann", "machines": 1, "limit": "1h", **job} for job in jobs]
    with open("print.json", "w") as file:
        json.dump(dict(taken=taken, machines=machines, waiting=waiting), file)

    began = time.monotonic()
    result = run("--replay", "--print", "ann", "print.json")
    print(f"{machines} machines, {len(jobs)} jobs: {time.monotonic() - began:.1f} s")
    assert result.returncode == 0
    return result.stdout.splitlines()


assert "--print ann now.json" in run("--help").stdout

# The real clock moves on between any two readings, but that mustn't make a replay's start "due".
lines = printed(1, [{"id": "a"}], taken="2027-01-08T09:00:00Z")
assert lines == ["a\t1 × 1h\tnow\tnow\tmachines are free"]

# A script has to be able to tell lines that were lost from a user who has no jobs.
with open("/dev/full", "w") as full_disk:
    assert run("--replay", "--print", "ann", "print.json", stdout=full_disk).returncode == 101

first = [f"1_{i}" for i in range(1, 5001)]
second = [f"2_{i}" for i in range(1, 5001)]
jobs = [{"id": name} for name in first] + [{"id": name, "after": ["1_*"]} for name in second]
expected = [f"{name}\t1 × 1h\tnow\tnow\tmachines are free" for name in first]
expected += [f"{name}\t1 × 1h\t10:00\t10:00\tafter 1_1" for name in second]
assert printed(6000, jobs) == expected

# Indexing the queue again for each of these reasons would take minutes.
chain = [{"id": f"c{i}", "after": [f"c{i - 1}"], "held": i == 0} for i in range(100_000)]
reasons = ["held"] + [f"after c{i}" for i in range(99_999)]
assert printed(1, chain) == [f"c{i}\t1 × 1h\theld\theld\t{why}" for i, why in enumerate(reasons)]
