#!/usr/bin/env python3
"""Times the built program on clusters that are full of small jobs, with 10,000 more waiting."""
import os
import random
import time
from command import printed
from pseudo_terminal import Program
from snapshots import at, save

os.environ["TZ"] = "UTC"
DOWN, END = "\x1b[B", "\x1b[F"
QUEUE_LENGTH = 10_000
SECONDS_TO_LOAD = {6_000: 5, 20_000: 60}
SECONDS_FOR_KEY = 1


def check(name, machines, running, waiting, maintenance=()):
    """Times --print and the keys, and returns the printed lines."""
    waiting = [{"id": f"w{n}", "user": "ann", **job} for n, job in enumerate(waiting, 1)]
    path = save("small.json", machines, running=running, waiting=waiting, maintenance=maintenance)

    began = time.monotonic()
    lines = printed(path, timeout=SECONDS_TO_LOAD[machines])
    printing = time.monotonic() - began
    assert len(lines) == QUEUE_LENGTH

    slowest = 0
    with Program("--replay", path) as program:
        program.wait_for("w1 start:")
        for key, shown in [
            (DOWN, "w2 start:"),
            (END, "w10000 start:"),
            ("t", "by typical run times"),
            ("g", "Gap opens"),
        ]:
            began = time.monotonic()
            program.type(key)
            program.wait_for(shown)
            slowest = max(slowest, time.monotonic() - began)
        program.quit()

    print(f"{name}, {machines} machines: {printing:.1f} s to print, {slowest:.2f} s for a key")
    assert slowest < SECONDS_FOR_KEY
    return lines


def one_each(machines, limit):
    """Machine N runs rN, which started N minutes ago."""
    return [dict(id=f"r{n}", on=f"{n}", started=at(-n), limit=limit) for n in range(1, machines + 1)]


lines = check("alike", 6_000, one_each(6_000, "7d"), [dict(machines=1, limit="7d")] * QUEUE_LENGTH)
assert lines[-1] == "w10000\t1 × 7d\tJan 20 23:39\tJan 20 23:39\tbehind w4000"
check("alike", 20_000, one_each(20_000, "14d"), [dict(machines=1, limit="14d")] * QUEUE_LENGTH)

rng = random.Random(1)


def times(longest):
    limit = rng.randint(longest // 10, longest)
    return dict(limit=f"{limit}m", typical=f"{rng.randint(1, limit)}m")


def scattered(machines, longest):
    """Each job has up to four machines, from anywhere in the cluster. Some are overdue."""
    idle = rng.sample(range(1, machines + 1), machines)
    while idle:
        on = [idle.pop() for _ in range(min(rng.randint(1, 4), len(idle)))]
        started = at(-rng.randint(1, longest // 5))
        yield dict(id=f"r{on[0]}", on=",".join(map(str, on)), started=started, **times(longest))


def repairs(machines, longest):
    """One machine in ten has a window of its own, which may stop a job."""
    for machine in rng.sample(range(1, machines + 1), machines // 10):
        start = rng.randint(-60, 2 * longest)
        yield dict(on=f"{machine}", start=at(start), end=at(start + rng.randint(60, 600)))


for machines, longest in [(6_000, 7 * 1440), (20_000, 14 * 1440)]:
    for name, widths, windows in [
        ("narrow", range(1, 9), []),
        ("mixed", [1, 1, 2, 4, 8, 16, 64, 256] * 20 + [1024, machines // 2], []),
        ("wide", range(machines // 2, machines), []),
        ("narrow, with repairs", range(1, 9), list(repairs(machines, longest))),
    ]:
        waiting = [dict(machines=rng.choice(widths), **times(longest)) for _ in range(QUEUE_LENGTH)]
        check(name, machines, list(scattered(machines, longest)), waiting, windows)
