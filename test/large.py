#!/usr/bin/env python3
"""Runs the built program on a long queue, the most machines that it allows, and large arrays."""
import os
import random
import time
from pseudo_terminal import Program
from snapshots import held_chain, save, two_arrays

TAKEN = "2027-01-08T09:00:00Z"
rng = random.Random(1)


def job(name, **fields):
    limit = rng.choice([20, 60, 120, 240, 480, 720, 1440, 2880])
    return {"id": name, "limit": f"{limit}m", "typical": f"{rng.randint(1, limit)}m", **fields}


def snapshot(machines, queue_length):
    sizes = [1, 1, 1, 2, 4, 8, 16, 32, 64, 128] * 10 + [machines // 16] * 3 + [machines // 2]
    share = machines // 200
    running = [
        job(f"r{i}", on=f"{i * share + 1}-{(i + 1) * share}", started=TAKEN) for i in range(190)
    ]
    waiting = [job(f"w{i}", machines=rng.choice(sizes)) for i in range(queue_length)]
    waiting.append({"id": "last", "machines": machines // 4, "limit": "2d"})
    maintenance = [
        {"start": "2027-01-11T08:00:00Z", "end": "2027-01-11T16:00:00Z"},
        {"on": f"1-{machines // 8}", "start": "2027-01-08T19:00:00Z", "end": "2027-01-08T21:00:00Z"},
    ]
    maintenance += [
        {"on": f"{i * share + 1}", "start": TAKEN, "end": f"2027-01-08T{10 + i % 12}:00:00Z"}
        for i in range(0, 190, 5)
    ]
    lists = dict(running=running, waiting=waiting, maintenance=maintenance)
    return save("large.json", machines, TAKEN, **lists)


for machines, queue_length in [(6_000, 10_000), (1_000_000, 300)]:
    path = snapshot(machines, queue_length)
    began = time.monotonic()
    with Program("--replay", path) as program:
        program.wait_for(f"{queue_length + 1} waiting")
        program.type("/last\rs")
        program.wait_for("Trying")
        program.type("tg")
        program.wait_for("Gap opens")
        program.quit()
    print(f"{machines} machines, {queue_length} jobs: {time.monotonic() - began:.1f} s")

os.environ["TZ"] = "UTC"
path = two_arrays()
began = time.monotonic()
with Program("--replay", path) as program:
    program.wait_for("1_1 ann 1 × 1h now now")
    program.type("/1_5000\r")
    program.wait_for("1_5000 ann 1 × 1h now now")
    for name in ["2_1", "2_5000"]:
        program.type(f"/{name}\r")
        program.wait_for(f"{name} ann 1 × 1h 10:00 10:00 after 1_1 ")
    program.quit()
print(f"5000 jobs after 5000 others: {time.monotonic() - began:.1f} s")

# An explanation goes back along the whole of this chain, after every key.
path = held_chain()
began = time.monotonic()
with Program("--replay", path) as program:
    program.wait_for("100000 waiting")
    program.type("/c99999\r")
    program.wait_for("in a chain led by c0 (ann), which is held.")
    program.quit()
print(f"a held chain of 100000 jobs: {time.monotonic() - began:.1f} s")
