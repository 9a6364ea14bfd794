#!/usr/bin/env python3
"""Runs the built program on a long queue, the most machines that it allows, and large arrays."""
import json
import os
import random
import time
from pseudo_terminal import Program

TAKEN = "2027-01-08T09:00:00Z"
rng = random.Random(1)


def job(name, **fields):
    limit = rng.choice([20, 60, 120, 240, 480, 720, 1440, 2880])
    return {"id": name, "limit": f"{limit}m", "typical": f"{rng.randint(1, limit)}m", **fields}


def snapshot(machines, queue_length):
    sizes = [1, 1, 1, 2, 4, 8, 16, 32, 64, 128] * 10 + [machines // 16] * 3 + [machines // 2]
    share = machines // 200
    running = [
        job(f"r{i}", on=f"{i * share + 1}-{(i + 1) * share}", started=TAKEN) for i in range(190)
    ]
    waiting = [job(f"w{i}", machines=rng.choice(sizes)) for i in range(queue_length)]
    waiting.append({"id": "last", "machines": machines // 4, "limit": "2d"})
    maintenance = [
        {"start": "2027-01-11T08:00:00Z", "end": "2027-01-11T16:00:00Z"},
        {"on": f"1-{machines // 8}", "start": "2027-01-08T19:00:00Z", "end": "2027-01-08T21:00:00Z"},
    ]
    maintenance += [
        {"on": f"{i * share + 1}", "start": TAKEN, "end": f"2027-01-08T{10 + i % 12}:00:00Z"}
        for i in range(0, 190, 5)
    ]
    return dict(
        taken=TAKEN, machines=machines, running=running, waiting=waiting, maintenance=maintenance
    )


for machines, queue_length in [(6_000, 10_000), (1_000_000, 300)]:
    with open("large.json", "w") as file:
        json.dump(snapshot(machines, queue_length), file)

    began = time.monotonic()
    with Program("--replay", "large.json") as program:
        program.wait_for(f"{queue_length + 1} waiting")
        program.type("/last\rs")
        program.wait_for("Trying")
        program.type("tg")
        program.wait_for("Gap opens")
        program.quit()
    print(f"{machines} machines, {queue_length} jobs: {time.monotonic() - began:.1f} s")

# Each job of one array follows all of another, which would be 25 million links.
hour = {"machines": 1, "limit": "1h"}
first = [{"id": f"1_{i}", **hour} for i in range(1, 5001)]
second = [{"id": f"2_{i}", "after": ["1_*"], **hour} for i in range(1, 5001)]
with open("large.json", "w") as file:
    json.dump(dict(taken="2027-01-08T08:59:01Z", machines=6000, waiting=first + second), file)

os.environ["TZ"] = "UTC"
began = time.monotonic()
with Program("--replay", "large.json") as program:
    program.wait_for("1_1 1 × 1h now now")
    program.type("/1_5000\r")
    program.wait_for("1_5000 1 × 1h now now")
    for name in ["2_1", "2_5000"]:
        program.type(f"/{name}\r")
        program.wait_for(f"{name} 1 × 1h 10:00 10:00 after 1_1 ")
    program.quit()
print(f"5000 jobs after 5000 others: {time.monotonic() - began:.1f} s")

# An explanation goes back along the whole of this chain, after every key.
chain = [{"id": f"c{i}", "after": [f"c{i - 1}"], "held": i == 0, **hour} for i in range(100_000)]
with open("large.json", "w") as file:
    json.dump(dict(taken=TAKEN, machines=1, waiting=chain), file)

began = time.monotonic()
with Program("--replay", "large.json") as program:
    program.wait_for("100000 waiting")
    program.type("/c99999\r")
    program.wait_for("in a chain led by c0, which is held.")
    program.quit()
print(f"a held chain of 100000 jobs: {time.monotonic() - began:.1f} s")
