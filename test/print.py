#!/usr/bin/env python3
"""Checks what --print gives on a real clock, on a full disk and for long queues."""
from command import printed, run
from snapshots import held_chain, hour_job, save, two_arrays

assert "--print ann now.json" in run("--help").stdout

# The real clock moves on between any two readings, but that mustn't make a replay's start "due".
one_job = save("one.json", 1, taken="2027-01-08T09:00:00Z", waiting=[hour_job("a")])
assert printed(one_job) == ["a\t1 × 1h\tnow\tnow\tmachines are free"]

# A script has to be able to tell lines that were lost from a user who has no jobs.
with open("/dev/full", "w") as full_disk:
    assert run("--replay", "--print", "ann", one_job, stdout=full_disk).returncode == 101

expected = [f"1_{i}\t1 × 1h\tnow\tnow\tmachines are free" for i in range(1, 5001)]
expected += [f"2_{i}\t1 × 1h\t10:00\t10:00\tafter 1_1" for i in range(1, 5001)]
assert printed(two_arrays()) == expected

# Indexing the queue again for each of these reasons would take minutes.
reasons = ["held"] + [f"after c{i}" for i in range(99_999)]
assert printed(held_chain()) == [f"c{i}\t1 × 1h\theld\theld\t{why}" for i, why in enumerate(reasons)]
