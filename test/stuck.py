#!/usr/bin/env python3
"""Checks that the screen is as quick and as quiet for a stuck cluster as for a healthy one."""
import os
import random
import time
from command import run
from pseudo_terminal import Program
from snapshots import at, save

os.environ["TZ"] = "UTC"
UP, HOME, END, LEFT, RIGHT = "\x1b[A", "\x1b[H", "\x1b[F", "\x1b[D", "\x1b[C"
REDRAW = "\x0c"
WARNING = "The start may slip: r1 is 1h past its limit."


def screen(path):
    return Program("--replay", path, columns=80, rows=24)


def wait_for_load(programs):
    for program in programs:
        program.wait_for("w1 start:")


def press_keys(programs):
    for keys, shown in [
        (END, "late start:"),
        ("-+" + RIGHT + LEFT + "t", "by typical run times"),
        (HOME, "w1 start:"),
        (END, "late start:"),
        ("-+" + RIGHT + LEFT + "t", "by requested limits"),
    ]:
        for program in programs:
            program.type(keys)
        for program in programs:
            program.wait_for(shown)


def leave_alone(_):
    time.sleep(1)


def check_cost(name, cluster, explanation):
    """In the healthy twin, each running job's limit runs out at 09:01, so the forecast is the same
    but nothing is in doubt. The two run side by side, so that a busy machine slows both."""
    on_time = [{**job, "limit": "2h1m"} for job in cluster["running"]]
    twin = {**cluster, "running": on_time}
    with screen(save("stuck.json", **cluster)) as stuck, screen(save("twin.json", **twin)) as healthy:
        programs, before = [stuck, healthy], [0, 0]
        for step in [wait_for_load, press_keys, leave_alone]:
            step(programs)
            after = [program.processor_seconds() for program in programs]
            cost, usual = (end - start for start, end in zip(before, after))
            print(f"{name}, {step.__name__}: {cost:.2f} s, and {usual:.2f} s if healthy")

            # Two runs of the same snapshot can differ by half, and by more if they're short.
            assert cost <= 2 * usual + 0.1
            before = after

        stuck.type(REDRAW)
        stuck.wait_for(explanation)


def overdue(machines, running, waiting, late_machines=1, late_start=61):
    """The running jobs share the cluster evenly. `waiting` has the widths of bo's jobs."""
    share = machines // running
    late = dict(id="late", user="ann", machines=late_machines, limit="1h", not_before=at(late_start))
    return dict(
        machines=machines,
        running=[
            dict(id=f"r{i + 1}", on=f"{i * share + 1}-{(i + 1) * share}", started=at(-120), limit="1h")
            for i in range(running)
        ],
        waiting=[
            dict(id=f"w{n}", user="bo", machines=width, limit="1h") for n, width in enumerate(waiting, 1)
        ] + [late],
    )


def check_printed(cluster, start, errors):
    result = run("--replay", "--print", "ann", save("stuck.json", **cluster))
    line = f"late\t{cluster['waiting'][-1]['machines']} × 1h\t{start}\t{start}\tdeferred\n"
    assert (result.returncode, result.stdout, result.stderr) == (0, line, errors), result


tied = overdue(160_000, 2_000, [80] * 2_000)
for name, cluster in [
    ("80 machines each", tied),
    ("16 machines each", overdue(160_000, 2_000, [16] * 10_000)),
    ("40 machines each", overdue(160_000, 4_000, [40] * 4_000)),
    ("1 machine each", overdue(20_000, 20_000, [1] * 10_000, late_machines=10_000)),
]:
    check_printed(cluster, "10:01", f"late: {WARNING}\n")
    check_cost(name, cluster, f"{WARNING} It is deferred until 10:01.")

# A minute later, late waits for nobody. With no warning, the explanation comes just after the title.
untied = overdue(160_000, 2_000, [80] * 2_000, late_start=62)
NOT_WARNED = "(no typical run time) It is deferred until 10:02."
check_printed(untied, "10:02", "")
check_cost("no tie", untied, NOT_WARNED)

with screen(save("now.json", **tied)) as program:
    program.wait_for("w1 start:")
    program.type(END)
    program.wait_for(WARNING)
    for cluster, shown in [(untied, NOT_WARNED), (tied, WARNING)]:
        os.replace(save("now.json.new", **cluster), "now.json")
        program.wait_for(shown)

    program.type(UP)
    program.wait_for("w2000 start: 09:01, in 1m (no typical run time) The start may slip: r2000 is 1h")
    program.quit()

rng = random.Random(1)


def divided(total, parts):
    """Returns ranges of random sizes, which together cover all the numbers below the total."""
    edges = [0] + sorted(rng.sample(range(1, total), parts - 1)) + [total]
    return [range(first, end) for first, end in zip(edges, edges[1:])]


def drawn(machines, jobs, is_stopped, is_scattered):
    """About this many jobs are running, and as many wait in each of a few hours that they fill."""
    numbers = range(1, machines + 1)
    if is_scattered:
        numbers = rng.sample(numbers, machines)
    shares = [[str(numbers[i]) for i in part] for part in divided(machines, jobs)]
    closed = [share[0] for share in shares] if is_stopped else []
    room, hours = machines - len(closed), rng.randint(1, 3) * max(1, 500 // jobs)
    widths = [len(part) for _ in range(hours) for part in divided(room, rng.randint(jobs // 2, jobs))]

    cluster = overdue(machines, jobs, widths, rng.choice([1, room]), late_start=1 + 60 * hours)
    for job, share in zip(cluster["running"], shares):
        job.update(on=",".join(share), limit="9h" if is_stopped else "1h")
    if is_stopped:
        cluster["maintenance"] = [dict(on=",".join(closed), start=at(1), end=at(60 * (hours + 1)))]
    return cluster


for jobs in [30, 300, 3_000]:
    for is_stopped, is_scattered in zip([False, True], rng.sample([False, True], 2)):
        machines = rng.randint(60_000, 120_000)
        name = f"{jobs} jobs on {machines} machines, {is_stopped=}, {is_scattered=}"
        check_cost(name, drawn(machines, jobs, is_stopped, is_scattered), "The start may slip: r")
