"""The large snapshots that several scripts use, and how to save one."""
import json
from datetime import datetime, timedelta


def save(path, machines, taken="2027-01-08T08:59:01Z", **lists):
    """Unless `taken` is given, "now" is Friday at 09:00 in UTC. Returns the path."""
    with open(path, "w") as file:
        json.dump(dict(taken=taken, machines=machines, **lists), file)
    return path


def at(minutes):
    """Returns the time this many minutes after 09:00 on that Friday."""
    return (datetime(2027, 1, 8, 9) + timedelta(minutes=minutes)).isoformat() + "Z"


def hour_job(name, **fields):
    return dict(id=name, user="ann", machines=1, limit="1h", **fields)


def two_arrays():
    """Each job of one array follows all of another, which would be 25 million links."""
    first = [hour_job(f"1_{i}") for i in range(1, 5001)]
    second = [hour_job(f"2_{i}", after=["1_*"]) for i in range(1, 5001)]
    return save("arrays.json", 6000, waiting=first + second)


def held_chain():
    """Each of 100,000 jobs follows the one before it, and the first is held."""
    chain = [hour_job(f"c{i}", after=[f"c{i - 1}"], held=i == 0) for i in range(100_000)]
    return save("chain.json", 1, waiting=chain)
