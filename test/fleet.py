#!/usr/bin/env python3
"""Drives a simulated fleet through eight weeks of spring, and checks the server's answers against
what really happened. The trucks upload at the same time, in shuffled batches of any size.

An argument sets how many trailers there are of each kind."""
import collections
import concurrent.futures
import math
import random
import sys

from support.server import DAY, Client, fields, running, stamp

MINUTES = 56 * DAY
BREAKDOWN = MINUTES - 2 * DAY


def capacity(kind, minute):
    """The share of its cooling power that a unit has left."""
    if kind == "wearing":
        return 0.95 ** (minute / (7 * DAY))
    return 0.05 if kind == "broken" and minute >= BREAKDOWN else 1


def simulate(kind, setpoint, rng):
    """Returns each minute's line and air temperature, and what was warming the air, if anything."""
    air, is_running, door_left, weather = setpoint, False, 0, 0
    for minute in range(MINUTES):
        weather = 0.9997 * weather + rng.gauss(0, 0.07)
        outdoor = 14 + 14 * minute / MINUTES + weather - 5 * math.cos(2 * math.pi * minute / DAY)
        is_defrosting = 100 <= minute % 360 < 120
        if door_left == 0 and 150 <= minute % 360 < 350 and rng.random() < 1 / 120:
            door_left = rng.randint(4, 15)
        is_open, door_left = door_left > 0, max(door_left - 1, 0)

        is_running = air > setpoint + (-0.5 if is_running else 0.5) and not (is_open or is_defrosting)
        air += (outdoor - air) * (0.025 if is_open else 0.004) + 0.2 * is_defrosting
        air -= is_running * capacity(kind, minute) * (0.75 - 0.009 * outdoor) * rng.uniform(0.5, 1.5)

        shown = round(air + rng.gauss(0, 0.05), 1)
        states = f"{'open' if is_open else 'shut'} {'running' if is_running else 'idle'}"
        truth = "door" if is_open else "defrost" if is_defrosting else None
        yield f"{shown:.1f} {setpoint} {outdoor:.1f} {states}", shown, truth


def drive(name):
    rng = random.Random(name)
    kind, number = name.split("-")
    setpoint = [3, -20][int(number) % 2]
    lines, airs, truths = zip(*simulate(kind, setpoint, rng))

    batches, start = [], 0
    while start < MINUTES:
        size = rng.randint(1, DAY)
        batches.append((start, lines[start : start + size]))
        start += size
    rng.shuffle(batches)
    truck = Client("TRUCK", name)
    for start, batch in batches:
        assert truck.upload(1, start, batch) == f"OK {len(batch)}"

    staff = Client("STAFF", "ann")
    low, high = setpoint - 1, setpoint + 4
    assert staff.send(f"BEGIN {name} spring {stamp(0)} 1:{low}:{high}") == "OK"
    assert staff.send(f"END {name} spring {stamp(MINUTES)}") == "OK"
    report = staff.query(f"REPORT {name} spring")
    assert int(fields(report[0])["out_of_range"]) == sum(not low <= air <= high for air in airs)
    explained = sum(int(fields(line)["minutes"]) for line in report if line.startswith("cause"))
    assert explained == sum(air > high for air in airs)

    # Pairs each episode's true cause with the one that the server gave it.
    outcomes = collections.Counter()
    minute_at = {stamp(minute): minute for minute in range(MINUTES + 1)}
    for line in staff.query(f"EPISODES {name} 1 {stamp(0)} {stamp(MINUTES)}"):
        start, end = minute_at[fields(line)["from"]], minute_at[fields(line)["to"]]
        if kind == "broken" and end > BREAKDOWN + 120:
            outcomes["failing_cooling", line.split()[1]] += 1
        elif fields(line)["whole"] == "yes":
            outcomes[next(filter(None, truths[start:end]), "unclear"), line.split()[1]] += 1
    return outcomes


def main():
    count = int(sys.argv[1]) if len(sys.argv) > 1 else 4
    names = [f"{kind}-{n}" for kind in ["sound", "wearing", "broken"] for n in range(count)]
    with running(names) as server:
        with concurrent.futures.ProcessPoolExecutor(3) as pool:
            outcomes = sum(pool.map(drive, names), collections.Counter())
        worsening = Client("STAFF", "ann").query("WORSENING " + stamp(MINUTES - 1)[:10])
        server.terminate()
        assert server.wait(10) == 0

    print(dict(outcomes), *worsening, sep="\n")
    for cause in ["door", "defrost", "failing_cooling"]:
        total = sum(number for (truth, _), number in outcomes.items() if truth == cause)
        assert outcomes[cause, cause] >= 0.95 * total > 0, cause

    listed = {line.split()[1]: line for line in worsening}
    assert sorted(listed) == sorted(name for name in names if not name.startswith("sound"))
    for name, line in listed.items():
        # In the hottest weather, a worn unit can really stall.
        has_stalled = name.startswith("broken") or int(fields(line)["stalled_minutes"]) >= 60
        assert line.split()[3] == ("failing" if has_stalled else "slower"), line
        if name.startswith("wearing"):
            assert int(fields(line)["slowdown"].rstrip("%")) >= 15, line


if __name__ == "__main__":
    main()
