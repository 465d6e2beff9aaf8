#!/usr/bin/env python3
"""Asks for ATTENTION with 100 trailers and a year of daily trips, of which 500 are listed. Most of
the others were briefly warm, and have been signed off. Half of those were then amended.

The arguments set a trip's minutes and its loads. A fleet that never rests is `1440 2`."""
import concurrent.futures
import sys
import time

from support.server import DAY, Client, fields, running, stamp

MINUTES, LOADS = map(int, sys.argv[1:] or [20, 1])
TRAILERS = [f"t{number}" for number in range(100)]
COLD = "4.0 4.0 20.0 shut running"
WARM = "9.0 4.0 20.0 open idle"

# These are the days of each trailer's listed trips. An overdue trip is the most work to count.
FORGOTTEN = [10, 100, 200]
UNSIGNED = [0, 364]


def drive(trailer):
    truck, staff = Client("TRUCK", trailer), Client("STAFF", "ann")
    loads = " ".join(f"{number}:2:8" for number in range(1, LOADS + 1))
    for day in range(365):
        start, warm = day * DAY + 600, day % 7 + 1
        assert staff.send(f"BEGIN {trailer} day-{day} {stamp(start)} {loads}") == "OK"
        if day not in FORGOTTEN:
            assert staff.send(f"END {trailer} day-{day} {stamp(start + MINUTES)}") == "OK"
        for number in range(1, LOADS + 1):
            lines = [WARM] * warm + [COLD] * (MINUTES - warm)
            assert truck.upload(number, start, lines) == f"OK {MINUTES}"
        if day not in FORGOTTEN + UNSIGNED:
            assert staff.send(f"SIGNOFF {trailer} day-{day} accepted {warm * LOADS}") == "OK"
            if day % 2:
                assert staff.send(f"AMEND {trailer} day-{day} {stamp(start + MINUTES - 15)}") == "OK"


def ask():
    staff = Client("STAFF", "ann")
    began = time.monotonic()
    lines = staff.query("ATTENTION")
    seconds = time.monotonic() - began
    print(f"ATTENTION: {len(lines)} lines in {seconds:.2f} s")

    assert [line.split()[1:4] for line in lines] == [
        [trailer, f"day-{day}", reason]
        for reason, days in [("overdue", FORGOTTEN), ("out_of_range", UNSIGNED)]
        for trailer in sorted(TRAILERS)
        for day in days
    ]
    assert [fields(line)["longest"] for line in lines] == ["7"] * 300 + ["1"] * 200
    assert seconds < 2


if __name__ == "__main__":
    with running(TRAILERS):
        with concurrent.futures.ThreadPoolExecutor(25) as pool:
            list(pool.map(drive, TRAILERS))
        ask()

    with running(TRAILERS):
        ask()
