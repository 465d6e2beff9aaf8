#!/usr/bin/env python3
"""Makes the largest request of each kind, after a kill, while a truck goes on uploading."""
import concurrent.futures
import time

from support.server import DAY, Client, fields, running, stamp

PERIOD = 90 * DAY
COLD = "4.0 4.0 20.0 shut running"
WARM = "9.0 4.0 20.0 shut running"
OPEN = "9.0 4.0 20.0 open idle"

# Each compartment repeats a pattern that's the worst case for some part of the server.
PATTERNS = {
    1: [WARM] * 119 + [OPEN],  # one endless episode, which starts and ends far outside the trip
    2: [WARM, "-"],  # the most gaps and episodes
    3: [OPEN, WARM, COLD],  # the most recoveries
    **{number: [WARM, WARM.replace("running", "idle")] for number in range(4, 9)},  # the most stalls
}


def timed(staff, request):
    began = time.monotonic()
    lines = staff.query(request)
    print(f"{request.split()[0]}: {len(lines)} lines in {time.monotonic() - began:.2f} s")
    return lines


def timed_write(staff, request):
    began = time.monotonic()
    assert staff.send(request) == "OK"
    print(f"{request.split()[0]}: {time.monotonic() - began:.2f} s")


def ask_for_the_most():
    staff = Client("STAFF", "ann")
    loads = " ".join(f"{number}:2:8" for number in PATTERNS)
    for number in range(51):
        assert staff.send(f"BEGIN big run-{number:02} {stamp(PERIOD)} {loads}") == "OK"
    assert staff.send(f"END big run-00 {stamp(2 * PERIOD)}") == "OK"

    period = f"{stamp(PERIOD)} {stamp(2 * PERIOD)}"
    assert len(timed(staff, f"READINGS big 3 {period}")) == PERIOD
    assert len(timed(staff, f"EPISODES big 2 {period}")) == PERIOD // 2
    [episode] = timed(staff, f"EPISODES big 1 {period}")
    assert fields(episode)["minutes"] == str(3 * PERIOD)

    report = timed(staff, "REPORT big run-00")
    assert report[0].startswith(f"trip run-00 out_of_range out_of_range={PERIOD} missing={PERIOD // 2} ")
    assert sum(line.startswith("gap") for line in report) == PERIOD // 2
    assert len(timed(staff, "TRIPS big")) == 50

    attention = timed(staff, "ATTENTION")
    breaches = 6 * PERIOD + PERIOD // 2 + 2 * PERIOD // 3
    assert len(attention) == 51
    assert attention[-1].startswith(f"attention big run-00 out_of_range longest={PERIOD} breaches={breaches} ")
    assert staff.send(f"SIGNOFF big run-00 rejected {breaches}") == "OK"
    assert timed(staff, "ATTENTION") == attention[:-1]

    # Every reading of this trip is a breach, and no other trip shares its days' counts.
    frozen = " ".join(f"{number}:-25:-18" for number in PATTERNS)
    assert staff.send(f"BEGIN big frozen {stamp(PERIOD)} {frozen}") == "OK"
    assert staff.send(f"END big frozen {stamp(PERIOD + 1)}") == "OK"
    timed_write(staff, f"AMEND big frozen {stamp(2 * PERIOD)}")
    timed_write(staff, f"SIGNOFF big frozen rejected {7 * PERIOD + PERIOD // 2} {stamp(2 * PERIOD)}")
    timed_write(staff, f"AMEND big frozen {stamp(2 * PERIOD - 1)}")
    assert timed(staff, "ATTENTION") == attention[:-1]

    date = stamp(2 * PERIOD - 1)[:10]
    assert len(timed(staff, f"TREND big {date}")) == 7 + 8
    assert len(timed(staff, f"WORSENING {date}")) == 6


with running(["big", "small"]):
    truck = Client("TRUCK", "big")
    for number, pattern in PATTERNS.items():
        for day in range(270) if number == 1 else range(90, 180):
            assert truck.upload(number, day * DAY, pattern * (DAY // len(pattern))).startswith("OK")

with running(["big", "small"]) as server, concurrent.futures.ThreadPoolExecutor() as pool:
    asking = pool.submit(ask_for_the_most)
    truck, minute, longest_wait = Client("TRUCK", "small"), 0, 0
    while not asking.done():
        began = time.monotonic()
        assert truck.upload(1, minute, [COLD]) == "OK 1"
        longest_wait = max(longest_wait, time.monotonic() - began)
        minute += 1
        time.sleep(0.05)

    asking.result()
    print(f"the longest that an upload waited: {longest_wait:.2f} s")
