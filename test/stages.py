#!/usr/bin/env python3
"""Fills every quota, with every override in every stage, and has all the clients that fit work at once."""
import datetime

from harness import Server, all_at_once, as_many_as_fit, clock, timed

DAYS = [datetime.date(2027, 1, 1) + datetime.timedelta(n) for n in range(1100)]
STAGES = DAYS[44::44]

# Heating follows the sunrise, which moves round the clock and back, so it meets every venting period.
SUNRISES = [*range(0, 1440, 90), *range(1260, 0, -180)]
DAYLIGHT = f"DAYLIGHT {DAYS[0]} " + " ".join(f"{clock(SUNRISES[n % len(SUNRISES)])}-23:59" for n in range(1100))

# With a margin of 20, every pair that meets clashes. plain.py gives 256 for the schedule, and this
# many for each compartment that follows it.
CLASHES = 6565


def name(n):
    """The longest names take the most memory."""
    return f"{n:032}"


def periods():
    for n in range(16):
        offset = n * 80 - 720
        start = f"sunrise{'-' if offset < 0 else '+'}{clock(abs(offset))}"
        yield f"heat {name(n)}", {"start": start, "ramp": 60, "temp": 15, "boost": 1}
        yield f"vent {name(n)}", {"start": clock(n * 90), "ramp": 89, "temp": 30, "boost": 1}


def fill(client):
    readings = " ".join(f"{clock(minute)}={minute}" for minute in range(1440))
    for day in DAYS:
        client.ok(f"WEATHER {day} {readings}")

    for schedule in range(20):
        client.ok(f"EDIT schedule {name(schedule)}")
        for period, settings in periods():
            client.ok(f"ADD {period} " + " ".join(map(str, settings.values())))
        client.ok("COMMIT")

    for compartment in range(100):
        client.ok(f"EDIT compartment {name(compartment)} {name(0 if compartment < 2 else 1)}")
        for period, settings in periods():
            for field, value in settings.items():
                client.ok(f"SET {period} {field} {value}")
        for date in STAGES:
            client.ok(f"STAGE {date}")
        client.ok("COMMIT")


def work_at_once(crowd, light):
    """Half of them meet thousands of problems, while the rest commit."""
    checkers, committers = crowd[::2], crowd[1::2]
    for request in (f"EDIT schedule {name(0)}", "SET margin 20"):
        assert all_at_once(checkers, request) == {"OK"}
    for n, each in enumerate(committers):
        each.ok(f"EDIT compartment {name(n)}")
        each.ok(f"SET light 0 {light} in {STAGES[-1]}")

    for each in checkers:
        each.send("CHECK\nCOMMIT")
    assert all_at_once(committers, "COMMIT") == {"OK"}
    for each in checkers * 2:
        *lines, status = each.reply()
        assert (len(lines), status) == (1000, f"ERR problems {256 + 2 * CLASHES} found"), status

    subject = f"compartment {name(0)}"
    assert f"override light 0 {light}" in crowd[0].ok(f"SHOW {subject} {DAYS[-1]}")
    for request in (f"EXPLAIN {subject} {STAGES[-1]} 00:00", f"PREVIEW {subject} {DAYS[43]} {DAYS[45]} 1"):
        assert all_at_once(crowd, request) == {"OK"}


def rename_at_once(crowd):
    """They all pass every name along by one period, in the schedule that 2,450 stages follow."""
    averages = f"AVERAGES compartment {name(99)} {DAYS[43]} {DAYS[45]}"
    before = crowd[0].ok(averages)
    assert all_at_once(crowd, f"EDIT schedule {name(1)}") == {"OK"}
    for track in ("heat", "vent"):
        for old, new in [(n, n + 1) for n in reversed(range(16))] + [(16, 0)]:
            assert all_at_once(crowd, f"RENAME {track} {name(old)} {name(new)}") == {"OK"}
    assert all_at_once(crowd, averages) == {"OK"}

    crowd[0].ok("COMMIT")
    assert crowd[0].ok(averages) == before
    assert all_at_once(crowd[1:], "DISCARD") == {"OK"}


with Server(megabytes=48):
    crowd = as_many_as_fit()
    with timed("fill the site"):
        fill(crowd[0])
    with timed("check all of it"):
        crowd[0].ok(DAYLIGHT)
    with timed("average 25 stages"):
        assert len(crowd[0].ok(f"AVERAGES compartment {name(99)} {DAYS[0]} {DAYS[-1]}")) == 1100

for megabytes, clients in ((48, 2), (64, 8), (96, 20), (128, 32)):
    with Server(megabytes):
        crowd = as_many_as_fit()
        assert len(crowd) == clients
        if megabytes in (48, 128):
            with timed(f"{clients} clients rename every period"):
                rename_at_once(crowd)
        with timed(f"{clients} clients in {megabytes} MB"):
            work_at_once(crowd, megabytes)
