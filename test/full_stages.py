#!/usr/bin/env python3
"""Fills every quota, with every override in every stage, and has all the clients that fit work at once."""
from support.full_site import DAYS, after_sunrise, fill_compartment, fill_schedules, fill_weather, full_tracks, long_name
from support.harness import Server, all_at_once, as_many_as_fit, clock, timed

STAGES = DAYS[44::44]

# Heating follows the sunrise, which moves round the clock and back, so it meets every venting period.
SUNRISES = [*range(0, 1440, 90), *range(1260, 0, -180)]
DAYLIGHT = f"DAYLIGHT {DAYS[0]} " + " ".join(f"{clock(SUNRISES[n % len(SUNRISES)])}-23:59" for n in range(1100))
PERIODS = full_tracks(
    long_name,
    heat=lambda n: {"start": after_sunrise(n * 80 - 720), "ramp": 60, "temp": 15, "boost": 1},
    vent=lambda n: {"start": clock(n * 90), "ramp": 89, "temp": 30, "boost": 1},
)

# With a margin of 20, every pair that meets clashes. The model gives 256 for the schedule, and this
# many for each compartment that follows it.
CLASHES = 6565


def fill(client):
    """Two compartments follow schedule 0, which is made to clash. The rest follow 1, whose periods are renamed."""
    fill_weather(client)
    fill_schedules(client, map(long_name, range(20)), PERIODS)
    for n in range(100):
        fill_compartment(client, long_name(n), long_name(0 if n < 2 else 1), PERIODS, STAGES)


def work_at_once(crowd, light):
    """Half of them meet thousands of problems, while the rest commit."""
    checkers, committers = crowd[::2], crowd[1::2]
    for request in (f"EDIT schedule {long_name(0)}", "SET margin 20"):
        assert all_at_once(checkers, request) == {"OK"}
    for n, each in enumerate(committers):
        each.ok(f"EDIT compartment {long_name(n)}")
        each.ok(f"SET light 0 {light} in {STAGES[-1]}")

    for each in checkers:
        each.send("CHECK\nCOMMIT")
    assert all_at_once(committers, "COMMIT") == {"OK"}
    for each in checkers * 2:
        *lines, status = each.reply()
        assert (len(lines), status) == (1000, f"ERR problems {256 + 2 * CLASHES} found"), status

    subject = f"compartment {long_name(0)}"
    assert f"override light 0 {light}" in crowd[0].ok(f"SHOW {subject} {DAYS[-1]}")
    for request in (f"EXPLAIN {subject} {STAGES[-1]} 00:00", f"PREVIEW {subject} {DAYS[43]} {DAYS[45]} 1"):
        assert all_at_once(crowd, request) == {"OK"}


def rename_at_once(crowd):
    """They all pass every name along by one period, in the schedule that 2,450 stages follow."""
    averages = f"AVERAGES compartment {long_name(99)} {DAYS[43]} {DAYS[45]}"
    before = crowd[0].ok(averages)
    assert all_at_once(crowd, f"EDIT schedule {long_name(1)}") == {"OK"}
    for track in ("heat", "vent"):
        for old, new in [(n, n + 1) for n in reversed(range(16))] + [(16, 0)]:
            assert all_at_once(crowd, f"RENAME {track} {long_name(old)} {long_name(new)}") == {"OK"}
    assert all_at_once(crowd, averages) == {"OK"}

    crowd[0].ok("COMMIT")
    assert crowd[0].ok(averages) == before
    assert all_at_once(crowd[1:], "DISCARD") == {"OK"}


with Server(megabytes=48):
    crowd = as_many_as_fit()
    with timed("fill the site"):
        fill(crowd[0])
    with timed("check all of it"):
        crowd[0].ok(DAYLIGHT)
    with timed("average 25 stages"):
        assert len(crowd[0].ok(f"AVERAGES compartment {long_name(99)} {DAYS[0]} {DAYS[-1]}")) == 1100

for megabytes, clients in ((48, 2), (64, 8), (96, 20), (128, 32)):
    with Server(megabytes):
        crowd = as_many_as_fit()
        assert len(crowd) == clients
        if megabytes in (48, 128):
            with timed(f"{clients} clients rename every period"):
                rename_at_once(crowd)
        with timed(f"{clients} clients in {megabytes} MB"):
            work_at_once(crowd, megabytes)
