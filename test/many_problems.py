#!/usr/bin/env python3
"""Has every client of a server with little memory meet tens of thousands of problems at once."""
from support.full_site import after_sunrise, fill_compartment, fill_schedules, fill_weather, full_tracks, long_name
from support.harness import Server, all_at_once, as_many_as_fit, clock

# Heating follows the sunrise, which moves round the clock, so it meets every venting period.
DAYLIGHT = "DAYLIGHT 2027-01-01 " + " ".join(f"{clock(45 * n)}-23:59" for n in range(32))
PERIODS = full_tracks(
    long_name,
    heat=lambda n: {"start": after_sunrise(n * 90 - 720), "ramp": 89, "temp": 15, "boost": 1},
    vent=lambda n: {"start": clock(n * 90), "ramp": 89, "temp": 30, "boost": 1},
)
PAIRS = 16 * 16


def fill_settings(client):
    """The compartments all follow one schedule, so each has all of its problems."""
    fill_schedules(client, map(long_name, range(20)), PERIODS)
    for n in range(100):
        fill_compartment(client, long_name(n), long_name(0), PERIODS)


def set_margins(client, margin):
    for schedule in range(20):
        for request in (f"EDIT schedule {long_name(schedule)}", f"SET margin {margin}", "COMMIT"):
            client.ok(request)


def check_refused(crowd, request, count):
    for each in crowd:
        each.send(request)
    for each in crowd:
        *lines, status = each.reply()
        assert (len(lines), status) == (1000, f"ERR problems {count} found"), (request[:20], status)


def check_drafts(crowd):
    for request in (f"EDIT schedule {long_name(0)}", "SET margin 20"):
        assert all_at_once(crowd, request) == {"OK"}
    for request in ("CHECK", "COMMIT"):
        check_refused(crowd, request, 101 * PAIRS)
    assert all_at_once(crowd, "DISCARD") == {"OK"}


with Server(megabytes=128):
    crowd = as_many_as_fit()
    assert len(crowd) >= 30
    fill_settings(crowd[0])
    fill_weather(crowd[0])

    set_margins(crowd[0], 20)
    check_refused(crowd, DAYLIGHT, 120 * PAIRS)

    set_margins(crowd[0], 1)
    crowd[0].ok(DAYLIGHT)
    check_drafts(crowd)

# With less memory, what's saved takes a larger share of it.
for megabytes in (48, 64, 80, 96):
    with Server(megabytes):
        crowd = as_many_as_fit()
        assert len(crowd) >= 2
        check_drafts(crowd)
