#!/usr/bin/env python3
"""Has every client of a server with little memory meet tens of thousands of problems at once."""
import datetime

from harness import Server, all_at_once, as_many_as_fit, clock

# Heating follows the sunrise, which moves round the clock, so it meets every venting period.
DAYLIGHT = "DAYLIGHT 2027-01-01 " + " ".join(f"{clock(45 * n)}-23:59" for n in range(32))
PAIRS = 16 * 16


def name(n):
    """The longest names take the most memory."""
    return f"{n:032}"


def periods():
    for n in range(16):
        offset = n * 90 - 720
        start = f"sunrise{'-' if offset < 0 else '+'}{clock(abs(offset))}"
        yield f"heat {name(n)}", {"start": start, "ramp": 89, "temp": 15, "boost": 1}
        yield f"vent {name(n)}", {"start": clock(n * 90), "ramp": 89, "temp": 30, "boost": 1}


def fill_settings(client):
    for schedule in range(20):
        client.ok(f"EDIT schedule {name(schedule)}")
        for period, settings in periods():
            client.ok(f"ADD {period} " + " ".join(map(str, settings.values())))
        client.ok("COMMIT")

    for compartment in range(100):
        client.ok(f"EDIT compartment {name(compartment)} {name(0)}")
        for period, settings in periods():
            for field, value in settings.items():
                client.ok(f"SET {period} {field} {value}")
        client.ok("COMMIT")


def set_margins(client, margin):
    for schedule in range(20):
        for request in (f"EDIT schedule {name(schedule)}", f"SET margin {margin}", "COMMIT"):
            client.ok(request)


def check_refused(crowd, request, count):
    for each in crowd:
        each.send(request)
    for each in crowd:
        *lines, status = each.reply()
        assert (len(lines), status) == (1000, f"ERR problems {count} found"), (request[:20], status)


def fill_weather(client):
    readings = " ".join(f"{clock(minute)}={minute}" for minute in range(1440))
    for n in range(1100):
        client.ok(f"WEATHER {datetime.date(2027, 1, 1) + datetime.timedelta(n)} {readings}")


def check_drafts(crowd):
    for request in (f"EDIT schedule {name(0)}", "SET margin 20"):
        assert all_at_once(crowd, request) == {"OK"}
    for request in ("CHECK", "COMMIT"):
        check_refused(crowd, request, 101 * PAIRS)
    assert all_at_once(crowd, "DISCARD") == {"OK"}


with Server(megabytes=128):
    crowd = as_many_as_fit()
    assert len(crowd) >= 30
    fill_settings(crowd[0])
    fill_weather(crowd[0])

    set_margins(crowd[0], 20)
    check_refused(crowd, DAYLIGHT, 120 * PAIRS)

    set_margins(crowd[0], 1)
    crowd[0].ok(DAYLIGHT)
    check_drafts(crowd)

# With less memory, what's saved takes a larger share of it.
for megabytes in (48, 64, 80, 96):
    with Server(megabytes):
        crowd = as_many_as_fit()
        assert len(crowd) >= 2
        check_drafts(crowd)
