#!/usr/bin/env python3
"""Fills every quota but the stages, and runs the largest request of each kind."""
import time

from support.full_site import DAYS, READINGS, after_sunrise, fill_compartment, fill_schedules, fill_weather, full_tracks
from support.harness import Client, Server, all_at_once, as_many_as_fit, clock, timed

SEASON = f"{DAYS[0]} {DAYS[-1]}"

# Every minute of the day is on a ramp, or nearly, which is the slowest to check.
PERIODS = full_tracks(
    lambda n: f"p{n}",
    heat=lambda n: {"start": after_sunrise(n * 90 - 720), "ramp": 89, "temp": 15 + n % 2, "boost": 1},
    vent=lambda n: {"start": after_sunrise(n * 90 - 720), "ramp": 89, "temp": 30 + n % 2, "boost": 1},
)


def daylight(days):
    """No two days are alike."""
    times = (f"{clock(300 + n % 2)}-{clock(1000 + n % 431)}" for n in range(days))
    return f"DAYLIGHT {DAYS[0]} " + " ".join(times)


def fill_settings(client):
    """The compartments all follow one schedule, but no two have the same boosts."""
    fill_schedules(client, [f"s{n}" for n in range(20)], PERIODS)
    for n in range(100):
        overrides = {period: settings | {"boost": n / 10} for period, settings in PERIODS.items()}
        fill_compartment(client, f"c{n}", "s0", overrides)


def while_others_read(client, request):
    """Returns the reply to a slow request, which mustn't hold up another client's reads."""
    other = Client()
    client.send(request)
    time.sleep(0.05)
    with timed("  another client's read meanwhile"):
        assert len(other.ok("LIST")) == 120
    return client.reply()


with Server():
    client = Client()
    with timed("commit 20 schedules and 100 compartments"):
        fill_settings(client)

    with timed("record every minute's weather for 1,100 days"):
        fill_weather(client)
    assert client.ask(f"WEATHER 2020-01-01 {READINGS}")[0].startswith("ERR full")

    with timed("supply 1,100 days of daylight"):
        assert while_others_read(client, daylight(1100)) == ["OK"]

    client.ok("EDIT schedule s0")
    client.ok("SET margin 2")
    for command in ("CHECK", "COMMIT"):
        with timed(f"{command} a schedule that they all follow"):
            assert while_others_read(client, command) == ["checked 1100 days", "OK"]

    client.ok("EDIT schedule s0")
    client.ok("SET margin 20")
    with timed("refuse one that clashes everywhere"):
        assert client.ask("COMMIT")[-1].startswith("ERR problems")
    client.ok("DISCARD")

    with timed("stream every minute of 1,100 days"):
        rows = while_others_read(client, f"PREVIEW compartment c99 {SEASON} 1")
        assert len(rows) == 1100 * 1441 + 1

    with timed("average them"):
        averages = while_others_read(client, f"AVERAGES compartment c99 {SEASON}")
        assert averages == [row for row in rows if not row.startswith("target")]

with Server(megabytes=512):
    crowd = [Client() for _ in range(100)]
    for n, each in enumerate(crowd):
        each.ok(f"EDIT compartment c{n // 2}")
        each.ok(f"SET light {n} 900")
    with timed("100 clients commit at once, two to a compartment"):
        for each in crowd:
            each.send("COMMIT")
        assert sorted(each.reply()[-1][:9] for each in crowd) == ["ERR stale"] * 50 + ["OK"] * 50

    assert crowd[0].ask(f"AVERAGES compartment c99 {SEASON}") == averages
    with timed("forget every day"):
        crowd[0].ok(f"FORGET {SEASON}")
    assert crowd[0].ok("DAYS") == []

# With little memory, a client may be turned away, but one that's let in has to be served.
with Server(megabytes=128):
    crowd = as_many_as_fit()
    crowd[0].ok(daylight(30))
    for request in [
        "EDIT schedule s0",
        "SET margin 1",
        "CHECK",
        daylight(30),
        f"WEATHER {DAYS[0]} {READINGS}",
        f"READINGS {DAYS[0]}",
        "LIST",
        "SHOW compartment c99",
        f"EXPLAIN compartment c99 {DAYS[0]} 12:00",
        f"PREVIEW compartment c99 {DAYS[0]} {DAYS[6]} 1",
        *(f"REMOVE {period}" for period in PERIODS if not period.endswith(" p0")),
    ]:
        assert all_at_once(crowd, request) == {"OK"}, request[:80]

    # Every compartment overrides each of the 30 periods that were removed.
    for request in ("CHECK", "COMMIT"):
        assert all_at_once(crowd, request) == {"ERR problems 3000 found"}, request
