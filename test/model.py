#!/usr/bin/env python3
"""Makes random changes to the built server and to a plain model, and compares the two."""
import copy
import datetime
import random
from collections import Counter

from harness import Client, Server, clock
from plain import FIELDS, TRACKS, explain, preview, problems, text

DATES = [datetime.date(2027, 12, 29) + datetime.timedelta(n) for n in range(5)]
rng = random.Random(2027)


def random_value(track, field):
    if field == "start":
        anchor = rng.choice(["clock", "sunrise", "sunset"])
        return anchor, 60 * (rng.randrange(24) if anchor == "clock" else rng.randint(-12, 12))
    if field == "ramp":
        return rng.choice([0, 1, 60, 175, 720])
    if field == "temp":
        return rng.randint(140, 210) + (50 if track == "vent" else 0)
    return rng.randint(-30, 30)


def add_period(site, track, name):
    period = {"name": name} | {field: random_value(track, field) for field in FIELDS}
    site[track].append(period)
    return f"ADD {track} {name} " + " ".join(text(field, period[field]) for field in FIELDS)


def random_change(site):
    """Edits the model, and returns the requests that make the same change."""
    track, field = rng.choice(TRACKS), rng.choice(FIELDS)
    period, value = rng.choice(site[track]), random_value(track, field)
    setting = f"{track} {period['name']} {field}"
    name = rng.choice(["north", "south"])
    own = site["overrides"][name]
    match rng.choice(["daylight", "set", "override", "inherit", "period", "period"]):
        case "daylight":
            date, times = rng.choice(DATES), (60 * rng.randint(2, 10), 60 * rng.randint(14, 23))
            site["days"][date] = times
            return [f"DAYLIGHT {date} {clock(times[0])}-{clock(times[1])}"]
        case "set":
            period[field] = value
            return ["EDIT schedule crop", f"SET {setting} {text(field, value)}", "COMMIT"]
        case "override":
            own[track, period["name"], field] = value
            return [f"EDIT compartment {name}", f"SET {setting} {text(field, value)}", "COMMIT"]
        case "inherit":
            own.pop((track, period["name"], field), None)
            return [f"EDIT compartment {name}", f"INHERIT {setting}", "COMMIT"]
        case "period" if len(site[track]) > rng.randint(1, 4):
            site[track].remove(period)
            return ["EDIT schedule crop", f"REMOVE {track} {period['name']}", "COMMIT"]
        case "period":
            return ["EDIT schedule crop", add_period(site, track, f"p{rng.randrange(10**9)}"), "COMMIT"]


def compare_preview(client, site):
    name, date = rng.choice(["north", "south"]), rng.choice(list(site["days"]))
    readings = {minute: rng.randrange(800) for minute in sorted(rng.sample(range(1440), 40))}
    client.ok(f"WEATHER {date} " + " ".join(f"{clock(m)}={r}" for m, r in readings.items()))
    rows = client.ok(f"PREVIEW compartment {name} {date} {date} 1")
    for row, expected in zip(rows, preview(site, name, date, readings), strict=True):
        assert row == expected, (row, expected, site)

    minute = rng.randrange(1440)
    lines = client.ok(f"EXPLAIN compartment {name} {date} {clock(minute)}")
    assert lines == list(explain(site, name, date, minute, readings)), (lines, site)


def first_site(client):
    site = {"overrides": {"north": {}, "south": {}}, "days": {DATES[2]: (420, 1080)}}
    client.ok(f"DAYLIGHT {DATES[2]} 07:00-18:00")
    client.ok("EDIT schedule crop")
    for track, temp in (("heat", 160), ("vent", 240)):
        site[track] = [{"name": "first", "start": ("sunrise", 0), "ramp": 60, "temp": temp, "boost": 0}]
        client.ok(f"ADD {track} first sunrise 60 {temp / 10} 0")
    client.ok("COMMIT")
    for name in site["overrides"]:
        client.ok(f"EDIT compartment {name} crop")
        client.ok("COMMIT")
    return site


with Server():
    client, seen = Client(), Counter()
    site = first_site(client)
    for _ in range(200):
        changed = copy.deepcopy(site)
        *edits, last = random_change(changed)
        for request in edits:
            client.ok(request)
        if edits:
            compare_preview(client, changed)

        *lines, status = client.ask(last)
        assert sorted(lines if status != "OK" else []) == sorted(problems(changed)), (edits, last, lines, changed)
        seen.update(["accepted"] if status == "OK" else {line.split()[0] for line in lines})
        if status == "OK":
            site = changed
        elif edits:
            client.ok("DISCARD")

    compare_preview(client, site)
    print(dict(seen))
    assert all(seen[kind] >= 3 for kind in ("accepted", "swap", "overlap", "clash", "orphan"))
