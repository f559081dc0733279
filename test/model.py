#!/usr/bin/env python3
"""Makes random changes to the built server and to a plain model, and compares the two.

The model is written from README.md. It checks everything at every change, in exact fractions.
"""
import copy
import datetime
import math
import random
from collections import Counter
from fractions import Fraction

from harness import Client, Server, clock

TRACKS = ("heat", "vent")
DATES = [datetime.date(2027, 12, 29) + datetime.timedelta(n) for n in range(5)]
DAY = datetime.timedelta(1)
FIELDS = ("start", "ramp", "temp", "boost")
LIGHT = (200, 600)
MARGIN = 10
rng = random.Random(2027)

# ## The model


def nearest(value):
    return math.floor(value + Fraction(1, 2))


def plan(site, name):
    """A name that isn't a compartment's has no overrides, and so gets the schedule itself."""
    own = site["overrides"].get(name, {})
    return {
        track: [
            period | {f: own[track, period["name"], f] for f in FIELDS if (track, period["name"], f) in own}
            for period in site[track]
        ]
        for track in TRACKS
    }


def starts(periods, days, date):
    """Lists (day, start, period) from three days before a date to two after, in listed order."""
    for shift in range(-3, 3):
        source = date
        for _ in range(abs(shift)):
            further = source + (DAY if shift > 0 else -DAY)
            if further not in days:
                break
            source = further
        for period in periods:
            anchor, offset = period["start"]
            base = {"clock": 0, "sunrise": days[source][0], "sunset": days[source][1]}[anchor]
            yield shift, shift * 1440 + base + offset, period


def levels(periods, days, date):
    """Returns each minute's (dull, bright) target."""
    turns = sorted(starts(periods, days, date), key=lambda turn: turn[1])
    result = []
    for minute in range(1440):
        (_, _, before), (_, start, now) = [turn for turn in turns if turn[1] <= minute][-2:]
        done = Fraction(minute - start, now["ramp"]) if minute - start < now["ramp"] else 1
        ends = [(p["temp"], p["temp"] + p["boost"]) for p in (before, now)]
        result.append([b if done == 1 else nearest(a + (b - a) * done) for a, b in zip(*ends)])
    return result


def problems(site):
    """Returns the kinds of problem that each subject has."""
    found, days = set(), site["days"]
    for name in ["crop", *site["overrides"]]:
        periods = plan(site, name)
        for track, period, _ in site["overrides"].get(name, {}):
            if all(p["name"] != period for p in periods[track]):
                found.add((name, "orphan"))
        for date, (sunrise, sunset) in days.items():
            for track in TRACKS:
                turns = list(starts(periods[track], days, date))
                for (day_a, a, period), (day_b, b, _) in zip(turns, turns[1:]):
                    if 0 in (day_a, day_b) and (b <= a or b < a + period["ramp"]):
                        found.add((name, "swap" if b <= a else "overlap"))
            both = zip(*(levels(periods[track], days, date) for track in TRACKS))
            for minute, (heat, vent) in enumerate(both):
                for end in (0, 1) if sunrise <= minute < sunset else (0,):
                    if vent[end] < heat[end] + MARGIN:
                        found.add((name, "clash"))
    return found


def preview(site, name, date, readings):
    both = zip(*(levels(plan(site, name)[track], site["days"], date) for track in TRACKS))
    sunrise, sunset = site["days"][date]
    radiation, rows, totals = None, [], [0, 0]
    for minute, pair in enumerate(both):
        radiation = readings.get(minute, radiation)
        light = radiation if radiation is not None and sunrise <= minute < sunset else 0
        percent = min(max(100 * (light - LIGHT[0]) // (LIGHT[1] - LIGHT[0]), 0), 100)
        heat, vent = (nearest(dull + Fraction((bright - dull) * percent, 100)) for dull, bright in pair)
        totals = [totals[0] + heat, totals[1] + vent]
        shown = "none" if radiation is None else radiation
        rows.append(f"target {date} {clock(minute)} heat {heat / 10} vent {vent / 10} radiation {shown}")
    heat, vent = (nearest(Fraction(10 * total, 1440)) / 100 for total in totals)
    return rows + [f"average {date} heat {heat:.2f} vent {vent:.2f} readings {len(readings)}"]


# ## Random changes


def random_value(track, field):
    if field == "start":
        anchor = rng.choice(["clock", "sunrise", "sunset"])
        return anchor, 60 * (rng.randrange(24) if anchor == "clock" else rng.randint(-12, 12))
    if field == "ramp":
        return rng.choice([0, 1, 60, 175, 720])
    if field == "temp":
        return rng.randint(140, 210) + (50 if track == "vent" else 0)
    return rng.randint(-30, 30)


def text(field, value):
    if field != "start":
        return str(value if field == "ramp" else value / 10)
    anchor, offset = value
    return clock(offset) if anchor == "clock" else f"{anchor}{'-' if offset < 0 else '+'}{clock(abs(offset))}"


def add_period(site, track, name):
    period = {"name": name} | {field: random_value(track, field) for field in FIELDS}
    site[track].append(period)
    return f"ADD {track} {name} " + " ".join(text(field, period[field]) for field in FIELDS)


def random_change(site):
    """Edits the model, and returns the requests that make the same change."""
    track, field = rng.choice(TRACKS), rng.choice(FIELDS)
    period, value = rng.choice(site[track]), random_value(track, field)
    setting = f"{track} {period['name']} {field}"
    name = rng.choice(["north", "south"])
    own = site["overrides"][name]
    match rng.choice(["daylight", "set", "override", "inherit", "period", "period"]):
        case "daylight":
            date, times = rng.choice(DATES), (60 * rng.randint(2, 10), 60 * rng.randint(14, 23))
            site["days"][date] = times
            return [f"DAYLIGHT {date} {clock(times[0])}-{clock(times[1])}"]
        case "set":
            period[field] = value
            return ["EDIT schedule crop", f"SET {setting} {text(field, value)}", "COMMIT"]
        case "override":
            own[track, period["name"], field] = value
            return [f"EDIT compartment {name}", f"SET {setting} {text(field, value)}", "COMMIT"]
        case "inherit":
            own.pop((track, period["name"], field), None)
            return [f"EDIT compartment {name}", f"INHERIT {setting}", "COMMIT"]
        case "period" if len(site[track]) > rng.randint(1, 4):
            site[track].remove(period)
            return ["EDIT schedule crop", f"REMOVE {track} {period['name']}", "COMMIT"]
        case "period":
            return ["EDIT schedule crop", add_period(site, track, f"p{rng.randrange(10**9)}"), "COMMIT"]


def compare_preview(client, site):
    name, date = rng.choice(["north", "south"]), rng.choice(list(site["days"]))
    readings = {minute: rng.randrange(800) for minute in sorted(rng.sample(range(1440), 40))}
    client.ok(f"WEATHER {date} " + " ".join(f"{clock(m)}={r}" for m, r in readings.items()))
    rows = client.ok(f"PREVIEW compartment {name} {date} {date} 1")
    for row, expected in zip(rows, preview(site, name, date, readings), strict=True):
        assert row == expected, (row, expected, site)

    minute = rng.randrange(1440)
    *reasons, target = client.ok(f"EXPLAIN compartment {name} {date} {clock(minute)}")
    assert target == rows[minute]
    for words in map(str.split, reasons):
        if words[0] == "setting" and words[1] != "light":
            is_own = tuple(words[1:4]) in site["overrides"][name]
            assert words[-1] == (name if is_own else "crop"), (words, site)


def first_site(client):
    site = {"overrides": {"north": {}, "south": {}}, "days": {DATES[2]: (420, 1080)}}
    client.ok(f"DAYLIGHT {DATES[2]} 07:00-18:00")
    client.ok("EDIT schedule crop")
    for track, temp in (("heat", 160), ("vent", 240)):
        site[track] = [{"name": "first", "start": ("sunrise", 0), "ramp": 60, "temp": temp, "boost": 0}]
        client.ok(f"ADD {track} first sunrise 60 {temp / 10} 0")
    client.ok("COMMIT")
    for name in site["overrides"]:
        client.ok(f"EDIT compartment {name} crop")
        client.ok("COMMIT")
    return site


with Server():
    client, seen = Client(), Counter()
    site = first_site(client)
    for _ in range(200):
        changed = copy.deepcopy(site)
        *edits, last = random_change(changed)
        for request in edits:
            client.ok(request)
        if edits:
            compare_preview(client, changed)

        *lines, status = client.ask(last)
        reported = set() if status == "OK" else {(w[2][:-1], w[0]) for w in map(str.split, lines)}
        assert reported == problems(changed), (edits, last, lines, status, changed)
        seen.update({kind for _, kind in reported} or ["accepted"])
        if status == "OK":
            site = changed
        elif edits:
            client.ok("DISCARD")

    compare_preview(client, site)
    print(dict(seen))
    assert all(seen[kind] >= 3 for kind in ("accepted", "swap", "overlap", "clash", "orphan"))
