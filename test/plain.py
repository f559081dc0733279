"""A slow, plain version of the server, which model.py compares it with.

It's written from README.md and NOTES.md. It checks everything at every change, in exact fractions.
"""
import datetime
import functools
import math
from collections import namedtuple
from fractions import Fraction

from harness import clock

TRACKS = ("heat", "vent")
DAY = datetime.timedelta(1)
FIELDS = ("start", "ramp", "temp", "boost")
LIGHT = (200, 600)
MARGIN = 10

Position = namedtuple("Position", "before now start dull bright")


def nearest(value):
    return math.floor(value + Fraction(1, 2))


@functools.cache
def part_way(a, b, part, whole):
    return nearest(a + (b - a) * Fraction(part, whole))


def time_text(minutes):
    shift, minute = divmod(minutes, 1440)
    return clock(minute) + (f"({shift:+}d)" if shift else "")


def days_text(count):
    return "1 day" if count == 1 else f"{count} days"


def text(field, value):
    if field != "start":
        return str(value if field == "ramp" else value / 10)
    anchor, offset = value
    if anchor == "clock":
        return clock(offset)
    return f"{anchor}{'-' if offset < 0 else '+'}{clock(abs(offset))}" if offset else anchor


def plan(site, name):
    """A name that isn't a compartment's has no overrides, and so gets the schedule itself."""
    own = site["overrides"].get(name, {})
    return {
        track: [
            period | {f: own[track, period["name"], f] for f in FIELDS if (track, period["name"], f) in own}
            for period in site[track]
        ]
        for track in TRACKS
    }


def starts(periods, days, date):
    """Lists (day, start, period) from three days before a date to two after, in listed order."""
    for shift in range(-3, 3):
        source = date
        for _ in range(abs(shift)):
            further = source + (DAY if shift > 0 else -DAY)
            if further not in days:
                break
            source = further
        for period in periods:
            anchor, offset = period["start"]
            base = {"clock": 0, "sunrise": days[source][0], "sunset": days[source][1]}[anchor]
            yield shift, shift * 1440 + base + offset, period


def positions(periods, days, date):
    """Returns where the periods stand at each minute."""
    turns = sorted(starts(periods, days, date), key=lambda turn: turn[1])
    result = []
    for minute in range(1440):
        (_, _, before), (_, start, now) = [turn for turn in turns if turn[1] <= minute][-2:]
        dull, bright = now["temp"], now["temp"] + now["boost"]
        if minute - start < now["ramp"]:
            dull = part_way(before["temp"], dull, minute - start, now["ramp"])
            bright = part_way(before["temp"] + before["boost"], bright, minute - start, now["ramp"])
        result.append(Position(before, now, start, dull, bright))
    return result


def conflicts(periods, days, date):
    """Lists one day's conflicts, as (kind, the two periods, evidence)."""
    for track in TRACKS:
        turns = list(starts(periods[track], days, date))
        for (day_a, a, first), (day_b, b, second) in zip(turns, turns[1:]):
            if 0 not in (day_a, day_b):
                continue
            pair, end = f"{track} {first['name']} and {track} {second['name']}", a + first["ramp"]
            if b <= a:
                yield "swap", pair, f"they start at {time_text(a)} and {time_text(b)}"
            elif b < end:
                yield "overlap", pair, f"one ramps until {time_text(end)} and the next starts at {time_text(b)}"

    sunrise, sunset = days[date]
    for minute, (heat, vent) in enumerate(zip(*(positions(periods[track], days, date) for track in TRACKS))):
        ends = [(0, heat.dull, vent.dull), (LIGHT[1], heat.bright, vent.bright)]
        for radiation, low, high in ends if sunrise <= minute < sunset else ends[:1]:
            if high < low + MARGIN:
                evidence = f"at {clock(minute)} with radiation {radiation}, heat is {low / 10} and vent is {high / 10}"
                yield "clash", f"heat {heat.now['name']} and vent {vent.now['name']}", evidence
                return


def problems(site):
    """Lists the line for each problem, in no particular order."""
    for name in ["crop", *site["overrides"]]:
        subject = "schedule crop" if name == "crop" else f"compartment {name}"
        periods, found = plan(site, name), {}
        for track, period in {key[:2] for key in site["overrides"].get(name, {})}:
            if all(p["name"] != period for p in periods[track]):
                yield f"orphan {subject}: it overrides {track} {period}"
        for date in site["days"]:
            for kind, pair, evidence in conflicts(periods, site["days"], date):
                found.setdefault((kind, pair), {}).setdefault(date, evidence)
        for (kind, pair), dates in found.items():
            when = f"on {days_text(len(dates))} from {min(dates)} to {max(dates)}"
            yield f"{kind} {subject}: {pair} {when}; on the first, {dates[min(dates)]}"


def run_day(site, name, date, readings):
    """Lists each minute's (positions, brightness, targets, row)."""
    both = zip(*(positions(plan(site, name)[track], site["days"], date) for track in TRACKS))
    sunrise, sunset = site["days"][date]
    radiation = None
    for minute, pair in enumerate(both):
        radiation = readings.get(minute, radiation)
        light = radiation if radiation is not None and sunrise <= minute < sunset else 0
        percent = min(max(100 * (light - LIGHT[0]) // (LIGHT[1] - LIGHT[0]), 0), 100)
        heat, vent = (part_way(at.dull, at.bright, percent, 100) for at in pair)
        shown = "none" if radiation is None else radiation
        row = f"target {date} {clock(minute)} heat {heat / 10} vent {vent / 10} radiation {shown}"
        yield pair, percent, (heat, vent), row


def preview(site, name, date, readings):
    _, _, targets, rows = zip(*run_day(site, name, date, readings))
    heat, vent = (nearest(Fraction(10 * sum(track), 1440)) / 100 for track in zip(*targets))
    return [*rows, f"average {date} heat {heat:.2f} vent {vent:.2f} readings {len(readings)}"]


def explain(site, name, date, minute, readings):
    def settings(track, period, fields):
        for field in fields:
            is_own = (track, period["name"], field) in site["overrides"][name]
            source = f"compartment {name}" if is_own else "schedule crop"
            yield f"setting {track} {period['name']} {field} {text(field, period[field])} from {source}"

    pair, percent, _, row = list(run_day(site, name, date, readings))[minute]
    sunrise, sunset = site["days"][date]
    yield f"day {date} {clock(sunrise)}-{clock(sunset)}"
    yield f"setting light {LIGHT[0]} {LIGHT[1]} from schedule crop"
    yield f"brightness {percent}% with the sun {'up' if sunrise <= minute < sunset else 'down'}"
    for track, at in zip(TRACKS, pair):
        yield f"active {track} {at.now['name']} since {time_text(at.start)}"
        yield from settings(track, at.now, FIELDS)
        if minute - at.start < at.now["ramp"]:
            yield f"ramping {minute - at.start} of {at.now['ramp']} minutes from {track} {at.before['name']}"
            yield from settings(track, at.before, ("temp", "boost"))
        yield f"level {track} dull {at.dull / 10} bright {at.bright / 10}"
    yield row
