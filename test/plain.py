"""A slow, plain version of the server's targets, checks and explanations, for model.py.

It's written from README.md and NOTES.md. It checks everything at every change, in exact fractions.
"""
import datetime
import functools
import math
from collections import namedtuple
from fractions import Fraction

from harness import clock

TRACKS = ("heat", "vent")
DAY = datetime.timedelta(1)
FIELDS = ("start", "ramp", "temp", "boost")
KINDS = ("schedule", "compartment")

Position = namedtuple("Position", "before now start dull bright")


def new_schedule():
    return {"margin": 10, "light": (200, 600), "heat": [], "vent": [], "season": None}


def new_compartment(follows):
    """Its overrides go by (track, period, field)."""
    return {"follows": follows, "light": None, "overrides": {}}


def nearest(value):
    return math.floor(value + Fraction(1, 2))


@functools.cache
def part_way(a, b, part, whole):
    return nearest(a + (b - a) * Fraction(part, whole))


def time_text(minutes):
    shift, minute = divmod(minutes, 1440)
    return clock(minute) + (f"({shift:+}d)" if shift else "")


def days_text(count):
    return "1 day" if count == 1 else f"{count} days"


def text(field, value):
    if field != "start":
        return str(value if field == "ramp" else value / 10)
    anchor, offset = value
    if anchor == "clock":
        return clock(offset)
    return f"{anchor}{'-' if offset < 0 else '+'}{clock(abs(offset))}" if offset else anchor


def plan(site, subject):
    """Returns the schedule as it applies to a subject, or None if either is missing."""
    kind, name = subject
    found = site[kind].get(name)
    if kind == "schedule" or found is None:
        return found
    shared, own = site["schedule"].get(found["follows"]), found["overrides"]
    if shared is None:
        return None
    return {"margin": shared["margin"], "light": found["light"] or shared["light"]} | {
        track: [
            period | {f: own[track, period["name"], f] for f in FIELDS if (track, period["name"], f) in own}
            for period in shared[track]
        ]
        for track in TRACKS
    }


def starts(periods, days, date):
    """Lists (day, start, period) from three days before a date to two after, in listed order."""
    for shift in range(-3, 3):
        source = date
        for _ in range(abs(shift)):
            further = source + (DAY if shift > 0 else -DAY)
            if further not in days:
                break
            source = further
        for period in periods:
            anchor, offset = period["start"]
            base = {"clock": 0, "sunrise": days[source][0], "sunset": days[source][1]}[anchor]
            yield shift, shift * 1440 + base + offset, period


def positions(periods, days, date):
    """Returns where the periods stand at each minute."""
    return positions_of(tuple((start, tuple(period.items())) for _, start, period in starts(periods, days, date)))


@functools.lru_cache(256)
def positions_of(listed):
    turns = sorted(((start, dict(period)) for start, period in listed), key=lambda turn: turn[0])
    result = []
    for minute in range(1440):
        (_, before), (start, now) = [turn for turn in turns if turn[0] <= minute][-2:]
        dull, bright = now["temp"], now["temp"] + now["boost"]
        if minute - start < now["ramp"]:
            dull = part_way(before["temp"], dull, minute - start, now["ramp"])
            bright = part_way(before["temp"] + before["boost"], bright, minute - start, now["ramp"])
        result.append(Position(before, now, start, dull, bright))
    return result


def conflicts(settings, days, date):
    """Lists one day's conflicts, as (kind, the two periods, evidence)."""
    for track in TRACKS:
        turns = list(starts(settings[track], days, date))
        for (day_a, a, first), (day_b, b, second) in zip(turns, turns[1:]):
            if 0 not in (day_a, day_b):
                continue
            pair, end = f"{track} {first['name']} and {track} {second['name']}", a + first["ramp"]
            if b <= a:
                yield "swap", pair, f"they start at {time_text(a)} and {time_text(b)}"
            elif b < end:
                yield "overlap", pair, f"one ramps until {time_text(end)} and the next starts at {time_text(b)}"

    sunrise, sunset = days[date]
    for minute, (heat, vent) in enumerate(zip(*(positions(settings[track], days, date) for track in TRACKS))):
        ends = [(0, heat.dull, vent.dull), (settings["light"][1], heat.bright, vent.bright)]
        for radiation, low, high in ends if sunrise <= minute < sunset else ends[:1]:
            if high < low + settings["margin"]:
                evidence = f"at {clock(minute)} with radiation {radiation}, heat is {low / 10} and vent is {high / 10}"
                yield "clash", f"heat {heat.now['name']} and vent {vent.now['name']}", evidence


def season_problems(subject, settings, days, checked):
    found = {}
    for date in checked:
        for kind, pair, evidence in conflicts(settings, days, date):
            found.setdefault((kind, pair), {}).setdefault(date, evidence)
    for (kind, pair), dates in found.items():
        when = f"on {days_text(len(dates))} from {min(dates)} to {max(dates)}"
        yield f"{kind} {subject}: {pair} {when}; on the first, {dates[min(dates)]}"


def checked_dates(site, kind, name):
    season = kind == "schedule" and site[kind][name]["season"]
    return [date for date in sorted(site["days"]) if not season or season[0] <= date <= season[1]]


def problems(site):
    """Lists the line for each problem. Only a subject's clashes, and its empty tracks, are in order."""
    for name, own in site["compartment"].items():
        shared = site["schedule"].get(own["follows"])
        if shared is None:
            yield f"orphan compartment {name}: it follows schedule {own['follows']}"
            continue
        for track, period in {key[:2] for key in own["overrides"]}:
            if all(p["name"] != period for p in shared[track]):
                yield f"orphan compartment {name}: it overrides {track} {period}"

    for kind in KINDS:
        for name in site[kind]:
            if settings := plan(site, (kind, name)):
                if empty := [track for track in TRACKS if not settings[track]]:
                    yield from (f"empty {kind} {name}: it has no {track} periods" for track in empty)
                else:
                    yield from season_problems(f"{kind} {name}", settings, site["days"], checked_dates(site, kind, name))


def run_day(settings, days, date, readings):
    """Lists each minute's (positions, brightness, targets, row)."""
    both = zip(*(positions(settings[track], days, date) for track in TRACKS))
    (sunrise, sunset), (low, high) = days[date], settings["light"]
    radiation = None
    for minute, pair in enumerate(both):
        radiation = readings.get(minute, radiation)
        light = radiation if radiation is not None and sunrise <= minute < sunset else 0
        percent = min(max(100 * (light - low) // (high - low), 0), 100)
        heat, vent = (part_way(at.dull, at.bright, percent, 100) for at in pair)
        shown = "none" if radiation is None else radiation
        row = f"target {date} {clock(minute)} heat {heat / 10} vent {vent / 10} radiation {shown}"
        yield pair, percent, (heat, vent), row


def preview(settings, days, date, readings, step):
    _, _, targets, rows = zip(*run_day(settings, days, date, readings))
    heat, vent = (nearest(Fraction(10 * sum(track), 1440)) / 100 for track in zip(*targets))
    shown = rows[::step] if step else []
    return [*shown, f"average {date} heat {heat:.2f} vent {vent:.2f} readings {len(readings)}"]


def explain(site, subject, date, minute, readings):
    (kind, name), settings = subject, plan(site, subject)
    own = site[kind][name] if kind == "compartment" else new_compartment(name)

    def source(is_own):
        return f"compartment {name}" if is_own else f"schedule {own['follows']}"

    def setting_lines(track, period, fields):
        for field in fields:
            key = track, period["name"], field
            yield f"setting {' '.join(key)} {text(field, period[field])} from {source(key in own['overrides'])}"

    pair, percent, _, row = list(run_day(settings, site["days"], date, readings))[minute]
    (sunrise, sunset), (low, high) = site["days"][date], settings["light"]
    yield f"day {date} {clock(sunrise)}-{clock(sunset)}"
    yield f"setting light {low} {high} from {source(own['light'])}"
    yield f"brightness {percent}% with the sun {'up' if sunrise <= minute < sunset else 'down'}"
    for track, at in zip(TRACKS, pair):
        yield f"active {track} {at.now['name']} since {time_text(at.start)}"
        yield from setting_lines(track, at.now, FIELDS)
        if minute - at.start < at.now["ramp"]:
            yield f"ramping {minute - at.start} of {at.now['ramp']} minutes from {track} {at.before['name']}"
            yield from setting_lines(track, at.before, ("temp", "boost"))
        yield f"level {track} dull {at.dull / 10} bright {at.bright / 10}"
    yield row
