"""A slow, plain version of the server's targets, checks and explanations, for the random_*.py scripts.

It's written from README.md and NOTES.md. It checks everything at every change, in exact fractions.
"""
import bisect
import datetime
import functools
import math
from collections import namedtuple
from fractions import Fraction

from support.harness import clock

TRACKS = ("heat", "vent")
DAY = datetime.timedelta(1)
FIELDS = ("start", "ramp", "temp", "boost")
KINDS = ("schedule", "compartment")
FIRST = datetime.date.min  # A compartment's stages go by their dates, and this is the first one's.
APART = "*"  # It ends an orphan's name if another period has that name, and is never shown.

Position = namedtuple("Position", "before now start dull bright")


def new_schedule():
    return {"margin": 10, "light": (200, 600), "heat": [], "vent": [], "season": None}


def new_stage(follows):
    """Its overrides go by (track, period, field)."""
    return {"follows": follows, "light": None, "overrides": {}}


def nearest(value):
    return math.floor(value + Fraction(1, 2))


@functools.cache
def part_way(a, b, part, whole):
    return nearest(a + (b - a) * Fraction(part, whole))


def time_text(minutes):
    shift, minute = divmod(minutes, 1440)
    return clock(minute) + (f"({shift:+}d)" if shift else "")


def days_text(count):
    return "1 day" if count == 1 else f"{count} days"


def text(field, value):
    if field != "start":
        return str(value if field == "ramp" else value / 10)
    anchor, offset = value
    if anchor == "clock":
        return clock(offset)
    return f"{anchor}{'-' if offset < 0 else '+'}{clock(abs(offset))}" if offset else anchor


def stage_on(stages, date):
    return max(stage for stage in stages if stage <= date)


def stages_of(site, kind, name):
    """A schedule by itself is like a compartment with one stage and no overrides."""
    return site[kind][name] if kind == "compartment" else {FIRST: new_stage(name)}


def stage_settings(site, stage, own):
    """Returns the schedule as it applies in a stage, or None if it's missing."""
    shared, overrides = site["schedule"].get(own["follows"]), own["overrides"]
    if shared is None:
        return None
    return {"margin": shared["margin"], "light": own["light"] or shared["light"]} | {
        track: [
            period
            | {f: overrides[track, period["name"], f] for f in FIELDS if (track, period["name"], f) in overrides}
            | {"stage": stage, "label": f"{track} {period['name']}" + ("" if stage == FIRST else f"@{stage}")}
            for period in shared[track]
        ]
        for track in TRACKS
    }


def plan(site, subject):
    return {stage: stage_settings(site, stage, own) for stage, own in stages_of(site, *subject).items()}


def starts(stages, track, days, date):
    """Lists (day, start, period) from five days before a date to two after, in listed order."""
    for shift in range(-5, 3):
        source = date + shift * DAY
        while source not in days:
            source += DAY if shift < 0 else -DAY
        for period in stages[stage_on(stages, date + shift * DAY)][track]:
            anchor, offset = period["start"]
            base = {"clock": 0, "sunrise": days[source][0], "sunset": days[source][1]}[anchor]
            yield shift, shift * 1440 + base + offset, period


def positions(stages, track, days, date):
    """Returns where the periods stand at each minute."""
    turns = starts(stages, track, days, date)
    return positions_of(tuple((start, tuple(period.items())) for _, start, period in turns))


@functools.lru_cache(256)
def positions_of(listed):
    turns = sorted(((start, dict(period)) for start, period in listed), key=lambda turn: turn[0])
    times, result = [start for start, _ in turns], []
    for minute in range(1440):
        (_, before), (start, now) = turns[: bisect.bisect_right(times, minute)][-2:]
        dull, bright = now["temp"], now["temp"] + now["boost"]
        if minute - start < now["ramp"]:
            dull = part_way(before["temp"], dull, minute - start, now["ramp"])
            bright = part_way(before["temp"] + before["boost"], bright, minute - start, now["ramp"])
        result.append(Position(before, now, start, dull, bright))
    return result


def handovers(stages, track, days, date):
    """Lists a day's own, and then those of unsupplied days that reach it."""
    turns = list(starts(stages, track, days, date))
    own, others = [], []
    for (day_a, a, first), (day_b, b, second) in zip(turns, turns[1:]):
        if 0 in (day_a, day_b):
            own.append((a, first, b, second))
        elif all(date + day * DAY not in days for day in (day_a, day_b)):
            if 0 <= b < 1440 or (0 <= a < 1440 and b <= a):
                others.append((a, first, b, second))
    return own + others


def conflicts(stages, days, date):
    """Lists one day's conflicts, as (kind, the two periods, evidence)."""
    for track in TRACKS:
        for a, first, b, second in handovers(stages, track, days, date):
            pair, end = f"{first['label']} and {second['label']}", a + first["ramp"]
            if b <= a:
                yield "swap", pair, f"they start at {time_text(a)} and {time_text(b)}"
            elif b < end:
                yield "overlap", pair, f"one ramps until {time_text(end)} and the next starts at {time_text(b)}"

    (sunrise, sunset), settings = days[date], stages[stage_on(stages, date)]
    for minute, (heat, vent) in enumerate(zip(*(positions(stages, track, days, date) for track in TRACKS))):
        ends = [(0, heat.dull, vent.dull), (settings["light"][1], heat.bright, vent.bright)]
        for radiation, low, high in ends if sunrise <= minute < sunset else ends[:1]:
            if high < low + settings["margin"]:
                evidence = f"at {clock(minute)} with radiation {radiation}, heat is {low / 10} and vent is {high / 10}"
                yield "clash", f"{heat.now['label']} and {vent.now['label']}", evidence


def season_problems(subject, stages, days, checked):
    found = {}
    for date in checked:
        for kind, pair, evidence in conflicts(stages, days, date):
            found.setdefault((kind, pair), {}).setdefault(date, evidence)
    for (kind, pair), dates in found.items():
        when = f"on {days_text(len(dates))} from {min(dates)} to {max(dates)}"
        yield f"{kind} {subject}: {pair} {when}; on the first, {dates[min(dates)]}"


def checked_dates(site, kind, name):
    season = kind == "schedule" and site[kind][name]["season"]
    return [date for date in sorted(site["days"]) if not season or season[0] <= date <= season[1]]


def stage_problems(site, subject, own):
    shared = site["schedule"].get(own["follows"])
    if shared is None:
        yield f"orphan {subject}: it follows schedule {own['follows']}"
        return
    for track, period in {key[:2] for key in own["overrides"]}:
        if all(p["name"] != period for p in shared[track]):
            yield f"orphan {subject}: it overrides {track} {period.rstrip(APART)}"
    yield from (f"empty {subject}: it has no {track} periods" for track in TRACKS if not shared[track])


def problems(site):
    """Lists the line for each problem. support/comparison.py says which of them have to be in this order."""
    for kind in KINDS:
        for name in site[kind]:
            for stage, own in sorted(stages_of(site, kind, name).items()):
                for line in stage_problems(site, f"{kind} {name}", own):
                    yield line if stage == FIRST else f"{line} in stage {stage}"
            stages = plan(site, (kind, name))
            if all(settings and settings["heat"] and settings["vent"] for settings in stages.values()):
                yield from season_problems(f"{kind} {name}", stages, site["days"], checked_dates(site, kind, name))


def run_day(stages, days, date, readings):
    """Lists each minute's (positions, brightness, targets, row)."""
    both = zip(*(positions(stages, track, days, date) for track in TRACKS))
    (sunrise, sunset), (low, high) = days[date], stages[stage_on(stages, date)]["light"]
    radiation = None
    for minute, pair in enumerate(both):
        radiation = readings.get(minute, radiation)
        light = radiation if radiation is not None and sunrise <= minute < sunset else 0
        percent = min(max(100 * (light - low) // (high - low), 0), 100)
        heat, vent = (part_way(at.dull, at.bright, percent, 100) for at in pair)
        shown = "none" if radiation is None else radiation
        row = f"target {date} {clock(minute)} heat {heat / 10} vent {vent / 10} radiation {shown}"
        yield pair, percent, (heat, vent), row


def preview(stages, days, date, readings, step):
    _, _, targets, rows = zip(*run_day(stages, days, date, readings))
    heat, vent = (nearest(Fraction(10 * sum(track), 1440)) / 100 for track in zip(*targets))
    shown = rows[::step] if step else []
    return [*shown, f"average {date} heat {heat:.2f} vent {vent:.2f} readings {len(readings)}"]


def explain(site, subject, date, minute, readings):
    own, stages = stages_of(site, *subject), plan(site, subject)
    today = stage_on(stages, date)

    def source(stage, is_own):
        return " ".join(subject) if is_own else f"schedule {own[stage]['follows']}"

    def setting_lines(track, period, fields):
        for field in fields:
            is_own = (track, period["name"], field) in own[period["stage"]]["overrides"]
            value = text(field, period[field])
            yield f"setting {period['label']} {field} {value} from {source(period['stage'], is_own)}"

    pair, percent, _, row = list(run_day(stages, site["days"], date, readings))[minute]
    (sunrise, sunset), (low, high) = site["days"][date], stages[today]["light"]
    yield f"day {date} {clock(sunrise)}-{clock(sunset)}"
    yield f"setting light {low} {high} from {source(today, own[today]['light'])}"
    yield f"brightness {percent}% with the sun {'up' if sunrise <= minute < sunset else 'down'}"
    for track, at in zip(TRACKS, pair):
        yield f"active {at.now['label']} since {time_text(at.start)}"
        yield from setting_lines(track, at.now, FIELDS)
        if minute - at.start < at.now["ramp"]:
            yield f"ramping {minute - at.start} of {at.now['ramp']} minutes from {at.before['label']}"
            yield from setting_lines(track, at.before, ("temp", "boost"))
        yield f"level {track} dull {at.dull / 10} bright {at.bright / 10}"
    yield row
