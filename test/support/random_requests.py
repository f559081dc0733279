"""Makes up requests for the random_*.py scripts. Set SEED to try others."""
import datetime
import os
import random

from model.plain import APART, FIELDS, FIRST, KINDS, TRACKS, plan, text
from support.harness import clock

# There are few of each, so that requests often meet.
DATES = [datetime.date(2027, 12, 29) + datetime.timedelta(n) for n in range(5)]
STAGE_DATES = [DATES[0] + datetime.timedelta(n) for n in range(-2, 6)]
NAMES = {"schedule": ["crop", "trial", "spare"], "compartment": ["north", "south", "crop"]}
PERIODS = ["dawn", "day", "dusk", "night", "late"]
SUBJECTS = [(kind, name) for kind in KINDS for name in NAMES[kind]]
rng = random.Random(int(os.environ.get("SEED", 2027)))


def pick(weights):
    return rng.choices(list(weights), list(weights.values()))[0]


def usually(choices, otherwise):
    return rng.choice(list(choices) if choices and rng.random() < 0.85 else otherwise)


def random_value(track, field):
    if field == "start":
        anchor = rng.choice(["clock", "sunrise", "sunset"])
        value = anchor, 60 * (rng.randrange(36) if anchor == "clock" else rng.randint(-12, 12))
    elif field == "ramp":
        value = rng.choice([0, 1, 60, 175, 720])
    elif field == "temp":
        value = rng.randint(140, 210) + (50 if track == "vent" else 0)
    else:
        value = rng.randint(-30, 30)
    return text(field, value)


def random_add(track):
    return f"ADD {track} {rng.choice(PERIODS)} " + " ".join(random_value(track, field) for field in FIELDS)


def random_daylight():
    if rng.random() < 0.1:
        return "-".join(map(clock, sorted(rng.sample(range(1440), 2))))
    return f"{rng.randint(2, 10)}:00-{rng.randint(14, 23)}:00"


def random_scope(stage, stage_count):
    if rng.random() < 0.1:
        return rng.choice(["", " in first", f" in {rng.choice(STAGE_DATES)}"])
    return "" if stage_count == 1 else f" in {'first' if stage == FIRST else stage}"


def random_request(session, choose_command):
    """Returns a request that usually makes sense for this session of the model."""
    view, track, field = session.view(), rng.choice(TRACKS), rng.choice(FIELDS)
    stages = plan(view, session.subject) if session.subject else {FIRST: None}
    stage = rng.choice(list(stages))
    settings, scope = stages[stage], random_scope(stage, len(stages))
    if settings and not settings[track] and rng.random() < 0.9:
        return random_add(track)

    period = usually(settings and [each["name"] for each in settings[track]], PERIODS)
    subject = " ".join(usually([(kind, name) for kind in KINDS for name in view[kind]], SUBJECTS))
    first, last = sorted(usually(view["days"], DATES) for _ in range(2))
    match command := choose_command(session):
        case "EDIT":
            kind, name = rng.choice(SUBJECTS)
            names_schedule = kind == "compartment" and rng.random() < (0.3 if name in view[kind] else 0.9)
            return f"EDIT {kind} {name} {usually(view['schedule'], NAMES['schedule']) if names_schedule else ''}"
        case "ADD":
            return random_add(track) + rng.choice(["", f" before {period}"])
        case "REMOVE":
            return f"REMOVE {track} {period}"
        case "RENAME":
            return f"RENAME {track} {period} {rng.choice(PERIODS)}"
        case "SET":
            return f"SET {track} {period} {field} {random_value(track, field)}{scope}"
        case "light":
            return "SET light {} {}".format(*sorted(rng.sample(range(900), 2))) + scope
        case "margin":
            return f"SET margin {rng.randrange(40) / 10}"
        case "season":
            return "SET season " + rng.choice(["all", "{} {}".format(*sorted(rng.choices(DATES, k=2)))])
        case "INHERIT":
            overridden = session.subject and session.draft.get(stage, {}).get("overrides")
            return "INHERIT " + " ".join(usually(overridden, [(track, period, field), ("light",)])).replace(APART, "") + scope
        case "STAGE":
            return f"STAGE {rng.choice(STAGE_DATES)} " + rng.choice(["", usually(view["schedule"], ["nosuch"])])
        case "UNSTAGE":
            return f"UNSTAGE {usually(sorted(stages)[1:], STAGE_DATES)}"
        case "DELETE":
            return f"DELETE {rng.choice([subject, ' '.join(rng.choice(SUBJECTS))])}"
        case "DAYLIGHT":
            at = rng.randrange(len(DATES))
            days = DATES[at : at + rng.randint(1, 3)]
            return f"DAYLIGHT {days[0]} " + " ".join(random_daylight() for _ in days)
        case "WEATHER":
            minutes = sorted(rng.sample(range(1440), rng.choice([1, 40, 40])))
            return f"WEATHER {rng.choice(DATES)} " + " ".join(f"{clock(m)}={rng.randrange(800)}" for m in minutes)
        case "FORGET":
            return f"FORGET {first} {rng.choice([first, last])}"
        case "PREVIEW":
            return f"PREVIEW {subject} {first} {last} {rng.choice([1, 1, 1, 7, 1439, 1440])}"
        case "AVERAGES":
            return f"AVERAGES {subject} {first} {last}"
        case "EXPLAIN":
            return f"EXPLAIN {subject} {rng.choice([first, last])} {clock(rng.randrange(1440))}"
    return command
