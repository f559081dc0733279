#!/usr/bin/env python3
"""Has three sessions send random requests to the built server and to a plain model, across restarts.

Every reply has to match. A session in the model can't reach another's draft, so this also shows that
no reply gives one away. Set SEED to try other requests.
"""
import datetime
import os
import random
from collections import Counter

from support.harness import Client, Server, clock
from plain import APART, FIELDS, FIRST, KINDS, TRACKS, plan, text
from plain_session import Session, Store

# There are few of each, so that requests often meet.
DATES = [datetime.date(2027, 12, 29) + datetime.timedelta(n) for n in range(5)]
STAGE_DATES = [DATES[0] + datetime.timedelta(n) for n in range(-2, 6)]
NAMES = {"schedule": ["crop", "trial", "spare"], "compartment": ["north", "south", "crop"]}
PERIODS = ["dawn", "day", "dusk", "night", "late"]
SUBJECTS = [(kind, name) for kind in KINDS for name in NAMES[kind]]
rng = random.Random(int(os.environ.get("SEED", 2027)))

# A run that seldom met one of these would pass without having tested it.
OUTCOMES = {
    "COMMIT": "OK stale swap overlap clash orphan empty no_draft held staged",
    "CHECK": "OK stale clash",
    "DAYLIGHT": "OK problems",
    "FORGET": "OK",
    "DELETE": "OK missing orphan open_draft",
    "EDIT": "OK missing open_draft",
    "RESUME": "OK no_draft",
    "ADD": "OK exists scope",
    "RENAME": "OK missing exists scope held no_draft",
    "SET": "OK missing scope held",
    "INHERIT": "OK scope",
    "STAGE": "OK missing scope held",
    "UNSTAGE": "OK missing scope",
    "PREVIEW": "OK missing",
    "EXPLAIN": "OK missing staged",
    "move": "OK orphan",
    "behind": "OK orphan stale",
}

# ## Random requests


def pick(weights):
    return rng.choices(list(weights), list(weights.values()))[0]


def usually(choices, otherwise):
    return rng.choice(list(choices) if choices and rng.random() < 0.85 else otherwise)


def random_value(track, field):
    if field == "start":
        anchor = rng.choice(["clock", "sunrise", "sunset"])
        value = anchor, 60 * (rng.randrange(36) if anchor == "clock" else rng.randint(-12, 12))
    elif field == "ramp":
        value = rng.choice([0, 1, 60, 175, 720])
    elif field == "temp":
        value = rng.randint(140, 210) + (50 if track == "vent" else 0)
    else:
        value = rng.randint(-30, 30)
    return text(field, value)


def random_add(track):
    return f"ADD {track} {rng.choice(PERIODS)} " + " ".join(random_value(track, field) for field in FIELDS)


def random_daylight():
    if rng.random() < 0.1:
        return "-".join(map(clock, sorted(rng.sample(range(1440), 2))))
    return f"{rng.randint(2, 10)}:00-{rng.randint(14, 23)}:00"


def random_command(session):
    anywhere = {"PREVIEW": 4, "AVERAGES": 1, "EXPLAIN": 4, "DAYLIGHT": 3, "WEATHER": 2, "FORGET": 1}
    if not session.store.site["days"]:
        anywhere["DAYLIGHT"] = 30  # With no days, nearly every commit passes, and soon no day would.
    misplaced = dict.fromkeys("EDIT DELETE ADD REMOVE margin season INHERIT COMMIT DISCARD RESUME".split(), 0.4)
    misplaced |= {"STAGE": 1, "UNSTAGE": 1}
    if not session.subject:
        deletes = 4 if session.store.site["days"] else 40  # Clear away whatever keeps the days out.
        return pick(anywhere | misplaced | {"EDIT": 30, "DELETE": deletes, "COMMIT": 1, "RESUME": 1})
    in_draft = anywhere | misplaced | {"SET": 10, "light": 2, "CHECK": 3, "COMMIT": 14, "DISCARD": 5}
    in_draft |= {"RESUME": 15} if session.is_held else {"EDIT": 1}
    if session.subject[0] == "schedule":
        return pick(in_draft | {"ADD": 8, "REMOVE": 3, "margin": 2, "season": 2})
    return pick(in_draft | {"INHERIT": 5, "STAGE": 6, "UNSTAGE": 3})


def command_among_renames(session):
    """Has periods change their names often, while other sessions override them and move stages."""
    if not session.subject:
        return pick({"EDIT": 30, "DELETE": 2, "RENAME": 1})
    if session.is_held:
        return pick({"RESUME": 1, "RENAME": 1})
    in_draft = {"COMMIT": 8, "DISCARD": 2, "EDIT": 0.3}
    if session.subject[0] == "schedule":
        return pick(in_draft | {"RENAME": 15, "ADD": 4, "REMOVE": 4})
    return pick(in_draft | {"SET": 15, "INHERIT": 5, "STAGE": 3, "UNSTAGE": 2, "RENAME": 0.5})


def random_scope(stage, stage_count):
    if rng.random() < 0.1:
        return rng.choice(["", " in first", f" in {rng.choice(STAGE_DATES)}"])
    return "" if stage_count == 1 else f" in {'first' if stage == FIRST else stage}"


def random_request(session, choose_command=random_command):
    view, track, field = session.view(), rng.choice(TRACKS), rng.choice(FIELDS)
    stages = plan(view, session.subject) if session.subject else {FIRST: None}
    stage = rng.choice(list(stages))
    settings, scope = stages[stage], random_scope(stage, len(stages))
    if settings and not settings[track] and rng.random() < 0.9:
        return random_add(track)

    period = usually(settings and [each["name"] for each in settings[track]], PERIODS)
    subject = " ".join(usually([(kind, name) for kind in KINDS for name in view[kind]], SUBJECTS))
    first, last = sorted(usually(view["days"], DATES) for _ in range(2))
    match command := choose_command(session):
        case "EDIT":
            kind, name = rng.choice(SUBJECTS)
            names_schedule = kind == "compartment" and rng.random() < (0.3 if name in view[kind] else 0.9)
            return f"EDIT {kind} {name} {usually(view['schedule'], NAMES['schedule']) if names_schedule else ''}"
        case "ADD":
            return random_add(track) + rng.choice(["", f" before {period}"])
        case "REMOVE":
            return f"REMOVE {track} {period}"
        case "RENAME":
            return f"RENAME {track} {period} {rng.choice(PERIODS)}"
        case "SET":
            return f"SET {track} {period} {field} {random_value(track, field)}{scope}"
        case "light":
            return "SET light {} {}".format(*sorted(rng.sample(range(900), 2))) + scope
        case "margin":
            return f"SET margin {rng.randrange(40) / 10}"
        case "season":
            return "SET season " + rng.choice(["all", "{} {}".format(*sorted(rng.choices(DATES, k=2)))])
        case "INHERIT":
            overridden = session.subject and session.draft.get(stage, {}).get("overrides")
            return "INHERIT " + " ".join(usually(overridden, [(track, period, field), ("light",)])).replace(APART, "") + scope
        case "STAGE":
            return f"STAGE {rng.choice(STAGE_DATES)} " + rng.choice(["", usually(view["schedule"], ["nosuch"])])
        case "UNSTAGE":
            return f"UNSTAGE {usually(sorted(stages)[1:], STAGE_DATES)}"
        case "DELETE":
            return f"DELETE {rng.choice([subject, ' '.join(rng.choice(SUBJECTS))])}"
        case "DAYLIGHT":
            at = rng.randrange(len(DATES))
            days = DATES[at : at + rng.randint(1, 3)]
            return f"DAYLIGHT {days[0]} " + " ".join(random_daylight() for _ in days)
        case "WEATHER":
            minutes = sorted(rng.sample(range(1440), rng.choice([1, 40, 40])))
            return f"WEATHER {rng.choice(DATES)} " + " ".join(f"{clock(m)}={rng.randrange(800)}" for m in minutes)
        case "FORGET":
            return f"FORGET {first} {rng.choice([first, last])}"
        case "PREVIEW":
            return f"PREVIEW {subject} {first} {last} {rng.choice([1, 1, 1, 7, 1439, 1440])}"
        case "AVERAGES":
            return f"AVERAGES {subject} {first} {last}"
        case "EXPLAIN":
            return f"EXPLAIN {subject} {rng.choice([first, last])} {clock(rng.randrange(1440))}"
    return command


# ## Comparing


def place(line):
    return line.split(":")[0] if line.startswith(("clash ", "empty ")) else line


def normalized(lines, code):
    """Problems and overrides may be in any order, except for one subject's clashes or empty tracks."""
    if code == "problems":
        return sorted(lines, key=place)
    overrides = iter(sorted(line for line in lines if line.startswith("override ")))
    return [next(overrides) if line.startswith("override ") else line for line in lines]


def compare(client, session, request):
    *lines, status = client.ask(request)
    expected, expected_status = session.reply(request)
    context = request, status, session.view()
    assert status == expected_status, (expected_status, lines[:5], expected[:5], context)
    code = status.removeprefix("ERR ").split()[0]
    for line, wanted in zip(normalized(lines, code), normalized(expected, code), strict=True):
        assert line == wanted, (line, wanted, context)
    staged = {"staged"} if any("@" in line for line in lines) else set()
    return {code} | staged | {line.split()[0] for line in lines if code == "problems"}


def compare_everything(client, session):
    shows = [f"SHOW {kind} {name}" for kind, name in SUBJECTS]
    shows += [f"SHOW compartment {name} {rng.choice(STAGE_DATES)}" for name in NAMES["compartment"]]
    for request in ["LIST", "DAYS", *shows, *(f"READINGS {date}" for date in DATES)]:
        compare(client, session, request)


def is_moving(session):
    if not (session.subject and session.subject[0] == "compartment" and session.base):
        return False
    return any(own["follows"] != session.draft.get(stage, own)["follows"] for stage, own in session.base.items())


def discard_stale_schedules(pairs):
    """The spec doesn't say which of a stale draft's periods are the ones that others have added since."""
    for client, session in pairs:
        if session.subject and session.subject[0] == "schedule" and not session.is_current():
            for request in ("COMMIT", "DISCARD"):
                compare(client, session, request)


def nights_of_change():
    """Tries stages a day or two apart, with gaps in the days and schedules that no day limits."""
    yield from (f"DELETE compartment {name}" for name in NAMES["compartment"])
    for _ in range(40):
        yield f"FORGET {DATES[0]} {DATES[-1]}"
        for name in NAMES["schedule"]:
            yield from (f"DELETE schedule {name}", f"EDIT schedule {name}", "SET season 2020-01-01 2020-01-01")
            yield from (random_add(track) for track in TRACKS for _ in range(rng.randint(1, 2)))
            yield "COMMIT"
        days = rng.sample(DATES, rng.randint(1, 4))
        yield from (f"DAYLIGHT {day} {random_daylight()}" for day in days)
        yield "EDIT compartment north crop"
        yield from (f"STAGE {date} {rng.choice(NAMES['schedule'])}" for date in rng.sample(STAGE_DATES, 4))
        for day in days:
            yield f"AVERAGES compartment north {day} {day}"
            yield f"EXPLAIN compartment north {day} {clock(rng.randrange(1440))}"
        yield from ("CHECK", "DISCARD")


def change_of_periods(session):
    """One commit of a schedule, with so few names that most are used again and again."""
    name = rng.choice(NAMES["schedule"][:2])
    if rng.random() < 0.1:
        yield from (f"DELETE compartment {each}" for each in NAMES["compartment"])
    if rng.random() < 0.1:
        yield f"DELETE schedule {name}"
    yield f"EDIT schedule {name}"
    if not session.base:
        yield from (f"ADD {track} all 00:00 0 20 0" for track in TRACKS)
    for _ in range(rng.choice([1, 1, 2, 4])):
        period, other = rng.sample(PERIODS[:3], 2)
        if any(each["name"] == period for each in session.draft["heat"]):
            yield rng.choice([f"REMOVE heat {period}", f"RENAME heat {period} {other}"])
        else:
            yield f"ADD heat {period} 07:00 0 20 0"
    yield from ("COMMIT", "DISCARD")


def turn_at_a_draft(session):
    """A few requests in a compartment's draft, which stays open through many of those commits."""
    name, follows = rng.choice(NAMES["compartment"]), rng.choice(NAMES["schedule"][:2])
    if not session.subject:
        yield f"EDIT compartment {name} {follows}"
    for _ in range(rng.randint(1, 4)):
        if not session.subject:
            return
        field, scope = rng.choice(["ramp", "temp"]), rng.choice(["first", "first", DATES[0]])
        setting = f"heat {rng.choice(PERIODS[:3])} {field}"
        yield pick({
            f"SET {setting} {random_value('heat', field)} in {scope}": 30,
            f"INHERIT {setting} in {scope}": 6,
            f"STAGE {DATES[0]} {follows}": 3,
            f"SHOW compartment {session.subject[1]}": 10,
            f"SHOW compartment {session.subject[1]} {DATES[0]}": 5,
            "CHECK": 5,
            "COMMIT": 1,
            "DISCARD": 1,
        })


store, seen = Store(), Counter()
for _ in range(4):
    with Server():
        pairs = [(Client(), Session(store)) for _ in range(3)]
        compare_everything(*pairs[0])
        for _ in range(900):
            client, session = rng.choice(pairs)
            request = random_request(session)
            command = "move" if request == "COMMIT" and is_moving(session) else request.split()[0]
            seen.update((command, outcome) for outcome in compare(client, session, request))
            if rng.random() < 0.2:
                compare_everything(*rng.choice(pairs))

with Server():
    client, session = Client(), Session(store)
    for request in nights_of_change():
        compare(client, session, request)

# With no days, only an orphan or a stale draft stops a commit.
with Server():
    pairs = [(Client(), Session(store)) for _ in range(3)]
    compare(*pairs[0], f"FORGET {DATES[0]} {DATES[-1]}")
    for _ in range(2000):
        client, session = rng.choice(pairs)
        request = random_request(session, command_among_renames)
        outcomes = compare(client, session, request)
        if request.startswith("RENAME"):
            seen.update(("RENAME", outcome) for outcome in outcomes)
        discard_stale_schedules(pairs)
        if rng.random() < 0.3:
            compare_everything(*rng.choice(pairs))

with Server():
    writer, *growers = [(Client(), Session(store)) for _ in range(4)]
    for _ in range(3000):
        is_writing = rng.random() < 0.5
        client, session = writer if is_writing else rng.choice(growers)
        for request in (change_of_periods if is_writing else turn_at_a_draft)(session):
            outcomes = compare(client, session, request)
            if request == "CHECK":
                seen.update(("behind", outcome) for outcome in outcomes)

for command, outcomes in OUTCOMES.items():
    counts = {outcome: seen[command, outcome] for outcome in outcomes.split()}
    print(command, counts)
    assert min(counts.values()) >= 3
