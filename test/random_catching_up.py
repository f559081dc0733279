#!/usr/bin/env python3
"""Compares the server with the model as drafts stay open through some 1,500 changes to their schedules.

No days are supplied, so the periods' times never stop a commit.
"""
from collections import Counter

from model.plain import TRACKS
from support.comparison import check_coverage, compare, run_rounds
from support.random_requests import DATES, NAMES, PERIODS, pick, random_value, rng

OUTCOMES = {"CHECK": "OK orphan stale"}
seen = Counter()


def change_of_periods(session):
    """One commit of a schedule, with so few names that most are used again and again."""
    name = rng.choice(NAMES["schedule"][:2])
    if rng.random() < 0.1:
        yield from (f"DELETE compartment {each}" for each in NAMES["compartment"])
    if rng.random() < 0.1:
        yield f"DELETE schedule {name}"
    yield f"EDIT schedule {name}"
    if not session.base:
        yield from (f"ADD {track} all 00:00 0 20 0" for track in TRACKS)
    for _ in range(rng.choice([1, 1, 2, 4])):
        period, other = rng.sample(PERIODS[:3], 2)
        if any(each["name"] == period for each in session.draft["heat"]):
            yield rng.choice([f"REMOVE heat {period}", f"RENAME heat {period} {other}"])
        else:
            yield f"ADD heat {period} 07:00 0 20 0"
    yield from ("COMMIT", "DISCARD")


def turn_at_a_draft(session):
    """A few requests in a compartment's draft, which stays open through many of those commits."""
    name, follows = rng.choice(NAMES["compartment"]), rng.choice(NAMES["schedule"][:2])
    if not session.subject:
        yield f"EDIT compartment {name} {follows}"
    for _ in range(rng.randint(1, 4)):
        if not session.subject:
            return
        field, scope = rng.choice(["ramp", "temp"]), rng.choice(["first", "first", DATES[0]])
        setting = f"heat {rng.choice(PERIODS[:3])} {field}"
        yield pick({
            f"SET {setting} {random_value('heat', field)} in {scope}": 30,
            f"INHERIT {setting} in {scope}": 6,
            f"STAGE {DATES[0]} {follows}": 3,
            f"SHOW compartment {session.subject[1]}": 10,
            f"SHOW compartment {session.subject[1]} {DATES[0]}": 5,
            "CHECK": 5,
            "COMMIT": 1,
            "DISCARD": 1,
        })


def play(pairs):
    writer, *growers = pairs
    for _ in range(1500):
        is_writing = rng.random() < 0.5
        client, session = writer if is_writing else rng.choice(growers)
        for request in (change_of_periods if is_writing else turn_at_a_draft)(session):
            seen.update((request.split()[0], outcome) for outcome in compare(client, session, request))


run_rounds(play, rounds=2, sessions=4)
check_coverage(seen, OUTCOMES)
