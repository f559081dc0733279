#!/usr/bin/env python3
"""Compares the server with the model on 4,000 requests that mix renames with overrides and moves.

No days are supplied, so the periods' times never stop a commit.
"""
from collections import Counter

from support.comparison import check_coverage, compare, compare_everything, run_rounds
from support.random_requests import pick, random_request, rng

OUTCOMES = {"RENAME": "OK missing exists scope held no_draft"}
seen = Counter()


def command_among_renames(session):
    """Has periods change their names often, while other sessions override them and move stages."""
    if not session.subject:
        return pick({"EDIT": 30, "DELETE": 2, "RENAME": 1})
    if session.is_held:
        return pick({"RESUME": 1, "RENAME": 1})
    in_draft = {"COMMIT": 8, "DISCARD": 2, "EDIT": 0.3}
    if session.subject[0] == "schedule":
        return pick(in_draft | {"RENAME": 15, "ADD": 4, "REMOVE": 4})
    return pick(in_draft | {"SET": 15, "INHERIT": 5, "STAGE": 3, "UNSTAGE": 2, "RENAME": 0.5})


def discard_stale_schedules(pairs):
    """The spec doesn't say which of a stale draft's periods are the ones that others have added since."""
    for client, session in pairs:
        if session.subject and session.subject[0] == "schedule" and not session.is_current():
            for request in ("COMMIT", "DISCARD"):
                compare(client, session, request)


def play(pairs):
    for _ in range(2000):
        client, session = rng.choice(pairs)
        request = random_request(session, command_among_renames)
        seen.update((request.split()[0], outcome) for outcome in compare(client, session, request))
        discard_stale_schedules(pairs)
        if rng.random() < 0.3:
            compare_everything(*rng.choice(pairs))


run_rounds(play, rounds=2, sessions=3)
check_coverage(seen, OUTCOMES)
