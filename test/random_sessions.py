#!/usr/bin/env python3
"""Compares the server with the model as three sessions send 3,600 requests of every kind but RENAME."""
from collections import Counter

from support.comparison import check_coverage, compare, compare_everything, run_rounds
from support.random_requests import pick, random_request, rng

OUTCOMES = {
    "COMMIT": "OK stale swap overlap clash orphan empty no_draft held staged",
    "CHECK": "OK stale clash",
    "DAYLIGHT": "OK problems",
    "FORGET": "OK",
    "DELETE": "OK missing orphan open_draft",
    "EDIT": "OK missing open_draft",
    "RESUME": "OK no_draft",
    "ADD": "OK exists scope",
    "SET": "OK missing scope held",
    "INHERIT": "OK scope",
    "STAGE": "OK missing scope held",
    "UNSTAGE": "OK missing scope",
    "PREVIEW": "OK missing",
    "EXPLAIN": "OK missing staged",
    "move": "OK orphan",
}
seen = Counter()


def random_command(session):
    anywhere = {"PREVIEW": 4, "AVERAGES": 1, "EXPLAIN": 4, "DAYLIGHT": 3, "WEATHER": 2, "FORGET": 1}
    if not session.store.site["days"]:
        anywhere["DAYLIGHT"] = 30  # With no days, nearly every commit passes, and soon no day would.
    misplaced = dict.fromkeys("EDIT DELETE ADD REMOVE margin season INHERIT COMMIT DISCARD RESUME".split(), 0.4)
    misplaced |= {"STAGE": 1, "UNSTAGE": 1}
    if not session.subject:
        deletes = 4 if session.store.site["days"] else 40  # Clear away whatever keeps the days out.
        return pick(anywhere | misplaced | {"EDIT": 30, "DELETE": deletes, "COMMIT": 1, "RESUME": 1})
    in_draft = anywhere | misplaced | {"SET": 10, "light": 2, "CHECK": 3, "COMMIT": 14, "DISCARD": 5}
    in_draft |= {"RESUME": 15} if session.is_held else {"EDIT": 1}
    if session.subject[0] == "schedule":
        return pick(in_draft | {"ADD": 8, "REMOVE": 3, "margin": 2, "season": 2})
    return pick(in_draft | {"INHERIT": 5, "STAGE": 6, "UNSTAGE": 3})


def is_moving(session):
    if not (session.subject and session.subject[0] == "compartment" and session.base):
        return False
    return any(own["follows"] != session.draft.get(stage, own)["follows"] for stage, own in session.base.items())


def play(pairs):
    for _ in range(900):
        client, session = rng.choice(pairs)
        request = random_request(session, random_command)
        command = "move" if request == "COMMIT" and is_moving(session) else request.split()[0]
        seen.update((command, outcome) for outcome in compare(client, session, request))
        if rng.random() < 0.2:
            compare_everything(*rng.choice(pairs))


run_rounds(play, rounds=4, sessions=3)
check_coverage(seen, OUTCOMES)
