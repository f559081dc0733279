#!/usr/bin/env python3
"""Compares the server with the model on 40 compartments whose stages are a day or two apart.

There are gaps in the days, and no supplied day is in a schedule's season, so any periods can be committed.
"""
from model.plain import TRACKS
from support.comparison import compare, run_rounds
from support.harness import clock
from support.random_requests import DATES, NAMES, STAGE_DATES, random_add, random_daylight, rng


def nights_of_change():
    for _ in range(40):
        yield f"FORGET {DATES[0]} {DATES[-1]}"
        for name in NAMES["schedule"]:
            yield from (f"DELETE schedule {name}", f"EDIT schedule {name}", "SET season 2020-01-01 2020-01-01")
            yield from (random_add(track) for track in TRACKS for _ in range(rng.randint(1, 2)))
            yield "COMMIT"
        days = rng.sample(DATES, rng.randint(1, 4))
        yield from (f"DAYLIGHT {day} {random_daylight()}" for day in days)
        yield "EDIT compartment north crop"
        yield from (f"STAGE {date} {rng.choice(NAMES['schedule'])}" for date in rng.sample(STAGE_DATES, 4))
        for day in days:
            yield f"AVERAGES compartment north {day} {day}"
            yield f"EXPLAIN compartment north {day} {clock(rng.randrange(1440))}"
        yield from ("CHECK", "DISCARD")


def play(pairs):
    for request in nights_of_change():
        compare(*pairs[0], request)


run_rounds(play, rounds=1, sessions=1)
