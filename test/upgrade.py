#!/usr/bin/env python3
"""Opens sites that earlier builds saved, and expects the replies that those builds gave."""
import pathlib
import shutil
import zipfile

from harness import Client, Server

VENT = "period vent all 07:00 0 24.0 0.0"
BEFORE_STAGES = {
    "LIST": ["schedule winter", "compartment north winter"],
    "SHOW schedule winter": [
        "margin 1.0",
        "light 200 600",
        "period heat day sunrise 60 20.0 1.0",
        "period heat night 24:30 0 18.0 0.0",
        VENT,
    ],
    "SHOW compartment north": [
        "margin 1.0",
        "light 100 500",
        "period heat day sunrise 60 20.0 1.0",
        "period heat night 24:30 0 17.0 0.0",
        VENT,
        "follows winter",
        "override light 100 500",
        "override heat night temp 17.0",
    ],
    "AVERAGES compartment north 2027-03-01 2027-03-02": [
        "average 2027-03-01 heat 19.39 vent 24.00 readings 1",
        "average 2027-03-02 heat 19.13 vent 24.00 readings 0",
    ],
}

BEFORE_RENAMES = {
    "SHOW schedule winter": BEFORE_STAGES["SHOW schedule winter"],
    "SHOW compartment north 2027-03-02": [
        "margin 1.0",
        "light 200 600",
        "period heat day sunrise 30 20.0 1.0",
        "period heat night 24:30 0 17.0 0.0",
        VENT,
        "follows winter",
        "override heat night temp 17.0",
        "override heat day ramp 30",
        "stage 2027-03-02 winter",
    ],
    "AVERAGES compartment north 2027-03-01 2027-03-02": [
        "average 2027-03-01 heat 19.13 vent 24.00 readings 0",
        "average 2027-03-02 heat 19.16 vent 24.00 readings 0",
    ],
}

for archive, replies in (("before_stages.zip", BEFORE_STAGES), ("before_renames.zip", BEFORE_RENAMES)):
    zipfile.ZipFile(pathlib.Path(__file__).with_name(archive)).extractall()

    # The commit saves the site in today's form, which the second round reads.
    for _ in range(2):
        with Server():
            client = Client()
            for request, lines in replies.items():
                assert client.ok(request) == lines, request
            for request in ("EDIT compartment south winter", "STAGE 2027-03-02", "COMMIT", "DELETE compartment south"):
                client.ok(request)
    shutil.rmtree("data")
