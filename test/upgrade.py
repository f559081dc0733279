#!/usr/bin/env python3
"""Opens a site that the last build without stages saved, and expects the replies that build gave."""
import pathlib
import zipfile

from harness import Client, Server

VENT = "period vent all 07:00 0 24.0 0.0"
REPLIES = {
    "LIST": ["schedule winter", "compartment north winter"],
    "SHOW schedule winter": [
        "margin 1.0",
        "light 200 600",
        "period heat day sunrise 60 20.0 1.0",
        "period heat night 24:30 0 18.0 0.0",
        VENT,
    ],
    "SHOW compartment north": [
        "margin 1.0",
        "light 100 500",
        "period heat day sunrise 60 20.0 1.0",
        "period heat night 24:30 0 17.0 0.0",
        VENT,
        "follows winter",
        "override light 100 500",
        "override heat night temp 17.0",
    ],
    "AVERAGES compartment north 2027-03-01 2027-03-02": [
        "average 2027-03-01 heat 19.39 vent 24.00 readings 1",
        "average 2027-03-02 heat 19.13 vent 24.00 readings 0",
    ],
}

zipfile.ZipFile(pathlib.Path(__file__).with_name("before_stages.zip")).extractall()

# The commit saves the site in today's form, which the second round reads.
for _ in range(2):
    with Server():
        client = Client()
        for request, lines in REPLIES.items():
            assert client.ok(request) == lines, request
        for request in ("EDIT compartment south winter", "STAGE 2027-03-02", "COMMIT", "DELETE compartment south"):
            client.ok(request)
