#!/usr/bin/env python3
"""Opens sites that earlier builds saved, and expects the replies that those builds gave."""
import pathlib
import shutil
import zipfile

from support.harness import Client, Server

VENT = "period vent all 07:00 0 24.0 0.0"
BEFORE_STAGES = {
    "LIST": ["schedule winter", "compartment north winter"],
    "SHOW schedule winter": [
        "margin 1.0",
        "light 200 600",
        "period heat day sunrise 60 20.0 1.0",
        "period heat night 24:30 0 18.0 0.0",
        VENT,
    ],
    "SHOW compartment north": [
        "margin 1.0",
        "light 100 500",
        "period heat day sunrise 60 20.0 1.0",
        "period heat night 24:30 0 17.0 0.0",
        VENT,
        "follows winter",
        "override light 100 500",
        "override heat night temp 17.0",
    ],
    "AVERAGES compartment north 2027-03-01 2027-03-02": [
        "average 2027-03-01 heat 19.39 vent 24.00 readings 1",
        "average 2027-03-02 heat 19.13 vent 24.00 readings 0",
    ],
}

BEFORE_RENAMES = {
    "SHOW schedule winter": BEFORE_STAGES["SHOW schedule winter"],
    "SHOW compartment north 2027-03-02": [
        "margin 1.0",
        "light 200 600",
        "period heat day sunrise 30 20.0 1.0",
        "period heat night 24:30 0 17.0 0.0",
        VENT,
        "follows winter",
        "override heat night temp 17.0",
        "override heat day ramp 30",
        "stage 2027-03-02 winter",
    ],
    "AVERAGES compartment north 2027-03-01 2027-03-02": [
        "average 2027-03-01 heat 19.13 vent 24.00 readings 0",
        "average 2027-03-02 heat 19.16 vent 24.00 readings 0",
    ],
}

# Its dusk was added as `night`. North and east each have a clash that a missing day hid from that build.
BEFORE_LEDGER = {
    "SHOW compartment north": [
        "margin 1.0",
        "light 200 600",
        "period heat dusk sunset 0 13.0 0.0",
        "period heat night 18:00 0 23.0 0.0",
        VENT,
        "follows winter",
        "override heat night temp 23.0",
        "override heat dusk temp 13.0",
        "stage 2027-03-02 flat",
    ],
}
CLASH = (
    "heat all@2027-03-02 and vent all@2027-03-02 on 1 day from 2027-03-03 to 2027-03-03;"
    " on the first, at 00:00 with radiation 0, heat is 21.3 and vent is 20.0"
)


def unpack(site):
    zipfile.ZipFile(pathlib.Path(__file__).with_name(f"before_{site}.zip")).extractall()


for site, follows, replies in (
    ("stages", "winter", BEFORE_STAGES),
    ("renames", "winter", BEFORE_RENAMES),
    ("ledger", "flat", BEFORE_LEDGER),
):
    unpack(site)

    # The commit saves the site in today's form, which the second round reads.
    for _ in range(2):
        with Server():
            client = Client()
            for request, lines in replies.items():
                assert client.ok(request) == lines, request
            for request in (f"EDIT compartment south {follows}", "STAGE 2027-03-02", "COMMIT", "DELETE compartment south"):
                client.ok(request)
    shutil.rmtree("data")

# Each clash is found by its own compartment's draft, and neither stops the other from being mended.
unpack("ledger")
with Server():
    client, other = Client(), Client()
    for name in ("north", "east"):
        client.ok(f"EDIT compartment {name}")
        for request in ("CHECK", "COMMIT"):
            reply = client.ask(request)
            assert reply == [f"clash compartment {name}: {CLASH}", "ERR problems 1 found"], reply
        client.ok("INHERIT heat night temp in first")
        assert client.ok("COMMIT") == ["checked 2 days"]

    # A draft can follow the periods that were there before the ledger.
    for request in ("EDIT compartment north", "SET heat night temp 15 in first"):
        client.ok(request)
    for edit in ("REMOVE heat night", "RENAME heat dusk night"):
        for request in ("EDIT schedule winter", edit, "COMMIT"):
            other.ok(request)
    assert "period heat night sunset 0 13.0 0.0" in client.ok("SHOW compartment north")
    assert client.ask("COMMIT") == ["orphan compartment north: it overrides heat night", "ERR problems 1 found"]
