#!/usr/bin/env python3
"""Tries what a newcomer would: README.md's examples, and a file of requests that lacks its last end of line."""
import pathlib
import re
import socket
import subprocess

from support.harness import PORT, Client, Server

README = (pathlib.Path(__file__).parent.parent / "README.md").read_text(encoding="utf-8")


def run_pasted_example():
    commands, printed = re.findall(r"```\w+\n(.*?)```", README, re.DOTALL)
    output = subprocess.check_output(["bash", "-c", commands.replace("7000", str(PORT))], text=True, timeout=120)
    assert output == printed, output


def run_typed_examples():
    client = Client()
    exchanges = re.findall(r"^    > (.*)\n((?:    [^>].*\n)+)", README, re.MULTILINE)
    assert len(exchanges) == README.count("\n    > ") > 0
    for request, shown in exchanges:
        reply = client.ask(request)
        assert reply == [line.strip() for line in shown.splitlines()], (request, reply)


def send_unfinished_commit():
    client, other = Client(), Client()
    before = other.ok("SHOW compartment north")
    client.socket.sendall(b"EDIT compartment north\nSET heat night temp 14 in first\nCOMMIT")
    client.socket.shutdown(socket.SHUT_WR)
    assert client.lines.read() == "OK\nOK\n"
    assert other.ok("SHOW compartment north") == before


with Server():
    run_pasted_example()
    run_typed_examples()  # These carry on from the pasted one.
    send_unfinished_commit()
