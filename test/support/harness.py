"""Starts the built server, whose path is in PROGRAM, on the port in PORT, and talks to it."""
import os
import socket
import subprocess
import time
from contextlib import contextmanager

PORT = int(os.environ["PORT"])


class Server:
    def __init__(self, megabytes=None):
        self.env = os.environ | ({"STET_MEMORY": str(megabytes << 20)} if megabytes else {})

    def __enter__(self):
        command = [os.environ["PROGRAM"], "--listen", f"127.0.0.1:{PORT}"]
        self.process = subprocess.Popen(command, stdout=subprocess.PIPE, env=self.env)
        assert self.process.stdout.readline().startswith(b"listening on")
        return self

    def __exit__(self, *_):
        self.process.terminate()
        assert self.process.wait(30) == 0


class Client:
    def __init__(self):
        self.socket = socket.create_connection(("127.0.0.1", PORT), timeout=120)
        self.lines = self.socket.makefile()

    def send(self, request):
        self.socket.sendall(request.encode() + b"\n")

    def reply(self):
        """Returns the lines of the next reply, ending with its OK or ERR."""
        lines = []
        for line in self.lines:
            lines.append(line.rstrip("\n"))
            if line.startswith(("OK", "ERR")):
                return lines
        raise EOFError("the server closed the connection")

    def ask(self, request):
        self.send(request)
        return self.reply()

    def ok(self, request):
        """Returns the lines of data from a request that has to succeed."""
        *data, status = self.ask(request)
        assert status.startswith("OK"), (request[:80], data[:5], status)
        return data


def as_many_as_fit():
    crowd = []
    while (reply := (client := Client()).ask("DAYS"))[-1] == "OK":
        crowd.append(client)
    assert reply == ["ERR busy there are too many connections"]
    return crowd


def all_at_once(crowd, request):
    """Returns the different last lines of their replies."""
    for each in crowd:
        each.send(request)
    return {each.reply()[-1] for each in crowd}


@contextmanager
def timed(what):
    start = time.monotonic()
    yield
    print(f"{time.monotonic() - start:6.2f} s  {what}")


def clock(minute):
    return f"{minute // 60:02}:{minute % 60:02}"
