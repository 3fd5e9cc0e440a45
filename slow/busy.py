#!/usr/bin/env python3
"""Checks that staff are answered when the store drops a snapshot that they were reading from.

The store does that to one whose files it has replaced, if it goes unread for a minute, and sooner
while it merges its files. It takes millions of events to keep a request busy for that long, so this
freezes the server partway through a request, or reads the reply slowly. It takes three minutes:

    stet build && PROGRAM=tmp/main slow/busy.py
"""
import contextlib
import os
import select
import signal
import socket
import subprocess
import tempfile
import time
from concurrent.futures import ProcessPoolExecutor

LIVES = 200_000
PAUSE = 65
START_SMALL = "START small e1 workers w 2025-01-01T00:00:00Z 1"

# These are enough for the store to merge away the files that a snapshot is reading.
FLOOD = [f"STOP small {os.urandom(64).hex()} workers {n:0128} 2025-03-01T00:00:00Z" for n in range(300_000)]


def token(role):
    return f"{role}-0123456789abcdef"


class Server:
    def __init__(self, data):
        with socket.create_server(("127.0.0.1", 0)) as probe:
            self.port = probe.getsockname()[1]
        tokens = {"REPORTER_TOKENS": "fleet:" + token("reporter"), "STAFF_TOKENS": "ann:" + token("staff")}
        command = [os.environ["PROGRAM"], "--listen", f"127.0.0.1:{self.port}", "--first-month", "1025-01"]
        self.process = subprocess.Popen(command + ["--data", data], env=os.environ | tokens, stdout=subprocess.PIPE)
        assert self.process.stdout.readline().startswith(b"listening")

    def connect(self, role):
        connection = socket.create_connection(("127.0.0.1", self.port), timeout=300)
        replies = connection.makefile()
        connection.sendall(f"AUTH {role} {token(role)}\n".encode())
        assert replies.readline() == f"OK {role}\n"
        return connection, replies

    def report(self, lines):
        connection, replies = self.connect("reporter")
        connection.sendall("".join(f"{line}\n" for line in lines).encode())
        assert all(replies.readline() == "OK recorded\n" for _ in lines)

    def ask(self, request):
        """Sends a request, and returns its connection and replies without waiting."""
        connection, replies = self.connect("staff")
        connection.sendall(f"{request}\n".encode())
        return connection, replies


def read_reply(replies):
    head = replies.readline()
    count = head.split()[1]
    return head + "".join(replies.readline() for _ in range(int(count) if count.isdigit() else 0))


@contextlib.contextmanager
def running_server():
    """January 2025 is open. The centuries before it make a history slower to measure than to read."""
    with tempfile.TemporaryDirectory() as data:
        server = Server(data)
        try:
            months = [f"{year}-{month:02}" for year in range(1025, 2025) for month in range(1, 13)]
            _, replies = server.ask("\n".join(f"CLOSE {month}" for month in months))
            assert all(replies.readline() == "OK closed\n" for _ in months)
            yield server
        finally:
            server.process.kill()
            server.process.wait()


def ask_during_freeze(setup, request, right):
    with running_server() as server:
        server.report([f"START big a{n} workers r{n} 1024-12-01T00:00:00Z 1" for n in range(LIVES)])
        server.report([f"STOP big z{n} workers r{n} 1024-12-02T00:00:00Z" for n in range(LIVES)])
        server.report([START_SMALL])
        for line in setup:
            assert read_reply(server.ask(line)[1]).startswith("OK")

        connection, replies = server.ask(request)
        time.sleep(0.1)
        server.report(FLOOD)
        time.sleep(3)
        server.process.send_signal(signal.SIGSTOP)
        assert not select.select([connection], [], [], 0)[0], f"{request} was too quick to be caught"
        time.sleep(PAUSE)
        server.process.send_signal(signal.SIGCONT)
        reply = read_reply(replies)
        assert reply == right, (request, reply)


def read_suspects_slowly():
    """The list shows the moment that it was asked for, so nothing that's done meanwhile is in it."""
    with running_server() as server:
        stops = [f"STOP big {n:0128} seats {n:0128} 2025-01-01T00:00:00Z" for n in range(LIVES)]
        server.report(stops + [START_SMALL])
        connection, replies = server.ask("SUSPECTS 2025-02-01T00:00:00Z")
        assert replies.readline() == f"OK {len(stops) + 1} suspects\n"

        server.report(FLOOD + ["STOP small e2 workers other 2025-01-01T00:00:00Z"])
        assert read_reply(server.ask("WITHDRAW small e1 typo")[1]) == "OK withdrawn\n"
        for number, right in enumerate([f"stray {stop}\n" for stop in stops] + [f"unstopped {START_SMALL}\n"]):
            line = replies.readline()
            assert line == right, ("SUSPECTS", line)
            if number % 1000 == 0 and number < len(stops) / 2:
                time.sleep(PAUSE / 100)


BIG = "usage big 2025-01 workers hours=0.0000 seconds=0\nusage big 2025-01 seats peak=0\n"
SMALL = "usage small 2025-01 workers hours=744.0000 seconds=2678400\nusage small 2025-01 seats peak=0\n"

CHECKS = [
    (ask_during_freeze, [], "TOTALS 2025-01", f"OK 4 draft\n{BIG}{SMALL}"),
    (ask_during_freeze, [], "STATEMENT big 2025-01", f"OK 2 draft\n{BIG}"),
    (ask_during_freeze, [], "CLOSE 2025-01", "OK closed\n"),
    (ask_during_freeze, [], "RETIRE big", "OK retired\n"),
    (ask_during_freeze, ["RETIRE big"], "WITHDRAW big a0 typo", "OK withdrawn\n"),
    (read_suspects_slowly,),
]


def main():
    with ProcessPoolExecutor(len(CHECKS)) as pool:
        runs = [pool.submit(*check) for check in CHECKS]
    failures = [run.exception() for run in runs if run.exception()]
    assert not failures, failures
    print("passed")


if __name__ == "__main__":
    main()
