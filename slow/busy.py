#!/usr/bin/env python3
"""Checks that staff are answered when the store drops a snapshot that they were reading from.

The store does that to one whose files it has replaced, if it goes unread for a minute, and sooner
while it merges its files. It takes millions of events to keep a request busy for that long, so this
freezes the server partway through a request, or reads the reply slowly. It takes two or three minutes:

    stet build && PROGRAM=tmp/main slow/busy.py
"""
import contextlib
import os
import pathlib
import signal
import sys
import time
from concurrent.futures import ProcessPoolExecutor

sys.path.insert(0, str(pathlib.Path(__file__).resolve().parent.parent / "test"))
from meter import running_server

LIVES = 200_000
PAUSE = 65
START_SMALL = "START small e1 workers w 2025-01-01T00:00:00Z 1"

# These are enough for the store to merge away the files that a snapshot is reading.
FLOOD = [f"STOP small {os.urandom(64).hex()} workers {n:0128} 2025-03-01T00:00:00Z" for n in range(300_000)]


@contextlib.contextmanager
def old_server():
    """January 2025 is open. The centuries before it make a history slower to measure than to read."""
    with running_server("1025-01") as server:
        server.close_through("2024-12")
        yield server


def ask_during_freeze(setup, request, right):
    with old_server() as server:
        server.report([f"START big a{n} workers r{n} 1024-12-01T00:00:00Z 1" for n in range(LIVES)])
        server.report([f"STOP big z{n} workers r{n} 1024-12-02T00:00:00Z" for n in range(LIVES)])
        server.report([START_SMALL])
        for line in setup:
            server.ask(line)

        staff = server.begin(request)
        time.sleep(0.1)
        server.report(FLOOD)
        time.sleep(3)
        server.process.send_signal(signal.SIGSTOP)
        assert not staff.has_reply(), f"{request} was too quick to be caught"
        time.sleep(PAUSE)
        server.process.send_signal(signal.SIGCONT)
        reply = staff.read_reply()
        assert reply == right, (request, reply)


def read_suspects_slowly():
    """The list shows the moment that it was asked for, so nothing that's done meanwhile is in it."""
    with old_server() as server:
        stops = [f"STOP big {n:0128} seats {n:0128} 2025-01-01T00:00:00Z" for n in range(LIVES)]
        server.report(stops + [START_SMALL])
        staff = server.begin("SUSPECTS 2025-02-01T00:00:00Z")
        assert staff.read_line() == f"OK {len(stops) + 1} suspects"

        server.report(FLOOD + ["STOP small e2 workers other 2025-01-01T00:00:00Z"])
        server.expect("staff", ["WITHDRAW small e1 typo"], "OK withdrawn")
        for number, right in enumerate([f"stray {stop}" for stop in stops] + [f"unstopped {START_SMALL}"]):
            line = staff.read_line()
            assert line == right, ("SUSPECTS", line)
            if number % 1000 == 0 and number < len(stops) / 2:
                time.sleep(PAUSE / 100)


BIG = ["usage big 2025-01 workers hours=0.0000 seconds=0", "usage big 2025-01 seats peak=0"]
SMALL = ["usage small 2025-01 workers hours=744.0000 seconds=2678400", "usage small 2025-01 seats peak=0"]

CHECKS = [
    (ask_during_freeze, [], "TOTALS 2025-01", ("OK 4 draft", BIG + SMALL)),
    (ask_during_freeze, [], "STATEMENT big 2025-01", ("OK 2 draft", BIG)),
    (ask_during_freeze, [], "CLOSE 2025-01", ("OK closed", [])),
    (ask_during_freeze, [], "RETIRE big", ("OK retired", [])),
    (ask_during_freeze, ["RETIRE big"], "WITHDRAW big a0 typo", ("OK withdrawn", [])),
    (read_suspects_slowly,),
]


def main():
    with ProcessPoolExecutor(len(CHECKS)) as pool:
        runs = [pool.submit(*check) for check in CHECKS]
    failures = [run.exception() for run in runs if run.exception()]
    assert not failures, failures
    print("passed")


if __name__ == "__main__":
    main()
