#!/usr/bin/env python3
"""Checks that staff are answered when the store drops a snapshot that they were reading from.

The store does that to one that reports have replaced, if it goes unread for a minute, and sooner
while it merges its files. It takes millions of events to keep a request busy for that long, so this
freezes the server partway through the request instead. It takes about a minute and a half:

    stet build && PROGRAM=tmp/main slow/busy.py
"""
import os
import signal
import socket
import subprocess
import tempfile
import time
from concurrent.futures import ThreadPoolExecutor

LIVES = 200_000


def token(role):
    return f"{role}-0123456789abcdef"


class Server:
    def __init__(self, data):
        with socket.create_server(("127.0.0.1", 0)) as probe:
            self.port = probe.getsockname()[1]
        tokens = {"REPORTER_TOKENS": "fleet:" + token("reporter"), "STAFF_TOKENS": "ann:" + token("staff")}
        command = [os.environ["PROGRAM"], "--listen", f"127.0.0.1:{self.port}", "--first-month", "2025-01"]
        self.process = subprocess.Popen(command + ["--data", data], env=os.environ | tokens, stdout=subprocess.PIPE)
        assert self.process.stdout.readline().startswith(b"listening")

    def connect(self, role):
        connection = socket.create_connection(("127.0.0.1", self.port), timeout=300)
        replies = connection.makefile()
        connection.sendall(f"AUTH {role} {token(role)}\n".encode())
        assert replies.readline() == f"OK {role}\n"
        return connection, replies

    def report(self, lines):
        connection, replies = self.connect("reporter")
        connection.sendall("".join(f"{line}\n" for line in lines).encode())
        assert all(replies.readline() == "OK recorded\n" for _ in lines)

    def ask(self, request):
        connection, replies = self.connect("staff")
        connection.sendall(f"{request}\n".encode())
        head = replies.readline()
        count = head.split()[1]
        return head + "".join(replies.readline() for _ in range(int(count) if count.isdigit() else 0))


def ask_during_freeze(setup, request):
    """Returns the reply. The big customer's resources all ran before the first month."""
    with tempfile.TemporaryDirectory() as data, ThreadPoolExecutor(1) as staff:
        server = Server(data)
        try:
            server.report([f"START big a{n} workers r{n} 2024-12-01T00:00:00Z 1" for n in range(LIVES)])
            server.report([f"STOP big z{n} workers r{n} 2024-12-02T00:00:00Z" for n in range(LIVES)])
            server.report(["START small e1 workers w 2025-01-01T00:00:00Z 1"])
            for line in setup:
                assert server.ask(line).startswith("OK")

            reply = staff.submit(server.ask, request)
            time.sleep(0.05)
            server.report(["STOP small e0 workers w 2025-03-01T00:00:00Z"])
            server.process.send_signal(signal.SIGSTOP)
            assert not reply.done(), f"{request} was too quick to be caught"
            time.sleep(65)
            server.process.send_signal(signal.SIGCONT)
            return reply.result()
        finally:
            server.process.kill()
            server.process.wait()


BIG = "usage big 2025-01 workers hours=0.0000 seconds=0\nusage big 2025-01 seats peak=0\n"
SMALL = "usage small 2025-01 workers hours=744.0000 seconds=2678400\nusage small 2025-01 seats peak=0\n"

CASES = [
    ([], "TOTALS 2025-01", f"OK 4 draft\n{BIG}{SMALL}"),
]


def main():
    with ThreadPoolExecutor(len(CASES)) as pool:
        replies = list(pool.map(lambda case: ask_during_freeze(*case[:2]), CASES))
    wrong = [(request, reply) for (_, request, right), reply in zip(CASES, replies) if reply != right]
    assert not wrong, wrong
    print("passed")


main()
