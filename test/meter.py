"""Starts the built server, which PROGRAM names, and talks to it. The scripts here and in slow/ use it.

Requests and replies are lines without their newlines.
"""
import collections
import contextlib
import math
import os
import select
import socket
import subprocess
import tempfile
import time
from concurrent.futures import ThreadPoolExecutor

TOKENS = {"reporter": "reporter-0123456789abcdef", "staff": "staff-0123456789abcdef"}


class Client:
    """A connection that has signed in."""

    def __init__(self, port, role):
        self.socket = socket.create_connection(("127.0.0.1", port), timeout=300)
        self.replies = self.socket.makefile()
        self.send([f"AUTH {role} {TOKENS[role]}"])
        assert self.read_line() == f"OK {role}"

    def send(self, lines):
        self.socket.sendall("".join(f"{line}\n" for line in lines).encode())

    def has_reply(self):
        return bool(select.select([self.socket], [], [], 0)[0])

    def read_line(self):
        line = self.replies.readline()
        assert line.endswith("\n"), "the server closed the connection"
        return line[:-1]

    def read_reply(self):
        """Returns a reply's first line, and the others that it counts."""
        head = self.read_line()
        count = head.split()[1]
        return head, [self.read_line() for _ in range(int(count) if count.isdigit() else 0)]


class Server:
    def __init__(self, first_month, data, port):
        self.first_month, self.data, self.port = first_month, data, port
        self.start()

    def start(self):
        tokens = {"REPORTER_TOKENS": "fleet:" + TOKENS["reporter"], "STAFF_TOKENS": "ann:" + TOKENS["staff"]}
        options = ["--listen", f"127.0.0.1:{self.port}", "--first-month", self.first_month, "--data", self.data]
        self.process = subprocess.Popen([os.environ["PROGRAM"], *options], env=os.environ | tokens, stdout=subprocess.PIPE)
        greeting = self.process.stdout.readline()
        assert greeting.startswith(b"listening")
        self.port = int(greeting.split(b":")[-1])

    def kill(self):
        self.process.kill()
        self.process.wait()

    def connect(self, role):
        return Client(self.port, role)

    def begin(self, request):
        """Sends a request as staff, and returns their client without waiting for the reply."""
        client = self.connect("staff")
        client.send([request])
        return client

    def ask(self, request):
        """Expects a request from staff to succeed, and returns the lines that its reply counts."""
        head, lines = self.begin(request).read_reply()
        assert head.startswith("OK "), (request, head)
        return lines

    def stream(self, role, requests, limit=math.inf, reads_meanwhile=False):
        """Sends requests whose replies are one line, and counts each reply. `limit` is in seconds.

        It's faster to send them all before reading, but the server allows that only up to 256 MB.
        """
        client, replies = self.connect(role), collections.Counter()
        deadline = time.time() + limit
        with ThreadPoolExecutor(1) as sender:
            sending = sender.submit(client.send, requests)
            if not reads_meanwhile:
                sending.result()
            for _ in requests:
                replies[client.read_line()] += 1
                assert time.time() < deadline, f"{requests[0]} and the rest took over {limit:.1f} s"
        return replies

    def expect(self, role, requests, reply, limit=math.inf):
        """Streams requests that should all get the same reply."""
        replies = self.stream(role, requests, limit)
        assert replies == {reply: len(requests)}, (requests[0], replies)

    def report(self, lines):
        self.expect("reporter", lines, "OK recorded")

    def close_through(self, last):
        """Closes every month up to and including this one."""
        years = range(int(self.first_month[:4]), int(last[:4]) + 1)
        months = [f"{year}-{month:02}" for year in years for month in range(1, 13)]
        self.expect("staff", [f"CLOSE {month}" for month in months if self.first_month <= month <= last], "OK closed")


@contextlib.contextmanager
def running_server(first_month, port=0):
    """Gives a server with no data, and expects it to shut down cleanly. Port 0 is any that's free."""
    with tempfile.TemporaryDirectory() as data:
        server = Server(first_month, data, port)
        try:
            yield server
            server.process.terminate()
            assert server.process.wait(10) == 0
        finally:
            server.kill()
