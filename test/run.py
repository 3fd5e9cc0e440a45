#!/usr/bin/env python3
"""Runs the built server at size, over real sockets. EVENTS sets how many events it's sent.

Half of the events belong to one customer, and the rest are spread over many. Four systems stream
them in a random order, and a tenth of them only arrive after January has been closed. Then
staff withdraw some starts, and find their stops among the suspects. Last, they retire everyone,
and withdraw long lists of events from customers who are retired.
"""
import collections
import os
import random
import select
import socket
import subprocess
import time
from concurrent.futures import ThreadPoolExecutor

PORT = int(os.environ["PORT"])
EVENTS = int(os.environ.get("EVENTS", 100_000))
CROWD = 16 if EVENTS <= 100_000 else 2  # Each of them has the big customer in memory.
JANUARY, FEBRUARY, MARCH, APRIL = 1735689600, 1738368000, 1740787200, 1743465600  # of 2025
MONTHS = {"2025-01": (JANUARY, FEBRUARY), "2025-02": (FEBRUARY, MARCH)}
SUSPECTS = "SUSPECTS 2026-01-01T00:00:00Z"


def token(role):
    return f"{role}-0123456789abcdef"


def start_server():
    tokens = {"REPORTER_TOKENS": "fleet:" + token("reporter"), "STAFF_TOKENS": "ann:" + token("staff")}
    command = [os.environ["PROGRAM"], "--listen", f"127.0.0.1:{PORT}", "--first-month", "2025-01"]
    server = subprocess.Popen(command, env=os.environ | tokens, stdout=subprocess.PIPE)
    assert server.stdout.readline().startswith(b"listening")
    return server


def connect(role):
    connection = socket.create_connection(("127.0.0.1", PORT), timeout=300)
    replies = connection.makefile()
    connection.sendall(f"AUTH {role} {token(role)}\n".encode())
    assert replies.readline() == f"OK {role}\n"
    return connection, replies


def stream(lines, role="reporter"):
    connection, replies = connect(role)
    with ThreadPoolExecutor(1) as sender:
        sender.submit(connection.sendall, "".join(lines).encode())
        return collections.Counter(replies.readline() for _ in lines)


def send_backlog():
    """Sends nearly 256 MB of reports before it reads any reply, as a simple client does."""
    name = "x" * 128
    lines = "".join(f"STOP {name} {n:0128} seats {name} 2025-03-01T00:00:00Z\n" for n in range(1000))
    copies = (256 << 20) // len(lines)
    connection, replies = connect("reporter")
    connection.sendall(lines.encode() * copies)
    connection.shutdown(socket.SHUT_WR)
    assert replies.read() == "OK recorded\n" * 1000 + "OK duplicate\n" * 1000 * (copies - 1)


def ask(request):
    began = time.time()
    connection, replies = connect("staff")
    connection.sendall(f"{request}\n".encode())
    head = replies.readline().split()
    assert head[0] == "OK", (request, head)
    lines = [replies.readline() for _ in range(int(head[1]) if head[1].isdigit() else 0)]
    print(f"{request}: {len(lines)} lines in {time.time() - began:.1f} s")
    return lines


def make_lives(rng):
    """Returns (customer, meter, start, stop, size) for each resource, within a second of the hour."""
    lives = []
    for number in range(EVENTS // 2):
        customer = "big" if number % 2 else f"c{rng.randrange(EVENTS // 100)}"
        hour = JANUARY + 3600 * rng.randrange(-100, 1000)
        start = hour + rng.randint(-1, 1)
        stop = hour + 3600 * rng.randrange(1, 500) + rng.randint(-1, 1)
        lives.append((customer, rng.choice(["workers", "seats"]), start, stop, rng.randrange(1_000_001)))
    return lives


def stamp(second):
    return time.strftime("%Y-%m-%dT%H:%M:%SZ", time.gmtime(second))


def make_lines(lives):
    for number, (customer, meter, start, stop, size) in enumerate(lives):
        yield f"START {customer} a{number} {meter} r{number} {stamp(start)} {size}\n"
        yield f"STOP {customer} z{number} {meter} r{number} {stamp(stop)}\n"


def timely_quantities(lives):
    quantities, seat_changes = collections.Counter(), collections.defaultdict(list)
    for customer, meter, start, stop, size in lives:
        for month, (first, last) in MONTHS.items():
            begin, end = max(start, first), min(stop, last)
            if begin < end and meter == "workers":
                quantities[customer, month, meter] += size * (end - begin)
            elif begin < end:
                seat_changes[customer, month, meter] += [(begin, size), (end, -size)]
    for key, changes in seat_changes.items():
        in_use = 0
        for _, change in sorted(changes):
            in_use += change
            quantities[key] = max(quantities[key], in_use)
    return quantities


def billed_quantities(lines):
    quantities = collections.Counter()
    for line in lines:
        _, customer, month, meter, *rest = line.split()
        fields = dict(field.split("=") for field in rest)
        quantities[customer, month, meter] += int(fields["seconds" if meter == "workers" else "peak"])
    return quantities


def close_while_reporting(month, line):
    with ThreadPoolExecutor(1) as staff:
        closing, longest = staff.submit(ask, f"CLOSE {month}"), 0
        while not closing.done():
            began = time.time()
            assert stream([line]) == {"OK duplicate\n": 1}
            longest = max(longest, time.time() - began)
            time.sleep(0.05)
        closing.result()
    print(f"meanwhile a report waited {longest:.2f} s at most")


def withdraw_starts(lives):
    """Withdraws the starts of some lives, and returns the other lives."""
    assert ask(SUSPECTS) == []
    wrong = range(0, len(lives), 101)
    began = time.time()
    replies = stream([f"WITHDRAW {lives[n][0]} a{n} wrong\n" for n in wrong], "staff")
    assert replies == {"OK withdrawn\n": len(wrong)}, replies
    print(f"{len(wrong)} withdrawals in {time.time() - began:.1f} s")

    stops = list(make_lines(lives))[1::2]
    in_order = sorted(wrong, key=lambda n: (lives[n][0], lives[n][3], f"z{n}"))
    assert ask(SUSPECTS) == [f"stray {stops[n]}" for n in in_order]
    return [life for n, life in enumerate(lives) if n not in wrong]


def expect_reports_during(request, line):
    """Several staff make a long request at once. A system that connects mustn't wait for them."""
    staff = [connect("staff") for _ in range(CROWD)]
    sockets = [connection for connection, _ in staff]
    began, longest = time.time(), 0
    for connection in sockets:
        connection.sendall(f"{request}\n".encode())
    while len(select.select(sockets, [], [], 0)[0]) < len(sockets):
        sent = time.time()
        assert stream([line]) == {"OK duplicate\n": 1}
        longest = max(longest, time.time() - sent)
        time.sleep(0.01)
    took = time.time() - began
    print(f"{request} by {CROWD} at once: {took:.1f} s, and a report waited {longest:.2f} s at most")
    assert all(replies.readline().startswith("OK") for _, replies in staff)
    assert longest < took / 2


def retire_everyone(line):
    """Every life has ended and been billed by now."""
    customers = sorted({row.split()[1] for row in ask("TOTALS 2025-04")})
    february, suspects = ask("TOTALS 2025-02"), ask(SUSPECTS)

    # This start arrives while the big customer is being reviewed, and mustn't be overlooked.
    with ThreadPoolExecutor(1) as staff:
        retiring = staff.submit(stream, ["RETIRE big\n"], "staff")
        time.sleep(0.02)
        assert stream(["START big new seats new 2025-04-01T00:00:00Z 7\n"]) == {"OK recorded\n": 1}
        assert retiring.result() in [{"ERR active\n": 1}, {"OK retired\n": 1}]
    assert "usage big 2025-04 seats peak=7\n" in ask("STATEMENT big 2025-04")
    ask("WITHDRAW big new test")

    expect_reports_during("RETIRE big", line)
    began = time.time()
    replies = stream([f"RETIRE {customer}\n" for customer in customers], "staff")
    assert replies == {"OK retired\n": len(customers) - 1, "OK duplicate\n": 1}, replies
    print(f"{len(customers)} retirements in {time.time() - began:.1f} s")
    assert ask("TOTALS 2025-04") == []
    assert (ask("TOTALS 2025-02"), ask(SUSPECTS)) == (february, suspects)

    # Without this stop a resource runs on, so its customer is back.
    expect_reports_during("WITHDRAW big z1 wrong", line)
    assert {row.split()[1] for row in ask("TOTALS 2025-04")} == {"big"}


def retire_while_reporting():
    """A stray resize comes every 50 ms, which is less than a review of the customer takes."""
    for kind, verb, delay, size in [("a", "START", 0, " 1"), ("b", "STOP", 20, "")]:
        lines = [f"{verb} c {kind}{n} workers j{n} {stamp(APRIL + 30 * n + delay)}{size}\n" for n in range(50_000)]
        assert stream(lines) == {"OK recorded\n": len(lines)}
    ask("CLOSE 2025-04")

    with ThreadPoolExecutor(1) as staff:
        retiring = staff.submit(stream, ["RETIRE c\n"], "staff")
        for number in range(200):
            answered = retiring.done()
            assert stream([f"RESIZE c r{number} workers none {stamp(APRIL)} 1\n"]) == {"OK recorded\n": 1}
            if answered:
                break
            time.sleep(0.05)
        assert answered, "RETIRE waited for the reports to stop"
        assert retiring.result() in [{"ERR active\n": 1}, {"OK retired\n": 1}]
    assert stream(["RETIRE c\n"], "staff") == {"OK retired\n": 1}


def time_withdrawals(lines, limit):
    connection, replies = connect("staff")
    began = time.time()
    connection.sendall("".join(lines).encode())
    for _ in lines:
        assert replies.readline() == "OK withdrawn\n"
        assert time.time() - began < limit, f"{lines[0].strip()} and the rest took over {limit:.1f} s"
    return time.time() - began


def histories():
    """Yields events that can be withdrawn in order with nothing to bill, and others to keep."""
    minutes = [(n, APRIL + 60 * n) for n in range(8000)]
    yield [("STOP", "workers", f"job{n}", at, "") for n, at in minutes], []
    yield [("STOP", "seats", "one", at, "") for _, at in reversed(minutes)], []
    yield [("RESIZE", "workers", "one", APRIL, n) for n, _ in minutes], []

    def whole(meter, size):
        return [("START", meter, "whole", APRIL, size), ("STOP", meter, "whole", APRIL + 2_000_000, "")]

    yield [("RESIZE", "workers", "whole", at, 3) for _, at in minutes], whole("workers", 3)
    yield [("START", "workers", f"job{n}", JANUARY - 1 - n, 1) for n, _ in minutes], [
        ("STOP", "workers", f"job{n}", JANUARY, "") for n, _ in minutes
    ]

    # These seats are all released before the peak.
    yield [("START", "seats", f"s{n}", at, 1) for n, at in minutes], [
        ("STOP", "seats", f"s{n}", APRIL + 500_000, "") for n, _ in minutes
    ] + [("START", "seats", "peak", APRIL + 500_000, 9000), ("STOP", "seats", "peak", APRIL + 500_001, "")]


def withdraw_long_lists():
    """However a history is made up, a list takes about as long whether or not its customer is retired."""
    lists = []
    for number, (wrong, right) in enumerate(histories()):
        for name in [f"kept{number}", f"gone{number}a", f"gone{number}b"]:
            lines = [
                f"{verb} {name} e{n} {meter} {resource} {stamp(at)} {size}\n"
                for n, (verb, meter, resource, at, size) in enumerate(wrong + right)
            ]
            assert stream(lines) == {"OK recorded\n": len(lines)}
        lists.append(range(len(wrong)))
    ask("CLOSE 2025-05")

    for number, ids in enumerate(lists):
        # The two retired customers' withdrawals take turns.
        names = [f"gone{number}a", f"gone{number}b"]
        retire = [f"RETIRE {name}\n" for name in names]
        assert stream(retire, "staff") == {"OK retired\n": 2}
        kept = time_withdrawals([f"WITHDRAW kept{number} e{n} typo\n" for n in ids], 60)
        gone = time_withdrawals([f"WITHDRAW {name} e{n} typo\n" for n in ids for name in names], 4 * kept + 5)
        print(f"{len(ids)} withdrawals in {kept:.1f} s, and for each of two retired customers in {gone:.1f} s")
        assert stream(retire, "staff") == {"OK duplicate\n": 2}


def main():
    rng = random.Random(1)
    lives = make_lives(rng)
    lines = list(make_lines(lives))
    rng.shuffle(lines)
    late, timely = lines[: len(lines) // 10], lines[len(lines) // 10 :]

    server = start_server()
    try:
        began = time.time()
        with ThreadPoolExecutor(4) as systems:
            replies = sum(systems.map(stream, [timely[n::4] for n in range(4)]), collections.Counter())
        assert replies == {"OK recorded\n": len(timely)}, replies
        print(f"{len(timely)} events in {time.time() - began:.1f} s")

        ask("TOTALS 2025-01")
        close_while_reporting("2025-01", timely[0])
        january = ask("STATEMENT big 2025-01")

        server.kill()
        server.wait()
        server = start_server()
        replies = stream(late + timely[:1000])
        assert replies == {"OK recorded\n": len(late), "OK duplicate\n": 1000}, replies

        lives = withdraw_starts(lives)
        draft = ask("STATEMENT big 2025-02")
        close_while_reporting("2025-02", timely[0])
        assert ask("STATEMENT big 2025-02") == draft
        assert ask("STATEMENT big 2025-01") == january
        assert billed_quantities(ask("TOTALS 2025-01") + ask("TOTALS 2025-02")) == timely_quantities(lives)

        for request in ["TOTALS 2025-03", "STATEMENT big 2025-03", SUSPECTS, "CLOSE 2025-03"]:
            expect_reports_during(request, timely[0])

        retire_everyone(timely[0])
        retire_while_reporting()
        withdraw_long_lists()
        send_backlog()

        server.terminate()
        assert server.wait(10) == 0
    finally:
        server.kill()


main()
