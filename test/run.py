#!/usr/bin/env python3
"""Runs the built server at size, over real sockets. Each of CHECKS gets a server of its own.

EVENTS sets how many events the large history has.
"""
import collections
import contextlib
import os
import random
import socket
import time
from concurrent.futures import ThreadPoolExecutor

from meter import running_server

EVENTS = int(os.environ.get("EVENTS", 100_000))
CROWD = 16 if EVENTS <= 100_000 else 2  # Each of them has the big customer in memory.
JANUARY, FEBRUARY, MARCH, APRIL = 1735689600, 1738368000, 1740787200, 1743465600  # of 2025
MONTHS = {"2025-01": (JANUARY, FEBRUARY), "2025-02": (FEBRUARY, MARCH)}
SUSPECTS = "SUSPECTS 2026-01-01T00:00:00Z"


@contextlib.contextmanager
def timed(label):
    began = time.time()
    yield
    print(f"{label}: {time.time() - began:.1f} s")


def make_lives(rng):
    """Returns (customer, meter, start, stop, size) for each resource, within a second of the hour."""
    lives = []
    for number in range(EVENTS // 2):
        customer = "big" if number % 2 else f"c{rng.randrange(EVENTS // 100)}"
        hour = JANUARY + 3600 * rng.randrange(-100, 1000)
        start = hour + rng.randint(-1, 1)
        stop = hour + 3600 * rng.randrange(1, 500) + rng.randint(-1, 1)
        lives.append((customer, rng.choice(["workers", "seats"]), start, stop, rng.randrange(1_000_001)))
    return lives


def stamp(second):
    return time.strftime("%Y-%m-%dT%H:%M:%SZ", time.gmtime(second))


def make_lines(lives):
    for number, (customer, meter, start, stop, size) in enumerate(lives):
        yield f"START {customer} a{number} {meter} r{number} {stamp(start)} {size}"
        yield f"STOP {customer} z{number} {meter} r{number} {stamp(stop)}"


def timely_quantities(lives):
    quantities, seat_changes = collections.Counter(), collections.defaultdict(list)
    for customer, meter, start, stop, size in lives:
        for month, (first, last) in MONTHS.items():
            begin, end = max(start, first), min(stop, last)
            if begin < end and meter == "workers":
                quantities[customer, month, meter] += size * (end - begin)
            elif begin < end:
                seat_changes[customer, month, meter] += [(begin, size), (end, -size)]
    for key, changes in seat_changes.items():
        in_use = 0
        for _, change in sorted(changes):
            in_use += change
            quantities[key] = max(quantities[key], in_use)
    return quantities


def billed_quantities(lines):
    quantities = collections.Counter()
    for line in lines:
        _, customer, month, meter, *rest = line.split()
        fields = dict(field.split("=") for field in rest)
        quantities[customer, month, meter] += int(fields["seconds" if meter == "workers" else "peak"])
    return quantities


def expect_open(server, month):
    assert server.begin("STATUS").read_line() == f"OK first=2025-01 open={month}"


def report_during(server, request, repeat, staff_count):
    """Sends a repeat again and again, each on a new connection, until every request is answered.

    Returns how long that took, and the longest that a report waited.
    """
    staff = [server.connect("staff") for _ in range(staff_count)]
    began, longest = time.time(), 0
    for client in staff:
        client.send([request])
    while not all(client.has_reply() for client in staff):
        sent = time.time()
        server.expect("reporter", [repeat], "OK duplicate")
        longest = max(longest, time.time() - sent)
        time.sleep(0.01)
    took = time.time() - began
    print(f"{request} by {staff_count} at once: {took:.1f} s, and a report waited {longest:.2f} s at most")
    assert all(client.read_line().startswith("OK") for client in staff)
    return took, longest


def expect_reports_during(server, request, repeat):
    """Several staff make a long request at once. A system that connects mustn't wait for them."""
    took, longest = report_during(server, request, repeat, CROWD)
    assert longest < took / 2


def bill_january(server, lines):
    """Four systems stream the lines at once. Returns the big customer's closed statement."""
    expect_open(server, "2025-01")
    with timed(f"{len(lines)} events"), ThreadPoolExecutor(4) as systems:
        streams = [systems.submit(server.stream, "reporter", lines[n::4], reads_meanwhile=True) for n in range(4)]
        replies = sum((stream.result() for stream in streams), collections.Counter())
    assert replies == {"OK recorded": len(lines)}, replies

    with timed("draft totals"):
        server.ask("TOTALS 2025-01")
    report_during(server, "CLOSE 2025-01", lines[0], 1)
    return server.ask("STATEMENT big 2025-01")


def withdraw_starts(server, lives):
    """Withdraws the starts of some lives, finds their stops among the suspects, and returns the other lives."""
    assert server.ask(SUSPECTS) == []
    wrong = range(0, len(lives), 101)
    with timed(f"{len(wrong)} withdrawals"):
        server.expect("staff", [f"WITHDRAW {lives[n][0]} a{n} wrong" for n in wrong], "OK withdrawn")

    stops = list(make_lines(lives))[1::2]
    in_order = sorted(wrong, key=lambda n: (lives[n][0], lives[n][3], f"z{n}"))
    with timed("suspects"):
        suspects = server.ask(SUSPECTS)
    assert suspects == [f"stray {stops[n]}" for n in in_order]
    return [life for n, life in enumerate(lives) if n not in wrong]


def bill_february(server, lives, repeat):
    """With February's adjustments, both months add up to what timely delivery of the lives would have."""
    expect_open(server, "2025-02")
    draft = server.ask("STATEMENT big 2025-02")
    report_during(server, "CLOSE 2025-02", repeat, 1)
    assert server.ask("STATEMENT big 2025-02") == draft
    assert billed_quantities(server.ask("TOTALS 2025-01") + server.ask("TOTALS 2025-02")) == timely_quantities(lives)


def bill_march_in_a_crowd(server, repeat):
    expect_open(server, "2025-03")
    for request in ["TOTALS 2025-03", "STATEMENT big 2025-03", SUSPECTS, "CLOSE 2025-03"]:
        expect_reports_during(server, request, repeat)


def retire_everyone(server, repeat):
    """Every life ends by March, so with that closed there's nothing left to bill."""
    expect_open(server, "2025-04")
    customers = sorted({row.split()[1] for row in server.ask("TOTALS 2025-04")})
    february, suspects = server.ask("TOTALS 2025-02"), server.ask(SUSPECTS)

    # This start arrives while the big customer is being reviewed, and mustn't be overlooked.
    retiring = server.begin("RETIRE big")
    time.sleep(0.02)
    server.report(["START big new seats new 2025-04-01T00:00:00Z 7"])
    assert retiring.read_line() in ["ERR active", "OK retired"]
    assert "usage big 2025-04 seats peak=7" in server.ask("STATEMENT big 2025-04")
    server.ask("WITHDRAW big new test")

    expect_reports_during(server, "RETIRE big", repeat)
    with timed(f"{len(customers)} retirements"):
        replies = server.stream("staff", [f"RETIRE {customer}" for customer in customers])
    assert replies == {"OK retired": len(customers) - 1, "OK duplicate": 1}, replies
    assert server.ask("TOTALS 2025-04") == []
    assert (server.ask("TOTALS 2025-02"), server.ask(SUSPECTS)) == (february, suspects)

    # Without this stop a resource runs on, so its customer is back.
    expect_reports_during(server, "WITHDRAW big z1 wrong", repeat)
    assert {row.split()[1] for row in server.ask("TOTALS 2025-04")} == {"big"}


def bill_a_large_history(server):
    """Follows one history from January to April. Each month's step says which it expects to be open.

    Half of the events belong to one customer, and the rest are spread over many. They come in a
    random order, and a tenth of them only after January has been closed and the server has crashed.
    """
    rng = random.Random(1)
    lives = make_lives(rng)
    lines = list(make_lines(lives))
    rng.shuffle(lines)
    late, timely = lines[: len(lines) // 10], lines[len(lines) // 10 :]

    january = bill_january(server, timely)
    server.kill()
    server.start()
    replies = server.stream("reporter", late + timely[:1000], reads_meanwhile=True)
    assert replies == {"OK recorded": len(late), "OK duplicate": 1000}, replies

    bill_february(server, withdraw_starts(server, lives), timely[0])
    assert server.ask("STATEMENT big 2025-01") == january
    bill_march_in_a_crowd(server, timely[0])
    retire_everyone(server, timely[0])


def retire_while_reporting(server):
    """A stray resize comes every 50 ms, which is less than a review of the customer takes."""
    server.close_through("2025-03")
    server.report([f"START c a{n} workers j{n} {stamp(APRIL + 30 * n)} 1" for n in range(50_000)])
    server.report([f"STOP c b{n} workers j{n} {stamp(APRIL + 30 * n + 20)}" for n in range(50_000)])
    server.close_through("2025-04")

    retiring = server.begin("RETIRE c")
    for number in range(200):
        answered = retiring.has_reply()
        server.report([f"RESIZE c r{number} workers none {stamp(APRIL)} 1"])
        if answered:
            break
        time.sleep(0.05)
    assert answered, "RETIRE waited for the reports to stop"
    assert retiring.read_line() in ["ERR active", "OK retired"]
    server.expect("staff", ["RETIRE c"], "OK retired")


def histories():
    """Yields events that can be withdrawn in order with nothing to bill, and others to keep."""
    minutes = [(n, APRIL + 60 * n) for n in range(8000)]
    yield [("STOP", "workers", f"job{n}", at, "") for n, at in minutes], []
    yield [("STOP", "seats", "one", at, "") for _, at in reversed(minutes)], []
    yield [("RESIZE", "workers", "one", APRIL, n) for n, _ in minutes], []

    def whole(meter, size):
        return [("START", meter, "whole", APRIL, size), ("STOP", meter, "whole", APRIL + 2_000_000, "")]

    yield [("RESIZE", "workers", "whole", at, 3) for _, at in minutes], whole("workers", 3)
    yield [("START", "workers", f"job{n}", JANUARY - 1 - n, 1) for n, _ in minutes], [
        ("STOP", "workers", f"job{n}", JANUARY, "") for n, _ in minutes
    ]

    # These seats are all released before the peak.
    yield [("START", "seats", f"s{n}", at, 1) for n, at in minutes], [
        ("STOP", "seats", f"s{n}", APRIL + 500_000, "") for n, _ in minutes
    ] + [("START", "seats", "peak", APRIL + 500_000, 9000), ("STOP", "seats", "peak", APRIL + 500_001, "")]


def withdraw_long_lists(server):
    """However a history is made up, a list takes about as long whether or not its customer is retired."""
    server.close_through("2025-04")
    lists = []
    for number, (wrong, right) in enumerate(histories()):
        for name in [f"kept{number}", f"gone{number}a", f"gone{number}b"]:
            server.report([
                f"{verb} {name} e{n} {meter} {resource} {stamp(at)} {size}"
                for n, (verb, meter, resource, at, size) in enumerate(wrong + right)
            ])
        lists.append(range(len(wrong)))
    server.close_through("2025-05")

    def time_list(names, ids, limit):
        """The customers' withdrawals take turns."""
        requests = [f"WITHDRAW {name} e{n} typo" for n in ids for name in names]
        began = time.time()
        server.expect("staff", requests, "OK withdrawn", limit)
        return time.time() - began

    for number, ids in enumerate(lists):
        names = [f"gone{number}a", f"gone{number}b"]
        retire = [f"RETIRE {name}" for name in names]
        server.expect("staff", retire, "OK retired")
        kept = time_list([f"kept{number}"], ids, 60)
        gone = time_list(names, ids, 4 * kept + 5)
        print(f"{len(ids)} withdrawals in {kept:.1f} s, and for each of two retired customers in {gone:.1f} s")
        server.expect("staff", retire, "OK duplicate")


def send_backlog(server):
    """Sends nearly 256 MB of reports before it reads any reply, as a simple client does."""
    name = "x" * 128
    lines = [f"STOP {name} {n:0128} seats {name} 2025-03-01T00:00:00Z" for n in range(1000)]
    copies = (256 << 20) // sum(len(line) + 1 for line in lines)
    client = server.connect("reporter")
    client.send(lines * copies)
    client.socket.shutdown(socket.SHUT_WR)
    assert client.replies.read() == "OK recorded\n" * 1000 + "OK duplicate\n" * 1000 * (copies - 1)


CHECKS = [bill_a_large_history, retire_while_reporting, withdraw_long_lists, send_backlog]


def main():
    for check in CHECKS:
        with running_server("2025-01", int(os.environ.get("PORT", 0))) as server:
            check(server)


main()
