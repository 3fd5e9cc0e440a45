// Closing a month, through races and failures.
import tasks
import server/scenarios { close, power_loss, set_disk_fault, start, write_bytes }
import ../helpers { start_web, stop_web }
import ../main { with_server }
import ./client { report_all, send, set_clock, sign_in, usage_until_stop, worker_charges }

with scenarios

const usage_until_midnight = "usage acme 2026-10 workers hours=8.0000 seconds=28800"
const credit = "adjustment acme 2026-10 workers hours=-2.0000 seconds=-7200 was=28800 now=21600"

test "a month can't be closed until it has ended by the server's clock" {
  with_server(() => {
    set_clock("2026-10-31T23:59:00Z")
    expect send("staff", "CLOSE 2026-10") == "ERR early"
    set_clock("2026-11-01T00:00:00Z")
    expect send("staff", "CLOSE 2026-10") == "OK closed"
  })
}

test "an event that races two closes counts once: on the statement, or as an adjustment" {
  with_server(() => {
    expect send("reporter", start_web) == "OK recorded"
    requests = [("staff 1", "CLOSE 2026-10"), ("reporter", stop_web), ("staff 2", "CLOSE 2026-10")]
    replies = simulate(only: [], () => tasks.map(requests, ((name, line)) => send(name, line)))
    expect replies == ["OK closed", "OK recorded", "OK closed"]

    charges = worker_charges("acme", "2026-10") + worker_charges("acme", "2026-11")
    expect charges == [usage_until_stop] or charges == [usage_until_midnight, credit]
  })
}

test "whatever fails, a close can be finished, and a statement that was seen closed stays so" {
  with_server(() => {
    report_all([start_web, "START bolt e1 workers web 2026-10-31T23:00:00Z 1"])
    reply = simulate(() => send("staff", "CLOSE 2026-10"))

    seen = send("staff", "STATEMENT acme 2026-10")
    is_closed = seen.starts_with("OK 3 closed\n")
    is_untouched = seen.starts_with("OK 3 draft\n")
    expect is_closed or (reply != "OK closed" and (is_untouched or seen == "ERR closing"))

    expect send("reporter", stop_web) == "OK recorded"
    expect send("staff", "CLOSE 2026-10") == "OK closed"
    if is_closed { expect send("staff", "STATEMENT acme 2026-10") == seen }

    // A close that lost its connection may have begun since the draft was read.
    arrival = send("staff", "EVENT acme e2")
    is_timely = is_untouched and arrival == "OK 2026-10 {stop_web}"
    expect is_timely or arrival == "OK 2026-11 {stop_web}"

    charges = worker_charges("acme", "2026-10") + worker_charges("acme", "2026-11")
    expect charges == if is_timely { [usage_until_stop] } else { [usage_until_midnight, credit] }
    expect worker_charges("bolt", "2026-10")
      == ["usage bolt 2026-10 workers hours=1.0000 seconds=3600"]
  })
}

test "a close that loses its connection still takes effect, even after a draft was read" {
  with_server(() => {
    expect send("reporter", start_web) == "OK recorded"
    set_disk_fault(:slow(1s))
    _ = write_bytes("lost", "{sign_in("staff")}CLOSE 2026-10\n", 100ms)
    close("lost")
    expect send("staff", "STATEMENT acme 2026-10").starts_with("OK 3 draft\n")

    expect send("reporter", stop_web) == "OK recorded"
    expect send("staff", "CLOSE 2026-10") == "OK closed"
    expect worker_charges("acme", "2026-10") + worker_charges("acme", "2026-11")
      == [usage_until_midnight, credit]
  })
}

test "whatever fails, a close that takes several changes ends with every customer's statement" {
  set_time_limit(120s)
  with_server(() => {
    // Each has a page and a summary, so one customer is left over for a second change.
    starts =
      List.filled_by(251, i => "START c{i.zero_pad(3)} e1 seats team 2026-10-15T00:00:00Z {i}")
    report_all(starts)
    closed = send("staff", "TOTALS 2026-10").replace("draft", "closed")
    expect closed.starts_with("OK 502 closed\n")

    reply = simulate(() => send("staff", "CLOSE 2026-10"))
    if reply != "OK closed" { expect send("staff", "CLOSE 2026-10") == "OK closed" }

    expect send("reporter", "START late e1 seats ann 2026-10-15T00:00:00Z 1") == "OK recorded"
    expect send("staff", "TOTALS 2026-10") == closed
    expect send("staff", "STATEMENT c250 2026-10").contains("\nusage c250 2026-10 seats peak=250\n")
  })
}

test "a closed statement survives a power failure" {
  with_server(() => {
    expect send("reporter", start_web) == "OK recorded"
    expect send("staff", "CLOSE 2026-10") == "OK closed"
    closed = send("staff", "STATEMENT acme 2026-10")
    power_loss()
    start([])
    expect send("reporter", stop_web) == "OK recorded"
    expect send("staff", "STATEMENT acme 2026-10") == closed
  })
}
