// Withdrawing one event, through repeats, races and failures.
import tasks
import server/scenarios { power_loss, set_disk_fault, start, write_bytes }
import ../helpers { stop_web }
import ../main { kanji_name, with_server }
import ./client {
  corrected_november, correction, report_all, report_wrong_size, send, sign_in, usage_until_stop,
  withdraw_resize, worker_charges, wrong_resize, wrong_usage,
}

with scenarios

fn withdraw_after_october() {
  report_wrong_size()
  expect send("staff", "CLOSE 2026-10") == "OK closed"
  october = send("staff", "STATEMENT acme 2026-10\nTOTALS 2026-10")
  expect october.count(wrong_usage) == 2

  expect send("staff", withdraw_resize) == "OK withdrawn"
  expect send("staff", "STATEMENT acme 2026-10\nTOTALS 2026-10") == october
  expect send("staff", "STATEMENT acme 2026-11") == corrected_november
}

test "a wrong size is credited, and stays withdrawn through a crash, repeats and refusals" {
  with_server(() => {
    withdraw_after_october()
    scenarios.kill()
    start([])
    for (who, line, reply) in [
      ("reporter", wrong_resize, "OK duplicate"),
      ("reporter", "RESIZE acme e3 workers web 2026-10-31T21:00:00Z 20", "ERR conflict"),
      ("bob", "WITHDRAW acme e3 other", "OK duplicate"),
      ("staff", "WITHDRAW acme e9 x", "ERR missing"),
      ("staff", "WITHDRAW bolt e1 x", "ERR missing"),
      ("staff", "WITHDRAW acme e1", "ERR args"),
      ("staff", "WITHDRAW acme e1 a=b", "ERR bad"),
      ("staff", "SUSPECTS 2026-11", "ERR bad"),
      ("reporter", "WITHDRAW acme e1 x", "ERR denied"),
    ] {
      expect send(who, line) == reply
    }

    expect send("staff", "STATEMENT acme 2026-11") == corrected_november
    expect send("staff", "EVENT acme e3")
      == "OK 2026-10 {wrong_resize} withdrawn=2026-11 by=ann reason=case-17"
  })
}

test "a withdrawn stop raises the bill, and is listed under each month that it adjusts" {
  with_server(() => {
    withdraw_after_october()
    expect send("staff", "CLOSE 2026-11") == "OK closed"
    expect send("bob", "WITHDRAW acme e2 case-18") == "OK withdrawn"
    expect send("staff", "TOTALS 2026-12").lines() == [
      "OK 4 draft",
      "adjustment acme 2026-10 workers hours=2.0000 seconds=7200 was=21600 now=28800",
      "adjustment acme 2026-11 workers hours=1440.0000 seconds=5184000 was=0 now=5184000",
      "usage acme 2026-12 workers hours=1488.0000 seconds=5356800",
      "usage acme 2026-12 seats peak=0",
    ]

    december = send("staff", "STATEMENT acme 2026-12")
    traces = december.split_text("\nadjustment ").list()[1..]
    expect traces.size == 2
    for lines in traces {
      expect lines.lines().filter(line => line.starts_with("  withdrawn "))
        == ["  withdrawn {stop_web} by=bob reason=case-18"]
    }

    expect send("staff", "STATEMENT acme 2026-11") == corrected_november.replace("draft", "closed")
  })
}

test "a statement of several pages closes with a name in it that isn't ASCII" {
  with_server(() => {
    starts = List.filled_by(300, i => "START acme {i} seats {i} 2026-10-15T00:00:00Z 1")
    report_all(starts)
    expect send("staff", "CLOSE 2026-10") == "OK closed"
    withdrawals = List.filled_by(starts.size, i => "WITHDRAW acme {i} x")
    expect send("kanji", withdrawals.join("\n")).count("OK withdrawn") == starts.size

    draft = send("staff", "STATEMENT acme 2026-11")
    expect draft.count(" by={kanji_name} reason=x\n") == starts.size
    expect (draft.cut('\n').1 else "").bytes.chunks(32 << 10).any(page => page.utf8() is none)

    expect send("staff", "CLOSE 2026-11") == "OK closed"
    expect send("staff", "STATEMENT acme 2026-11") == draft.replace("draft", "closed")
  })
}

test "whatever fails, an acknowledged withdrawal is kept" {
  with_server(() => {
    report_wrong_size()
    reply = simulate(() => send("staff", withdraw_resize))
    again = send("staff", withdraw_resize)
    expect again == "OK duplicate" or (again == "OK withdrawn" and reply != "OK withdrawn")

    power_loss()
    start([])
    expect send("staff", "EVENT acme e3")
      == "OK 2026-10 {wrong_resize} withdrawn=2026-10 by=ann reason=case-17"
    expect worker_charges("acme", "2026-10") == [usage_until_stop]
  })
}

test "neither a withdrawal nor its repeat is acknowledged until it's on the disk" {
  with_server(() => {
    report_wrong_size()
    set_disk_fault(:slow(2s))
    expect write_bytes("first", "{sign_in("staff")}{withdraw_resize}\n", 100ms).bytes()
      == "OK staff\n"
    expect send("bob", "WITHDRAW acme e3 other") == "OK duplicate"

    power_loss()
    set_disk_fault(:ok)
    start([])
    expect send("staff", "EVENT acme e3").ends_with(" by=ann reason=case-17")
  })
}

test "of two withdrawals that race a close, one counts: on the statement, or as an adjustment" {
  with_server(() => {
    report_wrong_size()
    requests = [
      ("staff 1", withdraw_resize),
      ("staff 2", "CLOSE 2026-10"),
      ("bob", "WITHDRAW acme e3 other"),
    ]
    replies = simulate(only: [], () => tasks.map(requests, ((name, line)) => send(name, line)))
    expect replies.sorted() == ["OK closed", "OK duplicate", "OK withdrawn"]

    charges = worker_charges("acme", "2026-10") + worker_charges("acme", "2026-11")
    expect charges == [usage_until_stop] or charges == [wrong_usage, correction]

    month = if charges == [usage_until_stop] { "2026-10" } else { "2026-11" }
    winner = if replies[0] == "OK withdrawn" { "ann reason=case-17" } else { "bob reason=other" }
    expect send("staff", "EVENT acme e3")
      == "OK 2026-10 {wrong_resize} withdrawn={month} by={winner}"
  })
}

test "a withdrawal during an interrupted close is left for the next month" {
  with_server(() => {
    report_wrong_size()
    set_disk_fault(:slow(1s))
    _ = write_bytes("lost", "{sign_in("staff")}CLOSE 2026-10\n", 100ms)
    _ = write_bytes("watch", sign_in("staff"), 100ms)
    while not write_bytes("watch", "STATUS\n", 100ms).bytes().contains("closing") {
      scenarios.wait(100ms)
    }

    power_loss()
    set_disk_fault(:ok)
    start([])
    expect send("staff", "STATUS") == "OK first=2026-10 open=2026-11 closing=2026-10"

    expect send("staff", withdraw_resize) == "OK withdrawn"
    expect send("staff", "SUSPECTS 2026-11-01T00:00:00Z") == "OK 0 suspects"
    expect send("staff", "CLOSE 2026-10") == "OK closed"
    expect worker_charges("acme", "2026-10") == [wrong_usage]
    expect send("staff", "STATEMENT acme 2026-11") == corrected_november
  })
}
