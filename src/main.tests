// These tests run the real main on a simulated network, disk and clock.
import tasks
import time
import server/scenarios {
  checkpoint, close, move_clock, power_loss, set_disk_fault, start, write_bytes,
}
import ./helpers { start_web, stop_web }

with scenarios

const kanji_name = "𠮷".repeat(60) + " 花子"

// Runs a scenario against a server that bills from October 2026, on the sixth of January 2027.
fn with_server(scenario: fn()) {
  settings = [
    "--listen",
    "127.0.0.1:8090",
    "--first-month",
    "2026-10",
    "REPORTER_TOKENS=fleet:reporter-0123456789abcdef",
    "STAFF_TOKENS=ann:staff-0123456789abcdef,bob:bob-0123456789abcdef,{kanji_name}:kanji-0123456789abcdef",
  ]

  scenarios.run(main, settings: settings, () => {
    set_clock("2027-01-06T00:00:00Z")
    scenario()
  })
}

fn set_clock(to: Str) {
  moment = time.parse(to) else panic("that isn't a time")
  move_clock(moment - Moment.from_ms(checkpoint().at))
}

// Sends lines on a new connection, and returns the reply, which is empty if there wasn't one. The
// connection signs in first, with the token that its name begins with.
fn send(connection: Str, lines: Str) -> Text {
  (who, _) = connection.cut(' ')
  _ = write_bytes(connection, sign_in(who), 10s)
  reply = write_bytes(connection, "{lines}\n", 10s)
  close(connection)
  reply.bytes().utf8_lossy().trim_end()
}

fn sign_in(who: Str) -> Text {
  role = if who == "reporter" { "reporter" } else { "staff" }
  "AUTH {role} {who}-0123456789abcdef\n"
}

// Sends new reports on one connection, and expects each to be recorded.
fn report_all(lines: [Text]) {
  expect send("reporter", lines.join("\n")) == List.filled(lines.size, "OK recorded").join("\n")
}

test "an event is recorded once, and its id can't be reused for another" {
  with_server(() => {
    expect send("reporter", start_web) == "OK recorded"
    expect send("reporter", start_web) == "OK duplicate"
    expect send("reporter", "START acme e1 workers web 2026-10-31T21:00:00+01:00 2")
      == "OK duplicate"
    expect send("reporter", "START acme e1 workers web 2026-10-31T20:00:00Z 3") == "ERR conflict"
    expect send("reporter", "START bolt e1 workers web 2026-10-31T20:00:00Z 3") == "OK recorded"
  })
}

test "when several systems send one event at once, just one records it" {
  with_server(() => {
    replies = simulate(only: [], () => tasks.map_index(3, i => send("reporter {i}", start_web)))
    expect replies.sorted() == ["OK duplicate", "OK duplicate", "OK recorded"]
  })
}

test "whatever fails, an acknowledged event is kept" {
  with_server(() => {
    reply = simulate(() => send("reporter", start_web))
    again = send("reporter", start_web)
    expect again == "OK duplicate" or (again == "OK recorded" and reply != "OK recorded")

    power_loss()
    start([])
    expect send("reporter", start_web) == "OK duplicate"
  })
}

test "a repeat isn't acknowledged while the first copy is still on its way to the disk" {
  with_server(() => {
    set_disk_fault(:slow(2s))
    _ = write_bytes("first", "{sign_in("reporter")}{start_web}\n", 100ms)
    expect send("reporter", start_web) == "OK duplicate"

    power_loss()
    set_disk_fault(:ok)
    start([])
    expect send("staff", "EVENT acme e1") == "OK 2026-10 {start_web}"
  })
}

test "an event that can't be saved isn't acknowledged" {
  with_server(() => {
    set_disk_fault(:full)
    expect send("reporter", start_web) == "ERR down"
    set_disk_fault(:ok)
    expect send("reporter", start_web) == "OK recorded"
  })
}

test "a line that isn't a command closes the connection, and the lines after it aren't run" {
  with_server(() => {
    (line, goodbye) = each(("HELLO", "ERR unknown\n"), ("x".repeat(2_000), "ERR long\n"))
    _ = write_bytes("stranger", sign_in("reporter"), 1s)
    reply = write_bytes("stranger", "{line}\n{start_web}\n", 1s)
    expect reply.bytes() == goodbye
    expect reply.is_closed()
    expect send("reporter", start_web) == "OK recorded"
  })
}

test "a draft counts a running resource up to the server's own time" {
  with_server(() => {
    expect send("reporter", start_web) == "OK recorded"
    set_clock("2027-01-01T03:00:00Z")
    expect send("staff", "STATEMENT acme 2027-01").lines()[..2]
      == ["OK 3 draft", "usage acme 2027-01 workers hours=6.0000 seconds=21600"]
  })
}

test "the first month can't be changed" {
  with_server(() => {
    scenarios.send_sigterm()
    restart = scenarios.run_command("--listen 127.0.0.1:8090 --first-month 2026-09")
    expect restart.exit_code == 2
    expect restart.stderr.contains("--first-month has to be 2026-10")
  })
}

test "a month can't be closed until it has ended by the server's clock" {
  with_server(() => {
    set_clock("2026-10-31T23:59:00Z")
    expect send("staff", "CLOSE 2026-10") == "ERR early"
    set_clock("2026-11-01T00:00:00Z")
    expect send("staff", "CLOSE 2026-10") == "OK closed"
  })
}

// Returns the lines of a statement that charge for workers.
fn worker_charges(customer: Str, month: Str) -> List<Text> {
  reply = send("staff", "STATEMENT {customer} {month}")
  reply.lines().filter(line => line.contains("{customer} 2026-10 workers")).map(line => Text(line))
}

const usage_until_midnight = "usage acme 2026-10 workers hours=8.0000 seconds=28800"
const usage_until_stop = "usage acme 2026-10 workers hours=6.0000 seconds=21600"
const credit = "adjustment acme 2026-10 workers hours=-2.0000 seconds=-7200 was=28800 now=21600"

test "an event that races two closes counts once: on the statement, or as an adjustment" {
  with_server(() => {
    expect send("reporter", start_web) == "OK recorded"
    requests = [("staff 1", "CLOSE 2026-10"), ("reporter", stop_web), ("staff 2", "CLOSE 2026-10")]
    replies = simulate(only: [], () => tasks.map(requests, ((name, line)) => send(name, line)))
    expect replies == ["OK closed", "OK recorded", "OK closed"]

    charges = worker_charges("acme", "2026-10") + worker_charges("acme", "2026-11")
    expect charges == [usage_until_stop] or charges == [usage_until_midnight, credit]
  })
}

test "whatever fails, a close can be finished, and a statement that was seen closed stays so" {
  with_server(() => {
    report_all([start_web, "START bolt e1 workers web 2026-10-31T23:00:00Z 1"])
    reply = simulate(() => send("staff", "CLOSE 2026-10"))

    seen = send("staff", "STATEMENT acme 2026-10")
    is_closed = seen.starts_with("OK 3 closed\n")
    is_untouched = seen.starts_with("OK 3 draft\n")
    expect is_closed or (reply != "OK closed" and (is_untouched or seen == "ERR closing"))

    expect send("reporter", stop_web) == "OK recorded"
    expect send("staff", "CLOSE 2026-10") == "OK closed"
    if is_closed { expect send("staff", "STATEMENT acme 2026-10") == seen }

    // A close that lost its connection may have begun since the draft was read.
    arrival = send("staff", "EVENT acme e2")
    is_timely = is_untouched and arrival == "OK 2026-10 {stop_web}"
    expect is_timely or arrival == "OK 2026-11 {stop_web}"

    charges = worker_charges("acme", "2026-10") + worker_charges("acme", "2026-11")
    expect charges == if is_timely { [usage_until_stop] } else { [usage_until_midnight, credit] }
    expect worker_charges("bolt", "2026-10")
      == ["usage bolt 2026-10 workers hours=1.0000 seconds=3600"]
  })
}

test "a close that loses its connection still takes effect, even after a draft was read" {
  with_server(() => {
    expect send("reporter", start_web) == "OK recorded"
    set_disk_fault(:slow(1s))
    _ = write_bytes("lost", "{sign_in("staff")}CLOSE 2026-10\n", 100ms)
    close("lost")
    expect send("staff", "STATEMENT acme 2026-10").starts_with("OK 3 draft\n")

    expect send("reporter", stop_web) == "OK recorded"
    expect send("staff", "CLOSE 2026-10") == "OK closed"
    expect worker_charges("acme", "2026-10") + worker_charges("acme", "2026-11")
      == [usage_until_midnight, credit]
  })
}

test "whatever fails, a close that takes several changes ends with every customer's statement" {
  set_time_limit(120s)
  with_server(() => {
    // Each has a page and a summary, so one customer is left over for a second change.
    starts =
      List.filled_by(251, i => "START c{i.zero_pad(3)} e1 seats team 2026-10-15T00:00:00Z {i}")
    report_all(starts)
    closed = send("staff", "TOTALS 2026-10").replace("draft", "closed")
    expect closed.starts_with("OK 502 closed\n")

    reply = simulate(() => send("staff", "CLOSE 2026-10"))
    if reply != "OK closed" { expect send("staff", "CLOSE 2026-10") == "OK closed" }

    expect send("reporter", "START late e1 seats ann 2026-10-15T00:00:00Z 1") == "OK recorded"
    expect send("staff", "TOTALS 2026-10") == closed
    expect send("staff", "STATEMENT c250 2026-10").contains("\nusage c250 2026-10 seats peak=250\n")
  })
}

test "a closed statement survives a power failure" {
  with_server(() => {
    expect send("reporter", start_web) == "OK recorded"
    expect send("staff", "CLOSE 2026-10") == "OK closed"
    closed = send("staff", "STATEMENT acme 2026-10")
    power_loss()
    start([])
    expect send("reporter", stop_web) == "OK recorded"
    expect send("staff", "STATEMENT acme 2026-10") == closed
  })
}

test "a client that doesn't sign in first is turned away" {
  with_server(() => {
    greeting = each("", "AUTH staff wrong\n", "AUTH staff reporter-0123456789abcdef\n", "AUTH\n")
    reply = write_bytes("stranger", "{greeting}CLOSE 2026-10\nCLOSE 2026-10\n", 10s)
    expect reply.bytes() == "ERR auth\n"
    expect reply.is_closed()
    expect send("staff", "STATUS") == "OK first=2026-10 open=2026-10"
  })
}

test "a reporter can only report, and staff can't" {
  with_server(() => {
    expect send("staff", start_web) == "ERR denied"
    expect send("reporter", start_web) == "OK recorded"
    for line in [
      "WITHDRAW acme e1 typo",
      "RETIRE acme",
      "CLOSE 2026-10",
      "STATEMENT acme 2026-10",
      "TOTALS 2026-10",
      "EVENT acme e1",
      "SUSPECTS 2026-11-01T00:00:00Z",
      "STATUS",
    ] {
      expect send("reporter", line) == "ERR denied"
    }
  })
}

test "a malformed request is told what's wrong with it, even if its role would be denied" {
  with_server(() => {
    expect send("reporter", "WITHDRAW acme e1\nCLOSE 2026-13\nCLOSE 2026-10")
      == "ERR args\nERR bad\nERR denied"
    expect send("staff", "STOP acme e1 disks a 2026-10-01T00:00:00Z") == "ERR bad"
    expect send("staff", "STOP acme e1 seats a 2026-10-01T00:00:00Z") == "ERR denied"
  })
}

test "the server won't start with one token for both roles, and makes no data folder" {
  settings = [
    "REPORTER_TOKENS=fleet:shared-0123456789abcdef", "STAFF_TOKENS=ann:shared-0123456789abcdef",
  ]
  scenarios.run(main, autostart: false, settings: settings, () => {
    result = scenarios.run_command("--listen 127.0.0.1:8090 --first-month 2026-10 --data fresh")
    expect result.exit_code == 2
    expect result.stderr.contains("REPORTER_TOKENS and STAFF_TOKENS can't share a token")
    expect not scenarios.main_host().edit_disk(disk => disk.folders.has("fresh"))
  })
}

test "each line of a stream gets its own reply, in order" {
  with_server(() => {
    stream = [
      (start_web, "OK recorded"),
      (start_web, "OK duplicate"),
      ("STOP acme e1 workers web 2026-10-31T23:00:00Z", "ERR conflict"),
      ("STOP acme e2 workers web noon", "ERR bad"),
      (stop_web, "OK recorded"),
      ("CLOSE 2026-10", "ERR denied"),
      (stop_web, "OK duplicate"),
      ("{stop_web}{" ".repeat(2_000)}", "ERR long"),
    ]

    reply = send("reporter", stream.map(pair => pair.0).join(each("\n", "\r\n")))
    expect reply == stream.map(pair => pair.1).join("\n")
  })
}

test "a client that sends a long backlog before it reads gets every reply" {
  with_server(() => {
    (role, line, expected) = each(
      ("reporter", start_web, "OK duplicate"),
      ("staff", "EVENT acme e1", "OK 2026-10 {start_web}"),
    )
    expect send("reporter", start_web) == "OK recorded"
    replies = send(role, List.filled(15_000, line).join("\n")).lines()
    expect replies.size == 15_000
    expect replies.all(reply => reply == expected)
  })
}

test "a reporter that takes minutes to begin reading still gets every reply" {
  with_server(() => {
    // The slow disk holds the replies back until the client has stopped listening.
    set_disk_fault(:slow(1s))
    backlog = sign_in("reporter") + "{start_web}\n" + "STOP\n".repeat(12_000)
    first = write_bytes("busy", backlog, 100ms)
    scenarios.wait(9m)
    rest = write_bytes("busy", "", 10s)
    expect rest.bytes().size > 64 << 10
    expect concat([first.bytes(), rest.bytes()]).utf8_lossy()
      == "OK reporter\nOK recorded\n" + "ERR args\n".repeat(12_000)
  })
}

test "a report that's cut off by the end of its connection isn't recorded" {
  with_server(() => {
    _ = write_bytes("cut", "{sign_in("reporter")}{stop_web}\n{start_web}", 1s)
    close("cut")
    expect send("reporter", "{stop_web}\n{start_web}0") == "OK duplicate\nOK recorded"
  })
}

test "a line that isn't finished within 30 seconds closes the connection, and isn't recorded" {
  with_server(() => {
    _ = write_bytes("slow", sign_in("reporter"), 10s)
    early = write_bytes("slow", "STOP acme e1 seats a 2026-10-01T00:00:00Z", 29s)
    expect early.bytes().is_empty() and not early.is_closed()
    late = write_bytes("slow", "", 2s)
    expect late.bytes().is_empty() and late.is_closed()
    expect send("staff", "EVENT acme e1") == "ERR missing"
  })
}

// ## Withdrawals

const wrong_resize = "RESIZE acme e3 workers web 2026-10-31T21:00:00Z 200"
const withdraw_resize = "WITHDRAW acme e3 case-17"
const wrong_usage = "usage acme 2026-10 workers hours=402.0000 seconds=1447200"

const correction =
  "adjustment acme 2026-10 workers hours=-396.0000 seconds=-1425600 was=1447200 now=21600"

fn report_wrong_size() { report_all([start_web, stop_web, wrong_resize]) }

const corrected_november = """
  OK 7 draft
  {correction}
    withdrawn {wrong_resize} by=ann reason=case-17
    removed web size=2 from=2026-10-31T20:00:00Z until=2026-10-31T21:00:00Z seconds=7200 began=e1 ended=e3
    removed web size=200 from=2026-10-31T21:00:00Z until=2026-10-31T23:00:00Z seconds=1440000 began=e3 ended=e2
    added web size=2 from=2026-10-31T20:00:00Z until=2026-10-31T23:00:00Z seconds=21600 began=e1 ended=e2
  usage acme 2026-11 workers hours=0.0000 seconds=0
  usage acme 2026-11 seats peak=0
  """

fn withdraw_after_october() {
  report_wrong_size()
  expect send("staff", "CLOSE 2026-10") == "OK closed"
  october = send("staff", "STATEMENT acme 2026-10\nTOTALS 2026-10")
  expect october.count(wrong_usage) == 2

  expect send("staff", withdraw_resize) == "OK withdrawn"
  expect send("staff", "STATEMENT acme 2026-10\nTOTALS 2026-10") == october
  expect send("staff", "STATEMENT acme 2026-11") == corrected_november
}

test "a wrong size is credited, and stays withdrawn through a crash, repeats and refusals" {
  with_server(() => {
    withdraw_after_october()
    scenarios.kill()
    start([])
    for (who, line, reply) in [
      ("reporter", wrong_resize, "OK duplicate"),
      ("reporter", "RESIZE acme e3 workers web 2026-10-31T21:00:00Z 20", "ERR conflict"),
      ("bob", "WITHDRAW acme e3 other", "OK duplicate"),
      ("staff", "WITHDRAW acme e9 x", "ERR missing"),
      ("staff", "WITHDRAW bolt e1 x", "ERR missing"),
      ("staff", "WITHDRAW acme e1", "ERR args"),
      ("staff", "WITHDRAW acme e1 a=b", "ERR bad"),
      ("staff", "SUSPECTS 2026-11", "ERR bad"),
      ("reporter", "WITHDRAW acme e1 x", "ERR denied"),
    ] {
      expect send(who, line) == reply
    }

    expect send("staff", "STATEMENT acme 2026-11") == corrected_november
    expect send("staff", "EVENT acme e3")
      == "OK 2026-10 {wrong_resize} withdrawn=2026-11 by=ann reason=case-17"
  })
}

test "a withdrawn stop raises the bill, and is listed under each month that it adjusts" {
  with_server(() => {
    withdraw_after_october()
    expect send("staff", "CLOSE 2026-11") == "OK closed"
    expect send("bob", "WITHDRAW acme e2 case-18") == "OK withdrawn"
    expect send("staff", "TOTALS 2026-12").lines() == [
      "OK 4 draft",
      "adjustment acme 2026-10 workers hours=2.0000 seconds=7200 was=21600 now=28800",
      "adjustment acme 2026-11 workers hours=1440.0000 seconds=5184000 was=0 now=5184000",
      "usage acme 2026-12 workers hours=1488.0000 seconds=5356800",
      "usage acme 2026-12 seats peak=0",
    ]

    december = send("staff", "STATEMENT acme 2026-12")
    traces = december.split_text("\nadjustment ").list()[1..]
    expect traces.size == 2
    for lines in traces {
      expect lines.lines().filter(line => line.starts_with("  withdrawn "))
        == ["  withdrawn {stop_web} by=bob reason=case-18"]
    }

    expect send("staff", "STATEMENT acme 2026-11") == corrected_november.replace("draft", "closed")
  })
}

test "a statement of several pages closes with a name in it that isn't ASCII" {
  with_server(() => {
    starts = List.filled_by(300, i => "START acme {i} seats {i} 2026-10-15T00:00:00Z 1")
    report_all(starts)
    expect send("staff", "CLOSE 2026-10") == "OK closed"
    withdrawals = List.filled_by(starts.size, i => "WITHDRAW acme {i} x")
    expect send("kanji", withdrawals.join("\n")).count("OK withdrawn") == starts.size

    draft = send("staff", "STATEMENT acme 2026-11")
    expect draft.count(" by={kanji_name} reason=x\n") == starts.size
    expect (draft.cut('\n').1 else "").bytes.chunks(32 << 10).any(page => page.utf8() is none)

    expect send("staff", "CLOSE 2026-11") == "OK closed"
    expect send("staff", "STATEMENT acme 2026-11") == draft.replace("draft", "closed")
  })
}

test "whatever fails, an acknowledged withdrawal is kept" {
  with_server(() => {
    report_wrong_size()
    reply = simulate(() => send("staff", withdraw_resize))
    again = send("staff", withdraw_resize)
    expect again == "OK duplicate" or (again == "OK withdrawn" and reply != "OK withdrawn")

    power_loss()
    start([])
    expect send("staff", "EVENT acme e3")
      == "OK 2026-10 {wrong_resize} withdrawn=2026-10 by=ann reason=case-17"
    expect worker_charges("acme", "2026-10") == [usage_until_stop]
  })
}

test "neither a withdrawal nor its repeat is acknowledged until it's on the disk" {
  with_server(() => {
    report_wrong_size()
    set_disk_fault(:slow(2s))
    expect write_bytes("first", "{sign_in("staff")}{withdraw_resize}\n", 100ms).bytes()
      == "OK staff\n"
    expect send("bob", "WITHDRAW acme e3 other") == "OK duplicate"

    power_loss()
    set_disk_fault(:ok)
    start([])
    expect send("staff", "EVENT acme e3").ends_with(" by=ann reason=case-17")
  })
}

test "of two withdrawals that race a close, one counts: on the statement, or as an adjustment" {
  with_server(() => {
    report_wrong_size()
    requests = [
      ("staff 1", withdraw_resize),
      ("staff 2", "CLOSE 2026-10"),
      ("bob", "WITHDRAW acme e3 other"),
    ]
    replies = simulate(only: [], () => tasks.map(requests, ((name, line)) => send(name, line)))
    expect replies.sorted() == ["OK closed", "OK duplicate", "OK withdrawn"]

    charges = worker_charges("acme", "2026-10") + worker_charges("acme", "2026-11")
    expect charges == [usage_until_stop] or charges == [wrong_usage, correction]

    month = if charges == [usage_until_stop] { "2026-10" } else { "2026-11" }
    winner = if replies[0] == "OK withdrawn" { "ann reason=case-17" } else { "bob reason=other" }
    expect send("staff", "EVENT acme e3")
      == "OK 2026-10 {wrong_resize} withdrawn={month} by={winner}"
  })
}

test "a withdrawal during an interrupted close is left for the next month" {
  with_server(() => {
    report_wrong_size()
    set_disk_fault(:slow(1s))
    _ = write_bytes("lost", "{sign_in("staff")}CLOSE 2026-10\n", 100ms)
    _ = write_bytes("watch", sign_in("staff"), 100ms)
    while not write_bytes("watch", "STATUS\n", 100ms).bytes().contains("closing") {
      scenarios.wait(100ms)
    }

    power_loss()
    set_disk_fault(:ok)
    start([])
    expect send("staff", "STATUS") == "OK first=2026-10 open=2026-11 closing=2026-10"

    expect send("staff", withdraw_resize) == "OK withdrawn"
    expect send("staff", "SUSPECTS 2026-11-01T00:00:00Z") == "OK 0 suspects"
    expect send("staff", "CLOSE 2026-10") == "OK closed"
    expect worker_charges("acme", "2026-10") == [wrong_usage]
    expect send("staff", "STATEMENT acme 2026-11") == corrected_november
  })
}

// ## Suspects

const long_name = "x".repeat(128)

// Returns the reports, which fill several pieces of a reply.
fn report_stray_stops() -> List<Text> {
  stops = List.filled_by(
    1_000,
    i => "STOP c{i / 100} {i.zero_pad(128)} seats {long_name} 2026-10-15T00:00:00Z",
  )
  report_all(stops)
  stops
}

test "a long list of suspects shows one moment, while others report and withdraw" {
  with_server(() => {
    stops = report_stray_stops()
    newcomer = "STOP d e1 seats ann 2026-10-15T00:00:00Z"
    _ = write_bytes("list", sign_in("staff"), 10s)
    request = "SUSPECTS 2026-11-01T00:00:00Z\nSTATUS\n"
    (list, withdrawn, recorded) = simulate(
      only: [],
      () => tasks.all(
        () => scenarios
          .write_bytes_until("list", request, 60s, reply => reply.bytes().contains("OK first="))
          .bytes()
          .utf8_lossy(),
        () => send("bob", "WITHDRAW c9 {999.zero_pad(128)} x"),
        () => send("reporter", newcomer),
      ),
    )
    expect withdrawn == "OK withdrawn" and recorded == "OK recorded"

    var listed = copy stops[..999]
    for line in [stops[999][..], newcomer] {
      if list.contains(line) { listed.push(line) }
    }

    lines = listed.map(line => "stray {line}\n").join("")
    expect list == "OK {listed.size} suspects\n{lines}OK first=2026-10 open=2026-10\n"
  })
}

test "a list of suspects that isn't being read holds nobody up, and stays as it was counted" {
  with_server(() => {
    stops = report_stray_stops()

    // The slow disk holds the replies back until the client has stopped listening.
    _ = write_bytes("list", sign_in("staff"), 10s)
    set_disk_fault(:slow(1s))
    _ = write_bytes(
      "list",
      "WITHDRAW c0 {0.zero_pad(128)} x\nSUSPECTS 2026-11-01T00:00:00Z\n",
      100ms,
    )
    set_disk_fault(:ok)
    scenarios.wait(10s)
    expect send("bob", "WITHDRAW c9 {999.zero_pad(128)} x") == "OK withdrawn"
    expect send("reporter", "START c8 e1 seats {long_name} 2026-10-01T00:00:00Z 1") == "OK recorded"

    lines = stops[1..].map(line => "stray {line}\n").join("")
    expect write_bytes("list", "", 10s).bytes().utf8_lossy()
      == "OK withdrawn\nOK 999 suspects\n{lines}"
  })
}

test "a mistyped year is billed as it stands, and is a suspect whatever time is given" {
  with_server(() => {
    set_clock("2027-01-07T12:00:00Z")
    late_stop = "STOP acme e2 workers web 2062-10-01T01:00:00Z"
    early_start = "START bolt b1 workers web 1970-01-01T00:00:00Z 2"
    report_all([
      "START acme e1 workers web 2026-10-01T00:00:00Z 2",
      late_stop,
      early_start,
      "STOP bolt b2 workers web 2026-10-20T01:00:00Z",
    ])
    totals = send("staff", "TOTALS 2026-10")
    expect totals.contains("acme 2026-10 workers hours=1488.0000 ")
    expect totals.contains("bolt 2026-10 workers hours=914.0000 ")

    request = "SUSPECTS {each("2026-11-01T00:00:00Z", "1960-01-01T00:00:00Z")}"
    expect send("staff", request) == "OK 2 suspects\nmisdated {late_stop}\nmisdated {early_start}"

    expect send("staff", "WITHDRAW acme e2 typo") == "OK withdrawn"
    report_all(["STOP acme e3 workers web 2026-10-01T01:00:00Z"])
    expect send("staff", request) == "OK 1 suspects\nmisdated {early_start}"
    expect worker_charges("acme", "2026-10")
      == ["usage acme 2026-10 workers hours=2.0000 seconds=7200"]
  })
}

test "a date is wrong from a second outside its bounds, and the other kinds come first" {
  with_server(() => {
    c1 = "STOP edge c1 seats c 1970-01-01T00:00:00Z"
    a1 = "START edge a1 seats a 2016-09-30T23:59:59Z 1"
    b1 = "START edge b1 seats b 2016-10-01T00:00:00Z 1"
    a2 = "STOP edge a2 seats a 2027-01-08T12:00:00Z"
    b2 = "STOP edge b2 seats b 2027-01-08T12:00:01Z"
    d1 = "START edge d1 seats d 2062-01-01T00:00:00Z 1"
    report_all([c1, a1, b1, a2, b2, d1])
    (cutoff, kind) = each(("2026-11", "misdated"), ("2063-01", "unstopped"))

    set_clock("2027-01-07T12:00:00Z")
    expect send("staff", "SUSPECTS {cutoff}-01T00:00:00Z")
      == "OK 4 suspects\nstray {c1}\nmisdated {a1}\nmisdated {b2}\n{kind} {d1}"
    set_clock("2027-01-07T12:00:01Z")
    expect send("staff", "SUSPECTS {cutoff}-01T00:00:00Z")
      == "OK 3 suspects\nstray {c1}\nmisdated {a1}\n{kind} {d1}"
  })
}

// ## Retirement

const mistyped = "START acmee e1 workers web 2026-10-31T20:00:00Z 2"
const acme_in_october = "{usage_until_stop}\nusage acme 2026-10 seats peak=0"

const acme_in_november =
  "usage acme 2026-11 workers hours=0.0000 seconds=0\nusage acme 2026-11 seats peak=0"

fn retire_mistyped_name() {
  report_all([start_web, stop_web, mistyped])
  expect send("staff", "RETIRE acmee") == "ERR active"
  expect send("staff", "WITHDRAW acmee e1 typo") == "OK withdrawn"
  expect send("staff", "RETIRE acmee") == "OK retired"
  expect send("staff", "STATEMENT acmee 2026-10") == "ERR missing"
  expect send("staff", "TOTALS 2026-10") == "OK 2 draft\n{acme_in_october}"
}

test "a mistyped name is retired, and stays so through a crash, repeats, refusals and a close" {
  with_server(() => {
    retire_mistyped_name()
    scenarios.kill()
    start([])
    for (who, line, reply) in [
      ("staff", "RETIRE acmee", "OK duplicate"),
      ("staff", "RETIRE nobody", "ERR missing"),
      ("staff", "RETIRE", "ERR args"),
      ("staff", "RETIRE a=b", "ERR bad"),
      ("reporter", "RETIRE acmee", "ERR denied"),
      ("reporter", mistyped, "OK duplicate"),
      ("reporter", "START acmee e1 workers web 2026-10-31T20:00:00Z 3", "ERR conflict"),
    ] {
      expect send(who, line) == reply
    }

    expect send("staff", "TOTALS 2026-10") == "OK 2 draft\n{acme_in_october}"
    expect send("staff", "EVENT acmee e1")
      == "OK 2026-10 {mistyped} withdrawn=2026-10 by=ann reason=typo"
    expect send("staff", "CLOSE 2026-10") == "OK closed"
    expect send("staff", "TOTALS 2026-10") == "OK 2 closed\n{acme_in_october}"
  })
}

test "a retired customer's stray stop is still a suspect, and its start brings them back" {
  with_server(() => {
    retire_mistyped_name()
    expect send("staff", "CLOSE 2026-10") == "OK closed"

    stray = "STOP bolt b1 seats a 2026-11-03T09:00:00Z"
    expect send("reporter", stray) == "OK recorded"
    expect send("staff", "RETIRE bolt") == "OK retired"
    expect send("staff", "TOTALS 2026-11") == "OK 2 draft\n{acme_in_november}"
    expect send("staff", "SUSPECTS 2026-12-01T00:00:00Z") == "OK 1 suspects\nstray {stray}"

    expect send("reporter", "START bolt b2 seats a 2026-11-02T09:00:00Z 5") == "OK recorded"
    expect send("staff", "TOTALS 2026-11") == """
      OK 4 draft
      {acme_in_november}
      usage bolt 2026-11 workers hours=0.0000 seconds=0
      usage bolt 2026-11 seats peak=5
      """

    expect send("staff", "WITHDRAW bolt b2 test") == "OK withdrawn"
    expect send("staff", "RETIRE bolt") == "OK retired"
    expect send("staff", "TOTALS 2026-11") == "OK 2 draft\n{acme_in_november}"
  })
}

test "a resource of size 0 keeps its customer in use until it stops by the server's clock" {
  with_server(() => {
    report_all([
      "START acme e1 seats a 2027-01-01T00:00:00Z 0",
      "STOP acme e2 seats a 2027-01-07T00:00:00Z",
    ])
    expect send("staff", "RETIRE acme") == "ERR active"
    set_clock("2027-01-07T00:00:00Z")
    expect send("staff", "RETIRE acme") == "OK retired"
  })
}

const stray_stop = "STOP bolt b1 seats a 2026-10-03T09:00:00Z"

test "whatever fails, an acknowledged retirement is kept" {
  with_server(() => {
    expect send("reporter", stray_stop) == "OK recorded"
    reply = simulate(() => send("staff", "RETIRE bolt"))
    again = send("staff", "RETIRE bolt")
    expect again == "OK duplicate" or (again == "OK retired" and reply != "OK retired")

    power_loss()
    start([])
    expect send("staff", "TOTALS 2026-10") == "OK 0 draft"
  })
}

test "neither a retirement nor its repeat is acknowledged until it's on the disk" {
  with_server(() => {
    expect send("reporter", stray_stop) == "OK recorded"
    set_disk_fault(:slow(2s))
    expect write_bytes("first", "{sign_in("staff")}RETIRE bolt\n", 100ms).bytes() == "OK staff\n"
    expect send("bob", "RETIRE bolt") == "OK duplicate"

    power_loss()
    set_disk_fault(:ok)
    start([])
    expect send("staff", "TOTALS 2026-10") == "OK 0 draft"
  })
}

test "a report that races a retirement and a close is billed" {
  with_server(() => {
    expect send("reporter", stop_web) == "OK recorded"
    requests = [("staff 1", "RETIRE acme"), ("reporter", start_web), ("staff 2", "CLOSE 2026-10")]
    replies = simulate(only: [], () => tasks.map(requests, ((name, line)) => send(name, line)))
    expect replies[0] is "OK retired" | "ERR active"
    expect replies[1..] == ["OK recorded", "OK closed"]

    charges = worker_charges("acme", "2026-10") + worker_charges("acme", "2026-11")
    nothing = "usage acme 2026-10 workers hours=0.0000 seconds=0"
    late = "adjustment acme 2026-10 workers hours=6.0000 seconds=21600 was=0 now=21600"
    if send("staff", "EVENT acme e1") == "OK 2026-10 {start_web}" {
      expect charges == [usage_until_stop]
    } else {
      expect charges == [nothing, late] or (charges == [late] and replies[0] == "OK retired")
    }
  })
}

test "a withdrawal that races two retirements is credited" {
  with_server(() => {
    report_wrong_size()
    expect send("staff", "CLOSE 2026-10") == "OK closed"
    requests = [("bob 1", "RETIRE acme"), ("staff", withdraw_resize), ("bob 2", "RETIRE acme")]
    replies = simulate(only: [], () => tasks.map(requests, ((name, line)) => send(name, line)))
    expect replies[1] == "OK withdrawn"
    expect [replies[0], replies[2]].sorted().join(", ") is "ERR active, ERR active"
      | "ERR active, OK retired" | "OK duplicate, OK retired"

    power_loss()
    start([])
    expect send("staff", "STATEMENT acme 2026-11") == corrected_november
  })
}

// Races a retirement of bolt, who has nothing to bill, with a report. Returns the two replies.
fn retire_during(line: Str) -> List<Text> {
  expect send("reporter", stray_stop) == "OK recorded"
  requests: List<(Text, Text)> = [("staff", "RETIRE bolt"), ("reporter", line)]
  simulate(only: [], () => tasks.map(requests, ((name, request)) => send(name, request)))
}

test "a customer's own new report may get a retirement that it races refused, with nothing changed" {
  with_server(() => {
    replies = retire_during(stray_stop.replace("b1", "b2"))
    expect replies[1] == "OK recorded"
    if replies[0] != "OK retired" {
      expect replies[0] == "ERR active"
      expect send("staff", "RETIRE bolt") == "OK retired"
    }
  })
}

test "no other report does" {
  with_server(() => {
    (line, reply) = each(
      (stray_stop.replace("bolt", "bolt2"), "OK recorded"),
      (Text(stray_stop), "OK duplicate"),
      (stray_stop.replace("seats", "workers"), "ERR conflict"),
    )
    expect retire_during(line) == ["OK retired", reply]
  })
}

// ## Lists of withdrawals

test "a list of withdrawals is answered as if they came one at a time" {
  with_server(() => {
    for name in ["away", "back"] {
      report_all([
        "START {name} e1 workers w 2026-10-01T00:00:00Z 1",
        "STOP {name} e2 workers w 2026-10-01T00:00:00Z",
      ])
      expect send("staff", "RETIRE {name}") == "OK retired"
    }

    list = [
      ("WITHDRAW away e1 typo", "OK withdrawn"),
      ("WITHDRAW away e1 typo", "OK duplicate"),
      ("WITHDRAW away e9 typo", "ERR missing"),
      ("WITHDRAW away e2 typo", "OK withdrawn"),
      ("WITHDRAW back e2 typo", "OK withdrawn"),
      ("WITHDRAW back e1 typo", "OK withdrawn"),
    ]
    expect send("staff", list.map(pair => pair.0).join("\n")) == list.map(pair => pair.1).join("\n")
    expect send("staff", "TOTALS 2026-10") == """
      OK 2 draft
      usage back 2026-10 workers hours=0.0000 seconds=0
      usage back 2026-10 seats peak=0
      """
  })
}

type Few = Int where 0 <= it <= 7
data Slip { is_bolt: Bool, event: Few }

// Some of these can go with nothing to bill, and some only if others go too.
const settled: List<(Text, Text)> = [
  ("START", "workers w 2026-11-01T00:00:00Z 1"),
  ("STOP", "workers w 2026-11-01T00:00:00Z"),
  ("STOP", "workers w 2026-11-01T00:00:00Z"),
  ("START", "seats a 2026-10-01T00:00:00Z 2"),
  ("STOP", "seats a 2026-10-02T00:00:00Z"),
  ("START", "seats b 2026-10-02T00:00:00Z 2"),
  ("STOP", "seats b 2026-10-03T00:00:00Z"),
]

test "so is any list, for any retired customers, and the same ones come back" (slips: List<Slip>) {
  with_server(() => {
    names = ["list-acme", "list-bolt", "each-acme", "each-bolt"]
    for name in names {
      lines = List.filled_by(settled.size, n => "{settled[n].0} {name} e{n} {settled[n].1}")
      report_all(lines)
    }

    expect send("staff", "CLOSE 2026-10") == "OK closed"
    for name in names { expect send("staff", "RETIRE {name}") == "OK retired" }

    lines = slips.map(
      slip => "WITHDRAW list-{if slip.is_bolt { "bolt" } else { "acme" }} e{slip.event} x\n"
    )
    one_by_one =
      lines.map(line => send("staff", line.replace("list-", "each-") + "STATUS").lines()[0] + "\n")
    expect send("staff", lines.join("") + "STATUS")
      == one_by_one.join("") + "OK first=2026-10 open=2026-11"
    for name in ["acme", "bolt"] {
      expect send("staff", "STATEMENT list-{name} 2026-11").replace("list-", "each-")
        == send("staff", "STATEMENT each-{name} 2026-11")
    }
  })
}

test "a list is answered without waiting for the rest of a line, and the lines after it are too" {
  with_server(() => {
    report_wrong_size()
    _ = write_bytes("list", sign_in("staff"), 10s)
    list = "WITHDRAW acme e1 x\nWITHDRAW acme e2 x\nWITHDRAW acme e"
    expect write_bytes("list", list, 1s).bytes() == "OK withdrawn\nOK withdrawn\n"

    scenarios.wait(20s)
    rest = "3 x\nWITHDRAW acme e3 x\nWITHDRAW acme e1\nWITHDRAW acme e4 x\nEVENT acme e3\n"
    expect write_bytes("list", rest, 1s).bytes().utf8_lossy().lines() == [
      "OK withdrawn",
      "OK duplicate",
      "ERR args",
      "ERR missing",
      "OK 2026-10 {wrong_resize} withdrawn=2026-10 by=ann reason=x",
    ]
  })
}

// Either stop can go with nothing to bill, but not both.
fn retire_with_two_stops() {
  report_all([start_web, stop_web, stop_web.replace("e2", "e3"), stray_stop])
  expect send("staff", "CLOSE 2026-10\nRETIRE acme\nRETIRE bolt")
    == "OK closed\nOK retired\nOK retired"
}

const lost_stop = "adjustment acme 2026-10 workers hours=2.0000 seconds=7200 was=21600 now=28800"

test "two lists that race don't lose a charge that only both together leave" {
  with_server(() => {
    retire_with_two_stops()
    replies = simulate(only: [], () => tasks.map(["e2", "e3"], id => {
      send("staff {id}", "WITHDRAW bolt b1 x\nWITHDRAW acme {id} x")
    }))

    expect replies.sorted() == ["OK duplicate\nOK withdrawn", "OK withdrawn\nOK withdrawn"]
    expect worker_charges("acme", "2026-11") == [lost_stop]
    expect send("staff", "RETIRE bolt") == "OK duplicate"
  })
}

test "whatever fails, a list that's sent again leaves its charge" {
  with_server(() => {
    retire_with_two_stops()
    list = "WITHDRAW acme e2 x\nWITHDRAW acme e3 x"
    reply = simulate(() => send("staff", list))
    again = send("staff", list)
    expect again.count("OK duplicate") >= reply.count("OK withdrawn")

    power_loss()
    start([])
    expect worker_charges("acme", "2026-11") == [lost_stop]
  })
}

test "a list that's too long for one change brings back the same customers as a short one" {
  set_time_limit(120s)
  with_server(() => {
    at = "2026-10-01T00:00:00Z"
    for (name, last_ids) in [("away", ["a", "b"]), ("back", ["b", "a"])] {
      report_all(List.filled_by(9_999, n => "STOP {name} e{n} workers job{n} {at}"))
      report_all(["START {name} a workers w {at} 1", "STOP {name} b workers w {at}"])
      expect send("staff", "RETIRE {name}") == "OK retired"

      var list = List.filled_by(9_999, n => "WITHDRAW {name} e{n} x")
      for id in last_ids { list.push("WITHDRAW {name} {id} x") }
      expect send("staff", list.join("\n")) == List.filled(10_001, "OK withdrawn").join("\n")
    }

    expect send("staff", "TOTALS 2026-10") == """
      OK 2 draft
      usage back 2026-10 workers hours=0.0000 seconds=0
      usage back 2026-10 seats peak=0
      """
  })
}

test "a blank line in a list closes the connection, once the withdrawals before it are saved" {
  with_server(() => {
    stops = ["e1", "e2", "e3"].map(id => "STOP acme {id} seats a 2026-10-01T00:00:00Z")
    report_all(stops)
    _ = write_bytes("list", sign_in("staff"), 10s)
    reply =
      write_bytes("list", "WITHDRAW acme e1 x\nWITHDRAW acme e2 x\n\nWITHDRAW acme e3 x\n", 10s)
    expect reply.bytes() == "OK withdrawn\nOK withdrawn\nERR unknown\n"
    expect reply.is_closed()
    expect send("staff", "EVENT acme e2")
      == "OK 2026-10 {stops[1]} withdrawn=2026-10 by=ann reason=x"
    expect send("staff", "EVENT acme e3") == "OK 2026-10 {stops[2]}"
  })
}
