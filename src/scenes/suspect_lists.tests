// Listing suspects while the data changes, and by the server's clock.
import tasks
import server/scenarios { set_disk_fault, write_bytes }
import ../main { with_server }
import ./client { report_all, send, set_clock, sign_in, worker_charges }

with scenarios

const long_name = "x".repeat(128)

// Returns the reports, which fill several pieces of a reply.
fn report_stray_stops() -> List<Text> {
  stops = List.filled_by(
    1_000,
    i => "STOP c{i / 100} {i.zero_pad(128)} seats {long_name} 2026-10-15T00:00:00Z",
  )
  report_all(stops)
  stops
}

test "a long list of suspects shows one moment, while others report and withdraw" {
  with_server(() => {
    stops = report_stray_stops()
    newcomer = "STOP d e1 seats ann 2026-10-15T00:00:00Z"
    _ = write_bytes("list", sign_in("staff"), 10s)
    request = "SUSPECTS 2026-11-01T00:00:00Z\nSTATUS\n"
    (list, withdrawn, recorded) = simulate(
      only: [],
      () => tasks.all(
        () => scenarios
          .write_bytes_until("list", request, 60s, reply => reply.bytes().contains("OK first="))
          .bytes()
          .utf8_lossy(),
        () => send("bob", "WITHDRAW c9 {999.zero_pad(128)} x"),
        () => send("reporter", newcomer),
      ),
    )
    expect withdrawn == "OK withdrawn" and recorded == "OK recorded"

    var listed = copy stops[..999]
    for line in [stops[999][..], newcomer] {
      if list.contains(line) { listed.push(line) }
    }

    lines = listed.map(line => "stray {line}\n").join("")
    expect list == "OK {listed.size} suspects\n{lines}OK first=2026-10 open=2026-10\n"
  })
}

test "a list of suspects that isn't being read holds nobody up, and stays as it was counted" {
  with_server(() => {
    stops = report_stray_stops()

    // The slow disk holds the replies back until the client has stopped listening.
    _ = write_bytes("list", sign_in("staff"), 10s)
    set_disk_fault(:slow(1s))
    _ = write_bytes(
      "list",
      "WITHDRAW c0 {0.zero_pad(128)} x\nSUSPECTS 2026-11-01T00:00:00Z\n",
      100ms,
    )
    set_disk_fault(:ok)
    scenarios.wait(10s)
    expect send("bob", "WITHDRAW c9 {999.zero_pad(128)} x") == "OK withdrawn"
    expect send("reporter", "START c8 e1 seats {long_name} 2026-10-01T00:00:00Z 1") == "OK recorded"

    lines = stops[1..].map(line => "stray {line}\n").join("")
    expect write_bytes("list", "", 10s).bytes().utf8_lossy()
      == "OK withdrawn\nOK 999 suspects\n{lines}"
  })
}

test "a mistyped year is billed as it stands, and is a suspect whatever time is given" {
  with_server(() => {
    set_clock("2027-01-07T12:00:00Z")
    late_stop = "STOP acme e2 workers web 2062-10-01T01:00:00Z"
    early_start = "START bolt b1 workers web 1970-01-01T00:00:00Z 2"
    report_all([
      "START acme e1 workers web 2026-10-01T00:00:00Z 2",
      late_stop,
      early_start,
      "STOP bolt b2 workers web 2026-10-20T01:00:00Z",
    ])
    totals = send("staff", "TOTALS 2026-10")
    expect totals.contains("acme 2026-10 workers hours=1488.0000 ")
    expect totals.contains("bolt 2026-10 workers hours=914.0000 ")

    request = "SUSPECTS {each("2026-11-01T00:00:00Z", "1960-01-01T00:00:00Z")}"
    expect send("staff", request) == "OK 2 suspects\nmisdated {late_stop}\nmisdated {early_start}"

    expect send("staff", "WITHDRAW acme e2 typo") == "OK withdrawn"
    report_all(["STOP acme e3 workers web 2026-10-01T01:00:00Z"])
    expect send("staff", request) == "OK 1 suspects\nmisdated {early_start}"
    expect worker_charges("acme", "2026-10")
      == ["usage acme 2026-10 workers hours=2.0000 seconds=7200"]
  })
}

test "a date is wrong from a second outside its bounds, and the other kinds come first" {
  with_server(() => {
    c1 = "STOP edge c1 seats c 1970-01-01T00:00:00Z"
    a1 = "START edge a1 seats a 2016-09-30T23:59:59Z 1"
    b1 = "START edge b1 seats b 2016-10-01T00:00:00Z 1"
    a2 = "STOP edge a2 seats a 2027-01-08T12:00:00Z"
    b2 = "STOP edge b2 seats b 2027-01-08T12:00:01Z"
    d1 = "START edge d1 seats d 2062-01-01T00:00:00Z 1"
    report_all([c1, a1, b1, a2, b2, d1])
    (cutoff, kind) = each(("2026-11", "misdated"), ("2063-01", "unstopped"))

    set_clock("2027-01-07T12:00:00Z")
    expect send("staff", "SUSPECTS {cutoff}-01T00:00:00Z")
      == "OK 4 suspects\nstray {c1}\nmisdated {a1}\nmisdated {b2}\n{kind} {d1}"
    set_clock("2027-01-07T12:00:01Z")
    expect send("staff", "SUSPECTS {cutoff}-01T00:00:00Z")
      == "OK 3 suspects\nstray {c1}\nmisdated {a1}\n{kind} {d1}"
  })
}
