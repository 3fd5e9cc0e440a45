// Signing in, roles, and how lines are read and answered.
import server/scenarios { close, set_disk_fault, write_bytes }
import ../helpers { start_web, stop_web }
import ../main { with_server }
import ./client { send, sign_in }

with scenarios

test "a client that doesn't sign in first is turned away" {
  with_server(() => {
    greeting = each("", "AUTH staff wrong\n", "AUTH staff reporter-0123456789abcdef\n", "AUTH\n")
    reply = write_bytes("stranger", "{greeting}CLOSE 2026-10\nCLOSE 2026-10\n", 10s)
    expect reply.bytes() == "ERR auth\n"
    expect reply.is_closed()
    expect send("staff", "STATUS") == "OK first=2026-10 open=2026-10"
  })
}

test "a reporter can only report, and staff can't" {
  with_server(() => {
    expect send("staff", start_web) == "ERR denied"
    expect send("reporter", start_web) == "OK recorded"
    for line in [
      "WITHDRAW acme e1 typo",
      "RETIRE acme",
      "CLOSE 2026-10",
      "STATEMENT acme 2026-10",
      "TOTALS 2026-10",
      "EVENT acme e1",
      "SUSPECTS 2026-11-01T00:00:00Z",
      "STATUS",
    ] {
      expect send("reporter", line) == "ERR denied"
    }
  })
}

test "a malformed request is told what's wrong with it, even if its role would be denied" {
  with_server(() => {
    expect send("reporter", "WITHDRAW acme e1\nCLOSE 2026-13\nCLOSE 2026-10")
      == "ERR args\nERR bad\nERR denied"
    expect send("staff", "STOP acme e1 disks a 2026-10-01T00:00:00Z") == "ERR bad"
    expect send("staff", "STOP acme e1 seats a 2026-10-01T00:00:00Z") == "ERR denied"
  })
}

test "a line that isn't a command closes the connection, and the lines after it aren't run" {
  with_server(() => {
    (line, goodbye) = each(("HELLO", "ERR unknown\n"), ("x".repeat(2_000), "ERR long\n"))
    _ = write_bytes("stranger", sign_in("reporter"), 1s)
    reply = write_bytes("stranger", "{line}\n{start_web}\n", 1s)
    expect reply.bytes() == goodbye
    expect reply.is_closed()
    expect send("reporter", start_web) == "OK recorded"
  })
}

test "each line of a stream gets its own reply, in order" {
  with_server(() => {
    stream = [
      (start_web, "OK recorded"),
      (start_web, "OK duplicate"),
      ("STOP acme e1 workers web 2026-10-31T23:00:00Z", "ERR conflict"),
      ("STOP acme e2 workers web noon", "ERR bad"),
      (stop_web, "OK recorded"),
      ("CLOSE 2026-10", "ERR denied"),
      (stop_web, "OK duplicate"),
      ("{stop_web}{" ".repeat(2_000)}", "ERR long"),
    ]

    reply = send("reporter", stream.map(pair => pair.0).join(each("\n", "\r\n")))
    expect reply == stream.map(pair => pair.1).join("\n")
  })
}

test "a client that sends a long backlog before it reads gets every reply" {
  with_server(() => {
    (role, line, expected) = each(
      ("reporter", start_web, "OK duplicate"),
      ("staff", "EVENT acme e1", "OK 2026-10 {start_web}"),
    )
    expect send("reporter", start_web) == "OK recorded"
    replies = send(role, List.filled(15_000, line).join("\n")).lines()
    expect replies.size == 15_000
    expect replies.all(reply => reply == expected)
  })
}

test "a reporter that takes minutes to begin reading still gets every reply" {
  with_server(() => {
    // The slow disk holds the replies back until the client has stopped listening.
    set_disk_fault(:slow(1s))
    backlog = sign_in("reporter") + "{start_web}\n" + "STOP\n".repeat(12_000)
    first = write_bytes("busy", backlog, 100ms)
    scenarios.wait(9m)
    rest = write_bytes("busy", "", 10s)
    expect rest.bytes().size > 64 << 10
    expect concat([first.bytes(), rest.bytes()]).utf8_lossy()
      == "OK reporter\nOK recorded\n" + "ERR args\n".repeat(12_000)
  })
}

test "a report that's cut off by the end of its connection isn't recorded" {
  with_server(() => {
    _ = write_bytes("cut", "{sign_in("reporter")}{stop_web}\n{start_web}", 1s)
    close("cut")
    expect send("reporter", "{stop_web}\n{start_web}0") == "OK duplicate\nOK recorded"
  })
}

test "a line that isn't finished within 30 seconds closes the connection, and isn't recorded" {
  with_server(() => {
    _ = write_bytes("slow", sign_in("reporter"), 10s)
    early = write_bytes("slow", "STOP acme e1 seats a 2026-10-01T00:00:00Z", 29s)
    expect early.bytes().is_empty() and not early.is_closed()
    late = write_bytes("slow", "", 2s)
    expect late.bytes().is_empty() and late.is_closed()
    expect send("staff", "EVENT acme e1") == "ERR missing"
  })
}
