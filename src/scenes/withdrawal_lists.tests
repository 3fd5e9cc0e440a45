// Withdrawals that are sent together, and so saved together.
import tasks
import server/scenarios { power_loss, start, write_bytes }
import ../helpers { start_web, stop_web }
import ../main { with_server }
import ./client {
  report_all, report_wrong_size, send, sign_in, stray_stop, worker_charges, wrong_resize,
}

with scenarios

test "a list of withdrawals is answered as if they came one at a time" {
  with_server(() => {
    for name in ["away", "back"] {
      report_all([
        "START {name} e1 workers w 2026-10-01T00:00:00Z 1",
        "STOP {name} e2 workers w 2026-10-01T00:00:00Z",
      ])
      expect send("staff", "RETIRE {name}") == "OK retired"
    }

    list = [
      ("WITHDRAW away e1 typo", "OK withdrawn"),
      ("WITHDRAW away e1 typo", "OK duplicate"),
      ("WITHDRAW away e9 typo", "ERR missing"),
      ("WITHDRAW away e2 typo", "OK withdrawn"),
      ("WITHDRAW back e2 typo", "OK withdrawn"),
      ("WITHDRAW back e1 typo", "OK withdrawn"),
    ]
    expect send("staff", list.map(pair => pair.0).join("\n")) == list.map(pair => pair.1).join("\n")
    expect send("staff", "TOTALS 2026-10") == """
      OK 2 draft
      usage back 2026-10 workers hours=0.0000 seconds=0
      usage back 2026-10 seats peak=0
      """
  })
}

type Few = Int where 0 <= it <= 7
data Slip { is_bolt: Bool, event: Few }

// Some of these can go with nothing to bill, and some only if others go too.
const settled: List<(Text, Text)> = [
  ("START", "workers w 2026-11-01T00:00:00Z 1"),
  ("STOP", "workers w 2026-11-01T00:00:00Z"),
  ("STOP", "workers w 2026-11-01T00:00:00Z"),
  ("START", "seats a 2026-10-01T00:00:00Z 2"),
  ("STOP", "seats a 2026-10-02T00:00:00Z"),
  ("START", "seats b 2026-10-02T00:00:00Z 2"),
  ("STOP", "seats b 2026-10-03T00:00:00Z"),
]

test "any list for retired customers has the replies and effects of its withdrawals sent singly" (
  slips: List<Slip>,
) {
  with_server(() => {
    names = ["list-acme", "list-bolt", "each-acme", "each-bolt"]
    for name in names {
      lines = List.filled_by(settled.size, n => "{settled[n].0} {name} e{n} {settled[n].1}")
      report_all(lines)
    }

    expect send("staff", "CLOSE 2026-10") == "OK closed"
    for name in names { expect send("staff", "RETIRE {name}") == "OK retired" }

    lines = slips.map(
      slip => "WITHDRAW list-{if slip.is_bolt { "bolt" } else { "acme" }} e{slip.event} x\n"
    )
    one_by_one =
      lines.map(line => send("staff", line.replace("list-", "each-") + "STATUS").lines()[0] + "\n")
    expect send("staff", lines.join("") + "STATUS")
      == one_by_one.join("") + "OK first=2026-10 open=2026-11"
    for name in ["acme", "bolt"] {
      expect send("staff", "STATEMENT list-{name} 2026-11").replace("list-", "each-")
        == send("staff", "STATEMENT each-{name} 2026-11")
    }
  })
}

test "withdrawals are answered without waiting for the rest of a line, and later lines are too" {
  with_server(() => {
    report_wrong_size()
    _ = write_bytes("list", sign_in("staff"), 10s)
    list = "WITHDRAW acme e1 x\nWITHDRAW acme e2 x\nWITHDRAW acme e"
    expect write_bytes("list", list, 1s).bytes() == "OK withdrawn\nOK withdrawn\n"

    scenarios.wait(20s)
    rest = "3 x\nWITHDRAW acme e3 x\nWITHDRAW acme e1\nWITHDRAW acme e4 x\nEVENT acme e3\n"
    expect write_bytes("list", rest, 1s).bytes().utf8_lossy().lines() == [
      "OK withdrawn",
      "OK duplicate",
      "ERR args",
      "ERR missing",
      "OK 2026-10 {wrong_resize} withdrawn=2026-10 by=ann reason=x",
    ]
  })
}

// Either stop can go with nothing to bill, but not both.
fn retire_with_two_stops() {
  report_all([start_web, stop_web, stop_web.replace("e2", "e3"), stray_stop])
  expect send("staff", "CLOSE 2026-10\nRETIRE acme\nRETIRE bolt")
    == "OK closed\nOK retired\nOK retired"
}

const lost_stop = "adjustment acme 2026-10 workers hours=2.0000 seconds=7200 was=21600 now=28800"

test "two lists of withdrawals that race don't lose a charge that only both together leave" {
  with_server(() => {
    retire_with_two_stops()
    replies = simulate(only: [], () => tasks.map(["e2", "e3"], id => {
      send("staff {id}", "WITHDRAW bolt b1 x\nWITHDRAW acme {id} x")
    }))

    expect replies.sorted() == ["OK duplicate\nOK withdrawn", "OK withdrawn\nOK withdrawn"]
    expect worker_charges("acme", "2026-11") == [lost_stop]
    expect send("staff", "RETIRE bolt") == "OK duplicate"
  })
}

test "whatever fails, a list of withdrawals that's sent again leaves its charge" {
  with_server(() => {
    retire_with_two_stops()
    list = "WITHDRAW acme e2 x\nWITHDRAW acme e3 x"
    reply = simulate(() => send("staff", list))
    again = send("staff", list)
    expect again.count("OK duplicate") >= reply.count("OK withdrawn")

    power_loss()
    start([])
    expect worker_charges("acme", "2026-11") == [lost_stop]
  })
}

test "withdrawals that are too many for one change still bring back just the right customer" {
  set_time_limit(120s)
  with_server(() => {
    at = "2026-10-01T00:00:00Z"
    for (name, last_ids) in [("away", ["a", "b"]), ("back", ["b", "a"])] {
      report_all(List.filled_by(9_999, n => "STOP {name} e{n} workers job{n} {at}"))
      report_all(["START {name} a workers w {at} 1", "STOP {name} b workers w {at}"])
      expect send("staff", "RETIRE {name}") == "OK retired"

      var list = List.filled_by(9_999, n => "WITHDRAW {name} e{n} x")
      for id in last_ids { list.push("WITHDRAW {name} {id} x") }
      expect send("staff", list.join("\n")) == List.filled(10_001, "OK withdrawn").join("\n")
    }

    expect send("staff", "TOTALS 2026-10") == """
      OK 2 draft
      usage back 2026-10 workers hours=0.0000 seconds=0
      usage back 2026-10 seats peak=0
      """
  })
}

test "a blank line among withdrawals closes the connection, once those before it are saved" {
  with_server(() => {
    stops = ["e1", "e2", "e3"].map(id => "STOP acme {id} seats a 2026-10-01T00:00:00Z")
    report_all(stops)
    _ = write_bytes("list", sign_in("staff"), 10s)
    reply =
      write_bytes("list", "WITHDRAW acme e1 x\nWITHDRAW acme e2 x\n\nWITHDRAW acme e3 x\n", 10s)
    expect reply.bytes() == "OK withdrawn\nOK withdrawn\nERR unknown\n"
    expect reply.is_closed()
    expect send("staff", "EVENT acme e2")
      == "OK 2026-10 {stops[1]} withdrawn=2026-10 by=ann reason=x"
    expect send("staff", "EVENT acme e3") == "OK 2026-10 {stops[2]}"
  })
}
