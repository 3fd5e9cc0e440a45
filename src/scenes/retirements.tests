// Retiring a customer, through repeats, races and failures.
import tasks
import server/scenarios { power_loss, set_disk_fault, start, write_bytes }
import ../helpers { start_web, stop_web }
import ../main { with_server }
import ./client {
  corrected_november, report_all, report_wrong_size, send, set_clock, sign_in, stray_stop,
  usage_until_stop, withdraw_resize, worker_charges,
}

with scenarios

const mistyped = "START acmee e1 workers web 2026-10-31T20:00:00Z 2"
const acme_in_october = "{usage_until_stop}\nusage acme 2026-10 seats peak=0"

const acme_in_november =
  "usage acme 2026-11 workers hours=0.0000 seconds=0\nusage acme 2026-11 seats peak=0"

fn retire_mistyped_name() {
  report_all([start_web, stop_web, mistyped])
  expect send("staff", "RETIRE acmee") == "ERR active"
  expect send("staff", "WITHDRAW acmee e1 typo") == "OK withdrawn"
  expect send("staff", "RETIRE acmee") == "OK retired"
  expect send("staff", "STATEMENT acmee 2026-10") == "ERR missing"
  expect send("staff", "TOTALS 2026-10") == "OK 2 draft\n{acme_in_october}"
}

test "a mistyped name is retired, and stays so through a crash, repeats, refusals and a close" {
  with_server(() => {
    retire_mistyped_name()
    scenarios.kill()
    start([])
    for (who, line, reply) in [
      ("staff", "RETIRE acmee", "OK duplicate"),
      ("staff", "RETIRE nobody", "ERR missing"),
      ("staff", "RETIRE", "ERR args"),
      ("staff", "RETIRE a=b", "ERR bad"),
      ("reporter", "RETIRE acmee", "ERR denied"),
      ("reporter", mistyped, "OK duplicate"),
      ("reporter", "START acmee e1 workers web 2026-10-31T20:00:00Z 3", "ERR conflict"),
    ] {
      expect send(who, line) == reply
    }

    expect send("staff", "TOTALS 2026-10") == "OK 2 draft\n{acme_in_october}"
    expect send("staff", "EVENT acmee e1")
      == "OK 2026-10 {mistyped} withdrawn=2026-10 by=ann reason=typo"
    expect send("staff", "CLOSE 2026-10") == "OK closed"
    expect send("staff", "TOTALS 2026-10") == "OK 2 closed\n{acme_in_october}"
  })
}

test "a retired customer's stray stop is still a suspect, and its start brings them back" {
  with_server(() => {
    retire_mistyped_name()
    expect send("staff", "CLOSE 2026-10") == "OK closed"

    stray = "STOP bolt b1 seats a 2026-11-03T09:00:00Z"
    expect send("reporter", stray) == "OK recorded"
    expect send("staff", "RETIRE bolt") == "OK retired"
    expect send("staff", "TOTALS 2026-11") == "OK 2 draft\n{acme_in_november}"
    expect send("staff", "SUSPECTS 2026-12-01T00:00:00Z") == "OK 1 suspects\nstray {stray}"

    expect send("reporter", "START bolt b2 seats a 2026-11-02T09:00:00Z 5") == "OK recorded"
    expect send("staff", "TOTALS 2026-11") == """
      OK 4 draft
      {acme_in_november}
      usage bolt 2026-11 workers hours=0.0000 seconds=0
      usage bolt 2026-11 seats peak=5
      """

    expect send("staff", "WITHDRAW bolt b2 test") == "OK withdrawn"
    expect send("staff", "RETIRE bolt") == "OK retired"
    expect send("staff", "TOTALS 2026-11") == "OK 2 draft\n{acme_in_november}"
  })
}

test "a resource of size 0 keeps its customer in use until it stops by the server's clock" {
  with_server(() => {
    report_all([
      "START acme e1 seats a 2027-01-01T00:00:00Z 0",
      "STOP acme e2 seats a 2027-01-07T00:00:00Z",
    ])
    expect send("staff", "RETIRE acme") == "ERR active"
    set_clock("2027-01-07T00:00:00Z")
    expect send("staff", "RETIRE acme") == "OK retired"
  })
}

test "whatever fails, an acknowledged retirement is kept" {
  with_server(() => {
    expect send("reporter", stray_stop) == "OK recorded"
    reply = simulate(() => send("staff", "RETIRE bolt"))
    again = send("staff", "RETIRE bolt")
    expect again == "OK duplicate" or (again == "OK retired" and reply != "OK retired")

    power_loss()
    start([])
    expect send("staff", "TOTALS 2026-10") == "OK 0 draft"
  })
}

test "neither a retirement nor its repeat is acknowledged until it's on the disk" {
  with_server(() => {
    expect send("reporter", stray_stop) == "OK recorded"
    set_disk_fault(:slow(2s))
    expect write_bytes("first", "{sign_in("staff")}RETIRE bolt\n", 100ms).bytes() == "OK staff\n"
    expect send("bob", "RETIRE bolt") == "OK duplicate"

    power_loss()
    set_disk_fault(:ok)
    start([])
    expect send("staff", "TOTALS 2026-10") == "OK 0 draft"
  })
}

test "a report that races a retirement and a close is billed" {
  with_server(() => {
    expect send("reporter", stop_web) == "OK recorded"
    requests = [("staff 1", "RETIRE acme"), ("reporter", start_web), ("staff 2", "CLOSE 2026-10")]
    replies = simulate(only: [], () => tasks.map(requests, ((name, line)) => send(name, line)))
    expect replies[0] is "OK retired" | "ERR active"
    expect replies[1..] == ["OK recorded", "OK closed"]

    charges = worker_charges("acme", "2026-10") + worker_charges("acme", "2026-11")
    nothing = "usage acme 2026-10 workers hours=0.0000 seconds=0"
    late = "adjustment acme 2026-10 workers hours=6.0000 seconds=21600 was=0 now=21600"
    if send("staff", "EVENT acme e1") == "OK 2026-10 {start_web}" {
      expect charges == [usage_until_stop]
    } else {
      expect charges == [nothing, late] or (charges == [late] and replies[0] == "OK retired")
    }
  })
}

test "a withdrawal that races two retirements is credited" {
  with_server(() => {
    report_wrong_size()
    expect send("staff", "CLOSE 2026-10") == "OK closed"
    requests = [("bob 1", "RETIRE acme"), ("staff", withdraw_resize), ("bob 2", "RETIRE acme")]
    replies = simulate(only: [], () => tasks.map(requests, ((name, line)) => send(name, line)))
    expect replies[1] == "OK withdrawn"
    expect [replies[0], replies[2]].sorted().join(", ") is "ERR active, ERR active"
      | "ERR active, OK retired" | "OK duplicate, OK retired"

    power_loss()
    start([])
    expect send("staff", "STATEMENT acme 2026-11") == corrected_november
  })
}

// Races a retirement of bolt, who has nothing to bill, with a report. Returns the two replies.
fn retire_during(line: Str) -> List<Text> {
  expect send("reporter", stray_stop) == "OK recorded"
  requests: List<(Text, Text)> = [("staff", "RETIRE bolt"), ("reporter", line)]
  simulate(only: [], () => tasks.map(requests, ((name, request)) => send(name, request)))
}

test "a customer's own new report may get a retirement that it races refused, with nothing changed" {
  with_server(() => {
    replies = retire_during(stray_stop.replace("b1", "b2"))
    expect replies[1] == "OK recorded"
    if replies[0] != "OK retired" {
      expect replies[0] == "ERR active"
      expect send("staff", "RETIRE bolt") == "OK retired"
    }
  })
}

test "a duplicate, a conflict or another customer's report never gets a retirement refused" {
  with_server(() => {
    (line, reply) = each(
      (stray_stop.replace("bolt", "bolt2"), "OK recorded"),
      (Text(stray_stop), "OK duplicate"),
      (stray_stop.replace("seats", "workers"), "ERR conflict"),
    )
    expect retire_during(line) == ["OK retired", reply]
  })
}
