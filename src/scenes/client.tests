// How a scene talks to the server, and the requests and replies that several scenes use.
import time
import server/scenarios { checkpoint, close, move_clock, write_bytes }
import ../helpers { start_web, stop_web }

pub fn set_clock(to: Str) {
  moment = time.parse(to) else panic("that isn't a time")
  move_clock(moment - Moment.from_ms(checkpoint().at))
}

// Sends lines on a new connection, and returns the reply, which is empty if there wasn't one. The
// connection signs in first, with the token that its name begins with.
pub fn send(connection: Str, lines: Str) -> Text {
  (who, _) = connection.cut(' ')
  _ = write_bytes(connection, sign_in(who), 10s)
  reply = write_bytes(connection, "{lines}\n", 10s)
  close(connection)
  reply.bytes().utf8_lossy().trim_end()
}

pub fn sign_in(who: Str) -> Text {
  role = if who == "reporter" { "reporter" } else { "staff" }
  "AUTH {role} {who}-0123456789abcdef\n"
}

// Sends new reports on one connection, and expects each to be recorded.
pub fn report_all(lines: [Text]) {
  expect send("reporter", lines.join("\n")) == List.filled(lines.size, "OK recorded").join("\n")
}

// Returns the lines of a statement that charge for workers.
pub fn worker_charges(customer: Str, month: Str) -> List<Text> {
  reply = send("staff", "STATEMENT {customer} {month}")
  reply.lines().filter(line => line.contains("{customer} 2026-10 workers")).map(line => Text(line))
}

// October's charge for `start_web` and `stop_web`.
pub const usage_until_stop = "usage acme 2026-10 workers hours=6.0000 seconds=21600"

// It leaves bolt with nothing to bill.
pub const stray_stop = "STOP bolt b1 seats a 2026-10-03T09:00:00Z"

// ## A wrong size, which staff withdraw

pub const wrong_resize = "RESIZE acme e3 workers web 2026-10-31T21:00:00Z 200"
pub const withdraw_resize = "WITHDRAW acme e3 case-17"
pub const wrong_usage = "usage acme 2026-10 workers hours=402.0000 seconds=1447200"

pub const correction =
  "adjustment acme 2026-10 workers hours=-396.0000 seconds=-1425600 was=1447200 now=21600"

pub fn report_wrong_size() { report_all([start_web, stop_web, wrong_resize]) }

pub const corrected_november = """
  OK 7 draft
  {correction}
    withdrawn {wrong_resize} by=ann reason=case-17
    removed web size=2 from=2026-10-31T20:00:00Z until=2026-10-31T21:00:00Z seconds=7200 began=e1 ended=e3
    removed web size=200 from=2026-10-31T21:00:00Z until=2026-10-31T23:00:00Z seconds=1440000 began=e3 ended=e2
    added web size=2 from=2026-10-31T20:00:00Z until=2026-10-31T23:00:00Z seconds=21600 began=e1 ended=e2
  usage acme 2026-11 workers hours=0.0000 seconds=0
  usage acme 2026-11 seats peak=0
  """
