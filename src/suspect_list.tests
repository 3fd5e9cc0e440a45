import ./calendar { EventTime }
import ./events { Action, Event, Report }
import ./helpers { october, send, state_after }

test "suspects are listed by customer, time and id, until reports and withdrawals clear them" {
  var state = state_after([
    "START bolt b1 workers job 2026-10-01T08:00:00Z 1",
    "START bolt b2 workers job 2026-10-01T08:00:00Z 1",
    "STOP bolt b3 workers job 2026-10-01T08:00:00Z",
    "START acme a1 workers web 2026-10-02T08:00:00Z 2",
    "START acme a2 workers web 2026-10-09T08:00:00Z 2",
    "RESIZE acme a3 workers web 2026-10-10T08:00:00Z 4",
    "STOP acme a4 seats web 2026-10-03T08:00:00Z",
    "START acme a5 workers db 2026-10-04T08:00:00Z 1",
    "STOP acme a6 workers db 2026-12-04T08:00:00Z",
    "START acme a7 workers new 2026-11-01T00:00:00Z 1",
  ])
  expect send(edit state, "SUSPECTS 2026-11-01T00:00:00Z").lines() == [
    "OK 5 suspects",
    "stray STOP acme a4 seats web 2026-10-03T08:00:00Z",
    "restarted START acme a2 workers web 2026-10-09T08:00:00Z 2",
    "unstopped RESIZE acme a3 workers web 2026-10-10T08:00:00Z 4",
    "unstopped START bolt b1 workers job 2026-10-01T08:00:00Z 1",
    "unstopped START bolt b2 workers job 2026-10-01T08:00:00Z 1",
  ]

  expect send(edit state, "WITHDRAW bolt b2 x") == "OK withdrawn"
  expect send(edit state, "WITHDRAW acme a3 x") == "OK withdrawn"
  expect send(edit state, "START acme a8 seats web 2026-10-02T08:00:00Z 1") == "OK recorded"
  expect send(edit state, "SUSPECTS 2026-11-01T00:00:00Z")
    == "OK 1 suspects\nunstopped START acme a2 workers web 2026-10-09T08:00:00Z 2"
}

test "suspects that came during an unfinished close are listed, with their names in byte order" {
  var state = state_after([])
  state.begin_closing(october, helpers.now)
  names = ["10", "9", "Z", "_", "a", "a-", "a/", "aa"]
  stops =
    names.flat_map(customer => names.map(id => "STOP {customer} {id} seats r 2027-01-01T00:00:00Z"))
  for line in stops.reversed() { expect send(edit state, line) == "OK recorded" }

  expect send(edit state, "SUSPECTS 2027-01-01T00:00:00Z") == "OK 0 suspects"
  expect send(edit state, "SUSPECTS 2027-01-01T00:00:01Z")
    == "OK 64 suspects\nstray {stops.join("\nstray ")}"
}

const tied = [
  "RESIZE acme e2 workers web 2026-10-01T01:00:00Z 50",
  "STOP acme e3 workers web 2026-10-01T01:00:00Z",
  "START acme e4 workers web 2026-10-01T01:00:00Z 2",
].map(line => Text(line))

test "a resize in the second of a restart sets the size, and is a suspect" {
  var state =
    state_after(["START acme e1 workers web 2026-10-01T00:00:00Z 2", tied[0], tied[1], tied[2]])
  request = "SUSPECTS 2026-11-01T00:00:00Z"
  expect send(edit state, request) == "OK 2 suspects\nunstopped {tied[0]}\nunstopped {tied[2]}"

  expect send(edit state, "STOP acme e5 workers web 2026-10-02T01:00:00Z") == "OK recorded"
  expect send(edit state, "TOTALS 2026-10").contains(" hours=1202.0000 seconds=4327200\n")
  expect send(edit state, request) == "OK 1 suspects\nambiguous {tied[0]}"
  expect send(edit state, "SUSPECTS 2026-10-01T01:00:00Z") == "OK 0 suspects"

  expect send(edit state, "WITHDRAW acme e2 order") == "OK withdrawn"
  expect send(edit state, "TOTALS 2026-10").contains(" hours=50.0000 seconds=180000\n")
  expect send(edit state, request) == "OK 0 suspects"
}

test "a resize in the second of a start and a stop is no suspect if its resource never runs" {
  var state = state_after([tied[0], tied[1], tied[2]])
  expect send(edit state, "SUSPECTS 2026-11-01T00:00:00Z") == "OK 0 suspects"
}

// The books begin in October 2026, and `helpers.now` is the start of 2027-01-06.
const earliest = calendar.parse_second("2016-10-01T00:00:00Z") else panic("that's a time")
const latest = calendar.parse_second("2027-01-07T00:00:00Z") else panic("that's a time")

type Date = at(EventTime) | near_earliest(Offset) | near_latest(Offset)
type Offset = Int where -2 <= it <= 2

fn Date.second(self) -> EventTime {
  match self {
    :at(second) => second
    :near_earliest(offset) => earliest + offset
    :near_latest(offset) => latest + offset
  }
}

test "no date outside the bounds goes unlisted, whatever else its resource did" (
  history: List<(Date, Action, Bool)>,
  cutoff: Date,
) {
  var state = state_after([])
  var standing = List<Report>()
  for number, (date, action, is_withdrawn) in history {
    event = Event { meter: :workers, resource: "web", at: date.second(), action }
    report = Report { customer: "acme", id: "e{number}", event }
    expect send(edit state, report.line()) == "OK recorded"
    if is_withdrawn {
      expect send(edit state, "WITHDRAW acme e{number} x") == "OK withdrawn"
    } else {
      standing.push(report)
    }
  }

  lines = send(edit state, "SUSPECTS {calendar.format_second(cutoff.second())}")
    .lines()[1..]
    .map(line => Text(line))
  expect lines.all(line => standing.any(report => line.ends_with(" {report.line()}")))
  for report in standing {
    own = lines.filter(line => line.ends_with(" {report.line()}"))
    if earliest <= report.event.at <= latest {
      expect not own.any(line => line.starts_with("misdated "))
    } else {
      expect own.size == 1
    }
  }
}
