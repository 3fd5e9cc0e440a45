import ./calendar { EventTime }
import ./closing
import ./events { Action, Event }
import ./helpers { october, send, start_web, state_after, stop_web }

test "a draft has only its own customer's usage, in its own month" {
  var state = state_after([
    "START acme e1 workers web 2026-09-01T00:00:00Z 1",
    "STOP acme e2 workers web 2026-11-01T02:00:00Z",
    "START acme2 e1 workers web 2026-10-01T00:00:00Z 9",
  ])
  expect send(edit state, "STATEMENT acme 2026-10").contains(" hours=744.0000 ")
  expect send(edit state, "STATEMENT acme 2026-11").contains(" hours=2.0000 ")
}

test "there's no statement for a stranger, or for a month outside the books" {
  var state = state_after(["START acme e1 workers web 2026-09-01T00:00:00Z 1"])
  expect send(edit state, "STATEMENT acm 2026-10") == "ERR missing"
  expect send(edit state, "STATEMENT acme 2026-09") == "ERR missing"
  expect send(edit state, "STATEMENT acme 2027-02") == "ERR early"
  expect send(edit state, "STATEMENT acme 2026-13") == "ERR bad"
}

// Returns a statement's charges, without their traces.
fn charges(edit state: State, request: Str) -> List<Text> {
  reply = send(edit state, request)
  reply.lines()[1..].filter(line => not line.starts_with(" ")).map(line => Text(line))
}

test "a late event leaves a closed statement alone, and is adjusted just once, in the open month" {
  var state = state_after(["START acme e1 workers web 2026-10-31T20:00:00Z 1", "CLOSE 2026-10"])
  closed = send(edit state, "STATEMENT acme 2026-10")
  expect closed.starts_with("OK 3 closed\nusage acme 2026-10 workers hours=4.0000 ")

  expect send(edit state, "STOP acme e2 workers web 2026-10-31T23:00:00Z") == "OK recorded"
  expect send(edit state, "CLOSE 2026-10") == "OK closed"
  expect send(edit state, "STATEMENT acme 2026-10") == closed

  credit = "adjustment acme 2026-10 workers hours=-1.0000 seconds=-3600 was=14400 now=10800"
  for month in ["2026-11", "2026-12"] {
    expect charges(edit state, "STATEMENT acme 2026-11")[0] == credit
    expect not send(edit state, "STATEMENT acme 2026-12").contains("adjustment")
    expect send(edit state, "CLOSE {month}") == "OK closed"
  }
}

test "a customer who is discovered late gets adjustments, and no statement in a closed month" {
  var state = state_after([
    "CLOSE 2026-10",
    "CLOSE 2026-11",
    "START bolt e1 seats team 2026-10-15T00:00:00Z 3",
  ])
  expect send(edit state, "STATEMENT bolt 2026-11") == "ERR missing"
  expect charges(edit state, "STATEMENT bolt 2026-12")[1..] == [
    "adjustment bolt 2026-10 seats peak=3 was=0 now=3",
    "adjustment bolt 2026-11 seats peak=3 was=0 now=3",
    "usage bolt 2026-12 seats peak=3",
  ]
}

test "a statement of several pages is saved just as its draft read" {
  var state = state_after(
    List
      .filled_by(900, i => "START acme {i} seats {i} 2026-10-15T00:00:00Z 1")
      .map(line => line[..])
  )
  draft = send(edit state, "STATEMENT acme 2026-10")
  expect send(edit state, "CLOSE 2026-10") == "OK closed"
  expect state.summary("acme", october)?.page_count == 3
  expect send(edit state, "STATEMENT acme 2026-10") == draft.replace("draft", "closed")
}

test "the totals list each customer's charges, and a late customer doesn't join a closed month" {
  var state = state_after([
    "START bolt e1 seats team 2026-10-15T00:00:00Z 3",
    "START acme e1 workers web 2026-10-31T20:00:00Z 1",
  ])
  lines = [
    "usage acme 2026-10 workers hours=4.0000 seconds=14400",
    "usage acme 2026-10 seats peak=0",
    "usage bolt 2026-10 workers hours=0.0000 seconds=0",
    "usage bolt 2026-10 seats peak=3",
  ].join("\n")
  expect send(edit state, "TOTALS 2026-10") == "OK 4 draft\n{lines}"

  expect send(edit state, "CLOSE 2026-10") == "OK closed"
  expect send(edit state, "START cog e1 seats ann 2026-10-15T00:00:00Z 1") == "OK recorded"
  expect send(edit state, "TOTALS 2026-10") == "OK 4 closed\n{lines}"
  expect send(edit state, "TOTALS 2026-11").contains("\nadjustment cog 2026-10 seats peak=1 ")
  expect send(edit state, "TOTALS 2026-09") == "ERR missing"
  expect send(edit state, "TOTALS 2027-02") == "ERR early"
}

test "draft totals are refused too early, or during a close, even if there are no customers" {
  var state = state_after([])
  expect send(edit state, "TOTALS 2027-02") == "ERR early"
  state.begin_closing(october, helpers.now)
  expect send(edit state, "TOTALS 2026-11") == "ERR closing"
}

// Asks for the totals, and sends `lines` just before the snapshot with this number is taken.
fn totals_while(take state: State, month: YearMonth, number: Int, lines: [Str]) -> Text {
  var taken = 0
  run(() => {
    if taken == number {
      for line in lines { expect send(edit state, line).starts_with("OK") }
    }

    taken += 1
    helpers.snapshot_of(state)
  }, :totals(month)).trim_end()
}

const start_acme = "START acme e1 workers web 2026-10-31T20:00:00Z 1"
const start_bolt = "START bolt e1 workers web 2026-10-31T20:00:00Z 2"

test "each customer's draft totals are right for some moment, whatever changes meanwhile" {
  lines: List<Str> = each(
    ["STOP bolt e2 workers web 2026-10-31T21:00:00Z"],
    ["WITHDRAW bolt e1 x"],
    ["WITHDRAW bolt e1 x", "RETIRE bolt"],
  )
  var after = state_after([start_acme, start_bolt] + lines)
  expected = send(edit after, "TOTALS 2026-10")
  expect totals_while(state_after([start_acme, start_bolt]), october, each(0..3), lines) == expected
}

test "a close that comes during the totals spoils a draft, but not a closed month's" {
  var state = state_after([start_acme, start_bolt, "CLOSE 2026-10"])
  expect totals_while(copy state, october, 1, ["CLOSE 2026-11"])
    == send(edit state, "TOTALS 2026-10")

  month = YearMonth { year: 2026, month: each(11, 12) }
  expect totals_while(state, month, each(1, 2), ["CLOSE 2026-11"]) fails Rejection.closing
}

test "an event can be looked up, with the month that was open when it came" {
  var state =
    state_after(["CLOSE 2026-10", "RESIZE acme e1 workers web 2026-10-15T02:00:00+02:00 3"])
  expect send(edit state, "EVENT acme e1")
    == "OK 2026-11 RESIZE acme e1 workers web 2026-10-15T00:00:00Z 3"
  expect send(edit state, "EVENT bolt e1") == "ERR missing"
}

test "the status shows a close that isn't finished, during which there are no drafts" {
  var state = state_after(["START acme e1 workers web 2026-10-31T20:00:00Z 1"])
  expect send(edit state, "STATUS") == "OK first=2026-10 open=2026-10"

  state.begin_closing(october, calendar.period_of(october).until)
  expect send(edit state, "STATUS") == "OK first=2026-10 open=2026-11 closing=2026-10"
  for request in ["STATEMENT acme 2026-10", "STATEMENT acme 2026-11", "TOTALS 2026-11"] {
    expect send(edit state, request) == "ERR closing"
  }

  expect send(edit state, "CLOSE 2026-10") == "OK closed"
  expect send(edit state, "STATUS") == "OK first=2026-10 open=2026-11"
}

test "a close that's resumed partway counts just the events from before it began" {
  var state = state_after([
    "START acme e1 workers web 2026-10-31T20:00:00Z 1",
    "START bolt e1 workers web 2026-10-31T20:00:00Z 2",
  ])
  requests = ["STATEMENT acme 2026-10", "STATEMENT bolt 2026-10", "TOTALS 2026-10"]
  drafts = requests.map(request => send(edit state, request))

  state.begin_closing(october, calendar.period_of(october).until)
  parts = ["acme", "bolt"].flat_map(customer => {
    closing.parts_to_save(state, customer, october).map(part => (Name(customer), part))
  })

  state.save_parts(october, parts[..each(0..=parts.size)])

  for customer in ["acme", "bolt", "cog"] {
    expect send(edit state, "STOP {customer} e2 workers web 2026-10-31T21:00:00Z") == "OK recorded"
  }

  expect send(edit state, "CLOSE 2026-10") == "OK closed"
  for index, request in requests {
    expect send(edit state, request) == drafts[index].replace("draft", "closed")
  }

  expect send(edit state, "TOTALS 2026-11").count("adjustment") == 2
}

test "seats under the wrong customer are withdrawn, and reported under the right one" {
  var state = state_after([
    "START acme s1 seats a 2026-10-05T09:00:00Z 3",
    "START acme s2 seats b 2026-10-06T09:00:00Z 5",
    "CLOSE 2026-10",
    "WITHDRAW acme s2 case-19",
    "START bolt s2 seats b 2026-10-06T09:00:00Z 5",
  ])
  expect charges(edit state, "TOTALS 2026-10")[1..] == ["usage acme 2026-10 seats peak=8"]
  expect charges(edit state, "TOTALS 2026-11").filter(line => line.contains(" seats ")) == [
    "adjustment acme 2026-10 seats peak=-5 was=8 now=3",
    "usage acme 2026-11 seats peak=3",
    "adjustment bolt 2026-10 seats peak=5 was=0 now=5",
    "usage bolt 2026-11 seats peak=5",
  ]
}

test "an event that's withdrawn in the month that it came in appears in no statement" {
  var state = state_after([
    "CLOSE 2026-10",
    "START acme e1 workers web 2016-10-31T20:00:00Z 2",
    "WITHDRAW acme e1 wrong-year",
  ])
  month = each("2026-11", "2026-12")
  expect send(edit state, "STATEMENT acme {month}").lines() == [
    "OK 2 draft",
    "usage acme {month} workers hours=0.0000 seconds=0",
    "usage acme {month} seats peak=0",
  ]
}

test "a correction that leaves a quantity alone is on no statement, but a later credit cites it" {
  var state = state_after([
    "START acme e1 workers web 2026-10-01T00:00:00Z 1",
    "STOP acme e2 workers web 2026-10-01T01:00:00Z",
    "CLOSE 2026-10",
    "WITHDRAW acme e1 wrong",
    "WITHDRAW acme e2 wrong",
    "START acme e3 workers db 2026-10-01T00:00:00Z 1",
    "STOP acme e4 workers db 2026-10-01T01:00:00Z",
    "CLOSE 2026-11",
  ])
  expect send(edit state, "STATEMENT acme 2026-11") == """
    OK 2 closed
    usage acme 2026-11 workers hours=0.0000 seconds=0
    usage acme 2026-11 seats peak=0
    """

  expect send(edit state, "WITHDRAW acme e3 wrong") == "OK withdrawn"
  expect send(edit state, "STATEMENT acme 2026-12") == """
    OK 5 draft
    adjustment acme 2026-10 workers hours=-1.0000 seconds=-3600 was=3600 now=0
      withdrawn START acme e3 workers db 2026-10-01T00:00:00Z 1 by=ann reason=wrong
      removed db size=1 from=2026-10-01T00:00:00Z until=2026-10-01T01:00:00Z seconds=3600 began=e3 ended=e4
    usage acme 2026-12 workers hours=0.0000 seconds=0
    usage acme 2026-12 seats peak=0
    """
}

test "withdrawn lines follow the late ones, in the order that their events arrived" {
  var state = state_after([
    "RESIZE acme m workers web 2026-10-04T00:00:00Z 4",
    "RESIZE acme z workers web 2026-10-02T00:00:00Z 2",
    "RESIZE acme a workers web 2026-10-03T00:00:00Z 3",
    "START acme s workers web 2026-10-01T00:00:00Z 1",
    "STOP acme too-late workers web 2026-11-01T00:00:00Z",
    "STOP acme other-meter seats web 2026-10-05T00:00:00Z",
    "STOP acme other-resource workers db 2026-10-05T00:00:00Z",
    "CLOSE 2026-10",
    "RESIZE acme never-counted workers web 2026-10-05T00:00:00Z 5",
  ])
  for id in ["a", "m", "z", "too-late", "other-meter", "other-resource", "never-counted"] {
    expect send(edit state, "WITHDRAW acme {id} x") == "OK withdrawn"
  }

  expect send(edit state, "STOP acme zz workers web 2026-10-09T00:00:00Z") == "OK recorded"
  statement = send(edit state, "STATEMENT acme 2026-11")
  expect statement.lines().filter(line => line.starts_with("  ") and line.contains(" acme ")) == [
    "  late STOP acme zz workers web 2026-10-09T00:00:00Z",
    "  withdrawn RESIZE acme m workers web 2026-10-04T00:00:00Z 4 by=ann reason=x",
    "  withdrawn RESIZE acme z workers web 2026-10-02T00:00:00Z 2 by=ann reason=x",
    "  withdrawn RESIZE acme a workers web 2026-10-03T00:00:00Z 3 by=ann reason=x",
  ]
}

test "suspects are listed by customer, time and id, until reports and withdrawals clear them" {
  var state = state_after([
    "START bolt b1 workers job 2026-10-01T08:00:00Z 1",
    "START bolt b2 workers job 2026-10-01T08:00:00Z 1",
    "STOP bolt b3 workers job 2026-10-01T08:00:00Z",
    "START acme a1 workers web 2026-10-02T08:00:00Z 2",
    "START acme a2 workers web 2026-10-09T08:00:00Z 2",
    "RESIZE acme a3 workers web 2026-10-10T08:00:00Z 4",
    "STOP acme a4 seats web 2026-10-03T08:00:00Z",
    "START acme a5 workers db 2026-10-04T08:00:00Z 1",
    "STOP acme a6 workers db 2026-12-04T08:00:00Z",
    "START acme a7 workers new 2026-11-01T00:00:00Z 1",
  ])
  expect send(edit state, "SUSPECTS 2026-11-01T00:00:00Z").lines() == [
    "OK 5 suspects",
    "stray STOP acme a4 seats web 2026-10-03T08:00:00Z",
    "restarted START acme a2 workers web 2026-10-09T08:00:00Z 2",
    "unstopped RESIZE acme a3 workers web 2026-10-10T08:00:00Z 4",
    "unstopped START bolt b1 workers job 2026-10-01T08:00:00Z 1",
    "unstopped START bolt b2 workers job 2026-10-01T08:00:00Z 1",
  ]

  expect send(edit state, "WITHDRAW bolt b2 x") == "OK withdrawn"
  expect send(edit state, "WITHDRAW acme a3 x") == "OK withdrawn"
  expect send(edit state, "START acme a8 seats web 2026-10-02T08:00:00Z 1") == "OK recorded"
  expect send(edit state, "SUSPECTS 2026-11-01T00:00:00Z")
    == "OK 1 suspects\nunstopped START acme a2 workers web 2026-10-09T08:00:00Z 2"
}

test "suspects that came during an unfinished close are listed, with their names in byte order" {
  var state = state_after([])
  state.begin_closing(october, helpers.now)
  names = ["10", "9", "Z", "_", "a", "a-", "a/", "aa"]
  stops =
    names.flat_map(customer => names.map(id => "STOP {customer} {id} seats r 2027-01-01T00:00:00Z"))
  for line in stops.reversed() { expect send(edit state, line) == "OK recorded" }

  expect send(edit state, "SUSPECTS 2027-01-01T00:00:00Z") == "OK 0 suspects"
  expect send(edit state, "SUSPECTS 2027-01-01T00:00:01Z")
    == "OK 64 suspects\nstray {stops.join("\nstray ")}"
}

const tied = [
  "RESIZE acme e2 workers web 2026-10-01T01:00:00Z 50",
  "STOP acme e3 workers web 2026-10-01T01:00:00Z",
  "START acme e4 workers web 2026-10-01T01:00:00Z 2",
].map(line => Text(line))

test "a resize in the second of a restart sets the size, and is a suspect" {
  var state =
    state_after(["START acme e1 workers web 2026-10-01T00:00:00Z 2", tied[0], tied[1], tied[2]])
  request = "SUSPECTS 2026-11-01T00:00:00Z"
  expect send(edit state, request) == "OK 2 suspects\nunstopped {tied[0]}\nunstopped {tied[2]}"

  expect send(edit state, "STOP acme e5 workers web 2026-10-02T01:00:00Z") == "OK recorded"
  expect send(edit state, "TOTALS 2026-10").contains(" hours=1202.0000 seconds=4327200\n")
  expect send(edit state, request) == "OK 1 suspects\nambiguous {tied[0]}"
  expect send(edit state, "SUSPECTS 2026-10-01T01:00:00Z") == "OK 0 suspects"

  expect send(edit state, "WITHDRAW acme e2 order") == "OK withdrawn"
  expect send(edit state, "TOTALS 2026-10").contains(" hours=50.0000 seconds=180000\n")
  expect send(edit state, request) == "OK 0 suspects"
}

test "such a resize is no suspect if its resource never runs" {
  var state = state_after([tied[0], tied[1], tied[2]])
  expect send(edit state, "SUSPECTS 2026-11-01T00:00:00Z") == "OK 0 suspects"
}

// The books begin in October 2026, and `helpers.now` is the start of 2027-01-06.
const earliest = calendar.parse_second("2016-10-01T00:00:00Z") else panic("that's a time")
const latest = calendar.parse_second("2027-01-07T00:00:00Z") else panic("that's a time")

type Date = at(EventTime) | near_earliest(Offset) | near_latest(Offset)
type Offset = Int where -2 <= it <= 2

fn Date.second(self) -> EventTime {
  match self {
    :at(second) => second
    :near_earliest(offset) => earliest + offset
    :near_latest(offset) => latest + offset
  }
}

test "no date outside the bounds goes unlisted, whatever else its resource did" (
  history: List<(Date, Action, Bool)>,
  cutoff: Date,
) {
  var state = state_after([])
  var standing = List<Report>()
  for number, (date, action, is_withdrawn) in history {
    event = Event { meter: :workers, resource: "web", at: date.second(), action }
    report = Report { customer: "acme", id: "e{number}", event }
    expect send(edit state, report.line()) == "OK recorded"
    if is_withdrawn {
      expect send(edit state, "WITHDRAW acme e{number} x") == "OK withdrawn"
    } else {
      standing.push(report)
    }
  }

  lines = send(edit state, "SUSPECTS {calendar.format_second(cutoff.second())}")
    .lines()[1..]
    .map(line => Text(line))
  expect lines.all(line => standing.any(report => line.ends_with(" {report.line()}")))
  for report in standing {
    own = lines.filter(line => line.ends_with(" {report.line()}"))
    if earliest <= report.event.at <= latest {
      expect not own.any(line => line.starts_with("misdated "))
    } else {
      expect own.size == 1
    }
  }
}

// ## Retirement

test "a customer with anything running or left to bill can't be retired" {
  lines: List<Str> = each(
    ["START acme a seats r 2026-10-01T00:00:00Z 0"],
    ["START acme a seats r 9999-12-31T23:59:59Z 0"],
    ["START acme a seats r 2026-11-01T00:00:00Z 1", "STOP acme b seats r 2026-11-01T00:00:01Z"],
    ["START acme a seats r 2026-12-01T00:00:00Z 1", "STOP acme b seats r 2026-12-02T00:00:00Z"],
    ["START acme a seats r 2030-01-01T00:00:00Z 1", "STOP acme b seats r 2030-01-02T00:00:00Z"],
    ["RESIZE acme a workers web 2026-10-31T21:00:00Z 3"],
    ["WITHDRAW acme e1 x"],
  )
  var state = state_after([start_web, stop_web, "CLOSE 2026-10"] + lines)
  totals = send(edit state, "TOTALS 2026-11")
  expect send(edit state, "RETIRE acme") == "ERR active"
  expect send(edit state, "TOTALS 2026-11") == totals
}

test "adjustments that cancel out still have to reach a statement first" {
  var state = state_after([
    start_web,
    stop_web,
    "CLOSE 2026-10",
    "CLOSE 2026-11",
    "WITHDRAW acme e1 wrong-month",
    "START acme e3 workers web 2026-11-30T20:00:00Z 2",
    "STOP acme e4 workers web 2026-11-30T23:00:00Z",
  ])
  expect send(edit state, "RETIRE acme") == "ERR active"
  expect send(edit state, "CLOSE 2026-12") == "OK closed"
  expect send(edit state, "RETIRE acme") == "OK retired"
}

test "usage from before the first month doesn't keep a customer in use" {
  var state = state_after([
    "START acme e1 workers web 2026-09-01T00:00:00Z 2",
    "STOP acme e2 workers web 2026-10-01T00:00:00Z",
  ])
  expect send(edit state, "RETIRE acme") == "OK retired"
}

test "neither retiring nor coming back changes a closed month" {
  var state = state_after([start_web, stop_web, "CLOSE 2026-10"])
  requests = ["STATEMENT acme 2026-10", "TOTALS 2026-10"]
  closed = requests.map(request => send(edit state, request))
  for line in ["RETIRE acme", "CLOSE 2026-11", "START acme e3 seats a 2026-11-15T00:00:00Z 4"] {
    expect send(edit state, line).starts_with("OK")
    expect requests.map(request => send(edit state, request)) == closed
    expect send(edit state, "STATEMENT acme 2026-11") == "ERR missing"
    expect charges(edit state, "TOTALS 2026-11") == []
  }

  expect charges(edit state, "TOTALS 2026-12")[1..]
    == ["adjustment acme 2026-11 seats peak=4 was=0 now=4", "usage acme 2026-12 seats peak=4"]
}

test "a retired customer gets the credit for a withdrawal, and can then be retired again" {
  var state = state_after([start_web, stop_web, "CLOSE 2026-10", "RETIRE acme", "CLOSE 2026-11"])
  expect send(edit state, "WITHDRAW acme e1 x") == "OK withdrawn"
  expect send(edit state, "RETIRE acme") == "ERR active"
  expect send(edit state, "CLOSE 2026-12") == "OK closed"
  expect send(edit state, "RETIRE acme") == "OK retired"

  expect charges(edit state, "TOTALS 2026-12")[0]
    == "adjustment acme 2026-10 workers hours=-6.0000 seconds=-21600 was=21600 now=0"
  expect send(edit state, "STATEMENT acme {each("2026-11", "2027-01")}") == "ERR missing"
}

test "a customer stays retired with a resource of size 0 left running, until that grows" {
  start = "START z e1 workers w 2026-10-01T00:00:00Z 0"
  var state =
    state_after([start, "STOP z e2 workers w 2026-10-01T01:00:00Z", "RETIRE z", "WITHDRAW z e2 x"])
  expect send(edit state, "RETIRE z") == "OK duplicate"
  expect send(edit state, "TOTALS 2026-10") == "OK 0 draft"
  expect send(edit state, "SUSPECTS 2026-11-01T00:00:00Z") == "OK 1 suspects\nunstopped {start}"

  expect send(edit state, "RESIZE z e3 workers w 2026-10-31T23:00:00Z 2") == "OK recorded"
  expect send(edit state, "TOTALS 2026-10") == """
    OK 2 draft
    usage z 2026-10 workers hours=2.0000 seconds=7200
    usage z 2026-10 seats peak=0
    """
}
