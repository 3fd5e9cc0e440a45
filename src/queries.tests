import ./helpers { october, send, state_after }

test "a draft has only its own customer's usage, in its own month" {
  var state = state_after([
    "START acme e1 workers web 2026-09-01T00:00:00Z 1",
    "STOP acme e2 workers web 2026-11-01T02:00:00Z",
    "START acme2 e1 workers web 2026-10-01T00:00:00Z 9",
  ])
  expect send(edit state, "STATEMENT acme 2026-10").contains(" hours=744.0000 ")
  expect send(edit state, "STATEMENT acme 2026-11").contains(" hours=2.0000 ")
}

test "there's no statement for a stranger, or for a month outside the books" {
  var state = state_after(["START acme e1 workers web 2026-09-01T00:00:00Z 1"])
  expect send(edit state, "STATEMENT acm 2026-10") == "ERR missing"
  expect send(edit state, "STATEMENT acme 2026-09") == "ERR missing"
  expect send(edit state, "STATEMENT acme 2027-02") == "ERR early"
  expect send(edit state, "STATEMENT acme 2026-13") == "ERR bad"
}

test "the totals list each customer's charges, and a late customer doesn't join a closed month" {
  var state = state_after([
    "START bolt e1 seats team 2026-10-15T00:00:00Z 3",
    "START acme e1 workers web 2026-10-31T20:00:00Z 1",
  ])
  lines = [
    "usage acme 2026-10 workers hours=4.0000 seconds=14400",
    "usage acme 2026-10 seats peak=0",
    "usage bolt 2026-10 workers hours=0.0000 seconds=0",
    "usage bolt 2026-10 seats peak=3",
  ].join("\n")
  expect send(edit state, "TOTALS 2026-10") == "OK 4 draft\n{lines}"

  expect send(edit state, "CLOSE 2026-10") == "OK closed"
  expect send(edit state, "START cog e1 seats ann 2026-10-15T00:00:00Z 1") == "OK recorded"
  expect send(edit state, "TOTALS 2026-10") == "OK 4 closed\n{lines}"
  expect send(edit state, "TOTALS 2026-11").contains("\nadjustment cog 2026-10 seats peak=1 ")
  expect send(edit state, "TOTALS 2026-09") == "ERR missing"
  expect send(edit state, "TOTALS 2027-02") == "ERR early"
}

test "draft totals are refused too early, or during a close, even if there are no customers" {
  var state = state_after([])
  expect send(edit state, "TOTALS 2027-02") == "ERR early"
  state.begin_closing(october, helpers.now)
  expect send(edit state, "TOTALS 2026-11") == "ERR closing"
}

// Asks for the totals, and sends `lines` just before the snapshot with this number is taken.
fn totals_while(take state: State, month: YearMonth, number: Int, lines: [Str]) -> Text {
  var taken = 0
  run(() => {
    if taken == number {
      for line in lines { expect send(edit state, line).starts_with("OK") }
    }

    taken += 1
    helpers.snapshot_of(state)
  }, :totals(month)).trim_end()
}

const start_acme = "START acme e1 workers web 2026-10-31T20:00:00Z 1"
const start_bolt = "START bolt e1 workers web 2026-10-31T20:00:00Z 2"

test "each customer's draft totals are right for some moment, whatever changes meanwhile" {
  lines: List<Str> = each(
    ["STOP bolt e2 workers web 2026-10-31T21:00:00Z"],
    ["WITHDRAW bolt e1 x"],
    ["WITHDRAW bolt e1 x", "RETIRE bolt"],
  )
  var after = state_after([start_acme, start_bolt] + lines)
  expected = send(edit after, "TOTALS 2026-10")
  expect totals_while(state_after([start_acme, start_bolt]), october, each(0..3), lines) == expected
}

test "a close that comes during the totals spoils a draft, but not a closed month's" {
  var state = state_after([start_acme, start_bolt, "CLOSE 2026-10"])
  expect totals_while(copy state, october, 1, ["CLOSE 2026-11"])
    == send(edit state, "TOTALS 2026-10")

  month = YearMonth { year: 2026, month: each(11, 12) }
  expect totals_while(state, month, each(1, 2), ["CLOSE 2026-11"]) fails Rejection.closing
}

test "an event can be looked up, with the month that was open when it came" {
  var state =
    state_after(["CLOSE 2026-10", "RESIZE acme e1 workers web 2026-10-15T02:00:00+02:00 3"])
  expect send(edit state, "EVENT acme e1")
    == "OK 2026-11 RESIZE acme e1 workers web 2026-10-15T00:00:00Z 3"
  expect send(edit state, "EVENT bolt e1") == "ERR missing"
}

test "the status shows a close that isn't finished, during which there are no drafts" {
  var state = state_after(["START acme e1 workers web 2026-10-31T20:00:00Z 1"])
  expect send(edit state, "STATUS") == "OK first=2026-10 open=2026-10"

  state.begin_closing(october, calendar.period_of(october).until)
  expect send(edit state, "STATUS") == "OK first=2026-10 open=2026-11 closing=2026-10"
  for request in ["STATEMENT acme 2026-10", "STATEMENT acme 2026-11", "TOTALS 2026-11"] {
    expect send(edit state, request) == "ERR closing"
  }

  expect send(edit state, "CLOSE 2026-10") == "OK closed"
  expect send(edit state, "STATUS") == "OK first=2026-10 open=2026-11"
}
