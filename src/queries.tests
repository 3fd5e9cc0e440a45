import ./protocol

const october = YearMonth { year: 2026, month: 10 }

// Handles a request as talk.stet does, but without a disk, on the sixth of January 2027.
fn send(edit state: State, line: Str) -> Text {
  now = calendar.parse_second("2027-01-06T00:00:00Z") else panic("that's a time")
  reply = match protocol.parse(line) {
    :report(report) => "OK {state.record(report).name}"
    :query(query) => run(state, query, now)
  } catch e {
    return "ERR {e.name}"
  }

  reply.trim_end()
}

fn state_after(lines: [Str]) -> State {
  var state = State.new()
  _ = state.begin(october)
  for line in lines { expect send(edit state, line).starts_with("OK") }

  state
}

test "a draft has only its own customer's usage, in its own month" {
  var state = state_after([
    "START acme e1 workers web 2026-09-01T00:00:00Z 1",
    "STOP acme e2 workers web 2026-11-01T02:00:00Z",
    "START acme2 e1 workers web 2026-10-01T00:00:00Z 9",
  ])
  expect send(edit state, "STATEMENT acme 2026-10").contains(" hours=744.0000 ")
  expect send(edit state, "STATEMENT acme 2026-11").contains(" hours=2.0000 ")
}

test "there's no statement for a stranger, or for a month outside the books" {
  var state = state_after(["START acme e1 workers web 2026-09-01T00:00:00Z 1"])
  expect send(edit state, "STATEMENT acm 2026-10") == "ERR missing"
  expect send(edit state, "STATEMENT acme 2026-09") == "ERR missing"
  expect send(edit state, "STATEMENT acme 2027-02") == "ERR early"
  expect send(edit state, "STATEMENT acme 2026-13") == "ERR bad"
}
