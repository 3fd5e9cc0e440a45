import ./helpers { charge_lines_of, send, start_web, state_after, stop_web }

test "a customer with anything running or left to bill can't be retired" {
  lines: List<Str> = each(
    ["START acme a seats r 2026-10-01T00:00:00Z 0"],
    ["START acme a seats r 9999-12-31T23:59:59Z 0"],
    ["START acme a seats r 2026-11-01T00:00:00Z 1", "STOP acme b seats r 2026-11-01T00:00:01Z"],
    ["START acme a seats r 2026-12-01T00:00:00Z 1", "STOP acme b seats r 2026-12-02T00:00:00Z"],
    ["START acme a seats r 2030-01-01T00:00:00Z 1", "STOP acme b seats r 2030-01-02T00:00:00Z"],
    ["RESIZE acme a workers web 2026-10-31T21:00:00Z 3"],
    ["WITHDRAW acme e1 x"],
  )
  var state = state_after([start_web, stop_web, "CLOSE 2026-10"] + lines)
  totals = send(edit state, "TOTALS 2026-11")
  expect send(edit state, "RETIRE acme") == "ERR active"
  expect send(edit state, "TOTALS 2026-11") == totals
}

test "a customer can't be retired until even adjustments that cancel out are on a statement" {
  var state = state_after([
    start_web,
    stop_web,
    "CLOSE 2026-10",
    "CLOSE 2026-11",
    "WITHDRAW acme e1 wrong-month",
    "START acme e3 workers web 2026-11-30T20:00:00Z 2",
    "STOP acme e4 workers web 2026-11-30T23:00:00Z",
  ])
  expect send(edit state, "RETIRE acme") == "ERR active"
  expect send(edit state, "CLOSE 2026-12") == "OK closed"
  expect send(edit state, "RETIRE acme") == "OK retired"
}

test "usage from before the first month doesn't keep a customer in use" {
  var state = state_after([
    "START acme e1 workers web 2026-09-01T00:00:00Z 2",
    "STOP acme e2 workers web 2026-10-01T00:00:00Z",
  ])
  expect send(edit state, "RETIRE acme") == "OK retired"
}

test "neither retiring nor coming back changes a closed month" {
  var state = state_after([start_web, stop_web, "CLOSE 2026-10"])
  requests = ["STATEMENT acme 2026-10", "TOTALS 2026-10"]
  closed = requests.map(request => send(edit state, request))
  for line in ["RETIRE acme", "CLOSE 2026-11", "START acme e3 seats a 2026-11-15T00:00:00Z 4"] {
    expect send(edit state, line).starts_with("OK")
    expect requests.map(request => send(edit state, request)) == closed
    expect send(edit state, "STATEMENT acme 2026-11") == "ERR missing"
    expect charge_lines_of(edit state, "TOTALS 2026-11") == []
  }

  expect charge_lines_of(edit state, "TOTALS 2026-12")[1..]
    == ["adjustment acme 2026-11 seats peak=4 was=0 now=4", "usage acme 2026-12 seats peak=4"]
}

test "a retired customer gets the credit for a withdrawal, and can then be retired again" {
  var state = state_after([start_web, stop_web, "CLOSE 2026-10", "RETIRE acme", "CLOSE 2026-11"])
  expect send(edit state, "WITHDRAW acme e1 x") == "OK withdrawn"
  expect send(edit state, "RETIRE acme") == "ERR active"
  expect send(edit state, "CLOSE 2026-12") == "OK closed"
  expect send(edit state, "RETIRE acme") == "OK retired"

  expect charge_lines_of(edit state, "TOTALS 2026-12")[0]
    == "adjustment acme 2026-10 workers hours=-6.0000 seconds=-21600 was=21600 now=0"
  expect send(edit state, "STATEMENT acme {each("2026-11", "2027-01")}") == "ERR missing"
}

test "a customer stays retired with a resource of size 0 left running, until that grows" {
  start = "START z e1 workers w 2026-10-01T00:00:00Z 0"
  var state =
    state_after([start, "STOP z e2 workers w 2026-10-01T01:00:00Z", "RETIRE z", "WITHDRAW z e2 x"])
  expect send(edit state, "RETIRE z") == "OK duplicate"
  expect send(edit state, "TOTALS 2026-10") == "OK 0 draft"
  expect send(edit state, "SUSPECTS 2026-11-01T00:00:00Z") == "OK 1 suspects\nunstopped {start}"

  expect send(edit state, "RESIZE z e3 workers w 2026-10-31T23:00:00Z 2") == "OK recorded"
  expect send(edit state, "TOTALS 2026-10") == """
    OK 2 draft
    usage z 2026-10 workers hours=2.0000 seconds=7200
    usage z 2026-10 seats peak=0
    """
}
