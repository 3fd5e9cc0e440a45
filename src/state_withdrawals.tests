import ./helpers { charge_lines_of, send, state_after }

test "seats under the wrong customer are withdrawn, and reported under the right one" {
  var state = state_after([
    "START acme s1 seats a 2026-10-05T09:00:00Z 3",
    "START acme s2 seats b 2026-10-06T09:00:00Z 5",
    "CLOSE 2026-10",
    "WITHDRAW acme s2 case-19",
    "START bolt s2 seats b 2026-10-06T09:00:00Z 5",
  ])
  expect charge_lines_of(edit state, "TOTALS 2026-10")[1..] == ["usage acme 2026-10 seats peak=8"]
  expect charge_lines_of(edit state, "TOTALS 2026-11").filter(line => line.contains(" seats ")) == [
    "adjustment acme 2026-10 seats peak=-5 was=8 now=3",
    "usage acme 2026-11 seats peak=3",
    "adjustment bolt 2026-10 seats peak=5 was=0 now=5",
    "usage bolt 2026-11 seats peak=5",
  ]
}

test "an event that's withdrawn in the month that it came in appears in no statement" {
  var state = state_after([
    "CLOSE 2026-10",
    "START acme e1 workers web 2016-10-31T20:00:00Z 2",
    "WITHDRAW acme e1 wrong-year",
  ])
  month = each("2026-11", "2026-12")
  expect send(edit state, "STATEMENT acme {month}").lines() == [
    "OK 2 draft",
    "usage acme {month} workers hours=0.0000 seconds=0",
    "usage acme {month} seats peak=0",
  ]
}

test "a correction that leaves a quantity alone is on no statement, but a later credit cites it" {
  var state = state_after([
    "START acme e1 workers web 2026-10-01T00:00:00Z 1",
    "STOP acme e2 workers web 2026-10-01T01:00:00Z",
    "CLOSE 2026-10",
    "WITHDRAW acme e1 wrong",
    "WITHDRAW acme e2 wrong",
    "START acme e3 workers db 2026-10-01T00:00:00Z 1",
    "STOP acme e4 workers db 2026-10-01T01:00:00Z",
    "CLOSE 2026-11",
  ])
  expect send(edit state, "STATEMENT acme 2026-11") == """
    OK 2 closed
    usage acme 2026-11 workers hours=0.0000 seconds=0
    usage acme 2026-11 seats peak=0
    """

  expect send(edit state, "WITHDRAW acme e3 wrong") == "OK withdrawn"
  expect send(edit state, "STATEMENT acme 2026-12") == """
    OK 5 draft
    adjustment acme 2026-10 workers hours=-1.0000 seconds=-3600 was=3600 now=0
      withdrawn START acme e3 workers db 2026-10-01T00:00:00Z 1 by=ann reason=wrong
      removed db size=1 from=2026-10-01T00:00:00Z until=2026-10-01T01:00:00Z seconds=3600 began=e3 ended=e4
    usage acme 2026-12 workers hours=0.0000 seconds=0
    usage acme 2026-12 seats peak=0
    """
}

test "withdrawn lines follow the late ones, in the order that their events arrived" {
  var state = state_after([
    "RESIZE acme m workers web 2026-10-04T00:00:00Z 4",
    "RESIZE acme z workers web 2026-10-02T00:00:00Z 2",
    "RESIZE acme a workers web 2026-10-03T00:00:00Z 3",
    "START acme s workers web 2026-10-01T00:00:00Z 1",
    "STOP acme too-late workers web 2026-11-01T00:00:00Z",
    "STOP acme other-meter seats web 2026-10-05T00:00:00Z",
    "STOP acme other-resource workers db 2026-10-05T00:00:00Z",
    "CLOSE 2026-10",
    "RESIZE acme never-counted workers web 2026-10-05T00:00:00Z 5",
  ])
  for id in ["a", "m", "z", "too-late", "other-meter", "other-resource", "never-counted"] {
    expect send(edit state, "WITHDRAW acme {id} x") == "OK withdrawn"
  }

  expect send(edit state, "STOP acme zz workers web 2026-10-09T00:00:00Z") == "OK recorded"
  statement = send(edit state, "STATEMENT acme 2026-11")
  expect statement.lines().filter(line => line.starts_with("  ") and line.contains(" acme ")) == [
    "  late STOP acme zz workers web 2026-10-09T00:00:00Z",
    "  withdrawn RESIZE acme m workers web 2026-10-04T00:00:00Z 4 by=ann reason=x",
    "  withdrawn RESIZE acme z workers web 2026-10-02T00:00:00Z 2 by=ann reason=x",
    "  withdrawn RESIZE acme a workers web 2026-10-03T00:00:00Z 3 by=ann reason=x",
  ]
}
