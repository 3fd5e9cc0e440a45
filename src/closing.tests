import ./helpers { charge_lines_of, october, send, state_after }

test "a late event leaves a closed statement alone, and is adjusted just once, in the open month" {
  var state = state_after(["START acme e1 workers web 2026-10-31T20:00:00Z 1", "CLOSE 2026-10"])
  closed = send(edit state, "STATEMENT acme 2026-10")
  expect closed.starts_with("OK 3 closed\nusage acme 2026-10 workers hours=4.0000 ")

  expect send(edit state, "STOP acme e2 workers web 2026-10-31T23:00:00Z") == "OK recorded"
  expect send(edit state, "CLOSE 2026-10") == "OK closed"
  expect send(edit state, "STATEMENT acme 2026-10") == closed

  credit = "adjustment acme 2026-10 workers hours=-1.0000 seconds=-3600 was=14400 now=10800"
  for month in ["2026-11", "2026-12"] {
    expect charge_lines_of(edit state, "STATEMENT acme 2026-11")[0] == credit
    expect not send(edit state, "STATEMENT acme 2026-12").contains("adjustment")
    expect send(edit state, "CLOSE {month}") == "OK closed"
  }
}

test "a customer who is discovered late gets adjustments, and no statement in a closed month" {
  var state = state_after([
    "CLOSE 2026-10",
    "CLOSE 2026-11",
    "START bolt e1 seats team 2026-10-15T00:00:00Z 3",
  ])
  expect send(edit state, "STATEMENT bolt 2026-11") == "ERR missing"
  expect charge_lines_of(edit state, "STATEMENT bolt 2026-12")[1..] == [
    "adjustment bolt 2026-10 seats peak=3 was=0 now=3",
    "adjustment bolt 2026-11 seats peak=3 was=0 now=3",
    "usage bolt 2026-12 seats peak=3",
  ]
}

test "a statement of several pages is saved just as its draft read" {
  var state = state_after(
    List
      .filled_by(900, i => "START acme {i} seats {i} 2026-10-15T00:00:00Z 1")
      .map(line => line[..])
  )
  draft = send(edit state, "STATEMENT acme 2026-10")
  expect send(edit state, "CLOSE 2026-10") == "OK closed"
  expect state.summary("acme", october)?.page_count == 3
  expect send(edit state, "STATEMENT acme 2026-10") == draft.replace("draft", "closed")
}

test "a close that's resumed partway counts just the events from before it began" {
  var state = state_after([
    "START acme e1 workers web 2026-10-31T20:00:00Z 1",
    "START bolt e1 workers web 2026-10-31T20:00:00Z 2",
  ])
  requests = ["STATEMENT acme 2026-10", "STATEMENT bolt 2026-10", "TOTALS 2026-10"]
  drafts = requests.map(request => send(edit state, request))

  state.begin_closing(october, calendar.period_of(october).until)
  parts = ["acme", "bolt"].flat_map(customer => {
    parts_to_save(state, customer, october).map(part => (Name(customer), part))
  })

  state.save_parts(october, parts[..each(0..=parts.size)])

  for customer in ["acme", "bolt", "cog"] {
    expect send(edit state, "STOP {customer} e2 workers web 2026-10-31T21:00:00Z") == "OK recorded"
  }

  expect send(edit state, "CLOSE 2026-10") == "OK closed"
  for index, request in requests {
    expect send(edit state, request) == drafts[index].replace("draft", "closed")
  }

  expect send(edit state, "TOTALS 2026-11").count("adjustment") == 2
}

test "a character that would cross the end of a page begins the next one" {
  room = each(0..4)
  first = "x".repeat(page_size - room)
  text = "{first}𠮷田"
  expect pages_of(text) == [first[..], "𠮷田"]
}
