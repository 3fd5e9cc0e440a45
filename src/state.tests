// These tests break each rule in `State.rules` on purpose, which the commands never do.

const october = YearMonth { year: 2026, month: 10 }
const november = YearMonth { year: 2026, month: 11 }
const december = YearMonth { year: 2026, month: 12 }
const stop = Event { meter: :seats, resource: "ann", at: 0, action: :stop }

// Returns whether the rules allow this edit, starting from a State in which October is closed.
fn is_allowed(make_edit: fn(edit State)) -> Bool {
  var before = State.new()
  _ = before.begin(october)
  _ = before.record(Report { customer: "acme", id: "e1", event: stop })
  before.begin_closing(october, calendar.period_of(october).until)
  before.save_parts(october, [("acme", :page(0, "text"))])
  before.save_parts(october, [("acme", :summary(Summary { charges: [], page_count: 1 }))])
  before.finish_closing(october)

  var after = copy before, tx = saved_state.fake_tx("", Moment.epoch())
  make_edit(edit after)
  saved_state.run_rules(before, after, edit tx)
  tx.broken_rule is none
}

test "an event can be added, but not changed or removed" {
  arrival = Arrival { event: stop, open_month: november }
  expect is_allowed(state => state.events.put(("acme", "e2"), arrival))
  expect not is_allowed(state => state.events.put(("acme", "e1"), arrival))
  expect not is_allowed(state => state.events.remove(("acme", "e1")))
}

test "a new event counts from the open month, and its customer is listed" {
  for month in [october, december] {
    expect not is_allowed(state => state.events.put(("acme", "e2"), Arrival {
      event: stop,
      open_month: month,
    }))
  }

  arrival = Arrival { event: stop, open_month: november }
  expect not is_allowed(state => state.events.put(("bolt", "e1"), arrival))
  expect is_allowed(state => {
    state.events.put(("bolt", "e1"), arrival)
    state.customers.put("bolt", Customer { since: november })
  })
}

test "a customer can join from the open month, but can't join, leave or be moved out of a closed one" {
  expect is_allowed(state => state.customers.put("bolt", Customer { since: november }))
  expect not is_allowed(state => state.customers.put("bolt", Customer {
    since: each(october, december),
  }))

  expect not is_allowed(state => state.customers.put("acme", Customer { since: november }))
  expect not is_allowed(state => state.customers.remove("acme"))
}

test "a closed month's statements can't be changed, removed or added to" {
  summary = Summary { charges: [], page_count: 0 }
  expect is_allowed(state => state.pages.put(("acme", november, 0), "other"))
  expect not is_allowed(state => state.pages.put(("acme", october, each(0, 1)), "other"))
  expect not is_allowed(state => state.pages.remove(("acme", october, 0)))
  expect not is_allowed(state => state.summaries.put((each("acme", "bolt"), october), summary))
  expect not is_allowed(state => state.summaries.remove(("acme", october)))
}

test "a month can't be reopened" {
  expect not is_allowed(state => { state.saved_books = Books(october) })
  expect not is_allowed(state => { state.saved_books = Books(november) })
  expect not is_allowed(state => { state.saved_books = none })
}
