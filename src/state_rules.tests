// These tests break each rule in `State.rules` on purpose, which the commands never do.
import sim
import tasks
import ./helpers { december, november, october }

// Returns a State in which November is being closed, for acme and bolt. One page is saved so far.
fn closing_november() -> State {
  var state = in_november()
  _ = state.record(Report { customer: "bolt", id: "e1", event: stop })
  state.begin_closing(november, calendar.period_of(november).until)
  _ = state.record(Report { customer: "cog", id: "e1", event: stop })
  state.save_parts(november, [("acme", :page(0, "text"))])
  state
}

fn is_allowed_from(before: State, make_edit: fn(edit State)) -> Bool {
  var after = copy before, tx = saved_state.fake_tx("", Moment.epoch())
  make_edit(edit after)
  saved_state.run_rules(before, after, edit tx)
  tx.broken_rule is none
}

fn is_allowed(make_edit: fn(edit State)) -> Bool { is_allowed_from(in_november(), make_edit) }

test "an event can be added, but not changed or removed" {
  arrival = Arrival { event: stop, open_month: november }
  expect is_allowed(state => state.events.put(("acme", "e2"), arrival))
  expect not is_allowed(state => state.events.put(("acme", "e1"), arrival))
  expect not is_allowed(state => state.events.remove(("acme", "e1")))
}

test "a new event counts from the open month, and its customer is listed" {
  for month in [october, december] {
    expect not is_allowed(state => state.events.put(("acme", "e2"), Arrival {
      event: stop,
      open_month: month,
    }))
  }

  arrival = Arrival { event: stop, open_month: november }
  expect not is_allowed(state => state.events.put(("bolt", "e1"), arrival))
  expect is_allowed(state => {
    state.events.put(("bolt", "e1"), arrival)
    state.customers.put("bolt", Customer { since: november })
  })
}

test "a customer can join from the open month, but can't join, leave or be moved out of a closed one" {
  expect is_allowed(state => state.customers.put("bolt", Customer { since: november }))
  expect not is_allowed(state => state.customers.put("bolt", Customer {
    since: each(october, december),
  }))

  expect not is_allowed(state => state.customers.put("acme", Customer { since: november }))
  expect not is_allowed(state => state.customers.remove("acme"))
}

test "a customer retires from the open month, and from no other" {
  month = each(october, november, december)
  retired = Customer { since: october, retired_from: month }
  expect is_allowed(state => state.customers.put("acme", retired)) == (month == november)
  expect is_allowed_from(closing_november(), state => state.customers.put("acme", retired))
    == (month == december)
}

// Returns a State in which November is being closed without acme, who is retired.
fn without_acme() -> State {
  var state = in_november()
  state.customers.put("acme", Customer { since: october, retired_from: november })
  state.begin_closing(november, calendar.period_of(november).until)
  state
}

test "a customer who comes back has missed just the months that they were retired for" {
  gap = customers.Gap { from: each(october, november), until: each(november, december) }
  back = Customer { since: october, gaps: each([], [gap]) }
  expect is_allowed_from(without_acme(), state => state.customers.put("acme", back))
    == (back.gaps == [customers.Gap { from: november, until: december }])
}

test "a new event brings its customer back, and can't be saved without that" {
  var state = without_acme()
  arrival = Arrival { event: stop, open_month: december }
  expect not is_allowed_from(state, after => after.events.put(("acme", "e2"), arrival))

  expect state.record(Report { customer: "acme", id: "e2", event: stop }) == :recorded
  expect [october, november, december].map(month => state.has_statement("acme", month))
    == [true, false, true]
}

fn withdrawn_in(open_month: YearMonth) -> Withdrawal {
  Withdrawal { open_month, staff: "ann", reason: "typo" }
}

test "a new withdrawal counts from the open month, and is of a saved event" {
  (id, month) = (each("e1", "e2"), each(october, november, december))
  expect is_allowed(state => state.withdrawals.put(("acme", id), withdrawn_in(month)))
    == (id == "e1" and month == november)
  expect is_allowed_from(
    closing_november(),
    state => state.withdrawals.put(("acme", id), withdrawn_in(month)),
  ) == (id == "e1" and month == december)
}

test "a withdrawal can't be changed or removed, and nor can its event" {
  var before = in_november()
  expect before.save_withdrawal(typo("e1"), "ann") == :withdrawn
  expect before.save_withdrawal(WithdrawalRequest { ..typo("e1"), reason: "other" }, "bob")
    == :duplicate
  expect before.withdrawal("acme", "e1") == withdrawn_in(november)

  other = Withdrawal { ..withdrawn_in(november), staff: "bob" }
  expect not is_allowed_from(before, state => state.withdrawals.put(("acme", "e1"), other))
  expect not is_allowed_from(before, state => state.withdrawals.remove(("acme", "e1")))
  expect not is_allowed_from(before, state => state.events.remove(("acme", "e1")))
}

test "a closed month's statements can't be changed, removed or added to" {
  summary = Summary { charges: [], page_count: 0 }
  expect not is_allowed(state => state.pages.put(("acme", october, each(0, 1)), "other"))
  expect not is_allowed(state => state.pages.remove(("acme", october, 0)))
  expect not is_allowed(state => state.summaries.put((each("acme", "bolt"), october), summary))
  expect not is_allowed(state => state.summaries.remove(("acme", october)))
}

test "a statement is saved while its month is being closed, and no sooner" {
  summary = Summary { charges: [], page_count: 0 }
  expect not is_allowed(state => state.pages.put(("acme", november, 0), "other"))
  expect not is_allowed(state => state.summaries.put(("acme", november), summary))

  closing = closing_november()
  expect is_allowed_from(closing, state => state.pages.put(("acme", november, 0), "other"))
  expect not is_allowed_from(closing, state => state.pages.put(("acme", december, 0), "other"))
  expect not is_allowed_from(closing, state => state.pages.remove(("acme", november, 0)))
}

test "a summary can't be saved ahead of any of its pages" {
  (parts, is_whole): (List<(Name, Part)>, Bool) = each(
    ([("acme", summary_of(1))], true),
    ([("acme", :page(1, "more")), ("acme", summary_of(2))], true),
    ([("acme", summary_of(2))], false),
    ([("acme", :page(2, "more")), ("acme", summary_of(3))], false),
    ([("bolt", summary_of(1))], false),
  )
  if not is_whole { sim.allow_panics(1) }
  is_saved = tasks.isolated(
    () => is_allowed_from(closing_november(), state => state.save_parts(november, parts))
  ) catch _ {
    false
  }

  expect is_saved == is_whole
}

test "a month can't be closed while any of its customers lacks a statement" {
  var before = closing_november()
  (has_acme, has_bolt) = (each(false, true), each(false, true))
  if has_acme { before.save_parts(november, [("acme", summary_of(1))]) }
  if has_bolt {
    before.save_parts(november, [("bolt", :page(0, "text")), ("bolt", summary_of(1))])
  }

  expect is_allowed_from(before, state => state.finish_closing(november)) == (has_acme and has_bolt)
}

test "one change can't close a second month, whose statements weren't saved" {
  var before = closing_november()
  before.save_parts(november, [("acme", summary_of(1)), ("bolt", summary_of(0))])
  expect not is_allowed_from(before, state => {
    state.finish_closing(november)
    state.begin_closing(december, calendar.period_of(december).until)
    state.finish_closing(december)
  })
}

test "a month can't be reopened" {
  expect not is_allowed(state => { state.saved_books = Books(october) })
  expect not is_allowed(state => { state.saved_books = Books(november) })
  expect not is_allowed(state => { state.saved_books = none })
}
