// These tests break each rule in `State.rules` on purpose, which the commands never do.
import sim
import tasks
import ./helpers { december, november, october, start_web, state_after }

const stop = Event { meter: :seats, resource: "ann", at: 0, action: :stop }

// Returns a State in which October is closed.
fn in_november() -> State {
  var state = State.new()
  _ = state.begin(october)
  _ = state.record(Report { customer: "acme", id: "e1", event: stop })
  state.begin_closing(october, calendar.period_of(october).until)
  state.save_parts(october, [("acme", :page(0, "text")), ("acme", summary_of(1))])
  state.finish_closing(october)
  state
}

// Returns a State in which November is being closed, for acme and bolt. One page is saved so far.
fn closing_november() -> State {
  var state = in_november()
  _ = state.record(Report { customer: "bolt", id: "e1", event: stop })
  state.begin_closing(november, calendar.period_of(november).until)
  _ = state.record(Report { customer: "cog", id: "e1", event: stop })
  state.save_parts(november, [("acme", :page(0, "text"))])
  state
}

fn summary_of(page_count: Size) -> Part { :summary(Summary { charges: [], page_count }) }

fn is_allowed_from(before: State, make_edit: fn(edit State)) -> Bool {
  var after = copy before, tx = saved_state.fake_tx("", Moment.epoch())
  make_edit(edit after)
  saved_state.run_rules(before, after, edit tx)
  tx.broken_rule is none
}

fn is_allowed(make_edit: fn(edit State)) -> Bool { is_allowed_from(in_november(), make_edit) }

test "an event can be added, but not changed or removed" {
  arrival = Arrival { event: stop, open_month: november }
  expect is_allowed(state => state.events.put(("acme", "e2"), arrival))
  expect not is_allowed(state => state.events.put(("acme", "e1"), arrival))
  expect not is_allowed(state => state.events.remove(("acme", "e1")))
}

test "a new event counts from the open month, and its customer is listed" {
  for month in [october, december] {
    expect not is_allowed(state => state.events.put(("acme", "e2"), Arrival {
      event: stop,
      open_month: month,
    }))
  }

  arrival = Arrival { event: stop, open_month: november }
  expect not is_allowed(state => state.events.put(("bolt", "e1"), arrival))
  expect is_allowed(state => {
    state.events.put(("bolt", "e1"), arrival)
    state.customers.put("bolt", Customer { since: november })
  })
}

test "a customer can join from the open month, but can't join, leave or be moved out of a closed one" {
  expect is_allowed(state => state.customers.put("bolt", Customer { since: november }))
  expect not is_allowed(state => state.customers.put("bolt", Customer {
    since: each(october, december),
  }))

  expect not is_allowed(state => state.customers.put("acme", Customer { since: november }))
  expect not is_allowed(state => state.customers.remove("acme"))
}

test "a customer retires from the open month, and from no other" {
  month = each(october, november, december)
  retired = Customer { since: october, retired_from: month }
  expect is_allowed(state => state.customers.put("acme", retired)) == (month == november)
  expect is_allowed_from(closing_november(), state => state.customers.put("acme", retired))
    == (month == december)
}

// Returns a State in which November is being closed without acme, who is retired.
fn without_acme() -> State {
  var state = in_november()
  state.customers.put("acme", Customer { since: october, retired_from: november })
  state.begin_closing(november, calendar.period_of(november).until)
  state
}

test "a customer who comes back has missed just the months that they were retired for" {
  gap = customers.Gap { from: each(october, november), until: each(november, december) }
  back = Customer { since: october, gaps: each([], [gap]) }
  expect is_allowed_from(without_acme(), state => state.customers.put("acme", back))
    == (back.gaps == [customers.Gap { from: november, until: december }])
}

test "a new event brings its customer back, and can't be saved without that" {
  var state = without_acme()
  arrival = Arrival { event: stop, open_month: december }
  expect not is_allowed_from(state, after => after.events.put(("acme", "e2"), arrival))

  expect state.record(Report { customer: "acme", id: "e2", event: stop }) == :recorded
  expect [october, november, december].map(month => state.has_statement("acme", month))
    == [true, false, true]
}

fn typo(id: Name) -> WithdrawalRequest {
  WithdrawalRequest { customer: "acme", id, reason: "typo" }
}

fn withdrawn_in(open_month: YearMonth) -> Withdrawal {
  Withdrawal { open_month, staff: "ann", reason: "typo" }
}

test "a new withdrawal counts from the open month, and is of a saved event" {
  (id, month) = (each("e1", "e2"), each(october, november, december))
  expect is_allowed(state => state.withdrawals.put(("acme", id), withdrawn_in(month)))
    == (id == "e1" and month == november)
  expect is_allowed_from(
    closing_november(),
    state => state.withdrawals.put(("acme", id), withdrawn_in(month)),
  ) == (id == "e1" and month == december)
}

test "a withdrawal can't be changed or removed, and nor can its event" {
  var before = in_november()
  expect before.save_withdrawal(typo("e1"), "ann") == :withdrawn
  expect before.save_withdrawal(WithdrawalRequest { ..typo("e1"), reason: "other" }, "bob")
    == :duplicate
  expect before.withdrawal("acme", "e1") == withdrawn_in(november)

  other = Withdrawal { ..withdrawn_in(november), staff: "bob" }
  expect not is_allowed_from(before, state => state.withdrawals.put(("acme", "e1"), other))
  expect not is_allowed_from(before, state => state.withdrawals.remove(("acme", "e1")))
  expect not is_allowed_from(before, state => state.events.remove(("acme", "e1")))
}

test "a closed month's statements can't be changed, removed or added to" {
  summary = Summary { charges: [], page_count: 0 }
  expect not is_allowed(state => state.pages.put(("acme", october, each(0, 1)), "other"))
  expect not is_allowed(state => state.pages.remove(("acme", october, 0)))
  expect not is_allowed(state => state.summaries.put((each("acme", "bolt"), october), summary))
  expect not is_allowed(state => state.summaries.remove(("acme", october)))
}

test "a statement is saved while its month is being closed, and no sooner" {
  summary = Summary { charges: [], page_count: 0 }
  expect not is_allowed(state => state.pages.put(("acme", november, 0), "other"))
  expect not is_allowed(state => state.summaries.put(("acme", november), summary))

  closing = closing_november()
  expect is_allowed_from(closing, state => state.pages.put(("acme", november, 0), "other"))
  expect not is_allowed_from(closing, state => state.pages.put(("acme", december, 0), "other"))
  expect not is_allowed_from(closing, state => state.pages.remove(("acme", november, 0)))
}

test "a summary can't be saved ahead of any of its pages" {
  (parts, is_whole): (List<(Name, Part)>, Bool) = each(
    ([("acme", summary_of(1))], true),
    ([("acme", :page(1, "more")), ("acme", summary_of(2))], true),
    ([("acme", summary_of(2))], false),
    ([("acme", :page(2, "more")), ("acme", summary_of(3))], false),
    ([("bolt", summary_of(1))], false),
  )
  if not is_whole { sim.allow_panics(1) }
  is_saved = tasks.isolated(
    () => is_allowed_from(closing_november(), state => state.save_parts(november, parts))
  ) catch _ {
    false
  }

  expect is_saved == is_whole
}

test "a month can't be closed while any of its customers lacks a statement" {
  var before = closing_november()
  (has_acme, has_bolt) = (each(false, true), each(false, true))
  if has_acme { before.save_parts(november, [("acme", summary_of(1))]) }
  if has_bolt {
    before.save_parts(november, [("bolt", :page(0, "text")), ("bolt", summary_of(1))])
  }

  expect is_allowed_from(before, state => state.finish_closing(november)) == (has_acme and has_bolt)
}

test "one change can't close a second month, whose statements weren't saved" {
  var before = closing_november()
  before.save_parts(november, [("acme", summary_of(1)), ("bolt", summary_of(0))])
  expect not is_allowed_from(before, state => {
    state.finish_closing(november)
    state.begin_closing(december, calendar.period_of(december).until)
    state.finish_closing(december)
  })
}

test "a month can't be reopened" {
  expect not is_allowed(state => { state.saved_books = Books(october) })
  expect not is_allowed(state => { state.saved_books = Books(november) })
  expect not is_allowed(state => { state.saved_books = none })
}

test "events that were saved without a position come first, by month and then by id" {
  var state = in_november()
  for (id, open_month) in [("z", october), ("c", november), ("b", november)] {
    state.events.insert(("acme", id), Arrival { event: stop, open_month })
  }

  _ = state.record(Report { customer: "acme", id: "a", event: stop })
  state.begin_closing(november, calendar.period_of(november).until)
  for id in ["a", "b", "c", "z"] { _ = state.save_withdrawal(typo(id), "ann") }

  expect state.newly_withdrawn("acme", december).map(each => each.report.id) == ["z", "b", "c", "a"]
}

test "a mark finds the events that stood when it was made, whatever has been done since" (
  before: List<Step>,
  after: List<Step>,
) {
  var state = in_november()
  state.events.insert(("acme", "old"), Arrival { event: stop, open_month: october })
  take_steps(edit state, before)
  (mark, stood) = (state.mark(), ["acme", "bolt"].map(name => state.standing_reports(name)))
  take_steps(edit state, after)
  for index, name in ["acme", "bolt"] {
    expect state.reports_at(name, mark) == stood[index].sorted_by(report => report.id[..])
  }
}

data Step { is_acme: Bool, number: StepNumber, is_withdrawal: Bool }
type StepNumber = Int where 0 <= it <= 3

fn take_steps(edit state: State, steps: [Step]) {
  for step in steps {
    subject = "{if step.is_acme { "acme" } else { "bolt" }} e{step.number}"
    _ = helpers.send(
      edit state,
      if step.is_withdrawal {
        "WITHDRAW {subject} x"
      } else {
        "STOP {subject} seats ann 2026-10-15T00:00:00Z"
      },
    )
  }
}

// ## Reviews

const stop_at_midnight = "STOP acme e2 workers web 2026-11-01T00:00:00Z"

test "usage counts as billed from when its month begins to close" {
  var state = state_after([start_web, stop_at_midnight])
  expect not state.review("acme", [], helpers.now).verdict.is_billed
  state.begin_closing(october, helpers.now)
  expect state.review("acme", [], helpers.now).verdict.is_billed
  expect helpers.send(edit state, "CLOSE 2026-10") == "OK closed"
  expect state.review("acme", [], helpers.now).verdict.is_billed
}

test "a review can leave out an event that's about to be withdrawn" {
  id: Name = each("e1", "e2")
  review =
    state_after([start_web, stop_at_midnight, "CLOSE 2026-10"]).review("acme", [id], helpers.now)
  expect not review.verdict.is_billed
  expect review.verdict.is_running == (id == "e2")
}

test "a withdrawal brings a retired customer back just if it leaves something to bill" {
  stray = "STOP acme e3 seats ann 2026-10-15T00:00:00Z"
  var state = state_after([start_web, stop_at_midnight, stray, "CLOSE 2026-10"])
  state.customers.put("acme", Customer { since: october, retired_from: november })

  id = each("e1", "e2", "e3")
  expect helpers.send(edit state, "WITHDRAW acme {id} x") == "OK withdrawn"
  expect state.is_retired("acme") == (id == "e3")
}

fn reviews_of(state: State, without: [Name]) -> Reviews {
  Map.of_pairs([(Name("acme"), state.review("acme", without, helpers.now))])
}

test "a withdrawal doesn't trust a review of another event, or from before another withdrawal" {
  // Either stop can go, but not both.
  var state = state_after([
    start_web,
    stop_at_midnight,
    stop_at_midnight.replace("e2", "e3"),
    "CLOSE 2026-10",
  ])
  state.customers.put("acme", Customer { since: october, retired_from: november })
  first = reviews_of(state, ["e2"])
  second = reviews_of(state, ["e3"])

  expect state.withdraw_all([typo("e1")], "ann", first) is :needs_reviews(_)
  expect state.withdraw_all([typo("e2"), typo("e3")], "ann", first) is :needs_reviews(_)
  expect state.withdraw_all([typo("e2")], "ann", first) == :done([:withdrawn])
  expect state.withdraw_all([typo("e3")], "ann", second) is :needs_reviews(_)
  expect state.is_retired("acme") and state.withdrawal("acme", "e3") is none
}

test "a review can't retire a customer once they've had another event or withdrawal" {
  (line, is_own) = each(
    ("START acme e3 seats ann 2026-10-15T00:00:00Z 1", true),
    ("WITHDRAW acme e2 x", true),
    ("START acme2 e3 seats ann 2026-10-15T00:00:00Z 1", false),
  )
  var state = state_after([start_web, stop_at_midnight, "CLOSE 2026-10"])
  reviews = reviews_of(state, [])
  expect helpers.send(edit state, line).starts_with("OK")
  if is_own {
    expect state.retire("acme", reviews) fails Rejection.active
  } else {
    expect state.retire("acme", reviews) == :done(:retired)
  }

  expect state.is_retired("acme") == not is_own
}

test "a close puts a review out of date, but doesn't make its customer count as in use" {
  var state = state_after([start_web, stop_at_midnight, "CLOSE 2026-10"])
  reviews = reviews_of(state, [])
  state.begin_closing(november, helpers.now)
  expect state.retire("acme", reviews) is :needs_reviews(_)
  expect helpers.send(edit state, "RETIRE acme") == "OK retired"
}
