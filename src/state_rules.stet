// The rules that every change to the stored data has to follow.
part of state

pub State is saved_state.Stored {
  fn rules(before: State, after: State, edit tx: saved_state.Tx) {
    events_are_fixed = after.events.all_old_rows(before.events, _ => false)
    kept_events_are_fixed = tx.keeps_rule("an event is never changed or removed", events_are_fixed)
    proved require kept_events_are_fixed

    // These three keep a month's events and customers as they were when it began to close.
    open = after.saved_books?.open
    events_are_current = after.events.all_changes(before.events, (key, _, arrival) => {
      arrival?.open_month == open and after.customers.has(key.0)
    })

    kept_events_are_current = tx.keeps_rule(
      "a new event counts from the open month, for a listed customer",
      events_are_current,
    )
    proved require kept_events_are_current

    customers_are_fixed = after.customers.all_old_rows(before.customers, _ => false)
    kept_customers_are_fixed =
      tx.keeps_rule("a customer is never changed or removed", customers_are_fixed)
    proved require kept_customers_are_fixed

    customers_are_current = after.customers.all_new_values(
      before.customers,
      customer => customer.since,
      since => since == open,
    )
    kept_customers_are_current =
      tx.keeps_rule("a new customer's statements begin with the open month", customers_are_current)
    proved require kept_customers_are_current

    summaries_are_fixed =
      after.summaries.all_changes(before.summaries, (key, _, _) => not before.is_closed(key.1))
    pages_are_fixed =
      after.pages.all_changes(before.pages, (key, _, _) => not before.is_closed(key.1))
    statements_are_fixed = summaries_are_fixed and pages_are_fixed
    kept_statements_are_fixed =
      tx.keeps_rule("a closed month's statements never change", statements_are_fixed)
    proved require kept_statements_are_fixed

    // A statement that was saved any sooner would miss events, and a close would keep it.
    saved_in_turn = after.summaries.all_changes(
      before.summaries,
      (key, _, summary) => summary is not none and before.is_being_closed(key.1),
    )
      and after.pages.all_changes(
        before.pages,
        (key, _, page) => page is not none and before.is_being_closed(key.1),
      )
    kept_saved_in_turn = tx.keeps_rule(
      "a statement is saved while its month is being closed, and never removed",
      saved_in_turn,
    )
    proved require kept_saved_in_turn

    // A close takes many changes and a proof sees just one, so these two can only be checked.
    summaries_have_pages = after.summaries.all_changes(
      before.summaries,
      (key, _, summary) => after.has_pages(key.0, key.1, summary?.page_count else 0),
    )
    tx.guard_rule("a summary is saved only once all of its pages are", summaries_have_pages)

    closes_when_saved = match (before.saved_books, after.saved_books) {
      (some(was), some(now)) if now.unclosed != was.unclosed =>
        now.unclosed == was.open and after.has_all_summaries(was.unclosed)
      else => true
    }

    tx.guard_rule(
      "a month is closed only once every customer's summary is saved",
      closes_when_saved,
    )

    stays_closed = match (before.saved_books, after.saved_books) {
      (none, _) => true
      (some(was), some(now)) =>
        now.first == was.first and now.unclosed >= was.unclosed and now.open >= was.open
      (some(_), none) => false
    }

    kept_stays_closed = tx.keeps_rule("a closed month is never reopened", stays_closed)
    proved require kept_stays_closed
  }
}

fn State.has_pages(self, customer: Name, month: YearMonth, count: Size) -> Bool {
  claim result == every number in 0..count { @pages.row((customer, month, number)) is not none }

  for number in 0..count {
    if not @pages.has((customer, month, number)) { return false }
  }

  true
}

fn State.has_all_summaries(self, month: YearMonth) -> Bool {
  claim result == every customer: Name {
    if @is_listed(customer, month) { @summaries.row((customer, month)) is not none }
  }

  for customer in @customers_in(month) {
    if not @summaries.has((customer, month)) { return false }
  }

  true
}
