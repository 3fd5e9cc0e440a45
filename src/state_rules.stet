// The rules that every change to the stored data has to follow.
part of state

pub State is saved_state.Stored {
  fn rules(before: State, after: State, edit tx: saved_state.Tx) {
    events_are_fixed = after.events.all_old_rows(before.events, _ => false)
    kept_events_are_fixed = tx.keeps_rule("an event is never changed or removed", events_are_fixed)
    proved require kept_events_are_fixed

    // These three keep a month's events and customers as they were when it began to close.
    open = after.saved_books?.open
    events_are_current = after.events.all_changes(before.events, (key, _, arrival) => {
      arrival?.open_month == open and after.customers.get(key.0)?.is_retired() == false
    })

    kept_events_are_current = tx.keeps_rule(
      "a new event counts from the open month, for a listed customer who isn't retired",
      events_are_current,
    )
    proved require kept_events_are_current

    customers_stay = after.customers.all_changes(before.customers, (_, old_row, new_row) => {
      was = old_row else return true
      now = new_row else return false
      open is some(month) and (now == was.retired(month) or now.is_return_of(was, month))
    })

    kept_customers_stay = tx.keeps_rule(
      "a customer is never removed, and only retires or comes back from the open month",
      customers_stay,
    )
    proved require kept_customers_stay

    customers_are_current = after.customers.all_new_values(
      before.customers,
      customer => customer.since,
      since => since == open,
    )
    kept_customers_are_current =
      tx.keeps_rule("a new customer's statements begin with the open month", customers_are_current)
    proved require kept_customers_are_current

    withdrawals_are_fixed = after.withdrawals.all_old_rows(before.withdrawals, _ => false)
    kept_withdrawals_are_fixed =
      tx.keeps_rule("a withdrawal is never changed or removed", withdrawals_are_fixed)
    proved require kept_withdrawals_are_fixed

    withdrawals_are_current = after.withdrawals.all_changes(
      before.withdrawals,
      (key, _, withdrawal) => { withdrawal?.open_month == open and after.events.has(key) },
    )

    kept_withdrawals_are_current = tx.keeps_rule(
      "a new withdrawal counts from the open month, for a saved event",
      withdrawals_are_current,
    )
    proved require kept_withdrawals_are_current

    summaries_are_fixed =
      after.summaries.all_changes(before.summaries, (key, _, _) => not before.is_closed(key.1))
    pages_are_fixed =
      after.pages.all_changes(before.pages, (key, _, _) => not before.is_closed(key.1))
    statements_are_fixed = summaries_are_fixed and pages_are_fixed
    kept_statements_are_fixed =
      tx.keeps_rule("a closed month's statements never change", statements_are_fixed)
    proved require kept_statements_are_fixed

    // A statement that was saved any sooner would miss events, and a close would keep it.
    saved_in_turn = after.summaries.all_changes(
      before.summaries,
      (key, _, summary) => summary is not none and before.is_being_closed(key.1),
    )
      and after.pages.all_changes(
        before.pages,
        (key, _, page) => page is not none and before.is_being_closed(key.1),
      )
    kept_saved_in_turn = tx.keeps_rule(
      "a statement is saved while its month is being closed, and never removed",
      saved_in_turn,
    )
    proved require kept_saved_in_turn

    // A close takes many changes and a proof sees just one, so this can only be checked.
    closes_when_saved = match (before.saved_books, after.saved_books) {
      (some(was), some(now)) if now.unclosed != was.unclosed =>
        now.unclosed == was.open and after.has_all_summaries(was.unclosed)
      else => true
    }

    tx.guard_rule(
      "a month is closed only once every customer's summary is saved",
      closes_when_saved,
    )

    stays_closed = match (before.saved_books, after.saved_books) {
      (none, _) => true
      (some(was), some(now)) =>
        now.first == was.first and now.unclosed >= was.unclosed and now.open >= was.open
      (some(_), none) => false
    }

    kept_stays_closed = tx.keeps_rule("a closed month is never reopened", stays_closed)
    proved require kept_stays_closed

    // These say what the rules are for. They never run.
    if not tx.skips_proof {
      proved require keeps_the_past(before, after)
      proved require if before.is_valid() { after.lists_all_but_retired() }
      proved require if before.is_valid() and closes_when_saved { after.is_valid() }
    }
  }
}

// Once a month has begun to close, it has the same customers, events and withdrawals for good.
spec fn keeps_the_past(before: State, after: State) -> Bool {
  books = before.saved_books else return true
  every month: YearMonth {
    if month < books.open {
      (every customer: Name {
        after.is_listed(customer, month) == before.is_listed(customer, month)
      })
        and (every report: Report {
          after.counts_in(report, month) == before.counts_in(report, month)
        })
        and (every key: (Name, Name) {
          after.withdrawal_by(key, month) == before.withdrawal_by(key, month)
        })
    }
  }
}

// Each event's customer has a statement in the month that the event came in, and from then on,
// except while they're retired. In a closed month, every such statement is saved whole.
spec fn State.is_valid(self) -> Bool {
  customers_are_known = every name: Name {
    if @customers.row(name) is some(customer) {
      @saved_books is some(books)
        and books.first <= customer.since <= books.open
        and every gap in customer.gaps { gap.until <= books.open }
    }
  }

  events_are_billed = every key: (Name, Name) {
    if @events.row(key) is some(arrival) {
      @customers.row(key.0) is some(customer) and customer.since <= arrival.open_month
    }
  }

  closed_months_are_saved = every key: (Name, YearMonth) {
    if @is_closed(key.1) and @is_listed(key.0, key.1) { @summaries.row(key) is not none }
  }

  customers_are_known and events_are_billed and @summaries_are_whole() and closed_months_are_saved
}

// A customer who isn't retired has a statement in the open month, and in every later one.
spec fn State.lists_all_but_retired(self) -> Bool {
  books = @saved_books else return true
  every key: (Name, YearMonth) {
    if @customers.row(key.0)?.is_retired() == false and key.1 >= books.open {
      @is_listed(key.0, key.1)
    }
  }
}

spec fn State.summaries_are_whole(self) -> Bool {
  every key: (Name, YearMonth) {
    if @summaries.row(key) is some(summary) {
      every number in 0..summary.page_count { @pages.row((key.0, key.1, number)) is not none }
    }
  }
}

pub proof fn new_state_is_valid() { claim State {}.is_valid() }

fn State.has_all_summaries(self, month: YearMonth) -> Bool {
  claim result == every customer: Name {
    if @is_listed(customer, month) { @summaries.row((customer, month)) is not none }
  }

  for customer in @customers_in(month) {
    if not @summaries.has((customer, month)) { return false }
  }

  true
}
