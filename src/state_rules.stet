// The rules that every change to the stored data has to follow.
//
// Whatever is new among the events, customers and withdrawals counts from the open month, and
// nothing old is undone. So together their rules keep a month as it was when it began to close.
part of state

pub State is saved_state.Stored {
  fn rules(before: State, after: State, edit tx: saved_state.Tx) {
    keep_event_rules(before, after, edit tx)
    keep_customer_rules(before, after, edit tx)
    keep_withdrawal_rules(before, after, edit tx)
    keep_statement_rules(before, after, edit tx)

    // A close takes many changes and a proof sees just one, so this can only be checked.
    is_saved = closes_only_when_saved(before, after)
    tx.guard_rule("a month is closed only once every customer's summary is saved", is_saved)

    kept_closed = tx.keeps_rule("a closed month is never reopened", stays_closed(before, after))
    proved require kept_closed

    // These say what the rules are for. They never run.
    if not tx.skips_proof {
      proved require keeps_the_past(before, after)
      proved require if before.is_valid() { after.lists_all_but_retired() }
      proved require if before.is_valid() and is_saved { after.is_valid() }
    }
  }
}

fn keep_event_rules(before: State, after: State, edit tx: saved_state.Tx) {
  are_fixed = after.events.all_old_rows(before.events, _ => false)
  kept_fixed = tx.keeps_rule("an event is never changed or removed", are_fixed)
  proved require kept_fixed

  open = after.saved_books?.open
  are_current = after.events.all_changes(before.events, (key, _, arrival) => {
    arrival?.open_month == open and after.customers.get(key.0)?.is_retired() == false
  })

  kept_current = tx.keeps_rule(
    "a new event counts from the open month, for a listed customer who isn't retired",
    are_current,
  )
  proved require kept_current
}

fn keep_customer_rules(before: State, after: State, edit tx: saved_state.Tx) {
  open = after.saved_books?.open
  are_staying = after.customers.all_changes(before.customers, (_, old_row, new_row) => {
    was = old_row else return true
    now = new_row else return false
    open is some(month) and (now == was.retired(month) or now.is_return_of(was, month))
  })

  kept_staying = tx.keeps_rule(
    "a customer is never removed, and only retires or comes back from the open month",
    are_staying,
  )
  proved require kept_staying

  are_current = after.customers.all_new_values(
    before.customers,
    customer => customer.since,
    since => since == open,
  )
  kept_current = tx.keeps_rule("a new customer's statements begin with the open month", are_current)
  proved require kept_current
}

fn keep_withdrawal_rules(before: State, after: State, edit tx: saved_state.Tx) {
  are_fixed = after.withdrawals.all_old_rows(before.withdrawals, _ => false)
  kept_fixed = tx.keeps_rule("a withdrawal is never changed or removed", are_fixed)
  proved require kept_fixed

  open = after.saved_books?.open
  are_current = after.withdrawals.all_changes(before.withdrawals, (key, _, withdrawal) => {
    withdrawal?.open_month == open and after.events.has(key)
  })

  kept_current =
    tx.keeps_rule("a new withdrawal counts from the open month, for a saved event", are_current)
  proved require kept_current
}

fn keep_statement_rules(before: State, after: State, edit tx: saved_state.Tx) {
  summaries_are_fixed =
    after.summaries.all_changes(before.summaries, (key, _, _) => not before.is_closed(key.1))
  pages_are_fixed =
    after.pages.all_changes(before.pages, (key, _, _) => not before.is_closed(key.1))
  are_fixed = summaries_are_fixed and pages_are_fixed
  kept_fixed = tx.keeps_rule("a closed month's statements never change", are_fixed)
  proved require kept_fixed

  // A statement that was saved any sooner would miss events, and a close would keep it.
  summaries_are_in_turn = after.summaries.all_changes(before.summaries, (key, _, summary) => {
    summary is not none and before.is_being_closed(key.1)
  })

  pages_are_in_turn = after.pages.all_changes(before.pages, (key, _, page) => {
    page is not none and before.is_being_closed(key.1)
  })

  kept_in_turn = tx.keeps_rule(
    "a statement is saved while its month is being closed, and never removed",
    summaries_are_in_turn and pages_are_in_turn,
  )
  proved require kept_in_turn
}

fn closes_only_when_saved(before: State, after: State) -> Bool {
  match (before.saved_books, after.saved_books) {
    (some(was), some(now)) if now.unclosed != was.unclosed =>
      now.unclosed == was.open and after.has_all_summaries(was.unclosed)
    else => true
  }
}

fn stays_closed(before: State, after: State) -> Bool {
  match (before.saved_books, after.saved_books) {
    (none, _) => true
    (some(was), some(now)) =>
      now.first == was.first and now.unclosed >= was.unclosed and now.open >= was.open
    (some(_), none) => false
  }
}

// Once a month has begun to close, it has the same customers, events and withdrawals for good.
spec fn keeps_the_past(before: State, after: State) -> Bool {
  books = before.saved_books else return true
  every month: YearMonth {
    if month < books.open {
      (every customer: Name {
        after.is_listed(customer, month) == before.is_listed(customer, month)
      })
        and (every report: Report {
          after.counts_in(report, month) == before.counts_in(report, month)
        })
        and (every key: (Name, Name) {
          after.withdrawal_by(key, month) == before.withdrawal_by(key, month)
        })
    }
  }
}

// Each event's customer has a statement in the month that the event came in, and from then on,
// except while they're retired. In a closed month, every such statement is saved whole.
spec fn State.is_valid(self) -> Bool {
  customers_are_known = every name: Name {
    if @customers.row(name) is some(customer) {
      @saved_books is some(books)
        and books.first <= customer.since <= books.open
        and every gap in customer.gaps { gap.until <= books.open }
    }
  }

  events_are_billed = every key: (Name, Name) {
    if @events.row(key) is some(arrival) {
      @customers.row(key.0) is some(customer) and customer.since <= arrival.open_month
    }
  }

  closed_months_are_saved = every key: (Name, YearMonth) {
    if @is_closed(key.1) and @is_listed(key.0, key.1) { @summaries.row(key) is not none }
  }

  customers_are_known and events_are_billed and @summaries_are_whole() and closed_months_are_saved
}

// A customer who isn't retired has a statement in the open month, and in every later one.
spec fn State.lists_all_but_retired(self) -> Bool {
  books = @saved_books else return true
  every key: (Name, YearMonth) {
    if @customers.row(key.0)?.is_retired() == false and key.1 >= books.open {
      @is_listed(key.0, key.1)
    }
  }
}

spec fn State.summaries_are_whole(self) -> Bool {
  every key: (Name, YearMonth) {
    if @summaries.row(key) is some(summary) {
      every number in 0..summary.page_count { @pages.row((key.0, key.1, number)) is not none }
    }
  }
}

pub proof fn new_state_is_valid() { claim State {}.is_valid() }

fn State.has_all_summaries(self, month: YearMonth) -> Bool {
  claim result == every customer: Name {
    if @is_listed(customer, month) { @summaries.row((customer, month)) is not none }
  }

  for customer in @customers_in(month) {
    if not @summaries.has((customer, month)) { return false }
  }

  true
}
