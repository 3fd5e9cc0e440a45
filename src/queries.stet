// The commands that only read.
import time { YearMonth }
import ./billing { Charge }
import ./books { Books }
import ./calendar { Second }
import ./events { Name, Report }
import ./protocol { Query }
import ./rejection { Rejection }
import ./snapshots { Snapshot }
import ./state { State }
import ./statements { Statement }

// Returns the reply.
pub fn run(source: fn() -> Snapshot, query: Query) -> Text {
  match query {
    :statement(customer, month) =>
      snapshots.read(source, (state, now) => statement(state, customer, month, now))
    :totals(month) => totals(source, month)
    :event(customer, id) => snapshots.read(source, (state, _) => event(state, customer, id))
    :status => snapshots.read(source, (state, _) => status(state.books()))
  }
}

fn event(state: State, customer: Name, id: Name) -> Text {
  arrival = state.arrival(customer, id) else fail Rejection.missing
  report = Report { customer, id, event: arrival.event }
  withdrawn = match state.withdrawal(customer, id) {
    some(withdrawal) => " withdrawn={withdrawal.open_month} {withdrawal.who_and_why()}"
    none => ""
  }

  "OK {arrival.open_month} {report.line()}{withdrawn}\n"
}

fn status(books: Books) -> Text {
  closing = if books.is_closing() { " closing={books.unclosed}" } else { "" }
  "OK first={books.first} open={books.open}{closing}\n"
}

fn statement(state: State, customer: Name, month: YearMonth, now: Second) -> Text {
  if not state.has_statement(customer, month) { fail Rejection.missing }
  if state.is_closed(month) {
    text = state.closed_text(customer, month) else panic("a close saves every statement")
    return listing("closed", text)
  }

  listing("draft", draw_up_draft(state, customer, month, now).text)
}

// Lists every customer's charges for a month, without their traces.
fn totals(source: fn() -> Snapshot, month: YearMonth) -> Text {
  (books, customers) = snapshots.read(source, (state, now) => {
    if month < state.books().first { fail Rejection.missing }

    // Each draft checks this too, but the month may have no customers.
    if not state.is_closed(month) { check_has_drafts(state, month, now) }
    (state.books(), state.customers_in(month))
  })

  if books.is_closed(month) {
    return listing(
      "closed",
      snapshots.read(source, (state, _) => closed_lines(state, customers, month)),
    )
  }

  // Each customer's draft is from a moment of its own.
  var text = ""
  for customer in customers {
    text.add(snapshots.read(source, (state, now) => {
      // A close moves adjustments to another month, so drafts from each side of one don't agree.
      if state.books() != books { fail Rejection.closing }
      draft_lines(state, customer, month, now)
    }))
  }

  listing("draft", text)
}

fn closed_lines(state: State, customers: [Name], month: YearMonth) -> Text {
  var text = ""
  for customer in customers {
    summary = state.summary(customer, month) else panic("a close saves every statement")
    text.add(charge_lines(customer, month, summary.charges))
  }

  text
}

// A customer who has been retired since the totals began has none.
fn draft_lines(state: State, customer: Name, month: YearMonth, now: Second) -> Text {
  if not state.has_statement(customer, month) { return "" }
  charge_lines(customer, month, draw_up_draft(state, customer, month, now).charges)
}

fn charge_lines(customer: Name, month: YearMonth, charges: [Charge]) -> Text {
  charges.map(charge => statements.charge_line(customer, month, charge)).join("")
}

// Draws up a statement for a month that isn't closed, counting up to the present.
fn draw_up_draft(state: State, customer: Name, month: YearMonth, now: Second) -> Statement {
  check_has_drafts(state, month, now)
  state.draw_up(customer, month, min(now, calendar.period_of(month).until))
}

fn check_has_drafts(state: State, month: YearMonth, now: Second) {
  // An adjustment starts from what was billed, which isn't all saved until a close has finished.
  if state.books().is_closing() { fail Rejection.closing }
  if now < calendar.period_of(month).from { fail Rejection.early }
}

fn listing(status: Str, lines: Str) -> Text { "OK {lines.count("\n")} {status}\n{lines}" }
