// The commands that only read.
import time { YearMonth }
import ./billing { Charge }
import ./books { Books }
import ./calendar { Second }
import ./events { Name, Report }
import ./protocol { Query }
import ./rejection { Rejection }
import ./snapshots { Snapshot }
import ./state { State }
import ./statements

// Returns the reply.
pub fn run(source: fn() -> Snapshot, query: Query) -> Text {
  match query {
    :statement(customer, month) =>
      snapshots.read(source, (state, now) => statement(state, customer, month, now))
    :totals(month) => totals(source, month)
    :event(customer, id) => snapshots.read(source, (state, _) => event(state, customer, id))
    :status => snapshots.read(source, (state, _) => status(state.books()))
  }
}

fn event(state: State, customer: Name, id: Name) -> Text {
  arrival = state.arrival(customer, id) else fail Rejection.missing
  report = Report { customer, id, event: arrival.event }
  withdrawn = match state.withdrawal(customer, id) {
    some(withdrawal) => " withdrawn={withdrawal.open_month} {withdrawal.who_and_why()}"
    none => ""
  }

  "OK {arrival.open_month} {report.line()}{withdrawn}\n"
}

fn status(books: Books) -> Text {
  closing = if books.is_closing() { " closing={books.unclosed}" } else { "" }
  "OK first={books.first} open={books.open}{closing}\n"
}

fn statement(state: State, customer: Name, month: YearMonth, now: Second) -> Text {
  if not state.has_statement(customer, month) { fail Rejection.missing }
  if state.is_closed(month) {
    text = state.closed_text(customer, month) else panic("a close saves every statement")
    return listing("closed", text)
  }

  listing("draft", state.draw_up(customer, month, draft_horizon(state, month, now)).text)
}

// Lists every customer's charges for a month, without their traces. Each customer's are from a
// moment of their own.
fn totals(source: fn() -> Snapshot, month: YearMonth) -> Text {
  (books, customers) = snapshots.read(source, (state, now) => {
    if month < state.books().first { fail Rejection.missing }
    if not state.is_closed(month) { _ = draft_horizon(state, month, now) }
    (state.books(), state.customers_in(month))
  })

  var text = ""
  for customer in customers {
    charges = snapshots.read(source, (state, now) => charges_of(state, customer, month, books, now))
    for charge in charges { text.add(statements.charge_line(customer, month, charge)) }
  }

  listing(if books.is_closed(month) { "closed" } else { "draft" }, text)
}

// `began` is the books as they were when the totals were asked for.
fn charges_of(
  state: State,
  customer: Name,
  month: YearMonth,
  began: Books,
  now: Second,
) -> List<Charge> {
  if began.is_closed(month) {
    return state.summary(customer, month)?.charges else panic("a close saves every statement")
  }

  // A close moves adjustments to another month, so drafts from each side of one don't go together.
  if state.books() != began { fail Rejection.closing }

  // They may have been retired since.
  if not state.has_statement(customer, month) { return [] }
  state.draw_up(customer, month, draft_horizon(state, month, now)).charges
}

// Returns how far a month's drafts count.
fn draft_horizon(state: State, month: YearMonth, now: Second) -> Second {
  // An adjustment starts from what was billed, which isn't all saved until a close has finished.
  if state.books().is_closing() { fail Rejection.closing }

  period = calendar.period_of(month)
  if now < period.from { fail Rejection.early }
  min(now, period.until)
}

fn listing(status: Str, lines: Str) -> Text { "OK {lines.count("\n")} {status}\n{lines}" }
