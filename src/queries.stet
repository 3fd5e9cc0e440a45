// The commands that only read.
import time { YearMonth }
import ./calendar { Second }
import ./events { Name, Report }
import ./protocol { Query }
import ./rejection { Rejection }
import ./state { State }
import ./statements

// Returns the reply.
pub fn run(state: State, query: Query, now: Second) -> Text {
  match query {
    :statement(customer, month) => statement(state, customer, month, now)
    :totals(month) => totals(state, month, now)
    :event(customer, id) => {
      arrival = state.arrival(customer, id) else fail Rejection.missing
      report = Report { customer, id, event: arrival.event }
      withdrawn = match state.withdrawal(customer, id) {
        some(withdrawal) => " withdrawn={withdrawal.open_month} {withdrawal.who_and_why()}"
        none => ""
      }

      "OK {arrival.open_month} {report.line()}{withdrawn}\n"
    }
    :status => {
      books = state.books()
      closing = if books.is_closing() { " closing={books.unclosed}" } else { "" }
      "OK first={books.first} open={books.open}{closing}\n"
    }
  }
}

fn statement(state: State, customer: Name, month: YearMonth, now: Second) -> Text {
  if not state.has_statement(customer, month) { fail Rejection.missing }
  if state.is_closed(month) {
    text = state.closed_text(customer, month) else panic("a close saves every statement")
    return listing("closed", text)
  }

  listing("draft", state.draw_up(customer, month, draft_horizon(state, month, now)).text)
}

// Lists every customer's charges for a month, without their traces.
fn totals(state: State, month: YearMonth, now: Second) -> Text {
  if month < state.books().first { fail Rejection.missing }
  draft_until: Second? = if state.is_closed(month) {
    none
  } else {
    draft_horizon(state, month, now)
  }

  var text = ""
  for customer in state.customers_in(month) {
    charges = match draft_until {
      some(horizon) => state.draw_up(customer, month, horizon).charges
      none => state.summary(customer, month)?.charges else panic("a close saves every statement")
    }

    for charge in charges { text.add(statements.charge_line(customer, month, charge)) }
  }

  listing(if draft_until is none { "closed" } else { "draft" }, text)
}

// Returns how far a month's drafts count.
fn draft_horizon(state: State, month: YearMonth, now: Second) -> Second {
  // An adjustment starts from what was billed, which isn't all saved until a close has finished.
  if state.books().is_closing() { fail Rejection.closing }

  period = calendar.period_of(month)
  if now < period.from { fail Rejection.early }
  min(now, period.until)
}

fn listing(status: Str, lines: Str) -> Text { "OK {lines.count("\n")} {status}\n{lines}" }
