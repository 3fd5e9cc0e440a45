// The commands that only read.
import time { YearMonth }
import ./calendar { Second }
import ./events { Name }
import ./protocol { Query }
import ./rejection { Rejection }
import ./state { State }
import ./statements

// Returns the reply.
pub fn run(state: State, query: Query, now: Second) -> Text {
  match query {
    :statement(customer, month) => statement(state, customer, month, now)
  }
}

fn statement(state: State, customer: Name, month: YearMonth, now: Second) -> Text {
  if not state.has_statement(customer, month) { fail Rejection.missing }
  if state.is_closed(month) {
    text = state.closed_text(customer, month) else panic("a close saves every statement")
    return listing("closed", text)
  }

  basis = state.basis(customer, month, draft_horizon(state, month, now))
  listing("draft", statements.draw_up(basis).text)
}

// Returns how far a month's drafts count.
fn draft_horizon(state: State, month: YearMonth, now: Second) -> Second {
  // An adjustment starts from what was billed, which isn't all saved until a close has finished.
  if state.books().is_closing() { fail Rejection.closing }

  period = calendar.period_of(month)
  if now < period.from { fail Rejection.early }
  min(now, period.until)
}

fn listing(status: Str, lines: Str) -> Text { "OK {lines.count("\n")} {status}\n{lines}" }
