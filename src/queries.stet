// The commands that only read.
import time { YearMonth }
import ./calendar { Second }
import ./events { Name }
import ./protocol { Query }
import ./rejection { Rejection }
import ./state { State }
import ./statements { Basis }

// Returns the reply.
pub fn run(state: State, query: Query, now: Second) -> Text {
  match query {
    :statement(customer, month) => statement(state, customer, month, now)
  }
}

fn statement(state: State, customer: Name, month: YearMonth, now: Second) -> Text {
  first_month = state.first_month else panic("main saves the first month before it listens")
  reports = state.reports_of(customer)
  if month < first_month or reports.is_empty() { fail Rejection.missing }

  period = calendar.period_of(month)
  if now < period.from { fail Rejection.early }
  horizon = min(now, period.until)
  basis = Basis { customer, month, since: month, horizon, reports, settled_count: 0, earlier: [] }
  listing("draft", statements.draw_up(basis).text)
}

fn listing(status: Str, lines: Str) -> Text { "OK {lines.count("\n")} {status}\n{lines}" }
