// Finds the events and earlier charges for a customer's statement.
part of state

// Gathers what a statement is drawn up from, for a month that isn't closed. Once the month has
// begun to close this no longer changes, since new events count from the next month.
pub fn State.basis(self, customer: Name, month: YearMonth, horizon: Second) -> Basis {
  var reports = List<Report>(), recent = List<Report>()
  for row in @events.all().under(customer) {
    Arrival { event, open_month } = row.value()
    report = Report { customer, id: row.key().1, event }
    if open_month < month {
      reports.push(report)
    } else if open_month == month {
      recent.push(report)
    }
  }

  settled_count = reports.size
  reports.append(recent)
  earlier = @summaries.all().under(customer).values().flat_map(summary => copy summary.charges)

  // Adjustments go on the very next statement, so the drafts for later months have none.
  since = if month == @books().unclosed { @books().first } else { month }
  Basis { customer, month, since, horizon, reports, settled_count, earlier }
}
