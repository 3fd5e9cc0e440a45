// Finds the events that stood at one moment, in a snapshot from any later one.
part of state

// Events are only ever added, and know their positions, so a count says which had come.
pub type Mark { event_count: Size, withdrawn: Set<(Name, Name)> }

pub fn State.mark(self) -> Mark {
  claim result.event_count == @events.count_in(:all)
  claim every key: (Name, Name) {
    result.withdrawn.has(key) == (@withdrawals.row(key) is not none)
  }

  Mark { event_count: @events.size(), withdrawn: Set.of(@withdrawals.all().keys()) }
}

// Returns a customer's events that had come, and hadn't been withdrawn, when the mark was made.
pub fn State.reports_at(self, customer: Name, mark: Mark) -> List<Report> {
  claim result.all_distinct(report => report.id)
  claim every report: Report {
    result.has(report) == (report.customer == customer and @stood_at(report, mark))
  }

  var reports = List<Report>()
  for row in @events.all().under(customer) {
    invariant reports.all_distinct(report => report.id)
    invariant every report: Report {
      reports.has(report)
        == (report.customer == customer
          and @stood_at(report, mark)
          and _rest.rows_left().get((customer, report.id)) is none)
    }

    Arrival { event, position, .. } = row.value()
    key = row.key()
    if position < mark.event_count and not mark.withdrawn.has(key) {
      reports.push(Report { customer, id: key.1, event })
    }
  }

  reports
}

spec fn State.stood_at(self, report: Report, mark: Mark) -> Bool {
  key = (report.customer, report.id)
  @events.row(key) is some(arrival)
    and arrival.event == report.event
    and arrival.position < mark.event_count
    and not mark.withdrawn.has(key)
}
