// Finds the events and earlier charges for a customer's statement.
part of state

// Draws up a customer's statement for a month that isn't closed, counting up to `horizon`.
pub fn State.draw_up(self, customer: Name, month: YearMonth, horizon: Second) -> Statement {
  claim @is_settled_by(result.charges, customer, month, horizon)

  basis = @basis(customer, month, horizon)
  statement = statements.draw_up(basis)
  prove every reports: List<Report> {
    if @are_events_of(customer, month, reports) { is_permutation(basis.reports, reports) }
  } by {
    same_events(self, customer, month, basis.reports, reports)
  }

  prove every meter: Meter {
    every reports: List<Report> {
      if @are_events_of(customer, month, reports) {
        lifetimes.spans(reports, meter, horizon) == lifetimes.spans(basis.reports, meter, horizon)
      }
    }
  } by {
    lifetimes.order_is_ignored(basis.reports, reports, meter, horizon)
  }

  prove every each_month: YearMonth {
    every meter: Meter {
      billing.total(basis.earlier, each_month, meter)
        == billing.total(@charges_before(customer, month), each_month, meter)
    }
  }

  statement
}

// Whether the customer's earlier statements and these charges add up to what their events measure.
// That's for every month since the first, or for just its own if the statement isn't the next one.
// The events may be in any order, and it doesn't matter in which month each of them came.
pub spec fn State.is_settled_by(
  self,
  charges: [Charge],
  customer: Name,
  month: YearMonth,
  horizon: Second,
) -> Bool {
  books = @saved_books else return false
  since = if month == books.unclosed { books.first } else { month }
  earlier = @charges_before(customer, month)
  every reports: List<Report> {
    every meter: Meter {
      every each_month: YearMonth {
        if @are_events_of(customer, month, reports) and since <= each_month <= month {
          was = billing.total(earlier, each_month, meter)
          now = billing.used(lifetimes.spans(reports, meter, horizon), each_month, meter)
          was + billing.total(charges, each_month, meter) == now
            and billing.ticks_of(was) + billing.total_ticks(charges, each_month, meter)
              == billing.ticks_of(now)
        }
      }
    }
  }
}

proof fn same_events(
  state: State,
  customer: Name,
  month: YearMonth,
  one: [Report],
  other: [Report],
) {
  require state.are_events_of(customer, month, one), state.are_events_of(customer, month, other)
  claim is_permutation(one, other)
}

// Gathers what a statement is drawn up from. Once the month has begun to close this no longer
// changes, since new events and withdrawals count from the next month.
fn State.basis(self, customer: Name, month: YearMonth, horizon: Second) -> Basis {
  claim result.customer == customer and result.month == month and result.horizon == horizon
  claim @saved_books is some(books)
    and result.since == if month == books.unclosed { books.first } else { month }

  // It has all of the customer's events that stood at the close, once each, and no others.
  claim @are_events_of(customer, month, result.reports)

  // Those that came before the previous close are first.
  claim every index, report in result.reports {
    (index < result.settled_count) == (@events.row((customer, report.id))?.open_month != month)
  }

  // It has just the events that counted at that close and no longer do, with their withdrawals.
  claim every each: WithdrawnReport {
    result.withdrawn.has(each) == @is_newly_withdrawn(each, customer, month)
  }

  // It has all of the charges on the customer's earlier statements, and no others.
  claim is_permutation(result.earlier, @charges_before(customer, month))

  (reports, settled_count) = @counted_reports(customer, month)
  withdrawn = @newly_withdrawn(customer, month)
  earlier = @earlier_charges(customer, month)

  // Adjustments go on the very next statement, so the drafts for later months have none.
  since = if month == @books().unclosed { @books().first } else { month }
  Basis { customer, month, since, horizon, reports, settled_count, withdrawn, earlier }
}

// Returns the customer's events that count on a month's statement, and how many of them came before
// the previous close. Those are first.
fn State.counted_reports(self, customer: Name, month: YearMonth) -> (List<Report>, Size) {
  claim @are_events_of(customer, month, result.0)
  claim result.1 <= result.0.size
  claim every index, report in result.0 {
    (index < result.1) == (@events.row((customer, report.id))?.open_month != month)
  }

  withdrawn_ids = @ids_withdrawn_by(customer, month)
  var reports = List<Report>(), recent = List<Report>()
  for row in @events.all().under(customer) {
    invariant every report in reports {
      report.customer == customer
        and @counts_in(report, month)
        and @events.row((customer, report.id))?.open_month != month
        and _rest.rows_left().get((customer, report.id)) is none
    }

    invariant every report in recent {
      report.customer == customer
        and @counts_in(report, month)
        and @events.row((customer, report.id))?.open_month == month
        and _rest.rows_left().get((customer, report.id)) is none
    }

    invariant reports.all_distinct(report => report.id) and recent.all_distinct(report => report.id)
    invariant every report: Report {
      if report.customer == customer and @counts_in(report, month) {
        reports.has(report)
          or recent.has(report)
          or _rest.rows_left().get((customer, report.id)) is not none
      }
    }

    Arrival { event, open_month, .. } = row.value()
    report = Report { customer, id: row.key().1, event }
    if withdrawn_ids.has(report.id) { continue }

    if open_month < month {
      reports.push(report)
    } else if open_month == month {
      recent.push(report)
    }
  }

  settled_count = reports.size
  reports.append(recent)
  (reports, settled_count)
}

// These are read in one walk, since a lookup for each event would double the time of a close.
fn State.ids_withdrawn_by(self, customer: Name, month: YearMonth) -> Set<Name> {
  claim every id: Name {
    result.has(id) == (@withdrawal_by((customer, id), month) is not none)
  }

  var ids = Set<Name>()
  for row in @withdrawals.all().under(customer) {
    invariant every id: Name {
      ids.has(id)
        == (@withdrawal_by((customer, id), month) is not none
          and _rest.rows_left().get((customer, id)) is none)
    }

    if row.value().open_month <= month { ids.add(row.key().1) }
  }

  ids
}

// Returns the events that counted at the previous close and no longer do, in order of arrival.
fn State.newly_withdrawn(self, customer: Name, month: YearMonth) -> List<WithdrawnReport> {
  claim every each: WithdrawnReport {
    result.has(each) == @is_newly_withdrawn(each, customer, month)
  }

  var found = List<((YearMonth, Size), WithdrawnReport)>()
  for row in @withdrawals.all().under(customer) {
    invariant every pair in found { @is_newly_withdrawn(pair.1, customer, month) }
    invariant every each: WithdrawnReport {
      if @is_newly_withdrawn(each, customer, month) {
        (any pair in found { pair.1 == each })
          or _rest.rows_left().get((customer, each.report.id)) is not none
      }
    }

    (id, withdrawal) = (row.key().1, row.value())
    if withdrawal.open_month != month { continue }

    Arrival { event, open_month, position } =
      @arrival(customer, id) else panic("only a saved event is withdrawn")
    if open_month < month {
      report = Report { customer, id, event }
      found.push(((open_month, position), WithdrawnReport { report, withdrawal }))
    }
  }

  // Events that were saved without a position go by their month, and stay in order of id within it.
  found.sort_by(((arrived, _)) => arrived)
  found.map(((_, withdrawn)) => withdrawn)
}

fn State.earlier_charges(self, customer: Name, month: YearMonth) -> List<Charge> {
  claim is_permutation(result, @charges_before(customer, month))

  rows = @summaries.all().under(customer).to_list()
  spec own = @summaries.entries().filter(row => row.0.0 == customer)
  prove is_permutation(rows, own) by {
    prove every row in rows { own.has(row) }
    prove every row in own { rows.has(row) }
    prove rows.all_distinct(row => row.0)
    prove own.all_distinct(row => row.0)
  }

  spec kept = rows.filter(row => row.0.1 < month)
  spec wanted = @summaries.entries().filter(row => row.0.0 == customer and row.0.1 < month)
  proof same_charges(kept, wanted)
  rows.filter(row => row.0.1 < month).flat_map(row => copy row.1.charges)
}

// Whether these are the customer's events that count on a month's statement, once each in any
// order.
spec fn State.are_events_of(self, customer: Name, month: YearMonth, reports: [Report]) -> Bool {
  reports.all_distinct(report => report.id) and every report: Report {
    reports.has(report) == (report.customer == customer and @counts_in(report, month))
  }
}

spec fn State.counts_in(self, report: Report, month: YearMonth) -> Bool {
  @events.row((report.customer, report.id)) is some(arrival)
    and arrival.event == report.event
    and arrival.open_month <= month
    and @withdrawal_by((report.customer, report.id), month) is none
}

spec fn State.is_newly_withdrawn(
  self,
  withdrawn: WithdrawnReport,
  customer: Name,
  month: YearMonth,
) -> Bool {
  key = (customer, withdrawn.report.id)
  withdrawn.report.customer == customer
    and @events.row(key) is some(arrival)
    and arrival.event == withdrawn.report.event
    and arrival.open_month < month
    and @withdrawals.row(key) == withdrawn.withdrawal
    and withdrawn.withdrawal.open_month == month
}

// An event's withdrawal, if that came before the month began to close.
spec fn State.withdrawal_by(self, key: (Name, Name), month: YearMonth) -> Withdrawal? {
  withdrawal = try @withdrawals.row(key)
  if withdrawal.open_month <= month { withdrawal } else { none }
}

spec fn State.charges_before(self, customer: Name, month: YearMonth) -> [Charge] {
  @summaries.entries()
    .filter(row => row.0.0 == customer and row.0.1 < month)
    .flat_map(row => row.1.charges)
}

proof fn same_charges(one: [((Name, YearMonth), Summary)], other: [((Name, YearMonth), Summary)]) {
  require is_permutation(one, other)
  claim is_permutation(one.flat_map(row => row.1.charges), other.flat_map(row => row.1.charges))

  // A charge's count is a sum over the rows, and a sum doesn't depend on their order.
  prove every charge: Charge {
    one.flat_map(row => row.1.charges).count_of(charge)
      == other.flat_map(row => row.1.charges).count_of(charge)
  } by {
    count_in_rows(one, charge)
    count_in_rows(other, charge)                                        // Both counts are sums,
    permutation_sum(one, other, row => row.1.charges.count_of(charge))  // which are equal.
  }
}

proof fn count_in_rows(rows: [((Name, YearMonth), Summary)], charge: Charge) {
  claim rows.flat_map(row => row.1.charges).count_of(charge)
    == rows.sum(row => row.1.charges.count_of(charge))
}
