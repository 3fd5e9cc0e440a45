// Reviews a customer's history, to find whether they have anything running or left to bill. A
// retirement needs that, and so does a withdrawal for a customer who is retired.
//
// Reports would wait while a change read a whole history. So it's reviewed in a snapshot, and a
// change only acts on a review that's still up to date.
part of state

// Only `State.review` makes one.
pub type Review {
  subject: Subject,
  left_out: Size,  // How many of the subject's withdrawals the verdict comes after.
  verdict: Verdict,
}

// What a customer's events come to.
data Verdict {
  is_running: Bool,  // A resource of any size runs at present, or will.
  is_billed: Bool,   // No statement from the open month on would charge or credit anything.
}

// The latest review of each customer that a change has asked for.
pub type Reviews = Map<Name, Review>

// A change that lacks an up-to-date review does nothing, and says which ones to try again with.
pub type Outcome<T> =
  | done(T)
  | needs_reviews(Map<Name, List<Name>>)  // Of these customers, without these events.

// What was reviewed. Events and withdrawals are only ever added, so their counts show any change.
data Subject {
  customer: Name,
  without: List<Name>,  // Events that are about to be withdrawn, in that order.
  open: YearMonth,
  event_count: Int,
  withdrawal_count: Int,
}

fn State.subject(self, customer: Name, without: [Name]) -> Subject {
  claim @is_current(result, customer, without)
  claim every other: Subject {
    if @is_current(other, customer, without) { other == result }
  }

  Subject {
    customer,
    without,
    open: @books().open,
    event_count: @events.count_under(customer),
    withdrawal_count: @withdrawals.count_under(customer),
  }
}

spec fn State.is_current(self, subject: Subject, customer: Name, without: [Name]) -> Bool {
  subject.customer == customer
    and subject.without == without
    and subject.open == @saved_books?.open
    and subject.event_count == @events.count_in(:under(customer))
    and subject.withdrawal_count == @withdrawals.count_in(:under(customer))
}

// Reviews a customer as they'd be after some withdrawals. It stops at the first that leaves
// something to bill, since that brings them back even if a later one takes it away again.
pub fn State.review(self, customer: Name, without: [Name], now: Second) -> Review {
  claim @is_current(result.subject, customer, without)

  // It only stops short at a withdrawal that does leave something to bill.
  claim result.left_out == without.size
    or (0 < result.left_out < without.size and not result.verdict.is_billed)

  // It's judged on all of the customer's other events that stand, and all of their fixed charges.
  claim any standing: List<Report> {
    any fixed: List<Charge> {
      @saved_books is some(saved)
        and @are_events_of(customer, saved.open, standing)
        and @are_fixed_charges(customer, fixed)
        and result.verdict.describes(
          other_than(standing, without.first_items(result.left_out)),
          fixed,
          saved,
          now,
        )
    }
  }

  // The charges may have to be worked out, so they're read last.
  books = @books()
  subject = @subject(customer, without)
  reports = @standing_reports(customer)
  charged = @fixed_charges(customer)
  (left_out, verdict) = judge_in_turn(reports, without, charged, books, now)
  Review { subject, left_out, verdict }
}

// Leaves out `ids` in turn, up to the first that leaves something to bill. Returns how many it left
// out, and the verdict then. The rehearsal only proposes where to stop, and the history is then
// measured in full.
fn judge_in_turn(
  take reports: List<Report>,
  ids: [Name],
  charged: [Charge],
  books: Books,
  now: Second,
) -> (Size, Verdict) {
  claim result.0 == ids.size or (0 < result.0 < ids.size and not result.1.is_billed)
  claim result.1.describes(other_than(old reports, ids.first_items(result.0)), charged, books, now)

  // The last id needn't be rehearsed, since what it leaves is measured at the end in any case. That
  // spares a lone withdrawal the rehearsal, and saves measuring the same history twice.
  all_but_last = ids.first_items(max(ids.size - 1, 0))
  if rehearsal.first_change(reports, all_but_last, books.first, books.open) is some(position) {
    early = judge(leave_out(reports, ids.first_items(position + 1)), charged, books, now)
    if not early.is_billed { return (position + 1, early) }
  }

  (ids.size, judge(leave_out(reports, ids), charged, books, now))
}

spec fn other_than(reports: [Report], ids: [Name]) -> [Report] {
  reports.filter(report => not ids.has(report.id))
}

fn leave_out(take reports: List<Report>, ids: [Name]) -> List<Report> {
  claim result == other_than(old reports, ids)

  gone = Set.of(ids)
  reports.retain(report => not gone.has(report.id))
  reports
}

fn judge(reports: [Report], charged: [Charge], books: Books, now: Second) -> Verdict {
  claim result.describes(reports, charged, books, now)

  var is_running = false, is_billed = true
  for meter in Meter.all {
    spans = lifetimes.spans(reports, meter, calendar.end_of_time)
    if spans.any(span => span.until > now) { is_running = true }
    if not billing.is_billed_in_full(spans, meter, charged, books.first, books.open) {
      is_billed = false
    }
  }

  Verdict { is_running, is_billed }
}

spec fn Verdict.describes(
  self,
  reports: [Report],
  fixed: [Charge],
  books: Books,
  now: Second,
) -> Bool {
  is_running = any meter: Meter {
    any span in lifetimes.spans(reports, meter, calendar.end_of_time) { span.until > now }
  }

  is_billed = every meter: Meter {
    spans = lifetimes.spans(reports, meter, calendar.end_of_time)
    billing.leaves_nothing(spans, meter, fixed, books.first, books.open)
  }

  @is_running == is_running and @is_billed == is_billed
}

// Returns all of a customer's events that aren't withdrawn, which are those of the open month's
// statement.
fn State.standing_reports(self, customer: Name) -> List<Report> {
  claim @saved_books is some(books) and @are_events_of(customer, books.open, result)

  (reports, _) = @counted_reports(customer, @books().open)
  reports
}

// Returns the charges on a customer's statements before the open month's. A month that's being
// closed may not have saved its own yet, but they can no longer change.
fn State.fixed_charges(self, customer: Name) -> List<Charge> {
  claim @are_fixed_charges(customer, result)

  month = @books().unclosed
  saved = @earlier_charges(customer, month)
  if not (@is_being_closed(month) and @has_statement(customer, month)) { return saved }
  saved + @draw_up(customer, month, calendar.period_of(month).until).charges
}

spec fn State.are_fixed_charges(self, customer: Name, charges: [Charge]) -> Bool {
  month = @saved_books?.unclosed else return false
  saved = @charges_before(customer, month)
  if not (@is_being_closed(month) and @is_listed(customer, month)) {
    return is_permutation(charges, saved)
  }

  saved.size <= charges.size
    and is_permutation(charges[..saved.size], saved)
    and @is_settled_by(charges[saved.size..], customer, month, calendar.period_of(month).until)
}
