// Decides whether a customer can be off the books.
//
// That takes their whole history, and reports would wait while a change read it. So it's reviewed
// in a snapshot, and a change only acts on a review that's still up to date.
part of state

// What a customer's events come to. Only `State.review` makes one.
pub type Review {
  subject: Subject,
  is_running: Bool,  // A resource of any size runs at present, or will.
  is_billed: Bool,   // No statement from the open month on would charge or credit anything.
}

// What was reviewed. Events and withdrawals are only ever added, so their counts show any change.
data Subject {
  customer: Name,
  without: Name?,  // An event that was left out, since it's about to be withdrawn.
  open: YearMonth,
  event_count: Int,
  withdrawal_count: Int,
}

fn State.subject(self, customer: Name, without: Name?) -> Subject {
  Subject {
    customer,
    without,
    open: @books().open,
    event_count: @events.count_under(customer),
    withdrawal_count: @withdrawals.count_under(customer),
  }
}

pub fn State.review(self, customer: Name, without: Name?, now: Second) -> Review {
  books = @books()
  charged = @fixed_charges(customer)
  var reports = @standing_reports(customer)
  reports.retain(report => report.id != without)

  var is_running = false, is_billed = true
  for meter in Meter.all {
    spans = lifetimes.spans(reports, meter, calendar.end_of_time)
    if spans.any(span => span.until > now) { is_running = true }
    if not billing.is_billed_in_full(spans, meter, charged, books.first, books.open) {
      is_billed = false
    }
  }

  Review { subject: @subject(customer, without), is_running, is_billed }
}

// Returns the charges on a customer's statements before the open month's. A month that's being
// closed may not have saved its own yet, but they can no longer change.
fn State.fixed_charges(self, customer: Name) -> List<Charge> {
  month = @books().unclosed
  saved = @earlier_charges(customer, month)
  if not (@is_being_closed(month) and @has_statement(customer, month)) { return saved }
  saved + @draw_up(customer, month, calendar.period_of(month).until).charges
}

pub fn State.is_retired(self, customer: Name) -> Bool {
  @customers.get(customer) is some(known) and known.is_retired()
}

pub type RetirementReceipt = retired | duplicate

// Returns none if it needs an up-to-date review of the customer. Any review will do to refuse, or a
// customer whose reports kept coming would never get an answer.
pub fn State.retire(edit self, customer: Name, review: Review?) -> RetirementReceipt? {
  known = @customers.get(customer) else fail Rejection.missing
  if known.is_retired() { return :duplicate }

  found = try review
  if found.is_running or not found.is_billed { fail Rejection.active }
  if found.subject != @subject(customer, none) { return none }
  @customers.put(customer, known.retired(@books().open))
  :retired
}

fn State.bring_back(edit self, customer: Name) {
  if @customers.get(customer) is some(known) and known.is_retired() {
    @customers.put(customer, known.brought_back(@books().open))
  }
}
