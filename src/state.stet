// The stored data.
part state_rules, state_basis, state_marks, state_review, state_retirement, state_withdrawals

import time { YearMonth }
import server/saved_state
import server/store
import ./billing { Charge }
import ./books { Books }
import ./calendar { Second }
import ./customers { Customer }
import ./events { Event, Meter, Name, Report, WithdrawalRequest, Withdrawal }
import ./lifetimes
import ./rehearsal
import ./rejection { Rejection }
import ./statements { Basis, Statement, WithdrawnReport }

pub data Arrival {
  event: Event,
  open_month: YearMonth,  // The month that was open when it arrived.
  position: Size = 0,     // How many events came before it. The first releases didn't save this.
}

// A statement is saved as it was written, so that no later release can word or count it otherwise.
// Its text may be long, so that's cut into pages, which are saved ahead of the summary.
pub data Summary { charges: List<Charge>, page_count: Size }
pub type Part = page(number: Int, text: Text) | summary(Summary)

pub type State {
  saved_books: Books? = none,
  customers: store.Table<Name, Customer> = store.Table(),
  events: store.Table<(Name, Name), Arrival, store.OnDisk> = store.Table(),
  withdrawals: store.Table<(Name, Name), Withdrawal, store.OnDisk> = store.Table(),
  summaries: store.Table<(Name, YearMonth), Summary, store.OnDisk> = store.Table(),
  pages: store.Table<(Name, YearMonth, Int), Text, store.OnDisk> = store.Table(),
}

pub State is store.Tables

pub const database = saved_state.Database<State>.new()

pub fn State.new() -> State { State {} }

// ## Months

// Starts the books at this month, unless they've been started already. Returns their first month.
pub fn State.begin(edit self, first_month: YearMonth) -> YearMonth {
  if @saved_books is none { @saved_books = Books(first_month) }
  @books().first
}

pub fn State.books(self) -> Books {
  @saved_books else panic("main starts the books before it listens")
}

pub fn State.is_closed(self, month: YearMonth) -> Bool {
  @saved_books is some(saved) and saved.is_closed(month)
}

fn State.is_being_closed(self, month: YearMonth) -> Bool {
  @saved_books is some(saved) and saved.is_being_closed(month)
}

pub fn State.begin_closing(edit self, month: YearMonth, now: Second) {
  var changed = @books()
  changed.begin_closing(month, now)
  @saved_books = changed
}

pub fn State.finish_closing(edit self, month: YearMonth) {
  var changed = @books()
  changed.finish_closing(month)
  @saved_books = changed
}

// ## Events

pub type Receipt = recorded | duplicate | conflict

pub fn State.record(edit self, report: Report) -> Receipt {
  spec id = (report.customer, report.id)
  spec known = (old @events).row(id)

  // An id is recorded the first time that it's seen, and a repeat changes nothing.
  claim (result is :recorded) == (known is none)
  claim if result is not :recorded { identical(self, old self) }
  claim (result is not :conflict) == (@events.row(id)?.event == report.event)
  claim @events.differs_only_at(old @events, id)

  // A new event is saved with the month that's open, and the number of events before it.
  claim if result is :recorded { @events.row(id)?.open_month == @saved_books?.open }
  claim if result is :recorded { @events.row(id)?.position == (old @events).count_in(:all) }

  // It brings its customer back if they were retired, and nobody else.
  claim adds_to_open_month(old self, self)
  claim @customers.differs_only_at(old @customers, report.customer)

  key = (report.customer, report.id)
  if @events.get(key) is some(arrival) {
    return if arrival.event == report.event { :duplicate } else { :conflict }
  }

  open_month = @books().open
  @events.insert(key, Arrival { event: report.event, open_month, position: @events.size() })
  if not @customers.has(report.customer) {
    @customers.insert(report.customer, Customer { since: open_month })
  }

  @bring_back(report.customer)
  :recorded
}

pub fn State.record_all(edit self, reports: [Report]) -> List<Receipt> {
  claim keeps_events(old self, self)
  claim adds_to_open_month(old self, self)

  // Each report gets its own receipt, which is a conflict just if the report isn't what's saved.
  claim result.size == reports.size
  claim every index, report in reports { (result[index] is not :conflict) == @has_saved(report) }

  // No event is saved that wasn't reported.
  claim every report: Report {
    if @has_saved(report) { (old self).has_saved(report) or reports.has(report) }
  }

  var receipts = List<Receipt>()
  for done, report in reports {
    invariant receipts.size == done
    invariant adds_to_open_month(old self, self)  // A batch brings a customer back at most once.
    invariant every index in 0..done {
      @events.row((reports[index].customer, reports[index].id)) is some(arrival)
        and (receipts[index] is not :conflict) == (arrival.event == reports[index].event)
    }

    receipts.push(@record(report))
  }

  receipts
}

spec fn State.has_saved(self, report: Report) -> Bool {
  @events.row((report.customer, report.id))?.event == report.event
}

spec fn keeps_events(before: State, after: State) -> Bool {
  every key: (Name, Name) {
    if before.events.row(key) is some(arrival) { after.events.row(key) == arrival }
  }
}

// Whatever events and customers are new or back count from the open month, and no new event's
// customer is missing or retired.
spec fn adds_to_open_month(before: State, after: State) -> Bool {
  open = before.saved_books?.open
  events_do = every key: (Name, Name) {
    if before.events.row(key) is none and after.events.row(key) is some(arrival) {
      arrival.open_month == open and after.customers.row(key.0)?.is_retired() == false
    }
  }

  customers_do = every name: Name {
    match (before.customers.row(name), after.customers.row(name)) {
      (was, none) => was is none
      (none, some(now)) => now.since == open and not now.is_retired() and now.gaps.is_empty()
      (some(was), some(now)) => now == was or (open is some(month) and now.is_return_of(was, month))
    }
  }

  events_do and customers_do
}

pub fn State.arrival(self, customer: Name, id: Name) -> Arrival? { @events.get((customer, id)) }

// ## Customers

pub fn State.is_retired(self, customer: Name) -> Bool {
  @customers.get(customer) is some(known) and known.is_retired()
}

// A retired customer comes back for a new report, or a withdrawal that leaves something to bill.
fn State.bring_back(edit self, customer: Name) {
  if @customers.get(customer) is some(known) and known.is_retired() {
    @customers.put(customer, known.brought_back(@books().open))
  }
}

spec fn State.is_listed(self, customer: Name, month: YearMonth) -> Bool {
  known = @customers.row(customer) else return false
  if known.retired_from is some(from) and month >= from { return false }
  known.since <= month and every gap in known.gaps { month < gap.from or month >= gap.until }
}

pub fn State.has_statement(self, customer: Name, month: YearMonth) -> Bool {
  claim result == @is_listed(customer, month)

  @customers.get(customer) is some(known) and known.has_statement(month)
}

// Returns every customer in order of name, including those who are retired.
pub fn State.all_customers(self) -> List<Name> {
  claim every customer: Name {
    result.has(customer) == (@customers.row(customer) is not none)
  }

  claim result.all_distinct(customer => customer)

  @customers.all().keys()
}

// Returns the customers who have a statement for a month, in order of name.
pub fn State.customers_in(self, month: YearMonth) -> List<Name> {
  claim every customer: Name { result.has(customer) == @is_listed(customer, month) }
  claim result.all_distinct(customer => customer)

  @all_customers().filter(customer => @has_statement(customer, month))
}

// ## Statements

// Saves parts of customers' statements for the month that's being closed. If two clients close it
// at once, they save the same parts, and the slower one's are dropped once the month is closed.
pub fn State.save_parts(edit self, month: YearMonth, parts: [(Name, Part)]) {
  if @is_closed(month) { return }
  if not @is_being_closed(month) { panic("a close begins before it saves anything") }
  for (customer, part) in parts {
    invariant every key: (Name, YearMonth) {
      (key.1 == month and @summaries.row(key) is not none)
        or @summaries.row(key) == (old @summaries).row(key)
    }

    invariant every key: (Name, YearMonth, Int) {
      (key.1 == month and @pages.row(key) is not none) or @pages.row(key) == (old @pages).row(key)
    }

    match part {
      :page(number, text) => @pages.put((customer, month, number), text)
      :summary(summary) => {
        if not @has_pages(customer, month, summary.page_count) {
          panic("a summary comes after its pages")
        }

        @summaries.put((customer, month), summary)
      }
    }
  }
}

fn State.has_pages(self, customer: Name, month: YearMonth, count: Size) -> Bool {
  claim result == every number in 0..count { @pages.row((customer, month, number)) is not none }

  for number in 0..count {
    if not @pages.has((customer, month, number)) { return false }
  }

  true
}

pub spec fn State.has_summary(self, customer: Name, month: YearMonth) -> Bool {
  @summaries.row((customer, month)) is not none
}

pub fn State.summary(self, customer: Name, month: YearMonth) -> Summary? {
  @summaries.get((customer, month))
}

// Returns a customer's statement for a closed month.
pub fn State.closed_text(self, customer: Name, month: YearMonth) -> Text? {
  // It's the saved pages in order, and so depends on nothing that can change.
  claim match @summaries.row((customer, month)) {
    some(summary) =>
      result is some(text) and text.bytes == @joined_pages(customer, month, summary.page_count)
    none => result is none
  }

  var text = ""
  for number in 0..(try @summary(customer, month)).page_count {
    text.add(@pages.get((customer, month, number)) else panic("pages are saved before a summary"))
  }

  text
}

spec fn State.joined_pages(self, customer: Name, month: YearMonth, count: Size) -> [u8] {
  if count == 0 { return [] }
  page = @pages.row((customer, month, count - 1)) else return []
  @joined_pages(customer, month, count - 1) + page.bytes
}
