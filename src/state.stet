// The stored data, and the rules that every change to it has to follow.
import time { YearMonth }
import server/saved_state
import server/store
import ./events { Event, Name, Report }

pub type State {
  // Usage before this month isn't billed. It's none only until the first start has saved it.
  pub readonly first_month: YearMonth? = none,

  // By customer and event id.
  events: store.Table<(Name, Name), Event, store.OnDisk> = store.Table(),
}

pub State is store.Tables

pub const database = saved_state.Database<State>.new()

pub fn State.new() -> State { State {} }

pub State is saved_state.Stored {
  fn rules(before: State, after: State, edit tx: saved_state.Tx) {
    events_are_fixed = after.events.all_old_rows(before.events, _ => false)
    tx.guard_rule("an event is never changed or removed", events_are_fixed)
  }
}

// Saves the first month, unless one has been saved already. Returns the one that holds.
pub fn State.begin(edit self, first_month: YearMonth) -> YearMonth {
  if @first_month is some(saved) { return saved }
  @first_month = first_month
  first_month
}

pub type Receipt = recorded | duplicate | conflict

pub fn State.record(edit self, report: Report) -> Receipt {
  key = (report.customer, report.id)
  if @events.get(key) is some(known) {
    return if known == report.event { :duplicate } else { :conflict }
  }

  @events.insert(key, report.event)
  :recorded
}

pub fn State.reports_of(self, customer: Name) -> List<Report> {
  @events.all().under(customer).map(row => Report { customer, id: row.key().1, event: row.value() })
}
