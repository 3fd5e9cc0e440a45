// The stored data, and the rules that every change to it has to follow.
import server/saved_state
import server/store
import ./events { Event, Name, Report }

pub type State {
  // By customer and event id.
  events: store.Table<(Name, Name), Event, store.OnDisk> = store.Table(),
}

pub State is store.Tables

pub const database = saved_state.Database<State>.new()

pub State is saved_state.Stored {
  fn rules(before: State, after: State, edit tx: saved_state.Tx) {
    events_are_fixed = after.events.all_old_rows(before.events, _ => false)
    tx.guard_rule("an event is never changed or removed", events_are_fixed)
  }
}

pub type Receipt = recorded | duplicate | conflict

pub fn State.record(edit self, report: Report) -> Receipt {
  key = (report.customer, report.id)
  if @events.get(key) is some(known) {
    return if known == report.event { :duplicate } else { :conflict }
  }

  @events.insert(key, report.event)
  :recorded
}
