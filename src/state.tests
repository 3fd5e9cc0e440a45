// What the tests of this module's parts share.
import ./helpers { october }

const stop = Event { meter: :seats, resource: "ann", at: 0, action: :stop }

// Returns a State in which October is closed.
fn in_november() -> State {
  var state = State.new()
  _ = state.begin(october)
  _ = state.record(Report { customer: "acme", id: "e1", event: stop })
  state.begin_closing(october, calendar.period_of(october).until)
  state.save_parts(october, [("acme", :page(0, "text")), ("acme", summary_of(1))])
  state.finish_closing(october)
  state
}

fn summary_of(page_count: Size) -> Part { :summary(Summary { charges: [], page_count }) }

fn typo(id: Name) -> WithdrawalRequest {
  WithdrawalRequest { customer: "acme", id, reason: "typo" }
}
