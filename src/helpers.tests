import time { YearMonth }
import ./calendar
import ./closing
import ./protocol
import ./queries
import ./rejection { Rejection }
import ./replies
import ./reviewing
import ./snapshots { Snapshot }
import ./state { State }
import ./suspect_list

pub const now = calendar.parse_second("2027-01-06T00:00:00Z") else panic("that's a time")

pub fn snapshot_of(state: State) -> Snapshot { Snapshot { state: Frozen.of(copy state), now } }

// Handles a request as talk.stet does, but without a disk, at the time `now`, and for ann.
pub fn send(edit state: State, line: Str) -> Text {
  // Nothing else changes the state, so one snapshot does for all of a request's reads.
  before = snapshot_of(state)
  reply = match protocol.parse(line) {
    :report(report) => replies.to_reports(state.record_all([report]))
    :withdraw(request) => replies.to_withdrawals(
      reviewing.until_done(() => before, reviews => state.withdraw_all([request], "ann", reviews))
    )
    :retire(customer) => replies.to_retirement(
      reviewing.until_done(() => before, reviews => state.retire(customer, reviews))
    )
    :close(month) => {
      state.begin_closing(month, now)
      for customer in state.customers_in(month) {
        parts = closing.parts_to_save(state, customer, month)
        state.save_parts(month, parts.map(part => (customer, part)))
      }

      state.finish_closing(month)
      replies.closed
    }
    :suspects(cutoff) => {
      var sent = ""
      rest = suspect_list.write(() => before, cutoff, piece => sent.add(piece))
      sent + rest
    }
    :query(query) => queries.run(() => before, query)
  } catch e {
    Rejection(reason) = e else panic("there's no disk to fail")
    replies.refusal(reason)
  }

  reply.trim_end()
}

pub fn state_after(lines: [Str]) -> State {
  var state = State.new()
  _ = state.begin(YearMonth { year: 2026, month: 10 })
  for line in lines { expect send(edit state, line).starts_with("OK") }

  state
}
