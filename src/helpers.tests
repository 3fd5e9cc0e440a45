// What the tests of several modules share.
import time { YearMonth }
import ./calendar
import ./closing
import ./events { Event, Report }
import ./protocol
import ./queries
import ./rejection { Rejection }
import ./replies
import ./reviewing
import ./snapshots { Snapshot }
import ./state { State }
import ./suspect_list

// The books begin with October, and the present is in January.
pub const october = YearMonth { year: 2026, month: 10 }
pub const november = YearMonth { year: 2026, month: 11 }
pub const december = YearMonth { year: 2026, month: 12 }
pub const now = calendar.parse_second("2027-01-06T00:00:00Z") else panic("that's a time")

// Two workers run for three hours, and stop an hour before the end of October.
pub const start_web = "START acme e1 workers web 2026-10-31T20:00:00Z 2"
pub const stop_web = "STOP acme e2 workers web 2026-10-31T23:00:00Z"

// Returns acme's reports of these events, whose ids are e0, e1 and so on.
pub fn numbered(events: [Event]) -> List<Report> {
  List.filled_by(events.size, n => Report { customer: "acme", id: "e{n}", event: events[n] })
}

pub fn snapshot_of(state: State) -> Snapshot { Snapshot { state: Frozen.of(copy state), now } }

// Handles a request as talk.stet does, but without a disk, at the time `now`, and for ann.
pub fn send(edit state: State, line: Str) -> Text {
  // Nothing else changes the state, so one snapshot does for all of a request's reads.
  before = snapshot_of(state)
  reply = match protocol.parse(line) {
    :report(report) => replies.to_reports(state.record_all([report]))
    :withdraw(request) => replies.to_withdrawals(
      reviewing.until_done(() => before, reviews => state.withdraw_all([request], "ann", reviews))
    )
    :retire(customer) => replies.to_retirement(
      reviewing.until_done(() => before, reviews => state.retire(customer, reviews))
    )
    :close(month) => {
      state.begin_closing(month, now)
      for customer in state.customers_in(month) {
        parts = closing.parts_to_save(state, customer, month)
        state.save_parts(month, parts.map(part => (customer, part)))
      }

      state.finish_closing(month)
      replies.closed
    }
    :suspects(cutoff) => {
      var sent = ""
      rest = suspect_list.write(() => before, cutoff, piece => sent.add(piece))
      sent + rest
    }
    :query(query) => queries.run(() => before, query)
  } catch e {
    Rejection(reason) = e else panic("there's no disk to fail")
    replies.refusal(reason)
  }

  reply.trim_end()
}

pub fn state_after(lines: [Str]) -> State {
  var state = State.new()
  _ = state.begin(october)
  for line in lines { expect send(edit state, line).starts_with("OK") }

  state
}

// Returns a statement's charges, without their traces.
pub fn charge_lines_of(edit state: State, request: Str) -> List<Text> {
  reply = send(edit state, request)
  reply.lines()[1..].filter(line => not line.starts_with(" ")).map(line => Text(line))
}
