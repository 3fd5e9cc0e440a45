// Splits spans at the ends of a period, and measures them.
import ./calendar { Period, Second }
import ./events { Meter }
import ./lifetimes { Span }

// Worker-seconds, or seats. An Int would be too small for a few million of the largest resources.
pub type Quantity = i128

// The units that these spans have in use at an instant.
pub spec fn in_use(spans: [Span], instant: Int) -> Int {
  spans.sum(span => if span.from <= instant < span.until { span.units } else { 0 })
}

// The worker-seconds of a span that fall in a period.
pub spec fn seconds_in(span: Span, period: Period) -> Int {
  span.units * max(min(span.until, period.until) - max(span.from, period.from), 0)
}

// Returns the parts of these spans that lie in a period.
pub fn within(spans: [Span], period: Period) -> List<Span> {
  claim result.sum(span => worker_seconds(span)) == spans.sum(span => seconds_in(span, period))

  // At each instant of the period the parts have the units that the spans had, and otherwise none.
  claim every instant: Second {
    in_use(result, instant)
      == if period.from <= instant < period.until { in_use(spans, instant) } else { 0 }
  }

  spans.filter_map(span => clip(span, period))
}

fn clip(span: Span, period: Period) -> Span? {
  from = max(span.from, period.from)
  until = min(span.until, period.until)
  if from >= until { return none }

  // An event at the period's end or after it has no bearing on the period.
  Span { ..span, from, until, ended: if until < period.until { span.ended } else { [] } }
}

pub fn measure(spans: [Span], meter: Meter) -> Quantity {
  match meter {
    :workers => spans.sum(span => worker_seconds(span))
    :seats => peak(spans)?.seats else 0
  }
}

pub fn worker_seconds(span: Span) -> Quantity { i128(span.units) * (span.until - span.from) }

// The most seats that were in use at once, and the first second at which they were.
pub data Peak { seats: Quantity, at: Second }

// Seats that were taken, or if it's negative, released.
data Change { at: Second, seats: Int }

// Returns none if no seat was ever in use.
pub fn peak(spans: [Span]) -> Peak? {
  // No instant has more seats in use than the peak, and the peak's own instant has that many.
  claim every instant: Second { in_use(spans, instant) <= (result?.seats else 0) }
  claim if result is some(found) { in_use(spans, found.at) == found.seats }

  changes = changes_in_order(spans)
  var seats: Quantity = 0, highest: Peak? = none
  for index, change in changes {
    // `seats` is the running count, and no instant that's been passed had more than `highest`.
    invariant seats == changes[..index].sum(each => each.seats)
    invariant every instant: Second {
      if index == changes.size or instant < changes[index].at {
        net(changes, instant) <= (highest?.seats else 0)
      }
    }

    seats += change.seats

    // The count only means something once all of an instant's changes have been made.
    if index + 1 < changes.size and changes[index + 1].at == change.at { continue }
    prove every instant: Second {
      if change.at <= instant and (index + 1 == changes.size or instant < changes[index + 1].at) {
        net(changes, instant) == seats
      }
    } by {
      net_of_prefix(changes, index + 1, instant)
    }

    if seats > (highest?.seats else 0) { highest = Peak { seats, at: change.at } }
  }

  highest
}

fn changes_in_order(spans: [Span]) -> List<Change> {
  claim is_in_order(result)
  claim every instant: Second { net(result, instant) == in_use(spans, instant) }

  var changes = List<Change>()
  for span in spans {
    changes.push(Change { at: span.from, seats: span.units })
    changes.push(Change { at: span.until, seats: -span.units })
  }

  changes.sort_by_int(change => change.at)
  changes
}

// What the changes add up to by the end of an instant.
spec fn net(changes: [Change], instant: Int) -> Int {
  changes.sum(change => if change.at <= instant { change.seats } else { 0 })
}

spec fn is_in_order(changes: [Change]) -> Bool {
  every later in 0..changes.size {
    every earlier in 0..later { changes[earlier].at <= changes[later].at }
  }
}

// Between two neighboring changes, just those before the gap have been made.
proof fn net_of_prefix(changes: [Change], count: Int, instant: Int) {
  require is_in_order(changes) and 0 <= count <= changes.size
  claim if (count == 0 or changes[count - 1].at <= instant)
      and (count == changes.size or instant < changes[count].at) {
    net(changes, instant) == changes[..count].sum(each => each.seats)
  }
}

// Splitting at a boundary neither loses a second nor counts one twice.
pub proof fn parts_add_up(spans: [Span], from: Second, boundary: Second, until: Second) {
  require from <= boundary <= until
  claim spans.sum(span => seconds_in(span, Period { from, until: boundary }))
      + spans.sum(span => seconds_in(span, Period { from: boundary, until }))
    == spans.sum(span => seconds_in(span, Period { from, until }))

  if spans.size > 0 { parts_add_up(spans[..spans.size - 1], from, boundary, until) }
}
