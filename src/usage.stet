// Splits spans at the ends of a period, and measures them.
import ./calendar { Period, Second }
import ./events { Meter }
import ./lifetimes { Span }

// Worker-seconds, or seats. An Int would be too small for a few million of the largest resources.
pub type Quantity = i128

// Returns the parts of these spans that lie in a period.
pub fn within(spans: [Span], period: Period) -> List<Span> {
  spans.filter_map(span => clip(span, period))
}

fn clip(span: Span, period: Period) -> Span? {
  from = max(span.from, period.from)
  until = min(span.until, period.until)
  if from >= until { return none }

  // An event at the period's end or after it has no bearing on the period.
  Span { ..span, from, until, ended: if until < period.until { span.ended } else { [] } }
}

pub fn measure(spans: [Span], meter: Meter) -> Quantity {
  match meter {
    :workers => spans.sum(span => worker_seconds(span))
    :seats => peak(spans)?.seats else 0
  }
}

pub fn worker_seconds(span: Span) -> Quantity { i128(span.units) * (span.until - span.from) }

// The most seats that were in use at once, and the first second at which they were.
pub data Peak { seats: Quantity, at: Second }

// Seats that were taken, or if it's negative, released.
data Change { at: Second, seats: Int }

// Returns none if no seat was ever in use.
pub fn peak(spans: [Span]) -> Peak? {
  var changes = List<Change>()
  for span in spans {
    changes.push(Change { at: span.from, seats: span.units })
    changes.push(Change { at: span.until, seats: -span.units })
  }

  changes.sort_by_int(change => change.at)

  var in_use: Quantity = 0, highest: Peak? = none
  for index, change in changes {
    in_use += change.seats

    // The count only means something once all of an instant's changes have been made.
    if index + 1 < changes.size and changes[index + 1].at == change.at { continue }
    if in_use > (highest?.seats else 0) { highest = Peak { seats: in_use, at: change.at } }
  }

  highest
}
