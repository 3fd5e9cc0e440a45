import ./events { Units }

fn span(units: Units, from: Second, until: Second) -> Span {
  Span { resource: "r", units, from, until, began: ["e1"], ended: ["e2"] }
}

test "a span is split at a period's ends" {
  spans = [span(2, 10, 30)]
  expect within(spans, Period { from: 0, until: 20 }) == [Span { ..span(2, 10, 20), ended: [] }]
  expect within(spans, Period { from: 20, until: 40 }) == [span(2, 20, 30)]
  expect within(spans, Period { from: 0, until: 10 }).is_empty()
  expect within(spans, Period { from: 30, until: 40 }).is_empty()
}

test "workers are measured by size and time" {
  expect measure([span(2, 10, 30), span(3, 0, 15)], :workers) == 85
  expect measure([], :workers) == 0
}

test "a seat that's released at the instant another is taken doesn't raise the peak" {
  expect peak([span(1, 10, 20), span(1, 20, 30)]) == Peak { seats: 1, at: 10 }
  expect peak([span(1, 20, 30), span(1, 10, 20)]) == Peak { seats: 1, at: 10 }
}

test "seats that overlap for one second raise the peak" {
  expect peak([span(1, 10, 21), span(3, 20, 30)]) == Peak { seats: 4, at: 20 }
}

test "there's no peak if no seat was in use" {
  expect peak([]) is none
  expect peak([span(0, 10, 20)]) is none
}
