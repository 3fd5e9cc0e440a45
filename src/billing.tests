import ./helpers { december, november, october }

// Two units, between these many seconds from the start of November.
fn span(from: Int, until: Int) -> Span {
  midnight = calendar.period_of(november).from
  Span {
    resource: "r",
    units: 2,
    from: midnight + from,
    until: midnight + until,
    began: [],
    ended: [],
  }
}

fn workers(month: YearMonth, was: Quantity, now: Quantity) -> Charge {
  Charge { month, meter: :workers, was, now }
}

test "a month that was billed correctly isn't adjusted" {
  expect charges([span(-10, 5)], :workers, [workers(october, 0, 20)], october, november)
    == [workers(november, 0, 10)]
}

test "a statement charges for its own month even if nothing was used" {
  expect charges([], :workers, [], october, november) == [workers(november, 0, 0)]
}

test "an adjustment starts from all that was billed, including earlier adjustments" {
  earlier = [workers(october, 0, 50), workers(october, 50, 30), workers(november, 0, 10)]
  expect charges([span(-10, 0)], :workers, earlier, october, december)
    == [workers(october, 30, 20), workers(november, 10, 0), workers(december, 0, 0)]
}

test "late seats are charged only as far as they raise the peak" {
  earlier = [Charge { month: october, meter: :seats, was: 0, now: 2 }, workers(october, 0, 99)]
  expect charges([span(-20, -10), span(-10, -5)], :seats, earlier, october, november).size == 1
  expect charges([span(-20, -10), span(-11, -5)], :seats, earlier, october, november)[0]
    == Charge { month: october, meter: :seats, was: 2, now: 4 }
}

test "hours add up over adjustments, though each is rounded" {
  ticks = [0, 1, 2].map(seconds => workers(october, seconds, seconds + 1).hour_ticks())
  expect ticks == [3, 3, 2]
  expect workers(october, 0, 3).hour_ticks() == 8
  expect workers(october, 3_600, 0).hour_ticks() == -10_000
}
