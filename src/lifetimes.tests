import ./calendar { Period }
import ./events { Event }
import ./helpers { numbered }
import ./usage

// Returns the spans up to second 100, as in "2x 10-20 e0>e1". Events are numbered by position.
fn life(actions: [(Second, Action)]) -> List<Text> {
  reports =
    numbered(actions.map(((at, action)) => Event { meter: :workers, resource: "web", at, action }))
  spans(reports, :workers, 100).map(span => {
    "{span.units}x {span.from}-{span.until} {span.began.join(",")}>{span.ended.join(",")}"
  })
}

test "a lifetime follows the events' times, in whatever order they're given" {
  expect life([(30, :stop), (10, :start(2)), (20, :resize(5))])
    == ["2x 10-20 e1>e2", "5x 20-30 e2>e0"]
}

test "a resource that's still running is cut off at the horizon" {
  expect life([(10, :start(2))]) == ["2x 10-100 e0>"]
  expect life([(10, :start(2)), (each(100, 101), :stop)]) == ["2x 10-100 e0>"]
  expect life([(100, :start(2))]).is_empty()
}

test "only a start makes a resource run" {
  expect life([(10, :resize(5)), (20, :stop)]).is_empty()
  expect life([(10, :start(2)), (20, :stop), (30, :resize(5)), (40, :start(1))])
    == ["2x 10-20 e0>e1", "1x 40-100 e3>"]
}

test "a second start sets the size, and doesn't add to it" {
  expect life([(10, :start(2)), (20, :start(3)), (30, :stop)])
    == ["2x 10-20 e0>e1", "3x 20-30 e1>e2"]
}

test "a start and a stop in one second are a restart, or else a life of no length" {
  expect life([(10, :start(2)), (20, :start(3)), (20, :stop)])
    == ["2x 10-20 e0>e1,e2", "3x 20-100 e1,e2>"]
  expect life([(20, :stop), (20, :start(3))]).is_empty()
  expect life([(10, :start(2)), (20, :stop), (20, :start(3)), (20, :stop)]).size == 1
}

test "within one second a resize outranks a start, and the smaller of two sizes counts" {
  expect life([(10, :resize(7)), (10, :start(2)), (10, :resize(5))]) == ["5x 10-100 e0,e1,e2>"]
}

test "each resource and each meter has lifetimes of its own" {
  start = Event { meter: :workers, resource: "web", at: 10, action: :start(2) }
  others = [
    Event { ..start, meter: :seats, at: 20, action: :stop },
    Event { ..start, resource: "mail", at: 30, action: :stop },
  ]

  reports = numbered([start] + others[..])
  expect spans(reports, :workers, 100).map(span => (span.from, span.until)) == [(10, 100)]
}

type Resource = web | mail
type EarlySecond = Int where 0 <= it <= 6

// Otherwise a month would be adjusted although nothing had come late.
test "later events don't change the past, and a resource never runs twice at once" (
  facts: List<(Resource, EarlySecond, Action)>,
  horizon: EarlySecond,
) {
  reports = numbered(facts.map(((resource, at, action)) => {
    Event { meter: :workers, resource: resource.name, at, action }
  }))

  whole = spans(reports, :workers, 100)
  expect usage.within(whole, Period { from: 0, until: horizon })
    == spans(reports, :workers, horizon)
  for index, span in whole {
    expect whole[..index].all(other => other.resource != span.resource or other.until <= span.from)
  }
}
