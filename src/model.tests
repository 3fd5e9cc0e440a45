// Compares the meter with a slow model that's written from the spec, and shares no code with it.
// The model has every event from the start, and looks at each day in turn.
import ./helpers { send, state_after }
import ./state { State }

// Events fall on a few midnights, counted from the first of October 2026, so that they often
// coincide with each other and with the ends of months.
table Day          | number: Int | date: Str {
  before_the_books | -1          | "2026-09-30"
  october_first    | 0           | "2026-10-01"
  mid_october      | 14          | "2026-10-15"
  october_last     | 30          | "2026-10-31"
  november_first   | 31          | "2026-11-01"
  november_second  | 32          | "2026-11-02"
  december_first   | 61          | "2026-12-01"
  december_last    | 91          | "2026-12-31"
}

table Month | text: Str | first_day: Int | day_count: Int {
  october   | "2026-10" | 0              | 31
  november  | "2026-11" | 31             | 30
  december  | "2026-12" | 61             | 31
}

type Kind = workers | seats
type Resource = red | green | blue
type Verb = start | resize | stop
type Units = Int where 0 <= it <= 3
type Lateness = Int where 0 <= it <= 2  // How many months have been closed when it's delivered.

data Fact { kind: Kind, resource: Resource, day: Day, verb: Verb, units: Units }
data Delivery { fact: Fact, first: Lateness, again: Lateness? }

fn request(id: Int, fact: Fact) -> Text {
  subject = "acme e{id} {fact.kind.name} {fact.resource.name} {fact.day.date}T00:00:00Z"
  units = if fact.verb is :stop { "" } else { " {fact.units}" }
  "{fact.verb.name.upper_ascii()} {subject}{units}"
}

// Returns how many units a resource has throughout a day. `facts` are all about that resource.
fn units_on(facts: [Fact], day: Int) -> Int {
  var is_running = false, units = 0
  for each_day in Day.all.filter(candidate => candidate.number <= day) {
    today = facts.filter(fact => fact.day == each_day)
    balance = today.count(fact => fact.verb is :start) - today.count(fact => fact.verb is :stop)
    if balance != 0 { is_running = balance > 0 }
    for verb in [Verb.start, Verb.resize] {
      units = today.filter(fact => fact.verb == verb).map(fact => Int(fact.units)).min() else units
    }
  }

  if is_running { units } else { 0 }
}

fn timely_quantity(facts: [Fact], kind: Kind, month: Month) -> Int {
  owns = Resource.all.map(
    resource => facts.filter(fact => fact.kind == kind and fact.resource == resource)
  )
  daily =
    List.filled_by(month.day_count, day => owns.sum(own => units_on(own, month.first_day + day)))
  match kind {
    :workers => daily.sum() * 86_400
    :seats => daily.max() else 0
  }
}

// Returns a line's number with this name, less its decimal point.
fn field(line: Str, name: Str) -> Int {
  value = line.words().filter_map(word => word.strip_prefix("{name}=")).first()
  (value else panic("no {name} in {line}")).replace(".", "").to_int() else panic("not a number")
}

// Adds up one field of all that these statements charge for a month.
fn total(statements: [Text], kind: Kind, month: Month, name: Str) -> Int {
  lines = statements.flat_map(statement => statement.lines())
  lines
    .filter(line => line.contains(" acme {month.text} {kind.name} "))
    .sum(line => field(line, name))
}

// Checks that each quantity is what the lines under it add up to.
fn expect_traced(statement: Str) {
  var traced = 0, late_count = 0
  for _, line in reverse statement.lines()[1..] {
    match line.words().list() {
      ["span", ..] if not line.contains("seconds=") => traced += field(line, "size")
      ["span" | "added", ..] => traced += field(line, "seconds")
      ["removed", ..] => traced -= field(line, "seconds")
      ["late", ..] => late_count += 1
      ["peak", ..] => {}
      [label, _, _, kind, ..] => {
        is_adjustment = label == "adjustment"
        name = if kind == "workers" { "seconds" } else if is_adjustment { "now" } else { "peak" }
        expect field(line, name) == traced
        expect (late_count > 0) == is_adjustment
        traced = 0
        late_count = 0
      }
      else => panic("a statement has no such line")
    }
  }
}

fn closed_statement(edit state: State, month: Month) -> Text {
  send(edit state, "STATEMENT acme {month.text}")
}

test "statements and adjustments add up to what timely delivery would have produced" (
  deliveries: List<Delivery>,
) {
  // This event has no effect, but gives the customer a statement from the first month.
  var state = state_after(["STOP acme e workers none 2026-10-01T00:00:00Z"])
  var statements = List<Text>(), delivered = Map<Int, Fact>()
  for closed_count, month in Month.all {
    for id, delivery in deliveries {
      for lateness in [some(delivery.first), delivery.again] {
        if lateness != closed_count { continue }
        expected = if delivered.has(id) { "OK duplicate" } else { "OK recorded" }
        expect send(edit state, request(id, delivery.fact)) == expected
        delivered[id] = delivery.fact
      }
    }

    expect send(edit state, "CLOSE {month.text}") == "OK closed"
    statements.push(closed_statement(edit state, month))
    expect_traced(statements[closed_count])

    for index, closed in Month.all[..closed_count + 1] {
      expect closed_statement(edit state, closed) == statements[index]

      seconds = timely_quantity(delivered.values(), :workers, closed)
      expect total(statements, :workers, closed, "seconds") == seconds
      expect total(statements, :workers, closed, "hours") == seconds / 3_600 * 10_000
      expect total(statements, :seats, closed, "peak")
        == timely_quantity(delivered.values(), :seats, closed)
    }
  }
}
