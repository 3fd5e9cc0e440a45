// Compares the meter with a slow model that's written from the spec, and shares no code with it.
// The model has every event from the start, and looks at each stretch between two instants in turn.
import time { YearMonth }
import ./helpers { send, state_after }
import ./state { State }

const day = 86_400

// Events fall on a few instants, counted from the first of October 2026, so that they often
// coincide with each other and with the ends of months. They include the second on each side of
// those ends.
table Instant      | second: Int      | text: Str {
  before_the_books | -day             | "2026-09-30T00:00:00Z"
  before_october   | -1               | "2026-09-30T23:59:59Z"
  october_first    | 0                | "2026-10-01T00:00:00Z"
  just_october     | 1                | "2026-10-01T00:00:01Z"
  mid_october      | 14 * day         | "2026-10-15T00:00:00Z"
  past_the_hour    | 14 * day + 1_234 | "2026-10-15T00:20:34Z"
  october_last     | 30 * day         | "2026-10-31T00:00:00Z"
  before_november  | 31 * day - 1     | "2026-10-31T23:59:59Z"
  november_first   | 31 * day         | "2026-11-01T00:00:00Z"
  just_november    | 31 * day + 1     | "2026-11-01T00:00:01Z"
  november_second  | 32 * day         | "2026-11-02T00:00:00Z"
  before_december  | 61 * day - 1     | "2026-11-30T23:59:59Z"
  december_first   | 61 * day         | "2026-12-01T00:00:00Z"
  just_december    | 61 * day + 1     | "2026-12-01T00:00:01Z"
  december_last    | 91 * day         | "2026-12-31T00:00:00Z"
  before_january   | 92 * day - 1     | "2026-12-31T23:59:59Z"
  january_first    | 92 * day         | "2027-01-01T00:00:00Z"
  just_january     | 92 * day + 1     | "2027-01-01T00:00:01Z"
}

table Month | text: Str | from: Instant   | until: Instant {
  october   | "2026-10" | :october_first  | :november_first
  november  | "2026-11" | :november_first | :december_first
  december  | "2026-12" | :december_first | :january_first
}

// One name begins with the other, and the two use the same names for resources and events.
type Customer = acme | acme2

type Kind = workers | seats
type Resource = red | green | blue
type Verb = start | resize | stop
type Units = Int where 0 <= it <= 3

data Fact {
  customer: Customer,
  kind: Kind,
  resource: Resource,
  at: Instant,
  verb: Verb,
  units: Units,
}

// What the books are doing when an event is delivered.
type Phase = open(Month) | closing(Month)

// An event is sent once or twice, and staff may try twice to withdraw it. They try to retire its
// customer in each phase of `retired`.
data Delivery {
  fact: Fact,
  first: Phase,
  again: Phase?,
  withdrawn: (Phase, Phase)?,
  retired: List<Phase>,
}

fn request(id: Int, fact: Fact) -> Text {
  subject = "{fact.customer.name} e{id} {fact.kind.name} {fact.resource.name} {fact.at.text}"
  units = if fact.verb is :stop { "" } else { " {fact.units}" }
  "{fact.verb.name.upper_ascii()} {subject}{units}"
}

// Returns how many units a resource has from one instant to the next. `facts` are all about it.
fn units_from(facts: [Fact], instant: Instant) -> Int {
  var is_running = false, units = 0
  for at in Instant.all.filter(candidate => candidate.second <= instant.second) {
    now = facts.filter(fact => fact.at == at)
    balance = now.count(fact => fact.verb is :start) - now.count(fact => fact.verb is :stop)
    if balance != 0 { is_running = balance > 0 }
    for verb in [Verb.start, Verb.resize] {
      units = now.filter(fact => fact.verb == verb).map(fact => Int(fact.units)).min() else units
    }
  }

  if is_running { units } else { 0 }
}

// `facts` are all one customer's.
fn timely_quantity(facts: [Fact], kind: Kind, month: Month) -> Int {
  owns = Resource.all.map(
    resource => facts.filter(fact => fact.kind == kind and fact.resource == resource)
  )

  var quantity = 0
  for index in Int(month.from)..Int(month.until) {
    (from, until) = (Instant.all[index], Instant.all[index + 1])
    in_use = owns.sum(own => units_from(own, from))
    quantity = match kind {
      :workers => quantity + in_use * (until.second - from.second)
      :seats => max(quantity, in_use)
    }
  }

  quantity
}

// Returns a line's number with this name, less its decimal point.
fn field(line: Str, name: Str) -> Int {
  value = line.words().filter_map(word => word.strip_prefix("{name}=")).first()
  (value else panic("no {name} in {line}")).replace(".", "").to_int() else panic("not a number")
}

// Checks that each quantity is what the lines under it add up to.
fn expect_traced(statement: Str) {
  var traced = 0, cause_count = 0
  for _, line in reverse statement.lines()[1..] {
    match line.words().list() {
      ["span", ..] if not line.contains("seconds=") => traced += field(line, "size")
      ["span" | "added", ..] => traced += field(line, "seconds")
      ["removed", ..] => traced -= field(line, "seconds")
      ["late" | "withdrawn", ..] => cause_count += 1
      ["peak", ..] => {}
      [label, _, _, kind, ..] => {
        is_adjustment = label == "adjustment"
        name = if kind == "workers" { "seconds" } else if is_adjustment { "now" } else { "peak" }
        expect field(line, name) == traced
        expect (cause_count > 0) == is_adjustment
        traced = 0
        cause_count = 0
      }
      else => panic("a statement has no such line")
    }
  }
}

// Checks a customer's charges for one month and meter, from all of their statements so far.
fn expect_billed(charges: [Str], kind: Kind, quantity: Int) {
  var billed = 0
  for line in charges {
    is_adjustment = line.starts_with("adjustment ")
    if is_adjustment { expect field(line, "was") == billed }
    billed += field(line, if kind is :workers { "seconds" } else { "peak" })
    if is_adjustment { expect field(line, "now") == billed }
  }

  expect billed == quantity

  // The hours come to the nearest ten-thousandth, however many charges there were.
  if kind is :workers {
    expect (charges.sum(line => field(line, "hours")) * 3_600 - quantity * 10_000).abs() < 1_800
  }
}

// The positions of the deliveries that have arrived, in that order, of those withdrawn, and of
// those that counted when the last close began.
data History {
  arrived: Set<Int> = Set(),
  withdrawn: Set<Int> = Set(),
  counted: List<Int> = [],
  retired: Set<Customer> = Set(),
}

fn History.standing(self) -> List<Int> {
  @arrived.keys().filter(position => not @withdrawn.has(position))
}

fn id_at(deliveries: [Delivery], position: Int) -> Int {
  deliveries[..position].count(other => other.fact.customer == deliveries[position].fact.customer)
}

fn facts_of(deliveries: [Delivery], positions: [Int], customer: Customer) -> List<Fact> {
  positions.map(position => deliveries[position].fact).filter(fact => fact.customer == customer)
}

// Whether a customer has usage in the open month or later, or an earlier month has changed.
fn has_unbilled(
  deliveries: [Delivery],
  history: History,
  customer: Customer,
  phase: Phase,
) -> Bool {
  opened_at = match phase {
    :open(month) => month.from
    :closing(month) => month.until
  }

  now = facts_of(deliveries, history.standing(), customer)
  was = facts_of(deliveries, history.counted, customer)
  has_usage = now.any(fact => {
    own = now.filter(other => other.kind == fact.kind and other.resource == fact.resource)
    Instant.all[Int(opened_at)..].any(instant => units_from(own, instant) > 0)
  })

  has_adjustment = Month.all.any(month => {
    month.until.second <= opened_at.second
      and Kind.all.any(
        kind => timely_quantity(now, kind, month) != timely_quantity(was, kind, month)
      )
  })

  has_usage or has_adjustment
}

// Whether a resource of any size is left running. `facts` are all one customer's.
fn has_unstopped(facts: [Fact]) -> Bool {
  facts.any(fact => {
    own = facts.filter(other => other.kind == fact.kind and other.resource == fact.resource)
    units_from(own.map(other => Fact { ..other, units: 1 }), :just_january) > 0
  })
}

fn retire(
  edit state: State,
  deliveries: [Delivery],
  customer: Customer,
  phase: Phase,
  edit history: History,
) {
  expected = if facts_of(deliveries, history.arrived.keys(), customer).is_empty() {
    "ERR missing"
  } else if history.retired.has(customer) {
    "OK duplicate"
  } else if has_unstopped(facts_of(deliveries, history.standing(), customer))
      or has_unbilled(deliveries, history, customer, phase) {
    "ERR active"
  } else {
    history.retired.add(customer)
    "OK retired"
  }

  expect send(edit state, "RETIRE {customer.name}") == expected
}

// Sends a phase's reports, withdrawals and retirements. They go from last to first, so that they
// don't arrive in order of id.
fn deliver(edit state: State, deliveries: [Delivery], phase: Phase, edit history: History) {
  for position, delivery in reverse deliveries {
    (id, customer) = (id_at(deliveries, position), delivery.fact.customer)
    if delivery.first == phase { report(edit state, deliveries, position, edit history) }
    for when in [delivery.withdrawn?.0, delivery.withdrawn?.1] {
      if when != phase { continue }
      expected = if not history.arrived.has(position) {
        "ERR missing"
      } else if history.withdrawn.add(position) {
        "OK withdrawn"
      } else {
        "OK duplicate"
      }

      expect send(edit state, "WITHDRAW {customer.name} e{id} x") == expected
      if has_unbilled(deliveries, history, customer, phase) {
        history.retired.swap_remove(customer)
      }
    }

    if delivery.retired.has(phase) {
      retire(edit state, deliveries, customer, phase, edit history)
    }

    if delivery.again == phase { report(edit state, deliveries, position, edit history) }
  }
}

fn report(edit state: State, deliveries: [Delivery], position: Int, edit history: History) {
  is_new = history.arrived.add(position)
  if is_new {
    history.retired.swap_remove(deliveries[position].fact.customer)
  }

  expected = if is_new { "OK recorded" } else { "OK duplicate" }
  expect send(edit state, request(id_at(deliveries, position), deliveries[position].fact))
    == expected
}

// Checks that each adjustment lists only events in `gone`, and in that order. Those are the ones
// that counted at the previous close and no longer do.
fn expect_withdrawn_lines(statement: Str, deliveries: [Delivery], gone: [Int]) {
  allowed = gone.map(position => {
    "  withdrawn {request(id_at(deliveries, position), deliveries[position].fact)} by=ann reason=x"
  })

  for section in statement.split_text("\nadjustment ") {
    listed =
      section.lines().filter(line => line.starts_with("  withdrawn ")).map(line => Text(line))
    expect listed == allowed.filter(line => listed.has(line))
  }
}

// Returns the replies to a month's TOTALS, and to each customer's STATEMENT.
fn read_month(edit state: State, month: Month) -> List<Text> {
  var replies =
    Customer.all.map(customer => send(edit state, "STATEMENT {customer.name} {month.text}"))
  replies.push(send(edit state, "TOTALS {month.text}"))
  replies
}

fn expect_timely_billing(deliveries: [Delivery]) {
  var state = state_after([]), history = History {}
  var seen = List<List<Text>>(), billed = List<Text>()
  for month in Month.all {
    deliver(edit state, deliveries, :open(month), edit history)
    gone = history.counted.filter(position => history.withdrawn.has(position))
    history.counted = history.standing()
    customers = history.arrived
      .map(position => deliveries[position].fact.customer)
      .filter(customer => not history.retired.has(customer))
    facts = history.counted.map(position => deliveries[position].fact)
    drafts = read_month(edit state, month)

    // What arrives once the close has begun is left for the next month.
    closing = YearMonth.parse(month.text) else panic("that's a month")
    state.begin_closing(closing, helpers.now)
    deliver(edit state, deliveries, :closing(month), edit history)
    expect send(edit state, "CLOSE {month.text}") == "OK closed"

    seen.push(drafts.map(draft => draft.replace(" draft", " closed")))
    for index, replies in seen { expect read_month(edit state, Month.all[index]) == replies }

    var charges = List<Text>()
    for customer in Customer.all {
      statement = drafts[Int(customer)]
      expect (statement == "ERR missing") == not customers.has(customer)
      expect_traced(statement)
      expect_withdrawn_lines(statement, deliveries, gone)
      for line in statement.lines()[1..] {
        if not line.starts_with(" ") { charges.push(line) }
      }
    }

    expect drafts[Customer.all.size].lines()[1..].map(line => Text(line)) == charges
    billed.append(charges)

    for customer in Customer.all {
      own = facts.filter(fact => fact.customer == customer)
      for closed in Month.all[..seen.size] {
        for kind in Kind.all {
          subject = " {customer.name} {closed.text} {kind.name} "
          lines = billed.filter(line => line.contains(subject))
          expect_billed(lines.map(line => line[..]), kind, timely_quantity(own, kind, closed))
        }
      }
    }
  }
}

test "statements and adjustments add up to what timely delivery would have produced" (
  deliveries: List<Delivery>,
) {
  expect_timely_billing(deliveries)
}

fn delivered_in(month: Month, fact: Fact) -> Delivery {
  Delivery { fact, first: :open(month), again: none, withdrawn: none, retired: [] }
}

// Generated events seldom meet, so this tries every pair of instants. The stop comes late.
test "bills add up when one resource is released, and another taken, at any two instants" {
  kind = each(Kind.all)
  first = Fact {
    customer: :acme,
    kind,
    resource: :red,
    at: :before_october,
    verb: :start,
    units: 1,
  }

  expect_timely_billing([
    delivered_in(:october, first),
    delivered_in(:november, Fact { ..first, resource: :green, at: each(Instant.all), units: 2 }),
    delivered_in(:december, Fact { ..first, at: each(Instant.all), verb: :stop }),
    delivered_in(:november, Fact { ..first, customer: :acme2, at: :past_the_hour }),
  ])
}

const phases: List<Phase> = Month.all.flat_map(month => [Phase.open(month), Phase.closing(month)])

test "bills add up when any event of a life arrives, and is withdrawn, in any two phases" {
  start = Fact {
    customer: :acme,
    kind: each(Kind.all),
    resource: :red,
    at: :just_october,
    verb: :start,
    units: 1,
  }

  var deliveries = [
    start,
    Fact { ..start, at: :mid_october, verb: :resize, units: 3 },
    Fact { ..start, at: :november_second, verb: :stop },
  ].map(fact => delivered_in(:october, fact))

  edit wrong = deliveries[each(0..3)]
  wrong.first = each(phases)
  wrong.withdrawn = (each(phases), :closing(:december))
  wrong.again = :open(:december)
  expect_timely_billing(deliveries)
}

test "bills add up when staff retire the customer whenever they can" {
  start = Fact {
    customer: :acme,
    kind: each(Kind.all),
    resource: :red,
    at: :just_october,
    verb: :start,
    units: each(0, 1),
  }

  // The third changes nothing, unless the second is withdrawn.
  var deliveries = [
    start,
    Fact { ..start, at: :mid_october, verb: :stop },
    Fact { ..start, at: :november_second, verb: each(Verb.stop, Verb.resize) },
    Fact { ..start, customer: :acme2 },
  ].map(fact => delivered_in(:october, fact))
  deliveries[0].retired = phases

  edit wrong = deliveries[each(0..3)]
  wrong.first = each(phases)
  wrong.withdrawn = (each(phases), :closing(:december))
  expect_timely_billing(deliveries)
}
