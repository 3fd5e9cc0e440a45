import ./events { Event, Meter }
import ./helpers { numbered }

type Resource = web | mail
type EarlySecond = Int where 0 <= it <= 3
data Fact { meter: Meter, resource: Resource, at: EarlySecond, action: Action }

fn Fact.event(self) -> Event {
  Event { meter: @meter, resource: @resource.name, at: @at, action: @action }
}

fn reports_of(facts: [Fact]) -> List<Report> { numbered(facts.map(fact => fact.event())) }

// Whether a resource runs just before a second. `own` are all about it.
fn runs_before(own: [Fact], second: Int) -> Bool {
  for at in reverse 0..second {
    starts = own.count(fact => fact.at == at and fact.action is :start(_))
    stops = own.count(fact => fact.at == at and fact.action is :stop)
    if starts != stops { return starts > stops }
  }

  false
}

// A slow model, which judges each event by itself and shares no code with `find`.
fn model_kind(facts: [Fact], fact: Fact, cutoff: Second, bounds: Bounds) -> Kind? {
  own = facts.filter(other => other.meter == fact.meter and other.resource == fact.resource)
  has_start = own.any(other => other.at == fact.at and other.action is :start(_))
  has_stop = own.any(other => other.at == fact.at and other.action is :stop)
  (was_running, is_running) = (runs_before(own, fact.at), runs_before(own, fact.at + 1))
  is_last = own.all(other => other.at <= fact.at)
  is_due = fact.at < cutoff

  // These are in README.md's order, and the first that fits is given.
  kinds: List<(Kind, Bool)> = [
    (:unstopped, is_due and fact.action is not :stop and is_last and is_running),
    (:restarted, is_due and fact.action is :start(_) and was_running and not has_stop),
    (:stray, is_due and not was_running and not has_start),
    (:misdated, fact.at < bounds.earliest or fact.at > bounds.latest),
    (:ambiguous, is_due and fact.action is :resize(_) and has_start and has_stop and is_running),
  ]

  kinds.first_where(((_, fits)) => fits)?.0
}

const any_date = Bounds { earliest: 0, latest: 3 }

fn expect_like_model(facts: [Fact], cutoff: Second, bounds: Bounds) {
  var expected = List<Suspect>()
  for number, report in reports_of(facts) {
    if model_kind(facts, facts[number], cutoff, bounds) is some(kind) {
      expected.push(Suspect { kind, report })
    }
  }

  expected.sort_by(suspect => suspect.report.id[..])
  expected.sort_by(suspect => suspect.report.event.at)
  expect find(reports_of(facts), cutoff, bounds) == expected
}

test "the suspects are those of a slow model" (
  facts: List<Fact>,
  cutoff: EarlySecond,
  earliest: EarlySecond,
  latest: EarlySecond,
) {
  for bounds in [any_date, Bounds { earliest, latest }] {
    expect_like_model(facts, cutoff, bounds)
    expect_like_model(facts, 100, bounds)
  }
}

test "the suspects are the model's for any four events in three seconds, stopped later or not" {
  choices = [Action.start(0), :resize(1), :stop].flat_map(action => {
    List.filled_by(3, at => Fact { meter: :seats, resource: :web, at, action })
  })

  (first, second) = (each(choices), each(choices))
  last: List<Fact> = each([], [Fact { meter: :seats, resource: :web, at: 3, action: :stop }])
  for third in choices {
    for fourth in choices {
      for cutoff in 1..=3 {
        for bounds in [any_date, Bounds { earliest: 1, latest: 1 }] {
          expect_like_model(last + [first, second, third, fourth], cutoff, bounds)
        }
      }
    }
  }
}

// A lost stop costs the most, so it must never go unnoticed.
test "a resource is unstopped just if it would be billed forever" (
  facts: List<Fact>,
  meter: Meter,
) {
  reports = reports_of(facts)
  endless = lifetimes.spans(reports, meter, 100).filter(span => span.until == 100)
  unstopped = find(reports, 100, any_date)
    .filter(suspect => suspect.kind is :unstopped and suspect.report.event.meter == meter)
  expect Set.of(unstopped.map(suspect => suspect.report.event.resource))
    == Set.of(endless.map(span => span.resource))
}

test "no date is too early for books that begin in the first ten years of the calendar" {
  bounds = Bounds(YearMonth { year: each(0, 9, 10), month: 1 }, 0)
  expect calendar.format_second(bounds.earliest) == "0000-01-01T00:00:00Z"
}

type SmallSize = Int where 0 <= it <= 2

// The reports don't say in what order a second's events happened, so the bill may follow another.
test "nobody is billed above the size that they really had, unless that second has a suspect" (
  steps: List<(Bool, SmallSize?)>,
) {
  // Each step may move on a second, and then gives the resource a size or stops it.
  var facts = List<Fact>()
  var real_sizes = Map<Int, Units?>()
  var at: EarlySecond = 0
  var size: Units? = none
  for (is_later, next) in steps {
    if is_later and at < 2 { at += 1 }
    action: Action = match (size, next) {
      (none, none) => continue
      (none, some(units)) => :start(units)
      (some(_), some(units)) => :resize(units)
      (some(_), none) => :stop
    }

    facts.push(Fact { meter: :workers, resource: :web, at, action })
    size = next
    real_sizes[at] = size
  }

  facts.push(Fact { meter: :workers, resource: :web, at: 3, action: :stop })
  reports = reports_of(facts)
  listed = find(reports, 100, any_date).map(suspect => suspect.report.event.at)
  for span in lifetimes.spans(reports, :workers, 100) {
    real = real_sizes.get(span.from) else panic("a span begins with an event")
    expect span.units <= (real else 0) or listed.has(span.from)
  }
}
