import ./billing
import ./events { Action }
import ./helpers { december, november, numbered, october }

// The books begin with October, and December is open.
const times = [
  "2026-09-30T00:00:00Z",
  "2026-10-01T00:00:00Z",
  "2026-10-02T00:00:00Z",
  "2026-10-03T00:00:00Z",
  "2026-11-01T00:00:00Z",
  "2026-11-02T00:00:00Z",
  "2026-12-01T00:00:00Z",
].map(text => calendar.parse_second(text) else panic("that's a time"))

type Place = red | green | blue
type When = Int where 0 <= it < 7
type Few = Int where 0 <= it <= 2
type Verb = start(Few) | resize(Few) | stop
data Fact { place: Place, at: When, verb: Verb }

fn Fact.event(self, meter: Meter) -> Event {
  action: Action = match @verb {
    :start(units) => :start(units)
    :resize(units) => :resize(units)
    :stop => :stop
  }

  Event { meter, resource: @place.name, at: times[@at], action }
}

// Stops follow the facts, so that nothing runs into December.
fn reports_of(facts: [Fact], meter: Meter) -> List<Report> {
  var all = copy facts
  for place in Place.all {
    last = facts.filter(fact => fact.place == place and fact.at == 6 and fact.verb is :start(_))
    all.grow_by(last.size + 1, Fact { place, at: 6, verb: :stop })
  }

  numbered(all.map(fact => fact.event(meter)))
}

fn quantities(reports: [Report], meter: Meter) -> List<i128> {
  spans = lifetimes.spans(reports, meter, calendar.end_of_time)
  [october, november, december].map(month => billing.used(spans, month, meter))
}

// Measures the whole history again after each withdrawal. Most lists soon change something, so this
// then drops that withdrawal, and carries on with the list that's left.
fn expect_like_slow(reports: [Report], ids: [Name], meter: Meter) {
  before = quantities(reports, meter)
  var harmless = List<Name>(), standing = copy reports
  for done, id in ids {
    left = standing.filter(report => report.id != id)
    if quantities(left, meter) == before {
      harmless.push(id)
      standing = left
    } else {
      expect first_change(reports, harmless + ids[done..], october, december) == harmless.size
    }
  }

  expect first_change(reports, harmless, october, december) is none
}

test "a rehearsal stops at the same withdrawal as measuring after each one does" (
  facts: List<Fact>,
  numbers: List<u8>,
  meter: Meter,
) {
  // Some ids come twice, and one isn't an event's.
  reports = reports_of(facts, meter)
  expect_like_slow(reports, numbers.map(number => Name("e{number % (reports.size + 1)}")), meter)
  expect_like_slow(reports, reports.reversed().map(report => report.id), meter)
}

test "a rehearsal is right for any three events of a resource, beside one that may hold the peak" {
  choices = [Verb.start(1), :start(0), :resize(2), :stop].flat_map(verb => {
    [0, 2, 3, 5].map(at => Fact { place: :red, at: When(at), verb })[..]
  })

  (first, second, meter) = (each(choices), each(choices), each(Meter.all))
  other = [Fact { place: :blue, at: 1, verb: :start(2) }, Fact { place: :blue, at: 2, verb: :stop }]
  for third in choices {
    expect_like_slow(
      reports_of([first, second, third] + other, meter),
      ["e0", "e1", "e3", "e2"],
      meter,
    )
  }
}
