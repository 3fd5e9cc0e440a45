// Finds the first of a list of withdrawals that would bring a retired customer back. Nothing else
// uses this: a customer who isn't retired needs no review, and a lone withdrawal is just measured.
//
// `lifetimes.spans` and `billing.used` could tell, but they'd go through the whole history again
// after each of up to 10,000 withdrawals. This goes through it once, and then follows just what
// each withdrawal changes. No bill comes from here, and the review checks a position that's found.
import time { YearMonth }
import ./calendar { Second }
import ./events { Event, Meter, Name, Report }
import ./lifetimes
import ./peaks { Gauge }
import ./timelines { Shift, Timeline }

// Returns the position of the first of `ids` whose withdrawal changes a month's quantity, from
// `first` on. `reports` are one customer's, who has no unit in use from `open` on.
pub fn first_change(reports: [Report], ids: [Name], first: YearMonth, open: YearMonth) -> Size? {
  claim if result is some(position) { position < ids.size }

  if ids.is_empty() { return none }

  steps = steps_in_order(reports, ids)
  var by_resource = timelines_for(steps, reports)
  has_seats = steps.any(step => step.event.meter is :seats)
  var gauges = if has_seats { seat_gauges(reports, first, open) } else { [] }

  (began_at, opened_at) = (calendar.period_of(first).from, calendar.period_of(open).from)
  for Step { position, event, .. } in steps {
    edit timeline = by_resource.get((event.meter, event.resource)) else panic("each step has one")

    // One withdrawal either adds units or takes them away, as `withdraw_last` explains. So once a
    // shift has changed a quantity, no later one can change it back.
    for Shift { from, until, units } in timeline.withdraw_last() {
      if units == 0 or until <= began_at { continue }

      // Every worker-second counts, and so does any seat from `open` on, when there were none.
      if event.meter is :workers or until > opened_at { return position }
      for edit gauge in gauges {
        peak = gauge.peak()
        gauge.add(from, until, units)
        if gauge.peak() != peak { return position }
      }
    }
  }

  none
}

// One withdrawal, and its position in the list.
data Step { position: Size, id: Name, event: Event }

// Returns a step for each of `ids` that's among the reports, at the first place that it's listed.
fn steps_in_order(reports: [Report], ids: [Name]) -> List<Step> {
  claim every step in result { step.position < ids.size }

  var positions = Map<Name, Size>()
  for position, id in reverse ids { positions[id] = position }

  var steps = reports.filter_map(report => {
    Step { position: try positions.get(report.id), id: report.id, event: report.event }
  })

  steps.sort_by_int(step => step.position)
  steps
}

type Resource = (Meter, Name)

// Returns a timeline for each resource that the steps touch, ready for them to be taken in order.
fn timelines_for(steps: [Step], reports: [Report]) -> Map<Resource, Timeline> {
  var found = Map<Resource, Timeline>()
  for Step { event, .. } in steps { found[(event.meter, event.resource)] = Timeline() }

  listed = Set.of(steps.map(step => step.id))
  for Report { id, event, .. } in reports {
    edit timeline = found.get((event.meter, event.resource)) else continue
    if not listed.has(id) { timeline.add(event) }
  }

  for _, Step { event, .. } in reverse steps {
    edit timeline = found.get((event.meter, event.resource)) else panic("each step has one")
    timeline.add_withdrawable(event)
  }

  for _, edit timeline in found { timeline.find_sizes() }
  found
}

// Returns a gauge of the seats in use in each month before `open`.
fn seat_gauges(reports: [Report], first: YearMonth, open: YearMonth) -> List<Gauge> {
  spans = lifetimes.spans(reports, :seats, calendar.end_of_time)
  seconds: List<Second> = reports.filter_map(report => if report.event.meter is :seats {
    Second(report.event.at)
  } else {
    none
  })

  List.filled_by(first.months_until(open), offset => {
    month = first.plus_months(offset) else panic("it's before `open`")
    var gauge = Gauge(calendar.period_of(month), seconds)
    for span in spans { gauge.add(span.from, span.until, span.units) }
    gauge
  })
}
