// Tries out a list of withdrawals one after another, working out just what each one changes.
import sorted { SortedMap }
import time { YearMonth }
import ./calendar { Second }
import ./events { Event, Meter, Name, Report, Units }
import ./lifetimes { Tally }
import ./peaks { Gauge }

// Returns the position of the first of `ids` whose withdrawal changes a month's quantity, from
// `first` on. `reports` are one customer's, who has no unit in use from `open` on.
pub fn first_change(reports: [Report], ids: [Name], first: YearMonth, open: YearMonth) -> Size? {
  claim if result is some(position) { position < ids.size }

  if ids.is_empty() { return none }

  var timelines = Map<Resource, Timeline>()
  steps = plan(reports, ids, edit timelines)
  has_seats = steps.any(step => step.event.meter is :seats)
  var gauges = if has_seats { seat_gauges(reports, first, open) } else { [] }

  (began_at, opened_at) = (calendar.period_of(first).from, calendar.period_of(open).from)
  for Step { position, event, left } in steps {
    edit timeline = timelines.get((event.meter, event.resource)) else panic("it was planned")

    // One withdrawal's shifts all go the same way, so they can't cancel out.
    for Shift { from, until, units } in timeline.replace(event.at, left) {
      if units == 0 or until <= began_at { continue }
      if event.meter is :workers or until > opened_at { return position }
      for edit gauge in gauges {
        peak = gauge.peak()
        gauge.add(from, until, units)
        if gauge.peak() != peak { return position }
      }
    }
  }

  none
}

type Resource = (Meter, Name)

// One withdrawal, and what it leaves of its resource's actions in that second.
data Step { position: Size, event: Event, left: Tally }

// Returns a step for each of `ids` that's among the reports, and adds its resource's timeline.
fn plan(reports: [Report], ids: [Name], edit timelines: Map<Resource, Timeline>) -> List<Step> {
  claim every step in result { step.position < ids.size }

  var positions = Map<Name, Size>()
  for position, id in reverse ids { positions[id] = position }

  var steps = reports.filter_map(report => {
    Step { position: try positions.get(report.id), event: report.event, left: Tally {} }
  })

  steps.sort_by_int(step => step.position)
  for step in steps {
    timelines[(step.event.meter, step.event.resource)] = Timeline {}
  }

  for Report { id, event, .. } in reports {
    edit timeline = timelines.get((event.meter, event.resource)) else continue
    if not positions.has(id) { _ = timeline.add(event) }
  }

  // Nothing can be taken out of a tally, so the withdrawn events are put in from last to first.
  for index in reverse 0..steps.size {
    edit step = steps[index]
    edit timeline = timelines.get((step.event.meter, step.event.resource)) else panic("it's added")
    step.left = timeline.add(step.event)
  }

  for _, edit timeline in timelines { timeline.find_sizes() }
  steps
}

// Returns a gauge of the seats in use in each month before `open`.
fn seat_gauges(reports: [Report], first: YearMonth, open: YearMonth) -> List<Gauge> {
  spans = lifetimes.spans(reports, :seats, calendar.end_of_time)
  seconds: List<Second> = reports.filter_map(report => if report.event.meter is :seats {
    Second(report.event.at)
  } else {
    none
  })

  List.filled_by(first.months_until(open), offset => {
    month = first.plus_months(offset) else panic("it's before `open`")
    var gauge = Gauge(calendar.period_of(month), seconds)
    for span in spans { gauge.add(span.from, span.until, span.units) }
    gauge
  })
}

// The seconds in which one resource has events.
type Timeline { turns: SortedMap<Second, Turn> = SortedMap() }

// What a resource did in a second, and its size after that.
data Turn { tally: Tally = Tally {}, size: Units? = none }

// A stretch of time in which a resource has more units than it had, or if it's negative, fewer.
data Shift { from: Second, until: Second, units: Int }

// Returns what the event's second had before it.
fn Timeline.add(edit self, event: Event) -> Tally {
  edit turn = @turns.get_or_insert(event.at, Turn {})
  before = turn.tally
  turn.tally.add(event.action)
  before
}

fn Timeline.find_sizes(edit self) {
  var size: Units? = none
  @turns.update_all((_, turn) => {
    size = turn.tally.size_after(size)
    turn.size = size
  })
}

// Gives a second other actions, and follows that through until the sizes are as they were.
fn Timeline.replace(edit self, at: Second, tally: Tally) -> List<Shift> {
  var size = @turns.iter().less_than(at).descending().first()?.value.size
  var shifts = List<Shift>(), from = at
  loop {
    next = @turns.iter().greater_than(from).first().map(entry => entry.key)
    edit turn = @turns.get(from) else panic("it has events")
    if from == at { turn.tally = tally }
    size = turn.tally.size_after(size)
    if size == turn.size { break }

    units = (size else 0) - (turn.size else 0)
    shifts.push(Shift { from, until: next else calendar.end_of_time, units })
    turn.size = size
    from = next else break
  }

  // Or later withdrawals would go through it again and again.
  if tally == Tally {} { _ = @turns.remove(at) }
  shifts
}
