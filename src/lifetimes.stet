// Rebuilds resources' lifetimes from their events. Only the events' own times matter, and never the
// order in which they arrived.
import ./calendar { Second }
import ./events { Action, Meter, Name, Report, Units }

// A stretch of time in which a resource ran at one size. It includes `from`, but not `until`.
pub data Span {
  resource: Name,
  units: Units,
  from: Second,
  until: Second,
  began: List<Name>,  // The events that gave the resource this size.
  ended: List<Name>,  // The events at `until`. There are none if the span was cut off there.
} where from < until

// Returns the spans of one customer's resources on a meter, by resource and then by time. Whatever
// is still running at `horizon` is cut off there.
pub fn spans(reports: [Report], meter: Meter, horizon: Second) -> List<Span> {
  // Nobody is billed for a resource until it has been started, on this meter.
  claim every span in result {
    any report in reports { report.event.meter == meter and is_start_of(report, span) }
  }

  var relevant = reports.filter(report => report.event.meter == meter and report.event.at < horizon)
  relevant.sort_by(report => (report.event.resource[..], report.event.at, report.id[..]))
  prove every report in relevant { reports.has(report) and report.event.meter == meter }
  lived =
    relevant.chunks_by(report => report.event.resource[..]).flat_map(own => lifetime(own, horizon))
  prove every span in lived {
    any report in relevant { is_start_of(report, span) }
  }

  lived
}

// Whether a report starts a span's resource, no later than the span begins.
spec fn is_start_of(report: Report, span: Span) -> Bool {
  event = report.event
  event.action is :start(_) and event.resource == span.resource and event.at <= span.from
}

// The same events give the same spans, with the same traces, in whatever order they came.
pub proof fn order_is_ignored(one: [Report], other: [Report], meter: Meter, horizon: Second) {
  require is_permutation(one, other) and one.all_distinct(report => report.id)
  claim spans(one, meter, horizon) == spans(other, meter, horizon)
}

// `reports` are one resource's, in order of time.
fn lifetime(reports: [Report], horizon: Second) -> List<Span> {
  proved require every report in reports { report.event.resource == reports[0].event.resource }
  claim every span in result {
    any report in reports { is_start_of(report, span) }
  }

  var lived = List<Span>(), running: Span? = none
  for together in reports.chunks_by(report => report.event.at) {
    invariant if running is some(span) {
      any report in reports { is_start_of(report, span) }
    }

    first = together[0].event
    ids = together.map(report => report.id)
    size = size_after(running?.units, together.map(report => report.event.action))
    if running is some(span) { lived.push(Span { ..span, until: first.at, ended: ids }) }

    running = size.map(units => Span {
      resource: first.resource,
      units,
      from: first.at,
      until: horizon,
      began: ids,
      ended: [],
    })
  }

  if running is some(span) { lived.push(span) }
  lived
}

// Returns a resource's size after all that it did in one second, or none if it isn't running.
//
// Nothing says in what order those actions came, so starts and stops are paired off. That reads a
// pair as a restart if the resource was running, and as a life too short to measure if it wasn't.
// Between two sizes, the customer gets the smaller.
pub fn size_after(size: Units?, actions: [Action]) -> Units? {
  // Only a start makes a resource run, only a stop ends it, and a stop by itself always does.
  spec has_start = actions.any(action => action is :start(_))
  spec has_stop = actions.any(action => action is :stop)
  claim if not has_start { (result is not none) == (size is not none and not has_stop) }
  claim if has_start and not has_stop { result is not none }

  var tally = Tally {}
  for done, action in actions {
    invariant (tally.starts > 0) == actions[..done].any(each => each is :start(_))
    invariant (tally.stops > 0) == actions[..done].any(each => each is :stop)

    tally.add(action)
  }

  tally.size_after(size)
}

// All that matters of what a resource did in one second.
pub data Tally {
  starts: Size = 0,
  stops: Size = 0,
  started: Units? = none,  // The smallest size of any start.
  resized: Units? = none,  // And of any resize.
}

pub fn Tally.add(edit self, action: Action) {
  match action {
    :start(units) => {
      @starts += 1
      @started = min(units, @started else units)
    }
    :resize(units) => @resized = min(units, @resized else units)
    :stop => @stops += 1
  }
}

pub fn Tally.size_after(self, size: Units?) -> Units? {
  is_running = if @starts == @stops { size is not none } else { @starts > @stops }
  if is_running { @resized else @started else size } else { none }
}
