// Finds the events that suggest a lost or a wrong report.
import time { YearMonth }
import ./calendar { Second }
import ./events { Action, Report, Units }
import ./lifetimes

pub type Kind = unstopped | restarted | stray | misdated | ambiguous

pub data Suspect { kind: Kind, report: Report }

pub fn Suspect.line(self) -> Text { "{@kind.name} {@report.line()}\n" }

// The dates that aren't taken for a mistake, which include both of these.
pub data Bounds { earliest: Second, latest: Int }

pub fn Bounds.new(first_month: YearMonth, now: Second) -> Bounds {
  // No event can be dated before the year 0.
  month = first_month.plus_months(-10 * 12) else YearMonth { year: 0, month: 1 }
  Bounds { earliest: calendar.period_of(month).from, latest: now + 24h.seconds() }
}

// Returns the suspects by time and then by id. Only the misdated are listed from `cutoff` on.
// `reports` are all of one customer's that aren't withdrawn, and the later ones are evidence too.
pub fn find(take reports: List<Report>, cutoff: Second, bounds: Bounds) -> List<Suspect> {
  reports.sort_by(report => (Int(report.event.meter), report.event.resource[..], report.event.at))
  var found = reports
    .chunks_by(report => (report.event.meter, report.event.resource[..]))
    .flat_map(own => find_in_resource(own, cutoff, bounds))
  found.sort_by(suspect => (suspect.report.event.at, suspect.report.id[..]))
  found
}

// `reports` are one resource's, in order of time.
fn find_in_resource(reports: [Report], cutoff: Second, bounds: Bounds) -> List<Suspect> {
  var found = List<Suspect>(), size: Units? = none
  for together in reports.chunks_by(report => report.event.at) {
    at = together[0].event.at
    actions = together.map(report => report.event.action)
    was_running = size is not none
    size = lifetimes.size_after(size, actions)
    second = Circumstances {
      is_before_cutoff: at < cutoff,
      is_misdated: not (bounds.earliest <= at <= bounds.latest),
      was_running,
      is_running: size is not none,
      is_last: at == reports.last()?.event.at,
      has_start: actions.any(action => action is :start(_)),
      has_stop: actions.any(action => action is :stop),
    }

    for report in together {
      if kind_of(report.event.action, second) is some(kind) { found.push(Suspect { kind, report }) }
    }
  }

  found
}

// What's known of a resource in one second in which it has events.
data Circumstances {
  is_before_cutoff: Bool,
  is_misdated: Bool,
  was_running: Bool,  // It was running just before that second.
  is_running: Bool,   // It's running after it.
  is_last: Bool,      // It has no later event.
  has_start: Bool,
  has_stop: Bool,
}

// The first kind that fits is given.
fn kind_of(action: Action, second: Circumstances) -> Kind? {
  if not second.is_before_cutoff {
    return if second.is_misdated { :misdated } else { none }
  }

  match action {
    :start(_) | :resize(_) if second.is_running and second.is_last => :unstopped
    :start(_) if second.was_running and not second.has_stop => :restarted
    :stop | :resize(_) if not second.was_running and not second.has_start => :stray
    _ if second.is_misdated => :misdated
    :resize(_) if second.has_start and second.has_stop and second.is_running => :ambiguous
    else => none
  }
}
