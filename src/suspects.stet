// Finds the events that suggest a lost or a wrong report.
import ./calendar { Second }
import ./events { Action, Report, Units }
import ./lifetimes

pub type Kind = unstopped | restarted | stray

pub data Suspect { kind: Kind, report: Report }

pub fn Suspect.line(self) -> Text { "{@kind.name} {@report.line()}\n" }

// Returns the suspects that are dated before `cutoff`, by time and then by id. `reports` are all of
// one customer's that aren't withdrawn, and the later ones are evidence too.
pub fn find(take reports: List<Report>, cutoff: Second) -> List<Suspect> {
  reports.sort_by(report => (Int(report.event.meter), report.event.resource[..], report.event.at))
  var found = reports
    .chunks_by(report => (report.event.meter, report.event.resource[..]))
    .flat_map(own => find_in_resource(own, cutoff))
  found.sort_by(suspect => (suspect.report.event.at, suspect.report.id[..]))
  found
}

// `reports` are one resource's, in order of time.
fn find_in_resource(reports: [Report], cutoff: Second) -> List<Suspect> {
  var found = List<Suspect>(), size: Units? = none
  for together in reports.chunks_by(report => report.event.at) {
    at = together[0].event.at
    if at >= cutoff { break }

    actions = together.map(report => report.event.action)
    was_running = size is not none
    size = lifetimes.size_after(size, actions)
    second = Circumstances {
      was_running,
      runs_forever: size is not none and at == reports.last()?.event.at,
      has_start: actions.any(action => action is :start(_)),
      has_stop: actions.any(action => action is :stop),
    }

    for report in together {
      if kind_of(report.event.action, second) is some(kind) { found.push(Suspect { kind, report }) }
    }
  }

  found
}

// What's known of a resource in one second in which it has events.
data Circumstances {
  was_running: Bool,   // It was running just before that second.
  runs_forever: Bool,  // It's left running, and has no later event.
  has_start: Bool,
  has_stop: Bool,
}

// The first kind that fits is given.
fn kind_of(action: Action, second: Circumstances) -> Kind? {
  match action {
    :start(_) | :resize(_) if second.runs_forever => :unstopped
    :start(_) if second.was_running and not second.has_stop => :restarted
    :stop | :resize(_) if not second.was_running and not second.has_start => :stray
    else => none
  }
}
