// Follows a period's peak as seats are added and taken away, without counting them all again.
//
// Bills come from `usage.peak`, which is proved, but sorts all of a month's spans at each call. The
// rehearsal of a retired customer's list of withdrawals needs the peak after each of thousands of
// small changes, and is the only user of this. Here a change costs one path up a tree.
import ./calendar { Period, Second }

// What a run of seconds does to the seats in use, compared with just before it.
data Run {
  change: Int = 0,   // How many more there are at its end.
  highest: Int = 0,  // How many more there are at its highest point, or 0 if they never rise.
}

fn Run.followed_by(self, next: Run) -> Run {
  Run { change: @change + next.change, highest: max(@highest, @change + next.highest) }
}

pub type Gauge {
  period: Period,
  seconds: List<Second>,  // When the seats in use can change, in order.

  // A binary tree, in which run n joins runs 2n and 2n + 1. The second half has one for each of
  // `seconds`, and run 1 is the whole period.
  runs: List<Run>,
}

// Begins with no seats. They can be taken and released at `seconds`, and outside the period.
pub fn Gauge.new(period: Period, seconds: [Second]) -> Gauge {
  var own = seconds.filter(second => period.from < second < period.until)
  own.push(period.from)
  own.sort()
  own.dedup()

  var width = 1
  while width < own.size { width *= 2 }
  Gauge { period, seconds: own, runs: List.filled(2 * width, Run {}) }
}

pub fn Gauge.peak(self) -> Int { @runs[1].highest }

// Adds seats from one second up to another, or if `seats` is negative, takes them away.
pub fn Gauge.add(edit self, from: Second, until: Second, seats: Int) {
  if until <= @period.from or from >= @period.until { return }
  @change_at(max(from, @period.from), seats)
  if until < @period.until { @change_at(until, -seats) }
}

fn Gauge.change_at(edit self, second: Second, seats: Int) {
  var at = @runs.size / 2 + @seconds.partition_point(other => other < second)
  change = @runs[at].change + seats
  @runs[at] = Run { change, highest: max(change, 0) }
  while at > 1 {
    at /= 2
    @runs[at] = @runs[2 * at].followed_by(@runs[2 * at + 1])
  }
}
