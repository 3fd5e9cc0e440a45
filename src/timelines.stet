// Follows one resource's size as its events are withdrawn, and works out just what each one
// changes.
import sorted { SortedMap }
import ./calendar { Second }
import ./events { Event, Units }
import ./lifetimes { Tally }

// Add all of a resource's events, then call `find_sizes`, and then withdraw them.
pub type Timeline {
  turns: SortedMap<Second, Turn> = SortedMap(),  // The seconds in which it has events.

  // Nothing can be taken out of a tally. So for each event that can be withdrawn, this has its
  // second, and that second's tally from before it was added.
  undo: List<(Second, Tally)> = [],
}

// What a resource did in a second, and its size after that.
data Turn { tally: Tally = Tally {}, size: Units? = none }

// A stretch of time in which a resource has more units than it had, or if it's negative, fewer.
pub data Shift { from: Second, until: Second, units: Int }

pub fn Timeline.new() -> Timeline { Timeline {} }

// Adds an event that will stay. These go in first.
pub fn Timeline.add(edit self, event: Event) {
  @turns.get_or_insert(event.at, Turn {}).tally.add(event.action)
}

// Adds an event that will be withdrawn before those that were added earlier.
pub fn Timeline.add_withdrawable(edit self, event: Event) {
  @undo.push((event.at, @turns.get(event.at)?.tally else Tally {}))
  @add(event)
}

pub fn Timeline.find_sizes(edit self) {
  var size: Units? = none
  @turns.update_all((_, turn) => {
    size = turn.tally.size_after(size)
    turn.size = size
  })
}

// Takes out the last event that was added, and follows that through until the sizes are as they
// were.
//
// The shifts never go in opposite directions. If the event only changed the size, there's one
// shift, since the resource's next event either sets a size or stops it. If it changed whether the
// resource runs, then all of them compare some size with not running at all, the same way round.
pub fn Timeline.withdraw_last(edit self) -> List<Shift> {
  (at, tally) = @undo.pop() else panic("it has an event to withdraw")
  var size = @turns.iter().less_than(at).descending().first()?.value.size
  var shifts = List<Shift>(), from = at
  loop {
    next = @turns.iter().greater_than(from).first().map(entry => entry.key)
    edit turn = @turns.get(from) else panic("it has events")
    if from == at { turn.tally = tally }
    size = turn.tally.size_after(size)
    if size == turn.size { break }

    units = (size else 0) - (turn.size else 0)
    shifts.push(Shift { from, until: next else calendar.end_of_time, units })
    turn.size = size
    from = next else break
  }

  // A second with no events left would only pass a size on. If it stayed, the loop above would step
  // through it again for each withdrawal of an earlier event, and a long list would be very slow.
  if tally == Tally {} { _ = @turns.remove(at) }
  shifts
}
