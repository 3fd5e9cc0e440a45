// Reads the stored data while reports keep changing it.
//
// The store drops an old snapshot that goes unread for a minute, or for a second while it's merging
// files, and now and then one that's still being read. So a snapshot is used for one customer's
// history at most, and all of its rows are read before any long work on them.
import backoff
import error
import server/marks
import server/store
import ./calendar { Second }
import ./state { database, State }

// The stored data at one moment, and the server's time then.
pub data Snapshot { state: Frozen<State>, now: Second }

pub fn latest() -> Snapshot {
  Snapshot { state: database.state(), now: Clock.now().seconds() }
}

// With the waits between them, these outlast a long merge, but not a disk that has failed.
const max_attempts = 10

// Runs `f` on a new snapshot from `source`, and again on another if the store drops that one.
pub fn read<T: Copy + Owned, E: Copy>(
  source: fn() -> Snapshot,
  f: pure fn(State, Second) -> T fails E | error.Error allowing marks.Rows,
) -> T {
  var attempts = backoff.Backoff(max_attempts)
  loop {
    Snapshot { state: snapshot, now } = source()
    return store.read_state(snapshot, state => f(state, now)) catch error.Error(failure) {
      if backoff.is_retryable(failure) and attempts.wait() { continue }
      fail failure
    }
  }
}
