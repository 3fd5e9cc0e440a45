import ./helpers { snapshot_of, state_after }

// Reads from snapshots that are numbered from 1 by their times. The first `bad` fail.
fn read_after(bad: Int, failure: error.Error) -> Second {
  var now: Second = 0
  read(
    () => {
      now += 1
      Snapshot { ..snapshot_of(state_after([])), now }
    },
    (_, number) => if number <= bad { fail failure } else { number },
  )
}

test "a read that the store gives up on is made again, on a new snapshot" {
  bad = each(0..max_attempts)
  expect read_after(bad, error.unavailable("too old")) == bad + 1
}

test "a read fails if the store never answers, or at once if its data is damaged" {
  expect read_after(max_attempts, error.unavailable("too old")) fails error.Error {
    status: 503,
    ..,
  }

  expect read_after(1, error.new(500, "damaged")) fails error.Error { status: 500, .. }
}
