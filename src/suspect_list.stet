// Writes the reply to SUSPECTS. Every event could be one, so the list may be as large as all of the
// customers' histories together, and is never held whole.
import server/store
import ./calendar { Second }
import ./events { Name }
import ./state { State }
import ./suspects { Bounds, Suspect }

const piece_size = 64 << 10

// Passes the reply to `send` in pieces, except for the last, which it returns. The count has to
// come first, so the suspects are found twice, in the one snapshot.
pub fn write<E>(
  snapshot: Frozen<State>,
  cutoff: Second,
  now: Second,
  send: fn(Str) fails E,
) -> Text {
  bounds = Bounds(snapshot.books().first, now)
  var count = 0, customers = List<Name>()
  for customer in store.read_state(snapshot, state => state.all_customers()) {
    found = suspects_of(snapshot, customer, cutoff, bounds).size
    count += found
    if found > 0 { customers.push(customer) }
  }

  var piece = "OK {count} suspects\n"
  for customer in customers {
    for suspect in suspects_of(snapshot, customer, cutoff, bounds) {
      if piece.size >= piece_size { send(replace(edit piece, "")) }
      piece.add(suspect.line())
    }
  }

  piece
}

fn suspects_of(
  snapshot: Frozen<State>,
  customer: Name,
  cutoff: Second,
  bounds: Bounds,
) -> List<Suspect> {
  store.read_state(
    snapshot,
    state => suspects.find(state.standing_reports(customer), cutoff, bounds),
  )
}
