// Writes the reply to SUSPECTS. Every event could be one, so the list may be as large as all of the
// customers' histories together, and is never held whole.
import ./calendar { Second }
import ./events { Name }
import ./snapshots { Snapshot }
import ./state { Mark }
import ./suspects { Bounds, Suspect }

const piece_size = 64 << 10

// What a list is of. It stays the same however long the list takes to send.
data Search { mark: Mark, cutoff: Second, bounds: Bounds }

// Passes the reply to `send` in pieces, except for the last, which it returns. The count has to
// come first, so the suspects are found twice.
pub fn write<E>(source: fn() -> Snapshot, cutoff: Second, send: fn(Str) fails E) -> Text {
  (search, everyone) = snapshots.read(source, (state, now) => {
    bounds = Bounds(state.books().first, now)
    (Search { mark: state.mark(), cutoff, bounds }, state.all_customers())
  })

  var count = 0, customers = List<Name>()
  for customer in everyone {
    found = suspects_of(source, customer, search).size
    count += found
    if found > 0 { customers.push(customer) }
  }

  var piece = "OK {count} suspects\n"
  for customer in customers {
    for suspect in suspects_of(source, customer, search) {
      if piece.size >= piece_size { send(replace(edit piece, "")) }
      piece.add(suspect.line())
    }
  }

  piece
}

fn suspects_of(source: fn() -> Snapshot, customer: Name, search: Search) -> List<Suspect> {
  snapshots.read(source, (state, _) => {
    suspects.find(state.reports_at(customer, search.mark), search.cutoff, search.bounds)
  })
}
