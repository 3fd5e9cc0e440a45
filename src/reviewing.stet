// Gets a change the reviews that it needs. state_review.stet says why it can't make them itself.
import ./snapshots { Snapshot }
import ./state { Outcome, Reviews }

// Tries a change with no reviews, which is often enough, and then with those that it asks for.
// Nothing waits for a review, so another request may put one out of date, and then it's made again.
pub fn until_done<T: Owned, E>(
  source: fn() -> Snapshot,
  change: fn(Reviews) -> Outcome<T> fails E,
) -> T {
  var reviews = Reviews()
  loop {
    match change(reviews) {
      :done(result) => return result
      :needs_reviews(due) => for customer, ids in due {
        reviews[customer] = snapshots.read(source, (state, now) => state.review(customer, ids, now))
      }
    }
  }
}
