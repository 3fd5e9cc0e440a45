// Which months are closed. They close in order, and each in two steps, since a large month's
// statements are too much to save in one change.
import time { YearMonth }
import server/store
import ./calendar { Second }
import ./rejection { Rejection }

pub type Books {
  pub readonly first: YearMonth,     // Usage before this month isn't billed.
  pub readonly unclosed: YearMonth,  // The earliest month that isn't closed.

  // An event that arrives now first counts on this month's statement. It's the month after
  // `unclosed` while that one is being closed, and otherwise the same month.
  pub readonly open: YearMonth,
} where first <= unclosed and 0 <= unclosed.months_until(open) <= 1

pub Books is store.Row

pub fn Books.new(first: YearMonth) -> Books { Books { first, unclosed: first, open: first } }

pub fn Books.is_closed(self, month: YearMonth) -> Bool { month < @unclosed }

pub fn Books.is_closing(self) -> Bool { @open != @unclosed }

pub fn Books.is_being_closed(self, month: YearMonth) -> Bool { @unclosed <= month < @open }

// Fixes which events the month's statements will count. It does nothing if that's been done, so a
// close that was interrupted can be asked for again.
pub fn Books.begin_closing(edit self, month: YearMonth, now: Second) {
  // Nothing is cut off from a month until it's over and the months before it are closed.
  claim if @open != old @open {
    month == old @unclosed
      and month.months_until(@open) == 1
      and now >= calendar.period_of(month).until
  }

  // And the next month to close can be, from the instant that it's over.
  claim if month == old @unclosed and now >= calendar.period_of(month).until and month.year < 9999 {
    succeeds and @is_being_closed(month)
  }

  if month < @first { fail Rejection.missing }
  if month < @open { return }
  if now < calendar.period_of(month).until { fail Rejection.early }
  if month != @unclosed { fail Rejection.order }
  @open = month.plus_months(1) else fail Rejection.early
}

// Call this once all of the month's statements are saved.
pub fn Books.finish_closing(edit self, month: YearMonth) {
  // It closes just this month, and only if that had begun to close.
  claim every other: YearMonth {
    @is_closed(other)
      == ((old self).is_closed(other)
        or (other == month and month == old @unclosed and month != old @open))
  }

  if month == @unclosed { @unclosed = @open }
}
