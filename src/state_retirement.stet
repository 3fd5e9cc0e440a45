// Takes a customer off the books, if a review finds that they're no longer in use.
part of state

pub type RetirementReceipt = retired | duplicate

// Does nothing unless it's given an up-to-date review of the customer. One who has had an event
// recorded or withdrawn since their review counts as in use, or they might never get an answer.
pub fn State.retire(edit self, customer: Name, reviews: Reviews) -> Outcome<RetirementReceipt> {
  spec review = reviews.get(customer)
  spec was = (old @customers).row(customer)
  spec is_in_use = review is some(given)
    and (given.verdict.is_running
      or not given.verdict.is_billed
      or given.subject.event_count != (old @events).count_in(:under(customer))
      or given.subject.withdrawal_count != (old @withdrawals).count_in(:under(customer)))
  spec is_fresh = review is some(given) and (old self).is_current(given.subject, customer, [])

  claim match was {
    none => fails Rejection.missing
    some(listed) if listed.is_retired() => succeeds and result == :done(:duplicate)
    some(_) if is_in_use => fails Rejection.active
    some(_) => succeeds
      and if is_fresh { result == :done(:retired) } else { result is :needs_reviews(_) }
  }

  // The review that it asks for is of the customer as they are.
  claim if succeeds and result is :needs_reviews(asked) { asked.get(customer)?.is_empty() == true }

  // Only a close can make it ask for a second review, so no sender can keep staff waiting.
  claim if succeeds and result is :needs_reviews(_) and review is some(given) {
    given.subject.customer != customer
      or not given.subject.without.is_empty()
      or given.subject.open != @saved_books?.open
  }

  // They keep their statements up to the open month, and have none from then on.
  claim if succeeds and result == :done(:retired) {
    @is_retired(customer) and @saved_books is some(books) and every month: YearMonth {
      @is_listed(customer, month) == (month < books.open and (old self).is_listed(customer, month))
    }
  }

  // Nothing else changes, for them or for anyone.
  claim if fails or result != :done(:retired) { identical(self, old self) }
  claim @customers.differs_only_at(old @customers, customer)
  claim identical(self, State { ..old self, customers: @customers })

  known = @customers.get(customer) else fail Rejection.missing
  if known.is_retired() { return :done(:duplicate) }

  due = Map.of_pairs([(customer, List<Name>())])
  found = reviews.get(customer) else return :needs_reviews(due)
  current = @subject(customer, [])
  has_changed = found.subject.event_count != current.event_count
    or found.subject.withdrawal_count != current.withdrawal_count
  if found.verdict.is_running or not found.verdict.is_billed or has_changed {
    fail Rejection.active
  }

  if found.subject != current { return :needs_reviews(due) }
  @customers.put(customer, known.retired(@books().open))
  :done(:retired)
}
