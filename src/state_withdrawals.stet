// Withdraws events, a list at a time.
part of state

pub type WithdrawalReceipt = withdrawn | duplicate | missing

// Does nothing unless it's given an up-to-date review of each retired customer, without their
// events. They come back if that leaves anything to bill, which would otherwise be lost.
pub fn State.withdraw_all(
  edit self,
  list: [WithdrawalRequest],
  staff: Str,
  reviews: Reviews,
) -> Outcome<List<WithdrawalReceipt>> {
  claim (result is :done(_))
    == every customer: Name { (old self).is_ready(customer, list, reviews) }

  claim if result is :needs_reviews(_) { identical(self, old self) }
  claim if result is :done(receipts) { matches_receipts(old self, self, list, staff, receipts) }

  // A customer who needed a review comes back just if it found something to bill.
  claim every customer: Name {
    if result is :done(_) and not (old self).due_ids(customer, list).is_empty() {
      @is_retired(customer) == (reviews.get(customer)?.verdict.is_billed == true)
    } else {
      @customers.row(customer) == (old @customers).row(customer)
    }
  }

  // Nothing else changes.
  claim adds_to_open_month(old self, self)
  claim identical(self, State { ..old self, withdrawals: @withdrawals, customers: @customers })

  due = @due_for_review(list)
  var unreviewed = Map<Name, List<Name>>()
  for customer, ids in due {
    invariant unreviewed.is_empty()
      == every other: Name { _rest.has(other) or @is_ready(other, list, reviews) }

    if reviews.get(customer)?.subject != @subject(customer, ids) { unreviewed[customer] = ids }
  }

  if not unreviewed.is_empty() { return :needs_reviews(unreviewed) }

  receipts = @save_withdrawals(list, staff)
  @bring_back_all(due.keys().filter(customer => reviews.get(customer)?.verdict.is_billed != true))
  :done(receipts)
}

// Whether a list's withdrawals need no review of this customer, or have one that's up to date.
spec fn State.is_ready(self, customer: Name, list: [WithdrawalRequest], reviews: Reviews) -> Bool {
  ids = @due_ids(customer, list)
  ids.is_empty()
    or (reviews.get(customer) is some(review) and @is_current(review.subject, customer, ids))
}

// The events that a list would withdraw from a customer, in order, if they're retired.
spec fn State.due_ids(self, customer: Name, list: [WithdrawalRequest]) -> [Name] {
  list
    .filter(each => {
      each.customer == customer
        and @customers.row(customer)?.is_retired() == true
        and @events.row((customer, each.id)) is not none
        and @withdrawals.row((customer, each.id)) is none
    })
    .map(each => each.id)
}

fn State.due_for_review(self, list: [WithdrawalRequest]) -> Map<Name, List<Name>> {
  claim every customer: Name {
    match result.get(customer) {
      some(ids) => ids == @due_ids(customer, list)
        and not ids.is_empty()
        and @customers.row(customer)?.is_retired() == true
      none => @due_ids(customer, list).is_empty()
    }
  }

  var due = Map<Name, List<Name>>()
  for done, WithdrawalRequest { customer, id, .. } in list {
    invariant every other: Name {
      match due.get(other) {
        some(ids) => ids == @due_ids(other, list[..done])
          and not ids.is_empty()
          and @customers.row(other)?.is_retired() == true
        none => @due_ids(other, list[..done]).is_empty()
      }
    }

    key = (customer, id)
    if @is_retired(customer) and @events.has(key) and not @withdrawals.has(key) {
      due.get_or_insert(customer, []).push(id)
    }
  }

  due
}

// Whether the receipts say just what was saved, as if the list had been done one at a time.
spec fn matches_receipts(
  before: State,
  after: State,
  list: [WithdrawalRequest],
  staff: Str,
  receipts: [WithdrawalReceipt],
) -> Bool {
  // Any event can be withdrawn, once. It's saved with who asked, why, and the month that's open.
  are_answered = receipts.size == list.size and every index, each in list {
    key = (each.customer, each.id)
    is_repeat = before.withdrawals.row(key) is not none
      or any earlier in 0..index { (list[earlier].customer, list[earlier].id) == key }

    match receipts[index] {
      :missing => before.events.row(key) is none
      :duplicate =>
        before.events.row(key) is not none and is_repeat and after.withdrawals.row(key) is not none
      :withdrawn => before.events.row(key) is not none
        and not is_repeat
        and after.withdrawals.row(key) is some(saved)
        and saved.staff == staff
        and saved.reason == each.reason
        and saved.open_month == before.saved_books?.open
    }
  }

  // No other withdrawal is made or changed.
  are_all = every key: (Name, Name) {
    after.withdrawals.row(key) == before.withdrawals.row(key)
      or (before.withdrawals.row(key) is none and any index in 0..list.size {
        (list[index].customer, list[index].id) == key and receipts.get(index) == :withdrawn
      })
  }

  are_answered and are_all
}

// This brings nobody back, which is left to `withdraw_all`.
fn State.save_withdrawals(
  edit self,
  list: [WithdrawalRequest],
  staff: Str,
) -> List<WithdrawalReceipt> {
  claim matches_receipts(old self, self, list, staff, result)
  claim identical(self, State { ..old self, withdrawals: @withdrawals })

  var receipts = List<WithdrawalReceipt>()
  for request in list { receipts.push(@save_withdrawal(request, staff)) }

  receipts
}

fn State.save_withdrawal(edit self, request: WithdrawalRequest, staff: Str) -> WithdrawalReceipt {
  WithdrawalRequest { customer, id, reason } = request
  key = (customer, id)
  if not @events.has(key) { return :missing }
  if @withdrawals.has(key) { return :duplicate }
  @withdrawals.insert(key, Withdrawal { open_month: @books().open, staff, reason })
  :withdrawn
}

fn State.bring_back_all(edit self, customers: [Name]) {
  claim adds_to_open_month(old self, self)
  claim identical(self, State { ..old self, customers: @customers })
  claim every name: Name {
    if customers.has(name) {
      @customers.row(name)?.is_retired() != true
    } else {
      @customers.row(name) == (old @customers).row(name)
    }
  }

  for customer in customers { @bring_back(customer) }
}

pub fn State.withdrawal(self, customer: Name, id: Name) -> Withdrawal? {
  @withdrawals.get((customer, id))
}
