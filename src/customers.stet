// The months in which a customer has a statement.
import time { YearMonth }

pub data Customer {
  since: YearMonth,                 // The month that was open at their first event.
  retired_from: YearMonth? = none,  // If they're retired, the month that was open then.
  gaps: List<Gap> = [],             // The retirements that they've come back from.
}

// It includes `from`, but not `until`.
pub data Gap { from: YearMonth, until: YearMonth }

pub fn Customer.is_retired(self) -> Bool { @retired_from is not none }

pub fn Customer.has_statement(self, month: YearMonth) -> Bool {
  @since <= month
    and not (@retired_from is some(from) and from <= month)
    and not @gaps.any(gap => gap.from <= month < gap.until)
}

// Returns the customer as retired from the open month on, unless they're retired already.
pub fn Customer.retired(self, open: YearMonth) -> Customer {
  Customer { ..self, retired_from: @retired_from else open }
}

// Returns the customer as back from the open month on. The months that they missed stay missed.
pub fn Customer.brought_back(self, open: YearMonth) -> Customer {
  claim if @is_retired() { result.is_return_of(self, open) }

  var back = Customer { ..self, retired_from: none }
  if @retired_from is some(from) and from < open { back.gaps.push(Gap { from, until: open }) }
  back
}

// Whether `was` is retired, and this is the same customer once they're back from the open month.
pub fn Customer.is_return_of(self, was: Customer, open: YearMonth) -> Bool {
  claim every month: YearMonth {
    if result and month < open { @has_statement(month) == was.has_statement(month) }
  }

  from = was.retired_from else return false
  if @since != was.since or @is_retired() { return false }
  if from >= open { return @gaps == was.gaps }
  @gaps.last() == Gap { from, until: open } and @gaps[..@gaps.size - 1] == was.gaps
}
