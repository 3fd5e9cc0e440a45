// Decides what a statement charges: its own month's usage, and an adjustment for each earlier month
// whose usage has turned out to differ from what was billed.
import time { YearMonth }
import ./calendar { Second }
import ./events { Meter }
import ./lifetimes { Span }
import ./usage { Quantity }

// Takes what's billed for one month and meter from `was` to `now`. On that month's own statement
// it's the usage, and on a later one it's an adjustment.
pub data Charge { month: YearMonth, meter: Meter, was: Quantity, now: Quantity }

// Returns one meter's charges for the statement of `month`, in order of month. `earlier` has the
// charges on all of the customer's earlier statements, and months from `since` on are adjusted.
pub fn charges(
  spans: [Span],
  meter: Meter,
  earlier: [Charge],
  since: YearMonth,
  month: YearMonth,
) -> List<Charge> {
  // With these charges, each month has been billed exactly what the spans measure in it.
  claim every each_month: YearMonth {
    if since <= each_month <= month {
      total(earlier, each_month, meter) + total(result, each_month, meter)
        == used(spans, each_month, meter)
    }
  }

  // Their hours take the rounded total that had been billed to the new rounded total.
  claim every each_month: YearMonth {
    total_ticks(result, each_month, meter)
      == ticks_of(total(earlier, each_month, meter) + total(result, each_month, meter))
        - ticks_of(total(earlier, each_month, meter))
  }

  // Each charge goes from what had been billed to what the spans measure.
  claim every charge in result {
    charge.was == total(earlier, charge.month, meter)
      and charge.now == used(spans, charge.month, meter)
  }

  // No month is charged twice, and the statement's own is always there.
  claim every index in 1..result.size { result[index - 1].month < result[index].month }
  claim if since <= month { result.last()?.month == month }

  // Nothing else is charged, and no adjustment is empty.
  claim every charge in result {
    charge.meter == meter
      and since <= charge.month <= month
      and (charge.month == month or charge.now != charge.was)
  }

  var due = List<Charge>()
  for offset in 0..since.months_until(month) + 1 {
    invariant every charge in due {
      charge.meter == meter
        and 0 <= since.months_until(charge.month) < offset
        and (charge.month == month or charge.now != charge.was)
        and charge.was == total(earlier, charge.month, meter)
        and charge.now == used(spans, charge.month, meter)
    }

    invariant every index in 1..due.size { due[index - 1].month < due[index].month }
    invariant if 0 <= since.months_until(month) < offset { due.last()?.month == month }
    invariant every other: YearMonth {
      total_ticks(due, other, meter)
        == ticks_of(total(earlier, other, meter) + total(due, other, meter))
          - ticks_of(total(earlier, other, meter))
    }

    invariant every other: YearMonth {
      if 0 <= since.months_until(other) < offset {
        total(earlier, other, meter) + total(due, other, meter) == used(spans, other, meter)
      } else {
        total(due, other, meter) == 0
      }
    }

    each_month = since.plus_months(offset) else panic("it's no later than `month`")
    was = billed(earlier, each_month, meter)
    now = used(spans, each_month, meter)
    if now != was or each_month == month { due.push(Charge { month: each_month, meter, was, now }) }
  }

  due
}

// Whether the statements from `open` on would have nothing to charge or credit on a meter.
// `earlier` has the charges on all of the customer's statements before that, back to `first`.
pub fn is_billed_in_full(
  spans: [Span],
  meter: Meter,
  earlier: [Charge],
  first: YearMonth,
  open: YearMonth,
) -> Bool {
  claim result == leaves_nothing(spans, meter, earlier, first, open)

  // Then no month is left with anything to bill, however far ahead it is.
  claim every month: YearMonth {
    if result and first <= month {
      used(spans, month, meter) == if month <= open { total(earlier, month, meter) } else { 0 }
    }
  }

  opened_at = calendar.period_of(open).from
  spans.all(span => span.units == 0 or span.until <= opened_at)
    and charges(spans, meter, earlier, first, open).all(charge => charge.now == charge.was)
}

// Every month so far has been billed what the spans measure, and no unit is in use from `open` on.
pub spec fn leaves_nothing(
  spans: List<Span>,
  meter: Meter,
  earlier: [Charge],
  first: YearMonth,
  open: YearMonth,
) -> Bool {
  is_settled = every month: YearMonth {
    if first <= month <= open { total(earlier, month, meter) == used(spans, month, meter) }
  }

  is_settled and every span in spans {
    span.units == 0 or span.until <= calendar.period_of(open).from
  }
}

// Returns what the spans measure in a month.
pub fn used(spans: [Span], month: YearMonth, meter: Meter) -> Quantity {
  spec period = calendar.period_of(month)

  // Workers are billed for just the seconds that fall in the month.
  claim if meter is :workers { result == spans.sum(span => usage.seconds_in(span, period)) }

  // Seats are billed for the most that were in use at one of the month's instants.
  claim if meter is :seats {
    every instant: Second {
      if period.from <= instant < period.until { usage.in_use(spans, instant) <= result }
    }
  }

  claim if meter is :seats and result != 0 {
    any instant: Second {
      period.from <= instant < period.until and usage.in_use(spans, instant) == result
    }
  }

  usage.measure(usage.within(spans, calendar.period_of(month)), meter)
}

// What these charges come to for a month and meter.
pub spec fn total(charged: [Charge], month: YearMonth, meter: Meter) -> Int {
  charged.sum(charge => {
    if charge.month == month and charge.meter == meter { charge.now - charge.was } else { 0 }
  })
}

fn billed(charged: [Charge], month: YearMonth, meter: Meter) -> Quantity {
  claim result == total(charged, month, meter)

  var sum: Quantity = 0
  for charge in charged {
    if charge.month == month and charge.meter == meter { sum += charge.now - charge.was }
  }

  sum
}

// Hours are shown to four places, which is enough to tell any two counts of seconds apart.
pub const ticks_per_hour = 10_000

// The nearest whole number of ticks to a count of seconds.
pub spec fn ticks_of(seconds: Int) -> Int {
  opaque

  claim -1_800 < result * 3_600 - seconds * 10_000 <= 1_800

  (seconds * 20_000 + 3_600).floor_div(7_200)
}

// The hours that these charges show for a month and meter, in ticks.
pub spec fn total_ticks(charged: [Charge], month: YearMonth, meter: Meter) -> Int {
  charged.sum(charge => {
    if charge.month == month and charge.meter == meter {
      ticks_of(charge.now) - ticks_of(charge.was)
    } else {
      0
    }
  })
}

// Returns a charge for workers in ten-thousandths of an hour. It's the month's totals that are
// rounded, and not their difference, so that rounding errors don't build up over adjustments.
pub fn Charge.hour_ticks(self) -> i128 {
  claim result == ticks_of(@now) - ticks_of(@was)

  to_ticks(@now) - to_ticks(@was)
}

fn to_ticks(seconds: Quantity) -> i128 { (seconds * ticks_per_hour + 1_800).floor_div(3_600) }
