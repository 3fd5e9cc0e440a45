// Decides what a statement charges: its own month's usage, and an adjustment for each earlier month
// whose usage has turned out to differ from what was billed.
import time { YearMonth }
import ./calendar
import ./events { Meter }
import ./lifetimes { Span }
import ./usage { Quantity }

// Takes what's billed for one month and meter from `was` to `now`. On that month's own statement
// it's the usage, and on a later one it's an adjustment.
pub data Charge { month: YearMonth, meter: Meter, was: Quantity, now: Quantity }

// Returns one meter's charges for the statement of `month`, in order of month. `earlier` has the
// charges on all of the customer's earlier statements, and months from `since` on are adjusted.
pub fn charges(
  spans: [Span],
  meter: Meter,
  earlier: [Charge],
  since: YearMonth,
  month: YearMonth,
) -> List<Charge> {
  var due = List<Charge>()
  for each_month in since.through(month) {
    was = billed(earlier, each_month, meter)
    now = usage.measure(usage.within(spans, calendar.period_of(each_month)), meter)
    if now != was or each_month == month { due.push(Charge { month: each_month, meter, was, now }) }
  }

  due
}

fn billed(charged: [Charge], month: YearMonth, meter: Meter) -> Quantity {
  var total: Quantity = 0
  for charge in charged {
    if charge.month == month and charge.meter == meter { total += charge.now - charge.was }
  }

  total
}

// Hours are shown to four places, which is enough to tell any two counts of seconds apart.
pub const ticks_per_hour = 10_000

// Returns a charge for workers in ten-thousandths of an hour. It's the month's totals that are
// rounded, and not their difference, so that rounding errors don't build up over adjustments.
pub fn Charge.hour_ticks(self) -> i128 { to_ticks(@now) - to_ticks(@was) }

fn to_ticks(seconds: Quantity) -> i128 { (seconds * ticks_per_hour + 1_800).floor_div(3_600) }
