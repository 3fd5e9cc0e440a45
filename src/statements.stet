// Writes a customer's statement, in which each quantity is followed by the evidence for it.
import time { YearMonth }
import ./billing { Charge }
import ./calendar { Second }
import ./events { Event, Meter, Name, Report, Withdrawal }
import ./lifetimes { Span }
import ./usage

// All that one statement is drawn up from.
pub data Basis {
  customer: Name,
  month: YearMonth,
  since: YearMonth,  // The first month that it may adjust.
  horizon: Second,   // The end of the month, or the present if that's sooner.
  reports: List<Report>,
  settled_count: Size,  // The first this many reports were known at the previous close.
  // What else counted at that close, in the order that it arrived.
  withdrawn: List<WithdrawnReport>,
  earlier: List<Charge>,  // What the earlier statements charged.
} where settled_count <= reports.size

// A report that no longer counts, as an adjustment lists it.
pub data WithdrawnReport { report: Report, withdrawal: Withdrawal }

pub data Statement { charges: List<Charge>, text: Text }

pub fn draw_up(basis: Basis) -> Statement {
  // On both meters, each month that it covers has now been billed just what the events measure.
  claim every meter: Meter { settles(basis, result.charges, meter) }

  // It charges a month and meter at most once, starting from what had been billed.
  claim result.charges.all_distinct(charge => (charge.month, charge.meter))
  claim every charge in result.charges {
    charge.was == billing.total(basis.earlier, charge.month, charge.meter)
  }

  // It charges for no other month.
  claim every charge in result.charges { basis.since <= charge.month <= basis.month }

  var charges = List<Charge>(), text = ""
  for done, meter in Meter.all {
    invariant every charge in charges {
      Int(charge.meter) < done and basis.since <= charge.month <= basis.month
    }

    // The meters that are done are settled.
    invariant every other: Meter {
      if Int(other) < done { settles(basis, charges, other) }
    }

    spans = lifetimes.spans(basis.reports, meter, basis.horizon)
    due = billing.charges(spans, meter, basis.earlier, basis.since, basis.month)
    has_adjustments = due.any(charge => charge.month != basis.month)
    old_spans = if has_adjustments { spans_at_previous_close(basis, meter) } else { [] }

    for charge in due {
      text.add(charge_line(basis.customer, basis.month, charge))
      period = calendar.period_of(charge.month)
      now = usage.within(spans, period)
      if charge.month == basis.month {
        add_usage_trace(edit text, now, meter)
      } else {
        add_adjustment_trace(edit text, usage.within(old_spans, period), now, basis, charge)
      }
    }

    // Neither meter's charges disturb the other's.
    prove every other: Meter {
      if Int(other) <= done { settles(basis, charges + due, other) }
    } by {
      if other == meter {
        ignores_other_meters(basis, due, charges, other)
      } else {
        ignores_other_meters(basis, charges, due, other)  // An earlier meter stays settled.
      }
    }

    charges.append(due)
  }

  Statement { charges, text }
}

fn spans_at_previous_close(basis: Basis, meter: Meter) -> List<Span> {
  settled = basis.reports[..basis.settled_count]

  // Joining the two copies the customer's history, which most statements can do without.
  if basis.withdrawn.is_empty() { return lifetimes.spans(settled, meter, basis.horizon) }
  lifetimes.spans(settled + basis.withdrawn.map(each => each.report), meter, basis.horizon)
}

// Whether `charges` bring a meter's seconds or seats, and its hours, to what the events measure.
pub spec fn settles(basis: Basis, charges: [Charge], meter: Meter) -> Bool {
  spans = lifetimes.spans(basis.reports, meter, basis.horizon)
  every month: YearMonth {
    if basis.since <= month <= basis.month {
      was = billing.total(basis.earlier, month, meter)
      now = billing.used(spans, month, meter)
      was + billing.total(charges, month, meter) == now
        and billing.ticks_of(was) + billing.total_ticks(charges, month, meter)
          == billing.ticks_of(now)
    }
  }
}

proof fn ignores_other_meters(basis: Basis, own: [Charge], others: [Charge], meter: Meter) {
  require settles(basis, own, meter), every charge in others { charge.meter != meter }
  claim settles(basis, own + others, meter) and settles(basis, others + own, meter)

  prove every month: YearMonth {
    billing.total(others, month, meter) == 0 and billing.total_ticks(others, month, meter) == 0
  }

  prove every month: YearMonth {
    billing.total_ticks(others + own, month, meter) == billing.total_ticks(own, month, meter)
  }
}

// Returns the line for a charge on the statement of `month`.
pub fn charge_line(customer: Name, month: YearMonth, charge: Charge) -> Text {
  amount = charge.now - charge.was
  quantity = match charge.meter {
    :workers => "hours={format_hours(charge.hour_ticks())} seconds={amount}"
    :seats => "peak={amount}"
  }

  subject = "{customer} {charge.month} {charge.meter.name}"
  if charge.month == month { return "usage {subject} {quantity}\n" }
  "adjustment {subject} {quantity} was={charge.was} now={charge.now}\n"
}

fn format_hours(ticks: i128) -> Text {
  sign = if ticks < 0 { "-" } else { "" }
  fraction = Int(ticks.abs() % billing.ticks_per_hour)
  "{sign}{ticks.abs() / billing.ticks_per_hour}.{fraction.zero_pad(4)}"
}

// Lists the spans that add up to a month's quantity.
fn add_usage_trace(edit text: Text, spans: [Span], meter: Meter) {
  match meter {
    :workers => for span in spans { text.add(span_line("span", span, meter)) }
    :seats => {
      peak = usage.peak(spans) else return
      text.add("  peak at={calendar.format_second(peak.at)}\n")
      for span in spans {
        if span.from <= peak.at < span.until { text.add(span_line("span", span, meter)) }
      }
    }
  }
}

// Lists the late and withdrawn events that bear on a closed month, and what they changed. For
// workers that's the spans whose difference is the adjustment, and for seats it's the new peak.
fn add_adjustment_trace(edit text: Text, was: [Span], now: [Span], basis: Basis, charge: Charge) {
  (removed, added) = (missing_from(now, was), missing_from(was, now))
  var changed = Set<Name>()
  for span in removed { changed.add(span.resource) }
  for span in added { changed.add(span.resource) }

  month_end = calendar.period_of(charge.month).until
  for report in basis.reports[basis.settled_count..] {
    if bears_on(report.event, charge.meter, month_end, changed) {
      text.add("  late {report.line()}\n")
    }
  }

  for WithdrawnReport { report, withdrawal } in basis.withdrawn {
    if bears_on(report.event, charge.meter, month_end, changed) {
      text.add("  withdrawn {report.line()} {withdrawal.who_and_why()}\n")
    }
  }

  match charge.meter {
    :workers => {
      for span in removed { text.add(span_line("removed", span, :workers)) }
      for span in added { text.add(span_line("added", span, :workers)) }
    }
    :seats => add_usage_trace(edit text, now, :seats)
  }
}

fn bears_on(event: Event, meter: Meter, month_end: Second, changed: Set<Name>) -> Bool {
  event.meter == meter and event.at < month_end and changed.has(event.resource)
}

fn missing_from(others: [Span], spans: [Span]) -> List<Span> {
  present = Set.of(others)
  spans.filter(span => not present.has(span))
}

fn span_line(label: Str, span: Span, meter: Meter) -> Text {
  times = "from={calendar.format_second(span.from)} until={calendar.format_second(span.until)}"
  seconds = if meter is :workers { " seconds={usage.worker_seconds(span)}" } else { "" }
  ids = "began={span.began.join(",")} ended={span.ended.join(",")}"
  "  {label} {span.resource} size={span.units} {times}{seconds} {ids}\n"
}
