// Time as the meter counts it, in whole seconds and calendar months of UTC.
import time { YearMonth }

const seconds_per_day = 86_400

pub const end_of_time = 253_402_300_800  // The midnight that ends the year 9999.

// Seconds since 1970, from the start of the year 0.
pub type Second = Int where -62_167_219_200 <= it <= end_of_time

// A period can end at the end of time, but RFC 3339 can't write that as the time of an event.
pub type EventTime = Second where it < end_of_time

// Reads an RFC 3339 time. A fraction of a second is refused, because dropping it could make two
// seats that overlapped look like a handover.
pub fn parse_second(word: Str) -> EventTime? {
  timestamp = time.Timestamp.parse(word) catch _ { return none }
  if has_fraction(word) { none } else { timestamp.to_parts().0 }
}

// This looks at the text, since a Timestamp drops the decimals after the ninth.
fn has_fraction(word: Str) -> Bool {
  (_, decimals) = word.cut('.')
  decimals?.trim_start_chars("0").get(0) is some('1'..='9')
}

pub fn format_second(second: Second) -> Text {
  time.Timestamp.of(Moment.from_seconds(second)).format_fixed(0)
}

// A stretch of time that includes `from`, but not `until`.
pub data Period { from: Second, until: Second }

pub fn period_of(month: YearMonth) -> Period {
  Period {
    from: month.first_day().day_number() * seconds_per_day,
    until: (month.last_day().day_number() + 1) * seconds_per_day,
  }
}

// No second falls between two months, or in both.
pub proof fn months_meet(month: YearMonth, next: YearMonth) {
  require month.months_until(next) == 1
  claim period_of(month).from < period_of(month).until == period_of(next).from
}
