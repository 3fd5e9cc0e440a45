expect parse_second("1970-01-01T00:01:00Z") == 60
expect parse_second("1970-01-01T01:01:00.000+01:00") == 60
expect parse_second("1970-01-01T00:01:00.5Z") is none
expect parse_second("1970-01-01T00:01:00.0000000005Z") is none
expect parse_second("2026-02-29T00:00:00Z") is none
expect parse_second("2026-02-28T00:00:00") is none
expect format_second(60) == "1970-01-01T00:01:00Z"

test "a month runs from its first midnight to the next month's" {
  leap_month = period_of(YearMonth { year: 2028, month: 2 })
  expect format_second(leap_month.from) == "2028-02-01T00:00:00Z"
  expect format_second(leap_month.until) == "2028-03-01T00:00:00Z"
}

test "every month begins where the one before it ends" {
  for month in YearMonth { year: 0, month: 1 }.through(YearMonth { year: 9999, month: 11 }) {
    next = month.plus_months(1) else panic("the last month is left out")
    expect period_of(month).until == period_of(next).from
  }
}

type Digit = Int where 0 <= it <= 9

test "a time with decimals is accepted just when all of them are zeros" (
  second: EventTime,
  digits: List<Digit>,
) {
  zeros = "0".repeat(each(1..=12))
  decimals = zeros + digits.map(digit => "{digit}").join("")
  word = format_second(second).replace("Z", ".{decimals}{each("Z", "+00:00", "-00:00")}")
  expect parse_second(word) == if digits.all(digit => digit == 0) { some(second) } else { none }
}
