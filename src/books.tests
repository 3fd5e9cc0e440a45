import ./helpers { november, october }

const end_of_october = calendar.period_of(october).until
const end_of_november = calendar.period_of(november).until

test "a month can be closed from the instant that it ends" {
  var books = Books(october)
  expect books.begin_closing(october, end_of_october - 1) fails :early

  books.begin_closing(october, end_of_october)
  expect books.is_closing() and books.open == november and not books.is_closed(october)

  books.finish_closing(october)
  expect not books.is_closing() and books.is_closed(october) and not books.is_closed(november)
}

test "months close in order, and one at a time" {
  var books = Books(october)
  expect books.begin_closing(YearMonth { year: 2026, month: 9 }, end_of_november) fails :missing
  expect books.begin_closing(november, end_of_november) fails :order

  books.begin_closing(october, end_of_november)
  expect books.begin_closing(november, end_of_november) fails :order
}

test "a repeated close doesn't disturb the next month's" {
  var books = Books(october)
  books.begin_closing(october, end_of_november)
  books.finish_closing(october)
  books.begin_closing(november, end_of_november)

  before = copy books
  books.begin_closing(october, end_of_november)
  books.finish_closing(october)
  expect books == before
}
