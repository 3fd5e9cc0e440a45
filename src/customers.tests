const months: List<YearMonth> = List.filled_by(8, i => YearMonth { year: 2026, month: i + 1 })

test "a customer has no statement in the months that they were retired for" {
  customer = Customer { since: months[1] }
    .retired(months[2])
    .retired(months[3])
    .brought_back(months[4])
    .retired(months[5])
    .brought_back(months[6])
    .retired(months[7])
  expect months.filter(month => customer.has_statement(month)) == [months[1], months[4], months[6]]
}

test "a retirement that ends in the month that it began leaves no trace" {
  customer = Customer { since: months[0] }
  expect customer.retired(months[1]).brought_back(months[1]) == customer
}
