test "a report is read into its parts" {
  event = Event { meter: :seats, resource: "ann@acme", at: 60, action: :resize(3) }
  expect parse("RESIZE acme e1 seats ann@acme 1970-01-01T00:01:00Z 3")
    == :report(Report { customer: "acme", id: "e1", event })
}

test "a malformed line is told why" {
  at = "2026-11-01T00:00:00Z"
  expect parse(each("", "HELLO", "stop acme e1 seats ann {at}")) fails :unknown
  expect parse("START acme e1 workers web {at}") fails :args
  expect parse("STOP acme e1 workers web {at} 1") fails :args
  expect parse("START acme e1 disks web {at} 1") fails :bad
  expect parse("START acme e1 workers web yesterday 1") fails :bad
  expect parse("START acme e1 workers web {at} {each("-1", "1.5", "1000001")}") fails :bad
  expect parse("STOP acme {each("a,b", "a=b", "é", "x".repeat(129))} workers web {at}") fails :bad
  expect parse(each("SUSPECTS", "SUSPECTS acme {at}")) fails :args
  expect parse("SUSPECTS {each("2026-11", "2026-11-01T00:00:00.5Z")}") fails :bad
  expect parse(each("RETIRE", "RETIRE acme now")) fails :args
  expect parse(each("WITHDRAW acme e1", "WITHDRAW acme e1 two words")) fails :args
  expect parse("WITHDRAW acme e1 {each("a=b", "x".repeat(129))}") fails :bad
}

test "no line makes the parser panic" (line: List<u8>) {
  _ = parse(line) catch _ { return }
}

test "a report's line reads back as the same report" (report: Report) {
  expect parse(report.line()) == :report(report)
}
